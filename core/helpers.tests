import ./counts { Counts, Window }
import ./filter { Slice }

// Takes the errors and then the requests of each window, as in "1 of 100".
pub fn counts(before: (Int, Int), during: (Int, Int)) -> Counts {
  Counts {
    before: Window { errors: before.0, requests: before.1 },
    during: Window { errors: during.0, requests: during.1 },
  }
}

// Reads text such as "region=eu version=v2".
pub fn slice(text: Str) -> Slice {
  var built = Slice.everything()
  for word in text.words() {
    (attribute, value) = word.cut('=')
    built = built.narrowed(attribute, value else panic("a condition needs a value"))
  }

  built
}
