import ./counts { Counts, Window }

// Takes the errors and then the requests of each window, as in "1 of 100".
pub fn counts(before: (Int, Int), during: (Int, Int)) -> Counts {
  Counts {
    before: Window { errors: before.0, requests: before.1 },
    during: Window { errors: during.0, requests: during.1 },
  }
}
