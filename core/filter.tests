import ./helpers { slice }

expect slice("version=v2 region=eu") == slice("region=eu version=v2")
expect slice("region=eu").names("region") and not slice("region=eu").names("eu")

test "slices are apart only if they disagree about an attribute" {
  expect slice("region=eu version=v2").is_apart_from(slice("version=v1"))
  expect not slice("region=eu").is_apart_from(slice("version=v1"))
  expect not slice("region=eu").is_apart_from(slice("region=eu version=v1"))
  expect not slice("").is_apart_from(slice("region=eu"))
}

test "narrowing drops the exclusions that are apart, and may leave nothing" {
  filter = Filter { slice: slice("version=v2"), excluded: [slice("region=eu")] }
  expect filter.narrowed("region", "us").excluded == []
  expect filter.narrowed("region", "eu").is_empty()
  expect not filter.narrowed("client", "ios").is_empty()
}

test "the same traffic on any version leaves out the same places" {
  own = Filter { slice: slice("region=eu version=v3"), excluded: [slice("client=ios version=v3")] }
  expect own.on_any(slice("version=v3").conditions)
    == Filter { slice: slice("region=eu"), excluded: [slice("client=ios")] }
}

// Returns every slice that has one of the values, or none, for each of two attributes.
fn small_slices(values: Str) -> List<Slice> {
  var slices: List<Slice> = [Slice.everything()]
  for name in ["region", "version"] {
    slices.append(slices.flat_map(each => values.words().map(value => each.narrowed(name, value))))
  }

  slices
}

fn has(outer: Slice, request: Slice) -> Bool {
  outer.conditions.all(condition => request.conditions.has(condition))
}

fn admits(filter: Filter, request: Slice) -> Bool {
  has(filter.slice, request) and not filter.excluded.any(other => has(other, request))
}

test "a filter lies in another exactly when all of its requests pass that one" {
  slices = small_slices("a b")
  var filters = List<Filter>()
  for own in slices {
    filters.push(Filter { slice: own, excluded: [] })
    for at, first in slices {
      for second in slices[at..] {
        filters.push(Filter { slice: own, excluded: [first, second] })
      }
    }
  }

  // A request may have a value that no filter names.
  requests = small_slices("a b c")
  for inner in filters.filter(each => not each.is_empty()) {
    inside = requests.filter(request => admits(inner, request))
    for outer in filters {
      expect inner.lies_in(outer) == inside.all(request => admits(outer, request))
    }
  }
}

test "a filter's parts are just what narrowing it to each value gives" (choices: List<u8>) {
  slices = small_slices("a b c")
  whole = Filter { slice: slice("client=web"), excluded: choices.map(n => slices[n % slices.size]) }
  values: List<Text> = ["a", "b", "d"]
  expect whole.parts("region", values) == values.map(value => whole.narrowed("region", value))
}
