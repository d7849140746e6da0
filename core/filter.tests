import ./helpers { slice }

expect slice("version=v2 region=eu") == slice("region=eu version=v2")
expect slice("region=eu").names("region") and not slice("region=eu").names("eu")

test "slices are apart only if they disagree about an attribute" {
  expect slice("region=eu version=v2").is_apart_from(slice("version=v1"))
  expect not slice("region=eu").is_apart_from(slice("version=v1"))
  expect not slice("region=eu").is_apart_from(slice("region=eu version=v1"))
  expect not slice("").is_apart_from(slice("region=eu"))
}

test "narrowing drops the exclusions that are apart, and may leave nothing" {
  filter = Filter { slice: slice("version=v2"), excluded: [slice("region=eu")] }
  expect filter.narrowed("region", "us").excluded == []
  expect filter.narrowed("region", "eu").is_empty()
  expect not filter.narrowed("client", "ios").is_empty()
}
