import ./helpers { counts, slice }

// Splits traffic that has 100 errors in 1,000 requests in each window.
fn by_region(eu: Counts, us: Counts) -> Split {
  Metrics.count.answer_next(eu)
  Metrics.count.answer_next(us)
  var meter = Meter.new(0, 10)
  whole = Part { filter: Filter.everything(), counts: steady(100, 1000) }
  split(edit meter, whole, Attribute { name: "region", values: ["eu", "us"] })
}

fn steady(errors: Int, requests: Int) -> Counts { counts((errors, requests), (errors, requests)) }

test "traffic with a value that wasn't listed is left over" {
  found = by_region(steady(10, 300), steady(20, 400))
  expect found.parts.map(part => part.filter.slice) == [slice("region=eu"), slice("region=us")]
  expect found.others == steady(70, 300)
  expect found.inconsistent == [] and not found.contradicts_whole
}

test "a split only has to pay for the parts that aren't known or excluded" {
  version = Attribute { name: "version", values: ["v1", "v2", "v3", "v4"] }
  whole = Filter { slice: slice("region=eu"), excluded: [slice("version=v1")] }
  (budget, is_enough) = each((2, false), (3, true))
  var meter = Meter.new(0, budget)
  Metrics.count.answer_next(steady(1, 10))
  _ = meter.count(whole.narrowed("version", "v2"))
  if is_enough {
    expect require_budget(meter, whole, [version]) succeeds
  } else {
    expect require_budget(meter, whole, [version]) fails :out_of_budget
  }
}

test "a part that's nonsense is set aside alone" {
  found = by_region(steady(30, 20), steady(20, 400))
  expect found.inconsistent.map(part => part.filter.slice) == [slice("region=eu")]
  expect found.parts.size == 1 and not found.contradicts_whole
}

test "a part that's larger than the whole puts the whole in doubt" {
  found = by_region(steady(10, 1001), steady(20, 400))
  expect found.parts.size == 1 and found.inconsistent.size == 1 and found.contradicts_whole
}

test "parts that add up to more than the whole are all set aside" {
  found = by_region(steady(60, 300), steady(41, 400))
  expect found.parts == [] and found.inconsistent.size == 2 and found.contradicts_whole
}
