import ./helpers { counts, slice }

fn only(text: Str) -> Filter { Filter { slice: slice(text), excluded: [] } }

test "a repeated question is free, and a new one stops at the budget" {
  var meter = Meter.new(7, 1)
  Metrics.count.answer_next(counts((1, 10), (2, 10)))
  expect meter.count(only("region=eu")) == counts((1, 10), (2, 10))
  expect meter.count(only("region=eu")) == counts((1, 10), (2, 10))
  expect meter.count(only("region=us")) fails :out_of_budget
  expect Metrics.count.calls.map(call => call.args.source) == [7]
}

test "a query that fails still counts against the budget" {
  var meter = Meter.new(7, 5)
  Metrics.count.answer_next(none)
  expect meter.count(only("region=eu")) fails :source_failed
  expect meter.left() == 4
}

test "nothing new is asked after a failure" {
  var meter = Meter.new(7, 5)
  Metrics.count.answer_next(none)
  expect meter.count(only("region=eu")) fails :source_failed
  expect meter.count(only("region=us")) fails :source_failed
  expect Metrics.count.calls.size == 1
}
