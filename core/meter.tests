import ./helpers { counts, slice }
import ./traffic { Traffic }

// The tests set each answer themselves, and this only lets the queries be sent.
with Metrics = Traffic { cells: [] }

fn only(text: Str) -> Filter { Filter { slice: slice(text), excluded: [] } }

test "a repeated question is free, and a new one stops at the budget" {
  var meter = Meter.new(7, 1)
  Metrics.count.answer_next(counts((1, 10), (2, 10)))
  expect meter.count(only("region=eu")) == counts((1, 10), (2, 10))
  expect meter.count(only("region=eu")) == counts((1, 10), (2, 10))
  expect meter.count(only("region=us")) fails :out_of_budget
  expect Metrics.count.calls.map(call => call.args.source) == [7]
}

test "a query that fails still counts against the budget" {
  var meter = Meter.new(7, 5)
  Metrics.count.answer_next(none)
  expect meter.count(only("region=eu")) fails :source_failed
  expect meter.left() == 4
}

test "nothing new is asked after a failure" {
  var meter = Meter.new(7, 5)
  Metrics.count.answer_next(none)
  expect meter.count(only("region=eu")) fails :source_failed
  expect meter.count(only("region=us")) fails :source_failed
  expect Metrics.count.calls.size == 1
}

fn answer_in_turn(answers: [Counts?]) {
  for answer in answers { Metrics.count.answer_next(answer) }
}

test "each query has its own retries, and its answer is remembered" {
  var meter = Meter.new(7, 10, retries: 2)
  (eu, us) = (counts((1, 10), (2, 10)), counts((3, 10), (4, 10)))
  answer_in_turn([none, none, eu, none, none, us])
  expect meter.count(only("region=eu")) == eu
  expect meter.count(only("region=us")) == us
  expect meter.count(only("region=eu")) == eu
  expect Metrics.count.calls.map(call => call.args.filter)
    == List.filled(3, only("region=eu")) + List.filled(3, only("region=us"))
  expect (meter.used, meter.retried) == (6, 4)
}

test "the retries stop at the allowance or the budget, and nothing is asked afterward" {
  (budget, retries) = each((10, 2), (3, 2), (3, 10), (3, Int.max_value()))
  var meter = Meter.new(7, budget, retries)
  for _ in 0..3 { Metrics.count.answer_next(none) }
  expect meter.count(only("region=eu")) fails :source_failed
  expect meter.count(only("region=eu")) fails :source_failed
  expect meter.count(only("region=us")) fails :source_failed
  expect (Metrics.count.calls.size, meter.used, meter.retried) == (3, 3, 2)
}

test "a query isn't sent again once the host says not to" {
  var meter = Meter.new(7, 10, retries: 5)
  answer_in_turn([none, none])
  for may_send in [true, true, false] { Metrics.may_send.answer_next(may_send) }
  expect meter.count(only("region=eu")) fails :source_failed
  expect (Metrics.count.calls.size, meter.retried) == (2, 1)
  expect Metrics.may_send.calls.map(call => call.args.source) == [7, 7, 7]
}

test "a query that the host won't send isn't counted, and nothing is asked afterward" {
  var meter = Meter.new(7, 10, retries: 5)
  Metrics.may_send.answer_next(false)
  expect meter.count(only("region=eu")) fails :source_failed
  expect meter.count(only("region=us")) fails :source_failed
  expect (Metrics.count.calls.size, Metrics.may_send.calls.size, meter.used) == (0, 1, 0)
}
