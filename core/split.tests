import ./cells { Cell, split_finely }
import ./helpers { counts, slice }
import ./traffic { Traffic }

// This lets the queries be sent, in the tests that set each answer themselves.
with Metrics = Traffic { cells: [] }

// Splits traffic that has 100 errors in 1,000 requests in each window.
fn by_region(eu: Counts, us: Counts) -> Split {
  Metrics.count.answer_next(eu)
  Metrics.count.answer_next(us)
  var meter = Meter.new(0, 10)
  whole = Part { filter: Filter.everything(), counts: steady(100, 1000) }
  split(edit meter, whole, Attribute { name: "region", values: ["eu", "us"] })
}

fn steady(errors: Int, requests: Int) -> Counts { counts((errors, requests), (errors, requests)) }

test "traffic with a value that wasn't listed is left over" {
  found = by_region(steady(10, 300), steady(20, 400))
  expect found.parts.map(part => part.filter.slice) == [slice("region=eu"), slice("region=us")]
  expect found.remainder.counts == steady(70, 300)
  expect found.inconsistent == [] and not found.contradicts_whole
}

test "a split only has to pay for the parts that aren't known or excluded" {
  version = Frozen.of(Attribute { name: "version", values: ["v1", "v2", "v3", "v4"] })
  whole = Filter { slice: slice("region=eu"), excluded: [slice("version=v1")] }
  (budget, is_enough) = each((2, false), (3, true))
  var meter = Meter.new(0, budget)
  Metrics.count.answer_next(steady(1, 10))
  _ = meter.count(whole.narrowed("version", "v2"))
  if is_enough {
    expect require_budget(meter, whole, [version]) succeeds
  } else {
    expect require_budget(meter, whole, [version]) fails :out_of_budget
  }
}

test "a part that's nonsense is set aside alone" {
  found = by_region(steady(30, 20), steady(20, 400))
  expect found.inconsistent.map(part => part.filter.slice) == [slice("region=eu")]
  expect found.parts.size == 1 and not found.contradicts_whole
}

test "a part that's larger than the whole puts the whole in doubt" {
  found = by_region(steady(10, 1001), steady(20, 400))
  expect found.parts.size == 1 and found.inconsistent.size == 1 and found.contradicts_whole
}

test "parts that add up to more than the whole are all set aside" {
  found = by_region(steady(60, 300), steady(41, 400))
  expect found.parts == [] and found.inconsistent.size == 2 and found.contradicts_whole
}

// v3 runs in eu and ap, and not in us.
fn rollout() -> Traffic {
  var traffic = Traffic { cells: [] }
  traffic.add("region=eu version=v2", (10, 1000), (5, 500))
  traffic.add("region=eu version=v3", (0, 0), (50, 500))
  traffic.add("region=us version=v2", (20, 1000), (20, 1000))
  traffic.add("region=ap version=v2", (30, 1000), (27, 900))
  traffic.add("region=ap version=v3", (0, 0), (3, 100))
  traffic
}

fn Traffic.v3(self) -> Part {
  (filter, all) = (Filter { slice: slice("version=v3"), excluded: [] }, Filter.everything())
  baseline = Frozen.of(Baseline { filter: all, counts: @true_counts(all) })
  Part { filter, counts: @true_counts(filter), baseline }
}

test "a part's baseline is only asked about where the part has requests" {
  traffic = rollout()
  var meter = Meter.new(0, 10)
  found = with Metrics = traffic {
    split(edit meter, traffic.v3(), traffic.listing("region")[0])
  }

  expect found.parts.map(part => part.judged())
    == [counts((10, 1000), (50, 500)), counts((30, 1000), (3, 100))]
  expect meter.used == 5 and found.shift().round() == -4.0
}

test "the unlisted values' baseline leaves out a listed value that the new one hasn't reached" {
  traffic = rollout()
  var meter = Meter.new(0, 10)
  listed = Frozen.of(Attribute { name: "region", values: ["eu", "us"] })
  cells = with Metrics = traffic {
    split_finely(edit meter, Cell.of(traffic.v3()), [listed], 10)
  }

  baseline = cells.into_parts().last()?.baseline else panic("ap is a part")
  expect baseline.counts == steady(30, 1000) and traffic.answer(baseline.filter) == baseline.counts
}

test "a part whose baseline is nonsense is set aside" {
  var traffic = rollout()
  traffic.lies[slice("region=ap")] = steady(30, 20)
  var meter = Meter.new(0, 10)
  found = with Metrics = traffic {
    split(edit meter, traffic.v3(), traffic.listing("region")[0])
  }

  expect found.inconsistent.map(part => part.filter.slice) == [slice("region=ap version=v3")]
  expect found.remainder.counts == counts((0, 0), (3, 100)) and not found.contradicts_whole
}

test "baselines are paid for out of the same room" {
  (traffic, room) = (rollout(), each(0..8))
  var meter = Meter.new(0, 100)
  _ = with Metrics = traffic {
    split_finely(edit meter, Cell.of(traffic.v3()), [Frozen.of(traffic.listing("region")[0])], room)
  }

  expect meter.used == if room < 6 { 0 } else { 5 }
}
