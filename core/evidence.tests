import ./helpers { counts, slice }

test "a clear rise is worse, and noise isn't" {
  expect is_worse(counts((100, 10_000), (200, 10_000)))
  expect not is_worse(counts((100, 10_000), (130, 10_000)))
  expect not is_worse(counts((200, 10_000), (100, 10_000)))
}

test "thin evidence isn't enough" {
  expect not is_worse(counts((10, 1_000_000), (2, 100)))
  expect not is_worse(counts((0, 100), (50_000, 1_000_000)))
  expect not is_worse(counts((0, 0), (500, 1000)))
  expect not is_worse(counts((0, 1000), (0, 0)))
}

test "a total outage is worse" { expect is_worse(counts((0, 100), (100, 100))) }

test "a flaky part that got busier isn't worse once it's weighed apart" {
  steady = counts((90, 90_000), (90, 90_000))
  flaky = counts((2000, 10_000), (10_000, 50_000))
  whole = counts((2090, 100_000), (10_090, 140_000))
  expect is_worse(whole)

  evidence = weigh([steady, flaky], whole)
  expect not evidence.shows_worsening() and evidence.expected.round() == 10_090.0
}

test "a part with hardly any past neither hides a rise nor makes one" {
  canary = counts((0, 3), (5000, 50_000))
  whole = counts((100, 100_003), (0, 0))
  expect weigh([counts((100, 100_000), (900, 50_000)), canary], whole).shows_worsening()
  expect not weigh([counts((100, 100_000), (50, 50_000)), canary], whole).shows_worsening()
}

test "a steady part doesn't drown out one that got far busier and far worse" {
  steady = counts((50_000, 1_000_000), (50_000, 1_000_000))
  canary = counts((0, 1), (50_000, 1_000_000))
  for (past, is_shown) in [((0, 600), true), ((600, 600), false)] {
    parts = [steady, canary, counts(past, (100_000, 100_000))]
    expect weigh(parts, steady).shows_worsening() == is_shown
  }
}

test "a rise is still seen when one version has replaced another" {
  parts = [counts((100, 100_000), (0, 0)), counts((0, 0), (900, 50_000))]
  evidence = weigh(parts, counts((100, 100_000), (900, 50_000)))
  expect evidence.shows_worsening() and evidence.expected.round() == 50.0
}

test "a part stands out only if it rose more than the others" {
  part = counts((100, 10_000), (600, 10_000))
  expect stands_out(part, counts((100, 10_000), (110, 10_000)))
  expect not stands_out(part, counts((100, 10_000), (580, 10_000)))
  expect not stands_out(part, counts((0, 0), (0, 0)))
}

fn promise_in(part: Counts, whole: Counts) -> F64 { promise(part, whole.without(part)) }

test "of two parts with the same excess, the one with less traffic is more promising" {
  whole = counts((0, 10_000), (100, 10_000))
  narrow = promise_in(counts((0, 1000), (100, 1000)), whole)
  wide = promise_in(counts((0, 9000), (100, 9000)), whole)
  expect narrow > wide > 0.0
  expect promise_in(counts((0, 5000), (50, 5000)), whole) == 0.0
  expect promise_in(counts((0, 5000), (10, 5000)), whole) < 0.0
}

test "new parts that share an origin count for no more than it has between them" {
  (errors, counted) =
    each<(List<Int>, F64)>(([300], 200.0), ([900], 500.0), ([500, 500], 500.0), ([700, 0], 500.0))
  origin = Origin { slice: slice("client=bot"), counts: counts((1000, 10_000), (1500, 10_000)) }
  parts = errors.map(failed => Traced { counts: counts((0, 0), (failed, 1000)), origins: [origin] })
  evidence = weigh_traced(parts, counts((0, 100_000), (5000, 100_000)))
  expect (F64(errors.sum()) - evidence.expected).round() == counted
}

test "a new value counts for no more than its baseline has, in each part and in all" {
  (old_errors, most, counted) =
    each((900, F64.infinity(), 400.0), (600, F64.infinity(), 100.0), (900, 250.0, 250.0))
  own = counts((1, 1), (500, 1000))
  baseline = Traced { counts: counts((1000, 10_000), (500 + old_errors, 10_000)), origins: [] }
  evidence = weigh_traced([baseline.lent_to(own, slice("region=eu"))], baseline.counts, most)
  expect (500.0 - evidence.expected).round() == counted
}
