import ./helpers { counts, slice }
import ./split { Baseline }

fn ledger() -> Ledger {
  Ledger.new(counts((100, 10_000), (900, 10_000)), 100, proof_only([]))
}

// Offers a slice as if the rest of the traffic hadn't risen at all.
fn Ledger.offer(
  edit self,
  own: Slice,
  found: Counts,
  expected: Int,
  on_any: Counts? = none,
) -> Reason? {
  baseline = on_any.map(wider => Frozen.of(Baseline { filter: Filter.everything(), counts: wider }))
  part = Part { filter: @uncredited(own), counts: found, baseline }
  contrast = Contrast {
    own: Rise { counts: part.judged(), shift: 0.0 },
    other: Rise { counts: counts((10, 1000), (10, 1000)), shift: 0.0 },
    other_value: Filter { slice: slice("region=ap"), excluded: [] },
  }

  @credit(part, expected, contrast, proof_only(Map()))
}

test "a slice is credited with the errors beyond its old rate" {
  var book = ledger()
  expect book.offer(slice("region=eu"), counts((10, 1000), (500, 2000)), 0) is none
  expect book.findings.map(each => each.excess) == [480]
  expect book.rest == counts((90, 9000), (400, 8000))
}

test "the search can lower a credit, but not raise it" {
  (expected, excess) = each((300, 200), (20, 480), (19, 480), (Int.min_value(), 480))
  var book = ledger()
  expect book.offer(slice("region=eu"), counts((10, 1000), (500, 2000)), expected) is none
  expect book.findings[0].excess == excess
}

test "a later slice leaves out the earlier ones that it may overlap" {
  var book = ledger()
  expect book.offer(slice("region=eu"), counts((10, 1000), (500, 2000)), 0) is none
  expect book.uncredited(slice("version=v2")).excluded == [slice("region=eu")]
  expect book.uncredited(slice("region=us")).excluded == []
}

test "a refused slice changes nothing" {
  (offered, reason) = each(
    (counts((50, 1000), (250, 5000)), Reason.traffic_shift),
    (counts((0, 99), (50, 100)), Reason.too_small),
    (counts((0, 100), (50, 99)), Reason.too_small),
    (counts((0, 100), (101, 100)), Reason.inconsistent),
    (counts((0, 1000), (901, 1000)), Reason.inconsistent),
  )
  var book = ledger()
  expect book.offer(slice("region=eu"), offered, 0) == reason
  expect book.findings == [] and book.rest == book.total
}

test "a slice of exactly the minimum sample is ranked" {
  var book = ledger()
  expect book.offer(slice("region=eu"), counts((0, 100), (50, 100)), 0) is none
}

test "errors that are already credited can't be claimed again" {
  var book = ledger()
  expect book.offer(slice("region=eu"), counts((10, 1000), (500, 1000)), 0) is none
  expect book.offer(slice("version=v2"), counts((10, 1000), (500, 1000)), 0) == :inconsistent
}

test "a finding that's withdrawn gives its traffic back" {
  var book = ledger()
  expect book.offer(slice("region=eu"), counts((10, 1000), (500, 2000)), 0) is none
  earlier = book
  expect book.offer(slice("version=v2"), counts((10, 1000), (300, 1000)), 0) is none
  expect book.withdraw().filter.slice == slice("version=v2")
  expect (book.findings, book.contrasts, book.rest)
    == (earlier.findings, earlier.contrasts, earlier.rest)
}

test "a new slice is credited against its baseline, and keeps its own counts" {
  var book = ledger()
  own = counts((5, 10), (500, 2000))
  expect book.offer(slice("version=v3"), own, 0, book.total) is none
  expect book.findings.map(each => (each.counts, each.excess, each.is_new, each.baseline))
    == [(own, 480, true, book.total.before)]
  expect book.rest == counts((95, 9990), (400, 8000))
}

test "a baseline needs the minimum sample, and has to have room for its slice" {
  (baseline, reason) = each(
    (counts((1, 99), (600, 3000)), Reason.too_small),
    (counts((1, 100), (499, 3000)), Reason.inconsistent),
    (counts((101, 100), (600, 3000)), Reason.inconsistent),
    (counts((25, 100), (600, 3000)), Reason.traffic_shift),
  )
  var book = ledger()
  expect book.offer(slice("version=v3"), counts((0, 0), (500, 2000)), 0, baseline) == reason
}
