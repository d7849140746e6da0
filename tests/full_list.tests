// A full list has the largest causes, or an ending that says that it may not.

import ../core/helpers { counts, slice }
import ../core/search { searched }
import ../core/service { Faults }
import ../core/traffic { Traffic, calm }
import ../drilldown { Ending, Options, default_budget }
import ./draws { Few, Rate, ShortList, SmallBudget, Volume }
import ./incidents {
  SmallCauses, customers, hidden_shift_beside_us, raise_all, regions, separate_causes, shuffled,
}
import ./models { outside_findings }
import ./reports { credits, report }

// eu has 10,000 excess errors. Customers c1 and up are only in us, and lose all of their requests.
fn crowded(sizes: [Int]) -> Traffic {
  var traffic = Traffic { cells: [] }
  traffic.add("region=eu customer=big", (1000, 1_000_000), (11_000, 1_000_000))
  traffic.add("region=us customer=big", (1000, 1_000_000), (1000, 1_000_000))
  for at, size in sizes {
    traffic.add("region=us customer=c{at + 1}", (0, size), (size, size))
  }

  traffic
}

test "five small customers don't keep a large cause off the list" {
  found = report(crowded([210, 220, 230, 240, 250]), :by("region customer"))
  expect credits(found) == [
    (slice("region=eu"), 10_000),
    (slice("customer=c5"), 250),
    (slice("customer=c4"), 240),
    (slice("customer=c3"), 230),
    (slice("customer=c2"), 220),
  ]
  expect (found.remaining, found.ending) == (210, :list_full) and found.unranked == []
  expect found.rest == counts((1000, 1_000_210), (1210, 1_000_210))
}

test "a list of one has the largest cause" {
  traffic = crowded([210, 220, 230, 240, 250])
  found = report(traffic, :by("region customer"), Options { max_slices: 1 })
  expect credits(found) == [(slice("region=eu"), 10_000)]
  expect (found.remaining, found.ending) == (1150, :list_full)
}

test "of two equal causes, a list of one has the value that's listed first" {
  (first, second) = each(("us", "eu"), ("eu", "us"))
  traffic = regions([(first, 11_000), (second, 11_000), ("ap", 1000)])
  found = report(traffic, :by("region"), Options { max_slices: 1 })
  expect credits(found) == [(slice("region={first}"), 10_000)]
  expect (found.remaining, found.ending) == (10_000, :list_full)
}

test "a large cause is found though the small ones together rose over half as much" {
  found = report(crowded(List.filled(40, 200)), :by("region customer"))
  expect credits(found).first() == (slice("region=eu"), 10_000)
  expect found.findings[1..].all(finding => finding.filter.slice.names("customer"))
  expect found.findings.map(finding => finding.excess) == [10_000, 200, 200, 200, 200]
  expect (found.remaining, found.ending) == (7200, :list_full) and found.unranked == []
}

// As `crowded`, but eu's errors are spread over 50 customers, who each have fewer than 300.
fn crowded_and_spread(sizes: [Int]) -> Traffic {
  var traffic = crowded(sizes)
  traffic.cells.remove(0)
  for n in 0..50 {
    traffic.add("region=eu customer=e{n}", (20, 20_000), (170 + 100 * (n % 2), 20_000))
  }

  traffic
}

test "a broad cause that small ones hid isn't broken into pieces that are too small for the list" {
  traffic = crowded_and_spread(List.filled(each(10, 20, 30, 45, 70, 95, 110), 300))
  expect credits(report(traffic, :by("region customer"))).first() == (slice("region=eu"), 10_000)
}

test "a large cause is found in leads whose own excess is too small for the list" {
  var traffic = Traffic { cells: [] }
  traffic.add("region=eu version=v2", (0, 100_000), (3000, 100_000))
  traffic.add("region=eu version=v1", (2200, 100_000), (0, 100_000))
  traffic.add("region=us version=v2", (2200, 100_000), (0, 100_000))
  traffic.add("region=ap version=v3", (0, 1000), (1000, 1000))
  found = report(traffic, :by("region version"), Options { max_slices: 1 })
  expect credits(found) == [(slice("region=eu version=v2"), 3000)]
}

test "a cause that lost its place gets it back when the larger one is withdrawn" {
  var traffic = hidden_shift_beside_us()
  traffic.add("region=ap client=app version=v3", (0, 3000), (3000, 3000))
  found = report(traffic, :by("region client version"), Options { budget: 60, max_slices: 1 })
  expect found.findings.map(finding => finding.excess) == [3000] and found.ending == :list_full
}

test "small causes don't use up the budget before a large one has been tried" {
  var traffic = calm()
  raise_all(edit traffic, "region=eu", 20)
  for edit cell in traffic.cells {
    cell.counts = counts((10_000, 10_000_000), (1000 * cell.counts.during.errors, 10_000_000))
  }

  // Each of these stands out more than eu does.
  for n in 0..20 {
    traffic.add("region=us version=v1 client=web customer=c{n}", (0, 30_000), (30_000, 30_000))
  }

  found =
    report(traffic, :by("region version client customer"), Options { budget: 200, max_slices: 2 })
  expect credits(found).first() == (slice("region=eu"), 1_800_000)
}

test "with queries to spare, a shift isn't taken for a cause that's too small for the list" {
  var cells: [(Rate, Volume, Volume); 27] = [(:healthy, 0, 0); 27]
  busy: List<(Int, Rate, Volume, Volume)> = [
    (2, :flaky, 5, 5),
    (3, :flaky, 1, 4),
    (4, :shaky, 0, 3),
    (5, :shaky, 11, 2),
    (6, :shaky, 0, 0),
    (7, :healthy, 0, 1),
    (8, :healthy, 6, 6),
    (9, :flaky, 0, 0),
    (12, :flaky, 6, 0),
    (13, :healthy, 2, 0),
    (14, :flaky, 8, 3),
    (15, :healthy, 0, 6),
    (17, :shaky, 6, 9),
    (20, :shaky, 17, 12),
    (21, :healthy, 3, 6),
    (22, :shaky, 0, 4),
    (23, :flaky, 1, 1),
  ]
  for (at, rate, before, during) in busy { cells[at] = (rate, before, during) }

  var traffic = shuffled(cells)
  for (cause, points) in [("", 5), ("version=v2", 90), ("region=eu", 8)] {
    raise_all(edit traffic, cause, points)
  }

  expect searched(traffic).ledger.findings.size == 5
}

test "a list isn't called full while a larger slice can't be checked against a skipped attribute" {
  var traffic = customers([("eu", 11), ("us", 1)])
  traffic.add("region=ap customer=c1", (0, 300), (300, 300))
  (budget, region, ending) = each((500, "ap", Ending.out_of_budget), (1000, "eu", Ending.list_full))
  found = report(traffic, :by("region customer"), Options { budget, max_slices: 1 })
  expect found.findings.map(finding => finding.filter.slice) == [slice("region={region}")]
  expect found.ending == ending
}

test "a list isn't called full while a larger cause may be a value of a skipped attribute" {
  (traffic, names) =
    (crowded([210, 220, 230, 240, 250]), each("customer region", "region customer"))
  for budget in 1..60 {
    found = report(traffic, :by(names), Options { budget, max_slices: 2 })
    expect found.ending != :list_full or found.findings[0].excess == 10_000
  }
}

test "of any causes that share no traffic, a full list has the largest" (
  points: [Volume; 2],
  small: SmallCauses,
  max_slices: ShortList,
) {
  (traffic, sizes) = separate_causes(points, small)
  found = report(traffic, :by("region client customer"), Options { max_slices })
  expect found.findings.map(finding => finding.excess) == sizes[..max_slices]
  expect (found.remaining, found.ending) == (sizes[max_slices..].sum(), :list_full)
  expect found.rest == outside_findings(traffic, found)
}

test "wherever the budget or the service gives out, a list that's called full has the largest" (
  points: [Volume; 2],
  small: SmallCauses,
  max_slices: ShortList,
  spare: SmallBudget,
  answers: SmallBudget,
) {
  (traffic, sizes) = separate_causes(points, small)

  // It takes a budget of 64 for no attribute to be skipped.
  for (budget, limit) in [(63 + spare, default_budget), (default_budget, answers)] {
    options = Options { budget, max_slices }
    found = report(traffic, :by("region client customer"), options, Faults { answers: limit })
    cut_short: Ending = if limit < budget { :source_failed } else { :out_of_budget }
    expect found.ending == cut_short
      or found.findings.map(finding => finding.excess) == sizes[..max_slices]
  }
}

// The web clients rose by a point, and are the largest cause. They only rose twice as much as other
// traffic once the smaller causes are out of the way, and a shift masks those.
fn masked_causes(in_ap: [Int], in_eu: Int, surge: Int) -> Traffic {
  var traffic = Traffic { cells: [] }
  traffic.add("region=us client=tv", (0, 100_000), (0, 10_000))
  for n, errors in in_ap {
    traffic.add("region=ap{n} client=tv", (100, 100_000), (100 + errors, 100_000))
  }

  traffic.add("region=eu client=ios", (10_000, 1_000_000), (10_000 + in_eu, 1_000_000))
  traffic.add("region=eu client=web", (0, 100_000), (100, 10_000))
  traffic.add("region=us client=web", (10_000, 1_000_000), (20_000 * surge, 1_000_000 * surge))
  traffic
}

test "a list of one has the largest cause, though a small one that's masked hides it" {
  traffic = masked_causes([2000], 20_000, 3)
  found = report(traffic, :by("region client"), Options { max_slices: 1 })
  expect credits(found) == [(slice("client=web"), 30_100)] and found.ending == :list_full
}

test "a larger cause is found in a lead that stopped looking worse when the list filled" {
  var traffic = Traffic { cells: [] }
  traffic.add("region=eu client=web", (5000, 100_000), (10_000, 100_000))
  traffic.add("region=eu client=ios", (500, 10_000), (10_000, 100_000))
  traffic.add("region=eu client=bot", (0, 1_000_000), (70_000, 1_000_000))
  traffic.add("region=us client=web", (1000, 1_000_000), (1100, 100_000))
  traffic.add("region=us client=ios", (50_000, 1_000_000), (6000, 100_000))
  traffic.add("region=us client=tv", (1000, 100_000), (3000, 100_000))
  traffic.add("region=ap client=tv", (1000, 1_000_000), (1000, 1_000_000))
  found = report(traffic, :by("region client"), Options { max_slices: 2 })
  expect found.findings.map(finding => finding.excess) == [80_000, 2000]
}

test "beside a shift, a short list has causes as large as those at the top of a long one" (
  small: [Volume; 3],
  count: Few,
  in_eu: Volume,
  surge: Few,
  max_slices: Few,
) {
  in_ap = small[..count].map(size => 1500 + 50 * size)
  traffic = masked_causes(in_ap, 15_000 + 500 * in_eu, surge + 1)
  long = report(traffic, :by("region client"), Options { max_slices: 27 })
  short = report(traffic, :by("region client"), Options { max_slices })
  expect short.findings.size == min(max_slices, long.findings.size)

  // The web clients in eu may go to either of the causes that they're in.
  for at, finding in short.findings { expect finding.excess >= long.findings[at].excess - 100 }
}
