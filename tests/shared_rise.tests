// A slice has to rise twice as much as some other traffic.

import ../core/filter { Filter, Slice }
import ../core/helpers { slice }
import ../core/search { searched }
import ../core/traffic { Traffic, attributes, calm }
import ../drilldown { Options }
import ./draws { NearFifty, Points, Rate, Volume, likely_causes }
import ./incidents { hidden_shift_beside_us, raise, raise_all, regions, shuffled }
import ./models { true_rise }
import ./reports { credits, reasons, report }

test "a region isn't blamed for rising a little more than the others" {
  found = report(regions([("eu", 52_000), ("us", 50_000), ("ap", 50_000)]), :by("region"))
  expect credits(found) == [] and found.remaining == 149_000 and found.unranked == []
}

test "a region that rose exactly twice as much as another is found" {
  found = report(regions([("eu", 41_000), ("us", 21_000)]), :by("region"))
  expect credits(found) == [(slice("region=eu"), 40_000)] and found.remaining == 20_000
}

test "a region that rose less than twice as much as another isn't found" {
  (errors, remaining) = each((40_000, 59_000), (40_999, 59_999))
  found = report(regions([("eu", errors), ("us", 21_000)]), :by("region"))
  expect credits(found) == [] and found.remaining == remaining
}

test "of regions of any size, just those that rose twice as much as another are found" (
  drawn: [(Volume, Volume, Volume); 4],
) {
  var traffic = Traffic { cells: [] }
  for n, (before, during, points) in drawn {
    (past, present) = (7 * (before + 1), 3 * (during + 1))
    traffic.add(
      "region=r{n}",
      (100 * past, 30_000 * past),
      ((100 + 300 * points) * present, 30_000 * present),
    )
  }

  least = drawn.map(each => each.2).min() else panic("there are four")
  found = report(traffic, :by("region"))
  for n, (_, _, points) in drawn {
    is_found = found.findings.any(finding => finding.filter.slice == slice("region=r{n}"))
    expect is_found == (points > 0 and points >= 2 * least)
  }
}

test "a tier isn't blamed for having a little more of a bad deploy" {
  var traffic = Traffic { cells: [] }
  traffic.add("tier=free version=v1", (4000, 4_000_000), (790, 790_000))
  traffic.add("tier=free version=v2", (0, 0), (10_500, 210_000))
  traffic.add("tier=paid version=v1", (4000, 4_000_000), (810, 810_000))
  traffic.add("tier=paid version=v2", (0, 0), (9500, 190_000))
  found = report(traffic, :by("tier version"))
  expect credits(found) == [] and found.remaining == 19_600
  expect reasons(found) == [(slice("version=v2"), :too_small)]
}

test "a few lucky requests don't make a shared rise look like a slice's fault" {
  var traffic = regions([("eu", 52_000), ("us", 50_000)])
  traffic.add("region=ap", (0, 200), (1, 200))
  expect credits(report(traffic, :by("region"))) == []
}

// Returns 16 combinations that each go from 100 errors in 100,000 requests to 5,100.
fn outage() -> Traffic {
  var traffic = Traffic { cells: [] }
  for region in ["eu", "us", "ap", "sa"] {
    for n in 1..=4 {
      traffic.add("region={region} version=v{n}", (100, 100_000), (5100, 100_000))
    }
  }

  traffic
}

test "a bad combination is found on top of a shared rise" {
  var traffic = outage()
  traffic.worsen("region=eu version=v1", 15_000)
  found = report(traffic, :by("region version"))
  expect credits(found) == [(slice("region=eu version=v1"), 20_000)] and found.remaining == 75_000
}

test "a combination is found inside a slice that falls short" {
  var traffic = outage()
  traffic.worsen("region=eu", 3000)
  traffic.worsen("version=v1", 3000)
  traffic.worsen("region=eu version=v1", 2000)
  expect credits(report(traffic, :by("region version")))
    == [(slice("region=eu version=v1"), 13_000)]
}

test "a real cause is found beside a larger shift that all regions share" {
  var traffic = Traffic { cells: [] }
  traffic.add("region=eu client=web", (1000, 1_000_000), (11_000, 1_000_000))
  traffic.add("region=eu client=bot", (3000, 10_000), (31_000, 100_000))
  traffic.add("region=us client=web", (1000, 1_000_000), (1000, 1_000_000))
  traffic.add("region=us client=bot", (3000, 10_000), (30_000, 100_000))
  found = report(traffic, :by("region client"))
  expect credits(found) == [(slice("region=eu"), 11_000)] and found.remaining == 53_287
}

test "a real cause is found when a larger shift is only in the other traffic" {
  var traffic = Traffic { cells: [] }
  traffic.add("region=eu client=web", (1000, 1_000_000), (11_000, 1_000_000))
  traffic.add("region=us client=web", (1000, 1_000_000), (1000, 1_000_000))
  traffic.add("region=us client=bot", (3000, 10_000), (30_000, 100_000))
  expect report(traffic, :by("region client")).findings.map(each => (each.counts, each.excess))
    == [(traffic.cells[0].counts, 10_000)]
}

test "a cause that a shift masks as a whole is still found in its healthy parts" {
  var traffic = calm()
  traffic.make_flaky("client=legacy")
  traffic.make_busier("client=legacy region=us", 10)
  traffic.make_busier("client=legacy region=ap", 10)
  traffic.worsen("region=eu", 100)

  // The legacy client's 300 are within chance, since it already had 6,000 errors there.
  expect credits(report(traffic))
    == [(slice("region=eu client=ios"), 300), (slice("region=eu client=web"), 300)]
}

test "a shift between combinations doesn't make a shared rise look like a slice's fault" {
  var traffic = hidden_shift_beside_us()
  raise_all(edit traffic, "", 20)
  expect credits(report(traffic, :by("region client version"), Options {
    budget: each(45, 60, 1000),
  })) == []
}

test "a shift between combinations that hides the rise in other traffic gets nothing blamed" {
  // Here eu's traffic moves the other way, to its healthy combinations.
  var traffic = hidden_shift_beside_us()
  for edit cell in traffic.cells { swap(edit cell.counts.before, edit cell.counts.during) }
  raise_all(edit traffic, "", 100)
  expect credits(report(traffic, :by("region client version"), Options {
    budget: each(45, 60, 1000),
  })) == []
}

test "however traffic moves, nothing is blamed if every rate rose by about the same" (
  cells: [(Rate, Volume, Volume); 27],
  rises: [NearFifty; 27],
) {
  var traffic = shuffled(cells)
  for at, points in rises { raise(edit traffic.cells[at], points) }
  expect credits(report(traffic)) == []
}

test "a finding rose twice as much as the traffic outside it, or as another value" (
  cells: [(Rate, Volume, Volume); 27],
  everywhere: Points,
  causes: [(u8, Points); 3],
) {
  var traffic = shuffled(cells)
  for edit cell in traffic.cells {
    raise(edit cell, everywhere)
    for (choice, points) in causes {
      if cell.is_in(slice(likely_causes[choice % likely_causes.size])) { raise(edit cell, points) }
    }
  }

  // The ledger has the findings in the order that they were found.
  var taken = List<Slice>()
  for finding in searched(traffic).ledger.findings {
    own = finding.filter.slice
    taken.push(own)
    var others: List<Filter> = [Filter { slice: slice(""), excluded: taken }]
    for attribute in attributes().filter(each => own.names(each.name)) {
      values = attribute.values.map(value => slice("{attribute.name}={value}"))
      others.append(values
        .filter(each => each.is_apart_from(own))
        .map(each => Filter { slice: each, excluded: [] }))
    }

    (errors, requests) = true_rise(traffic, finding.filter)
    expect others
      .map(other => true_rise(traffic, other))
      .any(
        ((other_errors, other_requests)) => other_requests > 0
          and errors * other_requests >= 2 * other_errors * requests
      )
  }
}
