// Traffic that moves between flakier and healthier parts gets no slice blamed.

import ../core/helpers { counts, slice }
import ../core/traffic { Traffic, calm }
import ../drilldown { Options }
import ./draws { Rate, Tenths, Volume }
import ./incidents { hidden_shift, hidden_shift_beside_us, raise_all, shuffled }
import ./reports { credits, reasons, report }

test "however traffic moves, nothing is blamed if no rate changed" (
  cells: [(Rate, Volume, Volume); 27],
) {
  expect report(shuffled(cells)).findings == []
}

test "a shift that no single attribute shows isn't blamed" {
  var traffic = calm()
  for cell in ["version=v1 client=web", "version=v2 client=ios", "version=v3 client=legacy"] {
    traffic.make_flaky("region=eu {cell}")
    traffic.make_busier("region=eu {cell}", 5)
  }

  expect report(traffic).findings == []
}

test "a shift between combinations isn't blamed while the budget could show it" {
  for budget in 1..=100 {
    found = report(hidden_shift(), :by("region client version"), Options { budget })

    // It takes four queries to count eu's combinations.
    expect credits(found) == [] or (budget < 20 and budget - found.queries < 4)
    if budget >= 20 {
      expect reasons(found).has((slice("region=eu"), :traffic_shift))
    }
  }
}

fn volume(is_busy: Bool) -> Volume {
  if is_busy { 20 } else { 1 }
}

test "if no rate changed, a slice is only blamed when its combinations cost more than is left" (
  cells: [(Rate, Bool, Bool); 27],
) {
  var volumes: [(Rate, Volume, Volume); 27] = [(:healthy, 0, 0); 27]
  for at, (rate, was_busy, is_busy) in cells {
    volumes[at] = (rate, volume(was_busy), volume(is_busy))
  }

  traffic = shuffled(volumes)
  for budget in 20..120 by 9 {
    found = report(traffic, :usual, Options { budget })
    expect found.findings == [] or budget - found.queries < 9
  }
}

// Each of eu's clients moves from its healthy versions to its one flaky version, which is a
// different one for each. That takes too many queries for a first check to see.
test "a shift between two large attributes isn't blamed, though a third can't be covered" {
  var traffic = Traffic { cells: [] }
  for client in 0..12 {
    for version in 0..12 {
      cell = "client=c{client} version=v{version} host=h{(client + 2 * version) % 12}"
      (before, during) = if client == version {
        ((100, 1000), (2000, 20_000))
      } else {
        ((1, 1000), (1, 1000))
      }

      traffic.add("region=eu {cell}", before, during)
    }
  }

  traffic.add("region=us client=c0 version=v1 host=h2", (1000, 1_000_000), (1000, 1_000_000))
  found = report(traffic, :by("region client version host"))
  expect credits(found) == [] and reasons(found).has((slice("region=eu"), :traffic_shift))
}

test "a slice that got worse isn't also credited with a shift between its combinations" {
  var traffic = hidden_shift_beside_us()
  raise_all(edit traffic, "region=eu", 50)
  found = report(traffic, :by("region client version"), Options { budget: each(45, 60, 1000) })
  expect credits(found) == [(slice("region=eu"), 5350)]
}

test "a cause whose credit was too high is found again, though fewer queries are left" {
  var traffic = Traffic { cells: [] }
  cells: List<(Str, Int, Int, Int)> = [
    ("eu client=web version=v1", 100, 100, 100),
    ("eu client=web version=v2", 1, 100, 5),
    ("eu client=web version=v3", 1, 100, 100),
    ("eu client=bot version=v1", 1, 100, 1),
    ("eu client=bot version=v2", 1, 100, 100),
    ("eu client=bot version=v3", 1, 5, 1),
    ("us client=web version=v1", 100, 5, 100),
    ("us client=web version=v2", 1, 5, 1),
    ("us client=web version=v3", 100, 1, 100),
    ("us client=bot version=v1", 100, 5, 1),
    ("us client=bot version=v2", 100, 1, 5),
    ("us client=bot version=v3", 1, 5, 1),
  ]
  for (cell, errors, before, during) in cells {
    traffic.add("region={cell}", (errors * before, 1000 * before), (errors * during, 1000 * during))
  }

  raise_all(edit traffic, "region=eu", 80)
  found = report(traffic, :by("region client version"), Options { budget: each(87, 1000) })
  expect credits(found) == [(slice("region=eu"), 24_560)]
}

// Takes the errors and requests of eu's ios clients, and those of each other cell in both windows.
fn retrying_clients(usual: (Int, Int), before: (Int, Int), during: (Int, Int)) -> Traffic {
  var traffic = Traffic { cells: [] }
  traffic.add("region=eu client=ios", before, during)
  for cell in ["eu client=web", "us client=web", "us client=ios"] {
    traffic.add("region={cell}", usual, usual)
  }

  traffic
}

test "a combination that goes from no errors to failing every request is found" {
  traffic = retrying_clients((50_000, 1_000_000), (0, each(100, 600, 1000)), (100_000, 100_000))
  found = report(traffic, :by("region client"))
  expect credits(found) == [(slice("region=eu client=ios"), 100_000)] and found.unranked == []
}

test "a combination that got far busier is only found if it got worse too" {
  (errors, sizes) = each<(Int, List<Int>)>((20, [145_000]), (600, []))
  traffic = retrying_clients((100_000, 10_000_000), (errors, 2000), (150_000, 500_000))
  expect credits(report(traffic, :by("region client")))
    == sizes.map(excess => (slice("region=eu client=ios"), excess))
}

// How many times busier a combination got.
table Growth   | times: Int {
  tripled      | 3
  tenfold      | 10
  hundredfold  | 100
  thousandfold | 1000
}

test "however much busier a combination got, it's found if it fails far more often than any did" (
  cell: u8,
  usual: [Bool; 27],
  hundreds: Volume,
  growth: Growth,
  tenths: Tenths,
  has_canary: Bool,
) {
  var traffic = calm()
  for at, is_shaky in usual {
    steady = (if is_shaky { 5000 } else { 100 }, 100_000)
    traffic.cells[at].counts = counts(steady, steady)
  }

  // At least half of its requests fail, and that has to be enough to show in the slices around it.
  past = 100 * (hundreds + 1)
  (at, requests) = (cell % 27, max(past * growth.times, 6000))
  traffic.cells[at].counts = counts((past / 100, past), (requests * (10 + tenths) / 20, requests))

  // A neighbor with a far thinner past mustn't hide it.
  if has_canary {
    traffic.cells[at / 3 * 3 + (at + 1) % 3].counts = counts((0, 3), (5000, 100_000))
  }

  found = report(traffic)
  expect found.findings.size == 1 and traffic.cells[at].passes(found.findings[0].filter)
}
