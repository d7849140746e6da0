// Traffic that's new to a slice is compared with the traffic that it came from, as when a client
// fails over or an unmarked build is rolled out.

import ../core/helpers { counts, slice }
import ../core/split { Attribute }
import ../core/traffic { Traffic, attributes, calm }
import ../drilldown { Options }
import ./deploys { roll_out }
import ./draws { Extra, Few, NearFifty, Points, Rate, Tenths, Volume, ample_budget }
import ./incidents {
  Failovers, bot_moves, failed_over, failed_over_unevenly, hidden_shift, raise, raise_all, shuffled,
}
import ./reports { credits, reasons, report }

test "a shift between combinations isn't blamed when the traffic has moved to a new build" {
  found = report(roll_out(hidden_shift(), 10), :by("region client version build"))
  expect credits(found) == [] and reasons(found).has((slice("region=eu"), :traffic_shift))
}

test "a new build doesn't make a shared rise look like a slice's fault" {
  var traffic = Traffic { cells: [] }
  traffic.add("region=eu client=bot", (2000, 20_000), (14_000, 140_000))
  traffic.add("region=eu client=web", (3300, 33_000), (3300, 33_000))
  traffic.add("region=us client=bot", (1400, 14_000), (9800, 98_000))
  traffic.add("region=us client=web", (22, 22_000), (22, 22_000))
  raise_all(edit traffic, "", 30)
  expect credits(report(roll_out(traffic, 10), :by("region client build"))) == []
}

test "a new build doesn't hide a cause whose clients are flaky somewhere else" {
  var traffic = Traffic { cells: [] }
  for client in ["web", "ios"] {
    traffic.add("region=eu client={client}", (30, 30_000), (930, 30_000))
    traffic.add("region=us client={client}", (30_000, 300_000), (30_000, 300_000))
  }

  found = report(roll_out(traffic, 10), :by("region client build"))
  expect credits(found) == [(slice("region=eu"), 1800)]
}

test "a new build that's no worse gets nothing blamed, whether or not all rates rose" (
  cells: [(Rate, Volume, Volume); 27],
  tenths: Tenths,
  everywhere: Points,
  is_new_listed: Bool,
) {
  var traffic = shuffled(cells)
  raise_all(edit traffic, "", everywhere)
  builds = Attribute { name: "build", values: if is_new_listed { ["old", "new"] } else { ["old"] } }
  listed = attributes() + [builds]
  found = report(roll_out(traffic, tenths), :given(listed), Options { budget: ample_budget })
  expect credits(found) == []
}

test "a new build that's no worse doesn't hide a bad region, or change its credit" (
  rates: [Rate; 27],
  tenths: Tenths,
) {
  var traffic = calm()
  for at, rate in rates {
    traffic.cells[at].counts = counts((rate.errors * 100, 100_000), (rate.errors * 100, 100_000))
  }

  raise_all(edit traffic, "region=eu", 50)
  found = report(roll_out(traffic, tenths), :by("region version client build"), Options {
    budget: ample_budget,
  })

  expect credits(found) == [(slice("region=eu"), 45_000)]
}

test "a region that's first to get a failing new version is still ranked" {
  var traffic = Traffic { cells: [] }
  traffic.add("region=eu version=v1", (1000, 1_000_000), (900, 900_000))
  traffic.add("region=eu version=v2", (0, 0), (5100, 100_000))
  traffic.add("region=us version=v1", (1000, 1_000_000), (1000, 1_000_000))
  expect credits(report(traffic, :by("region version"))) == [(slice("region=eu"), 5000)]
}

test "a region isn't blamed for taking over a flaky combination" {
  var traffic = Traffic { cells: [] }
  for region in ["eu", "us"] {
    for cell in ["web version=v1", "web version=v2", "bot version=v1"] {
      traffic.add("region={region} client={cell}", (1000, 1_000_000), (1000, 1_000_000))
    }
  }

  traffic.add("region=us client=bot version=v2", (3000, 10_000), (0, 0))
  traffic.add("region=eu client=bot version=v2", (0, 0), (3000, 10_000))
  expect credits(report(traffic, :by("region client version"))) == []
}

// The healthy app fails over from eu to us, whose own traffic is flaky.
fn app_fails_over() -> Traffic {
  var traffic = Traffic { cells: [] }
  traffic.add("region=eu client=web", (1000, 1_000_000), (1000, 1_000_000))
  traffic.add("region=eu client=app", (1000, 1_000_000), (0, 0))
  traffic.add("region=us client=bot", (50_000, 500_000), (50_000, 500_000))
  traffic.add("region=us client=app", (0, 0), (1000, 1_000_000))
  traffic
}

test "healthy traffic that moves to a flaky region doesn't hide that a rise is shared" {
  var traffic = app_fails_over()
  raise_all(edit traffic, "", 30)
  expect credits(report(traffic, :by("region client"))) == []
}

// This would fail if other traffic were compared with its best possible past.
test "flaky traffic that fails over doesn't hide a cause beside it" {
  var traffic = Traffic { cells: [] }
  traffic.add("region=eu client=web", (21, 21_000), (651, 21_000))
  traffic.add("region=us client=web", (79, 79_000), (2449, 79_000))
  traffic.add("region=eu client=bot", (0, 0), (8700, 29_000))
  traffic.add("region=us client=bot", (3900, 13_000), (0, 0))
  expect credits(report(traffic, :by("region client"))) == [(slice("client=web"), 3000)]
}

test "whichever combinations fail over, nothing is blamed if no rate changed" (drawn: Failovers) {
  expect credits(report(failed_over(drawn), :usual, Options { budget: ample_budget })) == []
}

test "whichever combinations fail over, nothing is blamed if every rate rose by about the same" (
  drawn: Failovers,
  rises: [NearFifty; 27],
) {
  var traffic = failed_over(drawn)
  for at, points in rises { raise(edit traffic.cells[at], points) }
  expect credits(report(traffic, :usual, Options { budget: ample_budget })) == []
}

test "whatever its rates elsewhere, traffic that fails over unchanged gets nothing blamed" (
  drawn: Failovers,
  in_ap: [Rate; 9],
) {
  expect credits(report(failed_over_unevenly(drawn, in_ap), :usual, Options {
    budget: ample_budget,
  })) == []
}

test "a region isn't blamed for taking over a client that was flaky only where it came from" {
  found = report(bot_moves(1000, 3000), :by("region client"))
  expect credits(found) == [] and (found.excess, found.remaining) == (0, 0)
  expect reasons(found) == [(slice("region=eu"), :traffic_shift)]
}

test "a bad region isn't credited with the errors of a client that it took over" {
  found = report(bot_moves(11_000, 3000), :by("region client"))
  expect credits(found) == [(slice("region=eu"), 10_000)] and found.remaining == 0
}

test "a client that got worse as it moved is found" {
  found = report(bot_moves(1000, 8000), :by("region client"))
  expect credits(found) == [(slice("client=bot"), 5000)] and found.remaining == 0
}

test "a region isn't blamed for taking over a flaky client that it had a few requests from" {
  var traffic = bot_moves(1000, 3000)
  traffic.add("region=eu client=bot", (0, each(1, 400)), (0, 0))
  expect credits(report(traffic, :by("region client"))) == []
}

test "a client that moves doesn't make a shared rise look like its new region's fault" {
  // Its leaving also hides the rise outside eu, unless that's too large for it to matter. Seeing
  // through that takes a budget of 21.
  (requests, least_budget) = each((0, 21), (100_000_000, 1))
  var traffic = bot_moves(1000, 3000)
  traffic.add("region=ap client=web", (requests / 1000, requests), (requests / 1000, requests))
  raise_all(edit traffic, "", 1)
  for budget in least_budget..40 {
    expect credits(report(traffic, :by("region client"), Options { budget })) == []
  }
}

test "however a client is spread over a region, it adds no more there than it has in all" (
  hosts: Few,
  rate: Rate,
  extra: Extra,
  surge: Few,
) {
  // The flaky app may get busier, so that eu's own excess is no limit on its credit.
  var traffic = Traffic { cells: [] }
  for region in ["eu", "us", "ap"] {
    errors = if region == "eu" { 11_000 } else { 1000 }
    traffic.add("region={region} client=web host=h0", (1000, 1_000_000), (errors, 1_000_000))
  }

  traffic.add("region=eu client=app host=h0", (1000, 10_000), (1000 * surge, 10_000 * surge))
  traffic.add("region=ap client=bot host=h0", (100, 100_000), (100 + extra, 100_000))
  traffic.add("region=us client=bot host=h0", (10 * hosts * rate.errors, 10_000 * hosts), (0, 0))
  for n in 1..=hosts {
    traffic.add("region=eu client=bot host=h{n}", (0, 0), (10 * rate.errors, 10_000))
  }

  first = report(traffic, :by("region client host")).findings[0]
  expect traffic.cells[0].passes(first.filter) and first.excess <= 10_000 + extra
}

test "a region isn't credited with a flaky client's errors because it had one request from it" {
  // A rise of 500 is within chance, beside the client's 30,000.
  (errors, sizes) = each<(Int, List<Int>)>((1500, []), (6000, [5000]))
  var traffic = Traffic { cells: [] }
  traffic.add("region=eu client=web", (1000, 1_000_000), (errors, 1_000_000))
  traffic.add("region=eu client=bot", (0, 1), (30_000, 100_000))
  traffic.add("region=us client=web", (1000, 1_000_000), (1000, 1_000_000))
  traffic.add("region=us client=bot", (30_000, 100_000), (0, 0))
  expect report(traffic, :by("region client")).findings.map(each => each.excess) == sizes
}

test "a region isn't blamed for taking over a flaky client that had few requests elsewhere" {
  var traffic = Traffic { cells: [] }
  traffic.add("region=eu client=web", (1000, 1_000_000), (1000, 1_000_000))
  traffic.add("region=us client=web", (1000, 1_000_000), (1000, 1_000_000))
  traffic.add("region=eu client=bot", (0, 0), (10_000, 100_000))
  traffic.add("region=us client=bot", each((1, 10), (50, 500)), (0, 0))
  expect credits(report(traffic, :by("region client"))) == []
}
