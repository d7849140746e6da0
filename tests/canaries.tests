// A value with only a few requests before the incident neither hides a cause nor makes one up.

import ../core/filter { Filter }
import ../core/helpers { slice }
import ../core/ledger { Reason }
import ../core/traffic { Traffic, calm }
import ../drilldown { Options, Report }
import ./deploys { roll_out }
import ./draws { Few, Points, Rate, Volume, ample_budget, likely_causes }
import ./incidents { raise_all, regions, shuffled }
import ./models { true_rise }
import ./reports { credits, reasons, report }

// v2 had 20 requests in each region before, and has half of them now. One of the 20 failed in the
// `unlucky` region. Each region comes with its errors in each version during the incident.
fn canary(unlucky: Str, errors: [(Str, Int)]) -> Traffic {
  var traffic = Traffic { cells: [] }
  for (region, during) in errors {
    failed = if region == unlucky { 1 } else { 0 }
    traffic.add("region={region} version=v1", (1000, 1_000_000), (during, 500_000))
    traffic.add("region={region} version=v2", (failed, 20), (during, 500_000))
  }

  traffic
}

test "one error in a canary's past doesn't hide a bad region, or pass for a shift" {
  found = report(canary("eu", [("eu", 5500), ("us", 500)]), :by("region version"))

  // The other 5,000 are in v2, which may always have failed that often in eu.
  expect credits(found) == [(slice("region=eu"), 5000)] and found.shift is none
}

test "one error in a canary's past doesn't hide that a rise is shared" {
  expect credits(report(canary("us", [("eu", 10_500), ("us", 10_500)]), :by("region version")))
    == []
}

// This would fail if a thin past were ignored.
test "a few requests are enough to show that a client was already flaky" {
  var traffic = Traffic { cells: [] }
  traffic.add("region=eu client=web", (1000, 1_000_000), (11_000, 1_000_000))
  traffic.add("region=us client=web", (1000, 1_000_000), (1000, 1_000_000))
  traffic.add("region=eu client=bot", (3, 10), (31_000, 100_000))
  traffic.add("region=us client=bot", (3, 10), (30_000, 100_000))
  found = report(traffic, :by("region client"))
  expect credits(found) == [(slice("region=eu"), 11_000)] and found.shift?.attribute == "client"
}

test "a healthy client with a thin past doesn't hide that its flaky region shares a rise" {
  var traffic = Traffic { cells: [] }
  traffic.add("region=eu client=web", (1000, 1_000_000), (1000, 1_000_000))
  traffic.add("region=us client=bot", (50_000, 500_000), (50_000, 500_000))
  traffic.add("region=us client=app", (0, 20), (0, 1_000_000))
  raise_all(edit traffic, "", 30)
  expect credits(report(traffic, :by("region client"))) == []
}

// Rolls half the traffic out to a new build that had a few requests in each cell before. They
// failed about as often as the old build's, except that one failed in the `unlucky` cell.
fn after_canary(traffic: Traffic, requests: [Few; 27], unlucky: u8) -> Traffic {
  var rolled = roll_out(traffic, 5)
  for at, few in requests {
    past = traffic.cells[at].counts.before
    usual = (2 * few * past.errors + past.requests) / (2 * past.requests)
    rolled.cells[2 * at + 1].counts.before.requests = few
    rolled.cells[2 * at + 1].counts.before.errors = if at == unlucky % 27 { 1 } else { usual }
  }

  rolled
}

test "whatever a canary's few requests did, nothing is blamed if all rates rose alike" (
  cells: [(Rate, Volume, Volume); 27],
  everywhere: Points,
  requests: [Few; 27],
  unlucky: u8,
) {
  var traffic = shuffled(cells)
  raise_all(edit traffic, "", everywhere)
  rolled = after_canary(traffic, requests, unlucky)
  expect credits(report(rolled, :by("region version client build"), Options {
    budget: ample_budget,
  })) == []
}

test "whatever a canary's few requests did, a cause is found and no shift is made up" (
  cause: u8,
  requests: [Few; 27],
  unlucky: u8,
) {
  var traffic = calm()
  planted = likely_causes[cause % likely_causes.size]
  raise_all(edit traffic, planted, 20)
  found = report(after_canary(traffic, requests, unlucky), :by("region version client build"))
  (errors, _) = true_rise(traffic, Filter.everything())
  expect found.findings.map(finding => finding.filter.slice) == [slice(planted)]

  // Only the half that's still on the old build is sure to have got worse.
  expect errors / 2 <= found.explained <= errors and found.shift is none
}

// v3 has half of each region now. This takes its errors and requests in each.
fn past_canary(before: (Int, Int), during: (Int, Int)) -> Traffic {
  var traffic = Traffic { cells: [] }
  for region in ["eu", "us"] {
    traffic.add("region={region} version=v2", (1000, 1_000_000), (500, 500_000))
    traffic.add("region={region} version=v3", before, during)
  }

  traffic
}

fn marked_or_not(traffic: Traffic, names: Str) -> Report {
  report(traffic, if each(true, false) { :marking(names) } else { :by(names) })
}

test "a bad version whose canary is too short to show its rise is listed" {
  found = marked_or_not(past_canary((0, each(50, 700)), (5500, 500_000)), "region version")
  expect found.findings == [] and reasons(found) == [(slice("version=v3"), :too_small)]
}

test "a bad version is found if its canary is longer, or if it's marked and the canary is too few" {
  found = marked_or_not(past_canary((0, 900), (5500, 500_000)), "region version")
  expect credits(found) == [(slice("version=v3"), 11_000)] and found.unranked == []

  short = past_canary((0, 700), (5500, 500_000))
  expect credits(report(short, :marking("region version"), Options { min_sample: 1401 }))
    == [(slice("version=v3"), 10_000)]
}

test "a version that had a canary isn't listed if it's healthy, or was always flaky" {
  traffic = each(past_canary((0, 50), (500, 500_000)), past_canary((50, 1000), (25_000, 500_000)))
  found = marked_or_not(traffic, "region version")
  expect found.findings == [] and found.unranked == []
}

test "a bad version is listed if its canary only just shows a rise, and not that it stands out" {
  (usual, v2, past, v3) = each((3000, 1500, (4, 1485), 5000), (1000, 1500, (0, 800), 5500))
  var traffic = Traffic { cells: [] }
  for region in ["eu", "us"] {
    traffic.add("region={region} version=v2", (usual, 1_000_000), (v2, 500_000))
    traffic.add("region={region} version=v3", past, (v3, 500_000))
  }

  expect reasons(report(traffic, :by("region version"))) == [(slice("version=v3"), :too_small)]
}

test "a version whose canary shows its rise isn't listed if all traffic shares that" {
  var traffic = past_canary((0, 800), (500, 500_000))
  raise_all(edit traffic, "", 10)
  expect report(traffic, :by("region version")).unranked == []
}

test "a value with a short past is only listed if it grew over 20 times" {
  (requests, listed) = each((10_000, 0), (10_001, 1))
  var traffic = regions([("eu", 1000)])
  traffic.add("region=us", (0, 500), (100, requests))
  expect reasons(report(traffic, :by("region")))
    == List.filled(listed, (slice("region=us"), Reason.too_small))
}

type CanarySize = Int where 0 <= it <= 3000

test "however long its healthy canary was, a version that now fails is named or listed" (
  requests: CanarySize,
  points: Points,
  usual: Few,
  is_marked: Bool,
  is_only_in_eu: Bool,
) {
  var traffic = Traffic { cells: [] }
  for region in ["eu", "us"] {
    traffic.add("region={region} version=v2", (1000 * usual, 1_000_000), (500 * usual, 500_000))
    if region == "us" and is_only_in_eu { continue }

    past = (usual * requests / 1000, requests)
    traffic.add("region={region} version=v3", past, (500 * (usual + 1 + points), 500_000))
  }

  names = "region version"
  found = report(traffic, if is_marked { :marking(names) } else { :by(names) })
  v3 = slice("version=v3")
  slices = credits(found).map(each => each.0) + reasons(found).map(each => each.0)
  expect slices.any(each => each.conditions.has(v3.conditions[0]))
}
