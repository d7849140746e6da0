// A new value that fails, and is in no cause, is listed unless the old values beside it clear it.

import ../core/evidence { rate }
import ../core/filter { Filter, Slice }
import ../core/helpers { slice }
import ../core/ledger { Reason }
import ../core/meter { Budget }
import ../core/search { SliceCount, searched }
import ../core/service { Faults, burst }
import ../core/split { Attribute }
import ../core/traffic { Traffic }
import ../drilldown { Options, default_budget }
import ./deploys { bad_deploy, beside_a_bot, deploy, failing_v3, healthy_v2, in_eu }
import ./draws { Few, Moved, Points, Rate, Volume }
import ./reports { credits, observe, reasons, report }

const replaced = (51_000, 1_000_000)

test "a new version that has all of a region can't be told from it" {
  found = report(in_eu((0, 0), replaced), :marking("region version"))
  expect credits(found) == [(slice("region=eu"), 50_000)]
  expect reasons(found) == [(slice("version=v3"), :no_old_traffic)]
}

test "a new version that has all the traffic is only listed, and only if it fails" {
  (v3, remaining) = each((replaced, 100_000), ((1000, 1_000_000), 0))
  found = report(
    deploy([("region=eu", (0, 0), v3), ("region=us", (0, 0), v3)]),
    :marking("region version"),
  )
  expect found.findings == [] and found.remaining == remaining
  expect reasons(found) == [(slice("version=v3"), Reason.no_old_traffic)].first_items(remaining)
}

test "a new version that may have taken over flaky traffic is listed, even if it doesn't stand out" {
  var traffic = Traffic { cells: [] }
  traffic.add("client=web version=v1", (10_000, 100_000), (0, 0))
  traffic.add("client=web version=v2", (100, 100_000), (100, 100_000))
  traffic.add("client=web version=v3", (0, 0), (10_000, 100_000))
  traffic.add("client=bot version=v2", (500, 1000), (50_000, 100_000))
  expect reasons(report(traffic, :marking("client version")))
    .has((slice("version=v3"), :traffic_shift))
}

test "no old traffic is the last of the reasons" {
  var traffic = in_eu((0, 0), replaced)
  traffic.add("region=us version=v4", (0, 0), (50, 50))
  traffic.add("region=ap client=bot version=v2", (1000, 10_000), (9000, 90_000))
  traffic.add("region=ap client=web version=v2", (100, 100_000), (100, 100_000))
  expect report(traffic, :marking("region version client")).unranked.map(each => each.reason)
    == [:too_small, :traffic_shift, :no_old_traffic]
}

// v3 has all of eu. This takes its errors and requests in us, beside a healthy v2.
fn reaching_us(v3: (Int, Int)) -> Traffic {
  deploy([("region=eu", (0, 0), replaced), ("region=us", (1000, 1_000_000), v3)])
}

test "a failing new version is listed until it has enough requests beside the old one" {
  found = report(reaching_us(each((5, 99), (5, 100), (15, 300))), :marking("region version"))
  expect credits(found) == [(slice("region=eu"), 50_000)]
  expect reasons(found) == [(slice("version=v3"), :no_old_traffic)]

  enough = report(reaching_us((20, 400)), :marking("region version"))
  expect credits(enough) == [(slice("version=v3"), 50_019)] and enough.unranked == []
}

test "a new version that does far better beside the old one is cleared, unless that may be luck" {
  found = report(reaching_us((200, 200_000)), :marking("region version"))
  expect credits(found) == [(slice("region=eu"), 50_000)] and found.unranked == []
  expect reasons(report(reaching_us((0, 100)), :marking("region version")))
    == [(slice("version=v3"), :no_old_traffic)]
}

test "a failing new version is listed when the old one has few requests left" {
  v2 = each((0, 100), (0, 300), (3, 100))
  found = report(deploy([("", v2, replaced)]), :marking("version"))
  expect found.findings == [] and found.remaining == 49_999 + v2.0
  expect reasons(found) == [(slice("version=v3"), :no_old_traffic)]
}

test "a new version is cleared in an outage" {
  found = report(deploy([("", (5100, 100_000), replaced)]), :marking("version"))
  expect found.findings == [] and found.unranked == []
}

test "a new version that did worse than the old one is listed if a full list has no cause for it" {
  traffic = deploy([("region=eu", healthy_v2, failing_v3), ("region=us", replaced, (0, 0))])
  found = report(traffic, :marking("version region"), Options { max_slices: 1 })
  expect credits(found) == [(slice("region=us"), 50_000)]
  expect reasons(found) == [(slice("version=v3"), :no_old_traffic)]
}

test "a new version whose own cause is too small for the list is listed beside a bad region" {
  traffic =
    deploy([("region=eu", (0, 0), replaced), ("region=us", (1000, 1_000_000), (1200, 200_000))])
  found = report(traffic, :marking("region version"))
  expect credits(found) == [(slice("region=eu"), 50_000), (slice("version=v3"), 1000)]
  expect found.findings[1].filter.excluded == [slice("region=eu")] and found.unranked == []

  short = report(traffic, :marking("region version"), Options { max_slices: 1 })
  expect credits(short) == [(slice("region=eu"), 50_000)] and short.remaining == 1000
  expect reasons(short) == [(slice("version=v3"), :no_old_traffic)]
}

test "a bad version isn't cleared just because it runs on a flaky client" {
  var traffic = deploy([("client=web", (1000, 1_000_000), (0, 0))])
  traffic.add("client=bot version=v2", (20_000, 100_000), each((20, 100), (60, 300)))
  traffic.add("client=bot version=v3", (0, 0), (25_000, 100_000))
  expect reasons(report(traffic, :marking("client version")))
    .has((slice("version=v3"), :no_old_traffic))
}

test "a few new requests that had no errors don't clear a version, though the old one rose a little" {
  traffic = deploy([("region=eu", (0, 0), replaced), ("region=us", (1500, 1_000_000), (0, 100))])
  expect reasons(report(traffic, :marking("region version")))
    == [(slice("version=v3"), :no_old_traffic)]
}

test "a healthy new version isn't listed for running in regions that are a little flakier" {
  var traffic = Traffic { cells: [] }
  traffic.add("region=eu version=v2", (1000, 100_000), (800, 80_000))
  traffic.add("region=eu version=v3", (0, 0), (200, 20_000))
  traffic.add("region=us version=v2", (11_000, 1_000_000), (0, 0))
  traffic.add("region=us version=v3", (0, 0), (11_000, 1_000_000))
  traffic.add("region=ap version=v2", (9000, 1_000_000), (9000, 1_000_000))
  expect report(traffic, :marking("region version")).unranked == []
}

test "a version that fails no more than the old one anywhere isn't listed for where it runs" (
  drawn: [(Rate, Moved); 4],
) {
  var traffic = Traffic { cells: [] }
  for n, (rate, drawn_fifths) in drawn {
    // The first region always has both versions.
    fifths = if n == 0 { drawn_fifths.clamp(1, 4) } else { drawn_fifths }
    errors = 5 + rate.errors / 10
    (v2, v3) = (200 * (5 - fifths), 200 * fifths)
    traffic.add("region=r{n} version=v2", (1000 * errors, 1_000_000), (errors * v2, 1000 * v2))
    traffic.add("region=r{n} version=v3", (0, 0), (errors * v3, 1000 * v3))
  }

  expect not reasons(report(traffic, :marking("region version")))
    .has((slice("version=v3"), :no_old_traffic))
}

// The requests on one version in one place. Most are few enough for chance to matter.
table Reach | requests: Int {
  absent    | 0
  least     | 100
  few       | 300
  more      | 1000
  many      | 20_000
  most      | 1_000_000
}

// For each region: its rate before, v2's and v3's requests during the incident, and its own rise.
type Stages = [(Rate, Reach, Reach, Points); 3]

// v3 adds `points` to each rate, and the regions add their own if `do_regions_rise`.
fn staged(drawn: Stages, points: Int, do_regions_rise: Bool) -> Traffic {
  var traffic = Traffic { cells: [] }
  for n, (rate, v2, v3, rise) in drawn {
    usual = rate.errors + if do_regions_rise { rise } else { 0 }
    place = "region=r{n}"
    past = (1000 * rate.errors, 1_000_000)
    traffic.add("{place} version=v2", past, (usual * v2.requests / 1000, v2.requests))
    traffic.add("{place} version=v3", (0, 0), ((usual + points) * v3.requests / 1000, v3.requests))
  }

  traffic
}

test "a healthy new version with many requests beside it isn't listed, whichever regions fail" (
  drawn: [(Rate, Few); 3],
  is_late: Bool,
) {
  (v2, v3) = if is_late { (Reach.many, Reach.most) } else { (Reach.most, Reach.many) }
  var stages: Stages = [(:healthy, v2, v3, 0); 3]
  for at, (rate, level) in drawn { stages[at] = (rate, v2, v3, 50 * (level - 1)) }
  found = report(staged(stages, 0, true), :marking("region version"))
  expect not reasons(found).has((slice("version=v3"), :no_old_traffic))
}

test "a failing new version isn't lost when the search stops short" {
  traffic = each(bad_deploy(), in_eu((0, 0), replaced))

  // It takes five answers to see v3 at all, and a budget of 13 for it not to be skipped.
  for limit in 5..20 {
    for (budget, answers) in [(8 + limit, 100), (default_budget, limit)] {
      found = report(traffic, :marking("region version"), Options { budget }, Faults { answers })
      slices = credits(found).map(each => each.0) + reasons(found).map(each => each.0)
      expect slices.count(each => each == slice("version=v3")) == 1
    }
  }
}

test "a new version that's too small for the list is listed as not checked if the search stops" {
  traffic = deploy([("region=eu", healthy_v2, failing_v3), ("region=us", replaced, (0, 0))])
  options = Options { max_slices: 1 }
  answers = report(traffic, :marking("version region"), options).queries - 1
  found = report(traffic, :marking("version region"), options, Faults { answers })
  expect credits(found) == [(slice("region=us"), 50_000)]
  expect reasons(found) == [(slice("version=v3"), :unchecked)]
}

test "a new version that did worse than the old one is listed as not checked if the search stops" {
  traffic = beside_a_bot(healthy_v2, (150_000, 200_000))
  for answers in 6..report(traffic, :marking("client version")).queries {
    found = report(traffic, :marking("client version"), faults: Faults { answers })
    expect found.unranked.all(each => each.reason == :unchecked)
  }
}

// Says whether a search by region and version lists v3, or names it in a cause. That may be one
// that's too small for the list, so a report wouldn't show it.
fn mentions_v3(traffic: Traffic, budget: Budget, answers: Int, max_slices: SliceCount) -> Bool {
  listed = traffic.marking("region version")
  search = searched(traffic, listed, budget, max_slices, faults: Faults { answers }, may_stop: true)
  v3 = slice("version=v3")
  search.unranked.has(v3)
    or search.ledger.findings.any(cause => cause.filter.slice.conditions.has(v3.conditions[0]))
}

test "old traffic that's somewhere else doesn't clear a new version when the budget runs out" {
  stages: Stages = [
    (:shaky, :absent, :most, 0),
    (:flaky, :most, :most, 0),
    (:flaky, :many, :absent, 0),
  ]
  for budget in 5..30 {
    expect mentions_v3(staged(stages, 65, false), budget, budget, 1)
  }
}

// Says whether v3 fails so much more often than its baseline that no test of chance could doubt it,
// and nothing in the cells of `staged` speaks for it.
fn is_plainly_failing(traffic: Traffic) -> Bool {
  var own = 0.0, other = 0.0, old_errors = 0.0, requests = 0, in_all = 0.0
  for cells in traffic.cells.chunks(2) {
    (older, newer) = (cells[0].counts, cells[1].counts.during)
    excess = F64(newer.errors) - F64(newer.requests) * rate(older.before)
    in_all += excess
    if older.during.requests == 0 { continue }

    own += excess
    other += F64(newer.requests) * (rate(older.during) - rate(older.before))
    old_errors += F64(newer.requests) * rate(older.during)
    requests += newer.requests
  }

  v3 = traffic.true_counts(Filter { slice: slice("version=v3"), excluded: [] }).during
  chance = 8.0 * F64(v3.errors).sqrt()
  baseline = traffic.true_counts(Filter.everything()).before
  beyond_baseline = F64(v3.errors) - F64(v3.requests) * rate(baseline)
  may_be_shift = in_all <= chance
  did_alike = (other > 0.0 and own <= 2.0 * other + 1e-6) or (may_be_shift and old_errors > 9.0)

  // A few requests can do well by luck.
  overall = if may_be_shift { max(beyond_baseline, in_all) } else { in_all }
  missing = overall * F64(requests) / F64(v3.requests) - own
  did_far_better = own <= missing + 1e-6 and missing > 9.0
  beyond_baseline > chance and not did_alike and not did_far_better
}

test "wherever a search stops, a failing new version is named or listed unless it's cleared" (
  drawn: Stages,
  points: Points,
  do_regions_rise: Bool,
  max_slices: Few,
  spare: Volume,
) {
  traffic = staged(drawn, 5 * points, do_regions_rise)
  if not is_plainly_failing(traffic) { return }

  // It takes five answers to count each value.
  for (budget, answers) in [(1000, 1000), (5 + spare, 1000), (1000, 5 + spare)] {
    expect mentions_v3(traffic, budget, answers, max_slices)
  }
}

test "a failing new version that's been counted is listed if the service fails in the first scan" {
  faults = Faults { answers: each(3, 4, 5) }
  found = report(in_eu(healthy_v2, failing_v3), :marking("version region"), faults: faults)
  expect found.findings == [] and found.ending == :source_failed
  expect reasons(found) == [(slice("version=v3"), :unchecked)]
}

test "a failing new version is listed even if the scan stops partway through its own attribute" {
  traffic = bad_deploy()
  listed = [Attribute { name: "version", values: ["v3", "v2", "v1"], is_rollout: true }]
  failed = report(traffic, :given(listed), faults: Faults { answers: 2 })
  spent = report(traffic, :given(listed), Options { budget: 10, retries: 8 }, burst(1, 8))
  expect (failed.ending, spent.ending) == (:source_failed, :out_of_budget)
  for found in [failed, spent] { expect reasons(found) == [(slice("version=v3"), :unchecked)] }
}

test "wherever the first scan stops, each failing value that's been counted is listed" (
  drawn: [(Bool, Reach, Bool); 4],
  is_marked: Bool,
  is_version_first: Bool,
) {
  var traffic = deploy([("region=eu", healthy_v2, (0, 0)), ("region=us", healthy_v2, (0, 0))])
  var failing = List<Slice>()
  for n, (had_canary, during, does_fail) in drawn {
    // It's either new, or had a canary that's too short to show a rise.
    past = if had_canary { 100 } else { 0 }
    requests = if past > 0 { 100_000 } else { max(during.requests, 99) }
    errors = if not does_fail { 0 } else if past > 0 { 5000 } else { requests }
    traffic.add("region=eu version=w{n}", (0, past), (errors, requests))
    if does_fail { failing.push(slice("version=w{n}")) }
  }

  names = if is_version_first { "version region" } else { "region version" }
  listed = if is_marked { traffic.marking(names) } else { traffic.listing(names) }
  for answers in 1..9 {
    seen = observe(traffic, :given(listed), faults: Faults { answers })
    counted = failing.filter(value => seen.answered.has(Filter { slice: value, excluded: [] }))
    expect Set.of(seen.report.unranked.map(each => each.filter.slice)) == Set.of(counted)
  }
}
