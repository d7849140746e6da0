// A new value of a marked attribute is ranked if it did worse than the old values beside it.

import ../core/counts as numbers { Counts }
import ../core/filter { Filter }
import ../core/helpers { counts, slice }
import ../core/ledger { Finding }
import ../core/service { Faults }
import ../core/split { Attribute }
import ../core/traffic { Cell, Traffic, attributes, calm }
import ../drilldown { Options }
import ./deploys {
  Rollouts, bad_deploy, beside_a_bot, by_place, deploy, failing_v3, healthy_v2, hidden_rollout,
  in_eu, roll_out, taken_over,
}
import ./draws { Extra, Points, Rate, SmallBudget, Tenths, Volume, ample_budget, likely_places }
import ./incidents { raise_all, shuffled, slipping }
import ./models { did_twice_as_badly, outside_findings }
import ./reports { credits, marks, observe, reasons, report }

test "a new version that fails everywhere is ranked, if its attribute is marked" {
  found = report(bad_deploy(), :marking("region version"))
  expect found.findings == [
    Finding {
      filter: Filter { slice: slice("version=v3"), excluded: [] },
      counts: counts((0, 0), (20_400, 400_000)),
      excess: 20_000,
      is_fully_checked: true,
      is_new: true,
      baseline: found.total.before,
    },
  ]
  expect found.remaining == 0 and found.unranked == []
  expect report(bad_deploy(), :by("region version")).findings == []
}

test "a new version is blamed, and not the one region that it has reached" {
  traffic = in_eu(healthy_v2, failing_v3)
  found = report(traffic, :marking("region version"))
  expect credits(found) == [(slice("version=v3"), 10_000)] and found.remaining == 0
  expect credits(report(traffic, :by("region version"))) == [(slice("region=eu"), 10_000)]
}

test "a region is blamed if its old version fails as often as the new one" {
  found = report(in_eu((40_800, 800_000), failing_v3), :marking("region version"))
  expect credits(found) == [(slice("region=eu"), 50_000)] and found.unranked == []
  expect not found.findings[0].is_new and found.findings[0].baseline == Counts.zero().before
}

test "a new version is narrowed to the endpoint where it fails" {
  traffic =
    deploy([("endpoint=/a", healthy_v2, failing_v3), ("endpoint=/b", healthy_v2, (200, 200_000))])
  found = report(traffic, :marking("endpoint version"))
  expect credits(found) == [(slice("endpoint=/a version=v3"), 10_000)] and found.remaining == 0
  expect found.findings[0].baseline == traffic.cells[0].counts.before and marks(found) == [true]
}

test "a new version isn't blamed for taking over a flaky client" {
  var traffic = Traffic { cells: [] }
  traffic.add("client=web version=v2", (1000, 1_000_000), (1000, 1_000_000))
  traffic.add("client=bot version=v2", (20_000, 100_000), (10_000, 50_000))
  traffic.add("client=bot version=v3", (0, 0), (10_000, 50_000))
  found = report(traffic, :marking("client version"))
  expect found.excess == 0 and found.findings == [] and found.unranked == []
}

test "a new version isn't blamed for taking over a flaky version, even if all rates rose" {
  var traffic = Traffic { cells: [] }
  traffic.add("version=v1", (10_000, 100_000), (0, 0))
  traffic.add("version=v2", (100, 100_000), (100, 100_000))
  traffic.add("version=v3", (0, 0), (10_000, 100_000))
  points = each(0, 10, 30)
  raise_all(edit traffic, "", points)
  found = report(traffic, :marking("version"))
  expect found.excess == 200 * points and found.findings == []
  expect reasons(found) == [(slice("version=v3"), :traffic_shift)]
}

test "a new version and a bad region share out their errors" {
  traffic = Traffic {
    cells: bad_deploy().cells + deploy([("region=ap", (24_800, 800_000), (16_200, 200_000))]).cells,
  }

  found = report(traffic, :marking("region version"))
  expect credits(found) == [(slice("version=v3"), 36_000), (slice("region=ap"), 24_000)]
  expect (found.excess, found.remaining) == (60_000, 0) and marks(found) == [true, true]
  expect found.findings[1].filter.excluded == [slice("version=v3")]
}

test "a new version needs the minimum sample during the incident" {
  found = report(in_eu((1000, 1_000_000), (100, 100)), :marking("region version"))
  expect credits(found) == [(slice("version=v3"), 99)] and found.remaining == 0

  short = report(in_eu((1000, 1_000_000), (99, 99)), :marking("region version"))
  expect short.findings == [] and short.remaining == 98
  expect reasons(short) == [(slice("version=v3"), :too_small)]
}

test "a wider slice is narrowed to a new value" {
  found = report(beside_a_bot(healthy_v2, failing_v3), :marking("client version"))
  expect credits(found) == [(slice("client=web version=v3"), 10_000)] and marks(found) == [true]
}

test "whatever a new value's few requests did before, it's judged by its baseline" {
  canary = each((0, 1), (1, 1), (0, 99), (5, 99), (40, 99))
  (base, place) =
    each<(Traffic, Str)>((bad_deploy(), ""), (beside_a_bot(healthy_v2, failing_v3), "client=web"))
  var traffic = base
  traffic.cells[1].counts.before = counts(canary, canary).before
  found = report(traffic, :marking("region client version"))
  expect found.findings.map(finding => finding.filter.slice) == [slice("{place} version=v3")]
  expect found.findings[0].counts.before == traffic.cells[1].counts.before
  baseline = traffic.true_counts(Filter { slice: slice(place), excluded: [] })
  limits = [found.findings[0].judged(), baseline]
  expect found.explained == limits.map(each => each.during.errors - each.expected_errors()).min()

  // v2 may be listed as a shift, since the bot is a larger share of what's left of it.
  expect found.unranked.all(each => each.filter.slice == slice("version=v2"))
  expect found.shift?.attribute != "version"
}

test "a new value is narrowed though its baseline as a whole has no excess" {
  // A flaky bot has left us, which more than makes up for v3's errors in eu.
  var traffic = deploy([
    ("region=eu client=web", healthy_v2, (100_200, 200_000)),
    ("region=us client=web", healthy_v2, (200, 200_000)),
  ])
  traffic.add("region=us client=bot version=v2", (300_000, 1_000_000), (0, 0))
  found = report(traffic, :marking("region client version"))
  expect found.excess < 0 and found.unranked == []
  expect credits(found) == [(slice("region=eu version=v3"), 100_000)]
}

test "a slice that falls short is narrowed to a new value too" {
  var traffic = beside_a_bot((800, 800_000), (6200, 200_000))
  raise_all(edit traffic, "", 20)
  raise_all(edit traffic, "client=web", 10)
  raise_all(edit traffic, "client=web version=v3", 5)
  expect credits(report(traffic, :marking("client version")))
    == [(slice("client=web version=v3"), 13_000)]
}

test "a region isn't narrowed to a new value that has too little old traffic beside it" {
  found = report(in_eu((0, 99), (500_000, 1_000_000)), :marking("region version"))
  expect credits(found) == [(slice("region=eu"), 498_999)]
  expect reasons(found) == [(slice("version=v3"), :no_old_traffic)]
}

test "a new value isn't blamed for only happening to have a failing client that's skipped" {
  // The old values either did as badly there, or have no traffic there.
  v2 = each((10_010, 200_000), (0, 0))
  var traffic = Traffic { cells: [] }
  traffic.add("region=eu client=web version=v2", (2000, 2_000_000), (2000, 2_000_000))
  traffic.add("region=us client=web version=v2", (2000, 2_000_000), (2000, 2_000_000))
  traffic.add("region=eu client=app version=v2", (400, 400_000), v2)
  traffic.add("region=eu client=app version=v3", (0, 0), failing_v3)

  var listed = traffic.marking("region version client")
  listed[2].values.append(List.filled_by(40, n => "c{n}"))
  found = report(traffic, :given(listed), Options { budget: 130 })
  expect found.skipped_attributes == ["client"]
  expect found.findings.map(finding => finding.filter.slice) == [slice("region=eu")]
}

test "a new version that only looks worse until its combinations are counted is withdrawn" {
  found = report(hidden_rollout(), :marking("client endpoint version"), Options {
    budget: each(60, 1000),
  })

  expect found.findings == [] and found.unranked == []
}

test "a marked attribute that's skipped is treated as if it weren't marked" {
  found = report(in_eu(healthy_v2, failing_v3), :marking("region version"), Options { budget: 12 })
  expect found.skipped_attributes == ["version"]
  expect found
    == report(in_eu(healthy_v2, failing_v3), :by("region version"), Options { budget: 12 })
}

test "two new versions aren't compared with each other" {
  var traffic = deploy([("region=eu", (600, 600_000), failing_v3)])
  traffic.add("region=eu version=v4", (0, 0), (8200, 200_000))
  found = report(traffic, :marking("region version"))
  expect credits(found) == [(slice("version=v3"), 10_000), (slice("version=v4"), 8000)]
  expect marks(found) == [true, true]
}

test "of a new version and a new build, just what fails is named" {
  cause = each("version=v3", "build=new", "version=v3 build=new")
  var traffic = roll_out(deploy([("region=eu", (500, 500_000), (500, 500_000))]), 5)
  raise_all(edit traffic, cause, 100)
  found = report(traffic, :marking("region version build"))
  expect credits(found) == [(slice(cause), found.excess)] and found.unranked == []
  expect found.findings[0].baseline == found.total.before and marks(found) == [true]
}

test "a new version isn't blamed for a flaky one's traffic where another new version also runs" {
  var traffic = deploy([("region=us", (1000, 1_000_000), (0, 0))])
  traffic.add("region=eu version=v1", (4000, 10_000), (2000, 5000))
  traffic.add("region=eu version=v4", (0, 0), (2000, 5000))
  traffic.add("region=eu version=v2", (60, 60_000), (48, 48_000))
  traffic.add("region=eu version=v3", (0, 0), (12, 12_000))
  raise_all(edit traffic, "", 3)
  expect report(traffic, :marking("region version")).findings == []
}

test "a new version is never blamed for taking over traffic, whichever places got worse" (
  drawn: Rollouts,
  has_v4: Bool,
  causes: [(u8, Points); 2],
) {
  var traffic = taken_over(drawn, has_v4)
  for (choice, points) in causes {
    raise_all(edit traffic, likely_places[choice % likely_places.size], points)
  }

  found = report(traffic, :marking(by_place), Options { budget: ample_budget })
  expect not found.findings.any(finding => finding.is_new)
}

// Returns the requests before the incident in the places where a filter would pass a new version.
fn baseline_of(traffic: Traffic, filter: Filter) -> Counts {
  cells = traffic.cells.chunks(6).filter(place => place.any(cell => cell.passes(filter)))
  Traffic { cells: cells.flat_map(place => copy place) }.true_counts(Filter.everything())
}

test "wherever the budget or the service gives out, new findings add up and did twice as badly" (
  drawn: Rollouts,
  has_v4: Bool,
  causes: [(u8, u8, Points); 3],
  limit: SmallBudget,
) {
  var traffic = taken_over(drawn, has_v4)
  for (place, version, points) in causes {
    on = ["version=v3", "", "version=v4", "version=v2"][version % 4]
    raise_all(edit traffic, "{likely_places[place % likely_places.size]} {on}", points)
  }

  for (budget, answers) in [(27 + limit, 1000), (1000, limit), (ample_budget, ample_budget)] {
    found = report(traffic, :marking(by_place), Options { budget }, Faults { answers })
    for cell in traffic.cells {
      expect found.findings.count(finding => cell.passes(finding.filter)) <= 1
    }

    expect found.rest == outside_findings(traffic, found)
    expect not found.unranked.any(each => each.reason == :inconsistent)
    for finding in found.findings {
      expect finding.counts == traffic.true_counts(finding.filter)
      expect finding.is_new
        == finding.filter.slice.conditions.any(each => each.value is "v3" | "v4")
      expect finding.is_fully_checked or budget < ample_budget
      if not finding.is_new { continue }

      baseline = baseline_of(traffic, finding.filter)
      expect finding.baseline == baseline.before
      expect finding.excess <= baseline.during.errors - baseline.expected_errors() + 1
      expect did_twice_as_badly(traffic, finding) or not finding.is_fully_checked
    }
  }
}

test "a bad build gets all of its errors, however unevenly it has been rolled out" (
  tenths: [Tenths; 27],
  rate: Rate,
  is_new_listed_alone: Bool,
) {
  var traffic = Traffic { cells: [] }
  for at, cell in calm().cells {
    usual = (100 * rate.errors, 100_000)
    one = Traffic { cells: [Cell { ..cell, counts: counts(usual, usual) }] }
    traffic.cells.append(roll_out(one, min(tenths[at], 9)).cells)
  }

  raise_all(edit traffic, "build=new", 100)
  var listed = traffic.marking("region version client build")
  if is_new_listed_alone { listed[3].values = ["new"] }
  found = report(traffic, :given(listed))
  expect credits(found) == [(slice("build=new"), found.excess)] and marks(found) == [true]
}

test "a build that's no worse leaves the findings as they are when it isn't marked" (
  cells: [(Rate, Volume, Volume); 27],
  tenths: Tenths,
  causes: [(u8, Points); 2],
) {
  var traffic = shuffled(cells)
  for (choice, points) in causes {
    raise_all(edit traffic, likely_places[choice % likely_places.size], points)
  }

  (built, names) = (roll_out(traffic, tenths), "region version client build")
  found = report(built, :marking(names), Options { budget: ample_budget })
  expect found.findings == report(built, :by(names), Options { budget: ample_budget }).findings
}

test "a mark changes nothing if there's no new value" (
  causes: [(u8, Extra); 3],
  budget: SmallBudget,
) {
  (traffic, options) = (slipping(causes, [], budget), Options { budget })
  listed = attributes().map(each => Attribute { ..each, is_rollout: true })
  expect observe(traffic, :given(listed), options) == observe(traffic, :usual, options)
}
