// A finding is only called fully checked once its combinations have been counted.

import ../core/helpers { counts, slice }
import ../core/service { Faults }
import ../core/split { Attribute }
import ../core/traffic { Traffic, attributes, calm }
import ../drilldown { Options, default_budget }
import ./deploys { failing_v3, hidden_rollout, in_eu, roll_out }
import ./draws { Points, Rate, SmallBudget, Volume, ample_budget, likely_causes }
import ./incidents { bad_region_with_many_customers, hidden_shift, raise_all, shuffled, two_causes }
import ./models { expect_checked_findings_are_real }
import ./reports { credits, marks, observe, report }

test "a first check that covers every combination is enough, though no query is left" {
  found = report(bad_region_with_many_customers(), :by("region customer"), Options { budget: 403 })
  expect found.queries == 403 and marks(found) == [true]
}

test "a first check that covers every combination is enough, though the service then fails" {
  var traffic = two_causes()
  traffic.lies[slice("version=v2 client=ios")] = none
  (budget, is_covered) = each((1000, true), (60, false))
  found = report(traffic, :usual, Options { budget })
  expect found.ending == :source_failed and marks(found) == [is_covered]
}

test "other traffic needn't be counted if a finding's rise is twice its whole error rate" {
  (usual, budget, is_enough) = each((0, 30, true), (1000, 30, false), (1000, 100, true))
  var traffic = calm()
  for edit cell in traffic.cells { cell.counts = counts((usual, 10_000), (usual, 10_000)) }
  traffic.worsen("region=eu client=ios", 500)
  expect marks(report(traffic, :usual, Options { budget })) == [is_enough]
}

test "a finding isn't fully checked if a combination's counts are impossible" {
  var traffic = calm()
  traffic.worsen("region=eu", 500)
  traffic.lies[slice("region=eu version=v2 client=ios")] = counts((10, 10_000), (510, -1))
  expect marks(report(traffic)) == [false]
}

test "the values that aren't listed have to be split by the other attributes too" {
  var traffic = calm()
  traffic.worsen("region=eu", 500)
  listed = attributes().map(each => Attribute { ..each, values: each.values[..2] })
  found = report(traffic, :given(listed))
  expect marks(found) == [true]

  // Those are the last queries.
  cut_short = report(traffic, :given(listed), faults: Faults { answers: found.queries - 1 })
  expect marks(cut_short) == [false]
}

test "a shift on a new build is never fully checked, even if only its origins weren't found" {
  traffic = roll_out(hidden_shift(), 10)
  for budget in 1..100 {
    expect not marks(report(traffic, :by("region client version build"), Options { budget }))
      .has(true)
  }
}

test "the closer look fully checks a new version whose first check couldn't" {
  var traffic = roll_out(calm(), 2)
  raise_all(edit traffic, "build=new", 50)
  (budget, is_covered) = each((60, false), (200, true))
  found = report(traffic, :marking("region version client build"), Options { budget })
  expect credits(found) == [(slice("build=new"), 2700)] and marks(found) == [is_covered]
}

test "wherever the budget or the service gives out, an innocent version is never fully checked" {
  (traffic, names) = each<(Traffic, Str)>(
    (in_eu((40_800, 800_000), failing_v3), "region version"),
    (hidden_rollout(), "client endpoint version"),
  )
  for limit in 1..=60 {
    for (budget, answers) in [(limit, limit), (60, limit), (default_budget, limit)] {
      found = report(traffic, :marking(names), Options { budget }, Faults { answers })
      expect not found.findings.any(finding => finding.is_new and finding.is_fully_checked)
    }
  }
}

test "with a budget that covers every combination, each finding is fully checked" (
  cells: [(Rate, Volume, Volume); 27],
  causes: [(u8, Points); 3],
) {
  var traffic = shuffled(cells)
  for (choice, points) in causes {
    raise_all(edit traffic, likely_causes[choice % likely_causes.size], points)
  }

  found = report(traffic, :usual, Options { budget: ample_budget })
  expect found.findings.all(finding => finding.is_fully_checked)
}

test "wherever the budget or the service gives out, a fully checked finding was counted and is real" (
  cells: [(Rate, Volume, Volume); 27],
  cause: u8,
  points: Points,
  limit: SmallBudget,
) {
  var traffic = shuffled(cells)
  raise_all(edit traffic, likely_causes[cause % likely_causes.size], 5 * points)
  for (budget, answers) in [
    (limit, limit),
    (20 + limit / 5, limit),
    (50, 15 + limit / 5),
    (1000, limit),
  ] {
    seen = observe(traffic, :usual, Options { budget, max_slices: 27 }, Faults { answers })
    expect_checked_findings_are_real(traffic, seen)
  }
}
