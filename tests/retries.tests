// Retries come out of the budget, and change nothing else.

import ../core/filter { Filter }
import ../core/helpers { slice }
import ../core/meter { Budget }
import ../core/service { Faults, burst }
import ../core/traffic { Traffic, calm }
import ../drilldown { Options, Report }
import ./deploys { Rollouts, bad_deploy, by_place, taken_over }
import ./draws { Points, Rate, ShortList, SmallBudget, Tries, Volume, likely_causes, likely_places }
import ./incidents {
  SmallCauses, bad_region_with_many_customers, raise_all, separate_causes, shuffled,
}
import ./models { did_twice_as_badly, expect_checked_findings_are_real }
import ./reports { credits, marks, observe, reasons, report }

test "retries of the first query don't get an attribute skipped" {
  // This is the least budget that searches both.
  found = report(
    bad_deploy(),
    :marking("region version"),
    Options { budget: 13, retries: 1 },
    Faults { failures: [1] },
  )
  expect found.skipped_attributes == []
}

test "a failing new version isn't lost when retries use up the budget before any lead" {
  found = report(
    bad_deploy(),
    :marking("version region"),
    Options { budget: 20, retries: 17 },
    burst(2, 17),
  )
  expect (found.queries, found.ending) == (20, :out_of_budget)
  expect reasons(found) == [(slice("version=v3"), :unchecked)]
}

test "a slice isn't blamed when retries use up the budget partway through its check" {
  traffic = bad_region_with_many_customers()
  found =
    report(traffic, :marking("region customer"), Options { budget: 403, retries: 1 }, burst(9, 1))
  expect credits(found) == [] and reasons(found) == [(slice("region=eu"), :unchecked)]
  expect found.queries == 403
}

test "a finding stands when retries use up the budget partway through its closer look" {
  var traffic = calm()
  traffic.worsen("region=eu", 500)
  names = "region version client"
  usual = report(traffic, :marking(names), Options { budget: 40 })
  expect marks(usual) == [true]

  // The last query but one is answered just as the budget runs out.
  faults = burst(usual.queries - 2, 41 - usual.queries)
  found = report(traffic, :marking(names), Options { budget: 40, retries: 40 }, faults)
  expect credits(found) == credits(usual) and marks(found) == [false]
  expect (found.queries, found.ending) == (40, :no_more_leads)
}

// Returns a rollout in which some places and versions got worse.
fn troubled(drawn: Rollouts, causes: [(u8, Bool, Points)]) -> Traffic {
  var traffic = taken_over(drawn, false)
  for (place, is_new, points) in causes {
    on = if is_new { "version=v3" } else { "" }
    raise_all(edit traffic, "{likely_places[place % likely_places.size]} {on}", points)
  }

  traffic
}

test "with queries to spare, a search only differs by its retries, until a last try fails" (
  drawn: Rollouts,
  causes: [(u8, Bool, Points); 2],
  failures: List<Tries>,
  retries: Tries,
) {
  traffic = troubled(drawn, causes)
  options = Options { budget: 1_000_000 }
  due = failures.map(each => Int(each))
  answers = due.find_where(each => each > retries) else options.budget
  (retrying, flaky) = (Options { ..options, retries }, Faults { failures: due })
  plain = observe(traffic, :marking(by_place), options, Faults { answers }) catch _ {
    expect report(traffic, :marking(by_place), retrying, flaky) fails :source_failed
    return
  }

  (usual, seen) = (plain.report, observe(traffic, :marking(by_place), retrying, flaky))
  var expected = List<Filter>()
  for at, filter in plain.answered { expected.grow_by(1 + (due.get(at) else 0), filter) }
  if usual.ending == :source_failed { expected.grow_by(1 + retries, seen.asked[expected.size]) }

  expect seen.asked == expected
  expect seen.report
    == Report { ..usual, queries: expected.size, retried: expected.size - usual.queries }
}

// Returns budgets with the failures that are due. One burst leaves just a few queries, or every
// query fails a little.
fn retry_storms(least_budget: Int, after: Int, spare: Int) -> List<(Budget, Faults)> {
  [
    (200, burst(after / 2, 199 - after / 2 - spare % 8)),
    (least_budget + after - 1, Faults { failures: List.filled(200, 1 + spare % 2) }),
  ]
}

test "wherever retries use up the budget, a fully checked finding was counted and is real" (
  cells: [(Rate, Volume, Volume); 27],
  cause: u8,
  points: Points,
  after: SmallBudget,
  spare: SmallBudget,
) {
  var traffic = shuffled(cells)
  raise_all(edit traffic, likely_causes[cause % likely_causes.size], 5 * points)
  for (budget, faults) in retry_storms(28, after, spare) {
    seen = observe(traffic, :usual, Options { budget, max_slices: 27, retries: budget }, faults)
    expect seen.report.queries == seen.asked.size <= budget
    expect_checked_findings_are_real(traffic, seen)
  }
}

test "wherever retries use up the budget, a fully checked new finding did twice as badly" (
  drawn: Rollouts,
  causes: [(u8, Bool, Points); 2],
  after: SmallBudget,
  spare: SmallBudget,
) {
  traffic = troubled(drawn, causes)
  for (budget, faults) in retry_storms(28, after, spare) {
    found = report(traffic, :marking(by_place), Options { budget, retries: budget }, faults)
    expect not found.unranked.any(each => each.reason == :inconsistent)
    for finding in found.findings.filter(each => each.is_new and each.is_fully_checked) {
      expect did_twice_as_badly(traffic, finding)
    }
  }
}

test "wherever retries use up the budget, a list that's called full has the largest" (
  points: [Volume; 2],
  small: SmallCauses,
  max_slices: ShortList,
  after: SmallBudget,
  spare: SmallBudget,
) {
  (traffic, sizes) = separate_causes(points, small)

  // It takes a budget of 64 for no attribute to be skipped.
  for (budget, faults) in retry_storms(64, after, spare) {
    options = Options { budget, max_slices, retries: budget }
    found = report(traffic, :marking("region client customer"), options, faults)
    expect found.ending is :out_of_budget | :source_failed
      or found.findings.map(finding => finding.excess) == sizes[..max_slices]
  }
}
