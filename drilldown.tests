import ./core/filter { Slice }
import ./core/helpers { counts, slice }
import ./core/service { Faults, burst }
import ./core/traffic { Cell, Traffic, attributes, calm }
import ./tests/deploys { Rollouts, bad_deploy, by_place, taken_over }
import ./tests/draws {
  Extra, Points, Rate, ShortList, SmallBudget, Tries, Volume, likely_causes, likely_places,
}
import ./tests/incidents {
  SmallCauses, bad_region_with_many_customers, raise_all, separate_causes, shuffled, two_causes,
}
import ./tests/models { did_twice_as_badly, expect_checked_findings_are_real, outside_findings }
import ./tests/reports { credits, marks, observe, reasons, report }

test "a report accounts for the whole excess" {
  var traffic = two_causes()
  traffic.worsen("", 2)
  found = report(traffic)
  expect found.excess == 8154
  expect found.findings.map(finding => finding.excess) == [5718, 2412]
  expect (found.explained, found.remaining) == (8130, 24)
  expect found.rest == counts((120, 120_000), (144, 120_000))
  expect found.ending == :no_more_leads
}

test "more traffic at the same rate is no excess" {
  var traffic = calm()
  traffic.make_busier("", 7)
  found = report(traffic)
  expect found.excess == 0 and found.findings == []
}

test "a shift in traffic is reported apart from a worse rate" {
  var traffic = calm()
  traffic.make_flaky("client=legacy")
  traffic.make_busier("client=legacy", 4)
  traffic.worsen("region=eu client=ios", 300)
  found = report(traffic)
  expect (found.excess, found.explained, found.remaining) == (36_720, 900, 35_820)
  expect found.shift == Shift { attribute: "client", errors: 35_820 }
  expect report(two_causes()).shift is none
}

test "a new version that fails isn't buried under slices that only got busier" {
  var traffic = calm()
  traffic.make_flaky("client=legacy")
  traffic.make_busier("client=legacy region=eu", 10)
  traffic.cells.push(Cell { labels: slice("version=v4"), counts: counts((0, 0), (900, 1000)) })
  newer = Attribute { name: "version", values: ["v4"] }
  found = report(traffic, :given(attributes() + [newer]))
  expect found.unranked.map(each => each.reason).first_items(2) == [:too_small, :traffic_shift]
}

test "the list is cut short at max_slices" {
  found = report(two_causes(), :usual, Options { max_slices: 1 })
  expect (found.explained, found.remaining, found.ending) == (5700, 2400, :list_full)
}

test "the minimum sample is the caller's" {
  expect report(two_causes(), :usual, Options { min_sample: 90_000 }).findings.size == 1
  expect report(two_causes(), :usual, Options { min_sample: 90_001 }).findings.size == 0
}

test "attributes that the budget can't cover are named" {
  found = report(two_causes(), :usual, Options { budget: 20 })
  expect found.skipped_attributes == ["client"]
  expect report(two_causes(), :usual, Options { budget: 1 }).skipped_attributes.size == 3
}

test "repeated names and values count once" {
  expect report(two_causes(), :given(attributes() + attributes())) == report(two_causes())
}

test "if an attribute is given twice, either mark counts" {
  (first, second) = (each(false, true), each(false, true))
  listed = [first, second].map(is_rollout => Attribute { name: "version", values: [], is_rollout })
  expect merged(listed).map(each => each.is_rollout) == [first or second]
}

test "there's no report without a usable total" {
  (answer, problem) = each<(Counts?, Problem)>(
    (none, :source_failed),
    (counts((5, 4), (0, 10)), :inconsistent_total),
    (counts((0, 0), (5, 10)), :no_baseline),
  )
  var traffic = calm()
  traffic.lies[slice("")] = answer
  expect report(traffic) fails found and found == problem
}

test "when the service fails, what was found is kept and the rest isn't blamed" {
  var traffic = two_causes()
  traffic.lies[slice("version=v2 client=ios")] = none
  found = report(traffic)
  expect found.findings.map(finding => finding.filter.slice) == [slice("region=eu")]
  expect found.unranked.map(each => (each.filter.slice, each.reason))
    == [(slice("version=v2"), :unchecked)]
  expect found.ending == :source_failed
}

test "each credit is for the finding's own cells, and no cell is in two findings" (
  cells: [(Rate, Volume, Volume); 27],
  causes: [(u8, Extra); 3],
  budget: SmallBudget,
) {
  var traffic = shuffled(cells)
  for (choice, extra) in causes {
    for edit cell in traffic.cells {
      if cell.is_in(slice(likely_causes[choice % likely_causes.size])) {
        cell.counts.during.errors += extra * cell.counts.during.requests / 4000
      }
    }
  }

  found = report(traffic, :usual, Options { budget })
  for finding in found.findings { expect finding.counts == traffic.true_counts(finding.filter) }
  for cell in traffic.cells {
    expect found.findings.count(finding => cell.passes(finding.filter)) <= 1
  }

  expect found.rest == outside_findings(traffic, found)
  expect not found.unranked.any(each => each.reason == :inconsistent)
}

test "wherever the budget runs out, the suspect at hand is left unchecked and not blamed" {
  var traffic = two_causes()
  traffic.worsen("client=ios", 300)
  traffic.worsen("region=us", 100)
  full = report(traffic)
  all = marked(full.findings, Set())
  var unchecked = Set<Slice>()
  for budget in 28..full.queries {
    found = report(traffic, :usual, Options { budget })
    unmarked = marked(found.findings, Set())
    if found.ending == :no_more_leads {
      // The cell-by-cell check shrinks to fit, so a smaller budget may still be enough.
      expect unmarked == all
      continue
    }

    expect found.queries == budget and found.ending == :out_of_budget
    expect unmarked == all[..found.findings.size]
    for each in found.unranked {
      expect each.reason == :unchecked and found.findings.size == 3
      unchecked.add(each.filter.slice)
    }
  }

  expect unchecked.keys() == [slice("region=us")]
}

test "counts near the largest Int are handled exactly" {
  var traffic = calm()
  traffic.worsen("region=eu version=v2", 9000)
  scale = Int.max_value() / 270_000
  for edit cell in traffic.cells {
    Counts { before, during } = cell.counts
    cell.counts = counts(
      (before.errors * scale, before.requests * scale),
      (during.errors * scale, during.requests * scale),
    )
  }

  found = report(traffic)
  expect found.findings.map(finding => finding.filter.slice) == [slice("region=eu version=v2")]
  expect found.excess == 27_000 * scale and 0 <= found.remaining < 1000
}

test "retries of the first query don't get an attribute skipped" {
  // This is the least budget that searches both.
  found = report(
    bad_deploy(),
    :marking("region version"),
    Options { budget: 13, retries: 1 },
    Faults { failures: [1] },
  )
  expect found.skipped_attributes == []
}

test "a failing new version isn't lost when retries use up the budget before any lead" {
  found = report(
    bad_deploy(),
    :marking("version region"),
    Options { budget: 20, retries: 17 },
    burst(2, 17),
  )
  expect (found.queries, found.ending) == (20, :out_of_budget)
  expect reasons(found) == [(slice("version=v3"), :unchecked)]
}

test "a slice isn't blamed when retries use up the budget partway through its check" {
  traffic = bad_region_with_many_customers()
  found =
    report(traffic, :marking("region customer"), Options { budget: 403, retries: 1 }, burst(9, 1))
  expect credits(found) == [] and reasons(found) == [(slice("region=eu"), :unchecked)]
  expect found.queries == 403
}

test "a finding stands when retries use up the budget partway through its closer look" {
  var traffic = calm()
  traffic.worsen("region=eu", 500)
  names = "region version client"
  usual = report(traffic, :marking(names), Options { budget: 40 })
  expect marks(usual) == [true]

  // The last query but one is answered just as the budget runs out.
  faults = burst(usual.queries - 2, 41 - usual.queries)
  found = report(traffic, :marking(names), Options { budget: 40, retries: 40 }, faults)
  expect credits(found) == credits(usual) and marks(found) == [false]
  expect (found.queries, found.ending) == (40, :no_more_leads)
}

// Returns a rollout in which some places and versions got worse.
fn troubled(drawn: Rollouts, causes: [(u8, Bool, Points)]) -> Traffic {
  var traffic = taken_over(drawn, false)
  for (place, is_new, points) in causes {
    on = if is_new { "version=v3" } else { "" }
    raise_all(edit traffic, "{likely_places[place % likely_places.size]} {on}", points)
  }

  traffic
}

test "with queries to spare, a search only differs by its retries, until a last try fails" (
  drawn: Rollouts,
  causes: [(u8, Bool, Points); 2],
  failures: List<Tries>,
  retries: Tries,
) {
  traffic = troubled(drawn, causes)
  options = Options { budget: 1_000_000 }
  due = failures.map(each => Int(each))
  answers = due.find_where(each => each > retries) else options.budget
  (retrying, flaky) = (Options { ..options, retries }, Faults { failures: due })
  plain = observe(traffic, :marking(by_place), options, Faults { answers }) catch _ {
    expect report(traffic, :marking(by_place), retrying, flaky) fails :source_failed
    return
  }

  (usual, seen) = (plain.report, observe(traffic, :marking(by_place), retrying, flaky))
  var expected = List<Filter>()
  for at, filter in plain.answered { expected.grow_by(1 + (due.get(at) else 0), filter) }
  if usual.ending == :source_failed { expected.grow_by(1 + retries, seen.asked[expected.size]) }

  expect seen.asked == expected
  expect seen.report
    == Report { ..usual, queries: expected.size, retried: expected.size - usual.queries }
}

test "wherever retries use up the budget, a fully checked finding was counted and is real" (
  cells: [(Rate, Volume, Volume); 27],
  cause: u8,
  points: Points,
  after: SmallBudget,
  spare: SmallBudget,
) {
  var traffic = shuffled(cells)
  raise_all(edit traffic, likely_causes[cause % likely_causes.size], 5 * points)
  for (budget, faults) in retry_storms(28, after, spare) {
    seen = observe(traffic, :usual, Options { budget, max_slices: 27, retries: budget }, faults)
    expect seen.report.queries == seen.asked.size <= budget
    expect_checked_findings_are_real(traffic, seen)
  }
}

// Returns budgets with the failures that are due. One burst leaves just a few queries, or every
// query fails a little.
fn retry_storms(least_budget: Int, after: Int, spare: Int) -> List<(Budget, Faults)> {
  [
    (200, burst(after / 2, 199 - after / 2 - spare % 8)),
    (least_budget + after - 1, Faults { failures: List.filled(200, 1 + spare % 2) }),
  ]
}

test "wherever retries use up the budget, a fully checked new finding did twice as badly" (
  drawn: Rollouts,
  causes: [(u8, Bool, Points); 2],
  after: SmallBudget,
  spare: SmallBudget,
) {
  traffic = troubled(drawn, causes)
  for (budget, faults) in retry_storms(28, after, spare) {
    found = report(traffic, :marking(by_place), Options { budget, retries: budget }, faults)
    expect not found.unranked.any(each => each.reason == :inconsistent)
    for finding in found.findings.filter(each => each.is_new and each.is_fully_checked) {
      expect did_twice_as_badly(traffic, finding)
    }
  }
}

test "wherever retries use up the budget, a list that's called full has the largest" (
  points: [Volume; 2],
  small: SmallCauses,
  max_slices: ShortList,
  after: SmallBudget,
  spare: SmallBudget,
) {
  (traffic, sizes) = separate_causes(points, small)

  // It takes a budget of 64 for no attribute to be skipped.
  for (budget, faults) in retry_storms(64, after, spare) {
    options = Options { budget, max_slices, retries: budget }
    found = report(traffic, :marking("region client customer"), options, faults)
    expect found.ending is :out_of_budget | :source_failed
      or found.findings.map(finding => finding.excess) == sizes[..max_slices]
  }
}
