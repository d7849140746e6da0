// The report as a whole, and the options. The tests of each other subject are in tests/.

import ./core/filter { Slice }
import ./core/helpers { counts, slice }
import ./core/traffic { Cell, Traffic, attributes, calm }
import ./tests/draws { Extra, Rate, SmallBudget, Volume, likely_causes }
import ./tests/incidents { regions, shuffled, two_causes }
import ./tests/models { outside_findings }
import ./tests/reports { credits, report }

test "a report accounts for the whole excess" {
  var traffic = two_causes()
  traffic.worsen("", 2)
  found = report(traffic)
  expect found.excess == 8154
  expect found.findings.map(finding => finding.excess) == [5718, 2412]
  expect (found.explained, found.remaining) == (8130, 24)
  expect found.rest == counts((120, 120_000), (144, 120_000))
  expect found.ending == :no_more_leads
}

test "more traffic at the same rate is no excess" {
  var traffic = calm()
  traffic.make_busier("", 7)
  found = report(traffic)
  expect found.excess == 0 and found.findings == []
}

test "what remains is negative if other traffic improved by more than a cause added" {
  var traffic = regions([("eu", 11_000)])
  traffic.add("region=us", (31_000, 1_000_000), (1000, 1_000_000))
  found = report(traffic, :by("region"))
  expect credits(found) == [(slice("region=eu"), 10_000)]
  expect (found.excess, found.remaining) == (-20_000, -30_000)

  unsliced = report(traffic, :given([]))
  expect unsliced.findings == [] and (unsliced.queries, unsliced.remaining) == (1, -20_000)
}

test "an incident with no requests has a report, and nothing in it" {
  var traffic = Traffic { cells: [] }
  for region in ["eu", "us"] { traffic.add("region={region}", (1000, 1_000_000), (0, 0)) }
  found = report(traffic, :by("region"))
  expect found.findings == [] and found.unranked == []
  expect (found.excess, found.ending) == (0, :no_more_leads)
}

test "a shift in traffic is reported apart from a worse rate" {
  var traffic = calm()
  traffic.make_flaky("client=legacy")
  traffic.make_busier("client=legacy", 4)
  traffic.worsen("region=eu client=ios", 300)
  found = report(traffic)
  expect (found.excess, found.explained, found.remaining) == (36_720, 900, 35_820)
  expect found.shift == Shift { attribute: "client", errors: 35_820 }
  expect report(two_causes()).shift is none
}

test "a new version that fails isn't buried under slices that only got busier" {
  var traffic = calm()
  traffic.make_flaky("client=legacy")
  traffic.make_busier("client=legacy region=eu", 10)
  traffic.cells.push(Cell { labels: slice("version=v4"), counts: counts((0, 0), (900, 1000)) })
  newer = Attribute { name: "version", values: ["v4"] }
  found = report(traffic, :given(attributes() + [newer]))
  expect found.unranked.map(each => each.reason).first_items(2) == [:too_small, :traffic_shift]
}

test "the list is cut short at max_slices" {
  found = report(two_causes(), :usual, Options { max_slices: 1 })
  expect (found.explained, found.remaining, found.ending) == (5700, 2400, :list_full)
}

test "the minimum sample is the caller's" {
  expect report(two_causes(), :usual, Options { min_sample: 90_000 }).findings.size == 1
  expect report(two_causes(), :usual, Options { min_sample: 90_001 }).findings.size == 0
}

test "attributes that the budget can't cover are named" {
  found = report(two_causes(), :usual, Options { budget: 20 })
  expect found.skipped_attributes == ["client"]
  expect report(two_causes(), :usual, Options { budget: 1 }).skipped_attributes.size == 3
}

test "repeated names and values count once" {
  expect report(two_causes(), :given(attributes() + attributes())) == report(two_causes())
}

test "if an attribute is given twice, either mark counts" {
  (first, second) = (each(false, true), each(false, true))
  listed = [first, second].map(is_rollout => Attribute { name: "version", values: [], is_rollout })
  expect merged(listed).map(each => each.is_rollout) == [first or second]
}

test "there's no report without a usable total" {
  (answer, problem) = each<(Counts?, Problem)>(
    (none, :source_failed),
    (counts((5, 4), (0, 10)), :inconsistent_total),
    (counts((0, 0), (5, 10)), :no_baseline),
  )
  var traffic = calm()
  traffic.lies[slice("")] = answer
  expect report(traffic) fails found and found == problem
}

test "when the service fails, what was found is kept and the rest isn't blamed" {
  var traffic = two_causes()
  traffic.lies[slice("version=v2 client=ios")] = none
  found = report(traffic)
  expect found.findings.map(finding => finding.filter.slice) == [slice("region=eu")]
  expect found.unranked.map(each => (each.filter.slice, each.reason))
    == [(slice("version=v2"), :unchecked)]
  expect found.ending == :source_failed
}

test "each credit is for the finding's own cells, and no cell is in two findings" (
  cells: [(Rate, Volume, Volume); 27],
  causes: [(u8, Extra); 3],
  budget: SmallBudget,
) {
  var traffic = shuffled(cells)
  for (choice, extra) in causes {
    for edit cell in traffic.cells {
      if cell.is_in(slice(likely_causes[choice % likely_causes.size])) {
        cell.counts.during.errors += extra * cell.counts.during.requests / 4000
      }
    }
  }

  found = report(traffic, :usual, Options { budget })
  for finding in found.findings { expect finding.counts == traffic.true_counts(finding.filter) }
  for cell in traffic.cells {
    expect found.findings.count(finding => cell.passes(finding.filter)) <= 1
  }

  expect found.rest == outside_findings(traffic, found)
  expect not found.unranked.any(each => each.reason == :inconsistent)
}

test "wherever the budget runs out, the suspect at hand is left unchecked and not blamed" {
  var traffic = two_causes()
  traffic.worsen("client=ios", 300)
  traffic.worsen("region=us", 100)
  full = report(traffic)
  all = marked(full.findings, Set())
  var unchecked = Set<Slice>()
  for budget in 28..full.queries {
    found = report(traffic, :usual, Options { budget })
    unmarked = marked(found.findings, Set())
    if found.ending == :no_more_leads {
      // The cell-by-cell check shrinks to fit, so a smaller budget may still be enough.
      expect unmarked == all
      continue
    }

    expect found.queries == budget and found.ending == :out_of_budget
    expect unmarked == all[..found.findings.size]
    for each in found.unranked {
      expect each.reason == :unchecked and found.findings.size == 3
      unchecked.add(each.filter.slice)
    }
  }

  expect unchecked.keys() == [slice("region=us")]
}

test "counts near the largest Int are handled exactly" {
  var traffic = calm()
  traffic.worsen("region=eu version=v2", 9000)
  scale = Int.max_value() / 270_000
  for edit cell in traffic.cells {
    Counts { before, during } = cell.counts
    cell.counts = counts(
      (before.errors * scale, before.requests * scale),
      (during.errors * scale, during.requests * scale),
    )
  }

  found = report(traffic)
  expect found.findings.map(finding => finding.filter.slice) == [slice("region=eu version=v2")]
  expect found.excess == 27_000 * scale and 0 <= found.remaining < 1000
}
