import ./core/evidence { rate }
import ./core/filter { Slice }
import ./core/helpers { counts, slice }
import ./core/ledger { Reason }
import ./core/search { searched }
import ./core/service { Faults, burst }
import ./core/traffic { Cell, Traffic, attributes, calm }
import ./tests/deploys {
  Rollouts, bad_deploy, beside_a_bot, by_place, deploy, failing_v3, healthy_v2, hidden_rollout,
  in_eu, roll_out, taken_over,
}
import ./tests/draws {
  Extra, Few, Moved, Points, Rate, ShortList, SmallBudget, Tenths, Tries, Volume, ample_budget,
  likely_causes, likely_places,
}
import ./tests/incidents {
  SmallCauses, bad_region_with_many_customers, raise_all, separate_causes, shuffled, slipping,
  two_causes,
}
import ./tests/models { did_twice_as_badly, expect_checked_findings_are_real, outside_findings }
import ./tests/reports { credits, marks, observe, reasons, report }

test "a report accounts for the whole excess" {
  var traffic = two_causes()
  traffic.worsen("", 2)
  found = report(traffic)
  expect found.excess == 8154
  expect found.findings.map(finding => finding.excess) == [5718, 2412]
  expect (found.explained, found.remaining) == (8130, 24)
  expect found.rest == counts((120, 120_000), (144, 120_000))
  expect found.ending == :no_more_leads
}

test "more traffic at the same rate is no excess" {
  var traffic = calm()
  traffic.make_busier("", 7)
  found = report(traffic)
  expect found.excess == 0 and found.findings == []
}

test "a shift in traffic is reported apart from a worse rate" {
  var traffic = calm()
  traffic.make_flaky("client=legacy")
  traffic.make_busier("client=legacy", 4)
  traffic.worsen("region=eu client=ios", 300)
  found = report(traffic)
  expect (found.excess, found.explained, found.remaining) == (36_720, 900, 35_820)
  expect found.shift == Shift { attribute: "client", errors: 35_820 }
  expect report(two_causes()).shift is none
}

test "a new version that fails isn't buried under slices that only got busier" {
  var traffic = calm()
  traffic.make_flaky("client=legacy")
  traffic.make_busier("client=legacy region=eu", 10)
  traffic.cells.push(Cell { labels: slice("version=v4"), counts: counts((0, 0), (900, 1000)) })
  newer = Attribute { name: "version", values: ["v4"] }
  found = report(traffic, :given(attributes() + [newer]))
  expect found.unranked.map(each => each.reason).first_items(2) == [:too_small, :traffic_shift]
}

test "the list is cut short at max_slices" {
  found = report(two_causes(), :usual, Options { max_slices: 1 })
  expect (found.explained, found.remaining, found.ending) == (5700, 2400, :list_full)
}

test "the minimum sample is the caller's" {
  expect report(two_causes(), :usual, Options { min_sample: 90_000 }).findings.size == 1
  expect report(two_causes(), :usual, Options { min_sample: 90_001 }).findings.size == 0
}

test "attributes that the budget can't cover are named" {
  found = report(two_causes(), :usual, Options { budget: 20 })
  expect found.skipped_attributes == ["client"]
  expect report(two_causes(), :usual, Options { budget: 1 }).skipped_attributes.size == 3
}

test "repeated names and values count once" {
  expect report(two_causes(), :given(attributes() + attributes())) == report(two_causes())
}

test "if an attribute is given twice, either mark counts" {
  (first, second) = (each(false, true), each(false, true))
  listed = [first, second].map(is_rollout => Attribute { name: "version", values: [], is_rollout })
  expect merged(listed).map(each => each.is_rollout) == [first or second]
}

test "there's no report without a usable total" {
  (answer, problem) = each<(Counts?, Problem)>(
    (none, :source_failed),
    (counts((5, 4), (0, 10)), :inconsistent_total),
    (counts((0, 0), (5, 10)), :no_baseline),
  )
  var traffic = calm()
  traffic.lies[slice("")] = answer
  expect report(traffic) fails found and found == problem
}

test "when the service fails, what was found is kept and the rest isn't blamed" {
  var traffic = two_causes()
  traffic.lies[slice("version=v2 client=ios")] = none
  found = report(traffic)
  expect found.findings.map(finding => finding.filter.slice) == [slice("region=eu")]
  expect found.unranked.map(each => (each.filter.slice, each.reason))
    == [(slice("version=v2"), :unchecked)]
  expect found.ending == :source_failed
}

test "each credit is for the finding's own cells, and no cell is in two findings" (
  cells: [(Rate, Volume, Volume); 27],
  causes: [(u8, Extra); 3],
  budget: SmallBudget,
) {
  var traffic = shuffled(cells)
  for (choice, extra) in causes {
    for edit cell in traffic.cells {
      if cell.is_in(slice(likely_causes[choice % likely_causes.size])) {
        cell.counts.during.errors += extra * cell.counts.during.requests / 4000
      }
    }
  }

  found = report(traffic, :usual, Options { budget })
  for finding in found.findings { expect finding.counts == traffic.true_counts(finding.filter) }
  for cell in traffic.cells {
    expect found.findings.count(finding => cell.passes(finding.filter)) <= 1
  }

  expect found.rest == outside_findings(traffic, found)
  expect not found.unranked.any(each => each.reason == :inconsistent)
}

test "wherever the budget runs out, the suspect at hand is left unchecked and not blamed" {
  var traffic = two_causes()
  traffic.worsen("client=ios", 300)
  traffic.worsen("region=us", 100)
  full = report(traffic)
  all = marked(full.findings, Set())
  var unchecked = Set<Slice>()
  for budget in 28..full.queries {
    found = report(traffic, :usual, Options { budget })
    unmarked = marked(found.findings, Set())
    if found.ending == :no_more_leads {
      // The cell-by-cell check shrinks to fit, so a smaller budget may still be enough.
      expect unmarked == all
      continue
    }

    expect found.queries == budget and found.ending == :out_of_budget
    expect unmarked == all[..found.findings.size]
    for each in found.unranked {
      expect each.reason == :unchecked and found.findings.size == 3
      unchecked.add(each.filter.slice)
    }
  }

  expect unchecked.keys() == [slice("region=us")]
}

test "counts near the largest Int are handled exactly" {
  var traffic = calm()
  traffic.worsen("region=eu version=v2", 9000)
  scale = Int.max_value() / 270_000
  for edit cell in traffic.cells {
    Counts { before, during } = cell.counts
    cell.counts = counts(
      (before.errors * scale, before.requests * scale),
      (during.errors * scale, during.requests * scale),
    )
  }

  found = report(traffic)
  expect found.findings.map(finding => finding.filter.slice) == [slice("region=eu version=v2")]
  expect found.excess == 27_000 * scale and 0 <= found.remaining < 1000
}

test "a new version that fails everywhere is ranked, if its attribute is marked" {
  found = report(bad_deploy(), :marking("region version"))
  expect found.findings == [
    Finding {
      filter: Filter { slice: slice("version=v3"), excluded: [] },
      counts: counts((0, 0), (20_400, 400_000)),
      excess: 20_000,
      is_fully_checked: true,
      is_new: true,
      baseline: found.total.before,
    },
  ]
  expect found.remaining == 0 and found.unranked == []
  expect report(bad_deploy(), :by("region version")).findings == []
}

test "a new version is blamed, and not the one region that it has reached" {
  traffic = in_eu(healthy_v2, failing_v3)
  found = report(traffic, :marking("region version"))
  expect credits(found) == [(slice("version=v3"), 10_000)] and found.remaining == 0
  expect credits(report(traffic, :by("region version"))) == [(slice("region=eu"), 10_000)]
}

test "a region is blamed if its old version fails as often as the new one" {
  found = report(in_eu((40_800, 800_000), failing_v3), :marking("region version"))
  expect credits(found) == [(slice("region=eu"), 50_000)] and found.unranked == []
  expect not found.findings[0].is_new and found.findings[0].baseline == Counts.zero().before
}

test "a new version is narrowed to the endpoint where it fails" {
  traffic =
    deploy([("endpoint=/a", healthy_v2, failing_v3), ("endpoint=/b", healthy_v2, (200, 200_000))])
  found = report(traffic, :marking("endpoint version"))
  expect credits(found) == [(slice("endpoint=/a version=v3"), 10_000)] and found.remaining == 0
  expect found.findings[0].baseline == traffic.cells[0].counts.before and marks(found) == [true]
}

test "a new version isn't blamed for taking over a flaky client" {
  var traffic = Traffic { cells: [] }
  traffic.add("client=web version=v2", (1000, 1_000_000), (1000, 1_000_000))
  traffic.add("client=bot version=v2", (20_000, 100_000), (10_000, 50_000))
  traffic.add("client=bot version=v3", (0, 0), (10_000, 50_000))
  found = report(traffic, :marking("client version"))
  expect found.excess == 0 and found.findings == [] and found.unranked == []
}

test "a new version isn't blamed for taking over a flaky version, even if all rates rose" {
  var traffic = Traffic { cells: [] }
  traffic.add("version=v1", (10_000, 100_000), (0, 0))
  traffic.add("version=v2", (100, 100_000), (100, 100_000))
  traffic.add("version=v3", (0, 0), (10_000, 100_000))
  points = each(0, 10, 30)
  raise_all(edit traffic, "", points)
  found = report(traffic, :marking("version"))
  expect found.excess == 200 * points and found.findings == []
  expect reasons(found) == [(slice("version=v3"), :traffic_shift)]
}

test "a new version and a bad region share out their errors" {
  traffic = Traffic {
    cells: bad_deploy().cells + deploy([("region=ap", (24_800, 800_000), (16_200, 200_000))]).cells,
  }

  found = report(traffic, :marking("region version"))
  expect credits(found) == [(slice("version=v3"), 36_000), (slice("region=ap"), 24_000)]
  expect (found.excess, found.remaining) == (60_000, 0) and marks(found) == [true, true]
  expect found.findings[1].filter.excluded == [slice("version=v3")]
}

test "a new version needs the minimum sample during the incident" {
  found = report(in_eu((1000, 1_000_000), (100, 100)), :marking("region version"))
  expect credits(found) == [(slice("version=v3"), 99)] and found.remaining == 0

  short = report(in_eu((1000, 1_000_000), (99, 99)), :marking("region version"))
  expect short.findings == [] and short.remaining == 98
  expect reasons(short) == [(slice("version=v3"), :too_small)]
}

test "a wider slice is narrowed to a new value" {
  found = report(beside_a_bot(healthy_v2, failing_v3), :marking("client version"))
  expect credits(found) == [(slice("client=web version=v3"), 10_000)] and marks(found) == [true]
}

test "whatever a new value's few requests did before, it's judged by its baseline" {
  canary = each((0, 1), (1, 1), (0, 99), (5, 99), (40, 99))
  (base, place) =
    each<(Traffic, Str)>((bad_deploy(), ""), (beside_a_bot(healthy_v2, failing_v3), "client=web"))
  var traffic = base
  traffic.cells[1].counts.before = counts(canary, canary).before
  found = report(traffic, :marking("region client version"))
  expect found.findings.map(finding => finding.filter.slice) == [slice("{place} version=v3")]
  expect found.findings[0].counts.before == traffic.cells[1].counts.before
  baseline = traffic.true_counts(Filter { slice: slice(place), excluded: [] })
  limits = [found.findings[0].judged(), baseline]
  expect found.explained == limits.map(each => each.during.errors - each.expected_errors()).min()

  // v2 may be listed as a shift, since the bot is a larger share of what's left of it.
  expect found.unranked.all(each => each.filter.slice == slice("version=v2"))
  expect found.shift?.attribute != "version"
}

test "a new value is narrowed though its baseline as a whole has no excess" {
  // A flaky bot has left us, which more than makes up for v3's errors in eu.
  var traffic = deploy([
    ("region=eu client=web", healthy_v2, (100_200, 200_000)),
    ("region=us client=web", healthy_v2, (200, 200_000)),
  ])
  traffic.add("region=us client=bot version=v2", (300_000, 1_000_000), (0, 0))
  found = report(traffic, :marking("region client version"))
  expect found.excess < 0 and found.unranked == []
  expect credits(found) == [(slice("region=eu version=v3"), 100_000)]
}

test "a slice that falls short is narrowed to a new value too" {
  var traffic = beside_a_bot((800, 800_000), (6200, 200_000))
  raise_all(edit traffic, "", 20)
  raise_all(edit traffic, "client=web", 10)
  raise_all(edit traffic, "client=web version=v3", 5)
  expect credits(report(traffic, :marking("client version")))
    == [(slice("client=web version=v3"), 13_000)]
}

test "a region isn't narrowed to a new value that has too little old traffic beside it" {
  found = report(in_eu((0, 99), (500_000, 1_000_000)), :marking("region version"))
  expect credits(found) == [(slice("region=eu"), 498_999)]
  expect reasons(found) == [(slice("version=v3"), :no_old_traffic)]
}

test "a new value isn't blamed for only happening to have a failing client that's skipped" {
  // The old values either did as badly there, or have no traffic there.
  v2 = each((10_010, 200_000), (0, 0))
  var traffic = Traffic { cells: [] }
  traffic.add("region=eu client=web version=v2", (2000, 2_000_000), (2000, 2_000_000))
  traffic.add("region=us client=web version=v2", (2000, 2_000_000), (2000, 2_000_000))
  traffic.add("region=eu client=app version=v2", (400, 400_000), v2)
  traffic.add("region=eu client=app version=v3", (0, 0), failing_v3)

  var listed = traffic.marking("region version client")
  listed[2].values.append(List.filled_by(40, n => "c{n}"))
  found = report(traffic, :given(listed), Options { budget: 130 })
  expect found.skipped_attributes == ["client"]
  expect found.findings.map(finding => finding.filter.slice) == [slice("region=eu")]
}

test "a new version that only looks worse until its combinations are counted is withdrawn" {
  found = report(hidden_rollout(), :marking("client endpoint version"), Options {
    budget: each(60, 1000),
  })

  expect found.findings == [] and found.unranked == []
}

const replaced = (51_000, 1_000_000)

test "a new version that has all of a region can't be told from it" {
  found = report(in_eu((0, 0), replaced), :marking("region version"))
  expect credits(found) == [(slice("region=eu"), 50_000)]
  expect reasons(found) == [(slice("version=v3"), :no_old_traffic)]
}

test "a new version that has all the traffic is only listed, and only if it fails" {
  (v3, remaining) = each((replaced, 100_000), ((1000, 1_000_000), 0))
  found = report(
    deploy([("region=eu", (0, 0), v3), ("region=us", (0, 0), v3)]),
    :marking("region version"),
  )
  expect found.findings == [] and found.remaining == remaining
  expect reasons(found) == [(slice("version=v3"), Reason.no_old_traffic)].first_items(remaining)
}

test "a new version that may have taken over flaky traffic is listed, even if it doesn't stand out" {
  var traffic = Traffic { cells: [] }
  traffic.add("client=web version=v1", (10_000, 100_000), (0, 0))
  traffic.add("client=web version=v2", (100, 100_000), (100, 100_000))
  traffic.add("client=web version=v3", (0, 0), (10_000, 100_000))
  traffic.add("client=bot version=v2", (500, 1000), (50_000, 100_000))
  expect reasons(report(traffic, :marking("client version")))
    .has((slice("version=v3"), :traffic_shift))
}

test "no old traffic is the last of the reasons" {
  var traffic = in_eu((0, 0), replaced)
  traffic.add("region=us version=v4", (0, 0), (50, 50))
  traffic.add("region=ap client=bot version=v2", (1000, 10_000), (9000, 90_000))
  traffic.add("region=ap client=web version=v2", (100, 100_000), (100, 100_000))
  expect report(traffic, :marking("region version client")).unranked.map(each => each.reason)
    == [:too_small, :traffic_shift, :no_old_traffic]
}

test "a failing new version isn't lost when the search stops short" {
  traffic = each(bad_deploy(), in_eu((0, 0), replaced))

  // It takes five answers to see v3 at all, and a budget of 13 for it not to be skipped.
  for limit in 5..20 {
    for (budget, answers) in [(8 + limit, 100), (default_budget, limit)] {
      found = report(traffic, :marking("region version"), Options { budget }, Faults { answers })
      slices = credits(found).map(each => each.0) + reasons(found).map(each => each.0)
      expect slices.count(each => each == slice("version=v3")) == 1
    }
  }
}

test "a marked attribute that's skipped is treated as if it weren't marked" {
  found = report(in_eu(healthy_v2, failing_v3), :marking("region version"), Options { budget: 12 })
  expect found.skipped_attributes == ["version"]
  expect found
    == report(in_eu(healthy_v2, failing_v3), :by("region version"), Options { budget: 12 })
}

test "two new versions aren't compared with each other" {
  var traffic = deploy([("region=eu", (600, 600_000), failing_v3)])
  traffic.add("region=eu version=v4", (0, 0), (8200, 200_000))
  found = report(traffic, :marking("region version"))
  expect credits(found) == [(slice("version=v3"), 10_000), (slice("version=v4"), 8000)]
  expect marks(found) == [true, true]
}

test "of a new version and a new build, just what fails is named" {
  cause = each("version=v3", "build=new", "version=v3 build=new")
  var traffic = roll_out(deploy([("region=eu", (500, 500_000), (500, 500_000))]), 5)
  raise_all(edit traffic, cause, 100)
  found = report(traffic, :marking("region version build"))
  expect credits(found) == [(slice(cause), found.excess)] and found.unranked == []
  expect found.findings[0].baseline == found.total.before and marks(found) == [true]
}

test "a new version is never blamed for taking over traffic, whichever places got worse" (
  drawn: Rollouts,
  has_v4: Bool,
  causes: [(u8, Points); 2],
) {
  var traffic = taken_over(drawn, has_v4)
  for (choice, points) in causes {
    raise_all(edit traffic, likely_places[choice % likely_places.size], points)
  }

  found = report(traffic, :marking(by_place), Options { budget: ample_budget })
  expect not found.findings.any(finding => finding.is_new)
}

test "a new version isn't blamed for a flaky one's traffic where another new version also runs" {
  var traffic = deploy([("region=us", (1000, 1_000_000), (0, 0))])
  traffic.add("region=eu version=v1", (4000, 10_000), (2000, 5000))
  traffic.add("region=eu version=v4", (0, 0), (2000, 5000))
  traffic.add("region=eu version=v2", (60, 60_000), (48, 48_000))
  traffic.add("region=eu version=v3", (0, 0), (12, 12_000))
  raise_all(edit traffic, "", 3)
  expect report(traffic, :marking("region version")).findings == []
}

// Returns the requests before the incident in the places where a filter would pass a new version.
fn baseline_of(traffic: Traffic, filter: Filter) -> Counts {
  cells = traffic.cells.chunks(6).filter(place => place.any(cell => cell.passes(filter)))
  Traffic { cells: cells.flat_map(place => copy place) }.true_counts(Filter.everything())
}

test "wherever the budget or the service gives out, new findings add up and did twice as badly" (
  drawn: Rollouts,
  has_v4: Bool,
  causes: [(u8, u8, Points); 3],
  limit: SmallBudget,
) {
  var traffic = taken_over(drawn, has_v4)
  for (place, version, points) in causes {
    on = ["version=v3", "", "version=v4", "version=v2"][version % 4]
    raise_all(edit traffic, "{likely_places[place % likely_places.size]} {on}", points)
  }

  for (budget, answers) in [(27 + limit, 1000), (1000, limit), (ample_budget, ample_budget)] {
    found = report(traffic, :marking(by_place), Options { budget }, Faults { answers })
    for cell in traffic.cells {
      expect found.findings.count(finding => cell.passes(finding.filter)) <= 1
    }

    expect found.rest == outside_findings(traffic, found)
    expect not found.unranked.any(each => each.reason == :inconsistent)
    for finding in found.findings {
      expect finding.counts == traffic.true_counts(finding.filter)
      expect finding.is_new
        == finding.filter.slice.conditions.any(each => each.value is "v3" | "v4")
      expect finding.is_fully_checked or budget < ample_budget
      if not finding.is_new { continue }

      baseline = baseline_of(traffic, finding.filter)
      expect finding.baseline == baseline.before
      expect finding.excess <= baseline.during.errors - baseline.expected_errors() + 1
      expect did_twice_as_badly(traffic, finding) or not finding.is_fully_checked
    }
  }
}

test "a bad build gets all of its errors, however unevenly it has been rolled out" (
  tenths: [Tenths; 27],
  rate: Rate,
  is_new_listed_alone: Bool,
) {
  var traffic = Traffic { cells: [] }
  for at, cell in calm().cells {
    usual = (100 * rate.errors, 100_000)
    one = Traffic { cells: [Cell { ..cell, counts: counts(usual, usual) }] }
    traffic.cells.append(roll_out(one, min(tenths[at], 9)).cells)
  }

  raise_all(edit traffic, "build=new", 100)
  var listed = traffic.marking("region version client build")
  if is_new_listed_alone { listed[3].values = ["new"] }
  found = report(traffic, :given(listed))
  expect credits(found) == [(slice("build=new"), found.excess)] and marks(found) == [true]
}

test "a build that's no worse leaves the findings as they are when it isn't marked" (
  cells: [(Rate, Volume, Volume); 27],
  tenths: Tenths,
  causes: [(u8, Points); 2],
) {
  var traffic = shuffled(cells)
  for (choice, points) in causes {
    raise_all(edit traffic, likely_places[choice % likely_places.size], points)
  }

  (built, names) = (roll_out(traffic, tenths), "region version client build")
  found = report(built, :marking(names), Options { budget: ample_budget })
  expect found.findings == report(built, :by(names), Options { budget: ample_budget }).findings
}

test "a mark changes nothing if there's no new value" (
  causes: [(u8, Extra); 3],
  budget: SmallBudget,
) {
  (traffic, options) = (slipping(causes, [], budget), Options { budget })
  listed = attributes().map(each => Attribute { ..each, is_rollout: true })
  expect observe(traffic, :given(listed), options) == observe(traffic, :usual, options)
}

test "retries of the first query don't get an attribute skipped" {
  // This is the least budget that searches both.
  found = report(
    bad_deploy(),
    :marking("region version"),
    Options { budget: 13, retries: 1 },
    Faults { failures: [1] },
  )
  expect found.skipped_attributes == []
}

test "a failing new version isn't lost when retries use up the budget before any lead" {
  found = report(
    bad_deploy(),
    :marking("version region"),
    Options { budget: 20, retries: 17 },
    burst(2, 17),
  )
  expect (found.queries, found.ending) == (20, :out_of_budget)
  expect reasons(found) == [(slice("version=v3"), :unchecked)]
}

test "a slice isn't blamed when retries use up the budget partway through its check" {
  traffic = bad_region_with_many_customers()
  found =
    report(traffic, :marking("region customer"), Options { budget: 403, retries: 1 }, burst(9, 1))
  expect credits(found) == [] and reasons(found) == [(slice("region=eu"), :unchecked)]
  expect found.queries == 403
}

test "a finding stands when retries use up the budget partway through its closer look" {
  var traffic = calm()
  traffic.worsen("region=eu", 500)
  names = "region version client"
  usual = report(traffic, :marking(names), Options { budget: 40 })
  expect marks(usual) == [true]

  // The last query but one is answered just as the budget runs out.
  faults = burst(usual.queries - 2, 41 - usual.queries)
  found = report(traffic, :marking(names), Options { budget: 40, retries: 40 }, faults)
  expect credits(found) == credits(usual) and marks(found) == [false]
  expect (found.queries, found.ending) == (40, :no_more_leads)
}

// Returns a rollout in which some places and versions got worse.
fn troubled(drawn: Rollouts, causes: [(u8, Bool, Points)]) -> Traffic {
  var traffic = taken_over(drawn, false)
  for (place, is_new, points) in causes {
    on = if is_new { "version=v3" } else { "" }
    raise_all(edit traffic, "{likely_places[place % likely_places.size]} {on}", points)
  }

  traffic
}

test "with queries to spare, a search only differs by its retries, until a last try fails" (
  drawn: Rollouts,
  causes: [(u8, Bool, Points); 2],
  failures: List<Tries>,
  retries: Tries,
) {
  traffic = troubled(drawn, causes)
  options = Options { budget: 1_000_000 }
  due = failures.map(each => Int(each))
  answers = due.find_where(each => each > retries) else options.budget
  (retrying, flaky) = (Options { ..options, retries }, Faults { failures: due })
  plain = observe(traffic, :marking(by_place), options, Faults { answers }) catch _ {
    expect report(traffic, :marking(by_place), retrying, flaky) fails :source_failed
    return
  }

  (usual, seen) = (plain.report, observe(traffic, :marking(by_place), retrying, flaky))
  var expected = List<Filter>()
  for at, filter in plain.answered { expected.grow_by(1 + (due.get(at) else 0), filter) }
  if usual.ending == :source_failed { expected.grow_by(1 + retries, seen.asked[expected.size]) }

  expect seen.asked == expected
  expect seen.report
    == Report { ..usual, queries: expected.size, retried: expected.size - usual.queries }
}

test "wherever retries use up the budget, a fully checked finding was counted and is real" (
  cells: [(Rate, Volume, Volume); 27],
  cause: u8,
  points: Points,
  after: SmallBudget,
  spare: SmallBudget,
) {
  var traffic = shuffled(cells)
  raise_all(edit traffic, likely_causes[cause % likely_causes.size], 5 * points)
  for (budget, faults) in retry_storms(28, after, spare) {
    seen = observe(traffic, :usual, Options { budget, max_slices: 27, retries: budget }, faults)
    expect seen.report.queries == seen.asked.size <= budget
    expect_checked_findings_are_real(traffic, seen)
  }
}

// Returns budgets with the failures that are due. One burst leaves just a few queries, or every
// query fails a little.
fn retry_storms(least_budget: Int, after: Int, spare: Int) -> List<(Budget, Faults)> {
  [
    (200, burst(after / 2, 199 - after / 2 - spare % 8)),
    (least_budget + after - 1, Faults { failures: List.filled(200, 1 + spare % 2) }),
  ]
}

test "wherever retries use up the budget, a fully checked new finding did twice as badly" (
  drawn: Rollouts,
  causes: [(u8, Bool, Points); 2],
  after: SmallBudget,
  spare: SmallBudget,
) {
  traffic = troubled(drawn, causes)
  for (budget, faults) in retry_storms(28, after, spare) {
    found = report(traffic, :marking(by_place), Options { budget, retries: budget }, faults)
    expect not found.unranked.any(each => each.reason == :inconsistent)
    for finding in found.findings.filter(each => each.is_new and each.is_fully_checked) {
      expect did_twice_as_badly(traffic, finding)
    }
  }
}

test "wherever retries use up the budget, a list that's called full has the largest" (
  points: [Volume; 2],
  small: SmallCauses,
  max_slices: ShortList,
  after: SmallBudget,
  spare: SmallBudget,
) {
  (traffic, sizes) = separate_causes(points, small)

  // It takes a budget of 64 for no attribute to be skipped.
  for (budget, faults) in retry_storms(64, after, spare) {
    options = Options { budget, max_slices, retries: budget }
    found = report(traffic, :marking("region client customer"), options, faults)
    expect found.ending is :out_of_budget | :source_failed
      or found.findings.map(finding => finding.excess) == sizes[..max_slices]
  }
}

// v3 has all of eu. This takes its errors and requests in us, beside a healthy v2.
fn reaching_us(v3: (Int, Int)) -> Traffic {
  deploy([("region=eu", (0, 0), replaced), ("region=us", (1000, 1_000_000), v3)])
}

test "a failing new version is listed until it has enough requests beside the old one" {
  found = report(reaching_us(each((5, 99), (5, 100), (15, 300))), :marking("region version"))
  expect credits(found) == [(slice("region=eu"), 50_000)]
  expect reasons(found) == [(slice("version=v3"), :no_old_traffic)]

  enough = report(reaching_us((20, 400)), :marking("region version"))
  expect credits(enough) == [(slice("version=v3"), 50_019)] and enough.unranked == []
}

test "a new version that does far better beside the old one is cleared, unless that may be luck" {
  found = report(reaching_us((200, 200_000)), :marking("region version"))
  expect credits(found) == [(slice("region=eu"), 50_000)] and found.unranked == []
  expect reasons(report(reaching_us((0, 100)), :marking("region version")))
    == [(slice("version=v3"), :no_old_traffic)]
}

test "a failing new version is listed when the old one has few requests left" {
  v2 = each((0, 100), (0, 300), (3, 100))
  found = report(deploy([("", v2, replaced)]), :marking("version"))
  expect found.findings == [] and found.remaining == 49_999 + v2.0
  expect reasons(found) == [(slice("version=v3"), :no_old_traffic)]
}

test "a new version is cleared in an outage" {
  found = report(deploy([("", (5100, 100_000), replaced)]), :marking("version"))
  expect found.findings == [] and found.unranked == []
}

test "a new version that did worse than the old one is listed if a full list has no cause for it" {
  traffic = deploy([("region=eu", healthy_v2, failing_v3), ("region=us", replaced, (0, 0))])
  found = report(traffic, :marking("version region"), Options { max_slices: 1 })
  expect credits(found) == [(slice("region=us"), 50_000)]
  expect reasons(found) == [(slice("version=v3"), :no_old_traffic)]
}

test "a new version that's too small for the list is listed as not checked if the search stops" {
  traffic = deploy([("region=eu", healthy_v2, failing_v3), ("region=us", replaced, (0, 0))])
  options = Options { max_slices: 1 }
  answers = report(traffic, :marking("version region"), options).queries - 1
  found = report(traffic, :marking("version region"), options, Faults { answers })
  expect credits(found) == [(slice("region=us"), 50_000)]
  expect reasons(found) == [(slice("version=v3"), :unchecked)]
}

// The requests on one version in one place. Most are few enough for chance to matter.
table Reach | requests: Int {
  absent    | 0
  least     | 100
  few       | 300
  more      | 1000
  many      | 20_000
  most      | 1_000_000
}

// For each region: its rate before, v2's and v3's requests during the incident, and its own rise.
type Stages = [(Rate, Reach, Reach, Points); 3]

// v3 adds `points` to each rate, and the regions add their own if `do_regions_rise`.
fn staged(drawn: Stages, points: Int, do_regions_rise: Bool) -> Traffic {
  var traffic = Traffic { cells: [] }
  for n, (rate, v2, v3, rise) in drawn {
    usual = rate.errors + if do_regions_rise { rise } else { 0 }
    place = "region=r{n}"
    past = (1000 * rate.errors, 1_000_000)
    traffic.add("{place} version=v2", past, (usual * v2.requests / 1000, v2.requests))
    traffic.add("{place} version=v3", (0, 0), ((usual + points) * v3.requests / 1000, v3.requests))
  }

  traffic
}

// Says whether v3 fails so much more often than its baseline that no test of chance could doubt it,
// and nothing in the cells of `staged` speaks for it.
fn is_plainly_failing(traffic: Traffic) -> Bool {
  var own = 0.0, other = 0.0, old_errors = 0.0, requests = 0, in_all = 0.0
  for cells in traffic.cells.chunks(2) {
    (older, newer) = (cells[0].counts, cells[1].counts.during)
    excess = F64(newer.errors) - F64(newer.requests) * rate(older.before)
    in_all += excess
    if older.during.requests == 0 { continue }

    own += excess
    other += F64(newer.requests) * (rate(older.during) - rate(older.before))
    old_errors += F64(newer.requests) * rate(older.during)
    requests += newer.requests
  }

  v3 = traffic.true_counts(Filter { slice: slice("version=v3"), excluded: [] }).during
  chance = 8.0 * F64(v3.errors).sqrt()
  baseline = traffic.true_counts(Filter.everything()).before
  beyond_baseline = F64(v3.errors) - F64(v3.requests) * rate(baseline)
  may_be_shift = in_all <= chance
  did_alike = (other > 0.0 and own <= 2.0 * other + 1e-6) or (may_be_shift and old_errors > 9.0)

  // A few requests can do well by luck.
  overall = if may_be_shift { max(beyond_baseline, in_all) } else { in_all }
  missing = overall * F64(requests) / F64(v3.requests) - own
  did_far_better = own <= missing + 1e-6 and missing > 9.0
  beyond_baseline > chance and not did_alike and not did_far_better
}

// Says whether a search by region and version lists v3, or names it in a cause. That may be one
// that's too small for the list, so a report wouldn't show it.
fn mentions_v3(traffic: Traffic, budget: Budget, answers: Int, max_slices: SliceCount) -> Bool {
  listed = traffic.marking("region version")
  search = searched(traffic, listed, budget, max_slices, faults: Faults { answers }, may_stop: true)
  v3 = slice("version=v3")
  search.unranked.has(v3)
    or search.ledger.findings.any(cause => cause.filter.slice.conditions.has(v3.conditions[0]))
}

test "wherever a search stops, a failing new version is named or listed unless it's cleared" (
  drawn: Stages,
  points: Points,
  do_regions_rise: Bool,
  max_slices: Few,
  spare: Volume,
) {
  traffic = staged(drawn, 5 * points, do_regions_rise)
  if not is_plainly_failing(traffic) { return }

  // It takes five answers to count each value.
  for (budget, answers) in [(1000, 1000), (5 + spare, 1000), (1000, 5 + spare)] {
    expect mentions_v3(traffic, budget, answers, max_slices)
  }
}

test "a healthy new version with many requests beside it isn't listed, whichever regions fail" (
  drawn: [(Rate, Few); 3],
  is_late: Bool,
) {
  (v2, v3) = if is_late { (Reach.many, Reach.most) } else { (Reach.most, Reach.many) }
  var stages: Stages = [(:healthy, v2, v3, 0); 3]
  for at, (rate, level) in drawn { stages[at] = (rate, v2, v3, 50 * (level - 1)) }
  found = report(staged(stages, 0, true), :marking("region version"))
  expect not reasons(found).has((slice("version=v3"), :no_old_traffic))
}

test "old traffic that's somewhere else doesn't clear a new version when the budget runs out" {
  stages: Stages = [
    (:shaky, :absent, :most, 0),
    (:flaky, :most, :most, 0),
    (:flaky, :many, :absent, 0),
  ]
  for budget in 5..30 {
    expect mentions_v3(staged(stages, 65, false), budget, budget, 1)
  }
}

test "a new version that did worse than the old one is listed as not checked if the search stops" {
  traffic = beside_a_bot(healthy_v2, (150_000, 200_000))
  for answers in 6..report(traffic, :marking("client version")).queries {
    found = report(traffic, :marking("client version"), faults: Faults { answers })
    expect found.unranked.all(each => each.reason == :unchecked)
  }
}

test "a failing new version that's been counted is listed if the service fails in the first scan" {
  faults = Faults { answers: each(3, 4, 5) }
  found = report(in_eu(healthy_v2, failing_v3), :marking("version region"), faults: faults)
  expect found.findings == [] and found.ending == :source_failed
  expect reasons(found) == [(slice("version=v3"), :unchecked)]
}

test "a failing new version is listed even if the scan stops partway through its own attribute" {
  traffic = bad_deploy()
  listed = [Attribute { name: "version", values: ["v3", "v2", "v1"], is_rollout: true }]
  failed = report(traffic, :given(listed), faults: Faults { answers: 2 })
  spent = report(traffic, :given(listed), Options { budget: 10, retries: 8 }, burst(1, 8))
  expect (failed.ending, spent.ending) == (:source_failed, :out_of_budget)
  for found in [failed, spent] { expect reasons(found) == [(slice("version=v3"), :unchecked)] }
}

test "wherever the first scan stops, each failing value that's been counted is listed" (
  drawn: [(Bool, Reach, Bool); 4],
  is_marked: Bool,
  is_version_first: Bool,
) {
  var traffic = deploy([("region=eu", healthy_v2, (0, 0)), ("region=us", healthy_v2, (0, 0))])
  var failing = List<Slice>()
  for n, (had_canary, during, does_fail) in drawn {
    // It's either new, or had a canary that's too short to show a rise.
    past = if had_canary { 100 } else { 0 }
    requests = if past > 0 { 100_000 } else { max(during.requests, 99) }
    errors = if not does_fail { 0 } else if past > 0 { 5000 } else { requests }
    traffic.add("region=eu version=w{n}", (0, past), (errors, requests))
    if does_fail { failing.push(slice("version=w{n}")) }
  }

  names = if is_version_first { "version region" } else { "region version" }
  listed = if is_marked { traffic.marking(names) } else { traffic.listing(names) }
  for answers in 1..9 {
    seen = observe(traffic, :given(listed), faults: Faults { answers })
    counted = failing.filter(value => seen.answered.has(Filter { slice: value, excluded: [] }))
    expect Set.of(seen.report.unranked.map(each => each.filter.slice)) == Set.of(counted)
  }
}

test "a bad version isn't cleared just because it runs on a flaky client" {
  var traffic = deploy([("client=web", (1000, 1_000_000), (0, 0))])
  traffic.add("client=bot version=v2", (20_000, 100_000), each((20, 100), (60, 300)))
  traffic.add("client=bot version=v3", (0, 0), (25_000, 100_000))
  expect reasons(report(traffic, :marking("client version")))
    .has((slice("version=v3"), :no_old_traffic))
}

test "a version that fails no more than the old one anywhere isn't listed for where it runs" (
  drawn: [(Rate, Moved); 4],
) {
  var traffic = Traffic { cells: [] }
  for n, (rate, drawn_fifths) in drawn {
    // The first region always has both versions.
    fifths = if n == 0 { drawn_fifths.clamp(1, 4) } else { drawn_fifths }
    errors = 5 + rate.errors / 10
    (v2, v3) = (200 * (5 - fifths), 200 * fifths)
    traffic.add("region=r{n} version=v2", (1000 * errors, 1_000_000), (errors * v2, 1000 * v2))
    traffic.add("region=r{n} version=v3", (0, 0), (errors * v3, 1000 * v3))
  }

  expect not reasons(report(traffic, :marking("region version")))
    .has((slice("version=v3"), :no_old_traffic))
}

test "a healthy new version isn't listed for running in regions that are a little flakier" {
  var traffic = Traffic { cells: [] }
  traffic.add("region=eu version=v2", (1000, 100_000), (800, 80_000))
  traffic.add("region=eu version=v3", (0, 0), (200, 20_000))
  traffic.add("region=us version=v2", (11_000, 1_000_000), (0, 0))
  traffic.add("region=us version=v3", (0, 0), (11_000, 1_000_000))
  traffic.add("region=ap version=v2", (9000, 1_000_000), (9000, 1_000_000))
  expect report(traffic, :marking("region version")).unranked == []
}

test "a few new requests that had no errors don't clear a version, though the old one rose a little" {
  traffic = deploy([("region=eu", (0, 0), replaced), ("region=us", (1500, 1_000_000), (0, 100))])
  expect reasons(report(traffic, :marking("region version")))
    == [(slice("version=v3"), :no_old_traffic)]
}
