// A slice whose counts are impossible, or contradict other answers, isn't ranked.

import ../core/counts as numbers { Counts }
import ../core/filter { Filter, Slice }
import ../core/helpers { counts, slice }
import ../core/split { Attribute }
import ../core/traffic { Cell, Traffic, attributes, calm }
import ../drilldown { Ending, Options }
import ./deploys { bad_deploy, beside_a_bot, failing_v3, healthy_v2 }
import ./draws { Extra, SmallBudget, likely_causes }
import ./incidents { Slip, slipping, two_causes }
import ./reports { Observed, credits, observe, reasons, report }

// The service wrongly says that us has no errors outside v3.
fn hidden_errors() -> Traffic {
  var traffic = Traffic { cells: [] }
  traffic.add("region=eu version=v1", (200, 100_000), (12, 1000))
  traffic.add("region=eu version=v2", (1, 1000), (11, 1000))
  traffic.add("region=eu version=v3", (5, 5000), (1555, 5000))
  traffic.add("region=us version=v2", (5, 1000), (6100, 20_000))
  wider = Filter { slice: slice("region=us"), excluded: [slice("version=v3")] }
  traffic.slips[wider] = counts((5, 1000), (0, 20_000))
  traffic
}

test "a slice isn't ranked with more errors than a wider one" {
  found = report(hidden_errors(), :by("region version"))
  expect credits(found) == [(slice("version=v3"), 1550)]
  expect reasons(found)
    == [(slice("region=us version=v2"), :inconsistent), (slice("region=us"), :inconsistent)]
}

test "a slice isn't ranked if it and its siblings add up to more than their whole" {
  var traffic = calm()
  traffic.worsen("region=eu version=v2", 3000)
  traffic.worsen("region=us version=v2", 2000)
  traffic.worsen("region=eu", 200)

  // This has room for either cause, but not for both, which are reached through their regions.
  traffic.slips[Filter { slice: slice("version=v2"), excluded: [] }] =
    counts((90, 90_000), (9690, 84_000))
  found = report(traffic)
  expect not credits(found).any(((own, _)) => own.names("region") and own.names("version"))
  expect reasons(found).has((slice("region=eu version=v2"), :inconsistent))
}

test "a slice's siblings include a value whose overall counts are impossible" {
  var traffic = calm()
  traffic.worsen("region=eu", 100)
  traffic.worsen("region=eu version=v1", 3000)
  traffic.lies[slice("version=v2")] = counts((90, 90_000), (390, -1))

  // This fits in eu by itself, but not beside the other versions.
  traffic.lies[slice("region=eu version=v2")] = counts((30, 30_000), (330, 35_000))
  found = report(traffic)
  expect not credits(found).any(((own, _)) => own == slice("region=eu version=v1"))
  expect reasons(found).has((slice("region=eu version=v1"), :inconsistent))
}

test "a slice is checked against a value whose overall counts are impossible" {
  var traffic = Traffic { cells: [] }
  for region in ["eu", "us"] {
    traffic.add("region={region} client=web", (100, 100_000), (100, 100_000))
    traffic.add("region={region} client=unlisted", (100, 100_000), (100, 100_000))
  }

  traffic.add("region=eu client=bot", (300, 1000), (3000, 10_000))
  traffic.lies[slice("client=bot")] = counts((300, 1000), (3000, -1))
  listed = traffic.listing("region") + [Attribute { name: "client", values: ["web", "bot"] }]
  found = report(traffic, :given(listed))
  expect credits(found) == [] and reasons(found).has((slice("region=eu"), :traffic_shift))
}

test "a new slice isn't ranked if its baseline's counts are contradicted" {
  var traffic = beside_a_bot(healthy_v2, failing_v3)
  traffic.lies[slice("client=web version=v2")] = counts((1001, 1_000_000), healthy_v2)
  expect report(traffic, :marking("client version")).findings == []

  traffic = bad_deploy()
  traffic.lies[slice("version=v2")] = counts((2001, 2_000_000), (1600, 1_600_000))
  expect reasons(report(traffic, :marking("version"))).has((slice("version=v3"), :inconsistent))
}

// The cause in ap is found last, after one that a wider answer contradicts.
fn hidden_errors_and_a_real_cause() -> Traffic {
  var traffic = calm()
  traffic.worsen("version=v3", 5000)
  traffic.worsen("region=us version=v2", 3000)
  traffic.worsen("region=ap version=v1", 1500)
  wider = Filter { slice: slice("region=us"), excluded: [slice("version=v3")] }
  traffic.slips[wider] = counts((60, 60_000), (0, 60_000))
  traffic
}

test "a cause that was found after a withdrawn finding is found again, or listed" {
  traffic = hidden_errors_and_a_real_cause()
  ap = slice("region=ap version=v1")
  found = report(traffic)
  expect credits(found) == [(slice("version=v3"), 45_000), (ap, 4500)]

  // Here the service fails once both have been found, so there's no second round.
  asked = observe(traffic).asked
  var failing = copy traffic
  failing.slips[asked.first_where(each => each.excluded.has(ap)) else panic("it's found")] = none
  expect credits(report(failing)) == [(slice("version=v3"), 45_000)]
  expect reasons(report(failing)).has((ap, :unchecked))
}

test "a search whose findings keep being withdrawn stops, and says that it stopped short" {
  var traffic = Traffic { cells: [] }
  for n in 0..60 {
    traffic.add("region=eu customer=c{n}", (1, 1000), (1, 1000))
    traffic.add("region=us customer=c{n}", (1, 1000), (if n < 25 { 300 } else { 1 }, 1000))
  }

  traffic.slips[Filter { slice: slice("region=us"), excluded: [] }] =
    counts((60, 60_000), (60, 52_525))
  (max_slices, refuted, ending) = each((1, 20, Ending.out_of_budget), (5, 25, Ending.no_more_leads))
  found = report(traffic, :by("region customer"), Options { max_slices })
  expect found.findings == [] and found.ending == ending
  expect found.unranked.count(each => each.reason == :inconsistent) == refuted
}

type Lie = anything(Counts) | errors_off_by(i16) | requests_off_by(i16)
type Depth = Int where 1 <= it <= 3

test "whatever the service says, a finding has its answer and isn't also set aside" (
  lies: List<(u8, Depth, Lie)>,
) {
  var traffic = two_causes()
  traffic.worsen("region=us client=ios", 900)
  for (cell, depth, lie) in lies {
    target = Slice { conditions: traffic.cells[cell % 27].labels.conditions.last_items(depth) }
    var answer = traffic.true_counts(Filter { slice: target, excluded: [] })
    match lie {
      :anything(other) => answer = other
      :errors_off_by(errors) => answer.during.errors += errors
      :requests_off_by(requests) => answer.during.requests += requests
    }

    traffic.lies[target] = answer
  }

  found = report(traffic)
  for finding in found.findings {
    expect finding.counts == traffic.answer(finding.filter)
    expect not found.unranked.any(each => each.filter.slice == finding.filter.slice)
  }
}

// Says whether each request that passes one filter passes the other. Some have unlisted values.
fn is_inside(inner: Filter, outer: Filter) -> Bool {
  var requests: List<Slice> = [inner.slice]
  for attribute in attributes().filter(each => not inner.slice.names(each.name)) {
    values = attribute.values + ["unlisted"]
    requests = requests.flat_map(each => values.map(value => each.narrowed(attribute.name, value)))
  }

  requests
    .map(labels => Cell { labels, counts: counts((0, 0), (0, 0)) })
    .all(cell => not cell.passes(inner) or cell.passes(outer))
}

test "whichever answers are wrong, none about wider or narrower traffic contradicts a finding" (
  causes: [(u8, Extra); 3],
  slips: [(u8, Slip); 2],
  spare: SmallBudget,
) {
  traffic = slipping(causes, slips, 27 + spare)
  Observed { asked, report: found, .. } = observe(traffic, :usual, Options { budget: 27 + spare })
  for finding in found.findings {
    expect finding.counts == traffic.answer(finding.filter)
    expect not found.unranked.any(each => each.filter.slice == finding.filter.slice)
    for filter in asked {
      answer = traffic.answer(filter) else continue
      expect finding.counts.fits_in(answer) or not is_inside(finding.filter, filter)
      expect answer.fits_in(finding.counts) or not is_inside(filter, finding.filter)
    }
  }

  // Nothing is asked twice, or after a failure.
  expect Set.of(asked).size == asked.size
  expect asked[..asked.size - 1].all(filter => traffic.answer(filter) is not none)
}

// Returns the parts of `whole` that were asked about, if each fits in it but together they don't.
fn overcounted(traffic: Traffic, asked: [Filter], whole: Filter, by: Attribute) -> List<Filter> {
  var left = traffic.answer(whole) else return []
  if whole.slice.names(by.name) { return [] }

  parts = by.values
    .map(value => whole.narrowed(by.name, value))
    .filter(part => asked.has(part) and traffic.answer(part) is some(own) and own.fits_in(left))
  for answer in parts.filter_map(part => traffic.answer(part)) {
    if not answer.fits_in(left) { return parts }
    left = left.without(answer)
  }

  []
}

test "whichever answers are wrong, no finding is among parts that add up to more than their whole" (
  causes: [(u8, Extra); 2],
  swollen: u8,
  is_impossible_overall: Bool,
) {
  var traffic = calm()
  traffic.worsen("region=eu version=v1", 3000)
  for (choice, extra) in causes {
    traffic.worsen(likely_causes[choice % likely_causes.size], extra)
  }

  pair = traffic.cells[swollen % 27].labels.conditions.last_items(2)
  var wrong = traffic.true_counts(Filter { slice: Slice { conditions: pair }, excluded: [] })
  wrong.during.requests += 5000
  traffic.lies[Slice { conditions: pair }] = wrong
  if is_impossible_overall {
    traffic.lies[Slice { conditions: pair[1..] }] = counts((1, 0), (1, 0))
  }

  Observed { asked, report: found, .. } = observe(traffic)
  for whole in asked {
    for attribute in attributes() {
      parts = overcounted(traffic, asked, whole, attribute)
      expect parts == []
        or not found.findings.any(finding => finding.filter == whole or parts.has(finding.filter))
    }
  }
}
