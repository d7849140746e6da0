// Finds the few slices of traffic that explain a rise in errors.

must not panic
must terminate

import ./core/counts { Counts }
import ./core/filter { Filter, is_part_of, is_wider, passes, rules_out }
import ./core/ledger {
  Finding, Ledger, MinSample, add_up, has_baseline, is_fair, is_marked, never_overlap,
}
import ./core/meter {
  Budget, Meter, Metrics, Query, Retries, Source, agrees_with, has_answer, is_orderly, keeps,
  retries_in, sent,
}
import ./core/search { Search, SliceCount, Unranked }
import ./core/shares
import ./core/split { Attribute, is_split_by_all, splits_last }
import ./core/survey { Shift }

export const default_budget = 1000
export const default_min_sample = 100
export const default_max_slices = 5

pub data Options {
  // The most queries that the service may be sent, including any retries.
  budget: Budget = default_budget,

  // The fewest requests that a ranked slice may have, in each window. A new slice's baseline stands
  // in for its past.
  min_sample: MinSample = default_min_sample,

  max_slices: SliceCount = default_max_slices,
  retries: Retries = 0,
}

// Why the search ended.
pub type Ending = no_more_leads | list_full | out_of_budget | source_failed

pub data Report {
  total: Counts,

  // The errors during the incident beyond those that the overall rate before it would give. It's
  // negative if the rate fell.
  excess: Int,

  // The slices that got worse, with the largest excess first. If there are too many for the list,
  // the smallest are left out, and count as traffic that's in no finding.
  findings: List<Finding>,

  // The findings' part of the excess, and the rest of it. That's negative if the findings explain
  // more than the whole excess, as they do when other traffic improved.
  explained: Int,
  remaining: Int,

  // The attribute whose shift in traffic added most to the excess, if any did. Those errors aren't
  // credited to a finding, so they're among the remaining ones.
  shift: Shift?,

  // The traffic that's in no finding.
  rest: Counts,

  // These are grouped by reason, with the most errors during the incident first.
  unranked: List<Unranked>,

  // The attributes that had too many values for the budget, and so weren't searched for leads.
  // Each finding is still checked against them.
  skipped_attributes: List<Text>,

  // How many times the service was asked, and how many of those were a query being sent again.
  queries: Int,
  retried: Int,

  ending: Ending,
}

// Why there's no report. Each is about the first query, which counts all the traffic.
pub type Problem = source_failed | inconsistent_total | no_baseline

spec fn first_answer(log: [Query]) -> Counts? {
  log[try log.find_where(query => query.answer is not none)].answer
}

// The errors that aren't excess are the fewest that reach the old rate.
spec fn is_excess_of(excess: Int, total: Counts) -> Bool {
  expected = total.during.errors - excess
  (expected - 1) * total.before.requests
    < total.before.errors * total.during.requests
    <= expected * total.before.requests
}

// The service answered about each listed value within the filter, apart from the attributes that
// the filter names and the values that it rules out.
spec fn was_checked(log: [Query], filter: Filter, attributes: [Attribute]) -> Bool {
  opaque
  every attribute in attributes {
    filter.slice.names(attribute.name) or every value in attribute.values {
      rules_out(filter, attribute.name, value) or any query in log {
        query.answer is not none and is_part_of(query.filter, filter, attribute.name, value)
      }
    }
  }
}

// The finding names a value of a marked attribute that had too few requests before the incident,
// and its baseline is the service's answer about wider traffic.
spec fn is_rightly_new(
  log: [Query],
  finding: Finding,
  attributes: [Attribute],
  min_sample: Int,
) -> Bool {
  opaque
  is_new = any condition in finding.filter.slice.conditions {
    is_marked(attributes, condition.attribute) and any query in log {
      query.filter == Filter.of(condition)
        and query.answer is some(overall)
        and overall.before.requests < min_sample
    }
  }

  is_new and any query in log {
    is_wider(query.filter, finding.filter)
      and query.answer is some(wider)
      and wider.before == finding.baseline
  }
}

proof fn baselines_are_logged(meter: Meter, ledger: Ledger, attributes: [Attribute]) {
  require keeps(meter.answers, ledger.answers)
  require every each in ledger.listed { not each.is_rollout or is_marked(attributes, each.name) }
  claim every finding: Finding {
    not has_baseline(
      ledger.answers, ledger.listed, ledger.min_sample, finding.filter, finding.baseline,
    ) or is_rightly_new(meter.log, finding, attributes, ledger.min_sample)
  }
}

spec fn lists_all(listed: [Attribute], attributes: [Attribute]) -> Bool {
  every attribute in attributes {
    every value in attribute.values {
      any other in listed { other.name == attribute.name and other.values.has(value) }
    }
  }
}

proof fn checks_are_logged(meter: Meter, listed: [Attribute], attributes: [Attribute]) {
  require lists_all(listed, attributes)
  claim every filter: Filter {
    not is_split_by_all(meter.answers, filter, listed) or was_checked(meter.log, filter, attributes)
  }
}

// Looks for the slices that explain a rise in errors. List the most useful attributes first, since
// the later ones aren't searched for leads if the budget is short.
export fn explain(source: Source, attributes: [Attribute], options: Options) -> Report
    fails Problem {
  claim Metrics.count.calls.size <= options.budget
  claim if succeeds { result.queries == Metrics.count.calls.size }

  claim is_orderly(sent(), options.retries)
  claim if succeeds { result.retried == retries_in(sent()) }

  // There's a report whenever the first answer is a usable total.
  claim succeeds
    == (first_answer(sent()) is some(first) and first.is_valid() and first.before.requests > 0)
  claim if succeeds { first_answer(sent()) == result.total }

  // No error is credited twice, and no slice is credited unfairly.
  claim if succeeds { never_overlap(result.findings) }
  claim if succeeds {
    every finding in result.findings { is_fair(finding, options.min_sample) }
  }

  claim if succeeds {
    every finding in result.findings {
      not finding.is_new or is_rightly_new(sent(), finding, attributes, options.min_sample)
    }
  }

  // A finding's counts are the service's answer for its filter, and no other answer contradicts
  // them.
  claim if succeeds {
    every finding in result.findings { has_answer(sent(), finding.filter, finding.counts) }
  }

  claim if succeeds {
    every finding in result.findings { agrees_with(sent(), finding.filter, finding.counts) }
  }

  // A finding was checked against every listed attribute. That it also rose twice as much as other
  // traffic is required by `Ledger.credit`.
  claim if succeeds {
    every finding in result.findings { was_checked(sent(), finding.filter, attributes) }
  }

  // Everything adds up, and no more errors are explained than there were.
  claim if succeeds { is_excess_of(result.excess, result.total) }
  claim if succeeds {
    result.explained == result.findings.sum(finding => finding.excess)
  }

  claim if succeeds { result.explained + result.remaining == result.excess }
  claim if succeeds {
    result.rest.is_valid() and add_up(result.findings, result.rest, result.total)
  }

  claim if succeeds { 0 <= result.explained <= result.total.during.errors }

  claim if succeeds { result.findings.size <= options.max_slices }
  claim if succeeds {
    every i in 1..result.findings.size {
      result.findings[i - 1].excess >= result.findings[i].excess
    }
  }

  var meter = Meter.new(source, options.budget, options.retries)
  total = meter.count(Filter.everything()) catch _ { fail Problem.source_failed }
  if not total.is_valid() { fail Problem.inconsistent_total }
  if total.before.requests == 0 { fail Problem.no_baseline }

  listed = merged(attributes)
  (chosen, skipped) = affordable(listed, options.budget)
  ledger = Ledger.new(total, options.min_sample, proof_only(listed))
  var search = Search.new(meter, ledger, skipped, options.max_slices)
  ending = run(edit search, chosen)

  // The meter only gives up on a query after its own retries, so those have to be the caller's.
  prove search.meter.retries == options.retries

  prove search.meter.log == sent()
  proof checks_are_logged(search.meter, listed, attributes)
  prove every cause in search.shortlist() { search.ledger.findings.has(cause) }
  proof baselines_are_logged(search.meter, search.ledger, attributes)

  summarize(search, skipped, ending)
}

// A report only adds whether the cause was fully checked.
spec fn is_report_of(finding: Finding, cause: Finding) -> Bool {
  finding == Finding { ..cause, is_fully_checked: finding.is_fully_checked }
}

// A credited cause is only left out of a full list, whose findings are all at least as large.
spec fn keeps_largest(findings: [Finding], causes: [Finding], max_slices: Int) -> Bool {
  opaque
  findings.size == min(causes.size, max_slices) and every cause in causes {
    any finding in findings { is_report_of(finding, cause) }
      or (findings.size == max_slices
        and every finding in findings { finding.excess >= cause.excess })
  }
}

fn summarize(search: Search, skipped: [Attribute], ending: Ending) -> Report {
  proved require search.ledger.total.is_valid() and search.ledger.total.before.requests > 0
  claim result.total == search.ledger.total and result.rest.is_valid()
  claim result.queries == search.meter.used and result.retried == search.meter.retried
  claim result.findings.size <= search.max_slices
  claim every finding in result.findings {
    any cause in search.shortlist() { is_report_of(finding, cause) }
  }

  claim keeps_largest(result.findings, search.ledger.findings, search.max_slices)

  claim every i in 1..result.findings.size {
    result.findings[i - 1].excess >= result.findings[i].excess
  }

  claim never_overlap(result.findings) and add_up(result.findings, result.rest, result.total)
  claim is_excess_of(result.excess, result.total)
  claim result.explained == result.findings.sum(finding => finding.excess)
  claim result.explained + result.remaining == result.excess
  claim 0 <= result.explained <= result.total.during.errors

  total = search.ledger.total
  findings = reported(search)
  rest = search.ledger.rest_beside(search.max_slices)
  excess = total.during.errors - total.expected_errors()
  explained = Int(findings.sum(finding => i128(finding.excess)))
  Report {
    total,
    excess,
    findings,
    explained,
    remaining: excess - explained,
    shift: search.survey.largest_shift,
    rest,
    unranked: search.unranked.values().sorted_by(reading_order),
    skipped_attributes: skipped.map(attribute => attribute.name),
    queries: search.meter.used,
    retried: search.meter.retried,
    ending,
  }
}

fn reported(search: Search) -> List<Finding> {
  claim keeps_largest(result, search.ledger.findings, search.max_slices)
  claim every finding in result { 1 <= finding.excess <= finding.counts.during.errors }
  claim every rest: Counts {
    add_up(result, rest, search.ledger.total)
      == add_up(search.shortlist(), rest, search.ledger.total)
  }

  marked(search.shortlist(), search.fully_checked())
}

fn marked(findings: [Finding], checked: Set<Filter>) -> List<Finding> {
  claim every request: Map<Text, Text> {
    result.count(each => passes(request, each.filter))
      == findings.count(each => passes(request, each.filter))
  }

  findings.map(finding => Finding { ..finding, is_fully_checked: checked.has(finding.filter) })
}

fn run(edit search: Search, attributes: [Attribute]) -> Ending {
  proved require search.ledger.findings.is_empty() and search.covers(attributes)
  proved require every attribute in attributes { search.ledger.listed.has(attribute) }
  claim every finding in search.ledger.findings {
    is_split_by_all(search.meter.answers, finding.filter, old search.ledger.listed)
  }

  claim Metrics.count.calls.size <= old search.meter.left()
  claim Metrics.count.calls.size == search.meter.used - old search.meter.used
  claim search.is_consistent() and search.meter.log == old search.meter.log + sent()
  claim every finding in search.ledger.findings {
    has_answer(search.meter.log, finding.filter, finding.counts)
  }

  search.run(attributes) catch stop {
    proof splits_last(search.meter.answers, search.ledger.answers)
    return match stop {
      :out_of_budget => :out_of_budget
      :source_failed => :source_failed
    }
  }

  proof splits_last(search.meter.answers, search.ledger.answers)
  if search.is_full() { :list_full } else { :no_more_leads }
}

// An inconsistent count may be any Int, so it's widened before it's negated.
fn reading_order(slice: Unranked) -> (Int, i128) {
  (Int(slice.reason), -i128(slice.counts.during.errors))
}

// A name or a value that's given twice means the same as once, and mustn't be counted twice.
// Either one's mark counts.
fn merged(attributes: [Attribute]) -> List<Attribute> {
  claim lists_all(result, attributes)
  claim every each in result { each.is_rollout == is_marked(attributes, each.name) }

  var known = Map<Text, Set<Text>>()
  for at, attribute in attributes {
    invariant every done in attributes[..at] {
      every value in done.values { known.get(done.name) is some(values) and values.has(value) }
    }

    known.get_or_insert(attribute.name, Set()).extend(attribute.values)
  }

  rollouts = Set.of(attributes.filter(each => each.is_rollout).map(each => each.name))
  known.map((name, values) => Attribute {
    name,
    values: values.keys(),
    is_rollout: rollouts.has(name),
  })
}

// Returns the attributes to search, and those that have too many values for that.
fn affordable(attributes: [Attribute], budget: Budget) -> (List<Attribute>, List<Attribute>) {
  claim every attribute in attributes { result.0.has(attribute) or result.1.has(attribute) }
  claim every attribute in result.0 { attributes.has(attribute) }

  var chosen = List<Attribute>(), skipped = List<Attribute>()
  var room = shares.searchable_values(budget)
  for attribute in attributes {
    if attribute.values.size <= room {
      room -= attribute.values.size
      chosen.push(attribute)
    } else {
      skipped.push(attribute)
    }
  }

  (chosen, skipped)
}
