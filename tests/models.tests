// Works out from the cells what a report should say.

import ../core/counts as numbers { Counts }
import ../core/filter { Filter }
import ../core/helpers { slice }
import ../core/ledger { Finding }
import ../core/traffic { Traffic, attributes }
import ../drilldown { Report }
import ./reports { Observed }

pub fn outside_findings(traffic: Traffic, found: Report) -> Counts {
  cells = traffic.cells.filter(cell => not found.findings.any(each => cell.passes(each.filter)))
  Traffic { cells }.true_counts(Filter.everything())
}

// Returns the errors beyond each cell's own old rate, and the requests, in the cells that pass.
pub fn true_rise(traffic: Traffic, filter: Filter) -> (Int, Int) {
  cells = traffic.cells.filter(cell => cell.passes(filter)).map(cell => cell.counts)
  usual = cells.sum(each => each.during.requests * each.before.errors / each.before.requests)
  (cells.sum(each => each.during.errors) - usual, cells.sum(each => each.during.requests))
}

// Says whether each cell that passes the filter, and has requests now, was counted by itself.
fn counted_all(traffic: Traffic, answered: [Filter], filter: Filter) -> Bool {
  slices = Set.of(answered.map(each => each.slice))
  traffic.cells.all(
    cell => not cell.passes(filter) or cell.counts.during.requests == 0 or slices.has(cell.labels)
  )
}

// Says whether a finding really rose twice as much as some other traffic, and that could be known.
fn shows_twice(traffic: Traffic, answered: [Filter], finding: Finding, other: Filter) -> Bool {
  (errors, requests) = true_rise(traffic, finding.filter)
  (other_errors, other_requests) = true_rise(traffic, other)
  is_counted = counted_all(traffic, answered, other)
  most = if is_counted { other_errors } else { traffic.true_counts(other).during.errors }
  other_requests > 0 and errors * other_requests >= 2 * most * requests
}

pub fn expect_checked_findings_are_real(traffic: Traffic, seen: Observed) {
  for finding in seen.report.findings.filter(each => each.is_fully_checked) {
    expect counted_all(traffic, seen.answered, finding.filter)
    expect true_rise(traffic, finding.filter).0 > 0
    expect rivals(finding, seen.report)
      .any(other => shows_twice(traffic, seen.answered, finding, other))
  }
}

// Returns all that a finding may have been compared with. A report doesn't say which of the others
// came first, so this tries every choice of them.
fn rivals(finding: Finding, found: Report) -> List<Filter> {
  own = finding.filter.slice
  var outsides: List<Filter> = [Filter { slice: slice(""), excluded: [own] }]
  for other in found.findings.filter(each => each != finding) {
    outsides.append(outsides.map(each => Filter {
      ..each,
      excluded: each.excluded + [other.filter.slice],
    }))
  }

  values = attributes().flat_map(each => Filter.everything().parts(each.name, each.values))
  values.filter(value => value.slice.is_apart_from(own)) + outsides
}

// Says whether a new finding rose twice as much as the old versions beside it, going by the cells
// of `taken_over`. Each old version goes by its own past.
pub fn did_twice_as_badly(traffic: Traffic, finding: Finding) -> Bool {
  var own = 0.0, other = 0.0, requests = 0, old_requests = 0
  for cells in traffic.cells.chunks(6) {
    place = Traffic { cells: copy cells }
    newer = place.true_counts(finding.filter).during
    olders = [cells[0].counts, cells[3].counts]
    busy = olders.sum(each => each.during.requests)
    if newer.requests == 0 or busy == 0 { continue }

    baseline = place.true_counts(Filter.everything()).before
    own += F64(newer.errors) - F64(newer.requests * baseline.errors) / F64(baseline.requests)
    usual = olders.sum(each => each.during.requests * each.before.errors / each.before.requests)
    other += F64(newer.requests * (olders.sum(each => each.during.errors) - usual)) / F64(busy)
    requests += newer.requests
    old_requests += busy
  }

  min(requests, old_requests) >= 100 and own > 0.0 and own + 1e-6 >= 2.0 * other
}
