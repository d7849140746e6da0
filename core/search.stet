// Decides which slices to ask about, and which to propose to the ledger.
//
// It first counts every value of every attribute (scan). Those that got worse are its leads, which
// it follows in order of their promise (leads, agenda). It narrows a lead for as long as the rise
// is concentrated in one part of it, and judges the slice that's left (judge). That checks it
// against its past (examine) and against other traffic (contrast), and a new one against the old
// values too (rollout, trial). When no lead is left that could add to the list or improve it
// (shortlist), it reviews the findings on that list (review, coverage), and lists the failing
// values that none of its causes names (unnamed).

part agenda
part contrast
part coverage
part examine
part judge
part leads
part review
part rollout
part scan
part shortlist
part trial
part unnamed

import ./beside { Balance, Pair, Standing }
import ./cells { Cell, Cells, can_afford, can_combine, split_finely, split_into_cells }
import ./counts { Counts }
import ./evidence {
  Evidence, Rise, Role, excess, is_worse, lacks_past, promise, rise, stands_out, weigh,
}
import ./filter { Condition, Filter, Slice }
import ./ledger {
  Contrast, Finding, Ledger, Reason, has_baseline, is_marked, is_value, never_overlap, outside_of,
  overlapping,
}
import ./meter { Answers, Meter, Metrics, Stop, agrees_with, keeps, sent }
import ./shares { Allowance, Effort }
import ./split {
  Attribute, Attributes, Baseline, Overcounts, Part, Split, is_answered, is_narrower,
  is_overcounted, is_split_by, is_split_by_all, is_split_by_each, known_split, require_budget,
  split, splits_last,
}
import ./survey { Rollout, Shifts, Survey }
import ./weighing { Weigher, needs_tracing }

// The leads are followed again after a finding is withdrawn. Known answers are free, so this limits
// the work.
const max_rounds = 20

pub type SliceCount = Int where it >= 1

// A slice that may matter, but wasn't ranked.
pub data Unranked { filter: Filter, counts: Counts, reason: Reason }

pub type Search {
  pub readonly meter: Meter,
  pub readonly ledger: Ledger,
  pub readonly unranked: Map<Slice, Unranked> = Map(),
  pub readonly survey: Survey,
  pub readonly max_slices: SliceCount,

  // The excess that a cause has to beat to get on the list. It's 0 until that's full.
  bar: Int = 0,

  hints: Hints = Hints {},
  shortfall: Shortfall = Shortfall {},
  review: Review = Review {},

  // Each time that some traffic was compared with its past, part by part.
  comparisons: Map<Filter, List<Comparison>> = Map(),

  // The finest comparison so far of each new slice with the old values beside it.
  trials: Map<Filter, Trial> = Map(),
}
  // Every query goes through this one meter.
  claim every method {
    Metrics.count.calls.size == @meter.used - old @meter.used and @meter.budget == old @meter.budget
  }
  claim every method { Metrics.count.calls.size <= old @meter.left() }
  claim every method { @meter.log == old @meter.log + sent() }
  claim every method { keeps(@meter.answers, old @meter.answers) }
  // The findings, and those that were withdrawn, have the service's own counts.
  claim keeps(@meter.answers, @ledger.answers) and are_answered(@ledger.answers, @review.withdrawn)
  // The attributes to check against never change, and the calm values have the service's counts
  // too.
  claim every method { @ledger.listed == old @ledger.listed }
  claim every _, values in @survey.calmest {
    every value in values { is_value(@meter.answers, value.filter, value.counts) }
  }
  claim every name, _ in @survey.rollouts { is_marked(@ledger.listed, name) }

// Only traffic with the service's own counts, that's in no finding, is ever judged.
spec fn Search.is_suspect(self, part: Part) -> Bool {
  is_answered(@meter.answers, part)
    and @ledger.is_uncredited(part.filter)
    and part.counts.fits_in(@ledger.rest)
}

spec fn Search.is_inside(self, part: Part, whole: Part) -> Bool {
  is_answered(@meter.answers, part)
    and is_narrower(part.filter, whole.filter)
    and part.counts.fits_in(whole.counts)
}

spec fn Search.are_inside(self, parts: [Part], whole: Part) -> Bool {
  every part in parts { @is_inside(part, whole) }
}

// Narrowing has to leave some requests out, or it might go on forever.
spec fn Search.are_smaller(self, parts: [Part], whole: Part) -> Bool {
  every part in parts {
    @is_inside(part, whole) and part.counts.during.requests < whole.counts.during.requests
  }
}

pub fn Search.new(
  take meter: Meter,
  take ledger: Ledger,
  take skipped: List<Attribute>,
  max_slices: SliceCount,
) -> Search {
  proved require ledger.answers.is_empty()

  Search { meter, ledger, max_slices, survey: Survey.new(skipped) }
}

// No listed attribute has been lost, since each is in the catalog or is still to be counted.
pub spec fn Search.covers(self, uncounted: [Attribute]) -> Bool {
  every attribute in @ledger.listed { uncounted.has(attribute) or @survey.catalog.has(attribute) }
}

spec fn Search.knows_all_listed(self) -> Bool {
  every attribute in @ledger.listed { @survey.catalog.has(attribute) }
}

// No answer so far contradicts a finding that's to be reported.
pub spec fn Search.is_consistent(self) -> Bool {
  every finding in @shortlist() { agrees_with(@meter.log, finding.filter, finding.counts) }
}

// If this has to stop, what it has found so far is still reviewed, and stands.
pub fn Search.run(edit self, attributes: [Attribute]) fails Stop {
  proved require @ledger.findings.is_empty() and @covers(attributes)
  proved require every attribute in attributes { @ledger.listed.has(attribute) }
  claim @is_consistent()

  leads = @scan(attributes) catch why {
    @list_unnamed(true)
    fail why
  }

  var stop: Stop? = none
  for _ in 0..max_rounds {
    invariant Metrics.count.calls.size + @meter.left() == old @meter.left()

    stop = none
    @follow_all(leads) catch why { stop = why }

    var stands = @withdraw_refuted()
    if stands and stop != :source_failed {
      stands = @look_closer() catch why {
        stop = why
        true
      }

      // The new answers may contradict a finding too.
      if not @withdraw_refuted() { stands = false }
    }

    if stands or stop == :source_failed { break }
    stop = :out_of_budget
  }

  @list_unnamed(stop is not none)
  why = stop else return
  @list_withdrawn()
  fail why
}

fn Search.divide(edit self, whole: Part, attribute: Attribute) -> Split fails Stop {
  claim if succeeds { is_split_by(@meter.answers, whole.filter, attribute) }
  claim if succeeds {
    result.whole == whole.counts and every part in result.parts { @is_inside(part, whole) }
  }

  found = split(edit @meter, whole, attribute)
  for part in found.inconsistent { @set_aside(part, :inconsistent) }
  found
}

fn Search.set_aside(edit self, part: Part, reason: Reason) {
  @unranked[part.filter.slice] = Unranked { filter: part.filter, counts: part.counts, reason }
}
