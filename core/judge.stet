// Decides what becomes of one slice, by taking it through its checks with the cheapest first.

part of search

type Verdict =
  // This has the errors that the slice was expected to have, and what it was compared with.
  | guilty(F64, Contrast)
  // This has the parts that it could be narrowed to.
  | narrower(List<Part>)
  // It didn't rise twice as much as other traffic.
  | shared
  | refused(Reason)

// What one check says. If the slice still looks `worse`, it goes on to the next.
type Check<T> = worse(T) | decided(Verdict)

// What the searched attributes show inside a slice that got worse.
type Case { expected: F64, own: Rise, shifts: Shifts }

spec fn Search.is_early_verdict(self, verdict: Verdict, suspect: Part) -> Bool {
  verdict is :refused(_) or (verdict is :narrower(parts) and @are_smaller(parts, suspect))
}

// A new slice has to do worse than the old values beside it, as well as pass the usual checks.
fn Search.judge(edit self, suspect: Part, effort: Effort) -> Verdict fails Stop {
  proved require @is_suspect(suspect) and @knows_all_listed()
  claim if succeeds and result is :guilty(_, contrast) {
    @ledger.is_contrast(@meter.answers, suspect, contrast)
  }

  claim if succeeds and result is :guilty(_, _) {
    is_split_by_all(@meter.answers, suspect.filter, @ledger.listed)
  }

  claim if succeeds and result is :narrower(parts) { @are_smaller(parts, suspect) }

  if @unranked.get(suspect.filter.slice) is some(earlier) { return :refused(earlier.reason) }

  is_new = suspect.baseline is not none
  if is_new and @screen(suspect, effort) is some(early) { return early }

  case = match @check_inside(suspect) {
    :worse(shown) => shown
    :decided(verdict) => return verdict
  }

  spec examined = @meter.answers
  verdict = @check_outside(suspect, case, effort)
  spec compared = @meter.answers

  // A new slice has now been counted along the last attributes too, so its trial can go further.
  if is_new and verdict is :guilty(_, _) and @survey.catalog.has_last_checks() {
    if objection(@try_finer(suspect, shares.for_detail(@meter))) is some(late) { return late }
  }

  proof splits_last(@meter.answers, examined)
  proof splits_last(@meter.answers, compared)
  verdict
}

// Returns what becomes of a new slice without its usual checks, or none if it goes on to those.
// Comparing it with the old values is costly, so it's narrowed first.
fn Search.screen(edit self, suspect: Part, effort: Effort) -> Verdict? fails Stop {
  proved require suspect.counts.fits_in(@ledger.rest)
  claim if succeeds and result is some(verdict) {
    verdict is :shared or @is_early_verdict(verdict, suspect)
  }

  for attributes in [@survey.promising, @survey.catalog.searched()] {
    invariant Metrics.count.calls.size + @meter.left() == old @meter.left()

    :decided(verdict) = @examine(suspect, attributes) else continue

    // It isn't even listed as a possible shift if the old values did as badly.
    if verdict is not :refused(:traffic_shift) { return verdict }
  }

  objection(@standing_of(suspect, effort))
}

fn objection(standing: Standing) -> Verdict? {
  match standing {
    :worse => none
    :cleared | :undecided => :shared
    :inherited => :refused(:traffic_shift)
    :inconsistent => :refused(:inconsistent)
  }
}

// Checks a slice against its own past. The promising attributes are usually enough to narrow it or
// to show a shift, so the others are only paid for when it's about to be blamed.
fn Search.check_inside(edit self, suspect: Part) -> Check<Case> fails Stop {
  proved require suspect.counts.fits_in(@ledger.rest)
  claim if succeeds and result is :worse(case) {
    case.own.counts == suspect.judged()
      and is_split_by_each(@meter.answers, suspect.filter, @survey.catalog.searched())
  }

  claim if succeeds and result is :decided(verdict) { @is_early_verdict(verdict, suspect) }

  by_look = @review.looks.get(suspect.filter)?.evidence
  if by_look?.shows_worsening() == false { return :decided(:refused(:traffic_shift)) }
  if @examine(suspect, @survey.promising) is :decided(verdict) { return :decided(verdict) }

  by_parts = match @examine(suspect, @survey.catalog.searched()) {
    :worse(shown) => shown
    :decided(verdict) => return :decided(verdict)
  }

  spec examined = @meter.answers
  prove keeps(@meter.answers, old @meter.answers)
  shifts = @shifts_in(suspect)
  cells = if @skips_cells(suspect.judged()) {
    Cells { all: [Cell.of(suspect)] }
  } else {
    @cells_of(suspect, shifts)
  }

  by_cells = match @cross_examine(suspect, cells) {
    :worse(expected) => expected
    :decided(verdict) => return :decided(verdict)
  }

  prove keeps(@meter.answers, examined) and keeps(@meter.answers, old @meter.answers)
  own = @own_rise(suspect, cells, shifts, by_parts.excusing)
  proof splits_last(@meter.answers, examined)
  expected = max(max(by_parts.expected, by_cells), by_look?.expected else 0.0)
  :worse(Case { expected, own, shifts })
}

// Checks that a slice rose twice as much as other traffic. A quick check only pays for that if it
// looks likely.
fn Search.check_outside(edit self, suspect: Part, case: Case, effort: Effort) -> Verdict
    fails Stop {
  proved require suspect.counts.fits_in(@ledger.rest) and case.own.counts == suspect.judged()
  claim if succeeds and result is :guilty(_, contrast) {
    @ledger.is_contrast(@meter.answers, suspect, contrast)
  }

  claim if succeeds and result is :guilty(_, _) {
    is_split_by_each(@meter.answers, suspect.filter, @survey.catalog.last_checks())
  }

  claim if succeeds and result is :narrower(parts) { @are_smaller(parts, suspect) }

  shifts = @shifts_outside(case.shifts)
  likely_shift = @likely_shift(suspect, shifts)
  looks_twice = @looks_twice(suspect, case.own, likely_shift)
  if effort == :quick and not looks_twice { return @fall_short(suspect, case.own, likely_shift) }

  verdict = @confirm(suspect, case, Outlook { shifts, likely_shift, effort }) catch :out_of_budget {
    @shortfall.give_up_on(suspect.counts)
    if looks_twice { :refused(:unchecked) } else { :shared }
  }

  if verdict is :shared { @fall_short(suspect, case.own, likely_shift) } else { verdict }
}

// The last checks can be the most costly. An attribute that wasn't searched can rule a slice out or
// lower its credit, but doesn't narrow it.
fn Search.confirm(edit self, suspect: Part, case: Case, outlook: Outlook) -> Verdict fails Stop {
  proved require suspect.counts.fits_in(@ledger.rest) and case.own.counts == suspect.judged()
  claim if succeeds and result is :guilty(_, contrast) {
    @ledger.is_contrast(@meter.answers, suspect, contrast)
  }

  claim if succeeds and result is :guilty(_, _) {
    is_split_by_each(@meter.answers, suspect.filter, @survey.catalog.last_checks())
  }

  claim if succeeds and result is :narrower(parts) { @are_smaller(parts, suspect) }

  attributes = @survey.catalog.last_checks()
  expected = match @examine(suspect, attributes, may_narrow: false) {
    :worse(shown) => max(case.expected, shown.expected)
    :decided(verdict) => return verdict
  }

  spec examined = @meter.answers
  refined = @refine(case.own, suspect, attributes, :suspect)
  @hints.unsearched_shift = max(@hints.unsearched_shift, refined.shift - case.own.shift)
  own = @after_look(suspect.filter, refined, :suspect)
  contrast = @find_contrast(suspect, own, outlook) else return :shared
  proof splits_last(@meter.answers, examined)
  :guilty(expected, contrast)
}
