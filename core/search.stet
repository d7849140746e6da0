// Decides which slices to ask about, and which to propose to the ledger.
//
// It first counts every value of every attribute. Those that got worse are its leads, which it
// follows in order of their promise. It narrows a lead for as long as the rise is concentrated in
// one part of it, and checks the slice that's left against every attribute, and against other
// traffic, before proposing it. When no lead is left that could add to the list or improve it, it
// reviews the findings on that list.

part agenda, contrast, coverage, review, rollout, scan, shortlist, trial

import ./beside { Balance, Pair, Standing }
import ./cells { Cell, Cells, can_afford, can_combine, split_finely, split_into_cells }
import ./counts { Counts }
import ./evidence {
  Evidence, Rise, Role, excess, is_worse, lacks_past, promise, rise, stands_out, weigh,
}
import ./filter { Condition, Filter, Slice }
import ./ledger {
  Contrast, Finding, Ledger, Reason, has_baseline, is_marked, is_value, never_overlap, outside_of,
  overlapping,
}
import ./meter { Answers, Meter, Metrics, Stop, agrees_with, keeps, sent }
import ./shares { Allowance, Effort }
import ./split {
  Attribute, Attributes, Baseline, Overcounts, Part, Split, is_answered, is_narrower,
  is_overcounted, is_split_by, is_split_by_all, is_split_by_each, known_split, require_budget,
  split, splits_last,
}
import ./survey { Rollout, Shifts, Survey }
import ./weighing { Weigher, needs_tracing }

// A slice is narrowed to one part if the rate there rose this many times more than in the rest of
// it. A lower number would break a broad cause into many small findings.
const min_concentration = 4.0

// A slice may only seem to fall short because of a shift that takes many queries to see. So when
// the leads run out, this many of those slices get a second look, with whatever is left. Once the
// list is full, there are as many again after each cause.
const max_second_looks = 20

// Measuring other traffic may go through every value of an attribute. Known answers are free, so
// the budget doesn't stop very many leads from each doing that in vain, and this does.
const max_false_alarms = 50

// The leads are followed again after a finding is withdrawn. Known answers are free, so this limits
// the work.
const max_rounds = 20

pub type SliceCount = Int where it >= 1

// A slice that may matter, but wasn't ranked.
pub data Unranked { filter: Filter, counts: Counts, reason: Reason }

pub type Search {
  pub readonly meter: Meter,
  pub readonly ledger: Ledger,
  pub readonly unranked: Map<Slice, Unranked> = Map(),
  pub readonly survey: Survey,
  pub readonly max_slices: SliceCount,

  // The excess that a cause has to beat to get on the list. It's 0 until that's full.
  bar: Int = 0,

  // The most that an unsearched attribute has been seen to add to a slice's rise.
  unsearched_shift: F64 = 0.0,

  // How many slices looked twice as bad as other traffic, until that was measured.
  false_alarms: Int = 0,

  // True if a lead was left because its split by the searched attributes cost too much.
  is_over_budget: Bool = false,

  // The most errors in a lead that was left because any of its checks cost too much.
  most_unchecked: Int? = none,

  // The findings that were taken back in a review, which are leads again.
  withdrawn: List<Lead> = [],

  // The traffic that a review has split into finer cells.
  looks: Map<Filter, Look> = Map(),

  // Each time that some traffic was compared with its past, part by part.
  comparisons: Map<Filter, List<Comparison>> = Map(),

  // The finest comparison so far of each new slice with the old values beside it.
  trials: Map<Filter, Trial> = Map(),
}
  // Every query goes through this one meter.
  claim every method {
    Metrics.count.calls.size == @meter.used - old @meter.used and @meter.budget == old @meter.budget
  }
  claim every method { Metrics.count.calls.size <= old @meter.left() }
  claim every method { @meter.log == old @meter.log + sent() }
  claim every method { keeps(@meter.answers, old @meter.answers) }
  // The findings, and those that were withdrawn, have the service's own counts.
  claim keeps(@meter.answers, @ledger.answers) and are_answered(@ledger.answers, @withdrawn)
  // The attributes to check against never change, and the calm values have the service's counts
  // too.
  claim every method { @ledger.listed == old @ledger.listed }
  claim every _, values in @survey.calmest {
    every value in values { is_value(@meter.answers, value.filter, value.counts) }
  }
  claim every name, _ in @survey.rollouts { is_marked(@ledger.listed, name) }

type Lead { part: Part, promise: F64 }

// What a slice's checks come to. `guilty` has the errors that it was expected to have, `narrower`
// has the parts that it could be narrowed to, and `shared` means that it didn't rise twice as much
// as other traffic.
type Verdict = guilty(F64, Contrast) | narrower(List<Part>) | shared | refused(Reason)

// What one check says. If the slice still looks `worse`, it goes on to the next. That has the
// errors that it was expected to have, and the attributes along which some were excused.
type Check = worse(F64, List<Text>) | decided(Verdict)

spec fn are_answered(answers: Answers, leads: [Lead]) -> Bool {
  every lead in leads { is_answered(answers, lead.part) }
}

// Only traffic with the service's own counts, that's in no finding, is ever judged.
spec fn Search.is_suspect(self, part: Part) -> Bool {
  is_answered(@meter.answers, part)
    and @ledger.is_uncredited(part.filter)
    and part.counts.fits_in(@ledger.rest)
}

spec fn Search.is_inside(self, part: Part, whole: Part) -> Bool {
  is_answered(@meter.answers, part)
    and is_narrower(part.filter, whole.filter)
    and part.counts.fits_in(whole.counts)
}

spec fn Search.are_inside(self, parts: [Part], whole: Part) -> Bool {
  every part in parts { @is_inside(part, whole) }
}

// Narrowing has to leave some requests out, or it might go on forever.
spec fn Search.are_smaller(self, parts: [Part], whole: Part) -> Bool {
  every part in parts {
    @is_inside(part, whole) and part.counts.during.requests < whole.counts.during.requests
  }
}

// What became of a lead. A finding comes with any siblings that were seen on the way to it.
type Outcome = found(List<Part>) | recounted(Lead) | faded | fell_short | put_off | set_aside

pub fn Search.new(
  take meter: Meter,
  take ledger: Ledger,
  take skipped: List<Attribute>,
  max_slices: SliceCount,
) -> Search {
  proved require ledger.answers.is_empty()

  Search { meter, ledger, max_slices, survey: Survey.new(skipped) }
}

// No listed attribute has been lost, since each is in the catalog or is still to be counted.
pub spec fn Search.covers(self, uncounted: [Attribute]) -> Bool {
  every attribute in @ledger.listed { uncounted.has(attribute) or @survey.catalog.has(attribute) }
}

spec fn Search.knows_all_listed(self) -> Bool {
  every attribute in @ledger.listed { @survey.catalog.has(attribute) }
}

// No answer so far contradicts a finding that's to be reported.
pub spec fn Search.is_consistent(self) -> Bool {
  every finding in @shortlist() { agrees_with(@meter.log, finding.filter, finding.counts) }
}

// If this has to stop, what it has found so far is still reviewed, and stands.
pub fn Search.run(edit self, attributes: [Attribute]) fails Stop {
  proved require @ledger.findings.is_empty() and @covers(attributes)
  proved require every attribute in attributes { @ledger.listed.has(attribute) }
  claim @is_consistent()

  leads = @scan(attributes) catch why {
    @list_unnamed(true)
    fail why
  }

  var stop: Stop? = none
  for _ in 0..max_rounds {
    invariant Metrics.count.calls.size + @meter.left() == old @meter.left()

    stop = none
    @follow_all(leads) catch why { stop = why }

    var stands = @withdraw_refuted()
    if stands and stop != :source_failed {
      stands = @look_closer() catch why {
        stop = why
        true
      }

      // The new answers may contradict a finding too.
      if not @withdraw_refuted() { stands = false }
    }

    if stands or stop == :source_failed { break }
    stop = :out_of_budget
  }

  @list_unnamed(stop is not none)
  why = stop else return
  @list_withdrawn()
  fail why
}

fn Search.follow_all(edit self, scanned: [Lead]) fails Stop {
  proved require are_answered(@meter.answers, scanned) and @knows_all_listed()

  var agenda = Agenda { ready: Heap.of(scanned + @withdrawn, is_more_promising) }
  while not @is_full() {
    decreases @ledger.rest.during.errors
    invariant Metrics.count.calls.size + @meter.left() == old @meter.left()

    lead = @next_cause(edit agenda) else {
      if @is_over_budget { fail :out_of_budget }
      return
    }

    // The lead may hold a second cause, and others may stand out now that this one is gone.
    agenda.waiting.push(lead)
    agenda.wake()
  }

  @look_for_larger(edit agenda)
}

// Follows leads until one gives a finding, and returns that lead. It gives up when none that's left
// could change the list. If it `may_pause`, it also does so where the leads should be reordered.
fn Search.next_cause(edit self, edit agenda: Agenda, may_pause: Bool = false) -> Lead? fails Stop {
  proved require agenda.rests_on(@meter.answers) and @knows_all_listed()
  claim if succeeds { agenda.rests_on(@meter.answers) }
  claim if succeeds and result is some(lead) {
    is_answered(@meter.answers, lead.part)
      and @ledger.rest.during.errors < old @ledger.rest.during.errors
  }

  claim if succeeds and result is none { identical(@ledger, old @ledger) }

  var may_be_done = true
  loop {
    decreases (
      max_second_looks - agenda.second_looks,
      steps_left(@ledger.findings, agenda.ready.items()),
    )
    invariant agenda.rests_on(@meter.answers) and identical(@ledger, old @ledger)
    invariant Metrics.count.calls.size + @meter.left() == old @meter.left()

    if may_be_done and not agenda.any(counts => @may_hold_larger(counts)) { return none }
    if @starts_lower_tier(edit agenda) and may_pause { return none }

    (lead, is_second_look) = try agenda.next(proof_only(@ledger.findings))
    may_be_done = @may_hold_larger(lead.part.counts)
    outcome = @try_lead(lead.part, is_second_look, agenda.for_minor)
    prove agenda.rests_on(@meter.answers) and is_answered(@meter.answers, lead.part)
    match outcome {
      :found(siblings) => {
        if @is_full() { @follow_siblings(siblings, agenda.for_minor) }

        // Small causes mustn't use up the second looks that a larger one needs.
        if @is_full() and not @is_hurried() { agenda.second_looks = 0 }
        return lead
      }
      :recounted(rest) => agenda.ready.push(rest, is_more_promising)
      :fell_short if not is_second_look and @may_hold_larger(lead.part.counts) =>
        agenda.fell_short.push(lead, is_more_promising)
      :fell_short if not is_second_look => agenda.small_fell_short.push(lead, is_more_promising)
      :fell_short | :put_off => agenda.waiting.push(lead)
      :faded if @is_full() and @may_hold_larger(lead.part.counts) => agenda.faded.push(lead)
      :faded | :set_aside => {}
    }
  }
}

fn Search.try_lead(edit self, lead: Part, is_second_look: Bool, for_minor: Allowance) -> Outcome
    fails Stop {
  proved require is_answered(@meter.answers, lead) and @knows_all_listed()
  claim if succeeds and result is :found(_) {
    @ledger.rest.during.errors < old @ledger.rest.during.errors
  } else {
    identical(@ledger, old @ledger)
  }

  claim if succeeds and result is :recounted(rest) {
    is_answered(@meter.answers, rest.part)
      and steps_for(@ledger.findings, rest.part) < steps_for(@ledger.findings, lead)
  }

  if @can_wait(lead, for_minor) { return :put_off }

  filter = @ledger.uncredited(lead.filter.slice)
  if filter != lead.filter {
    // It may only have looked bad because it overlaps a slice that has since been credited.
    if @recount(lead, filter) is some(rest) { :recounted(rest) } else { :faded }
  } else if not lead.counts.fits_in(@ledger.rest) {
    @set_aside(lead, :inconsistent)
    :set_aside
  } else if not is_second_look and not @is_distinct(lead) {
    if @may_be_masked(lead) { :fell_short } else { :put_off }
  } else {
    @follow(lead, is_second_look)
  }
}

fn Search.is_lead(self, part: Part) -> Bool {
  part.judged().has_sample(@ledger.min_sample) and is_worse(part.judged())
}

// A lead is only worth following if it rose more than other traffic. A shift can inflate the rise
// in the rest, so it's also enough to stand out from another value of the same attribute.
fn Search.is_distinct(self, lead: Part) -> Bool {
  proved require lead.counts.fits_in(@ledger.rest)

  stands_out(lead.judged(), @ledger.rest.without(lead.counts))
    or @survey.calmest.any(
      (name, values) => lead.filter.slice.names(name)
        and values.first() is some(calm)
        and stands_out(lead.judged(), calm.counts)
    )
}

// Says whether a lead may only fail to stand out because of a larger shift in other traffic.
fn Search.may_be_masked(self, lead: Part) -> Bool {
  proved require lead.counts.fits_in(@ledger.rest)

  @looks_twice(
    lead,
    Rise { counts: lead.judged(), shift: 0.0 },
    @likely_shift(lead, @survey.shifts),
  )
}

// Returns the part of a lead that passes a newer filter, if that's still a lead. The filter is
// tighter, unless a finding has been withdrawn.
fn Search.recount(edit self, lead: Part, filter: Filter) -> Lead? fails Stop {
  claim if succeeds and result is some(rest) {
    is_answered(@meter.answers, rest.part)
      and rest.part.filter == filter
      and rest.part.counts.fits_in(@ledger.rest)
  }

  if filter.is_empty() { return none }

  part = Part { filter, counts: @meter.count(filter) }
  exceeds_lead = not part.counts.fits_in(lead.counts) and filter.lies_in(lead.filter)
  if exceeds_lead or not part.counts.fits_in(@ledger.rest) {
    @set_aside(part, :inconsistent)
    return none
  }

  rest = try @with_baseline(part)
  if not @is_lead(rest) { return none }
  Lead { part: rest, promise: @score(rest) }
}

// A lead that's on its second look never looked guilty, so it isn't listed if that comes to
// nothing.
fn Search.follow(edit self, lead: Part, is_second_look: Bool) -> Outcome fails Stop {
  proved require @is_suspect(lead) and @knows_all_listed()
  claim if succeeds and result is :found(_) {
    @ledger.rest.during.errors < old @ledger.rest.during.errors
  } else {
    identical(@ledger, old @ledger)
  }

  claim if succeeds { result is not :recounted(_) }

  var suspect = lead, siblings = List<Part>()
  loop {
    decreases suspect.counts.during.requests

    // Narrowing keeps the slice clear of the findings, and nothing is credited until the end.
    invariant @is_suspect(suspect) and identical(@ledger, old @ledger)
    invariant Metrics.count.calls.size + @meter.left() == old @meter.left()
    invariant @meter.log == old @meter.log + sent() and keeps(@meter.answers, old @meter.answers)

    verdict = @judge_any(suspect, is_second_look) catch stop {
      @give_up_on(lead.counts)
      if is_second_look and stop is :out_of_budget { return :fell_short }

      @refuse(suspect, :unchecked)
      if stop is :source_failed { fail stop }

      // Another lead may be cheaper to check.
      @is_over_budget = true
      return :set_aside
    }

    refusal = match verdict {
      :narrower(parts) => {
        suspect = @narrowed(suspect, parts) else return :fell_short
        siblings.append(siblings_of(suspect, parts))
        continue
      }
      :shared => return :fell_short
      :refused(:traffic_shift) if is_second_look => return :fell_short
      :guilty(expected, contrast) => @credit(suspect, expected, contrast)
      :refused(reason) => reason
    }

    reason = refusal else return :found(siblings)
    if reason == :unchecked { @give_up_on(lead.counts) }
    @refuse(suspect, reason)
    return :set_aside
  }
}

fn Search.narrowed(self, suspect: Part, parts: [Part]) -> Part? {
  proved require @is_suspect(suspect) and @are_smaller(parts, suspect)
  claim if result is some(part) {
    @is_suspect(part) and part.counts.during.requests < suspect.counts.during.requests
  }

  parts[try most_promising(parts, suspect)]
}

fn most_promising(parts: [Part], whole: Part) -> Size? {
  proved require every part in parts { part.counts.fits_in(whole.counts) }
  claim if result is some(at) { at < parts.size }

  parts.find_max_by(part => promise(part.judged(), whole.without(part)))
}

// Nobody needs to check a slice that's too small for the list.
fn Search.refuse(edit self, suspect: Part, reason: Reason) {
  if reason != :unchecked or @may_hold_larger(suspect.counts) { @set_aside(suspect, reason) }
}

// The promising attributes are usually enough to narrow a slice or to show a shift, so the others
// are only paid for when it's about to be blamed.
fn Search.judge(edit self, suspect: Part, is_second_look: Bool) -> Verdict fails Stop {
  proved require @is_suspect(suspect) and @knows_all_listed()
  claim if succeeds and result is :guilty(_, contrast) {
    @ledger.is_contrast(@meter.answers, suspect, contrast)
  }

  claim if succeeds and result is :guilty(_, _) {
    is_split_by_all(@meter.answers, suspect.filter, @ledger.listed)
  }

  claim if succeeds and result is :narrower(parts) { @are_smaller(parts, suspect) }

  if @unranked.get(suspect.filter.slice) is some(earlier) { return :refused(earlier.reason) }

  look = @looks.get(suspect.filter)
  if look is some(closer) and not closer.evidence.shows_worsening() {
    return :refused(:traffic_shift)
  }

  if @examine(suspect, @survey.promising) is :decided(verdict) { return verdict }

  (by_parts, excusing) = match @examine(suspect, @survey.catalog.searched()) {
    :worse(expected, names) => (expected, copy names)
    :decided(verdict) => return verdict
  }

  spec examined = @meter.answers
  prove keeps(@meter.answers, old @meter.answers)
  shifts = @shifts_in(suspect)
  cells = if @skips_cells(suspect.judged()) {
    Cells { all: [Cell.of(suspect)] }
  } else {
    @cells_of(suspect, shifts)
  }

  by_cells = match @cross_examine(suspect, cells) {
    :worse(expected, _) => expected
    :decided(verdict) => return verdict
  }

  prove keeps(@meter.answers, examined)
  own = @own_rise(suspect, cells, shifts, excusing)
  prove keeps(@meter.answers, old @meter.answers)
  outside = @shifts_outside(shifts)
  likely_shift = @likely_shift(suspect, outside)
  looks_twice = @looks_twice(suspect, own, likely_shift)
  if not looks_twice and not is_second_look { return @fall_short(suspect, own, likely_shift) }

  last = @confirm(
    suspect,
    own,
    outside,
    if is_second_look { none } else { likely_shift },
  ) catch :out_of_budget {
    @give_up_on(suspect.counts)
    if looks_twice { :refused(:unchecked) } else { :shared }
  }

  proof splits_last(@meter.answers, examined)
  match last {
    :guilty(by_unsearched, contrast) => {
      by_look = look?.evidence.expected else 0.0
      :guilty(max(max(by_parts, by_cells), max(by_unsearched, by_look)), contrast)
    }
    :shared => @fall_short(suspect, own, likely_shift)
    :narrower(_) | :refused(_) => last
  }
}

// The last checks can be the most costly. An attribute that wasn't searched can rule a slice out or
// lower its credit, but doesn't narrow it.
fn Search.confirm(
  edit self,
  suspect: Part,
  searched: Rise,
  outside: Shifts,
  likely_shift: F64?,
) -> Verdict fails Stop {
  proved require suspect.counts.fits_in(@ledger.rest) and searched.counts == suspect.judged()
  claim if succeeds and result is :guilty(_, contrast) {
    @ledger.is_contrast(@meter.answers, suspect, contrast)
  }

  claim if succeeds and result is :guilty(_, _) {
    is_split_by_each(@meter.answers, suspect.filter, @survey.catalog.last_checks())
  }

  claim if succeeds and result is :narrower(parts) { @are_smaller(parts, suspect) }

  by_unsearched = match @examine(suspect, @survey.catalog.last_checks(), may_narrow: false) {
    :worse(expected, _) => expected
    :decided(verdict) => return verdict
  }

  spec examined = @meter.answers
  refined = @refine(searched, suspect, @survey.catalog.last_checks(), :suspect)
  @unsearched_shift = max(@unsearched_shift, refined.shift - searched.shift)
  own = @after_look(suspect.filter, refined, :suspect)
  contrast = @find_contrast(suspect, own, outside, likely_shift) else return :shared
  proof splits_last(@meter.answers, examined)
  :guilty(by_unsearched, contrast)
}

// A slice's rate also rises when a flaky part of it gets busier. So it's only called worse if it
// still is when it's compared part by part, whichever attribute it's split by.
fn Search.examine(
  edit self,
  suspect: Part,
  attributes: Attributes,
  may_narrow: Bool = true,
) -> Check fails Stop {
  proved require suspect.counts.fits_in(@ledger.rest)
  claim if succeeds and result is :worse(_, _) {
    is_split_by_each(@meter.answers, suspect.filter, attributes)
  }

  claim if succeeds and result is :decided(verdict) {
    verdict is :refused(_) or (verdict is :narrower(parts) and @are_smaller(parts, suspect))
  }

  require_budget(@meter, suspect.filter, attributes)

  var expected = 0.0, excusing = List<Text>(), hot_spots = List<Part>(), is_shift = false
  for attribute in attributes {
    // Without these, the proofs only just pass.
    invariant Metrics.count.calls.size + @meter.left() == old @meter.left()
    invariant @meter.log == old @meter.log + sent() and keeps(@meter.answers, old @meter.answers)

    if suspect.filter.slice.names(attribute.name) { continue }

    spec earlier = @meter.answers
    found = @divide(suspect, attribute)
    spec divided = @meter.answers
    if found.contradicts_whole { return :decided(:refused(:inconsistent)) }

    cells = Cells.of(found, suspect)
    evidence = @weigh_inside(suspect, cells)
    expected = max(expected, evidence.expected)
    if evidence.excused >= 1.0 { excusing.push(attribute.name) }
    if may_narrow {
      hot_spots.append(@hot_spots_in(suspect, cells.into_parts(), attribute))
    }

    proof splits_last(@meter.answers, earlier)
    proof splits_last(@meter.answers, divided)

    if evidence.shows_worsening() { continue }
    if not may_narrow or suspect.baseline is none {
      return :decided(@put_down_to_shift(suspect, hot_spots))
    }

    is_shift = true
  }

  if is_shift { return :decided(@put_down_to_shift(suspect, hot_spots)) }

  hot_spots = @vetted(hot_spots, suspect)
  if hot_spots.is_empty() { :worse(expected, excusing) } else { :decided(:narrower(hot_spots)) }
}

// Compares some traffic with its past, and records that unless it had to guess at any origins.
fn Search.weigh_inside(edit self, whole: Part, cells: Cells, effort: Effort = :quick) -> Evidence
    fails Stop {
  weigher =
    Weigher.new(@meter, @survey.catalog, @ledger.total, cells, shares.for_detail(@meter, effort))
  (evidence, is_rough) = weigher.weigh(edit @meter, whole, cells)
  if not is_rough { @record(whole.filter, cells, evidence) }
  evidence
}

fn Search.hot_spots_in(
  edit self,
  whole: Part,
  take parts: List<Part>,
  attribute: Attribute,
) -> List<Part> fails Stop {
  proved require whole.counts.fits_in(@ledger.rest) and @are_inside(parts, whole)
  claim if succeeds { @are_smaller(result, whole) }

  @with_baselines(whole, parts, attribute).filter(part => @is_hot_spot(part, whole))
}

// Says whether a slice's rise is concentrated in this part of it. A rise that the traffic outside
// the slice shares says nothing about where in the slice to look, so that's taken off first.
fn Search.is_hot_spot(self, part: Part, whole: Part) -> Bool {
  proved require part.counts.fits_in(whole.counts) and whole.counts.fits_in(@ledger.rest)
  claim if result { part.counts.during.requests < whole.counts.during.requests }

  others = whole.without(part)
  outside = rise(@ledger.rest.without(whole.counts))
  background = if 0.0 < outside < rise(whole.judged()) { outside } else { 0.0 }
  @is_lead(part)
    and stands_out(part.judged(), others)
    and rise(part.judged()) - background >= min_concentration * (rise(others) - background)
}

// Traffic can also move between combinations in a way that no one attribute shows. So this compares
// a slice cell by cell.
fn Search.cross_examine(edit self, suspect: Part, cells: Cells) -> Check fails Stop {
  claim if succeeds and result is :decided(verdict) { verdict is :refused(_) }

  for part in cells.inconsistent { @set_aside(part, :inconsistent) }
  if cells.contradicts_whole { return :decided(:refused(:inconsistent)) }

  evidence = @weigh_inside(suspect, cells)
  if not evidence.shows_worsening() { return :decided(:refused(:traffic_shift)) }
  :worse(evidence.expected, [])
}

// Splits some traffic by each searched attribute that it doesn't name. A suspect has been already,
// so that costs no queries.
fn Search.shifts_in(edit self, whole: Part) -> Shifts fails Stop {
  attributes = @survey.catalog.searched()
  require_budget(@meter, whole.filter, attributes)

  is_unweighed = not @comparisons.has(whole.filter)
  var shifts = Shifts()
  for attribute in attributes {
    // Without this, the budget's proof only just passes.
    invariant Metrics.count.calls.size + @meter.left() == old @meter.left()

    if whole.filter.slice.names(attribute.name) { continue }

    found = split(edit @meter, whole, attribute)
    shifts[attribute.name] = found.shift()

    // This may be all the comparison that it gets, so it's recorded if that's free.
    if is_unweighed {
      cells = Cells.of(found, whole)
      is_free = not cells.all.any(cell => needs_tracing(cell, whole))
      if is_free { _ = @weigh_inside(whole, cells) }
    }
  }

  shifts
}

// After a review there are fewer queries left. Known answers then have to be free, or a slice's
// second check would see less than its first did.
fn Search.cells_of(edit self, whole: Part, shifts: Shifts) -> Cells fails Stop {
  claim identical(self, Search { ..old self, meter: @meter })

  (attributes, room) = (@most_shifted_first(shifts), shares.for_detail(@meter))
  if @withdrawn.is_empty() {
    return split_into_cells(edit @meter, Cell.of(whole), attributes, room)
  }

  split_finely(edit @meter, Cell.of(whole), attributes, room)
}

fn Search.most_shifted_first(self, shifts: Shifts) -> Attributes {
  @survey.catalog.searched()
    .filter(each => shifts.has(each.name))
    .sorted_by(each => -shifts[each.name].abs())
}

fn Search.credit(edit self, suspect: Part, expected: F64, contrast: Contrast) -> Reason? {
  proved require @is_suspect(suspect)
  proved require is_split_by_all(@meter.answers, suspect.filter, @ledger.listed)
  proved require @ledger.is_contrast(@meter.answers, suspect, contrast)

  if not @has_own_baseline(suspect) { return :inconsistent }

  // Near the largest count, a float may round to more errors than any slice can have.
  errors = expected.round().to_int() else return :traffic_shift
  refusal = @ledger.credit(suspect, errors, contrast, proof_only(@meter.answers))
  if @ledger.findings.last() is some(latest) and latest.excess > @bar { @update_bar() }
  refusal
}

fn Search.divide(edit self, whole: Part, attribute: Attribute) -> Split fails Stop {
  claim if succeeds { is_split_by(@meter.answers, whole.filter, attribute) }
  claim if succeeds {
    result.whole == whole.counts and every part in result.parts { @is_inside(part, whole) }
  }

  found = split(edit @meter, whole, attribute)
  for part in found.inconsistent { @set_aside(part, :inconsistent) }
  found
}

fn Search.set_aside(edit self, part: Part, reason: Reason) {
  @unranked[part.filter.slice] = Unranked { filter: part.filter, counts: part.counts, reason }
}
