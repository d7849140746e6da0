// Follows the leads in order of their promise, and narrows each until it's credited or given up.

part of search

// What became of a lead. A finding comes with any siblings that were seen on the way to it.
type Outcome = found(List<Part>) | recounted(Lead) | faded | fell_short | put_off | set_aside

// What the budget couldn't cover, which decides how the search ends.
type Shortfall {
  // True if a lead was left because its split by the searched attributes cost too much.
  is_over_budget: Bool = false,

  // The most errors in a lead that was left because any of its checks cost too much.
  most_unchecked: Int? = none,
}

// Notes that the budget couldn't cover the checks of some traffic.
fn Shortfall.give_up_on(edit self, counts: Counts) {
  @most_unchecked = max(@most_unchecked else 0, counts.during.errors)
}

fn Search.follow_all(edit self, scanned: [Lead]) fails Stop {
  proved require are_answered(@meter.answers, scanned) and @knows_all_listed()

  var agenda = Agenda { ready: Heap.of(scanned + @review.withdrawn, is_more_promising) }
  while not @is_full() {
    decreases @ledger.rest.during.errors
    invariant Metrics.count.calls.size + @meter.left() == old @meter.left()

    lead = @next_cause(edit agenda) else {
      if @shortfall.is_over_budget { fail :out_of_budget }
      return
    }

    // The lead may hold a second cause, and others may stand out now that this one is gone.
    agenda.waiting.push(lead)
    agenda.wake()
  }

  @look_for_larger(edit agenda)
}

// Follows leads until one gives a finding, and returns that lead. It gives up when none that's left
// could change the list. If it `may_pause`, it also does so where the leads should be reordered.
fn Search.next_cause(edit self, edit agenda: Agenda, may_pause: Bool = false) -> Lead? fails Stop {
  proved require agenda.rests_on(@meter.answers) and @knows_all_listed()
  claim if succeeds { agenda.rests_on(@meter.answers) }
  claim if succeeds and result is some(lead) {
    is_answered(@meter.answers, lead.part)
      and @ledger.rest.during.errors < old @ledger.rest.during.errors
  }

  claim if succeeds and result is none { identical(@ledger, old @ledger) }

  var may_be_done = true
  loop {
    decreases (
      max_second_looks - agenda.second_looks,
      steps_left(@ledger.findings, agenda.ready.items()),
    )
    invariant agenda.rests_on(@meter.answers) and identical(@ledger, old @ledger)
    invariant Metrics.count.calls.size + @meter.left() == old @meter.left()

    if may_be_done and not agenda.any(counts => @may_hold_larger(counts)) { return none }
    if @starts_lower_tier(edit agenda) and may_pause { return none }

    (lead, effort) = try agenda.next(proof_only(@ledger.findings))
    may_be_done = @may_hold_larger(lead.part.counts)
    outcome = @try_lead(lead.part, effort, agenda.for_minor)
    prove agenda.rests_on(@meter.answers) and is_answered(@meter.answers, lead.part)
    match outcome {
      :found(siblings) => {
        if @is_full() { @follow_siblings(siblings, agenda.for_minor) }

        // Small causes mustn't use up the second looks that a larger one needs.
        if @is_full() and not @is_hurried() { agenda.second_looks = 0 }
        return lead
      }
      :recounted(rest) => agenda.ready.push(rest, is_more_promising)
      :fell_short if effort == :quick and @may_hold_larger(lead.part.counts) =>
        agenda.fell_short.push(lead, is_more_promising)
      :fell_short if effort == :quick => agenda.small_fell_short.push(lead, is_more_promising)
      :fell_short | :put_off => agenda.waiting.push(lead)
      :faded if @is_full() and @may_hold_larger(lead.part.counts) => agenda.faded.push(lead)
      :faded | :set_aside => {}
    }
  }
}

fn Search.try_lead(edit self, lead: Part, effort: Effort, for_minor: Allowance) -> Outcome
    fails Stop {
  proved require is_answered(@meter.answers, lead) and @knows_all_listed()
  claim if succeeds and result is :found(_) {
    @ledger.rest.during.errors < old @ledger.rest.during.errors
  } else {
    identical(@ledger, old @ledger)
  }

  claim if succeeds and result is :recounted(rest) {
    is_answered(@meter.answers, rest.part)
      and steps_for(@ledger.findings, rest.part) < steps_for(@ledger.findings, lead)
  }

  if @can_wait(lead, for_minor) { return :put_off }

  filter = @ledger.uncredited(lead.filter.slice)
  if filter != lead.filter {
    // It may only have looked bad because it overlaps a slice that has since been credited.
    if @recount(lead, filter) is some(rest) { :recounted(rest) } else { :faded }
  } else if not lead.counts.fits_in(@ledger.rest) {
    @set_aside(lead, :inconsistent)
    :set_aside
  } else if effort == :quick and not @is_distinct(lead) {
    if @may_be_masked(lead) { :fell_short } else { :put_off }
  } else {
    @follow(lead, effort)
  }
}

fn Search.is_lead(self, part: Part) -> Bool {
  part.judged().has_sample(@ledger.min_sample) and is_worse(part.judged())
}

// A lead is only worth following if it rose more than other traffic. A shift can inflate the rise
// in the rest, so it's also enough to stand out from another value of the same attribute.
fn Search.is_distinct(self, lead: Part) -> Bool {
  proved require lead.counts.fits_in(@ledger.rest)

  stands_out(lead.judged(), @ledger.rest.without(lead.counts))
    or @survey.calmest.any(
      (name, values) => lead.filter.slice.names(name)
        and values.first() is some(calm)
        and stands_out(lead.judged(), calm.counts)
    )
}

// Says whether a lead may only fail to stand out because of a larger shift in other traffic.
fn Search.may_be_masked(self, lead: Part) -> Bool {
  proved require lead.counts.fits_in(@ledger.rest)

  @looks_twice(
    lead,
    Rise { counts: lead.judged(), shift: 0.0 },
    @likely_shift(lead, @survey.shifts),
  )
}

// Returns the part of a lead that passes a newer filter, if that's still a lead. The filter is
// tighter, unless a finding has been withdrawn.
fn Search.recount(edit self, lead: Part, filter: Filter) -> Lead? fails Stop {
  claim if succeeds and result is some(rest) {
    is_answered(@meter.answers, rest.part)
      and rest.part.filter == filter
      and rest.part.counts.fits_in(@ledger.rest)
  }

  if filter.is_empty() { return none }

  part = Part { filter, counts: @meter.count(filter) }
  exceeds_lead = not part.counts.fits_in(lead.counts) and filter.lies_in(lead.filter)
  if exceeds_lead or not part.counts.fits_in(@ledger.rest) {
    @set_aside(part, :inconsistent)
    return none
  }

  rest = try @with_baseline(part)
  if not @is_lead(rest) { return none }
  Lead { part: rest, promise: @score(rest) }
}

// A lead that's on its second look never looked guilty, so it isn't listed if that comes to
// nothing.
fn Search.follow(edit self, lead: Part, effort: Effort) -> Outcome fails Stop {
  proved require @is_suspect(lead) and @knows_all_listed()
  claim if succeeds and result is :found(_) {
    @ledger.rest.during.errors < old @ledger.rest.during.errors
  } else {
    identical(@ledger, old @ledger)
  }

  claim if succeeds { result is not :recounted(_) }

  var suspect = lead, siblings = List<Part>()
  loop {
    decreases suspect.counts.during.requests

    // Narrowing keeps the slice clear of the findings, and nothing is credited until the end.
    invariant @is_suspect(suspect) and identical(@ledger, old @ledger)
    invariant Metrics.count.calls.size + @meter.left() == old @meter.left()
    invariant @meter.log == old @meter.log + sent() and keeps(@meter.answers, old @meter.answers)

    verdict = @judge(suspect, effort) catch stop {
      @shortfall.give_up_on(lead.counts)
      if effort == :thorough and stop is :out_of_budget { return :fell_short }

      @refuse(suspect, :unchecked)
      if stop is :source_failed { fail stop }

      // Another lead may be cheaper to check.
      @shortfall.is_over_budget = true
      return :set_aside
    }

    refusal = match verdict {
      :narrower(parts) => {
        suspect = @narrowed(suspect, parts) else return :fell_short
        siblings.append(siblings_of(suspect, parts))
        continue
      }
      :shared => return :fell_short
      :refused(:traffic_shift) if effort == :thorough => return :fell_short
      :guilty(expected, contrast) => @credit(suspect, expected, contrast)
      :refused(reason) => reason
    }

    reason = refusal else return :found(siblings)
    if reason == :unchecked { @shortfall.give_up_on(lead.counts) }
    @refuse(suspect, reason)
    return :set_aside
  }
}

fn Search.narrowed(self, suspect: Part, parts: [Part]) -> Part? {
  proved require @is_suspect(suspect) and @are_smaller(parts, suspect)
  claim if result is some(part) {
    @is_suspect(part) and part.counts.during.requests < suspect.counts.during.requests
  }

  parts[try most_promising(parts, suspect)]
}

fn most_promising(parts: [Part], whole: Part) -> Size? {
  proved require every part in parts { part.counts.fits_in(whole.counts) }
  claim if result is some(at) { at < parts.size }

  parts.find_max_by(part => promise(part.judged(), whole.without(part)))
}

// Nobody needs to check a slice that's too small for the list.
fn Search.refuse(edit self, suspect: Part, reason: Reason) {
  if reason != :unchecked or @may_hold_larger(suspect.counts) { @set_aside(suspect, reason) }
}

fn Search.credit(edit self, suspect: Part, expected: F64, contrast: Contrast) -> Reason? {
  proved require @is_suspect(suspect)
  proved require is_split_by_all(@meter.answers, suspect.filter, @ledger.listed)
  proved require @ledger.is_contrast(@meter.answers, suspect, contrast)

  if not @has_own_baseline(suspect) { return :inconsistent }

  // Near the largest count, a float may round to more errors than any slice can have.
  errors = expected.round().to_int() else return :traffic_shift
  refusal = @ledger.credit(suspect, errors, contrast, proof_only(@meter.answers))
  if @ledger.findings.last() is some(latest) and latest.excess > @bar { @update_bar() }
  refusal
}
