// Decides whether a slice rose twice as much as some other traffic. If it didn't, its rise is one
// that all traffic shares, near enough, and isn't its fault.

part of search

// Measuring other traffic may go through every value of an attribute. Known answers are free, so
// the budget doesn't stop very many leads from each doing that in vain, and this does.
const max_false_alarms = 50

// What the earlier comparisons suggest about the next.
type Hints {
  // The most that an unsearched attribute has been seen to add to a slice's rise.
  unsearched_shift: F64 = 0.0,

  // How many slices looked twice as bad as other traffic, until that was measured.
  false_alarms: Int = 0,
}

// Traffic that a slice may be compared with. The outside has no `value`, and its filter is only
// built when it's needed, since that lists every finding.
type Other { value: Filter?, counts: Counts }

// What's guessed about the traffic outside a slice before it's measured. A quick check goes by the
// guess, and a thorough one measures even the traffic that looks hopeless.
type Outlook { shifts: Shifts, likely_shift: F64, effort: Effort }

// Returns the rise that some other traffic is guessed to have.
fn Outlook.guess(self, other: Other) -> Rise { Rise { counts: other.counts, shift: @likely_shift } }

spec fn Search.are_others(self, others: [Other], suspect: Part) -> Bool {
  every other in others {
    @ledger.is_other_traffic(@meter.answers, suspect, other.value, other.counts)
  }
}

// Returns the traffic that a slice may be compared with. The first is all that's outside it and in
// no finding, and the others are values of the attributes that it names.
fn Search.other_traffic(self, suspect: Part) -> List<Other> {
  proved require suspect.counts.fits_in(@ledger.rest)
  claim @are_others(result, suspect)

  var others: List<Other> = [Other { value: none, counts: @ledger.rest.without(suspect.counts) }]
  for name, values in @survey.calmest {
    invariant every other in others {
      not other.counts.has_sample(1)
        or @ledger.is_other_traffic(@meter.answers, suspect, other.value, other.counts)
    }

    if not suspect.filter.slice.names(name) { continue }
    apart = values.filter(value => value.filter.slice.is_apart_from(suspect.filter.slice))
    others.append(apart.map(value => Other { value: value.filter, counts: value.counts }))
  }

  others.filter(other => other.counts.has_sample(1))
}

// Guesses the shifts outside a slice from those inside it, which costs no queries.
fn Search.shifts_outside(self, inside: Shifts) -> Shifts {
  Map.of_pairs(@survey.shifts.map((name, overall) => (name, overall - (inside.get(name) else 0.0))))
}

// Returns how much of the rise in other traffic may well turn out to be a shift.
fn Search.likely_shift(self, suspect: Part, outside: Shifts) -> F64 {
  proved require suspect.counts.fits_in(@ledger.rest)

  requests = @ledger.rest.without(suspect.counts).during.requests
  if requests == 0 { return @hints.unsearched_shift }

  outside.values().sum(errors => max(errors, 0.0)) / F64(requests) + @hints.unsearched_shift
}

// Says whether it's worth paying to compare a slice.
fn Search.looks_twice(self, suspect: Part, own: Rise, likely_shift: F64) -> Bool {
  proved require suspect.counts.fits_in(@ledger.rest)

  @other_traffic(suspect)
    .any(other => own.is_twice(Rise { counts: other.counts, shift: likely_shift }))
}

// Returns some other traffic that the slice rose twice as much as.
//
// A shift can hide the rise in other traffic as well as inflate it, so that's measured before it
// counts.
fn Search.find_contrast(edit self, suspect: Part, own: Rise, outlook: Outlook) -> Contrast?
    fails Stop {
  proved require suspect.counts.fits_in(@ledger.rest) and own.counts == suspect.judged()
  claim if succeeds and result is some(contrast) {
    @ledger.is_contrast(@meter.answers, suspect, contrast)
  }

  var others = @other_traffic(suspect)
  if others.first_where(other => own.is_twice(Rise.at_most(other.counts))) is some(calm) {
    return Contrast { own, other: Rise.at_most(calm.counts), other_value: calm.value }
  }

  // A slice that won't be reported only has to be got out of the way, so a guess will do.
  is_quick = outlook.effort == :quick
  if is_quick and @is_minor(suspect.judged()) and @is_hurried() {
    calm = try others.first_where(other => own.is_twice(outlook.guess(other)))
    return Contrast { own, other: outlook.guess(calm), other_value: calm.value }
  }

  if is_quick and @hints.false_alarms >= max_false_alarms { return none }

  // The outside is otherwise the cheapest, but now the budget may only cover one of them.
  if @survey.catalog.has_last_checks() { others.sort_by(other => rise(other.counts)) }

  for other in others {
    invariant @are_others(others, suspect)

    // Without these, the proofs only just pass.
    invariant Metrics.count.calls.size + @meter.left() == old @meter.left()
    invariant @meter.log == old @meter.log + sent()

    // A rise can't be measured from a past that's mostly chance.
    if lacks_past(other.counts, @ledger.total) { continue }
    if is_quick and not own.is_twice(outlook.guess(other)) { continue }

    filter = other.value else outside_of(suspect.filter.slice, @ledger.findings)
    measured = @measure(Part { filter, counts: other.counts }, outlook.shifts)
    if own.is_twice(measured) {
      return Contrast { own, other: measured, other_value: other.value }
    }
  }

  if @hints.false_alarms < max_false_alarms { @hints.false_alarms += 1 }
  none
}

fn Search.measure(edit self, other: Part, outside: Shifts) -> Rise fails Stop {
  claim if succeeds { result.counts == other.judged() }

  require_budget(@meter, other.filter, @survey.catalog.last_checks())
  shifts = if other.filter.slice == Slice.everything() { outside } else { @shifts_in(other) }
  cells = @cells_of(other, shifts)
  searched = @rise_of(other, cells, shifts, :other)
  @after_look(other.filter, @refine(searched, other, @survey.catalog.last_checks(), :other), :other)
}

// Errors that only moved into a slice are no part of its rise, even if the cells don't show them.
fn Search.own_rise(edit self, suspect: Part, cells: Cells, shifts: Shifts, excusing: [Text]) -> Rise
    fails Stop {
  claim if succeeds { result.counts == suspect.judged() }

  by_cells = @rise_of(suspect, cells, shifts, :suspect)
  lacking = @survey.catalog.searched()
    .filter(each => excusing.has(each.name) and not cells.attributes.has(each.name))
  @refine(by_cells, suspect, lacking, :suspect)
}

// Leaves out the shift that the cells show, or a larger one along an attribute that they lack.
fn Search.rise_of(edit self, whole: Part, cells: Cells, shifts: Shifts, role: Role) -> Rise
    fails Stop {
  claim if succeeds { result.counts == whole.judged() }

  by_cells = Rise.beyond(whole.judged(), @weigh_inside(whole, cells), role)

  // A shift that's smaller than the chance in the errors isn't worth a split.
  least = max(by_cells.shifted_errors().abs(), F64(whole.counts.during.errors).sqrt())
  larger = @most_shifted_first(shifts)
    .filter(each => not cells.attributes.has(each.name) and shifts[each.name].abs() > least)
  @refine(by_cells, whole, copy larger.first_items(1), role)
}

// Returns `known`, unless one of the attributes shows a larger shift.
fn Search.refine(edit self, known: Rise, whole: Part, attributes: Attributes, role: Role) -> Rise
    fails Stop {
  claim if succeeds and known.counts == whole.judged() { result.counts == whole.judged() }

  require_budget(@meter, whole.filter, attributes)

  var best = known
  for attribute in attributes {
    invariant Metrics.count.calls.size + @meter.left() == old @meter.left()

    if whole.filter.slice.names(attribute.name) { continue }

    found = split(edit @meter, whole, attribute)
    next = Rise.beyond(whole.judged(), @weigh_inside(whole, Cells.of(found, whole)), role)
    if next.shift.abs() > best.shift.abs() { best = next }
  }

  best
}

// A slice that falls short may still hold a combination that doesn't. It has been split already, so
// looking costs no queries, unless that's on a new value.
fn Search.fall_short(edit self, suspect: Part, own: Rise, likely_shift: F64) -> Verdict fails Stop {
  proved require suspect.counts.fits_in(@ledger.rest)
  claim if succeeds { result is :narrower(parts) and @are_smaller(parts, suspect) }

  var parts = List<Part>()
  for attribute in @survey.catalog.searched() {
    invariant Metrics.count.calls.size + @meter.left() == old @meter.left()
    invariant @meter.log == old @meter.log + sent() and keeps(@meter.answers, old @meter.answers)
    invariant @are_smaller(parts, suspect)

    if suspect.filter.slice.names(attribute.name) { continue }

    found = split(edit @meter, suspect, attribute)
    for part in @with_baselines(suspect, take found.parts, attribute) {
      if @is_lead(part)
          and stands_out(part.judged(), suspect.without(part))
          and @looks_twice(part, Rise { ..own, counts: part.judged() }, likely_shift) {
        parts.push(part)
      }
    }
  }

  :narrower(@vetted(parts, suspect))
}
