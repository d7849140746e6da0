// Compares a slice with its own past, part by part, and finds the parts where its rise is
// concentrated.

part of search

// A slice is narrowed to one part if the rate there rose this many times more than in the rest of
// it. A lower number would break a broad cause into many small findings.
const min_concentration = 4.0

// The errors that a slice was expected to have, and the attributes along which some were excused.
type Worsening { expected: F64, excusing: List<Text> }

// A slice's rate also rises when a flaky part of it gets busier. So it's only called worse if it
// still is when it's compared part by part, whichever attribute it's split by.
fn Search.examine(
  edit self,
  suspect: Part,
  attributes: Attributes,
  may_narrow: Bool = true,
) -> Check<Worsening> fails Stop {
  proved require suspect.counts.fits_in(@ledger.rest)
  claim if succeeds and result is :worse(_) {
    is_split_by_each(@meter.answers, suspect.filter, attributes)
  }

  claim if succeeds and result is :decided(verdict) { @is_early_verdict(verdict, suspect) }

  require_budget(@meter, suspect.filter, attributes)

  var expected = 0.0, excusing = List<Text>(), hot_spots = List<Part>(), is_shift = false
  for attribute in attributes {
    // Without these, the proofs only just pass.
    invariant Metrics.count.calls.size + @meter.left() == old @meter.left()
    invariant @meter.log == old @meter.log + sent() and keeps(@meter.answers, old @meter.answers)

    if suspect.filter.slice.names(attribute.name) { continue }

    spec earlier = @meter.answers
    found = @divide(suspect, attribute)
    spec divided = @meter.answers
    if found.contradicts_whole { return :decided(:refused(:inconsistent)) }

    cells = Cells.of(found, suspect)
    evidence = @weigh_inside(suspect, cells)
    expected = max(expected, evidence.expected)
    if evidence.excused >= 1.0 { excusing.push(attribute.name) }
    if may_narrow {
      hot_spots.append(@hot_spots_in(suspect, cells.into_parts(), attribute))
    }

    proof splits_last(@meter.answers, earlier)
    proof splits_last(@meter.answers, divided)

    if evidence.shows_worsening() { continue }
    if not may_narrow or suspect.baseline is none {
      return :decided(@put_down_to_shift(suspect, hot_spots))
    }

    is_shift = true
  }

  if is_shift { return :decided(@put_down_to_shift(suspect, hot_spots)) }

  hot_spots = @vetted(hot_spots, suspect)
  if hot_spots.is_empty() {
    :worse(Worsening { expected, excusing })
  } else {
    :decided(:narrower(hot_spots))
  }
}

// A slice that's no worse part by part may still hold a new one that is, since that has its own
// baseline. A canary's few requests can hide it, and so can the limit on a wider baseline.
fn Search.put_down_to_shift(edit self, suspect: Part, hot_spots: [Part]) -> Verdict fails Stop {
  proved require @are_smaller(hot_spots, suspect)
  claim if succeeds { @is_early_verdict(result, suspect) }

  parts = @vetted(hot_spots.filter(part => part.baseline is not none), suspect)
  if parts.is_empty() { :refused(:traffic_shift) } else { :narrower(parts) }
}

// Compares some traffic with its past, and records that unless it had to guess at any origins.
fn Search.weigh_inside(edit self, whole: Part, cells: Cells, effort: Effort = :quick) -> Evidence
    fails Stop {
  weigher =
    Weigher.new(@meter, @survey.catalog, @ledger.total, cells, shares.for_detail(@meter, effort))
  (evidence, is_rough) = weigher.weigh(edit @meter, whole, cells)
  if not is_rough { @record(whole.filter, cells, evidence) }
  evidence
}

fn Search.hot_spots_in(
  edit self,
  whole: Part,
  take parts: List<Part>,
  attribute: Attribute,
) -> List<Part> fails Stop {
  proved require whole.counts.fits_in(@ledger.rest) and @are_inside(parts, whole)
  claim if succeeds { @are_smaller(result, whole) }

  @with_baselines(whole, parts, attribute).filter(part => @is_hot_spot(part, whole))
}

// Says whether a slice's rise is concentrated in this part of it. A rise that the traffic outside
// the slice shares says nothing about where in the slice to look, so that's taken off first.
fn Search.is_hot_spot(self, part: Part, whole: Part) -> Bool {
  proved require part.counts.fits_in(whole.counts) and whole.counts.fits_in(@ledger.rest)
  claim if result { part.counts.during.requests < whole.counts.during.requests }

  others = whole.without(part)
  outside = rise(@ledger.rest.without(whole.counts))
  background = if 0.0 < outside < rise(whole.judged()) { outside } else { 0.0 }
  @is_lead(part)
    and stands_out(part.judged(), others)
    and rise(part.judged()) - background >= min_concentration * (rise(others) - background)
}

// Traffic can also move between combinations in a way that no one attribute shows. So this compares
// a slice cell by cell.
fn Search.cross_examine(edit self, suspect: Part, cells: Cells) -> Check<F64> fails Stop {
  claim if succeeds and result is :decided(verdict) { verdict is :refused(_) }

  for part in cells.inconsistent { @set_aside(part, :inconsistent) }
  if cells.contradicts_whole { return :decided(:refused(:inconsistent)) }

  evidence = @weigh_inside(suspect, cells)
  if not evidence.shows_worsening() { return :decided(:refused(:traffic_shift)) }
  :worse(evidence.expected)
}

// Splits some traffic by each searched attribute that it doesn't name. A suspect has been already,
// so that costs no queries.
fn Search.shifts_in(edit self, whole: Part) -> Shifts fails Stop {
  attributes = @survey.catalog.searched()
  require_budget(@meter, whole.filter, attributes)

  is_unweighed = not @comparisons.has(whole.filter)
  var shifts = Shifts()
  for attribute in attributes {
    // Without this, the budget's proof only just passes.
    invariant Metrics.count.calls.size + @meter.left() == old @meter.left()

    if whole.filter.slice.names(attribute.name) { continue }

    found = split(edit @meter, whole, attribute)
    shifts[attribute.name] = found.shift()

    // This may be all the comparison that it gets, so it's recorded if that's free.
    if is_unweighed {
      cells = Cells.of(found, whole)
      is_free = not cells.all.any(cell => needs_tracing(cell, whole))
      if is_free { _ = @weigh_inside(whole, cells) }
    }
  }

  shifts
}

// After a review there are fewer queries left. Known answers then have to be free, or a slice's
// second check would see less than its first did.
fn Search.cells_of(edit self, whole: Part, shifts: Shifts) -> Cells fails Stop {
  claim identical(self, Search { ..old self, meter: @meter })

  (attributes, room) = (@most_shifted_first(shifts), shares.for_detail(@meter))
  if @review.withdrawn.is_empty() {
    return split_into_cells(edit @meter, Cell.of(whole), attributes, room)
  }

  split_finely(edit @meter, Cell.of(whole), attributes, room)
}

fn Search.most_shifted_first(self, shifts: Shifts) -> Attributes {
  @survey.catalog.searched()
    .filter(each => shifts.has(each.name))
    .sorted_by(each => -shifts[each.name].abs())
}
