// Counts a new slice and the old values beside it in the same combinations, since a new value may
// only be running where something else broke.

part of search

// How a slice did beside the old values. It's complete if no finer counts are needed, and coarse if
// there were too many combinations to try them all. It's lumped if no attribute could be afforded,
// so that the old traffic needn't have been beside it at all.
type Trial {
  standing: Standing,
  is_complete: Bool = true,
  is_coarse: Bool = false,
  is_lumped: Bool = false,
}

// A slice and the old values of one attribute. In `both`, those take the place of its baseline, so
// that they're split along with it.
type Sides { own: Part, both: Part, condition: Condition, rollout: Frozen<Rollout> }

// A combination in which both sides have requests, and their traffic if that can be asked about.
type Meeting { pair: Pair, parts: (Part, Part)? = none }

// A thorough trial is only made if the queries that are left cover every combination.
fn Search.standing_of(edit self, own: Part, effort: Effort = :quick) -> Standing fails Stop {
  known = @trials.get(own.filter)
  if known is some(trial) and (trial.is_complete or effort == :quick) { return trial.standing }

  attributes = @worth_combining(own)
  affordable = if effort == :thorough { @effort_for(own, attributes) } else { effort }
  if known is some(trial) and affordable == :quick { return trial.standing }

  @try_beside(own, attributes, shares.for_detail(@meter, affordable))
}

// Goes on with a coarse trial, as far as the known answers and `room` more queries allow.
fn Search.try_finer(edit self, own: Part, room: Int) -> Standing fails Stop {
  if @trials.get(own.filter) is some(trial) and not trial.is_coarse { return trial.standing }

  @try_beside(own, @worth_combining(own), room)
}

// A slice has to do worse than the old values for each new value that it names.
fn Search.try_beside(edit self, own: Part, attributes: Attributes, room: Int) -> Standing
    fails Stop {
  var trial = Trial { standing: :worse }
  for condition in @survey.new_in(own.filter.slice) {
    next = @compare_sides(@sides_of(own, condition), attributes, room)
    trial = Trial {
      ..next,
      is_complete: trial.is_complete and next.is_complete,
      is_coarse: trial.is_coarse or next.is_coarse,
    }

    if trial.standing != :worse { break }
  }

  @trials[own.filter] = trial
  trial.standing
}

// If there's just one new value, the old ones are what it leaves of the traffic on any value. That
// has to be counted anyway, so they cost no more queries.
fn Search.sides_of(edit self, own: Part, condition: Condition) -> Sides fails Stop {
  proved require @survey.rollouts.has(condition.attribute)

  rollout = copy @survey.rollouts[condition.attribute]
  on_any = own.filter.on_any([condition])
  filter = if rollout.is_crowded() { on_any.excluding(rollout.newer) } else { on_any }
  baseline = Frozen.of(Baseline { filter, counts: @meter.count(filter) })
  Sides { own, both: Part { ..own, baseline }, condition, rollout }
}

// Returns the old values' counts beside a part, or none if they're impossible.
fn Sides.older(self, own: Counts, baseline: Counts?) -> Counts? {
  counts = try baseline
  if @rollout.is_crowded() {
    return if counts.is_valid() { counts } else { none }
  }

  if own.fits_in(counts) { counts.without(own) } else { none }
}

fn Search.compare_sides(edit self, sides: Sides, attributes: Attributes, room: Int) -> Trial
    fails Stop {
  refuted = Trial { standing: :inconsistent }
  older = sides.older(sides.own.counts, sides.both.baseline?.counts) else return refuted
  if older.during.requests < @ledger.min_sample { return Trial { standing: :undecided } }

  is_coarse = not can_combine(attributes, room / sides.both.queries_each())
  ordered = if is_coarse { @most_telling_first(sides, attributes) } else { copy attributes }
  cells = split_finely(edit @meter, Cell.of(sides.both), ordered, room)
  (found, is_rough) = @meetings_in(sides, cells, room) else return refuted
  var meetings = found

  crowd = crowd_in((sides.own.baseline?.counts else older), sides.own.counts, older)
  for edit meeting in meetings { meeting.pair.crowd = crowd }

  by_cells = weigh(cells.all.map(cell => cell.judged()), sides.both.judged())
  trial = @settle(sides, meetings, by_cells, room)
  covered = @covered_by(cells)
  is_covered = not is_rough and attributes.all(attribute => covered.has(attribute.name))
  is_lumped = cells.attributes.is_empty() and not attributes.is_empty()
  Trial { ..trial, is_complete: trial.is_complete and is_covered, is_coarse, is_lumped }
}

// Puts first the attributes along which the new value looks least guilty, since the combinations
// may not reach the others. One that costs too much to try comes last.
fn Search.most_telling_first(edit self, sides: Sides, attributes: Attributes) -> Attributes
    fails Stop {
  whole = [Cell.of(sides.both)]
  var ranked = List<(F64, Frozen<Attribute>)>()
  for attribute in attributes {
    invariant Metrics.count.calls.size + @meter.left() == old @meter.left()

    var margin = F64.infinity()
    if can_afford(@meter, whole, attribute, shares.for_ordering(@meter)) {
      cells = Cells.of(split(edit @meter, sides.both, attribute), sides.both)
      (meetings, _) = @meetings_in(sides, cells, 0) else (List<Meeting>(), false)
      margin = Balance.of(meetings.map(each => each.pair), :by_value).margin(@ledger.min_sample)
    }

    ranked.push((margin, attribute))
  }

  ranked.sorted_by(each => each.0).map(each => each.1)
}

// Returns the cells in which both sides have requests, or none if their counts don't agree. It also
// says whether a past had to be guessed, because `room` didn't cover finding it.
fn Search.meetings_in(edit self, sides: Sides, cells: Cells, room: Int) -> (List<Meeting>, Bool)?
    fails Stop {
  if cells.contradicts_whole { return none }

  whole = (try sides.own.baseline).as_part()
  weigher = Weigher.new(@meter, @survey.catalog, @ledger.total, cells, room)
  var meetings = List<Meeting>(), is_rough = false
  for cell in cells.all {
    invariant Metrics.count.calls.size + @meter.left() == old @meter.left()

    own = cell.counts()
    if own.during.requests == 0 { continue }

    older = try sides.older(own, cell.baseline())
    if older.during.requests == 0 { continue }

    if not lacks_past(older, whole.counts) {
      meetings.push(Meeting { pair: Pair.of(own, older, older), parts: parts_in(cell, older) })
      continue
    }

    (traced, was_rough) = weigher.trace(edit @meter, cell.in_baseline(older), whole)
    if was_rough { is_rough = true }
    past = traced.likeliest_origin() else whole.counts
    meetings.push(Meeting { pair: Pair.of(own, older, past) })
  }

  (meetings, is_rough)
}

// Returns each side's traffic in a cell, if that has a filter. The old side's filter may pass the
// new value too, so it's only good for a split by the old values.
fn parts_in(cell: Cell, older: Counts) -> (Part, Part)? {
  own = try cell.part()
  (own, Part { filter: (try own.baseline).filter, counts: older })
}

// Returns the requests that are on neither side, and so on other new values.
fn crowd_in(on_any: Counts, own: Counts, older: Counts) -> F64 {
  max(F64(on_any.during.requests) - F64(own.during.requests) - F64(older.during.requests), 0.0)
}

// The old values are only counted one by one if a shift between them could matter.
fn Search.settle(
  edit self,
  sides: Sides,
  meetings: [Meeting],
  by_cells: Evidence,
  room: Int,
) -> Trial fails Stop {
  var pairs = meetings.map(each => each.pair)
  match Balance.of(pairs, :at_worst).gap(@ledger.min_sample) {
    :twice => return Trial { standing: :worse }
    :too_few => return Trial { standing: :undecided }
    :twice_unless_inherited | :not_twice => {}
  }

  rollout = sides.rollout
  olders = meetings.filter_map(each => each.parts?.1).map(part => Cell.of(part))

  // Beside other new values, each meeting takes one more query to count those.
  for_crowds = if rollout.is_crowded() { olders.size } else { 0 }
  for_values = min(room, @meter.left() - for_crowds)
  var is_complete = not rollout.is_mixed
  if rollout.is_mixed and can_afford(@meter, olders, rollout.older, for_values) {
    is_complete = true
    for at, meeting in meetings {
      invariant Metrics.count.calls.size + @meter.left() == old @meter.left()

      (own, older) = meeting.parts else continue
      found = split(edit @meter, older, rollout.older)
      if found.contradicts_whole { return Trial { standing: :inconsistent } }
      if not found.inconsistent.is_empty() { is_complete = false }

      pairs[at].values = found.parts.map(part => part.counts) + [found.remainder.counts]
      if rollout.is_crowded() {
        on_any = @meter.count(own.filter.on_any([sides.condition]))
        pairs[at].crowd = crowd_in(on_any, own.counts, older.counts)
      }
    }
  }

  balance = Balance.of(pairs, :by_value)
  standing = balance.standing(@ledger.min_sample, sides.own.judged(), by_cells)
  Trial { standing, is_complete }
}
