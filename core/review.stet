// Looks at the findings again once the leads have run out, when all the answers are in.

part of search

type Review {
  // The findings that were taken back, which are leads again.
  withdrawn: List<Lead> = [],

  // The traffic that has been split into finer cells.
  looks: Map<Filter, Look> = Map(),
}

// What some traffic shows in the finest cells that the budget covered. It's complete if those are
// the combinations of all the attributes.
type Look { evidence: Evidence, is_complete: Bool }

// The order in which the queries that are left get spent: on the findings whose combinations can
// all be counted, on the other findings, and on the traffic that they were compared with.
type Turn = affordable | costly | other_traffic

// Withdraws the listed findings whose counts are contradicted, and returns true if there were none.
// The causes that take their places are reviewed too.
fn Search.withdraw_refuted(edit self) -> Bool {
  claim @is_consistent()

  found = @ledger.findings.size
  while @first_refuted() is some(at) {
    decreases @ledger.findings.size

    @withdraw_from(at)
  }

  @ledger.findings.size == found
}

// Sets aside the listed findings whose counts are contradicted, and returns the position in the
// ledger of the first finding that's been set aside.
fn Search.first_refuted(edit self) -> Size? {
  claim if result is some(at) { at < @ledger.findings.size } else { @is_consistent() }

  shortlist = @shortlist()
  if shortlist.is_empty() { return none }

  baselines = shortlist.filter_map(finding => @part_of(finding).baseline)
  near = @meter.near(shortlist.map(finding => finding.filter) + baselines.map(each => each.filter))
  var seen = Overcounts()
  for at, part in shortlist.map(finding => @part_of(finding)) {
    invariant every finding in shortlist[..at] {
      agrees_with(@meter.log, finding.filter, finding.counts) or @unranked.has(finding.filter.slice)
    }

    if @is_contradicted(part, near, edit seen)
        or (part.baseline is some(wider) and @is_contradicted(wider.as_part(), near, edit seen)) {
      @set_aside(part, :inconsistent)
    }
  }

  @ledger.findings.find_where(finding => @unranked.has(finding.filter.slice))
}

fn Search.is_contradicted(self, part: Part, near: Answers, edit seen: Overcounts) -> Bool {
  proved require @meter.has_all_near(near, part.filter)

  @meter.contradicts(near, part.filter, part.counts)
    or @survey.catalog.any(
      attribute => is_overcounted(@meter, near, part.filter, attribute, edit seen)
    )
}

fn Search.part_of(self, finding: Finding) -> Part {
  claim result.filter == finding.filter and result.counts == finding.counts

  part = Part { filter: finding.filter, counts: finding.counts }
  if not finding.is_new { return part }

  filter = finding.filter.on_any(@survey.new_in(finding.filter.slice))
  Part {
    ..part,
    baseline: @meter.answers.get(filter).map(counts => Frozen.of(Baseline { filter, counts })),
  }
}

// A slice's first check had to leave queries for the other leads. Now they can go on finer cells.
// Returns true if no finding had to be withdrawn.
fn Search.look_closer(edit self) -> Bool fails Stop {
  places = @places()
  for turn in Turn.all {
    for nth, at in places {
      // Without these, the proofs only just pass.
      invariant Metrics.count.calls.size + @meter.left() == old @meter.left()
      invariant @meter.log == old @meter.log + sent() and keeps(@meter.answers, old @meter.answers)

      (finding, contrast) = (@ledger.findings[at], @ledger.contrasts[at])
      spare = shares.for_rough_looks(@meter)
      match turn {
        :affordable => @look_at(@part_of(finding), 0)
        :costly => {
          waiting =
            places[nth + 1..].count(later => not @review.looks.has(@ledger.findings[later].filter))
          @look_roughly_at(@part_of(finding), spare / (waiting + 1))
        }
        :other_traffic if @beats_any_shift(finding, contrast) => {}
        :other_traffic =>
          @look_at(Part { filter: @other_filter(at), counts: contrast.other.counts }, spare)
      }

      if not @holds_up(at) {
        @withdraw_from(at)
        return false
      }
    }
  }

  @try_unnamed()
  true
}

// A new slice's room also has to cover the old values beside it.
fn Search.look_roughly_at(edit self, whole: Part, room: Int) fails Stop {
  if room <= 0 or @trials.get(whole.filter)?.is_coarse != true { return @look_at(whole, room) }

  _ = @try_finer(whole, shares.for_each_comparison(room)) catch :out_of_budget {}
  @look_at(whole, shares.for_each_comparison(room))
}

// A check can be thorough if the queries that are left cover every combination.
fn Search.effort_for(self, whole: Part, attributes: Attributes) -> Effort {
  if can_combine(attributes, @meter.left() / whole.queries_each()) { :thorough } else { :quick }
}

// Counts every combination if the queries that are left cover them, and otherwise spends at most
// `rough_room`. This only fails if the service does.
fn Search.look_at(edit self, whole: Part, rough_room: Int) fails Stop {
  if @review.looks.has(whole.filter) { return }

  attributes = @worth_combining(whole)
  effort = @effort_for(whole, attributes)
  room = if effort == :thorough { @meter.left() } else { rough_room }
  if room <= 0 { return }

  // Retries may use up the queries that this was counting on.
  first = Cell.of(whole, @only_unlisted(whole, attributes))
  cells = split_finely(edit @meter, first, attributes, room) catch :out_of_budget { return }
  for part in cells.inconsistent { @set_aside(part, :inconsistent) }
  if cells.contradicts_whole and whole.filter.slice != Slice.everything() {
    @set_aside(whole, :inconsistent)
  }

  evidence = @weigh_inside(whole, cells, effort) catch :out_of_budget { return }

  is_complete = cells.attributes.size == attributes.size and cells.cut_short_by.is_empty()
  @review.looks[whole.filter] = Look { evidence, is_complete }
  if effort == :thorough and @trials.get(whole.filter)?.is_complete == false {
    _ = @try_beside(whole, attributes, @meter.left()) catch :out_of_budget {}
  }
}

// Returns the attributes that `whole` doesn't name, without the values that it's known not to have.
// The most shifted come first, unless they have too many values to be combined with another.
fn Search.worth_combining(self, whole: Part) -> Attributes {
  var ranked = @survey.catalog.filter_map(attribute => @rank_for_combining(whole, attribute))
  ranked.sort_by(each => each.0)
  ranked.map(each => each.1)
}

fn Search.rank_for_combining(
  self,
  whole: Part,
  attribute: Attribute,
) -> ((Bool, F64, F64), Frozen<Attribute>)? {
  if whole.filter.slice.names(attribute.name) { return none }

  // The unlisted values' baseline has to leave out even the values that a new slice lacks.
  found = known_split(@meter, whole, attribute)
  around = if found.remainder.counts.during.requests > 0 and whole.baseline is some(wider) {
    wider.filter
  } else {
    whole.filter
  }

  var values = List<Text>()
  for at, part in around.parts(attribute.name, attribute.values) {
    is_absent = @meter.answers.get(part) is some(known) and not known.has_requests()
    if not is_absent { values.push(attribute.values[at]) }
  }

  if values.is_empty() { return none }

  overall = @survey.shifts.get(attribute.name) else 0.0
  rank = (values.size > @meter.left(), -found.shift().abs(), -overall.abs())
  (rank, Frozen.of(Attribute { name: attribute.name, values }))
}

// Returns the attributes that aren't worth combining because `whole` has none of their listed
// values.
fn Search.only_unlisted(self, whole: Part, combined: Attributes) -> List<Text> {
  @survey.catalog.filter_map(each => {
    is_split = whole.filter.slice.names(each.name) or combined.any(other => other.name == each.name)
    if is_split or each.values.is_empty() { none } else { copy each.name }
  })
}

// A credit isn't worked out again for a difference that's smaller than the chance in its errors.
fn bears_out(evidence: Evidence, finding: Finding) -> Bool {
  errors = F64(finding.counts.during.errors)
  evidence.shows_worsening() and F64(finding.excess) <= errors - evidence.expected + errors.sqrt()
}

fn Search.holds_up(self, at: Size) -> Bool {
  proved require at < @ledger.findings.size

  (finding, contrast) = (@ledger.findings[at], @ledger.contrasts[at])
  if @review.looks.get(finding.filter) is some(look) and not bears_out(look.evidence, finding) {
    return false
  }

  if @trials.get(finding.filter) is some(trial) and trial.standing != :worse { return false }

  own = @after_look(finding.filter, contrast.own, :suspect)
  @beats_any_shift(finding, contrast)
    or own.is_twice(@after_look(@other_filter(at), contrast.other, :other))
}

// Returns the traffic that a finding rose twice as much as.
fn Search.other_filter(self, at: Size) -> Filter {
  proved require at < @ledger.findings.size

  @ledger.contrasts[at].other_value
    else outside_of(@ledger.findings[at].filter.slice, @ledger.findings[..at])
}

fn Search.beats_any_shift(self, finding: Finding, contrast: Contrast) -> Bool {
  @after_look(finding.filter, contrast.own, :suspect).is_twice(Rise.at_most(contrast.other.counts))
}

// Returns `known`, unless a closer look has shown a larger shift, or all of the shift.
fn Search.after_look(self, filter: Filter, known: Rise, role: Role) -> Rise {
  look = @review.looks.get(filter) else return known
  seen = Rise.beyond(known.counts, look.evidence, role)
  if look.is_complete or seen.shift.abs() > known.shift.abs() { seen } else { known }
}

// The later findings go too, since they were judged without this one's traffic. So were some slices
// that were set aside, which get another chance.
fn Search.withdraw_from(edit self, first: Size) {
  claim @ledger.findings == (old @ledger.findings)[..min(first, old @ledger.findings.size)]

  while @ledger.findings.size > first {
    finding = @ledger.withdraw()
    part = @part_of(finding)
    @unranked.retain(
      (_, each) => each.reason == :inconsistent or not each.filter.excluded.has(part.filter.slice)
    )
    @review.withdrawn.push(Lead {
      part,
      promise: promise(part.judged(), @ledger.rest.without(part.counts)),
    })
  }

  @update_bar()
}

// A search that stops short may not have come back to a finding that it withdrew.
fn Search.list_withdrawn(edit self) {
  for part in @review.withdrawn.map(lead => lead.part) {
    is_found = @ledger.findings.any(finding => finding.filter.slice == part.filter.slice)
    if is_found or @is_not_shown_worse(part.filter) or @unranked.has(part.filter.slice) { continue }

    @refuse(part, :unchecked)
  }
}
