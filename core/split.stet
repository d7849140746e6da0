// Divides some traffic by the values of one attribute, and checks that the counts agree.

import ./counts { Counts }
import ./evidence { Origin, Traced, excess, lacks_past, weigh }
import ./filter { Condition, Filter, Slice, is_one_deeper, is_part_of, passes, rules_out }
import ./meter { Meter, Metrics, Answers, Stop, keeps, sent }
import ./shares { Allowance }

// Asking about the values that aren't listed takes an exclusion for each one that is. There are
// only more than this if the budget has a query for each of them, in each cell.
pub const max_left_out = 50

// A way to slice the traffic. The values needn't cover all of it.
pub data Attribute {
  name: Text,
  values: List<Text>,

  // True for one such as a version, whose new values take over traffic from old ones.
  is_rollout: Bool = false,
}

// An attribute may have very many values, so it's shared and not copied for each lead.
pub type Attributes = List<Frozen<Attribute>>

// Some traffic. If it's on a new value, it's judged by the past of its baseline, and not by its
// own.
pub data Part {
  filter: Filter,
  counts: Counts,
  baseline: Frozen<Baseline>? = none,

  // The attributes for which a cell has only the values that aren't listed. Those count as one more
  // value, which its slice has no way to name.
  unlisted: List<Text> = [],
}

// The same traffic on any value of the attribute. A part only points to it, since a search moves
// very many parts around, and most have none.
pub data Baseline { filter: Filter, counts: Counts }

pub fn Baseline.as_part(self) -> Part { Part { filter: @filter, counts: @counts } }

// Returns the counts that a part is judged by.
pub fn Part.judged(self) -> Counts { @counts.against(@baseline?.counts) }

// Returns the counts that the rest of it is judged by, beside one part. A part that's on one more
// new value has the same baseline as the whole, and so does the rest.
pub fn Part.without(self, part: Part) -> Counts {
  require part.counts.fits_in(@counts)
  claim result.during == @counts.without(part.counts).during

  rest = @counts.without(part.counts)
  wider = @baseline else return rest
  if part.baseline is some(own)
      and own.filter.slice != wider.filter.slice
      and own.counts.fits_in(wider.counts) {
    return rest.against(wider.counts.without(own.counts))
  }

  rest.against(wider.counts)
}

// Each part of it may take a second query, for that part's baseline.
pub fn Part.queries_each(self) -> Int {
  claim 1 <= result <= 2

  if @baseline is none { 1 } else { 2 }
}

// Returns the traffic whose past it's judged by, which is its baseline if it has one.
pub fn Part.lender(self) -> Part {
  wider = @baseline else return self
  Part { ..wider.as_part(), unlisted: @unlisted }
}

pub fn Part.as_origin(self) -> Origin { Origin { slice: @filter.slice, counts: @counts } }

pub data Split {
  attribute: Text,
  whole: Counts,

  // The parts whose counts are consistent, and the traffic that's in none of those.
  parts: List<Part>,
  others: Counts,

  inconsistent: List<Part>,

  // True if parts that make sense by themselves don't fit in the whole, so that the whole's counts
  // may be the wrong ones.
  contradicts_whole: Bool,

  // If the whole has a baseline, so does each part that has requests during the incident.
  whole_baseline: Counts? = none,
  others_baseline: Counts? = none,
}

pub spec fn is_answered(answers: Answers, part: Part) -> Bool {
  answers.get(part.filter) == part.counts
}

pub spec fn is_narrower(part: Filter, whole: Filter) -> Bool {
  opaque
  is_one_deeper(part, whole)
    and every request: Map<Text, Text> { not passes(request, part) or passes(request, whole) }
}

pub spec fn has_part(answers: Answers, whole: Filter, attribute: Str, value: Str) -> Bool {
  rules_out(whole, attribute, value)
    or any part, _ in answers { is_part_of(part, whole, attribute, value) }
}

// The filter names the attribute, or there's an answer about each value in it.
pub spec fn is_split_by(answers: Answers, whole: Filter, attribute: Attribute) -> Bool {
  opaque
  whole.slice.names(attribute.name)
    or every value in attribute.values { has_part(answers, whole, attribute.name, value) }
}

pub spec fn is_split_by_all(answers: Answers, whole: Filter, attributes: [Attribute]) -> Bool {
  every attribute in attributes { is_split_by(answers, whole, attribute) }
}

pub spec fn is_split_by_each(answers: Answers, whole: Filter, attributes: Attributes) -> Bool {
  every attribute in attributes { is_split_by(answers, whole, attribute) }
}

pub proof fn splits_last(answers: Answers, earlier: Answers) {
  require keeps(answers, earlier)
  claim every whole: Filter {
    every attribute: Attribute {
      not is_split_by(earlier, whole, attribute) or is_split_by(answers, whole, attribute)
    }
  }
}

// A baseline is split along with its traffic.
pub fn split(edit meter: Meter, whole: Part, attribute: Attribute) -> Split fails Stop {
  claim if succeeds { result.whole == whole.counts }
  claim if succeeds { is_split_by(meter.answers, whole.filter, attribute) }
  claim if succeeds {
    every part in result.parts {
      is_answered(meter.answers, part)
        and part.counts.fits_in(whole.counts)
        and is_narrower(part.filter, whole.filter)
    }
  }

  claim Metrics.count.calls.size == meter.used - old meter.used
  claim Metrics.count.calls.size <= old meter.left()
  claim meter.budget == old meter.budget
  claim meter.log == old meter.log + sent() and keeps(meter.answers, old meter.answers)

  found = split_alone(edit meter, whole, attribute)
  baseline = whole.baseline else return found

  // The unlisted values' baseline is what all the listed ones leave.
  needed =
    Frozen.of(if found.others.during.requests > 0 { copy attribute } else { found.busy_values() })
  require_budget(meter, baseline.filter, [needed])
  wider = split_alone(edit meter, baseline.as_part(), needed)
  found.with_baselines(wider)
}

// Returns the attribute with just the values that have requests during the incident.
fn Split.busy_values(self) -> Attribute {
  busy = @parts.filter(part => part.counts.during.requests > 0)
  values = busy.filter_map(part => part.filter.slice.condition_on(@attribute)?.value)
  Attribute { name: @attribute, values: values.map(value => copy value) }
}

// A part whose baseline is inconsistent counts as inconsistent itself.
fn Split.with_baselines(self, wider: Split) -> Split {
  claim result.whole == @whole
  claim every part in result.parts {
    any same in @parts { same.filter == part.filter and same.counts == part.counts }
  }

  var baselines = Map<Condition, Frozen<Baseline>>()
  for part in wider.parts {
    condition = part.filter.slice.condition_on(@attribute) else continue
    baselines[copy condition] = Frozen.of(Baseline { filter: part.filter, counts: part.counts })
  }

  var usable = List<Part>(), inconsistent = copy @inconsistent
  for part in @parts {
    condition = part.filter.slice.condition_on(@attribute) else continue
    if baselines.get(condition) is some(baseline) {
      usable.push(Part { ..part, baseline })
    } else if part.counts.during.requests > 0 {
      inconsistent.push(part)
    }
  }

  Split {
    ..reconcile(@attribute, @whole, usable),
    inconsistent,
    contradicts_whole: @contradicts_whole or wider.contradicts_whole,
    whole_baseline: wider.whole,
    others_baseline: wider.others,
  }
}

fn split_alone(edit meter: Meter, whole: Part, attribute: Attribute) -> Split fails Stop {
  claim if succeeds { result.whole == whole.counts }
  claim if succeeds { is_split_by(meter.answers, whole.filter, attribute) }
  claim if succeeds {
    every part in result.parts {
      is_answered(meter.answers, part)
        and part.counts.fits_in(whole.counts)
        and is_narrower(part.filter, whole.filter)
    }
  }

  claim Metrics.count.calls.size == meter.used - old meter.used
  claim Metrics.count.calls.size <= old meter.left()
  claim meter.budget == old meter.budget
  claim meter.log == old meter.log + sent() and keeps(meter.answers, old meter.answers)

  var answers = List<Part>()
  for at, filter in whole.filter.parts(attribute.name, attribute.values) {
    invariant every done in attribute.values[..at] {
      has_part(meter.answers, whole.filter, attribute.name, done)
    }

    invariant every part in answers {
      is_answered(meter.answers, part) and is_narrower(part.filter, whole.filter)
    }

    if filter.is_empty() { continue }

    answers.push(Part { filter, counts: meter.count(filter) })
  }

  reconcile(attribute.name, whole.counts, answers)
}

// Splits some traffic as far as the answers so far allow, which costs no queries.
pub fn known_split(meter: Meter, whole: Part, attribute: Attribute) -> Split {
  claim every part in result.parts { part.counts.fits_in(whole.counts) }

  found = known_split_alone(meter, whole, attribute)
  baseline = whole.baseline else return found
  found.with_baselines(known_split_alone(meter, baseline.as_part(), attribute))
}

fn known_split_alone(meter: Meter, whole: Part, attribute: Attribute) -> Split {
  var answers = List<Part>()
  for filter in whole.filter.parts(attribute.name, attribute.values) {
    if meter.answers.get(filter) is some(counts) { answers.push(Part { filter, counts }) }
  }

  reconcile(attribute.name, whole.counts, answers)
}

// Remembers whether an attribute's values add up to more than some traffic, since it may have very
// many of them.
pub type Overcounts = Map<(Filter, Text), Bool>

// Says whether `part` is one value of an attribute in some traffic whose values, as far as they've
// been asked about, add up to more than the whole.
pub fn is_overcounted(
  meter: Meter,
  near: Answers,
  part: Filter,
  attribute: Attribute,
  edit seen: Overcounts,
) -> Bool {
  own = part.slice.conditions.first_where(each => each.attribute == attribute.name)
    else return false
  wider = Slice { conditions: part.slice.conditions.filter(each => each != own) }

  // Only the total is wider than a single value, and that was split before any lead was followed.
  if wider == Slice.everything() { return false }

  for filter, counts in near {
    if filter.slice != wider or not part.lies_in(filter) { continue }
    if not meter.knows(filter.narrowed(own.attribute, own.value)) { continue }

    key = (copy filter, copy attribute.name)
    is_over = seen.get_or_insert_by(key, () => {
      found = known_split(meter, Part { filter: copy filter, counts }, attribute)
      found.contradicts_whole and found.parts.is_empty()
    })

    if is_over { return true }
  }

  false
}

// Fails unless the queries that are left cover a split by each attribute that `whole` doesn't name.
// Half a check is no use, so its queries are better left for another.
pub fn require_budget(meter: Meter, whole: Filter, attributes: Attributes) fails Stop {
  parts =
    attributes.sum(each => i128(if whole.slice.names(each.name) { 0 } else { each.values.size }))
  if parts <= meter.left() { return }

  // A part is free if it's known or excluded. This saves looking up each of very many values.
  most_free = i128(meter.most_known_in(whole.slice)) + whole.excluded.size
  if parts - most_free > meter.left() { fail :out_of_budget }

  var left = meter.left()
  for attribute in attributes {
    if not whole.slice.names(attribute.name) { left -= unknown_parts(meter, whole, attribute) }
    if left < 0 { fail :out_of_budget }
  }
}

fn unknown_parts(meter: Meter, whole: Filter, attribute: Attribute) -> Size {
  parts = whole.parts(attribute.name, attribute.values)
  parts.count(part => not part.is_empty() and not meter.knows(part))
}

fn reconcile(attribute: Str, whole: Counts, answers: [Part]) -> Split {
  claim every part in result.parts { part.counts.fits_in(whole) and answers.has(part) }
  claim result.whole == whole

  parts = answers.filter(part => part.counts.fits_in(whole))
  if left_over(whole, parts) is some(others) {
    inconsistent = answers.filter(part => not part.counts.fits_in(whole))
    contradicts_whole = inconsistent.any(part => part.counts.is_valid())
    return Split { attribute, whole, parts, others, inconsistent, contradicts_whole }
  }

  // Together they're more than the whole, and nothing says which of them is wrong.
  Split {
    attribute,
    whole,
    parts: [],
    others: whole,
    inconsistent: answers,
    contradicts_whole: true,
  }
}

fn left_over(whole: Counts, parts: [Part]) -> Counts? {
  var left = whole
  for part in parts {
    if not part.counts.fits_in(left) { return none }
    left = left.without(part.counts)
  }

  left
}

// Returns how many more errors there would be just because traffic moved between the parts.
pub fn Split.shift(self) -> F64 {
  whole = @whole.against(@whole_baseline)
  apart = weigh(@parts.map(part => part.judged()) + [@others.against(@others_baseline)], whole)
  apart.expected - apart.doubt - weigh([whole], whole).expected
}

// Returns the traffic that's in none of the parts, if there's any during the incident. It has the
// whole's filter, so it can't be split any further.
fn Split.unlisted(self, whole: Part) -> Part? {
  if @others.during.requests == 0 { return none }

  var rest = Part { filter: whole.filter, counts: @others, unlisted: whole.unlisted }
  rest.unlisted.push(@attribute)
  if whole.baseline is some(wider) and @others_baseline is some(counts) {
    rest.baseline = Frozen.of(Baseline { filter: wider.filter, counts })
  }

  rest
}

// Some traffic that has been split by several attributes at once.
pub data Cells {
  // These are the ones that all of it was split by.
  attributes: List<Text> = [],
  parts: List<Part>,

  // The unlisted traffic that wasn't split by any later attribute.
  others: List<Part> = [],
  inconsistent: List<Part> = [],

  // If this is true, the traffic is left whole.
  contradicts_whole: Bool = false,
}

pub fn Split.into_cells(take self, whole: Part) -> Cells {
  claim result.parts == old @parts

  others: List<Part> = if @unlisted(whole) is some(rest) { [rest] } else { [] }
  Split { attribute, parts, inconsistent, contradicts_whole, .. } = take self
  Cells { attributes: [attribute], parts, others, inconsistent, contradicts_whole }
}

// Takes the attributes in order, and passes over those that would take it over `room` queries, even
// if their answers are known.
pub fn split_into_cells(edit meter: Meter, whole: Part, attributes: Attributes, room: Int) -> Cells
    fails Stop {
  claim Metrics.count.calls.size == meter.used - old meter.used
  claim Metrics.count.calls.size <= old meter.left()
  claim meter.budget == old meter.budget
  claim meter.log == old meter.log + sent() and keeps(meter.answers, old meter.answers)

  var cells = Cells { parts: [whole] }, left = room
  for attribute in attributes {
    invariant Metrics.count.calls.size + meter.left() == old meter.left()

    queries =
      cells.parts.size.checked_mul(attribute.values.size * whole.queries_each()) else continue
    if queries == 0 or queries > left { continue }

    left -= queries
    cells.attributes.push(attribute.name)
    for cell in replace(edit cells.parts, []) {
      cells.add(cell, split(edit meter, cell, attribute))
      if cells.contradicts_whole { return cells.undone(whole) }
    }
  }

  cells
}

// Splits as finely as `room` more queries allow, with known answers for free. It takes each
// attribute that it can afford for all the cells, and then the others for the cells whose rates
// changed most.
pub fn split_finely(edit meter: Meter, whole: Part, attributes: Attributes, room: Int) -> Cells
    fails Stop {
  claim Metrics.count.calls.size == meter.used - old meter.used
  claim Metrics.count.calls.size <= old meter.left()
  claim meter.budget == old meter.budget
  claim meter.log == old meter.log + sent() and keeps(meter.answers, old meter.answers)

  var cells = Cells { parts: [whole] }
  allowance = Allowance.new(meter, room)
  most_left_out = if can_combine(attributes, room) { Int.max_value() } else { max_left_out }
  for may_stop_partway in [false, true] {
    invariant Metrics.count.calls.size + meter.left() == old meter.left()

    for attribute in attributes {
      if cells.attributes.has(attribute.name) { continue }

      if can_afford(meter, cells.parts, attribute, allowance.room(meter)) {
        cells.attributes.push(attribute.name)
      } else if not may_stop_partway {
        continue
      }

      for cell in replace(edit cells.parts, []).sorted_by(each => -excess(each.counts).abs()) {
        invariant Metrics.count.calls.size + meter.left() == old meter.left()
        invariant meter.log == old meter.log + sent() and keeps(meter.answers, old meter.answers)

        queries = attribute.values.size * cell.queries_each()
        if queries <= allowance.room(meter) or cells.attributes.has(attribute.name) {
          cells.add(cell, split(edit meter, cell, attribute), most_left_out)
          if cells.contradicts_whole { return cells.undone(whole) }
        } else {
          cells.parts.push(cell)
        }
      }
    }
  }

  cells
}

// Leaves the listed parts out of the unlisted traffic's filter, so that it can be split further.
fn leaving_out(take rest: Part, listed: [Part]) -> Part {
  rest.filter.excluded.append(listed.map(part => part.filter.slice))
  if rest.baseline is some(wider) {
    slices = listed.filter_map(part => part.baseline).map(each => each.filter.slice)
    filter = wider.filter.excluding(slices)
    rest.baseline = Frozen.of(Baseline { filter, counts: wider.counts })
  }

  rest
}

pub fn can_combine(attributes: Attributes, queries: Int) -> Bool {
  var each = queries
  for attribute in attributes { each /= max(attribute.values.size, 1) }
  each >= 1
}

// Says whether `room` queries are enough to split all the cells.
pub fn can_afford(meter: Meter, cells: [Part], attribute: Attribute, room: Int) -> Bool {
  var left = room
  for cell in cells {
    var queries: Int = unknown_parts(meter, cell.filter, attribute)
    if cell.baseline is some(wider) { queries += unknown_parts(meter, wider.filter, attribute) }
    if queries > left { return false }

    left -= queries
  }

  true
}

// The unlisted traffic becomes a part too, if that takes no more than `most_left_out` exclusions.
fn Cells.add(edit self, cell: Part, found: Split, most_left_out: Int? = none) {
  for part in found.parts {
    if part.counts.during.requests > 0 { @parts.push(Part { ..part, unlisted: cell.unlisted }) }
  }

  @inconsistent.extend(found.inconsistent)
  if found.contradicts_whole { @contradicts_whole = true }

  rest = found.unlisted(cell) else return
  listed = found.parts.filter(
    part => part.counts.has_requests() or part.baseline?.counts.has_requests() == true
  )
  if most_left_out is some(most) and listed.size <= most {
    @parts.push(leaving_out(rest, listed))
  } else {
    @others.push(rest)
  }
}

fn Cells.undone(self, whole: Part) -> Cells {
  Cells { parts: [whole], inconsistent: @inconsistent, contradicts_whole: true }
}
