// Divides some traffic by the values of one attribute, and checks that the counts agree.

import ./counts { Counts }
import ./evidence { Origin, weigh }
import ./filter { Condition, Filter, Slice, is_one_deeper, is_part_of, passes, rules_out }
import ./meter { Meter, Metrics, Answers, Stop, keeps, sent }

// A way to slice the traffic. The values needn't cover all of it.
pub data Attribute {
  name: Text,
  values: List<Text>,

  // True for one such as a version, whose new values take over traffic from old ones.
  is_rollout: Bool = false,
}

// An attribute may have very many values, so it's shared and not copied for each lead.
pub type Attributes = List<Frozen<Attribute>>

// Some traffic. If it's on a new value, it's judged by the past of its baseline, and not by its
// own.
pub data Part { filter: Filter, counts: Counts, baseline: Frozen<Baseline>? = none }

// The same traffic on any value of the attribute. A part only points to it, since a search moves
// very many parts around, and most have none.
pub data Baseline { filter: Filter, counts: Counts }

pub fn Baseline.as_part(self) -> Part { Part { filter: @filter, counts: @counts } }

// Returns the counts that a part is judged by.
pub fn Part.judged(self) -> Counts { @counts.against(@baseline?.counts) }

// Returns the counts that the rest of it is judged by, beside one part. A part that's on one more
// new value has the same baseline as the whole, and so does the rest.
pub fn Part.without(self, part: Part) -> Counts {
  require part.counts.fits_in(@counts)
  claim result.during == @counts.without(part.counts).during

  rest = @counts.without(part.counts)
  wider = @baseline else return rest
  if part.baseline is some(own)
      and own.filter.slice != wider.filter.slice
      and own.counts.fits_in(wider.counts) {
    return rest.against(wider.counts.without(own.counts))
  }

  rest.against(wider.counts)
}

// Each part of it may take a second query, for that part's baseline.
pub fn Part.queries_each(self) -> Int {
  claim 1 <= result <= 2

  if @baseline is none { 1 } else { 2 }
}

pub fn Part.as_origin(self) -> Origin { Origin { slice: @filter.slice, counts: @counts } }

// What some parts leave of their whole, and of its baseline if it has one. That's the traffic on
// the unlisted values, and on any whose counts are inconsistent. It has no filter.
pub data Remainder { counts: Counts, baseline: Counts? = none }

pub data Split {
  attribute: Text,
  whole: Counts,

  // The parts whose counts are consistent, and the traffic that's in none of those.
  parts: List<Part>,
  remainder: Remainder,

  inconsistent: List<Part>,

  // True if parts that make sense by themselves don't fit in the whole, so that the whole's counts
  // may be the wrong ones.
  contradicts_whole: Bool,

  // If the whole has a baseline, so does each part that has requests during the incident.
  whole_baseline: Counts? = none,
}

pub spec fn is_answered(answers: Answers, part: Part) -> Bool {
  answers.get(part.filter) == part.counts
}

pub spec fn is_narrower(part: Filter, whole: Filter) -> Bool {
  opaque
  is_one_deeper(part, whole)
    and every request: Map<Text, Text> { not passes(request, part) or passes(request, whole) }
}

pub spec fn has_part(answers: Answers, whole: Filter, attribute: Str, value: Str) -> Bool {
  rules_out(whole, attribute, value)
    or any part, _ in answers { is_part_of(part, whole, attribute, value) }
}

// The filter names the attribute, or there's an answer about each value in it.
pub spec fn is_split_by(answers: Answers, whole: Filter, attribute: Attribute) -> Bool {
  opaque
  whole.slice.names(attribute.name)
    or every value in attribute.values { has_part(answers, whole, attribute.name, value) }
}

pub spec fn is_split_by_all(answers: Answers, whole: Filter, attributes: [Attribute]) -> Bool {
  every attribute in attributes { is_split_by(answers, whole, attribute) }
}

pub spec fn is_split_by_each(answers: Answers, whole: Filter, attributes: Attributes) -> Bool {
  every attribute in attributes { is_split_by(answers, whole, attribute) }
}

pub proof fn splits_last(answers: Answers, earlier: Answers) {
  require keeps(answers, earlier)
  claim every whole: Filter {
    every attribute: Attribute {
      not is_split_by(earlier, whole, attribute) or is_split_by(answers, whole, attribute)
    }
  }
}

// A baseline is split along with its traffic.
pub fn split(edit meter: Meter, whole: Part, attribute: Attribute) -> Split fails Stop {
  claim if succeeds { result.whole == whole.counts }
  claim if succeeds { is_split_by(meter.answers, whole.filter, attribute) }
  claim if succeeds {
    every part in result.parts {
      is_answered(meter.answers, part)
        and part.counts.fits_in(whole.counts)
        and is_narrower(part.filter, whole.filter)
    }
  }

  claim Metrics.count.calls.size == meter.used - old meter.used
  claim Metrics.count.calls.size <= old meter.left()
  claim meter.budget == old meter.budget
  claim meter.log == old meter.log + sent() and keeps(meter.answers, old meter.answers)

  found = split_alone(edit meter, whole, attribute)
  baseline = whole.baseline else return found

  // The unlisted values' baseline is what all the listed ones leave.
  needed = Frozen.of(
    if found.remainder.counts.during.requests > 0 { copy attribute } else { found.busy_values() }
  )
  require_budget(meter, baseline.filter, [needed])
  wider = split_alone(edit meter, baseline.as_part(), needed)
  found.with_baselines(wider)
}

// Returns the attribute with just the values that have requests during the incident.
fn Split.busy_values(self) -> Attribute {
  busy = @parts.filter(part => part.counts.during.requests > 0)
  values = busy.filter_map(part => part.filter.slice.condition_on(@attribute)?.value)
  Attribute { name: @attribute, values: values.map(value => copy value) }
}

// A part whose baseline is inconsistent counts as inconsistent itself.
fn Split.with_baselines(self, wider: Split) -> Split {
  claim result.whole == @whole
  claim every part in result.parts {
    any same in @parts { same.filter == part.filter and same.counts == part.counts }
  }

  var baselines = Map<Condition, Frozen<Baseline>>()
  for part in wider.parts {
    condition = part.filter.slice.condition_on(@attribute) else continue
    baselines[copy condition] = Frozen.of(Baseline { filter: part.filter, counts: part.counts })
  }

  var usable = List<Part>(), inconsistent = copy @inconsistent
  for part in @parts {
    condition = part.filter.slice.condition_on(@attribute) else continue
    if baselines.get(condition) is some(baseline) {
      usable.push(Part { ..part, baseline })
    } else if part.counts.during.requests > 0 {
      inconsistent.push(part)
    }
  }

  own = reconcile(@attribute, @whole, usable)
  Split {
    ..own,
    remainder: Remainder { counts: own.remainder.counts, baseline: wider.remainder.counts },
    inconsistent,
    contradicts_whole: @contradicts_whole or wider.contradicts_whole,
    whole_baseline: wider.whole,
  }
}

fn split_alone(edit meter: Meter, whole: Part, attribute: Attribute) -> Split fails Stop {
  claim if succeeds { result.whole == whole.counts }
  claim if succeeds { is_split_by(meter.answers, whole.filter, attribute) }
  claim if succeeds {
    every part in result.parts {
      is_answered(meter.answers, part)
        and part.counts.fits_in(whole.counts)
        and is_narrower(part.filter, whole.filter)
    }
  }

  claim Metrics.count.calls.size == meter.used - old meter.used
  claim Metrics.count.calls.size <= old meter.left()
  claim meter.budget == old meter.budget
  claim meter.log == old meter.log + sent() and keeps(meter.answers, old meter.answers)

  var answers = List<Part>()
  for at, filter in whole.filter.parts(attribute.name, attribute.values) {
    invariant every done in attribute.values[..at] {
      has_part(meter.answers, whole.filter, attribute.name, done)
    }

    invariant every part in answers {
      is_answered(meter.answers, part) and is_narrower(part.filter, whole.filter)
    }

    if filter.is_empty() { continue }

    answers.push(Part { filter, counts: meter.count(filter) })
  }

  reconcile(attribute.name, whole.counts, answers)
}

// Splits some traffic as far as the answers so far allow, which costs no queries.
pub fn known_split(meter: Meter, whole: Part, attribute: Attribute) -> Split {
  claim every part in result.parts { part.counts.fits_in(whole.counts) }

  found = known_split_alone(meter, whole, attribute)
  baseline = whole.baseline else return found
  found.with_baselines(known_split_alone(meter, baseline.as_part(), attribute))
}

fn known_split_alone(meter: Meter, whole: Part, attribute: Attribute) -> Split {
  var answers = List<Part>()
  for filter in whole.filter.parts(attribute.name, attribute.values) {
    if meter.answers.get(filter) is some(counts) { answers.push(Part { filter, counts }) }
  }

  reconcile(attribute.name, whole.counts, answers)
}

// Remembers whether an attribute's values add up to more than some traffic, since it may have very
// many of them.
pub type Overcounts = Map<(Filter, Text), Bool>

// Says whether `part` is one value of an attribute in some traffic whose values, as far as they've
// been asked about, add up to more than the whole.
pub fn is_overcounted(
  meter: Meter,
  near: Answers,
  part: Filter,
  attribute: Attribute,
  edit seen: Overcounts,
) -> Bool {
  own = part.slice.conditions.first_where(each => each.attribute == attribute.name)
    else return false
  wider = Slice { conditions: part.slice.conditions.filter(each => each != own) }

  // Only the total is wider than a single value, and that was split before any lead was followed.
  if wider == Slice.everything() { return false }

  for filter, counts in near {
    if filter.slice != wider or not part.lies_in(filter) { continue }
    if not meter.knows(filter.narrowed(own.attribute, own.value)) { continue }

    key = (copy filter, copy attribute.name)
    is_over = seen.get_or_insert_by(key, () => {
      found = known_split(meter, Part { filter: copy filter, counts }, attribute)
      found.contradicts_whole and found.parts.is_empty()
    })

    if is_over { return true }
  }

  false
}

// Fails unless the queries that are left cover a split by each attribute that `whole` doesn't name.
// Half a check is no use, so its queries are better left for another.
pub fn require_budget(meter: Meter, whole: Filter, attributes: Attributes) fails Stop {
  parts =
    attributes.sum(each => i128(if whole.slice.names(each.name) { 0 } else { each.values.size }))
  if parts <= meter.left() { return }

  // A part is free if it's known or excluded. This saves looking up each of very many values.
  most_free = i128(meter.most_known_in(whole.slice)) + whole.excluded.size
  if parts - most_free > meter.left() { fail :out_of_budget }

  var left = meter.left()
  for attribute in attributes {
    if not whole.slice.names(attribute.name) { left -= unknown_parts(meter, whole, attribute) }
    if left < 0 { fail :out_of_budget }
  }
}

// Returns what a split would cost at most. Known answers are free.
pub fn queries_to_split(meter: Meter, whole: Part, attribute: Attribute) -> Int {
  claim result >= 0

  own = unknown_parts(meter, whole.filter, attribute)
  wider = whole.baseline else return own
  own + unknown_parts(meter, wider.filter, attribute)
}

fn unknown_parts(meter: Meter, whole: Filter, attribute: Attribute) -> Size {
  parts = whole.parts(attribute.name, attribute.values)
  parts.count(part => not part.is_empty() and not meter.knows(part))
}

fn reconcile(attribute: Str, whole: Counts, answers: [Part]) -> Split {
  claim every part in result.parts { part.counts.fits_in(whole) and answers.has(part) }
  claim result.whole == whole

  parts = answers.filter(part => part.counts.fits_in(whole))
  if left_over(whole, parts) is some(counts) {
    inconsistent = answers.filter(part => not part.counts.fits_in(whole))
    contradicts_whole = inconsistent.any(part => part.counts.is_valid())
    remainder = Remainder { counts }
    return Split { attribute, whole, parts, remainder, inconsistent, contradicts_whole }
  }

  // Together they're more than the whole, and nothing says which of them is wrong.
  Split {
    attribute,
    whole,
    parts: [],
    remainder: Remainder { counts: whole },
    inconsistent: answers,
    contradicts_whole: true,
  }
}

fn left_over(whole: Counts, parts: [Part]) -> Counts? {
  var left = whole
  for part in parts {
    if not part.counts.fits_in(left) { return none }
    left = left.without(part.counts)
  }

  left
}

// Returns how many more errors there would be just because traffic moved between the parts.
pub fn Split.shift(self) -> F64 {
  whole = @whole.against(@whole_baseline)
  apart = weigh(
    @parts.map(part => part.judged()) + [@remainder.counts.against(@remainder.baseline)],
    whole,
  )
  apart.expected - apart.doubt - weigh([whole], whole).expected
}
