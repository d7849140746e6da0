// Keeps what the first scan shows, which is a split of all the traffic by each attribute. The rest
// of a search only reads it.

import ./catalog { Catalog }
import ./counts { Counts }
import ./evidence { highest_rise, is_worse, may_hide_rise, stands_out }
import ./filter { Condition, Filter, Slice }
import ./split { Attribute, Attributes, Baseline, Part, Split }

// A slice is compared with at most this many values of an attribute, since each may take a split by
// every other attribute.
const max_calm_values = 10

// An estimate of the errors that come from traffic moving to an attribute's flakier values.
pub data Shift { attribute: Text, errors: Int }

// For each attribute, the errors that come from traffic moving between its values.
pub type Shifts = Map<Text, F64>

// What the overall counts say of a marked attribute.
pub data Rollout {
  new_values: Set<Text>,

  // The new values that have any requests, and the listed old ones.
  newer: List<Slice>,
  older: Attribute,

  // True if the old traffic has several values, so that it can shift between them.
  is_mixed: Bool,
}

pub fn Rollout.is_crowded(self) -> Bool { @newer.size > 1 }

pub type Survey {
  pub readonly catalog: Catalog,

  // The attributes that show a shift or a value that stands out, which are tried first.
  pub readonly promising: Attributes = [],

  // For each attribute, the values whose rates rose least, with the calmest first.
  pub readonly calmest: Map<Text, List<Part>> = Map(),

  pub readonly shifts: Shifts = Map(),
  pub readonly largest_shift: Shift? = none,

  // The marked attributes that are searched.
  pub readonly rollouts: Map<Text, Frozen<Rollout>> = Map(),

  // The new values that fail clearly more often than all traffic did before.
  pub readonly failing: List<Part> = [],

  // The other values that do, but whose past is too short to say whether they got worse.
  pub readonly outgrown: List<Part> = [],
}

pub fn Survey.new(take skipped: List<Attribute>) -> Survey {
  Survey { catalog: Catalog.new(skipped) }
}

// Notes what a whole split of all the traffic shows about its attribute.
pub fn Survey.learn_from(edit self, found: Split, attribute: Attribute) {
  proved require every part in found.parts { part.counts.fits_in(found.whole) }
  claim every _, values in @calmest {
    every value in values {
      found.parts.has(value) or any _, earlier in old @calmest { earlier.has(value) }
    }
  }

  claim @catalog.has(attribute)
  claim every other: Attribute { not (old @catalog).has(other) or @catalog.has(other) }

  consistent = if found.inconsistent.is_empty() {
    none
  } else {
    found.parts.flat_map(part => part.filter.slice.conditions.map(each => copy each.value))
  }

  usable = @catalog.add(attribute, consistent)
  if found.parts.any(part => stands_out(part.counts, found.whole.without(part.counts))) {
    @promising.push(usable)
  }

  calmest = found.parts.sorted_by(part => highest_rise(part.counts))
  @calmest[found.attribute] = copy calmest.first_items(max_calm_values)
  @shifts[found.attribute] = found.shift()

  // The shift can't be more than a count, but near the largest one a float may round above it.
  errors = @shifts[found.attribute].round().to_int_clamped()
  if errors > (@largest_shift?.errors else 0) {
    @largest_shift = Shift { attribute: found.attribute, errors }

    // This is the likeliest to show a shift in a slice, which then costs no more queries.
    @promising = [usable] + @promising.filter(other => other.name != usable.name)
  }
}

// Finds the new values in a split of all the traffic, which is their baseline.
pub fn Survey.learn_rollout(
  edit self,
  name: Str,
  take found: Split,
  total: Counts,
  min_sample: Int,
) -> Split {
  claim result.whole == old found.whole and result.parts.size == old found.parts.size
  claim every at, part in result.parts {
    part.filter == (old found.parts)[at].filter and part.counts == (old found.parts)[at].counts
  }

  var new_values = Set<Text>(), newer = List<Slice>()
  var older = Attribute { name, values: [] }
  for edit part in found.parts {
    condition = copy part.filter.slice.condition_on(name) else continue
    if part.counts.before.requests < min_sample {
      part.baseline = Frozen.of(Baseline { filter: Filter.everything(), counts: total })
      if part.counts.has_requests() { newer.push(part.filter.slice) }
      if part.counts.during.requests >= min_sample and is_worse(part.judged()) {
        @failing.push(part)
      }

      new_values.add(condition.value)
    } else {
      older.values.push(condition.value)
    }
  }

  is_mixed = older.values.size > if found.remainder.counts.has_requests() { 0 } else { 1 }
  @rollouts[name] = Frozen.of(Rollout { new_values, newer, older, is_mixed })
  found
}

pub fn Survey.note_if_outgrown(edit self, value: Part, total: Counts) {
  proved require value.counts.fits_in(total)

  if value.baseline is none and may_hide_rise(value.counts, total) { @outgrown.push(value) }
}

// Returns the conditions that name a new value.
pub fn Survey.new_in(self, slice: Slice) -> List<Condition> {
  claim every condition in result {
    @rollouts.has(condition.attribute) and slice.conditions.has(condition)
  }

  slice.conditions.filter(
    each => @rollouts.get(each.attribute) is some(rollout) and rollout.new_values.has(each.value)
  )
}
