// Divides some traffic by several attributes at once. The values that an attribute doesn't list
// count as one more value.

import ./counts { Counts }
import ./evidence { excess }
import ./filter { Slice }
import ./meter { Meter, Metrics, Stop, keeps, sent }
import ./shares { Allowance }
import ./split { Attribute, Attributes, Baseline, Part, Remainder, Split, queries_to_split, split }

// One combination of values.
pub type Cell {
  // The attributes for which it has only unlisted values, which no slice can name.
  pub readonly unlisted: List<Text> = [],

  // The cell is all of this part, unless no filter was made for it. It's then only a remainder of
  // the part, and can't be split any further.
  within: Part,
  remainder: Remainder? = none,
}

pub fn Cell.of(take part: Part, take unlisted: List<Text> = []) -> Cell {
  Cell { within: part, unlisted }
}

pub fn Cell.counts(self) -> Counts { @remainder?.counts else @within.counts }

pub fn Cell.baseline(self) -> Counts? {
  if @remainder is some(rest) { rest.baseline } else { @within.baseline?.counts }
}

pub fn Cell.judged(self) -> Counts { @counts().against(@baseline()) }

// Returns the listed values that it has.
pub fn Cell.slice(self) -> read Slice { @within.filter.slice }

// Returns the cell as a part, if it has a filter.
pub fn Cell.part(self) -> read Part? {
  if @remainder is none { @within } else { none }
}

// Returns a cell for some of the traffic in this one's baseline, so that it can be traced.
pub fn Cell.in_baseline(self, counts: Counts) -> Cell {
  within = @within.baseline?.as_part() else @within
  Cell { within, unlisted: @unlisted, remainder: Remainder { counts } }
}

// Returns what the listed values leave of a part, if that has any requests during the incident.
fn remainder_of(part: Part, unlisted: [Text], found: Split) -> Cell? {
  if found.remainder.counts.during.requests == 0 { return none }

  Cell { within: part, unlisted: unlisted + [found.attribute], remainder: found.remainder }
}

// Gives a remainder a filter of its own, which leaves out the listed parts.
fn Cell.leaving_out(take self, listed: [Part]) -> Cell {
  var part = Part {
    filter: @within.filter.excluding(listed.map(each => each.filter.slice)),
    counts: @counts(),
  }

  if @within.baseline is some(wider) and @baseline() is some(counts) {
    slices = listed.filter_map(each => each.baseline).map(each => each.filter.slice)
    part.baseline = Frozen.of(Baseline { filter: wider.filter.excluding(slices), counts })
  }

  Cell.of(part, @unlisted)
}

// Asking about unlisted values takes an exclusion for each listed one. This many are always
// allowed, and `ExclusionLimit` has the two cases in which there may be more.
const usual_exclusions = 50

pub type ExclusionLimit { most: Int }

// A remainder gets a filter however long that is, if there's room to count every combination.
fn ExclusionLimit.for_splitting(attributes: Attributes, room: Int) -> ExclusionLimit {
  ExclusionLimit {
    most: if can_combine(attributes, room) { Int.max_value() } else { usual_exclusions },
  }
}

// Unlisted traffic is traced to its origins if the whole budget has a query for each exclusion, in
// each cell that has such traffic.
pub fn ExclusionLimit.for_tracing(cells: Cells, meter: Meter) -> ExclusionLimit {
  unlisted = cells.all.count(cell => not cell.unlisted.is_empty())
  ExclusionLimit { most: max(usual_exclusions, meter.budget / max(unlisted, 1)) }
}

pub fn ExclusionLimit.allows(self, exclusions: Size) -> Bool { exclusions <= @most }

// Some traffic that has been split by several attributes at once.
pub data Cells {
  all: List<Cell>,

  // These are the ones that it was split by, in order, apart from its remainders.
  attributes: List<Text> = [],

  // These left a remainder that has no filter, and so wasn't split by any later attribute.
  cut_short_by: List<Text> = [],

  inconsistent: List<Part> = [],

  // If this is true, the traffic is left whole.
  contradicts_whole: Bool = false,
}

pub spec fn Cells.has(self, part: Part) -> Bool {
  any cell in @all { cell.remainder is none and cell.within == part }
}

pub fn Cells.of(take found: Split, whole: Part) -> Cells {
  claim every part: Part { not result.has(part) or (old found.parts).has(part) }

  var cells = Cells {
    all: [],
    attributes: [found.attribute],
    contradicts_whole: found.contradicts_whole,
  }

  if remainder_of(whole, [], found) is some(rest) {
    cells.all.push(rest)
    cells.cut_short_by.push(found.attribute)
  }

  cells.all.reserve(found.parts.size)
  for part in take found.parts { cells.all.push(Cell.of(part)) }
  cells.inconsistent = take found.inconsistent
  cells
}

// Returns the cells that have filters.
pub fn Cells.into_parts(take self) -> List<Part> {
  claim every part in result { (old self).has(part) }

  var parts = List<Part>()
  parts.reserve(@all.size)
  for cell in take @all {
    if cell.remainder is none { parts.push(take cell.within) }
  }

  parts
}

// Traffic that's being split. `open` has the cells that can be split further, which all have
// filters. They join the others at the end.
type Splitter { open: List<Cell>, cells: Cells = Cells { all: [] } }

// Adds the parts of a cell. Its remainder stays open if there's a `limit` that allows it a filter.
fn Splitter.add(edit self, cell: Cell, found: Split, limit: ExclusionLimit?) {
  for part in found.parts {
    if part.counts.during.requests > 0 { @open.push(Cell.of(part, cell.unlisted)) }
  }

  @cells.inconsistent.extend(found.inconsistent)
  rest = remainder_of(cell.within, cell.unlisted, found) else return
  listed = found.parts.filter(
    part => part.counts.has_requests() or part.baseline?.counts.has_requests() == true
  )
  if limit?.allows(listed.size) == true {
    @open.push(rest.leaving_out(listed))
  } else {
    @cells.all.push(rest)
    @cells.cut_short_by.push_unique(found.attribute)
  }
}

fn Splitter.finished(take self) -> Cells {
  var cells = take @cells
  cells.all.append(take @open)
  cells
}

fn Splitter.undone(self, whole: Cell) -> Cells {
  Cells { all: [whole], inconsistent: @cells.inconsistent, contradicts_whole: true }
}

// Takes the attributes in order, and passes over those that would take it over `room` queries, even
// if their answers are known.
pub fn split_into_cells(edit meter: Meter, whole: Cell, attributes: Attributes, room: Int) -> Cells
    fails Stop {
  claim Metrics.count.calls.size == meter.used - old meter.used
  claim Metrics.count.calls.size <= old meter.left()
  claim meter.budget == old meter.budget
  claim meter.log == old meter.log + sent() and keeps(meter.answers, old meter.answers)

  var splitter = Splitter { open: [whole] }, left = room
  for attribute in attributes {
    invariant Metrics.count.calls.size + meter.left() == old meter.left()

    each = attribute.values.size * whole.within.queries_each()
    queries = splitter.open.size.checked_mul(each) else continue
    if queries == 0 or queries > left { continue }

    left -= queries
    splitter.cells.attributes.push(attribute.name)
    for cell in replace(edit splitter.open, []) {
      found = split(edit meter, cell.within, attribute)
      splitter.add(cell, found, none)
      if found.contradicts_whole { return splitter.undone(whole) }
    }
  }

  splitter.finished()
}

// Splits as finely as `room` more queries allow, with known answers for free. It takes each
// attribute that it can afford for all the cells, and then the others for the cells whose rates
// changed most.
pub fn split_finely(edit meter: Meter, whole: Cell, attributes: Attributes, room: Int) -> Cells
    fails Stop {
  claim Metrics.count.calls.size == meter.used - old meter.used
  claim Metrics.count.calls.size <= old meter.left()
  claim meter.budget == old meter.budget
  claim meter.log == old meter.log + sent() and keeps(meter.answers, old meter.answers)

  var splitter = Splitter { open: [whole] }
  (allowance, limit) = (Allowance.new(meter, room), ExclusionLimit.for_splitting(attributes, room))
  for may_stop_partway in [false, true] {
    invariant Metrics.count.calls.size + meter.left() == old meter.left()

    for attribute in attributes {
      if splitter.cells.attributes.has(attribute.name) { continue }

      is_for_all = can_afford(meter, splitter.open, attribute, allowance.room(meter))
      if is_for_all {
        splitter.cells.attributes.push(attribute.name)
      } else if not may_stop_partway {
        continue
      }

      var waiting = replace(edit splitter.open, [])
      waiting.sort_by(each => -excess(each.counts()).abs())
      for cell in take waiting {
        invariant Metrics.count.calls.size + meter.left() == old meter.left()
        invariant meter.log == old meter.log + sent() and keeps(meter.answers, old meter.answers)

        queries = attribute.values.size * cell.within.queries_each()
        if is_for_all or queries <= allowance.room(meter) {
          found = split(edit meter, cell.within, attribute)
          splitter.add(cell, found, limit)
          if found.contradicts_whole { return splitter.undone(whole) }
        } else {
          splitter.open.push(cell)
        }
      }
    }
  }

  splitter.finished()
}

pub fn can_combine(attributes: Attributes, queries: Int) -> Bool {
  var each = queries
  for attribute in attributes { each /= max(attribute.values.size, 1) }
  each >= 1
}

// Says whether `room` queries are enough to split all the cells, which have to have filters.
pub fn can_afford(meter: Meter, cells: [Cell], attribute: Attribute, room: Int) -> Bool {
  var left = room
  for cell in cells {
    queries = queries_to_split(meter, cell.within, attribute)
    if queries > left { return false }

    left -= queries
  }

  true
}
