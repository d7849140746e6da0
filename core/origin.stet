// Traces a part that has no past, or hardly any, to the traffic that it may have come from.
//
// A new version takes over the traffic of an old one, and a client that fails over brings its
// errors along from another region. Either way, the part's past is that of slightly wider traffic.

import ./counts { Counts }
import ./evidence { Origin, lacks_past }
import ./filter { Condition, Filter, Slice }
import ./meter { Meter, Metrics, Stop, keeps, sent }
import ./split { Part }

// Traces one part of `whole`, and leaves `reserve` queries for other work.
pub data Tracer { part: read Part, whole: read Part, total: Counts, reserve: Int }

pub data Trace { origins: List<Origin>, is_rough: Bool = false }

// Returns the narrowest traffic around the part that has a past. If that costs too much to find, it
// makes do with the whole, and with all the traffic of each value that sets the part apart in it.
pub fn Tracer.origins(self, edit meter: Meter) -> Trace fails Stop {
  claim Metrics.count.calls.size == meter.used - old meter.used
  claim Metrics.count.calls.size <= old meter.left()
  claim meter.budget == old meter.budget
  claim meter.log == old meter.log + sent() and keeps(meter.answers, old meter.answers)

  var cell = copy @whole.filter, clues = List<Filter>()
  var rough: List<Origin> = [@whole.as_origin()]
  for condition in @part.filter.slice.conditions {
    if @whole.filter.slice.names(condition.attribute) { continue }
    cell = cell.narrowed(condition.attribute, condition.value)

    // This only costs a query if the attribute was skipped.
    overall = Filter.everything().narrowed(condition.attribute, condition.value)
    counts = meter.count(overall)
    if @has_past(counts) {
      rough.push(Origin { slice: overall.slice, counts })
    } else {
      clues.insert(0, overall)
    }

    inside = @whole.filter.narrowed(condition.attribute, condition.value)
    if meter.answers.get(inside) is some(known) and not @has_past(known) { clues.push(inside) }
  }

  origins = @nearest(edit meter, cell, clues) catch :out_of_budget {
    return Trace { origins: rough, is_rough: true }
  }

  Trace { origins }
}

// Widens a filter in each way that could give it a past, until it has one. `clues` are known to
// have none, and so save asking about what lies in them.
fn Tracer.nearest(self, edit meter: Meter, filter: Filter, clues: [Filter]) -> List<Origin>
    fails Stop {
  claim Metrics.count.calls.size == meter.used - old meter.used
  claim Metrics.count.calls.size <= old meter.left()
  claim meter.budget == old meter.budget
  claim meter.log == old meter.log + sent() and keeps(meter.answers, old meter.answers)

  var origins = List<Origin>(), waiting = Set.of([filter])
  for _ in 0..=limits(filter).size {
    invariant Metrics.count.calls.size + meter.left() == old meter.left()

    for next in replace(edit waiting, Set()) {
      clue = clues.first_where(known => next.lies_in(known))
      if clue is none and @with_past(edit meter, next) is some(counts) {
        origins.push(Origin { slice: next.slice, counts })
      } else {
        for limit in limits(@widest_without_past(edit meter, clue else next)) {
          waiting.add(lifted(next, limit))
        }
      }
    }
  }

  origins
}

// Takes a filter that has no past, and leaves just the limits that are to blame for that.
fn Tracer.widest_without_past(self, edit meter: Meter, filter: Filter) -> Filter fails Stop {
  claim Metrics.count.calls.size == meter.used - old meter.used
  claim Metrics.count.calls.size <= old meter.left()
  claim meter.budget == old meter.budget
  claim meter.log == old meter.log + sent() and keeps(meter.answers, old meter.answers)

  var widest = copy filter
  for limit in limits(filter) {
    wider = lifted(widest, limit)
    if @with_past(edit meter, wider) is none { widest = wider }
  }

  widest
}

// Returns a filter's counts, if they have a past.
fn Tracer.with_past(self, edit meter: Meter, filter: Filter) -> Counts? fails Stop {
  claim Metrics.count.calls.size == meter.used - old meter.used
  claim Metrics.count.calls.size <= old meter.left()
  claim meter.budget == old meter.budget
  claim meter.log == old meter.log + sent() and keeps(meter.answers, old meter.answers)

  if filter == @whole.filter { return @whole.counts }
  if meter.left() <= @reserve and not meter.knows(filter) { fail :out_of_budget }

  counts = meter.count(filter)
  if @has_past(counts) { counts } else { none }
}

// A thin past is only of use to a part that has none at all.
fn Tracer.has_past(self, counts: Counts) -> Bool {
  counts.fits_in(@total)
    and counts.before.requests > 0
    and (@part.counts.before.requests == 0 or not lacks_past(counts, @whole.counts))
}

// One of the things that keep requests out of a filter.
type Limit = exclusions | condition(Condition)

fn limits(filter: Filter) -> List<Limit> {
  conditions = filter.slice.conditions.map(each => Limit.condition(each))
  if filter.excluded.is_empty() { conditions } else { [Limit.exclusions] + conditions }
}

fn lifted(filter: Filter, limit: Limit) -> Filter {
  match limit {
    :exclusions => Filter { ..filter, excluded: [] }
    :condition(dropped) => {
      conditions = filter.slice.conditions.filter(each => each != dropped)
      Filter { ..filter, slice: Slice { conditions } }
    }
  }
}
