// Traces a part that has no past, or hardly any, to the traffic that it may have come from.
//
// A new version takes over the traffic of an old one, and a client that fails over brings its
// errors along from another region. Either way, the part's past is that of slightly wider traffic.

import ./cells { Cell }
import ./counts { Counts }
import ./evidence { Origin, lacks_past }
import ./filter { Condition, Filter, Slice }
import ./meter { Meter, Metrics, Stop, keeps, sent }
import ./shares { Allowance }
import ./split { Attributes, Part }

// Traces one cell of `whole`.
pub data Tracer {
  cell: read Cell,
  whole: read Part,
  total: Counts,
  allowance: Allowance,

  // The cell has none of these values.
  listed: Attributes = [],
}

// The requests that pass a filter, and have none of the listed values of these attributes.
type Scope { filter: Filter, unlisted: List<Text> = [] }

fn Scope.lies_in(self, wider: Scope) -> Bool {
  wider.unlisted.all(name => @unlisted.has(name)) and @filter.lies_in(wider.filter)
}

fn Tracer.filter_for(self, scope: Scope) -> Filter {
  left_out = @listed.filter(each => scope.unlisted.has(each.name))
  scope.filter.excluding(
    left_out.flat_map(
      each => each.values.map(value => Slice.everything().narrowed(each.name, value))
    )
  )
}

pub data Trace { origins: List<Origin>, is_rough: Bool = false }

// Returns the narrowest traffic around the part that has a past. If that costs too much to find, it
// makes do with the whole, and with all the traffic of each value that sets the part apart in it.
pub fn Tracer.origins(self, edit meter: Meter) -> Trace fails Stop {
  claim Metrics.count.calls.size == meter.used - old meter.used
  claim Metrics.count.calls.size <= old meter.left()
  claim meter.budget == old meter.budget
  claim meter.log == old meter.log + sent() and keeps(meter.answers, old meter.answers)

  var own = Scope { filter: @whole.filter, unlisted: @listed.map(each => each.name) }
  var values = own.unlisted.map(name => Scope { filter: Filter.everything(), unlisted: [name] })

  // As with any other value, an exclusion of a different one no longer matters.
  own.filter.excluded.retain(other => not @listed.any(each => other.names(each.name)))

  var clues = List<Scope>()
  for condition in @cell.slice().conditions {
    if @whole.filter.slice.names(condition.attribute) { continue }
    own.filter = own.filter.narrowed(condition.attribute, condition.value)
    values.push(Scope { filter: Filter.of(condition) })

    inside = @whole.filter.narrowed(condition.attribute, condition.value)
    if meter.answers.get(inside) is some(known) and not @has_past(known) {
      clues.push(Scope { filter: inside })
    }
  }

  var rough: List<Origin> = [@whole.as_origin()]
  for value in values {
    // This only costs a query if the value is unlisted, or its attribute was skipped.
    counts = meter.count(@filter_for(value))
    if @has_past(counts) {
      rough.push(Origin { slice: value.filter.slice, counts })
    } else {
      clues.insert(0, value)
    }
  }

  origins = @nearest(edit meter, own, clues) catch :out_of_budget {
    return Trace { origins: rough, is_rough: true }
  }

  Trace { origins }
}

// Widens a scope in each way that could give it a past, until it has one. `clues` are known to
// have none, and so save asking about what lies in them.
fn Tracer.nearest(self, edit meter: Meter, scope: Scope, clues: [Scope]) -> List<Origin>
    fails Stop {
  claim Metrics.count.calls.size == meter.used - old meter.used
  claim Metrics.count.calls.size <= old meter.left()
  claim meter.budget == old meter.budget
  claim meter.log == old meter.log + sent() and keeps(meter.answers, old meter.answers)

  var origins = List<Origin>(), waiting = Set.of([scope])
  for _ in 0..=limits(scope).size {
    invariant Metrics.count.calls.size + meter.left() == old meter.left()

    for next in replace(edit waiting, Set()) {
      clue = clues.first_where(known => next.lies_in(known))
      if clue is none and @with_past(edit meter, next) is some(counts) {
        origins.push(Origin { slice: next.filter.slice, counts })
      } else {
        for limit in limits(@widest_without_past(edit meter, clue else next)) {
          waiting.add(lifted(next, limit))
        }
      }
    }
  }

  origins
}

// Takes a scope that has no past, and leaves just the limits that are to blame for that.
fn Tracer.widest_without_past(self, edit meter: Meter, scope: Scope) -> Scope fails Stop {
  claim Metrics.count.calls.size == meter.used - old meter.used
  claim Metrics.count.calls.size <= old meter.left()
  claim meter.budget == old meter.budget
  claim meter.log == old meter.log + sent() and keeps(meter.answers, old meter.answers)

  var widest = copy scope
  for limit in limits(scope) {
    wider = lifted(widest, limit)
    if @with_past(edit meter, wider) is none { widest = wider }
  }

  widest
}

// Returns a scope's counts, if they have a past.
fn Tracer.with_past(self, edit meter: Meter, scope: Scope) -> Counts? fails Stop {
  claim Metrics.count.calls.size == meter.used - old meter.used
  claim Metrics.count.calls.size <= old meter.left()
  claim meter.budget == old meter.budget
  claim meter.log == old meter.log + sent() and keeps(meter.answers, old meter.answers)

  filter = @filter_for(scope)
  if filter == @whole.filter { return @whole.counts }
  if @allowance.room(meter) <= 0 and not meter.knows(filter) { fail :out_of_budget }

  counts = meter.count(filter)
  if @has_past(counts) { counts } else { none }
}

// A thin past is only of use to a part that has none at all.
fn Tracer.has_past(self, counts: Counts) -> Bool {
  counts.fits_in(@total)
    and counts.before.requests > 0
    and (@cell.counts().before.requests == 0 or not lacks_past(counts, @whole.counts))
}

// One of the things that keep requests out of a scope.
type Limit = exclusions | condition(Condition) | unlisted(Text)

// The order settles ties between origins, so it doesn't depend on which values are listed.
fn limits(scope: Scope) -> List<Limit> {
  named = scope.filter.slice.conditions.map(each => (each.attribute, Limit.condition(each)))
    + scope.unlisted.map(name => (name, Limit.unlisted(name)))
  values = named.sorted_by(each => each.0[..]).map(each => each.1)
  if scope.filter.excluded.is_empty() { values } else { [Limit.exclusions] + values }
}

fn lifted(take scope: Scope, limit: Limit) -> Scope {
  match limit {
    :exclusions => scope.filter.excluded.clear()
    :condition(dropped) => scope.filter.slice.conditions.retain(each => each != dropped)
    :unlisted(dropped) => scope.unlisted.retain(name => name != dropped)
  }

  scope
}
