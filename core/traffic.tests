// A metrics service for tests, which counts from a table of cells.

import ./counts as numbers { Counts, Window }
import ./filter { Filter, Slice }
import ./helpers { counts, slice }
import ./meter { Metrics, Source }
import ./split { Attribute }

// Requests that have the same value for every attribute.
pub data Cell { labels: Slice, counts: Counts }

pub data Traffic {
  cells: List<Cell>,

  // Wrong answers, for any filter on these slices.
  lies: Map<Slice, Counts?> = Map(),

  // Wrong answers for just these filters.
  slips: Map<Filter, Counts?> = Map(),
}

pub Traffic is Metrics {
  fn count(self, _source: Source, filter: Filter) -> Counts? { @answer(filter) }
  fn may_send(self, _source: Source, _filter: Filter) -> Bool { true }
}

pub fn Traffic.answer(self, filter: Filter) -> Counts? {
  if @slips.get(filter) is some(slip) { return slip }
  if @lies.get(filter.slice) is some(lie) { lie } else { @true_counts(filter) }
}

pub fn Cell.is_in(self, wanted: Slice) -> Bool {
  wanted.conditions.all(condition => @labels.conditions.has(condition))
}

pub fn Cell.passes(self, filter: Filter) -> Bool {
  @is_in(filter.slice) and not filter.excluded.any(other => @is_in(other))
}

pub fn Traffic.true_counts(self, filter: Filter) -> Counts {
  passing = @cells.filter(cell => cell.passes(filter)).map(cell => cell.counts)
  counts(
    (passing.sum(each => each.before.errors), passing.sum(each => each.before.requests)),
    (passing.sum(each => each.during.errors), passing.sum(each => each.during.requests)),
  )
}

pub fn attributes() -> List<Attribute> {
  [
    Attribute { name: "region", values: ["eu", "us", "ap"] },
    Attribute { name: "version", values: ["v1", "v2", "v3"] },
    Attribute { name: "client", values: ["web", "ios", "legacy"] },
  ]
}

// Returns 27 cells, each with 10 errors in 10,000 requests in both windows.
pub fn calm() -> Traffic {
  var slices: List<Slice> = [Slice.everything()]
  for attribute in attributes() {
    slices = slices.flat_map(each => attribute.values.map(v => each.narrowed(attribute.name, v)))
  }

  steady = counts((10, 10_000), (10, 10_000))
  Traffic { cells: slices.map(labels => Cell { labels, counts: steady }) }
}

// Adds errors to each cell of a slice during the incident.
pub fn Traffic.worsen(edit self, text: Str, errors: Int) {
  for edit cell in @cells {
    if cell.is_in(slice(text)) { cell.counts.during.errors += errors }
  }
}

// Gives each cell of a slice the same high error rate in both windows.
pub fn Traffic.make_flaky(edit self, text: Str) {
  for edit cell in @cells {
    if cell.is_in(slice(text)) { cell.counts = counts((2000, 10_000), (2000, 10_000)) }
  }
}

// Multiplies a slice's traffic during the incident, at the same error rate.
pub fn Traffic.make_busier(edit self, text: Str, times: Int) {
  for edit cell in @cells {
    if cell.is_in(slice(text)) {
      Window { requests, errors } = cell.counts.during
      cell.counts.during = Window { requests: requests * times, errors: errors * times }
    }
  }
}

// Adds a cell, with its errors and requests before the incident and during it.
pub fn Traffic.add(edit self, text: Str, before: (Int, Int), during: (Int, Int)) {
  @cells.push(Cell { labels: slice(text), counts: counts(before, during) })
}

// Returns the named attributes, with the values that the cells have for them.
pub fn Traffic.listing(self, names: Str) -> List<Attribute> {
  conditions = @cells.flat_map(cell => cell.labels.conditions)
  names.words().map(name => {
    values = conditions.filter(each => each.attribute == name).map(each => each.value)
    Attribute { name, values: Set.of(values).keys() }
  })
}

// Returns the named attributes, with version and build marked.
pub fn Traffic.marking(self, names: Str) -> List<Attribute> {
  @listing(names).map(each => Attribute { ..each, is_rollout: each.name is "version" | "build" })
}
