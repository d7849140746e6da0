// Compares some traffic with its past, cell by cell. A cell that's new to it may have been flaky
// somewhere else, as when a client fails over to another region, so it's traced to its origins.

import ./catalog { Catalog }
import ./cells { Cell, Cells, ExclusionLimit }
import ./counts { Counts }
import ./evidence { Evidence, Traced, excess, lacks_past, weigh_traced }
import ./meter { Meter, Metrics, Stop, keeps, sent }
import ./origin { Tracer }
import ./shares { Allowance }
import ./split { Part }

// What it takes to trace the cells of one split.
pub type Weigher {
  catalog: read Catalog,
  total: Counts,
  allowance: Allowance,
  limit: ExclusionLimit,
}

pub fn Weigher.new(
  meter: Meter,
  catalog: Catalog,
  total: Counts,
  cells: Cells,
  room: Int,
) -> Weigher {
  from catalog

  Weigher {
    catalog,
    total,
    allowance: Allowance.new(meter, room),
    limit: ExclusionLimit.for_tracing(cells, meter),
  }
}

// Returns what the cells of `whole` show, and says whether any of their origins are only rough.
pub fn Weigher.weigh(self, edit meter: Meter, whole: Part, cells: Cells) -> (Evidence, Bool)
    fails Stop {
  claim Metrics.count.calls.size == meter.used - old meter.used
  claim Metrics.count.calls.size <= old meter.left()
  claim meter.budget == old meter.budget
  claim meter.log == old meter.log + sent() and keeps(meter.answers, old meter.answers)

  var traced = List<Traced>(), is_rough = false
  for cell in cells.all {
    invariant Metrics.count.calls.size + meter.left() == old meter.left()

    (own, was_rough) = if cell.baseline() is some(counts) and whole.baseline is some(wider) {
      lender = cell.in_baseline(counts)
      (lent, was_rough) = @trace(edit meter, lender, wider.as_part())
      (lent.lent_to(cell.counts(), lender.slice()), was_rough)
    } else {
      @trace(edit meter, cell, whole)
    }

    if was_rough { is_rough = true }
    traced.push(own)
  }

  evidence = if whole.baseline is some(wider) {
    weigh_traced(traced, wider.counts, max(excess(wider.counts), 0.0))
  } else {
    weigh_traced(traced, whole.counts)
  }

  (evidence, is_rough)
}

// Finds a cell's origins if it needs any, and says whether they're only rough.
pub fn Weigher.trace(self, edit meter: Meter, cell: Cell, whole: Part) -> (Traced, Bool)
    fails Stop {
  claim Metrics.count.calls.size == meter.used - old meter.used
  claim Metrics.count.calls.size <= old meter.left()
  claim meter.budget == old meter.budget
  claim meter.log == old meter.log + sent() and keeps(meter.answers, old meter.answers)

  counts = cell.counts()
  if not needs_tracing(cell, whole) { return (Traced { counts, origins: [] }, false) }

  listed = cell.unlisted
    .filter_map(name => @catalog.consistent(name))
    .filter(attribute => @limit.allows(attribute.values.size))
  found = Tracer { cell, whole, total: @total, allowance: @allowance, listed }.origins(edit meter)
  is_rough = found.is_rough or listed.size < cell.unlisted.size
  (Traced { counts, origins: found.origins }, is_rough)
}

pub fn needs_tracing(cell: Cell, whole: Part) -> Bool {
  cell.counts().during.requests > 0 and lacks_past(cell.counts(), whole.counts)
}
