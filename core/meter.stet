// Asks the metrics service for counts, within a budget.

import ./counts { Counts }
import ./filter { Filter }

// Identifies the service to the host, which may be running several searches at once.
pub type Source = u64

pub type Budget = Int where it >= 1

pub port Metrics {
  // Counts the requests that pass the filter, or returns none if the service couldn't.
  count(source: Source, filter: Filter) -> Counts?
}

// Why no more can be asked.
pub type Stop = out_of_budget | source_failed

pub type Meter {
  source: Source,
  answers: Map<Filter, Counts>,
  pub readonly budget: Budget,
  pub readonly used: Int,
}
  claim 0 <= @used <= @budget

pub fn Meter.new(source: Source, budget: Budget) -> Meter {
  Meter { source, answers: Map(), budget, used: 0 }
}

pub fn Meter.left(self) -> Int { @budget - @used }

// An answer is remembered, so asking again is free, and can't contradict it.
pub fn Meter.count(edit self, filter: Filter) -> Counts fails Stop {
  claim Metrics.count.calls.size == @used - old @used
  claim @budget == old @budget

  if @answers.get(filter) is some(known) { return known }
  if @used == @budget { fail :out_of_budget }

  @used += 1
  counts = Metrics.count(@source, filter) else fail :source_failed
  @answers[filter] = counts
  counts
}
