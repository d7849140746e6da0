// Asks the metrics service for counts, within a budget.

import ./counts { Counts }
import ./filter { Condition, Filter, Slice }

// Identifies the service to the host, which may be running several searches at once.
pub type Source = u64

pub type Budget = Int where it >= 1

pub port Metrics {
  // Counts the requests that pass the filter, or returns none if the service couldn't.
  count(source: Source, filter: Filter) -> Counts?
}

// Why no more can be asked.
pub type Stop = out_of_budget | source_failed

pub type Meter {
  source: Source,
  pub readonly answers: Map<Filter, Counts>,

  // How many of the answers are about each condition.
  mentions: Map<Condition, Int>,

  pub readonly budget: Budget,
  pub readonly used: Int,
}
  claim 0 <= @used <= @budget

pub fn Meter.new(source: Source, budget: Budget) -> Meter {
  Meter { source, answers: Map(), mentions: Map(), budget, used: 0 }
}

pub fn Meter.left(self) -> Int { @budget - @used }

pub fn Meter.knows(self, filter: Filter) -> Bool { @answers.has(filter) }

// Says whether these counts for a filter don't fit in the answer about some wider traffic, or have
// no room for a part that makes sense by itself.
pub fn Meter.contradicts(self, filter: Filter, counts: Counts) -> Bool {
  @answers.any(
    (other, answer) => (not counts.fits_in(answer) and filter.lies_in(other))
      or (answer.is_valid() and not answer.fits_in(counts) and other.lies_in(filter))
  )
}

// Returns an upper bound on the number of answers that are about parts of a slice.
pub fn Meter.most_known_in(self, slice: Slice) -> Int {
  slice.conditions.map(condition => @mentions.get(condition) else 0).min() else @used
}

// An answer is remembered, so asking again is free, and can't contradict it.
pub fn Meter.count(edit self, filter: Filter) -> Counts fails Stop {
  claim Metrics.count.calls.size == @used - old @used
  claim @budget == old @budget

  if @answers.get(filter) is some(known) { return known }
  if @used == @budget { fail :out_of_budget }

  @used += 1
  counts = Metrics.count(@source, filter) else fail :source_failed
  @answers[filter] = counts
  for condition in filter.slice.conditions { @mentions.increment(condition) }
  counts
}
