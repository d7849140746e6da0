// Asks the metrics service for counts, within a budget.

import ./counts { Counts }
import ./filter { Condition, Filter, Slice }

// Identifies the service to the host, which may be running several searches at once.
pub type Source = u64

pub type Budget = Int where it >= 1

pub port Metrics {
  // Counts the requests that pass the filter, or returns none if the service couldn't.
  count(source: Source, filter: Filter) -> Counts?
}

// Why no more can be asked.
pub type Stop = out_of_budget | source_failed

// A question to the service, and what it said.
pub data Query { filter: Filter, answer: Counts? }

// The queries that a function has sent so far.
pub spec fn sent() -> [Query] {
  Metrics.count.calls.map(call => Query { filter: call.args.filter, answer: call.result else none })
}

pub type Answers = Map<Filter, Counts>

pub type Meter {
  source: Source,
  pub readonly answers: Answers,

  // How many of the answers are about each condition.
  mentions: Map<Condition, Int>,

  pub readonly budget: Budget,
  pub readonly used: Int,

  has_failed: Bool = false,

  // Every query so far, with what the service said.
  pub readonly log: ProofOnly<List<Query>> = proof_only([]),
}
  claim 0 <= @used <= @budget
  // It has kept each answer, and made none up.
  claim every query in @log {
    if query.answer is some(counts) { @answers.get(query.filter) == counts }
  }
  claim every filter, counts in @answers { has_answer(@log, filter, counts) }
  claim @has_failed or every query in @log { query.answer is not none }
  claim is_orderly(@log)

pub spec fn has_answer(log: [Query], filter: Filter, counts: Counts) -> Bool {
  opaque
  any query in log { query.filter == filter and query.answer == counts }
}

// Each of the earlier answers is still there.
pub spec fn keeps(answers: Answers, earlier: Answers) -> Bool {
  every filter, counts in earlier { answers.get(filter) == counts }
}

// No filter is asked about twice, and nothing is asked after a failure.
pub spec fn is_orderly(log: [Query]) -> Bool {
  every later in 0..log.size {
    every earlier in 0..later {
      log[earlier].answer is not none and log[earlier].filter != log[later].filter
    }
  }
}

// The counts fit in each answer about wider traffic, and each possible answer about narrower
// traffic fits in them.
pub spec fn agrees_with(log: [Query], filter: Filter, counts: Counts) -> Bool {
  opaque
  every query in log {
    if query.answer is some(answer) {
      (not filter.lies_in(query.filter) or counts.fits_in(answer))
        and (not query.filter.lies_in(filter) or not answer.is_valid() or answer.fits_in(counts))
    }
  }
}

pub fn Meter.new(source: Source, budget: Budget) -> Meter {
  Meter { source, answers: Map(), mentions: Map(), budget, used: 0 }
}

pub fn Meter.left(self) -> Int { @budget - @used }

pub fn Meter.knows(self, filter: Filter) -> Bool { @answers.has(filter) }

// Returns the answers that may be about wider or narrower traffic than one of the filters. There
// may be very many others, so this saves going through them for each filter.
pub fn Meter.near(self, filters: [Filter]) -> Answers {
  claim every filter in filters { @has_all_near(result, filter) }

  if filters.any(filter => filter.slice.conditions.is_empty()) { return @answers }

  named = Set.of(filters.flat_map(filter => filter.slice.conditions))
  var near = Answers()
  for other, answer in @answers {
    invariant keeps(@answers, near)
    invariant every done, counts in @answers {
      _rest.has(done) or not mentions_any(done, named) or near.get(done) == counts
    }

    if mentions_any(other, named) { near[copy other] = answer }
  }

  prove every filter in filters { @has_all_near(near, filter) } by {
    prove every condition in filter.slice.conditions { named.has(condition) }
    prove named.has(filter.slice.conditions[0])
    prove every other, _ in @answers {
      if filter.lies_in(other) or other.lies_in(filter) { mentions_any(other, named) }
    }
  }

  near
}

// A filter with no conditions may be wider than any other.
fn mentions_any(filter: Filter, named: Set<Condition>) -> Bool {
  filter.slice.conditions.is_empty() or filter.slice.conditions.any(each => named.has(each))
}

pub spec fn Meter.has_all_near(self, near: Answers, filter: Filter) -> Bool {
  keeps(@answers, near) and every other, answer in @answers {
    if filter.lies_in(other) or other.lies_in(filter) { near.get(other) == answer }
  }
}

// Says whether these counts for a filter don't fit in the answer about some wider traffic, or have
// no room for a part that makes sense by itself.
pub fn Meter.contradicts(self, near: Answers, filter: Filter, counts: Counts) -> Bool {
  proved require @has_all_near(near, filter)
  claim result != agrees_with(@log, filter, counts)

  near.any(
    (other, answer) => (not counts.fits_in(answer) and filter.lies_in(other))
      or (answer.is_valid() and not answer.fits_in(counts) and other.lies_in(filter))
  )
}

// Returns an upper bound on the number of answers that are about parts of a slice.
pub fn Meter.most_known_in(self, slice: Slice) -> Int {
  slice.conditions.map(condition => @mentions.get(condition) else 0).min() else @used
}

// An answer is remembered, so asking again is free, and can't contradict it.
pub fn Meter.count(edit self, filter: Filter) -> Counts fails Stop {
  claim Metrics.count.calls.size == @used - old @used
  claim @budget == old @budget
  claim @log == old @log + sent()
  claim keeps(@answers, old @answers)
  claim if succeeds { @answers.get(filter) == result }

  if @answers.get(filter) is some(known) { return known }
  if @has_failed { fail :source_failed }
  if @used == @budget { fail :out_of_budget }

  @used += 1
  answer = Metrics.count(@source, filter)
  @log = proof_only(@log + [Query { filter, answer }])
  @has_failed = answer is none
  counts = answer else fail :source_failed
  @answers[filter] = counts
  for condition in filter.slice.conditions { @mentions.increment(condition) }
  counts
}
