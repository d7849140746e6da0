// Asks the metrics service for counts, within a budget.

import ./counts { Counts }
import ./filter { Condition, Filter, Slice }

// Identifies the service to the host, which may be running several searches at once.
pub type Source = u64

pub type Budget = Int where it >= 1

// How many more times a query that fails may be sent.
pub type Retries = Int where it >= 0

pub port Metrics {
  // Counts the requests that pass the filter, or returns none if the service couldn't.
  count(source: Source, filter: Filter) -> Counts?

  // Says whether a query may be sent, which it then is. It may not if the caller has given up, or
  // the service has crashed. This is asked before each try, so that every count reaches the
  // service.
  may_send(source: Source, filter: Filter) -> Bool
}

// Why no more can be asked.
pub type Stop = out_of_budget | source_failed

// One try of a question to the service, and what it said.
pub data Query { filter: Filter, answer: Counts? }

// The queries that a function has sent so far.
pub spec fn sent() -> [Query] {
  Metrics.count.calls.map(call => Query { filter: call.args.filter, answer: call.result else none })
}

pub type Answers = Map<Filter, Counts>

pub type Meter {
  source: Source,
  pub readonly answers: Answers,

  // How many of the answers are about each condition.
  mentions: Map<Condition, Int>,

  pub readonly budget: Budget,
  pub readonly retries: Retries,

  // The queries that have been sent, and how many of those were retries.
  pub readonly used: Int,
  pub readonly retried: Int = 0,

  // True once a query's last try has failed, or the host has refused to send one.
  has_failed: Bool = false,

  // Every query so far, with what the service said.
  pub readonly log: ProofOnly<List<Query>> = proof_only([]),
}
  claim 0 <= @retried <= @used <= @budget
  // It has kept each answer, and made none up.
  claim every query in @log {
    if query.answer is some(counts) { @answers.get(query.filter) == counts }
  }
  claim every filter, counts in @answers { has_answer(@log, filter, counts) }
  claim @has_failed or every query in @log { @answers.has(query.filter) }
  claim @has_failed or @log.size == 0 or @log[@log.size - 1].answer is not none
  claim is_orderly(@log, @retries) and @retried == retries_in(@log)

pub spec fn has_answer(log: [Query], filter: Filter, counts: Counts) -> Bool {
  opaque
  any query in log { query.filter == filter and query.answer == counts }
}

// Each of the earlier answers is still there.
pub spec fn keeps(answers: Answers, earlier: Answers) -> Bool {
  every filter, counts in earlier { answers.get(filter) == counts }
}

// A filter is only asked about again straight after it has failed, and at most `retries` more
// times. Nothing else is asked after a failure.
pub spec fn is_orderly(log: [Query], retries: Int) -> Bool {
  opaque
  every later in 1..log.size {
    is_retry = log[later - 1].answer is none
    (not is_retry or log[later].filter == log[later - 1].filter) and every earlier in 0..later {
      log[earlier].filter != log[later].filter or (is_retry and later - earlier <= retries)
    }
  }
}

// In an orderly log, there's one retry after each failure, unless that comes last.
pub spec fn retries_in(log: [Query]) -> Int {
  opaque
  log[..max(log.size - 1, 0)].count(query => query.answer is none)
}

// The counts fit in each answer about wider traffic, and each possible answer about narrower
// traffic fits in them.
pub spec fn agrees_with(log: [Query], filter: Filter, counts: Counts) -> Bool {
  opaque
  every query in log {
    if query.answer is some(answer) {
      (not filter.lies_in(query.filter) or counts.fits_in(answer))
        and (not query.filter.lies_in(filter) or not answer.is_valid() or answer.fits_in(counts))
    }
  }
}

pub fn Meter.new(source: Source, budget: Budget, retries: Retries = 0) -> Meter {
  Meter { source, answers: Map(), mentions: Map(), budget, retries, used: 0 }
}

pub fn Meter.left(self) -> Int { @budget - @used }

pub fn Meter.knows(self, filter: Filter) -> Bool { @answers.has(filter) }

// Returns the answers that may be about wider or narrower traffic than one of the filters. There
// may be very many others, so this saves going through them for each filter.
pub fn Meter.near(self, filters: [Filter]) -> Answers {
  claim every filter in filters { @has_all_near(result, filter) }

  if filters.any(filter => filter.slice.conditions.is_empty()) { return @answers }

  named = Set.of(filters.flat_map(filter => filter.slice.conditions))
  var near = Answers()
  for other, answer in @answers {
    invariant keeps(@answers, near)
    invariant every done, counts in @answers {
      _rest.has(done) or not mentions_any(done, named) or near.get(done) == counts
    }

    if mentions_any(other, named) { near[copy other] = answer }
  }

  prove every filter in filters { @has_all_near(near, filter) } by {
    prove every condition in filter.slice.conditions { named.has(condition) }
    prove named.has(filter.slice.conditions[0])
    prove every other, _ in @answers {
      if filter.lies_in(other) or other.lies_in(filter) { mentions_any(other, named) }
    }
  }

  near
}

// A filter with no conditions may be wider than any other.
fn mentions_any(filter: Filter, named: Set<Condition>) -> Bool {
  filter.slice.conditions.is_empty() or filter.slice.conditions.any(each => named.has(each))
}

pub spec fn Meter.has_all_near(self, near: Answers, filter: Filter) -> Bool {
  keeps(@answers, near) and every other, answer in @answers {
    if filter.lies_in(other) or other.lies_in(filter) { near.get(other) == answer }
  }
}

// Says whether these counts for a filter don't fit in the answer about some wider traffic, or have
// no room for a part that makes sense by itself.
pub fn Meter.contradicts(self, near: Answers, filter: Filter, counts: Counts) -> Bool {
  proved require @has_all_near(near, filter)
  claim result != agrees_with(@log, filter, counts)

  near.any(
    (other, answer) => (not counts.fits_in(answer) and filter.lies_in(other))
      or (answer.is_valid() and not answer.fits_in(counts) and other.lies_in(filter))
  )
}

// Returns an upper bound on the number of answers that are about parts of a slice.
pub fn Meter.most_known_in(self, slice: Slice) -> Int {
  slice.conditions.map(condition => @mentions.get(condition) else 0).min() else @used
}

// An answer is remembered, so asking again is free, and can't contradict it.
pub fn Meter.count(edit self, filter: Filter) -> Counts fails Stop {
  claim Metrics.count.calls.size == @used - old @used
  claim @budget == old @budget
  claim @log == old @log + sent()
  claim keeps(@answers, old @answers)
  claim if succeeds { @answers.get(filter) == result }

  // It only gives up on a query when the retries or the budget run out, or the host says to.
  claim if fails and not old @has_failed {
    Metrics.count.calls.size == 1 + @retries or @left() == 0 or Metrics.may_send returned false
  }

  claim fails or @has_failed == old @has_failed

  if @answers.get(filter) is some(known) { return known }
  if @has_failed { fail :source_failed }
  if @used == @budget { fail :out_of_budget }
  if not Metrics.may_send(@source, filter) {
    @has_failed = true
    fail :source_failed
  }

  // Each retry comes out of the budget too.
  (answer, retried) = ask(@source, filter, min(@retries, @left() - 1))
  @used += 1 + retried
  @retried += retried
  @log = proof_only(@log + tries(filter, retried, answer))
  @has_failed = answer is none
  counts = answer else fail :source_failed
  @answers[filter] = counts
  for condition in filter.slice.conditions { @mentions.increment(condition) }
  counts
}

// Sends a query until it's answered or can't be tried again. Returns the last try's answer, and how
// many times it was sent again.
fn ask(source: Source, filter: Filter, retries: Retries) -> (Counts?, Int) {
  claim 0 <= result.1 <= retries and sent() == tries(filter, result.1, result.0)
  claim result.0 is not none or result.1 == retries or Metrics.may_send returned false

  var answer = Metrics.count(source, filter), retried = 0
  while answer is none and retried < retries and Metrics.may_send(source, filter) {
    answer = Metrics.count(source, filter)
    retried += 1
  }

  (answer, retried)
}

spec fn tries(filter: Filter, failures: Int, answer: Counts?) -> [Query] {
  range_list(0, failures).map(_ => Query { filter, answer: none }) + [Query { filter, answer }]
}
