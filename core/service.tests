// A metrics service for tests, which can fail, and remembers what it was asked.

import ./counts { Counts }
import ./filter { Filter }
import ./meter { Metrics, Source }
import ./traffic { Traffic }

pub data Faults {
  // The service fails for good once it has given this many answers.
  answers: Int? = none,

  // How many times each query fails before it's answered. Those beyond the list never fail.
  failures: List<Int> = [],
}

// One query fails this many times, after so many others have been answered.
pub fn burst(after: Int, failures: Int) -> Faults {
  Faults { failures: List.filled(after, 0) + [failures] }
}

pub data Service {
  traffic: Traffic,
  faults: Faults,

  // Every try in order, and just those that got past the faults.
  asked: List<Filter> = [],
  answered: List<Filter> = [],
}

pub Service is Metrics {
  fn count(edit self, _source: Source, filter: Filter) -> Counts? {
    @asked.push(filter)
    at = @answered.size
    if @faults.answers == at { return none }
    if at < @faults.failures.size and @faults.failures[at] > 0 {
      @faults.failures[at] -= 1
      return none
    }

    @answered.push(filter)
    @traffic.answer(filter)
  }

  fn may_send(self, _source: Source, _filter: Filter) -> Bool { true }
}
