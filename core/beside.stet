// Compares a new value with the old values beside it. All counts here have to be valid.

import ./counts { Counts }
import ./evidence { Evidence, is_beyond_chance, max_rounding, rate, rise, weigh }

// One combination of the other attributes, in which both sides have requests during the incident.
pub data Pair {
  newer: Counts,

  // All the old values together, which have to have a past, and then as far apart as they're known.
  older: Counts,
  values: List<Counts>,

  // The requests on other new values during the incident, or the most that there can be.
  crowd: F64 = 0.0,
}

// `past` is the old values' counts, or those that they borrow a past from.
pub fn Pair.of(newer: Counts, older: Counts, past: Counts) -> Pair {
  together = older.against(past)
  Pair { newer, older: together, values: [together] }
}

// How a new value's rise compares with the old values' beside it.
pub type Gap =
  // It's clearly twice theirs.
  | twice
  // It's only twice theirs if the new value didn't take over traffic that already failed.
  | twice_unless_inherited
  // It isn't clearly twice theirs. That alone doesn't clear the new value.
  | not_twice
  // One side has under the minimum sample where they meet.
  | too_few

// What a new value's trial comes to.
pub type Standing =
  // It rose twice as much as the old values.
  | worse
  // It did worse than they did, but may only have taken over traffic that already failed.
  | inherited
  // Beyond chance, they did about as badly, or it did far better beside them than overall.
  | cleared
  // There are too few requests where they meet to tell either way.
  | undecided
  // The two sides' counts contradict each other.
  | inconsistent

// How to allow for traffic that moved between the old values. `at_worst` holds however it moved.
pub type Mix = at_worst | by_value

// What the pairs come to, when each is weighed by the new value's requests.
pub type Balance {
  requests: i128,
  old_requests: i128,

  // The new value's errors beyond its baseline. Then the same within the limit on a borrowed past,
  // and its errors beyond those of the flakiest traffic that it may have taken over.
  excess: F64 = 0.0,
  within_limit: F64 = 0.0,
  beyond_takeover: F64 = 0.0,

  // The excess that it would have if it had risen as the old values did.
  old_excess: F64 = 0.0,

  // The variance of the gap between the sides, and what that would be if they had failed alike.
  variance: F64 = 0.0,
  if_shared: F64 = 0.0,

  // The new value's errors, and those that it would have at the old values' rate.
  errors: F64 = 0.0,
  old_errors: F64 = 0.0,
}

pub fn Balance.of(pairs: [Pair], mix: Mix) -> Balance {
  var balance = Balance {
    requests: pairs.sum(pair => i128(pair.newer.during.requests)),
    old_requests: pairs.sum(pair => i128(pair.older.during.requests)),
  }

  for pair in pairs { balance.add(pair, mix) }
  balance
}

fn Balance.add(edit self, pair: Pair, mix: Mix) {
  (own, other) = (pair.newer.during, pair.older.during)
  (requests, errors, old_requests) = (F64(own.requests), F64(own.errors), F64(other.requests))
  baseline = pair.baseline()
  growth = (requests + old_requests + pair.crowd) / pair.past_requests()
  (old_past, taken_over) = match mix {
    :at_worst => (0.0, baseline * pair.past_requests() * growth)
    :by_value => (pair.past_by_value(), pair.most_taken_over(growth))
  }

  excess = errors - baseline * requests
  origin_excess = excess + F64(other.errors) - baseline * old_requests
  @excess += excess
  @within_limit += min(excess, max(origin_excess, 0.0))
  @beyond_takeover += errors - taken_over
  @old_excess += requests * (rate(other) - old_past)

  scale = requests * requests / old_requests
  doubt = if mix == :by_value { requests * requests * pair.mix_variance() } else { 0.0 }
  @variance += errors + scale * rate(other) + doubt
  @if_shared += scale * rate(own)
  @errors += errors
  @old_errors += requests * rate(other)
}

fn Pair.past_requests(self) -> F64 { F64(@newer.before.requests) + F64(@older.before.requests) }

fn Pair.baseline(self) -> F64 {
  (F64(@newer.before.errors) + F64(@older.before.errors)) / @past_requests()
}

// Returns the rate that the old values would have now, if each had kept its own.
fn Pair.past_by_value(self) -> F64 {
  evidence = weigh(@values, @older)
  (evidence.expected - evidence.doubt) / F64(@older.during.requests)
}

// The chance in the past cancels out of the gap, except as far as the old values' shares changed.
fn Pair.mix_variance(self) -> F64 {
  @values.filter(value => value.before.requests > 0).sum(value => {
    past = F64(value.before.requests)
    change = F64(value.during.requests) / F64(@older.during.requests) - past / @past_requests()
    change * change * max(rate(value.before), @baseline()) / past
  })
}

// Returns the errors that the new value would have if it took the flakiest of the traffic that the
// old values lost.
fn Pair.most_taken_over(self, growth: F64) -> F64 {
  var left = F64(@newer.during.requests), errors = 0.0
  for value in @values.sorted_by(value => -rate(value.before)) {
    lost = growth * F64(value.before.requests) - F64(value.during.requests)
    taken = min(max(lost, 0.0), left)
    errors += taken * rate(value.before)
    left -= taken
  }

  errors + left * @baseline()
}

pub fn Balance.gap(self, min_sample: Int) -> Gap {
  if min(@requests, @old_requests) < min_sample { return :too_few }
  if @is_twice(min(@within_limit, @beyond_takeover)) { return :twice }

  if @is_twice(@excess) { :twice_unless_inherited } else { :not_twice }
}

// This takes all of the new value's traffic, and what that shows when each combination is compared
// with its own baseline.
pub fn Balance.standing(self, min_sample: Int, overall: Counts, by_cells: Evidence) -> Standing {
  match @gap(min_sample) {
    :twice => :worse
    :twice_unless_inherited => :inherited
    :not_twice if @clears(overall, by_cells) => :cleared
    :not_twice | :too_few => :undecided
  }
}

// Old values that improved don't make a new one's rise any more real.
fn Balance.is_twice(self, excess: F64) -> Bool {
  low = max(@old_excess, 0.0)
  excess + max_rounding * (@errors + @old_errors) >= 2.0 * low
    and is_beyond_chance(excess - low, max(@variance, @if_shared))
}

// Says whether the pairs speak for a new value, beyond chance.
fn Balance.clears(self, overall: Counts, by_cells: Evidence) -> Bool {
  if @is_near(@excess, @old_excess) { return true }

  // If it only runs where traffic already failed, there are no rises to compare.
  if not by_cells.shows_worsening() {
    return @is_near(@errors, @old_errors) or @is_far_below(rise(overall))
  }

  @is_far_below(rate(overall.during) - by_cells.expected / F64(overall.during.requests))
}

// A new value that was lucky has a low variance, so it's also judged as if it had failed alike.
fn Balance.is_near(self, own: F64, older: F64) -> Bool {
  own < 2.0 * older and is_beyond_chance(older, max(@variance, @old_errors))
}

// If the old values improved, the new one should have too.
fn Balance.is_far_below(self, overall_rise: F64) -> Bool {
  own = @excess - min(@old_excess, 0.0)
  missing = overall_rise * F64(@requests) - own
  own <= missing and is_beyond_chance(missing, @errors + missing)
}

// Returns how far the new value's rise is beyond twice the old ones'.
pub fn Balance.margin(self, min_sample: Int) -> F64 {
  if @gap(min_sample) == :too_few { return -F64.infinity() }

  (@within_limit - 2.0 * @old_excess) / F64(@requests)
}
