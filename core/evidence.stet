// Estimates whether an error rate really got worse. These floats only steer the search, and the
// ledger checks whatever it proposes in whole numbers. All counts here have to be valid.

import ./counts { Counts, Window }
import ./filter { Slice }

// A rise has to be this many standard deviations above chance. That's strict because a search makes
// hundreds of comparisons.
const min_deviations = 4.0

// A part's past is too thin to go by if it has fewer errors than this, and the part then grew more
// than this many times as much as the whole. Each chance error would stand for very many.
const min_telling_errors = 100
const max_growth = 20.0

// Some parts are tested together once for each of these limits on a part's say. Without a limit,
// the chance in large, steady parts drowns out one that got far busier, however badly it fails.
//
// A part that grew n times has a say of 1 / (n + 1), so the first is no limit at all. Each of the
// others is about an eighth of the one before. They give an equal say to all the parts that grew up
// to about 7, 60, 500 and 4,000 times, so that one test comes near any growth in that range.
const say_limits = [1.0, 0.125, 0.016, 0.002, 0.00025]
const say_tests = say_limits.size

// Exactly twice a rise is enough, so this allows for a float's relative error.
pub const max_rounding = 1e-13

// What some parts of the traffic show, when each is compared only with its own past. Traffic that
// moves from one part to another therefore doesn't look like a worse rate.
pub data Evidence {
  // The errors that the parts would have had at their old rates.
  expected: F64 = 0.0,

  // How many of those are only the benefit of the doubt about a part that lacks a past.
  doubt: F64 = 0.0,

  // How many of them are only expected because a part's origin has too little excess to hold them.
  excused: F64 = 0.0,

  // The errors beyond the old rates, and their variance. They're weighted as in the
  // Cochran-Mantel-Haenszel test, so that a part with hardly any past has hardly any say.
  // There's one of each for each of `say_limits`.
  signal: [F64; say_tests] = [0.0; say_tests],
  variance: [F64; say_tests] = [0.0; say_tests],
}

// Says whether a part had no requests before, or so few that its old rate is mostly chance.
pub fn lacks_past(part: Counts, whole: Counts) -> Bool {
  if part.before.requests == 0 { return true }

  part.before.errors < min_telling_errors and growth(part) > max_growth * max(growth(whole), 1.0)
}

fn growth(counts: Counts) -> F64 { F64(counts.during.requests) / F64(counts.before.requests) }

// Says whether a part grew so much that its past can't show a rise, though it now fails clearly
// more often than the whole did before, and didn't then.
pub fn may_hide_rise(part: Counts, whole: Counts) -> Bool {
  require part.fits_in(whole)

  growth(part) > max_growth
    and is_worse(part.against(whole))
    and not is_worse(Counts { before: whole.before, during: part.before })
    and (not is_worse(part) or is_held_back(part, whole.without(part), whole))
}

// Says whether a part rose twice as much as the others by the whole's past, while its own past may
// be too short to show the gap. That allows twice the variance, since the checks differ a little.
fn is_held_back(part: Counts, others: Counts, whole: Counts) -> Bool {
  others.has_sample(1)
    and Rise { counts: part.against(whole), shift: 0.0 }.is_twice(Rise {
      counts: others,
      shift: 0.0,
    })
    and not is_beyond_chance(rise(part) - rise(others), 2.0 * rise_variance(part))
}

// Weighs some parts of `whole`. One that lacks a past, such as a new version, is compared with the
// past of the whole.
pub fn weigh(parts: [Counts], whole: Counts) -> Evidence {
  var evidence = Evidence {}
  for part in parts {
    _ = evidence.add(part, whole, if lacks_past(part, whole) { [whole] } else { [] })
  }

  evidence
}

// Traffic that a part with no past, or hardly any, may have come from. It includes that part.
pub data Origin { slice: Slice, counts: Counts }

// A part of a slice. It only has origins if it lacks a past.
pub data Traced { counts: Counts, origins: List<Origin> }

pub fn Traced.likeliest_origin(self) -> Counts? {
  @origins.min_by(origin => share_kept(origin.counts, @counts))?.counts
}

// Puts a new value's requests in place of its baseline's. Their origin is that baseline, unless it
// had to borrow a past itself.
pub fn Traced.lent_to(self, own: Counts, baseline: Slice) -> Traced {
  if not @origins.is_empty() {
    return Traced { counts: own.against(@counts), origins: @origins }
  }

  origin = Origin { slice: baseline, counts: @counts }
  Traced { counts: own.against(Counts.zero()), origins: [origin] }
}

// A part that borrowed a past: its errors beyond that, and what went into the test of chance.
type Borrower { excess: F64, compared: Counts }

// Weighs some parts of `whole`. Those that borrow a past count for no more excess than any of their
// origins has, since the rest of their errors may only have moved. If they share an origin, that
// goes for all of them together, so those that improved are taken first. And all the parts together
// count for no more than `most`.
pub fn weigh_traced(parts: [Traced], whole: Counts, most: F64 = F64.infinity()) -> Evidence {
  var evidence = Evidence {}, borrowers = List<(Borrower, read Traced)>()
  for part in parts {
    origins = part.origins.map(origin => origin.counts)
    if evidence.add(part.counts, whole, origins) is some(borrower) {
      borrowers.push((borrower, part))
    }
  }

  borrowers.sort_by(each => each.0.excess)
  var spare = Map<Origin, F64>(), left = most
  for (borrower, part) in borrowers {
    var allowed = min(borrower.excess, left)
    for origin in part.origins {
      allowed = min(allowed, spare.get_or_insert(origin, max(excess(origin.counts), 0.0)))
    }

    for origin in part.origins { spare.get_or_insert(origin, 0.0) -= allowed }
    left -= allowed
    if allowed < borrower.excess { evidence.excuse(borrower, allowed) }
  }

  evidence
}

// Takes back a part's excess beyond what's allowed.
fn Evidence.excuse(edit self, part: Borrower, allowed: F64) {
  @expected += part.excess - allowed
  @excused += part.excess - allowed
  for at, limit in say_limits {
    @signal[at] -= min(weight(part.compared), limit) * max(excess(part.compared) - allowed, 0.0)
  }
}

// Adds a part of `whole`. If it lacks a past, it's compared with the worst of its `origins`, unless
// it can't have come from any.
fn Evidence.add(edit self, part: Counts, whole: Counts, origins: [Counts]) -> Borrower? {
  possible = origins.filter(origin => may_come_from(part, origin))
  worst = possible.max_by(origin => old_rate(part, origin, whole)) else part
  likeliest = possible.min_by(origin => share_kept(origin, part)) else part
  highest = max(old_rate(part, worst, whole), old_rate(part, part, whole))
  @expected += F64(part.during.requests) * highest
  @doubt += F64(part.during.requests) * (highest - old_rate(part, likeliest, whole))
  compared = if part.before.requests > 0 { part } else { Counts { ..part, before: worst.before } }
  @compare(compared)
  if possible.is_empty() { return none }

  Borrower { excess: F64(part.during.requests) * (rate(part.during) - highest), compared }
}

// A thin past can excuse the part's own errors, but no others.
fn old_rate(part: Counts, origin: Counts, whole: Counts) -> F64 {
  past = rate(origin.before)
  if lacks_past(origin, whole) { min(past, rate(part.during)) } else { past }
}

// A part with a thin past didn't come from traffic that's clearly unlike it, either then or now.
fn may_come_from(part: Counts, origin: Counts) -> Bool {
  if part.before.requests == 0 { return true }

  is_healthier_now = is_worse(Counts { before: part.during, during: origin.before })
  could_have_rate(part.before, rate(origin.before)) and not is_healthier_now
}

// This is a likelihood ratio test, since standard deviations mislead when errors are so few.
fn could_have_rate(window: Window, usual_rate: F64) -> Bool {
  (seen, usual) = (F64(window.errors), F64(window.requests) * usual_rate)
  surprise = usual - seen + if seen > 0.0 { seen * (seen / usual).ln() } else { 0.0 }
  2.0 * surprise <= min_deviations.powi(2)
}

// Returns how much of its old traffic an origin still has without the part. The one that the part
// came from has lost some.
fn share_kept(origin: Counts, part: Counts) -> F64 {
  (F64(origin.during.requests) - F64(part.during.requests)) / F64(origin.before.requests)
}

fn Evidence.compare(edit self, counts: Counts) {
  if not counts.has_sample(1) { return }

  (full_say, errors, variance) = (weight(counts), excess(counts), excess_variance(counts))
  for at, limit in say_limits {
    say = min(full_say, limit)
    @signal[at] += say * errors
    @variance[at] += say * say * variance
  }
}

fn weight(counts: Counts) -> F64 {
  past = F64(counts.before.requests)
  past / (past + F64(counts.during.requests))
}

pub fn Evidence.shows_worsening(self) -> Bool {
  for at, signal in @signal {
    if is_beyond_chance(signal, @variance[at]) { return true }
  }

  false
}

pub fn is_worse(counts: Counts) -> Bool {
  counts.has_sample(1) and is_beyond_chance(excess(counts), excess_variance(counts))
}

// Returns how much the error rate went up.
pub fn rise(counts: Counts) -> F64 { rate(counts.during) - rate(counts.before) }

// Returns the most that the rate may really have gone up, allowing for chance.
pub fn highest_rise(counts: Counts) -> F64 {
  if not counts.has_sample(1) { return F64.infinity() }

  rise(counts) + min_deviations * rise_variance(counts).sqrt()
}

// Says whether the rate rose more in `part` than in `others`, beyond chance. Nothing stands out
// from traffic that's missing from either window.
pub fn stands_out(part: Counts, others: Counts) -> Bool {
  claim if result { others.during.requests > 0 }

  part.has_sample(1)
    and others.has_sample(1)
    and is_beyond_chance(rise(part) - rise(others), rise_variance(part) + rise_variance(others))
}

// A rise in the error rate. `shift` is the part of it that comes from traffic moving between
// flakier and healthier parts, and may be negative. The counts have requests in both windows.
//
// `doubt` is the part of the shift that's only the benefit of the doubt. A suspect gets that, and
// the traffic that it's compared with doesn't, since it would hide a rise that they share.
pub data Rise { counts: Counts, shift: F64, doubt: F64 = 0.0 }

// Says whether some traffic is being judged, or is what a suspect is compared with.
pub type Role = suspect | other

// Takes what the parts of the traffic show when each is compared with its own past. Only a suspect
// has errors excused.
pub fn Rise.beyond(counts: Counts, evidence: Evidence, role: Role) -> Rise {
  requests = F64(counts.during.requests)
  expected = if role == :suspect { evidence.expected } else { evidence.expected - evidence.excused }
  shift = expected / requests - rate(counts.before)
  Rise { counts, shift, doubt: evidence.doubt / requests }
}

// However the traffic moved, no more than all of its errors can be new.
pub fn Rise.at_most(counts: Counts) -> Rise { Rise.beyond(counts, Evidence {}, :other) }

pub fn Rise.shifted_errors(self) -> F64 { @shift * F64(@counts.during.requests) }

// The rate during the incident, less the rate before it and what's put down to a shift.
spec fn net_rise(of: Rise) -> F64 {
  share_failed(of.counts.during) - share_failed(of.counts.before) - of.shift
}

spec fn share_failed(window: Window) -> F64 {
  if window.requests == 0 { 0.0 } else { F64(window.errors) / F64(window.requests) }
}

// The one rise is at least twice the other, give or take rounding.
pub spec fn rose_twice(own: Rise, other: Rise) -> Bool {
  opaque
  rounding = 1e-13 * (share_failed(own.counts.during) + share_failed(other.counts.during))
  net_rise(own) + rounding >= 2.0 * (net_rise(other) + other.doubt)
}

// Says whether this is at least twice the other rise, when the shifts are left out of both. The gap
// also has to be beyond chance, or a few lucky requests would make any slice look guilty.
pub fn Rise.is_twice(self, other: Rise) -> Bool {
  claim if result { rose_twice(self, other) }

  (high, low) = (rise(@counts) - @shift, rise(other.counts) - other.shift + other.doubt)
  slack = max_rounding * (rate(@counts.during) + rate(other.counts.during))

  // Traffic with few errors has a low variance, so it's also judged as if it had shared the rise.
  if_shared = (rate(other.counts.during) + high - low) / F64(other.counts.during.requests)
  variance = max(rise_variance(@counts) + rise_variance(other.counts), if_shared)
  high + slack >= 2.0 * low and is_beyond_chance(high - low, variance)
}

// Scores how well a part separates the rise from the other traffic, as a regression tree would. A
// part that just has its share of a cause scores about 0, and one that rose less scores below that.
pub fn promise(part: Counts, others: Counts) -> F64 {
  gap = rise(part) - rise(others)
  share = F64(others.during.requests) / F64(i128(part.during.requests) + others.during.requests)
  F64(part.during.requests) * share * gap * gap.abs()
}

pub fn rate(window: Window) -> F64 {
  if window.requests == 0 { 0.0 } else { F64(window.errors) / F64(window.requests) }
}

pub fn excess(counts: Counts) -> F64 { F64(counts.during.requests) * rise(counts) }

// The first term is the chance in the errors themselves, and the second is the doubt about the old
// rate. That uses both windows' errors, since a short past may have had none just by luck. If it
// had more than its share, that may be luck too.
fn excess_variance(counts: Counts) -> F64 {
  (past, present) = (F64(counts.before.requests), F64(counts.during.requests))
  pooled = (F64(counts.before.errors) + F64(counts.during.errors)) / (past + present)
  higher = max(pooled, rate(counts.before))
  F64(counts.during.errors) + present * present * higher * (1.0 - pooled) / past
}

fn rise_variance(counts: Counts) -> F64 {
  excess_variance(counts) / F64(counts.during.requests).powi(2)
}

pub fn is_beyond_chance(signal: F64, variance: F64) -> Bool {
  signal > min_deviations * variance.sqrt()
}
