// Keeps the account of which slice is credited with which errors. The search only proposes slices,
// and this module decides, or has the search prove its case. So the rules hold however that's
// changed.

import ./counts { Counts, Window }
import ./evidence { Rise, rose_twice }
import ./filter { Filter, Slice, is_in, is_wider, passes }
import ./meter { Answers, keeps }
import ./split { Attribute, Part, is_split_by_all, splits_last }

pub type MinSample = Int where it >= 1

// A slice whose error rate got worse.
pub data Finding {
  // The slice, without any overlapping slices that were credited before it.
  filter: Filter,
  counts: Counts,

  // How many of its errors during the incident are put down to its worse rate.
  excess: Int,

  // True if it was compared with its past in every combination of the attributes that it doesn't
  // name. So was the traffic that it rose twice as much as, unless no shift there could matter.
  // If it's new, so were the old values beside it.
  is_fully_checked: Bool = false,

  // True if it names a new value. The baseline then stands in for its past, and is otherwise zero.
  is_new: Bool = false,
  baseline: Window = Window { requests: 0, errors: 0 },
}

// Returns the counts that a finding was judged by.
pub fn Finding.judged(self) -> Counts {
  if @is_new { Counts { ..@counts, before: @baseline } } else { @counts }
}

// A slice's rise, and the other traffic that it rose twice as much as. That's another value of an
// attribute, or else the traffic outside the slice.
pub data Contrast { own: Rise, other: Rise, other_value: Filter? }

// Why a slice wasn't ranked, in the order that they're reported.
pub type Reason =
  // It has fewer requests than the minimum sample in one of the windows. A new value only needs
  // them during the incident. Or it's a failing value whose past is too short to show a rise.
  | too_small
  // Its counts are impossible, or contradict those of the traffic around it or inside it.
  | inconsistent
  // It looks worse, but the budget couldn't cover its checks, or the service failed during them.
  | unchecked
  // Its rise can't be told apart from a shift in traffic.
  | traffic_shift
  // It's a new value that fails and is in no cause, and the old traffic beside it doesn't clear it.
  | no_old_traffic

// The sample is large enough, the counts are possible, the error rate rose, and the errors that
// aren't credited cover all that the old rate would give for the new traffic. A new finding's
// old rate is that of its baseline, which has room for any past of its own.
pub spec fn is_fair(finding: Finding, min_sample: Int) -> Bool {
  own = finding.counts.before
  before = if finding.is_new { finding.baseline } else { own }
  during = finding.counts.during
  before.requests >= min_sample
    and during.requests >= min_sample
    and (finding.is_new or finding.baseline == Window { requests: 0, errors: 0 })
    and 0 <= own.errors <= before.errors
    and 0 <= own.requests - own.errors <= before.requests - before.errors
    and 1 <= finding.excess <= during.errors <= during.requests
    and during.errors * before.requests > before.errors * during.requests
    and (during.errors - finding.excess) * before.requests >= before.errors * during.requests
}

pub spec fn is_marked(attributes: [Attribute], name: Str) -> Bool {
  any attribute in attributes { attribute.name == name and attribute.is_rollout }
}

// The filter names a value of a marked attribute that had too few requests before the incident, and
// the baseline is the service's answer about wider traffic.
pub spec fn has_baseline(
  answers: Answers,
  listed: [Attribute],
  min_sample: Int,
  filter: Filter,
  baseline: Window,
) -> Bool {
  opaque
  is_new = any condition in filter.slice.conditions {
    is_marked(listed, condition.attribute)
      and answers.get(Filter.of(condition)) is some(overall)
      and overall.before.requests < min_sample
  }

  is_new and any wider, counts in answers { is_wider(wider, filter) and counts.before == baseline }
}

proof fn baselines_last(answers: Answers, earlier: Answers, listed: [Attribute], min_sample: Int) {
  require keeps(answers, earlier)
  claim every filter: Filter {
    every baseline: Window {
      not has_baseline(earlier, listed, min_sample, filter, baseline)
        or has_baseline(answers, listed, min_sample, filter, baseline)
    }
  }
}

pub spec fn never_overlap(findings: [Finding]) -> Bool {
  every request: Map<Text, Text> { findings.count(each => passes(request, each.filter)) <= 1 }
}

pub spec fn add_up(findings: [Finding], rest: Counts, total: Counts) -> Bool {
  findings.sum(each => each.counts.before.requests) + rest.before.requests == total.before.requests
    and findings.sum(each => each.counts.before.errors) + rest.before.errors == total.before.errors
    and findings.sum(each => each.counts.during.requests) + rest.during.requests
      == total.during.requests
    and findings.sum(each => each.counts.during.errors) + rest.during.errors == total.during.errors
}

pub type Ledger {
  pub readonly total: Counts,
  pub readonly min_sample: MinSample,
  pub readonly findings: List<Finding>,

  // There's one of these for each finding.
  pub readonly contrasts: List<Contrast>,

  // The traffic that's in no finding.
  pub readonly rest: Counts,

  // The attributes that a slice has to be checked against.
  pub readonly listed: ProofOnly<List<Attribute>>,

  // The answers that the findings rest on.
  pub readonly answers: ProofOnly<Answers> = proof_only(Map()),
}
  claim @rest.is_valid() and add_up(@findings, @rest, @total)
  claim every finding in @findings { is_fair(finding, @min_sample) }
  claim never_overlap(@findings)
  claim @contrasts.size == @findings.size
  claim every at, contrast in @contrasts {
    at < @findings.size
      and contrast.own.counts == @findings[at].judged()
      and rose_twice(contrast.own, contrast.other)
  }
  claim every finding in @findings { @answers.get(finding.filter) == finding.counts }
  claim every finding in @findings { is_split_by_all(@answers, finding.filter, @listed) }
  claim every finding in @findings {
    not finding.is_new
      or has_baseline(@answers, @listed, @min_sample, finding.filter, finding.baseline)
  }

// No request that passes the filter is in a finding.
pub spec fn Ledger.is_uncredited(self, filter: Filter) -> Bool {
  opaque
  every request: Map<Text, Text> {
    if passes(request, filter) {
      every each in @findings { not passes(request, each.filter) }
    }
  }
}

// All the requests that have one value of an attribute, with the service's counts for them.
pub spec fn is_value(answers: Answers, filter: Filter, counts: Counts) -> Bool {
  filter.slice.conditions.size == 1 and filter.excluded.is_empty() and answers.get(filter) == counts
}

// What a slice may be compared with: all the traffic that's outside it and in no finding, or
// another value of an attribute that it names. That has to have requests in both windows.
pub spec fn Ledger.is_other_traffic(
  self,
  answers: Answers,
  own: Part,
  other_value: Filter?,
  counts: Counts,
) -> Bool {
  is_outside =
    other_value is none and own.counts.fits_in(@rest) and counts == @rest.without(own.counts)
  is_another_value = other_value is some(other)
    and is_value(answers, other, counts)
    and other.slice.is_apart_from(own.filter.slice)
  (is_outside or is_another_value) and counts.before.requests > 0 and counts.during.requests > 0
}

// The slice rose twice as much as some other traffic.
pub spec fn Ledger.is_contrast(self, answers: Answers, own: Part, contrast: Contrast) -> Bool {
  contrast.own.counts == own.judged()
    and @is_other_traffic(answers, own, contrast.other_value, contrast.other.counts)
    and rose_twice(contrast.own, contrast.other)
}

pub fn Ledger.new(
  total: Counts,
  min_sample: MinSample,
  listed: ProofOnly<List<Attribute>>,
) -> Ledger {
  require total.is_valid()

  Ledger { total, min_sample, findings: [], contrasts: [], rest: total, listed }
}

// Of two findings with the same excess, the earlier comes first.
pub fn Ledger.largest_first(self) -> List<Finding> {
  @findings.sorted_by(finding => -finding.excess)
}

// Returns the traffic that's in none of the `count` largest findings.
pub fn Ledger.rest_beside(self, count: Int) -> Counts {
  require count >= 0
  claim result.is_valid() and add_up(@largest_first().first_items(count), result, @total)

  var kept = @largest_first(), rest = @rest
  while kept.size > count {
    invariant rest.is_valid() and add_up(kept, rest, @total)
    invariant kept == @largest_first().first_items(max(kept.size, count))

    rest = rest.plus(kept.remove(kept.size - 1).counts)
  }

  rest
}

pub spec fn overlapping(findings: [Finding], slice: Slice) -> [Slice] {
  findings.map(finding => finding.filter.slice).filter(other => not slice.is_apart_from(other))
}

// Returns a filter for the requests in `slice` that aren't yet in a finding.
pub fn Ledger.uncredited(self, slice: Slice) -> Filter {
  claim result.slice == slice
  claim @is_uncredited(result)
  claim result.excluded == overlapping(@findings, slice)

  var excluded = List<Slice>()
  for finding in @findings {
    if not slice.is_apart_from(finding.filter.slice) { excluded.push(finding.filter.slice) }
  }

  Filter { slice, excluded }
}

// Returns a filter for the traffic that's outside a slice, and in none of the earlier findings.
pub fn outside_of(slice: Slice, earlier: [Finding]) -> Filter {
  claim result.slice.conditions.is_empty() and result.excluded.has(slice)

  var excluded = earlier.map(finding => finding.filter.slice)
  excluded.push(slice)
  Filter { slice: Slice.everything(), excluded }
}

// Credits a slice with its errors beyond those expected, or says why it can't be. The search passes
// the errors that it expects, given how traffic moved inside the slice, which can lower the credit
// but never raise it.
pub fn Ledger.credit(
  edit self,
  part: Part,
  expected: Int,
  contrast: Contrast,
  answers: ProofOnly<Answers>,
) -> Reason? {
  proved require @is_uncredited(part.filter)
  proved require keeps(answers, @answers) and answers.get(part.filter) == part.counts
  proved require is_split_by_all(answers, part.filter, @listed)
  proved require @is_contrast(answers, part, contrast)
  proved require if part.baseline is some(wider) {
    has_baseline(answers, @listed, @min_sample, part.filter, wider.counts.before)
  }

  claim identical(@answers, if result is none { answers } else { old @answers })
  claim @total == old @total and @min_sample == old @min_sample and @listed == old @listed
  claim @findings.size == old @findings.size + if result is none { 1 } else { 0 }
  claim if result is none { @rest.during.errors < old @rest.during.errors }
  claim result is none or identical(self, old self)

  (counts, judged) = (part.counts, part.judged())
  if not counts.fits_in(@rest) { return :inconsistent }
  if part.baseline is some(wider) and not counts.fits_in(wider.counts) { return :inconsistent }
  if not judged.has_sample(@min_sample) { return :too_small }

  excess = counts.during.errors - max(judged.expected_errors(), expected)
  if excess <= 0 { return :traffic_shift }

  finding = Finding {
    filter: part.filter,
    counts,
    excess,
    is_new: part.baseline is not none,
    baseline: (part.baseline?.counts else Counts.zero()).before,
  }

  // Without this, the proof only just passes.
  prove is_fair(finding, @min_sample)
  @rest = @rest.without(counts)
  @findings.push(finding)
  @contrasts.push(contrast)
  proof splits_last(answers, @answers)
  proof baselines_last(answers, @answers, @listed, @min_sample)
  @answers = answers
  none
}

// Takes back the latest finding. An earlier one can't go first, since the later ones' filters may
// leave it out.
pub fn Ledger.withdraw(edit self) -> Finding {
  require @findings.size > 0
  claim @total == old @total and @min_sample == old @min_sample and @listed == old @listed
  claim @findings + [result] == old @findings and identical(@answers, old @answers)
  claim result.counts.fits_in(@rest) and @answers.get(result.filter) == result.counts

  finding = @findings.remove(@findings.size - 1)
  @contrasts.truncate(@findings.size)
  @rest = @rest.plus(finding.counts)
  finding
}
