// Lets a search rank the new values of a marked attribute, which have no past of their own.

part of search

// Adds a part's baseline if it names a new value, or sets it aside if the two don't agree.
fn Search.with_baseline(edit self, take part: Part) -> Part? fails Stop {
  claim if succeeds and result is some(same) {
    same.filter == old part.filter and same.counts == old part.counts
  }

  lifted = @survey.new_in(part.filter.slice)
  if lifted.is_empty() { return part }

  filter = part.filter.on_any(lifted)
  counts = @meter.count(filter)
  if not part.counts.fits_in(counts) or not counts.fits_in(@ledger.total) {
    @set_aside(part, :inconsistent)
    return none
  }

  Part { ..part, baseline: Frozen.of(Baseline { filter, counts }) }
}

// A baseline excuses a slice from having a past, so any that it has is checked before it's
// credited.
fn Search.has_own_baseline(self, part: Part) -> Bool {
  claim if result and part.baseline is some(wider) {
    has_baseline(
      @meter.answers, @ledger.listed, @ledger.min_sample, part.filter, wider.counts.before,
    )
  }

  wider = part.baseline else return true
  lifted = @survey.new_in(part.filter.slice)
  overall = @meter.answers.get(Filter.of(lifted.first() else return false)) else return false
  overall.before.requests < @ledger.min_sample
    and @meter.answers.get(part.filter.on_any(lifted)) == wider.counts
}

// Readies the parts of a split for a slice to be narrowed to one of them.
fn Search.with_baselines(
  edit self,
  whole: Part,
  take parts: List<Part>,
  attribute: Attribute,
) -> List<Part> fails Stop {
  proved require @are_inside(parts, whole)
  claim if succeeds { @are_inside(result, whole) }

  if not @survey.rollouts.has(attribute.name) { return parts }

  var ready = List<Part>()
  for part in parts {
    invariant Metrics.count.calls.size + @meter.left() == old @meter.left()

    if part.counts.during.requests < @ledger.min_sample { continue }
    if @with_baseline(part) is some(usable) { ready.push(usable) }
  }

  ready
}

// Drops the most promising part for as long as it names a new value that the whole doesn't, and
// that isn't shown worse than the old ones. The whole is then judged as if that value weren't new.
fn Search.vetted(edit self, take parts: List<Part>, whole: Part) -> List<Part> fails Stop {
  proved require @are_smaller(parts, whole)
  claim if succeeds { @are_smaller(result, whole) }

  if @survey.rollouts.is_empty() { return parts }

  named = @survey.new_in(whole.filter.slice)
  var left = parts
  while most_promising(left, whole) is some(at) {
    decreases left.size
    invariant Metrics.count.calls.size + @meter.left() == old @meter.left()

    if @survey.new_in(left[at].filter.slice) == named { break }
    if not @is_value_not_shown_worse(left[at]) and @standing_of(left[at]) == :worse { break }

    _ = left.remove(at)
  }

  left
}

// Says whether a part is all the traffic of a new value that wasn't shown worse in its trial.
// Finding that out again could leave too few queries for the place where it runs.
fn Search.is_value_not_shown_worse(self, part: Part) -> Bool {
  value = Filter { slice: Slice { conditions: @survey.new_in(part.filter.slice) }, excluded: [] }
  @meter.answers.get(value) == part.counts and @is_not_shown_worse(value)
}

// Says whether a slice has had a trial, which left no case against it.
fn Search.is_not_shown_worse(self, filter: Filter) -> Bool {
  @trials.get(filter)?.standing is some(:cleared | :undecided)
}
