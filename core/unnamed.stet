// Lists the failing values that no cause names, so that none of them goes unmentioned.

part of search

// Returns the values that no cause names, with the most errors first.
fn Search.unnamed(self, values: [Part]) -> List<Part> {
  if values.is_empty() { return [] }

  named = Set.of(@ledger.findings.flat_map(finding => finding.filter.slice.conditions))
  values
    .filter(value => not value.filter.slice.conditions.any(condition => named.has(condition)))
    .sorted_by(value => value.counts.during.errors)
    .reversed()
}

// A new value may never have been judged, as when there's no other traffic for it to stand out
// from. This only fails if the service does.
fn Search.try_unnamed(edit self) fails Stop {
  for value in @unnamed(@survey.failing) {
    invariant Metrics.count.calls.size + @meter.left() == old @meter.left()

    _ = @standing_of(value, :thorough) catch :out_of_budget {}
  }
}

// Lists the failing values that no cause names. A new one is only left out if the old traffic
// beside it has cleared it.
fn Search.list_unnamed(edit self, has_stopped_short: Bool) {
  for value in @unnamed(@survey.outgrown) {
    if not @unranked.has(value.filter.slice) { @set_aside(value, :too_small) }
  }

  for value in @unnamed(@survey.failing) {
    trial = @trials.get(value.filter)
    if @unranked.get(value.filter.slice) is some(earlier) and keeps_reason(earlier.reason, trial) {
      continue
    }

    reason: Reason? = match trial {
      some(made) => reason_to_list(made.standing, made.is_lumped, has_stopped_short)
      none => :unchecked
    }

    if reason is some(why) { @set_aside(value, why) }
  }
}

// A lumped trial can't clear a value or speak against it, since the old traffic may be elsewhere.
// A search that stopped short might have gone on to name a value that did worse.
table reason_to_list(standing: Standing, is_lumped: Bool, has_stopped_short: Bool) -> Reason? {
  :cleared or :worse   | true | _    => :unchecked
  :worse               | _    | true => :unchecked
  :cleared             | _    | _    => none
  :worse or :undecided | _    | _    => :no_old_traffic
  :inherited           | _    | _    => :traffic_shift
  :inconsistent        | _    | _    => :inconsistent
}

// A value that's already listed keeps its reason, unless its trial couldn't decide. That's then the
// more useful thing to know, as long as its counts are consistent.
fn keeps_reason(earlier: Reason, trial: Trial?) -> Bool {
  earlier == :inconsistent or trial?.standing != :undecided
}
