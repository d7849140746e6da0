// Looks at the findings again once the leads have run out, when all the answers are in.

part of search

// Returns true if every finding stands. Otherwise it withdraws the first that doesn't, and the
// later ones too, since they were judged without that one's traffic.
fn Search.review(edit self) -> Bool {
  var sound = @ledger.findings.size
  for at, part in @ledger.findings.map(part_of) {
    if @is_contradicted(part) {
      @set_aside(part, :inconsistent)
      sound = min(sound, at)
    }
  }

  if sound == @ledger.findings.size { return true }
  while @ledger.findings.size > sound { @withdraw() }
  false
}

fn Search.is_contradicted(self, part: Part) -> Bool {
  @meter.contradicts(part.filter, part.counts)
    or @attributes.any(attribute => is_overcounted(@meter, part.filter, attribute))
}

fn part_of(finding: Finding) -> Part { Part { filter: finding.filter, counts: finding.counts } }

// A slice that was set aside without this finding's traffic gets another chance with it.
fn Search.withdraw(edit self) {
  part = part_of(@ledger.withdraw())
  @unranked.retain(
    (_, each) => each.reason == :inconsistent or not each.filter.excluded.has(part.filter.slice)
  )
  @withdrawn.push(Lead { part, promise: promise(part.counts, @ledger.total) })
}

// A search that stops short may not have come back to a finding that it withdrew.
fn Search.list_withdrawn(edit self) {
  for part in @withdrawn.map(lead => lead.part) {
    is_found = @ledger.findings.any(finding => finding.filter.slice == part.filter.slice)
    if not is_found and not @unranked.has(part.filter.slice) { @set_aside(part, :unchecked) }
  }
}
