// Records how finely traffic has been compared with its past, to say which findings were fully
// checked. Nothing here costs a query, or changes what the search does.

part of search

// What some traffic showed in every combination of these attributes.
type Comparison { attributes: List<Text>, evidence: Evidence }

// Notes that some traffic was weighed in these cells. One with an impossible answer wasn't counted.
fn Search.record(edit self, whole: Filter, cells: Cells, evidence: Evidence) {
  if not cells.inconsistent.is_empty() { return }

  comparison = Comparison { attributes: @covered_by(cells), evidence }
  @comparisons.get_or_insert(whole, []).push(comparison)
}

// Returns the attributes whose combinations were all counted.
fn Search.covered_by(self, cells: Cells) -> List<Text> {
  if not cells.inconsistent.is_empty() { return [] }

  var attributes = List<Text>()
  for name in cells.attributes {
    has_remainder = cells.cut_short_by.has(name)

    // Values whose overall counts are inconsistent may be in the remainder too.
    if not (has_remainder and @survey.catalog.is_trimmed(name)) { attributes.push(name) }

    // The remainder wasn't split by the later attributes.
    if has_remainder { break }
  }

  attributes
}

// Returns the filters of the listed findings that were fully checked.
pub fn Search.fully_checked(self) -> Set<Filter> {
  var filters = Set<Filter>()
  for at in @places() {
    if @is_fully_checked(at) { filters.add(@ledger.findings[at].filter) }
  }

  filters
}

// The comparisons also have to bear the finding out, since the search may have stopped before it
// could act on them.
fn Search.is_fully_checked(self, at: Size) -> Bool {
  proved require at < @ledger.findings.size

  (finding, other) = (@ledger.findings[at], @ledger.contrasts[at].other.counts)
  if finding.is_new
      and @trials.get(finding.filter)
        is not some(Trial { standing: :worse, is_complete: true, .. }) {
    return false
  }

  inside = @in_every_combination(@part_of(finding)) else return false
  if not bears_out(inside, finding) { return false }

  own = Rise.beyond(finding.judged(), inside, :suspect)
  if own.is_twice(Rise.at_most(other)) { return true }

  outside =
    @in_every_combination(Part { filter: @other_filter(at), counts: other }) else return false
  own.is_twice(Rise.beyond(other, outside, :other))
}

fn Search.in_every_combination(self, whole: Part) -> Evidence? {
  made = try @comparisons.get(whole.filter)
  needed = @worth_combining(whole)
  made.last_where(each => needed.all(attribute => each.attributes.has(attribute.name)))?.evidence
}
