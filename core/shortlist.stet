// Searches on once the list is full, since the causes that stand out most needn't be the largest.
//
// A cause that's too small for the list stays in the ledger. Otherwise its errors would be blamed
// on a wider slice, or hide a larger cause by passing for a rise that all traffic shares.

part of search

// A lead is split all over again for each cause that's found in it. If it seems to hold more than
// this many, they're followed together instead, once the list is full.
const max_siblings_in_turn = 10

// Each cause may take a pass over all the answers. Once those come to this many steps, a search
// with a full list takes shortcuts.
const max_unhurried_steps = 200_000

pub fn Search.is_full(self) -> Bool { @ledger.findings.size >= @max_slices }

// Returns the findings that are to be reported.
pub fn Search.shortlist(self) -> List<Finding> {
  claim never_overlap(result)

  copy @ledger.largest_first().first_items(@max_slices)
}

// Returns their positions in the ledger, in order.
fn Search.places(self) -> List<Size> {
  claim every at in result { at < @ledger.findings.size }

  filters = Set.of(@shortlist().map(finding => finding.filter))
  var places = List<Size>()
  for at, finding in @ledger.findings {
    if filters.has(finding.filter) { places.push(at) }
  }

  places
}

fn Search.update_bar(edit self) {
  sizes = @ledger.findings.map(finding => finding.excess)
  @bar = if @is_full() { sizes.sorted()[sizes.size - @max_slices] } else { 0 }
}

// Says whether some traffic may hold a cause that belongs on the list. Its own excess doesn't rule
// that out, since another part of it may have improved.
fn Search.may_hold_larger(self, counts: Counts) -> Bool {
  not @is_full() or min(counts.during.errors, @ledger.rest.during.errors) > @bar
}

// Says whether a slice would be too small for the list, even with all of its excess. It would stay
// so, since a finding is only ever withdrawn together with all the later ones.
fn Search.is_minor(self, counts: Counts) -> Bool {
  @is_full()
    and counts.is_valid()
    and counts.has_sample(1)
    and counts.during.errors - counts.expected_errors() <= @bar
}

fn Search.is_hurried(self) -> Bool {
  i128(@ledger.findings.size) * @meter.answers.size > max_unhurried_steps
}

// Cells are costly, so a slice that won't be reported only gets them while there's plenty to spare.
fn Search.skips_cells(self, counts: Counts) -> Bool {
  @is_minor(counts) and (@is_hurried() or not shares.has_plenty(@meter))
}

// A lead that can't hold a larger cause only matters if it may stand out, and so could hide one.
fn Search.can_wait(self, lead: Part, for_minor: Allowance) -> Bool {
  if @is_minor(lead.judged()) and for_minor.is_overspent(@meter) { return true }

  not @may_hold_larger(lead.counts)
    and lead.counts.fits_in(@ledger.rest)
    and not @is_distinct(lead)
    and not @may_be_masked(lead)
}

// The minor leads only get their share of the queries until the others have been tried.
fn Search.look_for_larger(edit self, edit agenda: Agenda) fails Stop {
  proved require agenda.rests_on(@meter.answers) and @knows_all_listed()

  agenda.for_minor = Allowance.new(@meter, shares.for_minor_leads(@meter))
  @find_causes(edit agenda)
  if agenda.for_minor.is_overspent(@meter) {
    agenda.for_minor = Allowance.unlimited()
    @find_causes(edit agenda)
  }

  if @may_have_missed_larger(agenda) { fail :out_of_budget }
}

// Says whether more queries might have found a cause that belongs on the list.
fn Search.may_have_missed_larger(self, agenda: Agenda) -> Bool {
  if @survey.catalog.has_skipped() and excess(@ledger.rest).round() > F64(@bar) { return true }

  // Even a small lead that went unchecked may be what hides a large one.
  most = @shortfall.most_unchecked else return false
  most > @bar or agenda.any(counts => @may_hold_larger(counts))
}

fn Search.find_causes(edit self, edit agenda: Agenda) fails Stop {
  proved require agenda.rests_on(@meter.answers) and @knows_all_listed()
  claim if succeeds { agenda.rests_on(@meter.answers) }

  loop {
    decreases @ledger.rest.during.errors
    invariant Metrics.count.calls.size + @meter.left() == old @meter.left()
    invariant @meter.log == old @meter.log + sent() and keeps(@meter.answers, old @meter.answers)

    @reorder(edit agenda)
    if @find_batch(edit agenda) { continue }

    agenda.revive()
    if not @find_batch(edit agenda) { return }
  }
}

// Trying the waiting leads again after each of thousands of causes would take far too long. So the
// causes are found in batches, which grow. Returns false if there were none.
fn Search.find_batch(edit self, edit agenda: Agenda) -> Bool fails Stop {
  proved require agenda.rests_on(@meter.answers) and @knows_all_listed()
  claim if succeeds { agenda.rests_on(@meter.answers) }
  claim if succeeds and result { @ledger.rest.during.errors < old @ledger.rest.during.errors }
  claim if succeeds { @ledger.rest.during.errors <= old @ledger.rest.during.errors }

  size = if @is_hurried() { max((@ledger.findings.size - @max_slices) / 2, 1) } else { 1 }
  for found in 0..size {
    lead = @next_cause(edit agenda, may_pause: found > 0) else return found > 0
    agenda.ready.push(lead, is_more_promising)
  }

  true
}

// Says whether the ready leads have run out, or the next is a minor one that rose far less than
// those before it. It may be a piece of a broad cause that they were hiding.
fn Search.starts_lower_tier(self, edit agenda: Agenda) -> Bool {
  claim identical(agenda, Agenda { ..old agenda, floor: agenda.floor })

  next = agenda.ready.peek()?.part.judged() else return true
  if not @is_minor(next) or rise(next) >= agenda.floor { return false }

  agenda.floor = rise(next) / 2.0
  true
}

// Returns the other values of the attribute that a slice was narrowed by, if they rose about as
// much and there are many of them.
fn siblings_of(chosen: Part, parts: [Part]) -> List<Part> {
  similar = parts.filter(
    part => part.filter.slice.is_apart_from(chosen.filter.slice)
      and rise(part.judged()) >= rise(chosen.judged()) / 2.0
  )
  if similar.size > max_siblings_in_turn { similar } else { [] }
}

// These come to no harm if they're dropped, since the lead that they're in is followed again.
fn Search.follow_siblings(edit self, take siblings: List<Part>, for_minor: Allowance) fails Stop {
  proved require @knows_all_listed()
  claim @ledger.rest.during.errors <= old @ledger.rest.during.errors

  siblings.sort_by(part => excess(part.judged()))
  while not for_minor.is_overspent(@meter) and siblings.pop() is some(part) {
    decreases (@ledger.rest.during.errors, siblings.size)

    // One that overlaps a newer finding would cost a query.
    filter = @ledger.uncredited(part.filter.slice)
    if filter != part.filter { continue }

    lead = @recount(part, filter) else continue
    if @follow(lead.part, :quick) is :found(more) { siblings.extend(more) }
  }
}

// Moves up the large leads that stand out more without the causes that have been found. If those
// hid a broad cause, its parts would otherwise come first, and each be too small for the list.
fn Search.reorder(self, edit agenda: Agenda) {
  proved require agenda.rests_on(@meter.answers)
  claim agenda.rests_on(@meter.answers)

  agenda.wake()
  var leads = replace(edit agenda.ready, Heap()).into_list()
  for edit lead in leads {
    if not @is_minor(lead.part.judged()) { lead.promise = max(lead.promise, @score(lead.part)) }
  }

  agenda.ready = Heap.of(leads, is_more_promising)
}

// Returns a lead's promise among the traffic that's in no finding. One that doesn't fit there has
// to be recounted first. Once the list is full, the leads with no promise go by size.
fn Search.score(self, lead: Part) -> F64 {
  if not lead.counts.fits_in(@ledger.rest) { return F64.infinity() }

  score = promise(lead.judged(), @ledger.rest.without(lead.counts))
  if score <= 0.0 and @is_full() { -1.0 / excess(lead.judged()) } else { score }
}
