// Keeps the leads that a search hasn't finished with.

part of search

// A slice may only seem to fall short because of a shift that takes many queries to see. So when
// the leads run out, this many of those slices get a second look, with whatever is left. Once the
// list is full, there are as many again after each cause.
const max_second_looks = 20

type Lead { part: Part, promise: F64 }

spec fn are_answered(answers: Answers, leads: [Lead]) -> Bool {
  every lead in leads { is_answered(answers, lead.part) }
}

type SecondLooks = Int where 0 <= it <= max_second_looks

type Agenda {
  ready: Heap<Lead>,

  // These have been tried, and are tried again once another cause is out of the way. Those that
  // fell short may get a second look before then. The ones that are too small for a full list get
  // theirs last, and only matter because they may be hiding a larger cause.
  fell_short: Heap<Lead> = Heap(),
  small_fell_short: Heap<Lead> = Heap(),
  waiting: List<Lead> = [],

  // These no longer looked worse when they were recounted for a full list. They may again, once
  // other causes have taken traffic out of them, so they're recounted when the rest have run out.
  faded: List<Lead> = [],

  second_looks: SecondLooks = 0,

  // Leads that look too small for the list wait once this is overspent.
  for_minor: Allowance = Allowance.unlimited(),

  // Those leads go in tiers, and this is the least rise in the tier that's been reached.
  floor: F64 = 1.0,
}

spec fn Agenda.rests_on(self, answers: Answers) -> Bool {
  are_answered(answers, @ready.items())
    and are_answered(answers, @fell_short.items())
    and are_answered(answers, @small_fell_short.items())
    and are_answered(answers, @waiting)
    and are_answered(answers, @faded)
}

// Between two findings, a lead is recounted at most once, and then dealt with.
spec fn steps_for(findings: [Finding], lead: Part) -> Int {
  if lead.filter.excluded == overlapping(findings, lead.filter.slice) { 1 } else { 2 }
}

spec fn steps_left(findings: [Finding], leads: [Lead]) -> Int {
  leads.sum(lead => steps_for(findings, lead.part))
}

fn is_more_promising(a: Lead, b: Lead) -> Bool { a.promise > b.promise }

// Takes the next lead, with the effort that it gets. A second look is thorough, so it goes by no
// guess about what's worth paying for.
fn Agenda.next(edit self, findings: ProofOnly<List<Finding>>) -> (Lead, Effort)? {
  claim every answers: Answers {
    if (old self).rests_on(answers) {
      @rests_on(answers) and if result is some((lead, _)) { is_answered(answers, lead.part) }
    }
  }

  claim result is none
    or old @second_looks < @second_looks <= max_second_looks
    or (old @second_looks == @second_looks
      and steps_left(findings, @ready.items()) + steps_for(findings, (result else never).0.part)
        == steps_left(findings, (old @ready).items()))

  if @ready.pop(is_more_promising) is some(lead) { return (lead, :quick) }
  if @second_looks >= max_second_looks { return none }

  @second_looks += 1
  if @fell_short.pop(is_more_promising) is some(lead) { return (lead, :thorough) }

  (try @small_fell_short.pop(is_more_promising), :thorough)
}

// Makes all the leads ready.
fn Agenda.wake(edit self) {
  claim every answers: Answers { not (old self).rests_on(answers) or @rests_on(answers) }

  @waiting.append(replace(edit @fell_short, Heap()).into_list())
  @waiting.append(replace(edit @small_fell_short, Heap()).into_list())
  while @waiting.pop() is some(again) {
    invariant every answers: Answers { not (old self).rests_on(answers) or @rests_on(answers) }

    @ready.push(again, is_more_promising)
  }
}

fn Agenda.revive(edit self) {
  claim every answers: Answers { not (old self).rests_on(answers) or @rests_on(answers) }

  while @faded.pop() is some(again) {
    invariant every answers: Answers { not (old self).rests_on(answers) or @rests_on(answers) }

    @ready.push(again, is_more_promising)
  }
}

fn Agenda.any(self, is_wanted: fn(Counts) -> Bool) -> Bool {
  @ready.unordered().any(lead => is_wanted(lead.part.counts))
    or @fell_short.unordered().any(lead => is_wanted(lead.part.counts))
    or @waiting.any(lead => is_wanted(lead.part.counts))
}
