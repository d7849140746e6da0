// Keeps the leads that a search hasn't finished with.

part of search

type Agenda {
  ready: Heap<Lead>,

  // These have been tried, and are tried again once another cause is out of the way. Those that
  // fell short may get a second look before then.
  fell_short: Heap<Lead> = Heap(),
  waiting: List<Lead> = [],

  second_looks: Int = 0,

  // Leads that look too small for the list wait once fewer queries than this are left.
  reserve: Int = 0,

  // Those leads go in tiers, and this is the least rise in the tier that's been reached.
  floor: F64 = 1.0,
}

spec fn Agenda.rests_on(self, answers: Answers) -> Bool {
  are_answered(answers, @ready.items())
    and are_answered(answers, @fell_short.items())
    and are_answered(answers, @waiting)
}

fn is_more_promising(a: Lead, b: Lead) -> Bool { a.promise > b.promise }

// Makes all the leads ready.
fn Agenda.wake(edit self) {
  claim every answers: Answers { not (old self).rests_on(answers) or @rests_on(answers) }

  @waiting.append(replace(edit @fell_short, Heap()).into_list())
  while @waiting.pop() is some(again) {
    invariant every answers: Answers { not (old self).rests_on(answers) or @rests_on(answers) }

    @ready.push(again, is_more_promising)
  }
}

fn Agenda.any(self, is_wanted: fn(Counts) -> Bool) -> Bool {
  @ready.unordered().any(lead => is_wanted(lead.part.counts))
    or @fell_short.unordered().any(lead => is_wanted(lead.part.counts))
    or @waiting.any(lead => is_wanted(lead.part.counts))
}
