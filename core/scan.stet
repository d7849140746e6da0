// Counts every value of every searched attribute, which is how a search begins.

part of search

// Splits all the traffic by each attribute, and returns the leads.
fn Search.scan(edit self, attributes: [Attribute]) -> List<Lead> fails Stop {
  proved require every attribute in attributes { @ledger.listed.has(attribute) }
  claim if succeeds { are_answered(@meter.answers, result) }
  claim if succeeds and (old self).covers(attributes) { @knows_all_listed() }

  everything = Part { filter: Filter.everything(), counts: @ledger.total }
  var leads = List<Lead>()
  for at, attribute in attributes {
    invariant are_answered(@meter.answers, leads)
    invariant every done in attributes[..at] { @survey.catalog.has(done) }
    invariant every other: Attribute {
      not (old @survey.catalog).has(other) or @survey.catalog.has(other)
    }

    counted = @divide(everything, attribute) catch why {
      _ = @note_values(attribute, known_split(@meter, everything, attribute))
      fail why
    }

    found = @note_values(attribute, counted)

    // Without this, the proof only just passes.
    prove found.whole == everything.counts and @are_inside(found.parts, everything)
    prove every part in found.parts { is_value(@meter.answers, part.filter, part.counts) }
    @survey.learn_from(found, attribute)

    for part in found.parts {
      if @is_lead(part) {
        leads.push(Lead { part, promise: promise(part.judged(), found.whole.without(part.counts)) })
      }
    }
  }

  leads
}

// Notes the values that have to be mentioned even if the search goes no further, and gives the new
// ones their baselines.
fn Search.note_values(edit self, attribute: Attribute, take counted: Split) -> Split {
  proved require @ledger.listed.has(attribute)
  proved require every part in counted.parts { part.counts.fits_in(@ledger.total) }
  claim result.whole == old counted.whole
  claim every part in result.parts {
    any same in old counted.parts { same.filter == part.filter and same.counts == part.counts }
  }

  found = if attribute.is_rollout {
    @survey.learn_rollout(attribute.name, counted, @ledger.total, @ledger.min_sample)
  } else {
    counted
  }

  for part in found.inconsistent { @set_aside(part, :inconsistent) }
  for part in found.parts {
    if @is_small_but_failing(part) {
      @set_aside(part, :too_small)
    } else {
      @survey.note_if_outgrown(part, @ledger.total)
    }
  }

  found
}

// A value with too few requests can't be ranked, but it's worth a mention if it's failing. A new
// one only needs them during the incident.
fn Search.is_small_but_failing(self, part: Part) -> Bool {
  Counts { before, during } = part.counts
  lacks_before = before.requests < @ledger.min_sample and part.baseline is none
  (lacks_before or during.requests < @ledger.min_sample)
    and is_worse(part.counts.against(@ledger.total))
}
