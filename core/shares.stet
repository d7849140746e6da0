// Shares out the query budget. A piece of work is given `room`, which is how many more queries it
// may send.

import ./meter { Budget, Meter }

// How hard a check tries. A quick one leaves most of the queries for the other leads. A thorough
// one comes when those have run out, and may spend all that's left.
pub type Effort = quick | thorough

// Returns how many values can be searched for leads. Each is asked about once to find the leads,
// perhaps again to narrow one, and once more to check it. The total counts as one query here, so
// that its retries don't get an attribute skipped.
pub fn searchable_values(budget: Budget) -> Int { (budget - 1) / 3 }

// Returns the room for a step that only adds detail to a check, such as counting combinations or
// finding origins.
pub fn for_detail(meter: Meter, effort: Effort = :quick) -> Int {
  match effort {
    :quick => meter.left() / 10
    :thorough => meter.left()
  }
}

// Returns the room for a split that's only made to decide which attribute to combine first.
pub fn for_ordering(meter: Meter) -> Int { meter.left().ceil_div(2) }

// Returns the room for the leads that are too small for a full list, until the others have been
// tried.
pub fn for_minor_leads(meter: Meter) -> Int { meter.left().ceil_div(2) }

// Says whether it's early enough in a search to count the combinations of such a lead too.
pub fn has_plenty(meter: Meter) -> Bool { meter.used <= meter.budget / 4 }

// Returns the room for all the closer looks that can't be finished, which may be negative. With
// dozens of attributes no budget is enough, so they stop once half of it has gone.
pub fn for_rough_looks(meter: Meter) -> Int { meter.budget / 2 - meter.used }

// Returns the room that a new slice's rough look gives to each of its two comparisons, which are
// with its past and with the old values beside it.
pub fn for_each_comparison(room: Int) -> Int { room / 2 }

// Keeps track of some room while it's being spent.
pub type Allowance { reserve: Int } where reserve >= 0

pub fn Allowance.new(meter: Meter, room: Int) -> Allowance {
  Allowance { reserve: meter.left() - room.clamp(0, meter.left()) }
}

pub fn Allowance.unlimited() -> Allowance { Allowance { reserve: 0 } }

// Returns the room that's left. It's negative if more has been spent, as it can be on retries.
pub fn Allowance.room(self, meter: Meter) -> Int { meter.left() - @reserve }

pub fn Allowance.is_overspent(self, meter: Meter) -> Bool { @room(meter) < 0 }
