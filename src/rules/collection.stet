// One collection on a mandate.
pub module

import ./changes { Amount, Id, Outcome, Refusal }
import ./dormancy { EventDate }

// A collection can have both later dates, which may be reported in either order.
pub data Collection {
  amount: Amount,
  submitted_on: EventDate,
  settled_on: EventDate? = none,
  returned_on: EventDate? = none,
}

// Returns what would come of recording a settlement on this day.
internal fn Collection.judge_settlement(self, on: EventDate) -> Outcome fails Refusal {
  if @settled_on == on { return :repeat }
  if @settled_on is not none { fail Refusal.already_settled }
  if on < @submitted_on { fail Refusal.before_submission }
  :applied
}

// Returns what would come of recording a return on this day.
internal fn Collection.judge_return(self, on: EventDate) -> Outcome fails Refusal {
  if @returned_on == on { return :repeat }
  if @returned_on is not none { fail Refusal.already_returned }
  if on < @submitted_on { fail Refusal.before_submission }
  :applied
}

// No collection is forgotten, and nothing that's recorded about one is overwritten.
pub spec fn keeps_collections(earlier: Map<Id, Collection>, later: Map<Id, Collection>) -> Bool {
  every id, before in earlier {
    later.get(id) is some(after)
      and after.amount == before.amount
      and after.submitted_on == before.submitted_on
      and (before.settled_on is none or after.settled_on == before.settled_on)
      and (before.returned_on is none or after.returned_on == before.returned_on)
  }
}
