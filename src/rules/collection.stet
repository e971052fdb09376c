// One collection on a mandate.
pub module

import ./changes { Amount, Id }
import ./dormancy { EventDate }

// A collection can have both later dates, which may be reported in either order.
pub data Collection {
  amount: Amount,
  submitted_on: EventDate,
  settled_on: EventDate? = none,
  returned_on: EventDate? = none,
}

// No collection is forgotten, and nothing that's recorded about one is overwritten.
pub spec fn keeps_collections(earlier: Map<Id, Collection>, later: Map<Id, Collection>) -> Bool {
  every id, before in earlier {
    later.get(id) is some(after)
      and after.amount == before.amount
      and after.submitted_on == before.submitted_on
      and (before.settled_on is none or after.settled_on == before.settled_on)
      and (before.returned_on is none or after.returned_on == before.returned_on)
  }
}
