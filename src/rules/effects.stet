// What a change may do to a mandate, in the terms that the register's claims use. None of this
// runs.
import ./changes { Action, Amendment, Change, Details, Id }
import ./mandate { Collection, Mandate }

pub spec fn stays_ended(before: Mandate, after: Mandate) -> Bool {
  if before.status is not :active {
    after.status == before.status
      and every id, _ in after.collections { before.collections.has(id) }
  }
}

// What was accepted is there to see.
pub spec fn shows(after: Mandate, change: Change) -> Bool {
  match change.action {
    :register(details) => after.details == details and after.signed_on == change.on
    :amend(amendment) => agrees(after.details, amendment)
    :cancel => after.status == :cancelled(change.on)
    :submit(id, amount) => after.collections.get(id) is some(found)
      and found.amount == amount
      and found.submitted_on == change.on
    :settle(id) => after.collections.get(id) is some(found) and found.settled_on == change.on
    :mark_returned(id) =>
      after.collections.get(id) is some(found) and found.returned_on == change.on
    :mark_lapsed => after.status is :lapsed
  }
}

pub spec fn agrees(details: Details, amendment: Amendment) -> Bool {
  (amendment.debtor is none or amendment.debtor == details.debtor)
    and (amendment.account is none or amendment.account == details.account)
    and (amendment.creditor_reference is none
      or amendment.creditor_reference == details.creditor_reference)
}

// A detail changes only by an amendment that names it.
pub spec fn keeps_other_details(before: Details, after: Details, action: Action) -> Bool {
  :amend(amendment) = action else return after == before
  (amendment.debtor is not none or after.debtor == before.debtor)
    and (amendment.account is not none or after.account == before.account)
    and (amendment.creditor_reference is not none
      or after.creditor_reference == before.creditor_reference)
}

// Only a cancellation cancels a mandate, and only a mark or a settlement makes it lapse.
pub spec fn ends_only_for_cause(before: Mandate, after: Mandate, action: Action) -> Bool {
  after.status == before.status or match after.status {
    :active => false
    :cancelled(_) => action is :cancel
    :lapsed => action is :mark_lapsed | :settle(_)
  }
}

// A change touches no collection but the one that it names, and records only its own event there.
pub spec fn keeps_other_events(before: Mandate, after: Mandate, action: Action) -> Bool {
  every id, now in after.collections {
    if before.collections.get(id) is some(was) {
      (action == :settle(id) or now.settled_on == was.settled_on)
        and (action == :mark_returned(id) or now.returned_on == was.returned_on)
    } else {
      action == :submit(id, now.amount) and now.settled_on is none and now.returned_on is none
    }
  }
}

// Only a settlement gives a mandate more time. It doesn't lapse before its lapse date, and it gains
// no collection from that date on, whether or not it has been marked.
pub spec fn keeps_to_the_clock(before: Mandate, after: Mandate, change: Change) -> Bool {
  (change.action is :settle(_) or after.dormant_since <= before.dormant_since)
    and if change.on < before.lapse_date() {
      before.status is :lapsed or after.status is not :lapsed
    } else {
      every id, _ in after.collections { before.collections.has(id) }
    }
}
