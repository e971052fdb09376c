// When a change is accepted and what it may do, in the terms that the register's claims use.
pub module

import time { Date }
import ./changes { Action, Amendment, Change, Details }
import ./clock
import ./held { HeldRows }
import ./mandate { DatedAmendment, Mandate }

// Today's rules accept the change. `before` is the mandate that it names, if there is one.
pub spec fn is_acceptable(before: Mandate?, rows: HeldRows, change: Change, today: Date) -> Bool {
  change.on <= today and match before {
    none => change.action is :register(_)
    some(found) => takes(found, rows, change, found.lapse_date())
      and not is_replaced(before, change)
      and not is_outdated(before, change)
  }
}

// A mandate with this lapse date takes the change, if the order of its amendments is left aside.
internal spec fn takes(before: Mandate, rows: HeldRows, change: Change, lapses_on: Date) -> Bool {
  fits(before, change, lapses_on) and not ends_while_awaiting(before, rows, change, lapses_on)
}

// The part of `takes` that depends on the mandate alone.
internal spec fn fits(before: Mandate, change: Change, lapses_on: Date) -> Bool {
  is_allowed(before, change, lapses_on) or is_harmless_repeat(before, change, lapses_on)
}

// The change would mark the mandate as lapsed, while a settlement that may save it is waiting.
spec fn ends_while_awaiting(
  before: Mandate,
  rows: HeldRows,
  change: Change,
  lapses_on: Date,
) -> Bool {
  before.status is :active
    and lapses_on <= change.on
    and held.awaits_settlement(rows, change.mandate, lapses_on)
    and match change.action {
      :mark_lapsed => true
      :settle(id) => before.collections.get(id) is some(collection)
        and collection.settled_on is none
        and collection.returned_on is none
      else => false
    }
}

// The change is a settlement or a return that may belong to a submission that was held, and not to
// the recorded collection with the same id.
pub spec fn is_ambiguous(before: Mandate?, rows: HeldRows, change: Change) -> Bool {
  any submission, row in rows.rows {
    row.state is :waiting | :dismissed(_, _) and is_rival(before, submission, change)
  }
}

spec fn is_rival(before: Mandate?, submission: Change, change: Change) -> Bool {
  submission.action is :submit(id, amount)
    and submission.mandate == change.mandate
    and (change.action == :settle(id) or change.action == :mark_returned(id))
    and submission.on <= change.on
    and before is some(found)
    and found.collections.get(id) is some(recorded)
    and (recorded.submitted_on != submission.on or recorded.amount != amount)
}

spec fn is_allowed(before: Mandate, change: Change, lapses_on: Date) -> Bool {
  on = change.on
  match change.action {
    :register(_) => false
    :amend(_) => is_in_force(before, on, lapses_on) and (before.amended_on else on) <= on
    :cancel => before.status is :active and before.signed_on <= on
    :submit(id, _) => is_in_force(before, on, lapses_on) and not before.collections.has(id)
    // Neither of these depends on the other, so they can be reported in either order.
    :settle(id) => before.collections.get(id) is some(found)
      and found.submitted_on <= on
      and found.settled_on is none
    :mark_returned(id) => before.collections.get(id) is some(found)
      and found.submitted_on <= on
      and found.returned_on is none
    :mark_lapsed => before.status is :active and lapses_on <= on
    :import_last_collected => before.signed_on <= on and before.last_collected_on is none
  }
}

// The mandate already is as the change asks.
spec fn is_harmless_repeat(before: Mandate, change: Change, lapses_on: Date) -> Bool {
  shows(before, change) and match change.action {
    :amend(_) => is_in_force(before, change.on, lapses_on)
    :mark_lapsed => false
    else => true
  }
}

spec fn is_in_force(found: Mandate, on: Date, lapses_on: Date) -> Bool {
  found.status is :active and found.signed_on <= on and on < lapses_on
}

pub spec fn stays_ended(before: Mandate, after: Mandate) -> Bool {
  if before.status is not :active {
    after.status == before.status
      and every id, _ in after.collections { before.collections.has(id) }
  }
}

// What was accepted is there to see.
pub spec fn shows(after: Mandate, change: Change) -> Bool {
  match change.action {
    :register(details) => after.details == details and after.signed_on == change.on
    :amend(amendment) => agrees(after.details, amendment)
    :cancel => after.status == :cancelled(change.on)
    :submit(id, amount) => after.collections.get(id) is some(found)
      and found.amount == amount
      and found.submitted_on == change.on
    :settle(id) => after.collections.get(id) is some(found) and found.settled_on == change.on
    :mark_returned(id) =>
      after.collections.get(id) is some(found) and found.returned_on == change.on
    :mark_lapsed => after.status is :lapsed
    :import_last_collected => after.last_collected_on == change.on
  }
}

// The change has left its mark. Unlike `shows`, this still holds once the details have moved on.
pub spec fn remembers(found: Mandate?, change: Change) -> Bool {
  found is some(known) and match change.action {
    :register(_) => known.signed_on == change.on
    :amend(amendment) => known.amendments.has(DatedAmendment { on: change.on, amendment })
    else => shows(known, change)
  }
}

pub spec fn is_about_a_collection(change: Change) -> Bool {
  change.action is :submit(_, _) | :settle(_) | :mark_returned(_)
}

// The change is an amendment that was accepted before, and the details no longer agree with it.
pub spec fn is_replaced(found: Mandate?, change: Change) -> Bool {
  change.action is :amend(amendment)
    and remembers(found, change)
    and found is some(known)
    and not agrees(known.details, amendment)
}

// The change is an amendment that can't be carried out without overriding a newer one.
spec fn is_outdated(found: Mandate?, change: Change) -> Bool {
  :amend(amendment) = change.action else return false
  known = found else return false
  asked = Details {
    debtor: amendment.debtor else known.details.debtor,
    account: amendment.account else known.details.account,
    creditor_reference: amendment.creditor_reference else known.details.creditor_reference,
  }

  not keeps_newer_details(known, asked, change.on)
}

// All the limits on what a change may do to its mandate.
internal spec fn does_only_its_job(
  before: Mandate,
  after: Mandate,
  change: Change,
  lapses_on: Date,
) -> Bool {
  keeps_to_the_clock(before, after, change, lapses_on)
    and imports_only_the_date(before, after, change)
    and ignores_returned_money(before, after, change)
    and keeps_other_details(before.details, after.details, change.action)
    and dates_the_amendment(before, after, change.on)
    and lists_the_amendment(before, after, change)
    and ends_only_for_cause(before, after, change.action)
    and keeps_other_events(before, after, change.action)
}

// No amendment is forgotten, and none is made up.
spec fn lists_the_amendment(before: Mandate, after: Mandate, change: Change) -> Bool {
  after.amendments == before.amendments
    or (change.action is :amend(amendment)
      and after.amendments == before.amendments + [DatedAmendment { on: change.on, amendment }])
}

spec fn agrees(details: Details, amendment: Amendment) -> Bool {
  (amendment.debtor is none or amendment.debtor == details.debtor)
    and (amendment.account is none or amendment.account == details.account)
    and (amendment.creditor_reference is none
      or amendment.creditor_reference == details.creditor_reference)
}

// A detail changes only by an amendment that names it.
spec fn keeps_other_details(before: Details, after: Details, action: Action) -> Bool {
  :amend(amendment) = action else return after == before
  (amendment.debtor is not none or after.debtor == before.debtor)
    and (amendment.account is not none or after.account == before.account)
    and (amendment.creditor_reference is not none
      or after.creditor_reference == before.creditor_reference)
}

// A change that's dated `on` leaves alone each detail that was given with a later date.
pub spec fn keeps_newer_details(before: Mandate, after: Details, on: Date) -> Bool {
  every given in before.amendments {
    if given.on > on {
      (given.amendment.debtor is none or after.debtor == before.details.debtor)
        and (given.amendment.account is none or after.account == before.details.account)
        and (given.amendment.creditor_reference is none
          or after.creditor_reference == before.details.creditor_reference)
    }
  }
}

// The date that later amendments are judged by is that of the latest change to the details.
spec fn dates_the_amendment(before: Mandate, after: Mandate, on: Date) -> Bool {
  if after.details == before.details {
    after.amended_on == before.amended_on
  } else {
    after.amended_on is some(latest) and latest == on
  }
}

// Only a cancellation cancels a mandate, and only a mark or a settlement makes it lapse.
spec fn ends_only_for_cause(before: Mandate, after: Mandate, action: Action) -> Bool {
  after.status == before.status or match after.status {
    :active => false
    :cancelled(_) => action is :cancel
    :lapsed => action is :mark_lapsed | :settle(_)
  }
}

// A change touches no collection but the one that it names, and records only its own event there.
spec fn keeps_other_events(before: Mandate, after: Mandate, action: Action) -> Bool {
  every id, now in after.collections {
    if before.collections.get(id) is some(was) {
      (action == :settle(id) or now.settled_on == was.settled_on)
        and (action == :mark_returned(id) or now.returned_on == was.returned_on)
    } else {
      action == :submit(id, now.amount) and now.settled_on is none and now.returned_on is none
    }
  }
}

// A settlement of a collection that has been returned neither saves a mandate nor ends it. It takes
// time away only if it's on the day of the imported last collection.
spec fn ignores_returned_money(before: Mandate, after: Mandate, change: Change) -> Bool {
  if change.action is :settle(id) and before.collections.get(id)?.returned_on is not none {
    after.status == before.status
      and after.dormant_since <= before.dormant_since
      and (after.dormant_since == before.dormant_since or before.last_collected_on == change.on)
  }
}

// Only its own change gives a mandate a last collection. The clock then runs from that day, unless
// it already ran from a later one, or that collection came back.
spec fn imports_only_the_date(before: Mandate, after: Mandate, change: Change) -> Bool {
  if change.action is :import_last_collected and after.last_collected_on == change.on {
    counts =
      change.on > before.dormant_since and not clock.was_returned(before.collections, change.on)
    after.dormant_since == if counts { change.on } else { before.dormant_since }
  } else {
    after.last_collected_on == before.last_collected_on
  }
}

// Only a settlement, recorded or imported, gives a mandate more time. It doesn't lapse before its
// lapse date, and it gains no collection from that date on, whether or not it has been marked.
spec fn keeps_to_the_clock(
  before: Mandate,
  after: Mandate,
  change: Change,
  lapses_on: Date,
) -> Bool {
  (change.action is :settle(_) | :import_last_collected
      or after.dormant_since <= before.dormant_since)
    and if change.on < lapses_on {
      before.status is :lapsed or after.status is not :lapsed
    } else {
      every id, _ in after.collections { before.collections.has(id) }
    }
}
