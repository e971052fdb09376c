// One mandate, with its collections and its dormancy clock.
pub module

import time { Date }
import ./changes { Amendment, Amount, Details, Id, Outcome, Refusal }
import ./clock
import ./collection { Collection }
import ./dormancy { EventDate, Rules }

pub type Status = active | lapsed | cancelled(on: EventDate)

pub data DatedAmendment { on: EventDate, amendment: Amendment }

pub type Mandate {
  pub readonly details: Details,
  pub readonly signed_on: EventDate,
  // The latest amendment that changed the details.
  pub readonly amended_on: EventDate? = none,
  // All that were accepted, even the redundant ones.
  pub readonly amendments: List<DatedAmendment> = [],
  pub readonly status: Status = :active,
  pub readonly collections: Map<Id, Collection> = Map(),
  // The day on which its last collection in an older system settled, if that was imported.
  pub readonly last_collected_on: EventDate? = none,
  pub readonly dormant_since: EventDate,
}
  // The clock runs from the latest settlement, recorded or imported, that wasn't returned, or else
  // from signing.
  claim clock.is_latest_activity(
    @dormant_since,
    clock.start(@signed_on, @last_collected_on, @collections),
    @collections,
  )

  // Unless its imported collection came back, a mandate never has less time than that gave it.
  claim if @last_collected_on is some(on) {
    @signed_on <= on and (on <= @dormant_since or clock.was_returned(@collections, on))
  }

  // Returned money gives no time by any route. If the clock runs from the day on which it settled,
  // that's for the signing or for another collection.
  claim if clock.was_returned(@collections, @dormant_since) and @dormant_since != @signed_on {
    any _, collection in @collections {
      collection.returned_on is none and collection.settled_on == @dormant_since
    }
  }

  // A mandate that has ended stays as it ended, and gains no collection.
  claim every method {
    if old @status is not :active {
      @status == old @status and every id, _ in @collections { (old @collections).has(id) }
    }
  }

  claim every method { collection.keeps_collections(old @collections, @collections) }

pub fn Mandate.new(details: Details, signed_on: EventDate) -> Mandate {
  Mandate { details, signed_on, dormant_since: signed_on }
}

pub fn Mandate.lapse_date(self) -> Date {
  claim result.year == @dormant_since.year + 3 and result.month == @dormant_since.month
  claim result.day == min(@dormant_since.day, time.month_length(result.year, result.month))

  dormancy.lapse_date(@dormant_since)
}

// Returns the lapse date that these rules judge a change by.
pub fn Mandate.deadline(self, rules: Rules) -> Date {
  claim if rules is :corrected { result == @lapse_date() } else { result >= @lapse_date() }

  if rules is :original and @last_collected_on is some(on) and on > @dormant_since {
    dormancy.lapse_date(on)
  } else {
    @lapse_date()
  }
}

// A mandate as it stands, without its collections.
pub data Summary { details: Details, status: Status, lapse_date: Date }

pub fn Mandate.summary(self) -> Summary {
  Summary { details: @details, status: @status, lapse_date: @lapse_date() }
}

// Returns whether the mandate is still marked as active, although its lapse date has come.
pub fn Mandate.is_due_to_lapse(self, on: Date, rules: Rules = :corrected) -> Bool {
  @status is :active and @deadline(rules) <= on
}

fn Mandate.check_not_ended(self) {
  match @status {
    :active => {}
    :lapsed => fail Refusal.lapsed
    :cancelled(_) => fail Refusal.cancelled
  }
}

// The date is tested as well as the mark, so that a missed nightly run gives nobody more time.
fn Mandate.check_in_force(self, on: EventDate, rules: Rules) {
  @check_not_ended()
  if @is_due_to_lapse(on, rules) { fail Refusal.lapsed }
  if on < @signed_on { fail Refusal.before_signing }
}

fn Mandate.amended_details(self, amendment: Amendment) -> Details {
  Details {
    debtor: amendment.debtor else @details.debtor,
    account: amendment.account else @details.account,
    creditor_reference: amendment.creditor_reference else @details.creditor_reference,
  }
}

// Returns whether this amendment was accepted before, and a later one has overwritten some of it.
pub fn Mandate.has_replaced(self, amendment: Amendment, on: EventDate) -> Bool {
  @amendments.has(DatedAmendment { on, amendment }) and @amended_details(amendment) != @details
}

// Returns whether this amendment would change a detail that was given with a later date, even by an
// amendment that changed nothing.
pub fn Mandate.has_outdated(self, amendment: Amendment, on: EventDate) -> Bool {
  amended = @amended_details(amendment)
  @amendments.any(given => given.on > on and names_a_difference(given.amendment, @details, amended))
}

fn names_a_difference(amendment: Amendment, before: Details, after: Details) -> Bool {
  (amendment.debtor is not none and after.debtor != before.debtor)
    or (amendment.account is not none and after.account != before.account)
    or (amendment.creditor_reference is not none
      and after.creditor_reference != before.creditor_reference)
}

pub fn Mandate.amend(
  edit self,
  amendment: Amendment,
  on: EventDate,
  rules: Rules = :corrected,
) -> Outcome fails Refusal {
  claim @dormant_since == old @dormant_since

  @check_in_force(on, rules)
  dated = DatedAmendment { on, amendment }
  amended = @amended_details(amendment)
  if amended == @details {
    if @amendments.has(dated) { return :repeat }
    @amendments.push(dated)
    return :redundant
  }

  // The details change in order of date, so the history shows what they were on any day.
  if @amended_on is some(latest) and on < latest { fail Refusal.before_amendment }

  @details = amended
  @amended_on = on
  @amendments.push(dated)
  :applied
}

// The lapse date isn't tested here. Until the mandate is marked, a settlement that's reported late
// can still move that date, and the customer's cancellation has to stand if it does.
pub fn Mandate.cancel(edit self, on: EventDate) -> Outcome fails Refusal {
  claim if old @status is :active and @signed_on <= on { succeeds }
  claim if succeeds { @status == :cancelled(on) }

  if @status == :cancelled(on) { return :repeat }
  @check_not_ended()
  if on < @signed_on { fail Refusal.before_signing }

  @status = :cancelled(on)
  :applied
}

pub fn Mandate.submit(
  edit self,
  id: Id,
  amount: Amount,
  on: EventDate,
  rules: Rules = :corrected,
) -> Outcome fails Refusal {
  // A new collection is accepted from signing until the day before the lapse date, and only then.
  claim if not (old @collections).has(id) {
    succeeds == (old @status is :active and @signed_on <= on and on < (old self).deadline(rules))
  }

  claim @dormant_since == old @dormant_since

  if @collections.get(id) is some(known) {
    if known.amount == amount and known.submitted_on == on { return :repeat }
    fail Refusal.collection_id_taken
  }

  @check_in_force(on, rules)
  @collections[id] = Collection { amount, submitted_on: on }
  :applied
}

// A collection that's under way can settle after its mandate has ended, since the money has moved.
// With `is_held_open`, a settlement that would end the mandate is refused.
pub fn Mandate.settle(
  edit self,
  id: Id,
  on: EventDate,
  is_held_open: Bool = false,
  rules: Rules = :corrected,
) -> Outcome fails Refusal {
  // A settlement that comes too late doesn't save the mandate.
  claim if succeeds and result is :applied and on >= (old self).deadline(rules) {
    @status is not :active or (old @collections).get(id)?.returned_on is not none
  }

  // Nor does one whose collection has been returned.
  claim if (old @collections).get(id)?.returned_on is not none {
    @dormant_since <= old @dormant_since
  }

  is_too_late = @is_due_to_lapse(on, rules)
  edit collection = @collections.get(id) else fail Refusal.unknown_collection
  if collection.settled_on == on { return :repeat }
  if collection.settled_on is not none { fail Refusal.already_settled }
  if on < collection.submitted_on { fail Refusal.before_submission }
  if is_held_open and is_too_late and collection.returned_on is none {
    fail Refusal.settlement_held
  }

  collection.settled_on = on
  if is_too_late and collection.returned_on is none { @status = :lapsed }
  @dormant_since = clock.shortcut(@dormant_since, collection)
    else clock.latest_activity(@signed_on, @last_collected_on, @collections)
  :applied
}

pub fn Mandate.mark_returned(edit self, id: Id, on: EventDate) -> Outcome fails Refusal {
  // A return never gives the mandate more time, and it only takes back what its own settlement
  // gave.
  claim @dormant_since <= old @dormant_since
  claim if (old @collections).get(id) is some(collection) and collection.settled_on is none {
    @dormant_since == old @dormant_since
  }

  edit collection = @collections.get(id) else fail Refusal.unknown_collection
  if collection.returned_on == on { return :repeat }
  if collection.returned_on is not none { fail Refusal.already_returned }
  if on < collection.submitted_on { fail Refusal.before_submission }

  collection.returned_on = on
  @dormant_since = clock.shortcut(@dormant_since, collection)
    else clock.latest_activity(@signed_on, @last_collected_on, @collections)
  :applied
}

// The older system's earlier collections aren't known, so unlike a settlement this is never too
// late. Like one, it doesn't bring back a mandate that has ended.
pub fn Mandate.import_last_collected(edit self, on: EventDate) -> Outcome fails Refusal {
  claim @dormant_since
    == if succeeds and on > old @dormant_since and not clock.was_returned(old @collections, on) {
      on
    } else {
      old @dormant_since
    }

  if on < @signed_on { fail Refusal.before_signing }
  if @last_collected_on == on { return :repeat }
  if @last_collected_on is not none { fail Refusal.last_collected_set }

  @last_collected_on = on
  @dormant_since = clock.latest_activity(@signed_on, @last_collected_on, @collections)
  :applied
}

pub fn Mandate.mark_lapsed(edit self, on: EventDate, rules: Rules = :corrected) -> Outcome
    fails Refusal {
  claim succeeds == (old self).is_due_to_lapse(on, rules)
  claim if succeeds { @status is :lapsed }

  if not @is_due_to_lapse(on, rules) { fail Refusal.not_dormant }
  @status = :lapsed
  :applied
}
