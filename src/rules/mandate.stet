// One mandate, with its collections and its dormancy clock.
pub module

import time { Date }
import ./changes { Amendment, Amount, Change, Details, Id, Outcome, Refusal }
import ./clock
import ./collection { Collection }
import ./dormancy { EventDate }
import ./effects

pub type Status = active | lapsed | cancelled(on: EventDate)

pub data DatedAmendment { on: EventDate, amendment: Amendment }

pub type Mandate {
  pub readonly details: Details,
  pub readonly signed_on: EventDate,
  // The latest amendment that changed the details.
  pub readonly amended_on: EventDate? = none,
  // All that were accepted, even the redundant ones.
  pub readonly amendments: List<DatedAmendment> = [],
  pub readonly status: Status = :active,
  pub readonly collections: Map<Id, Collection> = Map(),
  // The day on which its last collection in an older system settled, if that was imported.
  pub readonly last_collected_on: EventDate? = none,
  pub readonly dormant_since: EventDate,
}
  // The clock runs from the latest settlement, recorded or imported, that wasn't returned, or else
  // from signing.
  claim clock.is_latest_activity(
    @dormant_since,
    clock.start(@signed_on, @last_collected_on, @collections),
    @collections,
  )

  // Unless its imported collection came back, a mandate never has less time than that gave it.
  claim if @last_collected_on is some(on) {
    @signed_on <= on and (on <= @dormant_since or clock.was_returned(@collections, on))
  }

  // Returned money gives no time by any route. If the clock runs from the day on which it settled,
  // that's for the signing or for another collection.
  claim if clock.was_returned(@collections, @dormant_since) and @dormant_since != @signed_on {
    any _, collection in @collections {
      collection.returned_on is none and collection.settled_on == @dormant_since
    }
  }

  // A mandate that has ended stays as it ended, and gains no collection.
  claim every method {
    if old @status is not :active {
      @status == old @status and every id, _ in @collections { (old @collections).has(id) }
    }
  }

  claim every method { collection.keeps_collections(old @collections, @collections) }

pub fn Mandate.new(details: Details, signed_on: EventDate) -> Mandate {
  Mandate { details, signed_on, dormant_since: signed_on }
}

pub fn Mandate.lapse_date(self) -> Date {
  claim result.year == @dormant_since.year + 3 and result.month == @dormant_since.month
  claim result.day == min(@dormant_since.day, time.month_length(result.year, result.month))

  dormancy.lapse_date(@dormant_since)
}

// A mandate as it stands, without its collections.
pub data Summary { details: Details, status: Status, lapse_date: Date }

pub fn Mandate.summary(self) -> Summary {
  Summary { details: @details, status: @status, lapse_date: @lapse_date() }
}

// Returns whether the mandate is still marked as active, although its lapse date has come.
pub fn Mandate.is_due_to_lapse(self, on: Date) -> Bool {
  @status is :active and @lapse_date() <= on
}

// All that the lapse date decides is here. `lapses_on` is that date, apart from the one exception
// in old_journals.stet.
internal fn Mandate.apply(edit self, change: Change, lapses_on: Date) -> Outcome fails Refusal {
  proved require lapses_on >= @lapse_date()

  // The register's claims about a change rest on these.
  claim succeeds == effects.fits(old self, change, lapses_on)
  claim if succeeds {
    effects.shows(self, change) and effects.remembers(self, change)
  }

  claim if fails or result is :repeat { identical(self, old self) }
  claim effects.does_only_its_job(old self, self, change, lapses_on)

  // A new collection is accepted from signing until the day before the lapse date, and only then.
  claim if change.action is :submit(id, _) and not (old @collections).has(id) {
    succeeds == (old @status is :active and @signed_on <= change.on and change.on < lapses_on)
  }

  // A settlement that comes too late doesn't save the mandate.
  claim if change.action is :settle(id) and succeeds and result is :applied {
    change.on < lapses_on
      or @status is not :active
      or (old @collections).get(id)?.returned_on is not none
  }

  claim if change.action is :mark_lapsed {
    succeeds == (old @status is :active and lapses_on <= change.on)
      and if succeeds { @status is :lapsed }
  }

  on = change.on
  is_ending = @would_lapse(change, lapses_on)

  // The date is tested as well as the mark, so that a missed nightly run gives nobody more time.
  is_too_late = @status is :active and lapses_on <= on
  outcome: Outcome = match change.action {
    :register(details) if @details == details and @signed_on == on => :repeat
    :register(_) => fail Refusal.mandate_id_taken
    :amend(_) if is_too_late => fail Refusal.lapsed
    :amend(amendment) => @amend(amendment, on)
    :cancel => @cancel(on)
    :submit(id, _) if is_too_late and not @collections.has(id) => fail Refusal.lapsed
    :submit(id, amount) => @submit(id, amount, on)
    :settle(id) => @settle(id, on)
    :mark_returned(id) => @mark_returned(id, on)
    :mark_lapsed if is_ending => :applied
    :mark_lapsed => fail Refusal.not_dormant
    :import_last_collected => @import_last_collected(on)
  }

  if is_ending { @status = :lapsed }
  outcome
}

// Returns whether `apply` would mark the mandate as lapsed. A settlement that comes too late does
// so at once, unless its collection has been returned.
internal fn Mandate.would_lapse(self, change: Change, lapses_on: Date) -> Bool {
  @status is :active and lapses_on <= change.on and match change.action {
    :mark_lapsed => true
    :settle(id) => @would_settle_or_return(change) and @collections[id].returned_on is none
    else => false
  }
}

// Returns whether the change is a new settlement or return that `apply` would accept.
internal fn Mandate.would_settle_or_return(self, change: Change) -> Bool {
  (:settle(id) | :mark_returned(id)) = change.action else return false
  collection = @collections.get(id) else return false
  outcome = {
    if change.action is :settle(_) {
      collection.judge_settlement(change.on)
    } else {
      collection.judge_return(change.on)
    }
  } catch _ {
    return false
  }

  outcome is :applied
}

fn Mandate.check_active(self, on: EventDate) {
  match @status {
    :active => if on < @signed_on { fail Refusal.before_signing }
    :lapsed => fail Refusal.lapsed
    :cancelled(_) => fail Refusal.cancelled
  }
}

fn Mandate.amended_details(self, amendment: Amendment) -> Details {
  Details {
    debtor: amendment.debtor else @details.debtor,
    account: amendment.account else @details.account,
    creditor_reference: amendment.creditor_reference else @details.creditor_reference,
  }
}

// Refuses an amendment that would undo a later one.
internal fn Mandate.check_amendment_order(self, amendment: Amendment, on: EventDate) fails Refusal {
  if @has_replaced(amendment, on) { fail Refusal.amendment_replaced }
  if @has_outdated(amendment, on) { fail Refusal.amendment_outdated }
}

// Returns whether this amendment was accepted before, and a later one has overwritten some of it.
fn Mandate.has_replaced(self, amendment: Amendment, on: EventDate) -> Bool {
  @amendments.has(DatedAmendment { on, amendment }) and @amended_details(amendment) != @details
}

// Returns whether this amendment would change a detail that was given with a later date, even by an
// amendment that changed nothing.
fn Mandate.has_outdated(self, amendment: Amendment, on: EventDate) -> Bool {
  amended = @amended_details(amendment)
  @amendments.any(given => given.on > on and names_a_difference(given.amendment, @details, amended))
}

fn names_a_difference(amendment: Amendment, before: Details, after: Details) -> Bool {
  (amendment.debtor is not none and after.debtor != before.debtor)
    or (amendment.account is not none and after.account != before.account)
    or (amendment.creditor_reference is not none
      and after.creditor_reference != before.creditor_reference)
}

fn Mandate.amend(edit self, amendment: Amendment, on: EventDate) -> Outcome fails Refusal {
  claim @dormant_since == old @dormant_since

  @check_active(on)
  dated = DatedAmendment { on, amendment }
  amended = @amended_details(amendment)
  if amended == @details {
    if @amendments.has(dated) { return :repeat }
    @amendments.push(dated)
    return :redundant
  }

  // The details change in order of date, so the history shows what they were on any day.
  if @amended_on is some(latest) and on < latest { fail Refusal.before_amendment }

  @details = amended
  @amended_on = on
  @amendments.push(dated)
  :applied
}

// The lapse date isn't tested here. Until the mandate is marked, a settlement that's reported late
// can still move that date, and the customer's cancellation has to stand if it does.
fn Mandate.cancel(edit self, on: EventDate) -> Outcome fails Refusal {
  claim if old @status is :active and @signed_on <= on { succeeds }
  claim if succeeds { @status == :cancelled(on) }

  if @status == :cancelled(on) { return :repeat }
  @check_active(on)

  @status = :cancelled(on)
  :applied
}

fn Mandate.submit(edit self, id: Id, amount: Amount, on: EventDate) -> Outcome fails Refusal {
  claim @dormant_since == old @dormant_since

  if @collections.get(id) is some(known) {
    if known.amount == amount and known.submitted_on == on { return :repeat }
    fail Refusal.collection_id_taken
  }

  @check_active(on)
  @collections[id] = Collection { amount, submitted_on: on }
  :applied
}

// A collection that's under way can settle after its mandate has ended, since the money has moved.
fn Mandate.settle(edit self, id: Id, on: EventDate) -> Outcome fails Refusal {
  // A settlement whose collection has been returned gives no time.
  claim if (old @collections).get(id)?.returned_on is not none {
    @dormant_since <= old @dormant_since
  }

  edit collection = @collections.get(id) else fail Refusal.unknown_collection
  if collection.judge_settlement(on) is :repeat { return :repeat }

  collection.settled_on = on
  @dormant_since = clock.shortcut(@dormant_since, collection)
    else clock.latest_activity(@signed_on, @last_collected_on, @collections)
  :applied
}

fn Mandate.mark_returned(edit self, id: Id, on: EventDate) -> Outcome fails Refusal {
  // A return never gives the mandate more time, and it only takes back what its own settlement
  // gave.
  claim @dormant_since <= old @dormant_since
  claim if (old @collections).get(id) is some(collection) and collection.settled_on is none {
    @dormant_since == old @dormant_since
  }

  edit collection = @collections.get(id) else fail Refusal.unknown_collection
  if collection.judge_return(on) is :repeat { return :repeat }

  collection.returned_on = on
  @dormant_since = clock.shortcut(@dormant_since, collection)
    else clock.latest_activity(@signed_on, @last_collected_on, @collections)
  :applied
}

// The older system's earlier collections aren't known, so unlike a settlement this is never too
// late. Like one, it doesn't bring back a mandate that has ended.
fn Mandate.import_last_collected(edit self, on: EventDate) -> Outcome fails Refusal {
  claim @dormant_since
    == if succeeds and on > old @dormant_since and not clock.was_returned(old @collections, on) {
      on
    } else {
      old @dormant_since
    }

  if on < @signed_on { fail Refusal.before_signing }
  if @last_collected_on == on { return :repeat }
  if @last_collected_on is not none { fail Refusal.last_collected_set }

  @last_collected_on = on
  @dormant_since = clock.latest_activity(@signed_on, @last_collected_on, @collections)
  :applied
}
