// What can happen to a mandate, and the reasons for which it can be refused.
pub module

import ./dormancy { EventDate }

// A name that a creditor gives to a mandate or to a collection.
pub type Id = Text where is_id(it), "has to be one word of printable ASCII"

// Text that staff type in, such as a name or an account number.
pub type Detail = Text where is_detail(it), "has to be one line of text, and can't be blank"

pub type Money = Decimal(2)
pub type Amount = Money where it > 0, "has to be more than zero"

fn is_id(text: Str) -> Bool {
  not text.is_empty() and text.bytes.all(byte => byte is '!'..='~')
}

fn is_detail(text: Str) -> Bool {
  not text.is_blank() and not text.chars.any(char => char.is_unsafe_to_print())
}

pub data Details { debtor: Detail, account: Detail, creditor_reference: Detail }

// The details that an amendment replaces. Those that are none stay as they were.
pub data Amendment {
  debtor: Detail? = none,
  account: Detail? = none,
  creditor_reference: Detail? = none,
}

pub type Action =
  | register(Details)
  | amend(Amendment)
  | cancel
  | submit(collection: Id, amount: Amount)
  | settle(collection: Id)
  | mark_returned(collection: Id)
  | mark_lapsed
  // An older system's last collection settled on the change's day.
  | import_last_collected

// `on` is the day on which it happened, which may be before the day on which it's recorded.
pub data Change { mandate: Id, on: EventDate, action: Action }

// How a change that wasn't refused turned out.
pub type Outcome =
  | applied
  // An amendment that asks for the details that the mandate has. It's journaled all the same, or it
  // could undo a later amendment when its job is run again.
  | redundant
  // It's already recorded, as when a job is run again after a crash, and so it changes nothing.
  | repeat

pub table Refusal     | message: Str {
  in_future           | "the date is in the future"
  mandate_id_taken    | "that id is already registered, with another date or other details"
  unknown_mandate     | "there's no such mandate"
  lapsed              | "the mandate has lapsed"
  cancelled           | "the mandate was cancelled"
  before_signing      | "the date is before the mandate was signed"
  before_amendment    | "the date is before the mandate's latest amendment"
  amendment_replaced  | "that amendment was already given for that day, and a later one replaced it"
  amendment_outdated  | "an amendment with a later date already gives a detail that this would change"
  collection_id_taken | "that collection was already submitted, with another date or amount"
  unknown_collection  | "the mandate has no such collection"
  before_submission   | "the date is before the collection was submitted"
  already_settled     | "the collection was already settled, on another date"
  already_returned    | "the collection was already returned"
  not_dormant         | "the mandate's lapse date hasn't come"
  settlement_held     | "an earlier settlement is held"
  last_collected_set  | "the mandate already has another last collection"
  ambiguous_id        | "another submission has that id"
}
