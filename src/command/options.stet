import cli
import rules/changes { Amendment, Amount, Detail, Details, Id }
import rules/dormancy { EventDate }

// Keeps a register of direct-debit mandates.
pub data Options {
  folder: cli.File?,  // the register's folder (default: data)
  command: Command,
}

pub type Command =
  | init  // make an empty register, if there's none
  | register(mandate: Id, Signing)  // register a signed mandate
  | amend(mandate: Id, Amending)  // change a mandate's details
  | cancel(mandate: Id, Dated)  // cancel a mandate
  | submit(mandate: Id, collection: Id, amount: Amount, Dated)  // record a new collection
  | settle(mandate: Id, collection: Id, Dated)  // record that a collection has settled
  | mark_returned(mandate: Id, collection: Id, Dated)  // record that a collection was returned
  | import_mandates(file: cli.FileOrDash)  // register the mandates in a CSV file, all or none
  | batch(file: cli.FileOrDash, Batching)  // record the collections in a CSV file
  | retry  // put the waiting rows through the rules again (run it nightly)
  | dismiss(rows: RowNames, Dismissing)  // close waiting rows without recording them
  | held(Listing)  // list the waiting rows, as CSV
  | lapse  // mark the mandates whose lapse date has come (run it nightly)
  | due(Horizon)  // list the mandates that are near their lapse date
  | history(mandate: Id)  // print all that has happened to a mandate

pub data Signing {
  debtor: Detail,        // the customer's name
  account: Detail,       // the account to draw from
  creditor_ref: Detail,  // the creditor's reference
  signed: EventDate,     // the day on which it was signed
}

pub data Amending {
  debtor: Detail?,        // the customer's new name
  account: Detail?,       // the new account
  creditor_ref: Detail?,  // the creditor's new reference
  on: EventDate?,         // the day of the amendment (default: today)
}
  where debtor is not none or account is not none or creditor_ref is not none,
    "give --debtor, --account or --creditor-ref"

pub data Dated {
  on: EventDate?,  // the day on which it happened (default: today)
}

pub data Batching {
  hold: Bool,  // hold the refused rows and record the rest (default: all or none)
}

pub type RowName = Text where is_row_name(it), "has to be an H and a number, such as H1"
type RowNames = List<RowName> where it.size > 0

fn is_row_name(text: Str) -> Bool {
  text.strip_prefix("H") is some(digits)
    and not digits.is_empty()
    and digits.bytes.all(byte => byte.is_digit())
}

// Returns none for a name that no row is given, such as H01, or one whose number is too large.
pub fn row_number(name: RowName) -> Int? {
  number = try name.trim_prefix("H").to_int()
  if name == "H{number}" { number } else { none }
}

pub data Dismissing {
  reason: Detail,  // why they won't be recorded
}

pub data Listing {
  all: Bool,  // list every row that was ever held, and what became of it
}

type Days = Int where it >= 0

pub data Horizon {
  days: Days = 90,  // how far to look ahead
}

pub Command is cli.Cli { mark_returned as "return", import_mandates as "import" }
pub Options is cli.Cli { folder as "--data DIR", command as "COMMAND" }

pub fn Signing.details(self) -> Details {
  Details { debtor: @debtor, account: @account, creditor_reference: @creditor_ref }
}

pub fn Amending.amendment(self) -> Amendment {
  Amendment { debtor: @debtor, account: @account, creditor_reference: @creditor_ref }
}
