// The text that the command prints.
import journal { Event }
import time { Date }
import unicode
import rules/changes { Action, Change, Details, Id, Outcome, Refusal }
import rules/held { HeldRows, State }
import rules/mandate { Summary }
import rules/register { Register }

pub table verdict(outcome: Outcome) -> Str {
  :applied              => "recorded"
  :redundant or :repeat => "already recorded"
}

pub fn standing(mandate: Summary) -> Text {
  match mandate.status {
    :active => "active, lapse date {mandate.lapse_date}"
    :lapsed => "lapsed"
    :cancelled(on) => "cancelled on {on}"
  }
}

// `due` has the mandates that were due to lapse. Each is now marked, or awaits a settlement.
pub fn lapsed(register: Register, due: [Id], today: Date) -> Text {
  var text = "", waits = "", marked = 0
  for id in due {
    if register.awaited_settlement(id, today) is some(number) {
      waits.add("{id} waits for H{number}\n")
    } else {
      text.add(lapse_line(id, register.mandates[id].lapse_date()))
      marked += 1
    }
  }

  text + waits + "{marked} marked as lapsed\n"
}

pub fn file_recorded(ended: Map<Id, Date>, recorded: Int, repeats: Int) -> Text {
  lapse_lines(ended) + counts(recorded, repeats)
}

pub fn counts(recorded: Int, repeats: Int) -> Text {
  "{recorded} recorded, {repeats} already recorded\n"
}

// What a run that holds refused rows did with one row.
pub type Fate = recorded | repeat | held(number: Int, mandate: Id, reason: Refusal) | dismissed

pub fn file_taken(ended: Map<Id, Date>, fates: [Fate]) -> Text {
  var text = lapse_lines(ended), recorded = 0, repeats = 0, waiting = 0, dismissed = 0
  for fate in fates {
    match fate {
      :recorded => recorded += 1
      :repeat => repeats += 1
      :dismissed => dismissed += 1
      :held(number, mandate, reason) => {
        text.add(held_line(number, mandate, reason))
        waiting += 1
      }
    }
  }

  text + "{recorded} recorded, {repeats} already recorded, {waiting} held, {dismissed} dismissed\n"
}

pub fn retried(ended: Map<Id, Date>, rows: [Change], fates: [Fate], ever_held: HeldRows) -> Text {
  var text = lapse_lines(ended), recorded = 0
  for at, fate in fates {
    if fate is :held(number, mandate, reason) {
      text.add(held_line(number, mandate, reason))
    } else {
      number = ever_held.number_of(rows[at]) else panic("a row that's retried was held")
      text.add("H{number} recorded\n")
      recorded += 1
    }
  }

  text + "{recorded} recorded, {fates.size - recorded} held\n"
}

fn held_line(number: Int, mandate: Id, reason: Refusal) -> Text {
  "H{number} held: {mandate}: {reason.message}\n"
}

fn lapse_lines(ended: Map<Id, Date>) -> Text {
  var text = ""
  for id, lapse_date in ended { text.add(lapse_line(id, lapse_date)) }
  text
}

fn lapse_line(id: Id, lapse_date: Date) -> Text { "{id} lapsed on {lapse_date}\n" }

// Lists the waiting rows as CSV, or with `is_audit` every row and what became of it.
pub fn held_rows(ever_held: HeldRows, is_audit: Bool) -> Text {
  var text = "row,mandate,collection,event,amount,date,reason", number = 0
  text.add(if is_audit { ",held_on,state,closed_on,note\n" } else { "\n" })
  for change, row in ever_held.rows {
    number += 1
    if not is_audit and row.state is not :waiting { continue }
    text.add("H{number},{cell(change.mandate)},{event_cells(change.action)},{change.on},")
    text.add(cell(row.reason.message))
    if is_audit { text.add(",{row.held_on},{state_cells(row.state)}") }
    text.add("\n")
  }

  text
}

fn event_cells(action: Action) -> Text {
  match action {
    :submit(collection, amount) => "{cell(collection)},submitted,{amount}"
    :settle(collection) => "{cell(collection)},settled,"
    :mark_returned(collection) => "{cell(collection)},returned,"
    else => panic("only a collection file's rows are held")
  }
}

fn state_cells(state: State) -> Text {
  match state {
    :waiting => "waiting,,"
    :recorded(on) => "recorded,{on},"
    :dismissed(on, note) => "dismissed,{on},{cell(note)}"
  }
}

// csv.Writer would also quote a note that begins with a byte-order mark.
fn cell(text: Str) -> Text {
  if text.has(',') or text.has('"') { quote(text) } else { text }
}

fn quote(text: Str) -> Text { "\"{text.replace(`"`, `""`)}\"" }

// Lists these mandates, the most urgent first. One that the nightly run has yet to mark has no days
// left, or a negative number.
pub fn due(register: Register, ids: [Id], today: Date) -> Text {
  if ids.is_empty() { return "no mandates are near their lapse date\n" }

  var rows: List<List<Text>> = [
    ["LAPSE DATE", "DAYS LEFT", "MANDATE", "CREDITOR REFERENCE", "DEBTOR"],
  ]
  for id in ids.sorted_by(id => register.mandates[id].lapse_date()) {
    found = register.mandates[id]
    lapse_date = found.lapse_date()
    days_left = time.days_between(today, lapse_date)
    rows.push([
      "{lapse_date}",
      "{days_left}",
      id,
      found.details.creditor_reference,
      found.details.debtor,
    ])
  }

  unicode.format_table(rows, [:left, :right])
}

// Shows the mandate as it stands, and then each of its events, of which the first registered it.
pub fn history(events: [Event]) -> Text {
  require not events.is_empty()

  var rows: List<List<Text>> = [["DATE", "RECORDED", "AFTERWARDS", "EVENT"]]
  var before = events[0].afterwards.details
  for event in events {
    after = event.afterwards.details
    rows.push([
      "{event.change.on}",
      "{event.recorded_on}",
      standing(event.afterwards),
      describe(event.change.action, before, after),
    ])
    before = after
  }

  latest = events[events.size - 1]
  """
    {latest.change.mandate} is {standing(latest.afterwards)}
    {describe_details(latest.afterwards.details)}

    {unicode.format_table(rows, [])}
    """
}

fn describe(action: Action, before: Details, after: Details) -> Text {
  match action {
    :register(details) => "signed: {describe_details(details)}"
    :amend(_) => "amended: {describe_amendment(before, after)}"
    :cancel => "cancelled"
    :submit(collection, amount) => "collection {collection} submitted, for {amount}"
    :settle(collection) => "collection {collection} settled"
    :mark_returned(collection) => "collection {collection} returned"
    :mark_lapsed => "marked as lapsed"
    :import_last_collected => "last collected, as imported"
  }
}

fn describe_details(details: Details) -> Text {
  Field.all.map(field => "{field.label} {field.quoted(details)}").join(", ")
}

fn describe_amendment(before: Details, after: Details) -> Text {
  Field.all
    .filter(field => field.quoted(before) != field.quoted(after))
    .map(field => "{field.label} from {field.quoted(before)} to {field.quoted(after)}")
    .join(", ")
}

table Field          | label: Str {
  debtor             | "debtor"
  account            | "account"
  creditor_reference | "creditor reference"
}

// A quote in the value is doubled, so that a name can't pass for another field.
fn Field.quoted(self, details: Details) -> Text {
  value = match self {
    :debtor => details.debtor
    :account => details.account
    :creditor_reference => details.creditor_reference
  }

  quote(value)
}
