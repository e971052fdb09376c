// Reads the CSV files that hold many changes at once. Columns are found by their names.
import csv
import io
import time { Date }
import rules/changes { Action, Amount, Change, Detail, Details, Id }
import rules/dormancy { EventDate }
import ./failure { Failure }

// A change, and the line of the file that asks for it. A registration may come with the day of the
// mandate's last collection.
pub data Row { line: Int, change: Change, last_collected: Date? = none }

data MandateRow {
  mandate: Id,
  debtor: Detail,
  account: Detail,
  creditor_ref: Detail,
  signed: EventDate,
  last_collected: Date?,
}

MandateRow is csv.Csv

type CollectionEvent = submitted | settled | returned

data CollectionRow {
  mandate: Id,
  collection: Id,
  event: CollectionEvent,
  amount: Amount?,
  date: EventDate,
}

CollectionRow is csv.Csv

pub fn mandates(file: Path?) -> List<Row> {
  read_rows<MandateRow>(file, ["last_collected"], (row, line) => {
    details = Details {
      debtor: row.debtor,
      account: row.account,
      creditor_reference: row.creditor_ref,
    }

    change = Change { mandate: row.mandate, on: row.signed, action: :register(details) }
    Row { line, change, last_collected: row.last_collected }
  })
}

// Returns the rows in order of date. Otherwise a settlement that came too late could end a mandate
// before a later row showed that another had come in time.
pub fn collections(file: Path?) -> List<Row> {
  var rows = read_rows<CollectionRow>(file, [], (row, line) => {
    action = row.action() else fail Failure.bad_input(
      "line {line}: a submitted collection needs an amount, and no other has one"
    )

    Row { line, change: Change { mandate: row.mandate, on: row.date, action } }
  })

  rows.sort_by(row => row.change.on)
  rows
}

// An amount on a settlement or a return is refused, since it might be meant as a part of the whole.
fn CollectionRow.action(self) -> Action? {
  match (@event, @amount) {
    (:submitted, some(amount)) => :submit(@collection, amount)
    (:settled, none) => :settle(@collection)
    (:returned, none) => :mark_returned(@collection)
    (:submitted, none) | (:settled | :returned, some(_)) => none
  }
}

fn read_rows<T: csv.Csv + Owned>(
  file: Path?,
  optional_columns: [Str],
  to_row: fn(T, Int) -> Row fails Failure,
) -> List<Row> {
  text = read_text(file)
  var rows = List<Row>()
  {
    var reader = csv.named_reader(text, ',')
    check_columns(reader.names, csv.column_names<T>(), optional_columns)
    options = csv.RecordOptions { allow_missing: optional_columns }
    while reader.next() { rows.push(to_row(reader.decode<T>(options), reader.line)) }
  } catch e {
    match e {
      csv.ParseError(problem) => fail Failure.bad_input("{problem}")
      csv.RecordError(problem) => fail Failure.bad_input("{problem}")
      Failure(problem) => fail problem
    }
  }

  rows
}

// Reads standard input if there's no file.
fn read_text(file: Path?) -> Text {
  contents = io.reader_or_stdin(file).read_all() catch e { fail Failure.bad_input("{e}") }
  contents.into_text() else fail Failure.bad_input("the file isn't UTF-8")
}

fn check_columns(given: [Text], known: [Text], optional: [Str]) fails Failure {
  missing = known.filter(name => not given.has(name))

  // If an optional column is missing, one that isn't known may be a misspelling of it.
  if missing.any(name => optional.has(name))
      and given.first_where(name => not known.has(name)) is some(unknown) {
    fail Failure.bad_input(
      "the file has no column named {missing[0]}, and has the unknown column \"{unknown}\""
    )
  }

  // An empty file is what a failed download leaves, so it mustn't pass for a quiet night.
  if missing.first_where(name => not optional.has(name)) is some(name) {
    fail Failure.bad_input("the file has no column named {name}")
  }
}
