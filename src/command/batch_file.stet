// Reads the CSV files that hold many changes at once. Columns are found by their names.
import csv
import io
import time { Date }
import rules/changes { Action, Amount, Change, Detail, Details, Id }
import rules/dormancy { EventDate }
import rules/held { CollectionChange }
import ./failure { Failure }

// A row of `import`'s file: a mandate to register, and perhaps the day of its last collection.
pub data MandateLine {
  number: Int,
  mandate: Id,
  details: Details,
  signed: EventDate,
  last_collected: Date?,
}

// A row of `batch`'s file: a submission, a settlement or a return.
pub data CollectionLine { number: Int, change: CollectionChange }

data MandateRow {
  mandate: Id,
  debtor: Detail,
  account: Detail,
  creditor_ref: Detail,
  signed: EventDate,
  last_collected: Date?,
}

MandateRow is csv.Csv

type CollectionEvent = submitted | settled | returned

data CollectionRow {
  mandate: Id,
  collection: Id,
  event: CollectionEvent,
  amount: Amount?,
  date: EventDate,
}

CollectionRow is csv.Csv

pub fn mandates(file: Path?) -> List<MandateLine> {
  read_rows<MandateRow, MandateLine>(file, ["last_collected"], (row, number) => {
    details = Details {
      debtor: row.debtor,
      account: row.account,
      creditor_reference: row.creditor_ref,
    }

    MandateLine {
      number,
      mandate: row.mandate,
      details,
      signed: row.signed,
      last_collected: row.last_collected,
    }
  })
}

// Returns the rows in order of date. Otherwise a settlement that came too late could end a mandate
// before a later row showed that another had come in time.
pub fn collections(file: Path?) -> List<CollectionLine> {
  var lines = read_rows<CollectionRow, CollectionLine>(file, [], (row, number) => {
    action = row.action() else fail Failure.bad_input(
      "line {number}: a submitted collection needs an amount, and no other has one"
    )

    CollectionLine { number, change: Change { mandate: row.mandate, on: row.date, action } }
  })

  lines.sort_by(line => line.change.on)
  lines
}

// An amount on a settlement or a return is refused, since it might be meant as a part of the whole.
fn CollectionRow.action(self) -> Action? {
  match (@event, @amount) {
    (:submitted, some(amount)) => :submit(@collection, amount)
    (:settled, none) => :settle(@collection)
    (:returned, none) => :mark_returned(@collection)
    (:submitted, none) | (:settled | :returned, some(_)) => none
  }
}

fn read_rows<Row: csv.Csv + Owned, Line: Owned>(
  file: Path?,
  optional_columns: [Str],
  to_line: fn(Row, Int) -> Line fails Failure,
) -> List<Line> {
  text = read_text(file)
  var lines = List<Line>()
  {
    var reader = csv.named_reader(text, ',')
    check_columns(reader.names, csv.column_names<Row>(), optional_columns)
    options = csv.RecordOptions { allow_missing: optional_columns }
    while reader.next() {
      lines.push(to_line(reader.decode<Row>(options), reader.line))
    }
  } catch e {
    match e {
      csv.ParseError(problem) => fail Failure.bad_input("{problem}")
      csv.RecordError(problem) => fail Failure.bad_input("{problem}")
      Failure(problem) => fail problem
    }
  }

  lines
}

// Reads standard input if there's no file.
fn read_text(file: Path?) -> Text {
  contents = io.reader_or_stdin(file).read_all() catch e { fail Failure.bad_input("{e}") }
  contents.into_text() else fail Failure.bad_input("the file isn't UTF-8")
}

fn check_columns(given: [Text], known: [Text], optional: [Str]) fails Failure {
  missing = known.filter(name => not given.has(name))

  // If an optional column is missing, one that isn't known may be a misspelling of it.
  if missing.any(name => optional.has(name))
      and given.first_where(name => not known.has(name)) is some(unknown) {
    fail Failure.bad_input(
      "the file has no column named {missing[0]}, and has the unknown column \"{unknown}\""
    )
  }

  // An empty file is what a failed download leaves, so it mustn't pass for a quiet night.
  if missing.first_where(name => not optional.has(name)) is some(name) {
    fail Failure.bad_input("the file has no column named {name}")
  }
}
