// When a mandate is marked as lapsed, and how `due`, `lapse` and `batch` list it.
import random
import server/scenarios { move_clock, run_command }
import ./samples { collections_header, registration, two_mandates }
import ./tool { failed, output, with_tool }

with scenarios

test "the nightly run marks a mandate on its lapse date, once, and not before" {
  with_tool(() => {
    _ = output(registration("past", "2024-02-29"))
    _ = output(registration("today", "2024-03-01"))
    _ = output(registration("tomorrow", "2024-03-02"))
    _ = output(registration("cancelled", "2020-01-01"))
    _ = output("cancel cancelled")
    expect output("lapse")
      == "past lapsed on 2027-02-28\ntoday lapsed on 2027-03-01\n2 marked as lapsed\n"
    expect output("lapse") == "0 marked as lapsed\n"
    expect run_command("submit today C1 5 --on 2027-02-01")
      == failed(1, "today: the mandate has lapsed")

    move_clock(24h)
    expect output("lapse") == "tomorrow lapsed on 2027-03-02\n1 marked as lapsed\n"
    expect output("history tomorrow").lines().last()
      == "2027-03-02  2027-03-02  lapsed                         marked as lapsed"
  })
}

test "due lists the active mandates that are near their lapse date, the most urgent first" {
  with_tool(() => {
    expect output("due") == "no mandates are near their lapse date\n"
    _ = output(registration("day-91", "2024-05-31"))
    _ = output(registration("day-90", "2024-05-30"))
    _ = output(registration("unmarked", "2024-02-27"))
    _ = output(registration("cancelled", "2024-04-01"))
    _ = output("cancel cancelled")
    expect output("due") == """
      LAPSE DATE  DAYS LEFT  MANDATE   CREDITOR REFERENCE  DEBTOR
      2027-02-27         -2  unmarked  GYM-1               Ann Lee
      2027-05-30         90  day-90    GYM-1               Ann Lee

      """
    expect output("due --days 91").contains("day-91")
    expect run_command("due --days 9000000") == failed(2, "--days goes past the year 9999")

    _ = output("lapse")
    expect output("due --days 89") == "no mandates are near their lapse date\n"
  })
}

test "a settlement in time saves a mandate, wherever it is in the file" {
  with_tool(() => {
    _ = output("import -", two_mandates)
    newest_first = collections_header
      + "M2,late,settled,,2027-03-01\nM2,timely,settled,,2027-02-28\n"
      + "M2,late,submitted,5,2027-02-26\nM2,timely,submitted,5,2027-02-25\n"
    expect output("batch -", newest_first) == "4 recorded, 0 already recorded\n"
    expect output("history M2").starts_with("M2 is active, lapse date 2030-03-01\n")
  })
}

test "a file names each mandate that it ends, but not if it's refused or run again" {
  night = collections_header + """
    M2,C1,submitted,5.00,2023-01-30
    M2,C2,submitted,5.00,2023-01-30
    M2,C1,settled,,2023-03-05
    M2,C2,settled,,2023-03-06
    M3,C1,submitted,7.00,2023-02-27
    M3,C1,settled,,2023-02-28
    M4,C1,submitted,9.00,2023-01-25
    M4,C1,returned,,2023-01-30
    M4,C1,settled,,2023-02-02
    """
  with_tool(() => {
    for (id, signed) in [("M2", "2020-01-31"), ("M3", "2020-02-29"), ("M4", "2020-01-31")] {
      _ = output(registration(id, signed))
    }

    refused = run_command("batch -", input: night + "\nM9,C1,settled,,2023-04-01")
    expect (refused.exit_code, refused.stdout) == (1, "")
    expect output("batch -", night)
      == "M3 lapsed on 2023-02-28\nM2 lapsed on 2023-01-31\n9 recorded, 0 already recorded\n"
    expect output("batch -", night) == "0 recorded, 9 already recorded\n"
  })
}

// Returns some of the settlements and returns of a mandate's three collections, which were
// submitted on 2021-01-01. The dates are near its first lapse date, and near one that a settlement
// can give it.
fn any_rows(edit rng: random.Rng, mandate: Str) -> List<Text> {
  dates = ["2021-06-01", "2023-01-30", "2023-01-31", "2023-02-01", "2024-06-01", "2026-01-30"]
  var rows = List<Text>()
  for collection in ["C1", "C2", "C3"] {
    for event in ["settled", "returned"] {
      if rng.below(2) == 0 {
        rows.push("{mandate},{collection},{event},,{dates[rng.below(dates.size)]}\n")
      }
    }
  }

  rows
}

// Returns the row that the history says ended the mandate, and its lapse date just before that.
fn ending_in_history(mandate: Str) -> (Text, Text)? {
  history = output("history {mandate}")
  events = history.lines()[4..].map(line => line.words().list())
  at = try events.find_where(words => words[2] == "lapsed")
  [on, _, _, "collection", collection, event] = events[at] else return none
  ("{mandate},{collection},{event},,{on}\n", events[at - 1][5])
}

test "batch lists just the mandates that the history says it ended, in the order of its rows" (
  seed: u64,
) {
  set_time_limit(120s)
  ids = ["M1", "M2", "M3", "M4"]
  var rng = random.new(seed), submissions: Text = collections_header, rows = List<Text>()
  for id in ids {
    for collection in 1..=3 {
      submissions.add("{id},C{collection},submitted,5,2021-01-01\n")
    }

    rows.append(any_rows(edit rng, id))
  }

  rng.shuffle(edit rows)
  with_tool(() => {
    for id in ids { _ = output(registration(id, "2020-01-31")) }
    _ = output("batch -", submissions)
    if rng.below(2) == 0 { _ = output("cancel M4") }
    if rng.below(8) == 0 { _ = output("lapse") }

    printed = output("batch -", collections_header + rows.join(""))
    var expected = ""
    endings = ids.filter_map(id => ending_in_history(id))
    for row in rows.sorted_by(row => row.last_bytes(11)) {
      for (ending_row, lapse_date) in endings {
        if ending_row == row { expected.add("{row[..2]} lapsed on {lapse_date}\n") }
      }
    }

    expect printed == expected + "{rows.size} recorded, 0 already recorded\n"
  })
}
