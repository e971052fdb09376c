// How `import` and `batch` read a file, and record all of it or none.
import random
import server/scenarios { CommandResult, run_command, write_file }
import ./samples { collections_header, dated_header, old_row, one_night, two_mandates }
import ./tool { failed, file_refused, output, with_tool }

with scenarios

test "a file is recorded once, however often it's run" {
  with_tool(() => {
    write_file("mandates.csv", two_mandates)
    expect output("import mandates.csv") == "2 recorded, 0 already recorded\n"
    expect output("import mandates.csv") == "0 recorded, 2 already recorded\n"
    expect output("batch -", one_night) == "5 recorded, 0 already recorded\n"
    expect output("batch -", one_night) == "0 recorded, 5 already recorded\n"
    expect output("batch -", collections_header) == "0 recorded, 0 already recorded\n"
    expect output("history M1").starts_with("M1 is active, lapse date 2030-02-03\n")
  })
}

test "each column of a file ends up in its own field, whatever their order" {
  with_tool(() => {
    _ = output(
      "import -",
      "signed,creditor_ref,account,debtor,mandate\n2025-01-01,GYM-1,DE01,Zoë,M1",
    )
    _ = output("batch -", one_night)
    expect output("history M1").lines()[4..].join("\n") == """
      2025-01-01  2027-03-01  active, lapse date 2028-01-01  signed: debtor "Zoë", account "DE01", creditor reference "GYM-1"
      2027-02-01  2027-03-01  active, lapse date 2028-01-01  collection C1 submitted, for 12.50
      2027-02-03  2027-03-01  active, lapse date 2030-02-03  collection C1 settled
      2027-02-10  2027-03-01  active, lapse date 2030-02-03  collection C2 submitted, for 8.00
      2027-02-12  2027-03-01  active, lapse date 2030-02-12  collection C2 settled
      2027-02-20  2027-03-01  active, lapse date 2030-02-03  collection C2 returned
      """
  })
}

test "a file with refused rows names each of them, and records nothing" {
  with_tool(() => {
    _ = output("import -", two_mandates)
    bad_rows = "M2,C1,submitted,5,2027-03-01\nM9,C1,settled,,2027-03-01\n"
    expect run_command("batch -", input: one_night + bad_rows) == CommandResult {
      exit_code: 1,
      stderr: "mandates: line 7: M2: the mandate has lapsed\n"
        + "mandates: line 8: M9: there's no such mandate\n"
        + "mandates: nothing in the file was recorded\n",
    }

    expect output("batch -", one_night) == "5 recorded, 0 already recorded\n"
  })
}

test "an import's row with no last collection and another detail is refused, and isn't a repeat" {
  (registered, other) = each(("Ann Lee", "Bob Roy"), ("DE01", "DE02"), ("GYM-1", "GYM-2"))
  with_empty_cell = dated_header + old_row("M1", "")
  without_column = with_empty_cell.replace(",last_collected\n", "\n").replace(",\n", "\n")
  file = each(with_empty_cell, without_column)
  with_tool(() => {
    expect output("import -", file) == "1 recorded, 0 already recorded\n"
    history = output("history M1")
    expect run_command("import -", input: file.replace(registered, other)) == file_refused([
      "line 2: M1: that id is already registered, with another date or other details",
    ])
    expect output("history M1") == history
  })
}

test "a file that's missing, empty or malformed records nothing" {
  with_tool(() => {
    _ = output("import -", two_mandates)
    expect run_command("batch lost.csv") == failed(2, "\"lost.csv\": no such file or folder")
    expect run_command("batch -") == failed(2, "the file has no column named mandate")
    expect run_command("batch -", input: [0xff]) == failed(2, "the file isn't UTF-8")
    for row in [
      "M1,C3,submitted,,2027-02-01",
      "M1,C3,submitted,0,2027-02-01",
      "M1,C1,returned,5,2027-02-05",
      "M1,C1,bounced,,2027-02-05",
      "M1,C3,submitted,5,2027-02",
      "M1,C3,submitted,5,9999-01-01",
      "M1,C3,submitted,5",
    ] {
      ended = run_command("batch -", input: one_night + row)
      expect ended.exit_code == 2 and ended.stderr.contains("line 7")
    }

    expect output("batch -", one_night) == "5 recorded, 0 already recorded\n"
  })
}

test "an import with a misspelled last_collected is refused, and names the column" {
  column = each("Last_Collected", " last_collected")
  file = dated_header.replace("last_collected", column) + old_row("M1", "2026-11-03")
  with_tool(() => {
    expect run_command("import -", input: file) == failed(
      2,
      "the file has no column named last_collected, and has the unknown column \"{column}\"",
    )
    expect run_command("history M1") == failed(1, "M1: there's no such mandate")
  })
}

test "a missing column is named beside an unknown one, and batch still ignores unknown ones" {
  with_tool(() => {
    expect run_command("import -", input: "mandate,debtor,account,creditor_ref,Signed")
      == failed(2, `the file has no column named signed, and has the unknown column "Signed"`)
    expect output("batch -", "branch," + collections_header) == "0 recorded, 0 already recorded\n"
  })
}

test "whatever an import's columns are, it doesn't succeed and drop a date" (seed: u64) {
  set_time_limit(120s)
  var rng = random.new(seed)
  var names: List<Text> = [
    "last_collected",
    "LAST_COLLECTED",
    "last_collected ",
    "last collected",
    "last_colected",
    "last_collected\u{a0}",
    "letzter_einzug",
    "Signed",
    "",
  ]
  rng.shuffle(edit names)
  var columns: List<(Text, Text)> = [
    ("mandate", "M1"),
    ("debtor", "Ann"),
    ("account", "DE01"),
    ("creditor_ref", "GYM-1"),
    ("signed", "2015-03-01"),
  ]
  extras = names.first_items(rng.below(4))
  for name in extras { columns.push((name, "2026-11-03")) }
  rng.shuffle(edit columns)
  file =
    columns.map(((name, _)) => name).join(",") + "\n" + columns.map(((_, cell)) => cell).join(",")
  with_tool(() => {
    ended = run_command("import -", input: file)
    history = run_command("history M1")
    if extras.is_empty() {
      expect history.stdout.starts_with("M1 is active, lapse date 2018-03-01\n")
    } else if extras.has("last_collected") {
      expect history.stdout.starts_with("M1 is active, lapse date 2029-11-03\n")
    } else {
      (first, _) = columns.first_where(((name, _)) => extras.has(name)) else panic("it has one")
      expect ended.exit_code == 2 and ended.stderr.ends_with(" unknown column \"{first}\"\n")
      expect history == failed(1, "M1: there's no such mandate")
    }
  })
}
