// Taking on an old mandate with the day of its last collection.
import server/scenarios { run_command, write_file }
import ./samples { dated_header, hold, import_dated, old_row, registration }
import ./tool { failed, file_refused, output, with_tool }

with scenarios

test "old mandates are taken on with their last collections, from the import to the lapse" {
  with_tool(() => {
    expect import_dated("""
      M1,Ann Lee,DE1,GYM-1,2010-03-01,2020-02-29
      M2,Bob Roy,DE2,GYM-2,2011-05-31,
      M3,Cy Poe,DE3,GYM-3,2012-01-15,
      """)
      == "3 recorded, 0 already recorded\n"
    expect import_dated("""
      M1,Ann Lee,DE1,GYM-1,2010-03-01,2020-02-29
      M2,Bob Roy,DE2,GYM-2,2011-05-31,2019-08-31
      M3,Cy Poe,DE3,GYM-3,2012-01-15,
      M4,Di Fox,DE4,GYM-4,2018-06-30,2018-06-30
      """)
      == "2 recorded, 2 already recorded\n"

    another = """
      M3,Cy Poe,DE3,GYM-3,2012-01-15,2019-01-10
      M1,Ann Lee,DE1,GYM-1,2010-03-01,2020-03-02
      """
    expect run_command("import -", input: dated_header + another)
      == file_refused(["line 3: M1: the mandate already has another last collection"])
    too_early = "M5,Ed Orr,DE5,GYM-5,2019-04-02,2019-04-01"
    expect run_command("import -", input: dated_header + too_early)
      == file_refused(["line 2: M5: the date is before the mandate was signed"])

    without_column = """
      mandate,debtor,account,creditor_ref,signed
      M1,Ann Lee,DE1,GYM-1,2010-03-01
      M2,Bob Roy,DE2,GYM-2,2011-05-31
      """
    expect output("import -", without_column) == "0 recorded, 2 already recorded\n"
    expect hold("""
      M1,C1,submitted,30.00,2023-02-26
      M1,C1,settled,,2023-02-27
      M1,C1,returned,,2023-03-05
      M2,C1,submitted,12.50,2022-08-30
      M2,C2,submitted,12.50,2022-08-31
      """)
      == """
        H1 held: M2: the mandate has lapsed
        4 recorded, 0 already recorded, 1 held, 0 dismissed

        """
    expect output("lapse") == """
      M1 lapsed on 2023-02-28
      M2 lapsed on 2022-08-31
      M3 lapsed on 2015-01-15
      M4 lapsed on 2021-06-30
      4 marked as lapsed

      """
  })
}

test "each row of an import is counted once, and the history has its last collection once" {
  rows = ["", "2026-11-03", "2026-11-03", ""].map(date => old_row("M1", date)).join("")
    + old_row("M2", "2027-03-01")
  with_tool(() => {
    expect import_dated(rows) == "3 recorded, 2 already recorded\n"
    expect import_dated(rows) == "0 recorded, 5 already recorded\n"
    expect output("history M1").lines()[4..].join("\n") == """
      2015-03-01  2027-03-01  active, lapse date 2018-03-01  signed: debtor "Ann Lee", account "DE01", creditor reference "GYM-1"
      2026-11-03  2027-03-01  active, lapse date 2029-11-03  last collected, as imported
      """
    expect output("submit M1 C1 5 --on 2026-12-01").starts_with("recorded")
    expect output("lapse") == "0 marked as lapsed\n"
  })
}

test "an import names each refused row once, and then keeps no mandate and no date" {
  rows = [
    old_row("M1", "2026-11-03"),
    old_row("M1", "2026-11-04"),
    old_row("M2", "2026-11-03"),
    old_row("M3", "2027-03-02"),
    old_row("M4", "9999-12-31"),
    "M5,Ann Lee,DE01,GYM-1,2027-03-02,2027-03-02\n",
    "M1,Bob Roy,DE01,GYM-1,2015-03-01,2026-11-05\n",
  ]
  with_tool(() => {
    _ = import_dated(old_row("M1", ""))
    history = output("history M1")
    expect run_command("import -", input: dated_header + rows.join("")) == file_refused([
      "line 3: M1: the mandate already has another last collection",
      "line 5: M3: the date is in the future",
      "line 6: M4: the date is in the future",
      "line 7: M5: the date is in the future",
      "line 8: M1: that id is already registered, with another date or other details",
    ])
    expect output("history M1") == history
    expect run_command("history M2") == failed(1, "M2: there's no such mandate")
  })
}

test "a last collection has to be a date, and no other column is optional" {
  with_tool(() => {
    for cell in ["never", " ", "2026-11", "2026-02-30", "03.11.2026"] {
      rows = old_row("M1", "2026-11-03") + old_row("M2", cell)
      ended = run_command("import -", input: dated_header + rows)
      expect ended.exit_code == 2 and ended.stderr.contains("line 3")
    }

    expect run_command("history M1") == failed(1, "M1: there's no such mandate")
    expect run_command("import -", input: dated_header.replace("signed,", ""))
      == failed(2, "the file has no column named signed")
  })
}

test "an amended mandate is given its last collection only by a row with its present details" {
  row = old_row("M1", "2026-11-03")
  with_tool(() => {
    _ = import_dated(old_row("M1", ""))
    _ = output("amend M1 --account DE02 --on 2016-01-01")
    expect run_command("import -", input: dated_header + row).exit_code == 1
    expect import_dated(row.replace("DE01", "DE02")) == "1 recorded, 0 already recorded\n"
  })
}

test "a mandate that has ended is given its last collection, and still takes no collection" {
  (ending, standing, reason) = each(
    ("lapse", "lapsed", "the mandate has lapsed"),
    ("cancel M1", "cancelled on 2027-03-01", "the mandate was cancelled"),
  )
  with_tool(() => {
    _ = import_dated(old_row("M1", ""))
    _ = output(ending)
    expect import_dated(old_row("M1", "2026-11-03")) == "1 recorded, 0 already recorded\n"
    history = output("history M1")
    expect history.starts_with("M1 is {standing}\n")
    expect history.ends_with("last collected, as imported\n")
    expect run_command("submit M1 C1 5 --on 2026-12-01") == failed(1, "M1: {reason}")
  })
}

test "a returned collection gives no time as the last collection, in whichever order it's known" {
  (settle, give_back, import_date) =
    ("settle M1 C1 --on 2026-11-03", "return M1 C1 --on 2026-11-10", "import dated.csv")
  order = each(
    [settle, give_back, import_date],
    [settle, import_date, give_back],
    [give_back, settle, import_date],
    [give_back, import_date, settle],
    [import_date, settle, give_back],
    [import_date, give_back, settle],
  )
  with_tool(() => {
    write_file("dated.csv", dated_header + "M1,Ann Lee,DE01,GYM-1,2023-12-01,2026-11-03")
    _ = output(registration("M1", "2023-12-01"))
    _ = output("submit M1 C1 5 --on 2026-11-01")
    for arguments in order { expect not output(arguments).starts_with("already") }

    history = output("history M1")
    expect history.starts_with("M1 is active, lapse date 2026-12-01\n")
    expect history.count("last collected, as imported") == 1
    expect output(import_date) == "0 recorded, 1 already recorded\n"
    expect run_command("submit M1 C2 5 --on 2026-12-01") == failed(1, "M1: the mandate has lapsed")
    expect output("lapse") == "M1 lapsed on 2026-12-01\n1 marked as lapsed\n"
  })
}

test "an earlier good collection can be recorded only while the last collection still counts" {
  good = "M1,C0,submitted,5,2026-10-01\nM1,C0,settled,,2026-10-05\n"
  returned = "M1,C1,submitted,5,2026-11-01\nM1,C1,settled,,2026-11-03\nM1,C1,returned,,2026-11-20\n"
  with_tool(() => {
    _ = import_dated(old_row("M1", "2026-11-03") + old_row("M2", "2026-11-03"))
    _ = hold(returned + good + returned.replace("M1", "M2"))
    expect output("history M1").starts_with("M1 is active, lapse date 2029-10-05\n")
    expect run_command("submit M2 C0 5 --on 2026-10-01") == failed(1, "M2: the mandate has lapsed")
    expect output("lapse") == "M2 lapsed on 2018-03-01\n1 marked as lapsed\n"
  })
}
