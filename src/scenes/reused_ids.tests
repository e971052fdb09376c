// The rows that are held because a collection's id was used twice.
import server/scenarios { run_command }
import ./samples {
  collections_header, dated_header, hold, import_dated, registration, three_old_mandates,
}
import ./tool { output, with_tool }

with scenarios

test "a reused id's return is held with its submission, and ends no mandate" {
  rows = "M1,DEC,submitted,30.00,2026-12-01\nM1,DEC,returned,,2026-12-04"
  held_lines = """
    H1 held: M1: that collection was already submitted, with another date or amount
    H2 held: M1: another submission has that id

    """
  with_tool(() => {
    _ = output(registration("M1", "2023-06-01"))
    _ = output("submit M1 DEC 30 --on 2024-12-01")
    _ = output("settle M1 DEC --on 2024-12-03")
    expect hold(rows) == held_lines + "0 recorded, 0 already recorded, 2 held, 0 dismissed\n"
    expect output("retry") == held_lines + "0 recorded, 2 held\n"
    _ = output("dismiss H1 --reason 'the id was used twice'")
    expect output("retry") == "H2 held: M1: another submission has that id\n0 recorded, 1 held\n"
    expect output("lapse") == "0 marked as lapsed\n"
    expect output("history M1").starts_with("M1 is active, lapse date 2027-12-03\n")

    // Staff may know that it was the old collection that came back.
    expect output("return M1 DEC --on 2026-12-04")
      == "recorded: M1 is active, lapse date 2026-06-01\n"
    expect output("retry") == "0 recorded, 0 held\n"
  })
}

test "a reused id's settlement keeps its mandate waiting, until staff record it under a new id" {
  with_tool(() => {
    _ = output(registration("M1", "2023-12-20"))
    _ = hold("M1,C1,submitted,10,2026-11-01\nM1,C1,returned,,2026-11-05")
    _ = hold("M1,C1,submitted,10,2026-11-16")
    expect hold("M1,C1,settled,,2026-11-18")
      .starts_with("H2 held: M1: another submission has that id\n")
    expect output("lapse") == "M1 waits for H2\n0 marked as lapsed\n"

    _ = output("submit M1 C1-again 10 --on 2026-11-16")
    _ = output("settle M1 C1-again --on 2026-11-18")
    _ = output("dismiss H1 H2 --reason 'recorded as C1-again'")
    expect output("lapse") == "0 marked as lapsed\n"
    expect output("history M1").starts_with("M1 is active, lapse date 2029-11-18\n")
  })
}

test "a row is held only for a submission of its own id that's no later, and is different" {
  event = each("settled", "returned")
  is_dismissed = each(false, true)
  (submission, is_held) = each(
    ("M1,C1,submitted,6,2026-06-01", true),
    ("M1,C1,submitted,5,2026-05-31", true),
    ("M1,C1,submitted,5,2026-06-10", true),
    ("M1,C1,submitted,5,2026-06-11", false),
    ("M1,C1,submitted,5,2026-06-01", false),
    ("M1,C2,submitted,6,2026-06-01", false),
    ("M2,C1,submitted,6,2026-06-01", false),
  )
  row = "M1,C1,{event},,2026-06-10"
  with_tool(() => {
    // It's held before the recorded collection is even known.
    _ = hold(submission)
    if is_dismissed { _ = output("dismiss H1 --reason x") }
    _ = output(registration("M1", "2026-01-01"))
    _ = output("submit M1 C1 5 --on 2026-06-01")
    expect hold(row).lines()[0]
      == if is_held {
        "H2 held: M1: another submission has that id"
      } else {
        "1 recorded, 0 already recorded, 0 held, 0 dismissed"
      }

    expect output("batch -", collections_header + row).starts_with("1 recorded") == is_held
    expect hold(row) == "0 recorded, 1 already recorded, 0 held, 0 dismissed\n"
  })
}

test "any other reason to refuse a reused id's settlement or return comes first" {
  with_tool(() => {
    _ = output("import -", three_old_mandates)
    expect hold("""
      M1,C1,submitted,5,2022-01-01
      M1,C1,submitted,5,2022-02-01
      M1,C1,settled,,2022-02-03
      M1,C1,settled,,2023-01-31
      M2,C1,submitted,5,2022-01-01
      M2,C1,settled,,2022-01-03
      M2,C1,returned,,2022-01-05
      M2,C1,submitted,5,2022-03-01
      M2,C1,settled,,2022-03-03
      M2,C1,returned,,2022-03-05
      M1,C1,returned,,2027-03-02
      """)
      == """
        H1 held: M1: that collection was already submitted, with another date or amount
        H2 held: M1: another submission has that id
        H3 held: M2: that collection was already submitted, with another date or amount
        H4 held: M2: the collection was already settled, on another date
        H5 held: M2: the collection was already returned
        H6 held: M1: an earlier settlement is held
        H7 held: M1: the date is in the future
        4 recorded, 0 already recorded, 7 held, 0 dismissed

        """
  })
}

test "reused ids and returned last collections, from the import to the lapse" {
  with_tool(() => {
    expect output(
      "import -",
      """
        mandate,debtor,account,creditor_ref,signed,last_collected,branch
        M1,Ann Lee,DE1,GYM-1,2017-06-01,,North
        M2,Bob Roy,DE2,GYM-2,2019-12-20,,North
        M3,Cy Poe,DE3,GYM-3,2015-03-01,2020-11-03,South
        M4,Di Fox,DE4,GYM-4,2017-12-01,,South
        M5,Ed Orr,DE5,GYM-5,2015-03-01,2020-11-03,South
        M6,Fay Ito,DE6,GYM-6,2015-03-01,2020-11-03,South
        """,
    ) == "6 recorded, 0 already recorded\n"
    misspelled = dated_header.replace("last_collected", "Last_Collected")
      + "M7,Gil Ash,DE7,GYM-7,2015-03-01,2020-11-03\n"
    refused = run_command("import -", input: misspelled)
    expect (refused.exit_code, refused.stdout) == (2, "")
      and refused.stderr.contains("Last_Collected")

    still_held = """
      H2 held: M1: another submission has that id
      H3 held: M2: that collection was already submitted, with another date or amount
      H4 held: M2: another submission has that id

      """
    expect hold("""
      M1,DEC,submitted,30.00,2018-12-01
      M1,DEC,settled,,2018-12-03
      M1,DEC,submitted,30.00,2020-12-01
      M1,DEC,returned,,2020-12-04
      M2,C1,submitted,10.00,2022-11-01
      M2,C1,returned,,2022-11-05
      M2,C1,submitted,10.00,2022-11-16
      M2,C1,settled,,2022-11-18
      M3,C1,submitted,5.00,2020-11-01
      M3,C1,returned,,2020-11-03
      M3,C1,settled,,2020-11-03
      M4,C1,submitted,5.00,2020-11-01
      M4,C1,settled,,2020-11-03
      M4,C1,returned,,2020-11-10
      M5,C0,submitted,5.00,2020-10-01
      M5,C0,settled,,2020-10-05
      M5,C1,submitted,5.00,2020-11-01
      M5,C1,settled,,2020-11-03
      M5,C1,returned,,2020-11-20
      M6,C1,submitted,5.00,2020-11-02
      M6,C1,settled,,2020-11-04
      M6,C1,returned,,2020-11-20
      """)
      == "H1 held: M1: that collection was already submitted, with another date or amount\n"
        + still_held
        + "18 recorded, 0 already recorded, 4 held, 0 dismissed\n"
    expect import_dated("""
      M3,Cy Poe,DE3,GYM-3,2015-03-01,2020-11-03
      M4,Di Fox,DE4,GYM-4,2017-12-01,2020-11-03
      """)
      == "1 recorded, 1 already recorded\n"
    expect output("dismiss H1 --reason 'the id was used twice'") == "recorded: H1 is dismissed\n"
    expect output("retry") == still_held + "0 recorded, 3 held\n"
    expect output("lapse") == """
      M1 lapsed on 2021-12-03
      M3 lapsed on 2018-03-01
      M4 lapsed on 2020-12-01
      M5 lapsed on 2023-10-05
      M6 lapsed on 2023-11-03
      M2 waits for H4
      5 marked as lapsed

      """
  })
}
