// These tests run the real main on a simulated machine, where today is 2027-03-01.
import codec
import server/scenarios {
  CommandResult, check_all_or_nothing, check_concurrent, main_host, move_clock, power_loss,
  read_file_bytes, run_command, write_file,
}
import /src/journal/old_registers
import ./scenes/samples {
  collections_header, dated_header, held_and_histories, histories, hold, import_dated, old_row,
  one_night, registration, three_old_mandates, two_mandates, with_dated_files, with_held_rows,
  with_two_mandates,
}
import ./scenes/tool { failed, output, register_files, with_machine, with_tool }

with scenarios

test "a mandate from before last_collected is given its date, and its held rows then pass" {
  with_machine(() => {
    for (path, contents) in old_registers.before_last_collected() { write_file(path, contents) }
    expect output("held").lines()[1] == "H1,M1,C1,submitted,30.00,2026-12-01,the mandate has lapsed"
    expect import_dated(old_row("M1", "2026-11-03")) == "1 recorded, 0 already recorded\n"
    expect output("retry") == "H1 recorded\nH2 recorded\n2 recorded, 0 held\n"
    expect output("history M1").starts_with("M1 is active, lapse date 2029-12-03\n")
  })
}

test "a register from before the correction keeps what was let in, with the right lapse date" {
  with_machine(() => {
    for (path, contents) in old_registers.before_the_correction() { write_file(path, contents) }
    first = output("history M1")
    expect first.starts_with("M1 is active, lapse date 2026-12-01\n")
    expect first.contains("collection C2 submitted") and first.contains(`from "B" to "D"`)
    expect output("history M2").starts_with("M2 is active, lapse date 2029-12-12\n")

    // New changes are judged by the right date, and are replayed so.
    expect run_command("submit M1 C3 5 --on 2026-12-10") == failed(1, "M1: the mandate has lapsed")
    expect output("settle M1 C2 --on 2026-12-12") == "recorded: M1 is lapsed\n"
    expect output("history M1").starts_with("M1 is lapsed\n")
    expect output("submit M2 C3 5") == "recorded: M2 is active, lapse date 2029-12-12\n"
  })
}

test "--hold records the rows that pass, and a rerun holds the others under the same numbers" {
  rows = "M2,C1,submitted,5,2027-03-01\nM9,C1,settled,,2027-02-11\nM9,C1,settled,,2027-02-11\n"
  held_lines =
    "H1 held: M9: there's no such mandate\n".repeat(2) + "H2 held: M2: the mandate has lapsed\n"
  with_two_mandates(() => {
    history = output("history M2")
    expect output("batch --hold -", one_night + rows)
      == held_lines + "5 recorded, 0 already recorded, 3 held, 0 dismissed\n"
    expect output("batch --hold -", one_night + rows)
      == held_lines + "0 recorded, 5 already recorded, 3 held, 0 dismissed\n"
    expect output("history M2") == history
    expect run_command("batch -", input: one_night + rows).exit_code == 1
    expect hold("") == "0 recorded, 0 already recorded, 0 held, 0 dismissed\n"
  })
}

test "a malformed file holds nothing, and nor does one that's run without --hold" {
  with_two_mandates(() => {
    refused = collections_header + "M9,C1,settled,,2027-02-11\n"
    expect run_command("batch --hold -", input: refused + "M1,C3,submitted,5").exit_code == 2
    expect run_command("batch -", input: refused).exit_code == 1
    expect hold("M8,C1,settled,,2027-02-11").starts_with("H1 held: M8")
  })
}

test "a row that's recorded isn't held when the clock goes back" {
  night = collections_header + "M1,C1,submitted,5,2027-03-01\nM1,C2,submitted,5,2027-03-01"
  with_two_mandates(() => {
    _ = output("submit M1 C1 5")
    expect output("TZ=HST10 batch --hold -", night)
      == "H1 held: M1: the date is in the future\n0 recorded, 1 already recorded, 1 held, 0 dismissed\n"
  })
}

test "a mandate waits for its held settlement, whichever command would end it" {
  with_tool(() => {
    _ = output("import -", three_old_mandates)
    _ = output(registration("M4", "2025-01-01"))
    _ = hold("""
      M1,C2,submitted,5,2023-01-01
      M2,C1,settled,,2023-01-10
      M1,C1,settled,,2023-01-20
      M1,C3,settled,,2023-01-21
      M4,C1,settled,,2026-01-01
      """)
    waits = "M1 waits for H2\nM2 waits for H1\n"
    expect output("lapse") == "M3 lapsed on 2023-02-28\n{waits}1 marked as lapsed\n"
    expect output("lapse") == "{waits}0 marked as lapsed\n"
    expect output("due").lines()[1].starts_with("2023-01-31      -1490  M1")

    late = "M1,C2,settled,,2023-01-31"
    expect run_command("settle M1 C2 --on 2023-01-31")
      == failed(1, "M1: an earlier settlement is held")
    expect run_command("batch -", input: collections_header + late).stderr
      .starts_with("mandates: line 2: M1: an earlier settlement is held")
    expect hold(late).starts_with("H5 held: M1: an earlier settlement is held\n0 recorded")
    expect run_command("submit M1 C4 5 --on 2023-01-31") == failed(1, "M1: the mandate has lapsed")

    _ = output("cancel M2")
    _ = output("submit M1 C1 5 --on 2023-01-18")
    _ = output("settle M1 C1 --on 2023-01-20")
    expect output("lapse") == "M1 waits for H3\n0 marked as lapsed\n"
  })
}

test "retry takes the waiting rows by date, a day's submissions first, and then by number" {
  with_tool(() => {
    expect output("retry") == "0 recorded, 0 held\n"
    _ = hold("""
      M1,C1,returned,,2022-06-01
      M1,C1,settled,,2022-06-01
      M1,C1,submitted,5,2022-06-01
      M1,C1,submitted,6,2022-06-01
      M3,C1,submitted,7,2023-02-27
      M3,C1,settled,,2023-02-28
      """)
    _ = hold("M2,C1,settled,,2021-01-01\nM2,C2,submitted,5,2021-01-02")
    _ = output("import -", three_old_mandates)
    _ = output("submit M2 C2 5.00 --on 2021-01-02")

    expect output("retry") == """
      M3 lapsed on 2023-02-28
      H7 held: M2: the mandate has no such collection
      H3 recorded
      H4 held: M1: that collection was already submitted, with another date or amount
      H1 held: M1: another submission has that id
      H2 held: M1: another submission has that id
      H5 recorded
      H6 recorded
      3 recorded, 4 held

      """
    expect output("retry").lines().last() == "0 recorded, 4 held"
    expect output("history M1").count("collection C1") == 1
  })
}

test "dismiss closes all of its rows or none, and only those that are waiting" {
  with_two_mandates(() => {
    _ = hold("M2,C1,settled,,2027-02-01\nM9,C1,settled,,2027-02-02\nM1,C1,settled,,2027-02-03")
    _ = output("batch night.csv")
    for name in ["H4", "H0", "H02", "H99999999999999999999"] {
      expect run_command("dismiss H1 {name} --reason x")
        == failed(1, "{name}: there's no such held row")
    }

    expect run_command("dismiss H1 H3 --reason x")
      == failed(1, "H3: the row was recorded, so it can't be dismissed")
    for rest in [
      "H1", "--reason x", "H1 --reason ' '", "H1 --reason 'a\nb'", "1 --reason x", "H --reason x",
    ] {
      expect run_command("dismiss {rest}").exit_code == 2
    }

    expect output("lapse") == "M2 waits for H1\n0 marked as lapsed\n"
    expect output("dismiss H2 H1 H2 --reason x")
      == "recorded: H2 is dismissed\nrecorded: H1 is dismissed\nalready recorded: H2 is dismissed\n"
    expect output("dismiss H1 --reason y") == "already recorded: H1 is dismissed\n"
    expect output("retry") == "0 recorded, 0 held\n"
    expect output("lapse") == "M2 lapsed on 2027-03-01\n1 marked as lapsed\n"
  })
}

test "--hold always passes over a dismissed row, which staff can still record" {
  row = "M3,C1,submitted,5,2022-01-01"
  passed_over = "0 recorded, 0 already recorded, 0 held, 1 dismissed\n"
  with_tool(() => {
    _ = hold(row)
    _ = output("dismiss H1 --reason 'not ours'")
    expect hold(row) == passed_over
    _ = output("import -", three_old_mandates)
    expect hold(row) == passed_over
    expect output("batch -", collections_header + row) == "1 recorded, 0 already recorded\n"
    expect hold(row) == passed_over
    expect output("dismiss H1 --reason again") == "already recorded: H1 is dismissed\n"
  })
}

test "a reused id's return is held with its submission, and ends no mandate" {
  rows = "M1,DEC,submitted,30.00,2026-12-01\nM1,DEC,returned,,2026-12-04"
  held_lines = """
    H1 held: M1: that collection was already submitted, with another date or amount
    H2 held: M1: another submission has that id

    """
  with_tool(() => {
    _ = output(registration("M1", "2023-06-01"))
    _ = output("submit M1 DEC 30 --on 2024-12-01")
    _ = output("settle M1 DEC --on 2024-12-03")
    expect hold(rows) == held_lines + "0 recorded, 0 already recorded, 2 held, 0 dismissed\n"
    expect output("retry") == held_lines + "0 recorded, 2 held\n"
    _ = output("dismiss H1 --reason 'the id was used twice'")
    expect output("retry") == "H2 held: M1: another submission has that id\n0 recorded, 1 held\n"
    expect output("lapse") == "0 marked as lapsed\n"
    expect output("history M1").starts_with("M1 is active, lapse date 2027-12-03\n")

    // Staff may know that it was the old collection that came back.
    expect output("return M1 DEC --on 2026-12-04")
      == "recorded: M1 is active, lapse date 2026-06-01\n"
    expect output("retry") == "0 recorded, 0 held\n"
  })
}

test "a reused id's settlement keeps its mandate waiting, until staff record it under a new id" {
  with_tool(() => {
    _ = output(registration("M1", "2023-12-20"))
    _ = hold("M1,C1,submitted,10,2026-11-01\nM1,C1,returned,,2026-11-05")
    _ = hold("M1,C1,submitted,10,2026-11-16")
    expect hold("M1,C1,settled,,2026-11-18")
      .starts_with("H2 held: M1: another submission has that id\n")
    expect output("lapse") == "M1 waits for H2\n0 marked as lapsed\n"

    _ = output("submit M1 C1-again 10 --on 2026-11-16")
    _ = output("settle M1 C1-again --on 2026-11-18")
    _ = output("dismiss H1 H2 --reason 'recorded as C1-again'")
    expect output("lapse") == "0 marked as lapsed\n"
    expect output("history M1").starts_with("M1 is active, lapse date 2029-11-18\n")
  })
}

test "a report is held only for a submission of its own id that's no later, and is different" {
  event = each("settled", "returned")
  is_dismissed = each(false, true)
  (submission, is_held) = each(
    ("M1,C1,submitted,6,2026-06-01", true),
    ("M1,C1,submitted,5,2026-05-31", true),
    ("M1,C1,submitted,5,2026-06-10", true),
    ("M1,C1,submitted,5,2026-06-11", false),
    ("M1,C1,submitted,5,2026-06-01", false),
    ("M1,C2,submitted,6,2026-06-01", false),
    ("M2,C1,submitted,6,2026-06-01", false),
  )
  row = "M1,C1,{event},,2026-06-10"
  with_tool(() => {
    // It's held before the recorded collection is even known.
    _ = hold(submission)
    if is_dismissed { _ = output("dismiss H1 --reason x") }
    _ = output(registration("M1", "2026-01-01"))
    _ = output("submit M1 C1 5 --on 2026-06-01")
    expect hold(row).lines()[0]
      == if is_held {
        "H2 held: M1: another submission has that id"
      } else {
        "1 recorded, 0 already recorded, 0 held, 0 dismissed"
      }

    expect output("batch -", collections_header + row).starts_with("1 recorded") == is_held
    expect hold(row) == "0 recorded, 1 already recorded, 0 held, 0 dismissed\n"
  })
}

test "any other reason to refuse a reused id's report comes first" {
  with_tool(() => {
    _ = output("import -", three_old_mandates)
    expect hold("""
      M1,C1,submitted,5,2022-01-01
      M1,C1,submitted,5,2022-02-01
      M1,C1,settled,,2022-02-03
      M1,C1,settled,,2023-01-31
      M2,C1,submitted,5,2022-01-01
      M2,C1,settled,,2022-01-03
      M2,C1,returned,,2022-01-05
      M2,C1,submitted,5,2022-03-01
      M2,C1,settled,,2022-03-03
      M2,C1,returned,,2022-03-05
      M1,C1,returned,,2027-03-02
      """)
      == """
        H1 held: M1: that collection was already submitted, with another date or amount
        H2 held: M1: another submission has that id
        H3 held: M2: that collection was already submitted, with another date or amount
        H4 held: M2: the collection was already settled, on another date
        H5 held: M2: the collection was already returned
        H6 held: M1: an earlier settlement is held
        H7 held: M1: the date is in the future
        4 recorded, 0 already recorded, 7 held, 0 dismissed

        """
  })
}

const held_header = "row,mandate,collection,event,amount,date,reason"

test "held --all shows each row's first reason, and when and how it was closed" {
  with_tool(() => {
    expect output("held") == "{held_header}\n"
    expect output("held --all") == "{held_header},held_on,state,closed_on,note\n"
    _ = hold("""
      M1,C1,submitted,1234567.5,2022-01-01
      "M,9","C\"\"1",returned,,2022-01-02
      M1,C2,settled,,2022-01-03
      M1,C3,settled,,2022-01-04
      """)
    move_clock(24h)
    _ = output("import -", three_old_mandates)
    _ = output("retry")
    move_clock(24h)
    _ = output(`dismiss H2 --reason 'a "test", says Zoë'`)
    _ = output("dismiss H2 H4 --reason ' sent twice'")

    expect output("held") == "{held_header}\nH3,M1,C2,settled,,2022-01-03,there's no such mandate\n"
    expect output("held --all").lines()[1..] == [
      "H1,M1,C1,submitted,1234567.50,2022-01-01,there's no such mandate,2027-03-01,recorded,2027-03-02,",
      `H2,"M,9","C""1",returned,,2022-01-02,there's no such mandate,2027-03-01,dismissed,2027-03-03,"a ""test"", says Zoë"`,
      "H3,M1,C2,settled,,2022-01-03,there's no such mandate,2027-03-01,waiting,,",
      "H4,M1,C3,settled,,2022-01-04,there's no such mandate,2027-03-01,dismissed,2027-03-03, sent twice",
    ]
  })
}

test "two nights of held rows, from the first file to the last retry" {
  with_tool(() => {
    expect output("import -", three_old_mandates) == "3 recorded, 0 already recorded\n"
    first_night = """
      M1,C1,settled,,2023-01-20
      M1,C2,submitted,5.00,2023-01-30
      M1,C2,settled,,2023-02-02
      M2,C1,submitted,10.00,2022-06-01
      M2,C1,settled,,2022-06-03
      M2,C1,settled,,2022-06-04
      M3,C1,submitted,7.00,2023-02-27
      M3,C1,settled,,2023-02-28
      M3,C2,submitted,7.5,2023-03-27
      M9,C1,submitted,8,2022-05-02
      """
    expect hold(first_night) == """
      M3 lapsed on 2023-02-28
      H1 held: M9: there's no such mandate
      H2 held: M2: the collection was already settled, on another date
      H3 held: M1: the mandate has no such collection
      H4 held: M1: an earlier settlement is held
      H5 held: M3: the mandate has lapsed
      5 recorded, 0 already recorded, 5 held, 0 dismissed

      """
    expect output("dismiss H2 --reason 'the bank sent it twice'") == "recorded: H2 is dismissed\n"
    expect output("lapse") == "M2 lapsed on 2025-06-03\nM1 waits for H3\n1 marked as lapsed\n"

    second_night = """
      M9,C1,submitted,8.00,2022-05-02
      M2,C1,settled,,2022-06-03
      M2,C1,settled,,2022-06-04
      M1,C1,submitted,5.00,2023-01-18
      M2,C1,settled,,2022-06-05
      """
    expect hold(second_night) == """
      H1 held: M9: there's no such mandate
      H6 held: M2: the collection was already settled, on another date
      1 recorded, 1 already recorded, 2 held, 1 dismissed

      """
    expect output("retry") == """
      H1 held: M9: there's no such mandate
      H6 held: M2: the collection was already settled, on another date
      H3 recorded
      H4 recorded
      H5 held: M3: the mandate has lapsed
      2 recorded, 3 held

      """
    expect output("held") == """
      {held_header}
      H1,M9,C1,submitted,8.00,2022-05-02,there's no such mandate
      H5,M3,C2,submitted,7.50,2023-03-27,the mandate has lapsed
      H6,M2,C1,settled,,2022-06-05,"the collection was already settled, on another date"

      """
  })
}

test "reused ids and returned last collections, from the import to the lapse" {
  with_tool(() => {
    expect output(
      "import -",
      """
        mandate,debtor,account,creditor_ref,signed,last_collected,branch
        M1,Ann Lee,DE1,GYM-1,2017-06-01,,North
        M2,Bob Roy,DE2,GYM-2,2019-12-20,,North
        M3,Cy Poe,DE3,GYM-3,2015-03-01,2020-11-03,South
        M4,Di Fox,DE4,GYM-4,2017-12-01,,South
        M5,Ed Orr,DE5,GYM-5,2015-03-01,2020-11-03,South
        M6,Fay Ito,DE6,GYM-6,2015-03-01,2020-11-03,South
        """,
    ) == "6 recorded, 0 already recorded\n"
    misspelled = dated_header.replace("last_collected", "Last_Collected")
      + "M7,Gil Ash,DE7,GYM-7,2015-03-01,2020-11-03\n"
    refused = run_command("import -", input: misspelled)
    expect (refused.exit_code, refused.stdout) == (2, "")
      and refused.stderr.contains("Last_Collected")

    still_held = """
      H2 held: M1: another submission has that id
      H3 held: M2: that collection was already submitted, with another date or amount
      H4 held: M2: another submission has that id

      """
    expect hold("""
      M1,DEC,submitted,30.00,2018-12-01
      M1,DEC,settled,,2018-12-03
      M1,DEC,submitted,30.00,2020-12-01
      M1,DEC,returned,,2020-12-04
      M2,C1,submitted,10.00,2022-11-01
      M2,C1,returned,,2022-11-05
      M2,C1,submitted,10.00,2022-11-16
      M2,C1,settled,,2022-11-18
      M3,C1,submitted,5.00,2020-11-01
      M3,C1,returned,,2020-11-03
      M3,C1,settled,,2020-11-03
      M4,C1,submitted,5.00,2020-11-01
      M4,C1,settled,,2020-11-03
      M4,C1,returned,,2020-11-10
      M5,C0,submitted,5.00,2020-10-01
      M5,C0,settled,,2020-10-05
      M5,C1,submitted,5.00,2020-11-01
      M5,C1,settled,,2020-11-03
      M5,C1,returned,,2020-11-20
      M6,C1,submitted,5.00,2020-11-02
      M6,C1,settled,,2020-11-04
      M6,C1,returned,,2020-11-20
      """)
      == "H1 held: M1: that collection was already submitted, with another date or amount\n"
        + still_held
        + "18 recorded, 0 already recorded, 4 held, 0 dismissed\n"
    expect import_dated("""
      M3,Cy Poe,DE3,GYM-3,2015-03-01,2020-11-03
      M4,Di Fox,DE4,GYM-4,2017-12-01,2020-11-03
      """)
      == "1 recorded, 1 already recorded\n"
    expect output("dismiss H1 --reason 'the id was used twice'") == "recorded: H1 is dismissed\n"
    expect output("retry") == still_held + "0 recorded, 3 held\n"
    expect output("lapse") == """
      M1 lapsed on 2021-12-03
      M3 lapsed on 2018-03-01
      M4 lapsed on 2020-12-01
      M5 lapsed on 2023-10-05
      M6 lapsed on 2023-11-03
      M2 waits for H4
      5 marked as lapsed

      """
  })
}

test "whatever fails, a command's changes are all kept or all lost" {
  set_time_limit(120s)
  command = each("amend M1 --account DE02", "cancel M1", "batch night.csv", "lapse")
  with_two_mandates(() => check_all_or_nothing(command, reads: histories))
}

test "two commands at once act as if one ran after the other" {
  set_time_limit(120s)
  commands = [
    "history M1",
    "init",
    "amend M1 --account DE02",
    "cancel M1",
    "batch night.csv",
    "lapse",
  ]
  first = each(commands)
  second = each(commands)
  with_two_mandates(() => check_concurrent(first, second, reads: histories))
}

test "whatever fails, a run keeps all that it recorded, held and closed, or none of it" {
  set_time_limit(120s)
  command = each(
    "batch --hold mixed.csv",
    "batch --hold refused.csv",
    "retry",
    "dismiss H1 H2 --reason x",
    "settle M2 C1 --on 2027-02-03",
  )
  with_held_rows(() => check_all_or_nothing(command, reads: held_and_histories))
}

test "two commands at once never share a number, close a row twice or end a mandate that waits" {
  set_time_limit(120s)
  (first, second) = each(
    ("batch --hold mixed.csv", "batch --hold refused.csv"),
    ("batch --hold mixed.csv", "batch --hold mixed.csv"),
    ("batch --hold mixed.csv", "retry"),
    ("batch --hold mixed.csv", "held"),
    ("retry", "dismiss H1 H2 --reason x"),
    ("dismiss H1 H2 --reason x", "retry"),
    ("lapse", "dismiss H1 H2 --reason x"),
    ("retry", "lapse"),
  )
  with_held_rows(() => check_concurrent(first, second, reads: held_and_histories))
}

test "whatever fails, an import keeps all of its mandates and dates or none, and none twice" {
  set_time_limit(120s)
  with_dated_files(() => check_all_or_nothing("import dated.csv", reads: histories))
}

test "two commands at once never give a mandate two last collections, or bring one back" {
  set_time_limit(120s)
  (first, second) = each(
    ("import dated.csv", "import dated.csv"),
    ("import dated.csv", "import other.csv"),
    ("import dated.csv", "lapse"),
    ("lapse", "import dated.csv"),
  )
  with_dated_files(() => check_concurrent(first, second, reads: histories))
}

test "a held row can't be cut off the journal unnoticed" {
  with_two_mandates(() => {
    _ = hold("M2,the-last-one,settled,,2027-02-03")
    journal = read_file_bytes("data/journal.0") else panic("the log starts in this file")
    at = journal.find_bytes("the-last-one") else panic("the row is in it")
    write_file("data/journal.0", journal[..at])
    expect_every_command_to_refuse_the_journal()
  })
}

test "whatever fails, init can be run again" {
  with_machine(() => {
    simulate(() => { _ = run_command("init") })
    expect run_command("due") == CommandResult { stdout: "no mandates are near their lapse date\n" }
      or register_files().is_empty()
    expect run_command("init").exit_code == 0
    expect run_command("import -", input: two_mandates).stdout == "2 recorded, 0 already recorded\n"
  })
}

// None of these collections depends on another, so the rules would let a gap through.
test "after a crash the register is a prefix of the changes, with every acknowledged one" {
  set_time_limit(120s)
  ids = ["C1", "C2", "C3"]
  with_two_mandates(() => {
    var acknowledged = 0
    simulate(() => {
      for id in ids {
        // Like a real job, this tries a change once more before it gives up.
        submit = "submit M1 {id} 5"
        if run_command(submit).exit_code != 0 and run_command(submit).exit_code != 0 { break }
        acknowledged += 1
      }
    })

    power_loss()
    history = run_command("history M1")
    expect history.exit_code == 0
    kept = history.stdout.words().filter(word => ids.has(word))
    expect acknowledged <= kept.size <= acknowledged + 1
    expect kept == ids[..kept.size]
    expect run_command("cancel M1").exit_code == 0
  })
}

test "after a crash, a power loss takes back nothing that a report has shown" {
  set_time_limit(120s)
  report = each("history M2", "due")
  with_two_mandates(() => {
    // The second command may have to recover from the first, and can be cut short as well.
    simulate(() => {
      _ = run_command("amend M2 --debtor Zoe --on 2027-02-01")
      _ = run_command("lapse")
    })

    shown = run_command(report)
    expect shown.exit_code == 0
    power_loss()
    expect run_command(report).stdout == shown.stdout
  })
}

test "a cancellation that the history shows after a kill survives a power loss" {
  with_two_mandates(() => {
    simulate(replay: "crash(Disk.sync, 2)", () => { _ = run_command("cancel M1") })
    expect output("history M1").starts_with("M1 is cancelled")
    power_loss()
    expect output("history M1").starts_with("M1 is cancelled")
  })
}

test "when the disk stops syncing, the message says truly whether the change may be recorded" {
  var verdicts = Set<Text>()
  for good_syncs in 0..8 {
    with_two_mandates(() => {
      main_host().edit_disk(disk => { disk.syncs_before_failure = good_syncs })
      ended = run_command("submit M1 C1 5")
      main_host().edit_disk(disk => { disk.syncs_before_failure = none })
      power_loss()
      is_kept = output("history M1").contains("C1")
      if ended.exit_code == 0 {
        verdicts.add("recorded")
        expect is_kept
      } else if ended.stderr.contains("so nothing was done") {
        verdicts.add("not recorded")
        expect ended.exit_code == 3 and not is_kept
      } else {
        verdicts.add("unknown")
        expect ended.exit_code == 3
          and ended.stderr.contains("may not be recorded, so run it again")
      }

      _ = output("submit M1 C1 5")
      expect output("history M1").count("C1") == 1
    })
  }

  expect verdicts == Set.of<Text>(["recorded", "not recorded", "unknown"])
}

test "damage in the middle of the journal is reported, and not skipped" {
  with_two_mandates(() => {
    _ = output("batch night.csv")
    _ = output("cancel M1")
    var journal = read_file_bytes("data/journal.0") else panic("the log starts in this file")
    at = journal.find_bytes("GYM-2") else panic("the first record has this reference")
    journal[at] = 'X'
    write_file("data/journal.0", journal)
    expect_every_command_to_refuse_the_journal()
  })
}

fn expect_every_command_to_refuse_the_journal() {
  before = register_files()
  for (arguments, input) in [
    ("history M1", ""),
    ("due", ""),
    ("lapse", ""),
    ("init", ""),
    (registration("M9", "2026-01-01"), ""),
    ("amend M1 --account DE02", ""),
    ("cancel M1", ""),
    ("submit M1 C9 5", ""),
    ("settle M1 C1", ""),
    ("return M1 C1", ""),
    ("import -", two_mandates),
    ("batch -", collections_header),
    ("batch --hold -", one_night),
    ("retry", ""),
    ("dismiss H1 --reason x", ""),
    ("held", ""),
  ] {
    ended = run_command(arguments, input: input)
    expect (ended.exit_code, ended.stdout) == (3, "")
    expect ended.stderr.contains("the journal is incomplete or damaged")
    expect register_files() == before
  }
}

test "a journal that's cut short is refused, and no live mandate is ended" {
  with_tool(() => {
    _ = output(registration("M1", "2020-01-31"))
    _ = output("submit M1 C1 5 --on 2022-12-01")
    _ = output("settle M1 C1 --on 2022-12-03")
    _ = output("submit M1 C2 5 --on 2025-06-01")
    _ = output("settle M1 C2 --on 2025-06-03")

    journal = read_file_bytes("data/journal.0") else panic("the log starts in this file")
    at = journal.find_bytes("C2") else panic("the second collection is in it")
    write_file("data/journal.0", journal[..at])
    expect_every_command_to_refuse_the_journal()

    write_file("data/journal.0", journal)
    expect output("lapse") == "0 marked as lapsed\n"
  })
}

// A crash can fall between any two writes, and the change may then be acknowledged as a repeat.
test "whatever failed on the way, a change that was acknowledged can't be cut off unnoticed" {
  set_time_limit(120s)
  with_two_mandates(() => {
    submit = "submit M1 the-last-one 5"
    if simulate(() => run_command(submit)).exit_code != 0 {
      expect run_command(submit).exit_code == 0
    }

    power_loss()
    expect output("history M1").contains("the-last-one")

    for path, contents in register_files() {
      if contents.find_bytes("the-last-one") is some(at) { write_file(path, contents[..at]) }
    }

    expect_every_command_to_refuse_the_journal()
  })
}

test "whatever fails, a register from before the count takes its first new change, or none of it" {
  set_time_limit(120s)
  with_machine(() => {
    for (path, contents) in old_registers.before_the_count() { write_file(path, contents) }
    check_all_or_nothing("cancel M1", reads: ["history M1"])
  })
}

const expected_log =
  "0a323138343231333439362031200a0a3134303736383838373320313520852f279575fd7a63ecabedc0646a"
    + "01198e51a303e44e9bea26f6196f40c1a85c83bc21f54413ee4547594d2d3147416e6e204c65654444453031"
    + "424d31191851c044bf424d31196f40c1a85c83bc21f54413ee4547594d2d3147416e6e204c65654444453031"
    + "424d32600a0a333937363837303530322031333720852f279575fd7a63ecabedc0646a01198e51a103e44e9b"
    + "ea26f6198e51c1262e83bc21f54413eee0e04444453032424d31600a0a333134303333333239322032303420"
    + "852f279575fd7a63ecabedc0646a01198e51a103e44e9bea26f6195651c2cef542433119f401424d3162c27e"
    + "e483e44e9bea26f6195751c136e1424331424d39c01a2ac1207383e44e9bea26f6195851c136e1424331424d"
    + "310a0a3733363637343636382033313020852f279575fd7a63ecabedc0646a01198e51a103e44e9bea26f619"
    + "8e51c1eabd424331424d31600a0a333831393431353236342033363520852f279575fd7a63ecabedc0646a01"
    + "198e516061c2ee220141780a0a333130383533393036392034303820852f279575fd7a63ecabedc0646a0119"
    + "8e51a103e44e9bea26f6198e51c0759a424d31600a0a323538343334363538372034363120852f279575fd7a"
    + "63ecabedc0646a01198e51a103e44e9bea26f6198e51c05a85424d32600a0a363836343230363034203d3531"
    + "340a"

// Between them, these commands write every kind of step, in both of a record's lists.
test "the journal is written byte for byte as it always was" {
  with_tool(() => {
    _ = import_dated(old_row("M1", "2026-11-03") + old_row("M2", ""))
    _ = output("amend M1 --account DE02")
    _ = hold("M1,C1,submitted,5,2027-01-04\nM9,C1,settled,,2027-01-05\nM1,C1,settled,,2027-01-06")
    _ = output("return M1 C1")
    _ = output("dismiss H1 --reason x")
    _ = output("cancel M1")
    _ = output("lapse")
    log = read_file_bytes("data/journal.0") else panic("the log starts in this file")
    expect codec.hex(log[..log.find_or_end(0)]) == expected_log
  })
}
