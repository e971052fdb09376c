// Holding refused rows, and `retry`, `dismiss` and `held`.
import server/scenarios { move_clock, run_command }
import ./samples {
  collections_header, hold, one_night, registration, three_old_mandates, with_two_mandates,
}
import ./tool { failed, output, with_tool }

with scenarios

test "--hold records the rows that pass, and a rerun holds the others under the same numbers" {
  rows = "M2,C1,submitted,5,2027-03-01\nM9,C1,settled,,2027-02-11\nM9,C1,settled,,2027-02-11\n"
  held_lines =
    "H1 held: M9: there's no such mandate\n".repeat(2) + "H2 held: M2: the mandate has lapsed\n"
  with_two_mandates(() => {
    history = output("history M2")
    expect output("batch --hold -", one_night + rows)
      == held_lines + "5 recorded, 0 already recorded, 3 held, 0 dismissed\n"
    expect output("batch --hold -", one_night + rows)
      == held_lines + "0 recorded, 5 already recorded, 3 held, 0 dismissed\n"
    expect output("history M2") == history
    expect run_command("batch -", input: one_night + rows).exit_code == 1
    expect hold("") == "0 recorded, 0 already recorded, 0 held, 0 dismissed\n"
  })
}

test "a malformed file holds nothing, and nor does one that's run without --hold" {
  with_two_mandates(() => {
    refused = collections_header + "M9,C1,settled,,2027-02-11\n"
    expect run_command("batch --hold -", input: refused + "M1,C3,submitted,5").exit_code == 2
    expect run_command("batch -", input: refused).exit_code == 1
    expect hold("M8,C1,settled,,2027-02-11").starts_with("H1 held: M8")
  })
}

test "a row that's recorded isn't held when the clock goes back" {
  night = collections_header + "M1,C1,submitted,5,2027-03-01\nM1,C2,submitted,5,2027-03-01"
  with_two_mandates(() => {
    _ = output("submit M1 C1 5")
    expect output("TZ=HST10 batch --hold -", night)
      == "H1 held: M1: the date is in the future\n0 recorded, 1 already recorded, 1 held, 0 dismissed\n"
  })
}

test "a mandate waits for its held settlement, whichever command would end it" {
  with_tool(() => {
    _ = output("import -", three_old_mandates)
    _ = output(registration("M4", "2025-01-01"))
    _ = hold("""
      M1,C2,submitted,5,2023-01-01
      M2,C1,settled,,2023-01-10
      M1,C1,settled,,2023-01-20
      M1,C3,settled,,2023-01-21
      M4,C1,settled,,2026-01-01
      """)
    waits = "M1 waits for H2\nM2 waits for H1\n"
    expect output("lapse") == "M3 lapsed on 2023-02-28\n{waits}1 marked as lapsed\n"
    expect output("lapse") == "{waits}0 marked as lapsed\n"
    expect output("due").lines()[1].starts_with("2023-01-31      -1490  M1")

    late = "M1,C2,settled,,2023-01-31"
    expect run_command("settle M1 C2 --on 2023-01-31")
      == failed(1, "M1: an earlier settlement is held")
    expect run_command("batch -", input: collections_header + late).stderr
      .starts_with("mandates: line 2: M1: an earlier settlement is held")
    expect hold(late).starts_with("H5 held: M1: an earlier settlement is held\n0 recorded")
    expect run_command("submit M1 C4 5 --on 2023-01-31") == failed(1, "M1: the mandate has lapsed")

    _ = output("cancel M2")
    _ = output("submit M1 C1 5 --on 2023-01-18")
    _ = output("settle M1 C1 --on 2023-01-20")
    expect output("lapse") == "M1 waits for H3\n0 marked as lapsed\n"
  })
}

test "retry takes the waiting rows by date, a day's submissions first, and then by number" {
  with_tool(() => {
    expect output("retry") == "0 recorded, 0 held\n"
    _ = hold("""
      M1,C1,returned,,2022-06-01
      M1,C1,settled,,2022-06-01
      M1,C1,submitted,5,2022-06-01
      M1,C1,submitted,6,2022-06-01
      M3,C1,submitted,7,2023-02-27
      M3,C1,settled,,2023-02-28
      """)
    _ = hold("M2,C1,settled,,2021-01-01\nM2,C2,submitted,5,2021-01-02")
    _ = output("import -", three_old_mandates)
    _ = output("submit M2 C2 5.00 --on 2021-01-02")

    expect output("retry") == """
      M3 lapsed on 2023-02-28
      H7 held: M2: the mandate has no such collection
      H3 recorded
      H4 held: M1: that collection was already submitted, with another date or amount
      H1 held: M1: another submission has that id
      H2 held: M1: another submission has that id
      H5 recorded
      H6 recorded
      3 recorded, 4 held

      """
    expect output("retry").lines().last() == "0 recorded, 4 held"
    expect output("history M1").count("collection C1") == 1
  })
}

test "dismiss closes all of its rows or none, and only those that are waiting" {
  with_two_mandates(() => {
    _ = hold("M2,C1,settled,,2027-02-01\nM9,C1,settled,,2027-02-02\nM1,C1,settled,,2027-02-03")
    _ = output("batch night.csv")
    for name in ["H4", "H0", "H02", "H99999999999999999999"] {
      expect run_command("dismiss H1 {name} --reason x")
        == failed(1, "{name}: there's no such held row")
    }

    expect run_command("dismiss H1 H3 --reason x")
      == failed(1, "H3: the row was recorded, so it can't be dismissed")
    for rest in [
      "H1", "--reason x", "H1 --reason ' '", "H1 --reason 'a\nb'", "1 --reason x", "H --reason x",
    ] {
      expect run_command("dismiss {rest}").exit_code == 2
    }

    expect output("lapse") == "M2 waits for H1\n0 marked as lapsed\n"
    expect output("dismiss H2 H1 H2 --reason x")
      == "recorded: H2 is dismissed\nrecorded: H1 is dismissed\nalready recorded: H2 is dismissed\n"
    expect output("dismiss H1 --reason y") == "already recorded: H1 is dismissed\n"
    expect output("retry") == "0 recorded, 0 held\n"
    expect output("lapse") == "M2 lapsed on 2027-03-01\n1 marked as lapsed\n"
  })
}

test "--hold always passes over a dismissed row, which staff can still record" {
  row = "M3,C1,submitted,5,2022-01-01"
  passed_over = "0 recorded, 0 already recorded, 0 held, 1 dismissed\n"
  with_tool(() => {
    _ = hold(row)
    _ = output("dismiss H1 --reason 'not ours'")
    expect hold(row) == passed_over
    _ = output("import -", three_old_mandates)
    expect hold(row) == passed_over
    expect output("batch -", collections_header + row) == "1 recorded, 0 already recorded\n"
    expect hold(row) == passed_over
    expect output("dismiss H1 --reason again") == "already recorded: H1 is dismissed\n"
  })
}

const held_header = "row,mandate,collection,event,amount,date,reason"

test "held --all shows each row's first reason, and when and how it was closed" {
  with_tool(() => {
    expect output("held") == "{held_header}\n"
    expect output("held --all") == "{held_header},held_on,state,closed_on,note\n"
    _ = hold("""
      M1,C1,submitted,1234567.5,2022-01-01
      "M,9","C\"\"1",returned,,2022-01-02
      M1,C2,settled,,2022-01-03
      M1,C3,settled,,2022-01-04
      """)
    move_clock(24h)
    _ = output("import -", three_old_mandates)
    _ = output("retry")
    move_clock(24h)
    _ = output(`dismiss H2 --reason 'a "test", says Zoë'`)
    _ = output("dismiss H2 H4 --reason ' sent twice'")

    expect output("held") == "{held_header}\nH3,M1,C2,settled,,2022-01-03,there's no such mandate\n"
    expect output("held --all").lines()[1..] == [
      "H1,M1,C1,submitted,1234567.50,2022-01-01,there's no such mandate,2027-03-01,recorded,2027-03-02,",
      `H2,"M,9","C""1",returned,,2022-01-02,there's no such mandate,2027-03-01,dismissed,2027-03-03,"a ""test"", says Zoë"`,
      "H3,M1,C2,settled,,2022-01-03,there's no such mandate,2027-03-01,waiting,,",
      "H4,M1,C3,settled,,2022-01-04,there's no such mandate,2027-03-01,dismissed,2027-03-03, sent twice",
    ]
  })
}

test "two nights of held rows, from the first file to the last retry" {
  with_tool(() => {
    expect output("import -", three_old_mandates) == "3 recorded, 0 already recorded\n"
    first_night = """
      M1,C1,settled,,2023-01-20
      M1,C2,submitted,5.00,2023-01-30
      M1,C2,settled,,2023-02-02
      M2,C1,submitted,10.00,2022-06-01
      M2,C1,settled,,2022-06-03
      M2,C1,settled,,2022-06-04
      M3,C1,submitted,7.00,2023-02-27
      M3,C1,settled,,2023-02-28
      M3,C2,submitted,7.5,2023-03-27
      M9,C1,submitted,8,2022-05-02
      """
    expect hold(first_night) == """
      M3 lapsed on 2023-02-28
      H1 held: M9: there's no such mandate
      H2 held: M2: the collection was already settled, on another date
      H3 held: M1: the mandate has no such collection
      H4 held: M1: an earlier settlement is held
      H5 held: M3: the mandate has lapsed
      5 recorded, 0 already recorded, 5 held, 0 dismissed

      """
    expect output("dismiss H2 --reason 'the bank sent it twice'") == "recorded: H2 is dismissed\n"
    expect output("lapse") == "M2 lapsed on 2025-06-03\nM1 waits for H3\n1 marked as lapsed\n"

    second_night = """
      M9,C1,submitted,8.00,2022-05-02
      M2,C1,settled,,2022-06-03
      M2,C1,settled,,2022-06-04
      M1,C1,submitted,5.00,2023-01-18
      M2,C1,settled,,2022-06-05
      """
    expect hold(second_night) == """
      H1 held: M9: there's no such mandate
      H6 held: M2: the collection was already settled, on another date
      1 recorded, 1 already recorded, 2 held, 1 dismissed

      """
    expect output("retry") == """
      H1 held: M9: there's no such mandate
      H6 held: M2: the collection was already settled, on another date
      H3 recorded
      H4 recorded
      H5 held: M3: the mandate has lapsed
      2 recorded, 3 held

      """
    expect output("held") == """
      {held_header}
      H1,M9,C1,submitted,8.00,2022-05-02,there's no such mandate
      H5,M3,C2,submitted,7.50,2023-03-27,the mandate has lapsed
      H6,M2,C1,settled,,2022-06-05,"the collection was already settled, on another date"

      """
  })
}
