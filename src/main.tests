// These tests run the real main on a simulated machine, where today is 2027-03-01.
import server/scenarios { CommandResult, move_clock, run_command, start_command }

with scenarios

// Runs a scene on a machine that has an empty register.
fn with_tool(scene: fn()) {
  scenarios.run(main, autostart: false, () => {
    expect run_command("init").stdout == "the register is ready\n"
    scene()
  })
}

fn registration(id: Str, signed: Str) -> Text {
  "register {id} --debtor 'Ann Lee' --account DE01 --creditor-ref GYM-1 --signed {signed}"
}

// Returns the output of a command that has to succeed.
fn output(arguments: Str, input: Str = "") -> Text {
  ended = run_command(arguments, input: input)
  expect (ended.exit_code, ended.stderr) == (0, "")
  ended.stdout
}

fn failed(exit_code: Int, message: Str) -> CommandResult {
  CommandResult { exit_code, stderr: "mandates: {message}\n" }
}

test "a mandate is registered once" {
  with_tool(() => {
    expect output(registration("M1", "2024-02-29"))
      == "recorded: M1 is active, lapse date 2027-02-28\n"
    expect output(registration("M1", "2024-02-29"))
      == "already recorded: M1 is active, lapse date 2027-02-28\n"
    expect run_command(registration("M1", "2024-03-01"))
      == failed(1, "M1: that id is already registered, with another date or other details")
  })
}

test "only init makes a register, and it leaves an existing one alone" {
  with_tool(() => {
    elsewhere = "--data other {registration("M1", "2026-01-01")}"
    expect run_command(elsewhere)
      == failed(2, "there's no register in that folder, so check --data or run init")
    expect run_command("--data other init").exit_code == 0
    expect output(elsewhere).starts_with("recorded")
    expect output("--data other init") == "the register is ready\n"
    expect output(elsewhere).starts_with("already recorded")
  })
}

test "today is the local date" {
  with_tool(() => {
    today = registration("M1", "2027-03-01")
    expect run_command("TZ=HST10 {today}") == failed(1, "M1: the date is in the future")
    expect output(today) == "recorded: M1 is active, lapse date 2030-03-01\n"
  })
}

test "a malformed id, name or date is a usage error" {
  with_tool(() => {
    expect run_command(registration("'M 1'", "2026-01-01")).exit_code == 2
    expect run_command(registration("''", "2026-01-01")).exit_code == 2
    expect run_command(registration("M1", "2026-02-30")).exit_code == 2
    expect run_command(registration("M1", "9999-01-01")).exit_code == 2
    for name in [" ", "Ann\nLee"] {
      expect run_command(registration("M1", "2026-01-01").replace("Ann Lee", name)).exit_code == 2
    }
  })
}

test "a change is recorded even if its acknowledgment is lost" {
  with_tool(() => {
    process = start_command(registration("M1", "2026-01-01"))
    process.close_output()
    expect process.wait_for_exit(1m) == 4
    expect output(registration("M1", "2026-01-01")).starts_with("already recorded")
  })
}

test "a settlement moves the lapse date, and its return moves it back" {
  with_tool(() => {
    _ = output(registration("M1", "2025-01-31"))
    expect output("submit M1 C1 12.50 --on 2027-02-01")
      == "recorded: M1 is active, lapse date 2028-01-31\n"
    expect output("settle M1 C1 --on 2027-02-03")
      == "recorded: M1 is active, lapse date 2030-02-03\n"
    expect output("return M1 C1") == "recorded: M1 is active, lapse date 2028-01-31\n"
    expect run_command("settle M1 C2") == failed(1, "M1: the mandate has no such collection")
    expect run_command("settle M2 C1") == failed(1, "M2: there's no such mandate")
  })
}

test "a cancelled or dormant mandate takes no collection" {
  with_tool(() => {
    _ = output(registration("M1", "2025-01-31"))
    expect output("amend M1 --account DE02").starts_with("recorded")
    expect output("cancel M1") == "recorded: M1 is cancelled on 2027-03-01\n"
    expect run_command("submit M1 C1 5") == failed(1, "M1: the mandate was cancelled")

    _ = output(registration("M2", "2024-03-01"))
    expect run_command("submit M2 C1 5") == failed(1, "M2: the mandate has lapsed")
  })
}

test "an amount is positive and exact, and an amendment names something" {
  with_tool(() => {
    _ = output(registration("M1", "2025-01-31"))
    for amount in ["0", "-1", "1.005", "ten", "99999999999999999999"] {
      expect run_command("submit M1 C1 {amount}").exit_code == 2
    }

    expect run_command("amend M1")
      == failed(2, "give --debtor, --account or --creditor-ref (see --help)")
  })
}

test "the history has each of a mandate's changes, and what each amendment replaced" {
  with_tool(() => {
    for arguments in [
      registration("M1", "2024-02-29"),
      registration("M2", "2025-01-01"),
      "submit M1 C1 12.5 --on 2026-05-01",
      "settle M1 C1 --on 2026-05-04",
      "settle M1 C1 --on 2026-05-04",
      "amend M1 --account DE02 --creditor-ref 'GYM \"2\"' --debtor 'Ann Lee' --on 2026-05-10",
      "return M1 C1 --on 2026-06-01",
      "cancel M1 --on 2026-06-02",
    ] {
      _ = output(arguments)
    }

    expect output("history M1") == """
      M1 is cancelled on 2026-06-02
      debtor "Ann Lee", account "DE02", creditor reference "GYM \"\"2\"\"\"

      DATE        RECORDED    AFTERWARDS                     EVENT
      2024-02-29  2027-03-01  active, lapse date 2027-02-28  signed: debtor "Ann Lee", account "DE01", creditor reference "GYM-1"
      2026-05-01  2027-03-01  active, lapse date 2027-02-28  collection C1 submitted, for 12.50
      2026-05-04  2027-03-01  active, lapse date 2029-05-04  collection C1 settled
      2026-05-10  2027-03-01  active, lapse date 2029-05-04  amended: account from "DE01" to "DE02", creditor reference from "GYM-1" to "GYM \"\"2\"\"\"
      2026-06-01  2027-03-01  active, lapse date 2027-02-28  collection C1 returned
      2026-06-02  2027-03-01  cancelled on 2026-06-02        cancelled

      """
    expect run_command("history M3") == failed(1, "M3: there's no such mandate")
  })
}

test "the nightly run marks a mandate on its lapse date, once, and not before" {
  with_tool(() => {
    _ = output(registration("past", "2024-02-29"))
    _ = output(registration("today", "2024-03-01"))
    _ = output(registration("tomorrow", "2024-03-02"))
    _ = output(registration("cancelled", "2020-01-01"))
    _ = output("cancel cancelled")
    expect output("lapse")
      == "past lapsed on 2027-02-28\ntoday lapsed on 2027-03-01\n2 mandates marked as lapsed\n"
    expect output("lapse") == "0 mandates marked as lapsed\n"
    expect run_command("submit today C1 5 --on 2027-02-01")
      == failed(1, "today: the mandate has lapsed")

    move_clock(24h)
    expect output("lapse") == "tomorrow lapsed on 2027-03-02\n1 mandate marked as lapsed\n"
    expect output("history tomorrow").lines().last()
      == "2027-03-02  2027-03-02  lapsed                         marked as lapsed"
  })
}

test "due lists the active mandates that are near their lapse date, the most urgent first" {
  with_tool(() => {
    expect output("due") == "no mandates are near their lapse date\n"
    _ = output(registration("day-91", "2024-05-31"))
    _ = output(registration("day-90", "2024-05-30"))
    _ = output(registration("unmarked", "2024-02-27"))
    _ = output(registration("cancelled", "2024-04-01"))
    _ = output("cancel cancelled")
    expect output("due") == """
      LAPSE DATE  DAYS LEFT  MANDATE   CREDITOR REFERENCE  DEBTOR
      2027-02-27         -2  unmarked  GYM-1               Ann Lee
      2027-05-30         90  day-90    GYM-1               Ann Lee

      """
    expect output("due --days 91").contains("day-91")
    expect run_command("due --days 9000000") == failed(2, "--days goes past the year 9999")

    _ = output("lapse")
    expect output("due --days 89") == "no mandates are near their lapse date\n"
  })
}
