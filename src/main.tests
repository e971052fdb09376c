// These tests run the real main on a simulated machine, where today is 2027-03-01.
import server/scenarios { CommandResult, run_command, start_command }

with scenarios

// Runs a scene on a machine that has an empty register.
fn with_tool(scene: fn()) {
  scenarios.run(main, autostart: false, () => {
    expect run_command("init").stdout == "the register is ready\n"
    scene()
  })
}

fn registration(id: Str, signed: Str) -> Text {
  "register {id} --debtor 'Ann Lee' --account DE01 --creditor-ref GYM-1 --signed {signed}"
}

// Returns the output of a command that has to succeed.
fn output(arguments: Str, input: Str = "") -> Text {
  ended = run_command(arguments, input: input)
  expect (ended.exit_code, ended.stderr) == (0, "")
  ended.stdout
}

fn failed(exit_code: Int, message: Str) -> CommandResult {
  CommandResult { exit_code, stderr: "mandates: {message}\n" }
}

test "a mandate is registered once" {
  with_tool(() => {
    expect output(registration("M1", "2024-02-29"))
      == "recorded: M1 is active, lapse date 2027-02-28\n"
    expect output(registration("M1", "2024-02-29"))
      == "already recorded: M1 is active, lapse date 2027-02-28\n"
    expect run_command(registration("M1", "2024-03-01"))
      == failed(1, "M1: that id is already registered, with another date or other details")
  })
}

test "only init makes a register, and it leaves an existing one alone" {
  with_tool(() => {
    elsewhere = "--data other {registration("M1", "2026-01-01")}"
    expect run_command(elsewhere)
      == failed(2, "there's no register in that folder, so check --data or run init")
    expect run_command("--data other init").exit_code == 0
    expect output(elsewhere).starts_with("recorded")
    expect output("--data other init") == "the register is ready\n"
    expect output(elsewhere).starts_with("already recorded")
  })
}

test "today is the local date" {
  with_tool(() => {
    today = registration("M1", "2027-03-01")
    expect run_command("TZ=HST10 {today}") == failed(1, "M1: the date is in the future")
    expect output(today) == "recorded: M1 is active, lapse date 2030-03-01\n"
  })
}

test "a malformed id, name or date is a usage error" {
  with_tool(() => {
    expect run_command(registration("'M 1'", "2026-01-01")).exit_code == 2
    expect run_command(registration("''", "2026-01-01")).exit_code == 2
    expect run_command(registration("M1", "2026-02-30")).exit_code == 2
    expect run_command(registration("M1", "9999-01-01")).exit_code == 2
    for name in [" ", "Ann\nLee"] {
      expect run_command(registration("M1", "2026-01-01").replace("Ann Lee", name)).exit_code == 2
    }
  })
}

test "a change is recorded even if its acknowledgment is lost" {
  with_tool(() => {
    process = start_command(registration("M1", "2026-01-01"))
    process.close_output()
    expect process.wait_for_exit(1m) == 4
    expect output(registration("M1", "2026-01-01")).starts_with("already recorded")
  })
}
