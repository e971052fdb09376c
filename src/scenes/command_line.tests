// What every command shares: its folder, today's date, its operands and its output.
import server/scenarios { run_command, start_command }
import ./samples { registration }
import ./tool { failed, output, with_tool }

with scenarios

test "only init makes a register, and it leaves an existing one alone" {
  with_tool(() => {
    elsewhere = "--data other {registration("M1", "2026-01-01")}"
    expect run_command(elsewhere)
      == failed(2, "there's no register in that folder, so check --data or run init")
    expect run_command("--data other init").exit_code == 0
    expect output(elsewhere).starts_with("recorded")
    expect output("--data other init") == "the register is ready\n"
    expect output(elsewhere).starts_with("already recorded")
  })
}

test "today is the local date" {
  with_tool(() => {
    today = registration("M1", "2027-03-01")
    expect run_command("TZ=HST10 {today}") == failed(1, "M1: the date is in the future")
    expect output(today) == "recorded: M1 is active, lapse date 2030-03-01\n"
  })
}

test "a malformed id, name or date is a usage error" {
  with_tool(() => {
    expect run_command(registration("'M 1'", "2026-01-01")).exit_code == 2
    expect run_command(registration("''", "2026-01-01")).exit_code == 2
    expect run_command(registration("M1", "2026-02-30")).exit_code == 2
    expect run_command(registration("M1", "9999-01-01")).exit_code == 2
    for name in [" ", "Ann\nLee"] {
      expect run_command(registration("M1", "2026-01-01").replace("Ann Lee", name)).exit_code == 2
    }
  })
}

test "an amount is positive and exact, and an amendment names something" {
  with_tool(() => {
    _ = output(registration("M1", "2025-01-31"))
    for amount in ["0", "-1", "1.005", "ten", "99999999999999999999"] {
      expect run_command("submit M1 C1 {amount}").exit_code == 2
    }

    expect run_command("amend M1")
      == failed(2, "give --debtor, --account or --creditor-ref (see --help)")
  })
}

test "a change is recorded even if its acknowledgment is lost" {
  with_tool(() => {
    process = start_command(registration("M1", "2026-01-01"))
    process.close_output()
    expect process.wait_for_exit(1m) == 4
    expect output(registration("M1", "2026-01-01")).starts_with("already recorded")
  })
}
