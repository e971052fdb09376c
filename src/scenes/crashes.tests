// What's left after a kill, a power loss or a failing disk.
import server/scenarios { CommandResult, check_all_or_nothing, main_host, power_loss, run_command }
import ./samples {
  held_and_histories, histories, two_mandates, with_dated_files, with_held_rows, with_two_mandates,
}
import ./tool { output, register_files, with_machine }

with scenarios

test "whatever fails, a command's changes are all kept or all lost" {
  set_time_limit(120s)
  command = each("amend M1 --account DE02", "cancel M1", "batch night.csv", "lapse")
  with_two_mandates(() => check_all_or_nothing(command, reads: histories))
}

test "whatever fails, a run keeps all that it recorded, held and closed, or none of it" {
  set_time_limit(120s)
  command = each(
    "batch --hold mixed.csv",
    "batch --hold refused.csv",
    "retry",
    "dismiss H1 H2 --reason x",
    "settle M2 C1 --on 2027-02-03",
  )
  with_held_rows(() => check_all_or_nothing(command, reads: held_and_histories))
}

test "whatever fails, an import keeps all of its mandates and dates or none, and none twice" {
  set_time_limit(120s)
  with_dated_files(() => check_all_or_nothing("import dated.csv", reads: histories))
}

test "whatever fails, init can be run again" {
  with_machine(() => {
    simulate(() => { _ = run_command("init") })
    expect run_command("due") == CommandResult { stdout: "no mandates are near their lapse date\n" }
      or register_files().is_empty()
    expect run_command("init").exit_code == 0
    expect run_command("import -", input: two_mandates).stdout == "2 recorded, 0 already recorded\n"
  })
}

// None of these collections depends on another, so the rules would let a gap through.
test "after a crash the register is a prefix of the changes, with every acknowledged one" {
  set_time_limit(120s)
  ids = ["C1", "C2", "C3"]
  with_two_mandates(() => {
    var acknowledged = 0
    simulate(() => {
      for id in ids {
        // Like a real job, this tries a change once more before it gives up.
        submit = "submit M1 {id} 5"
        if run_command(submit).exit_code != 0 and run_command(submit).exit_code != 0 { break }
        acknowledged += 1
      }
    })

    power_loss()
    history = run_command("history M1")
    expect history.exit_code == 0
    kept = history.stdout.words().filter(word => ids.has(word))
    expect acknowledged <= kept.size <= acknowledged + 1
    expect kept == ids[..kept.size]
    expect run_command("cancel M1").exit_code == 0
  })
}

test "after a crash, a power loss takes back nothing that a report has shown" {
  set_time_limit(120s)
  report = each("history M2", "due")
  with_two_mandates(() => {
    // The second command may have to recover from the first, and can be cut short as well.
    simulate(() => {
      _ = run_command("amend M2 --debtor Zoe --on 2027-02-01")
      _ = run_command("lapse")
    })

    shown = run_command(report)
    expect shown.exit_code == 0
    power_loss()
    expect run_command(report).stdout == shown.stdout
  })
}

test "a cancellation that the history shows after a kill survives a power loss" {
  with_two_mandates(() => {
    simulate(replay: "crash(Disk.sync, 2)", () => { _ = run_command("cancel M1") })
    expect output("history M1").starts_with("M1 is cancelled")
    power_loss()
    expect output("history M1").starts_with("M1 is cancelled")
  })
}

test "when the disk stops syncing, the message says truly whether the change may be recorded" {
  var verdicts = Set<Text>()
  for good_syncs in 0..8 {
    with_two_mandates(() => {
      main_host().edit_disk(disk => { disk.syncs_before_failure = good_syncs })
      ended = run_command("submit M1 C1 5")
      main_host().edit_disk(disk => { disk.syncs_before_failure = none })
      power_loss()
      is_kept = output("history M1").contains("C1")
      if ended.exit_code == 0 {
        verdicts.add("recorded")
        expect is_kept
      } else if ended.stderr.contains("so nothing was done") {
        verdicts.add("not recorded")
        expect ended.exit_code == 3 and not is_kept
      } else {
        verdicts.add("unknown")
        expect ended.exit_code == 3
          and ended.stderr.contains("may not be recorded, so run it again")
      }

      _ = output("submit M1 C1 5")
      expect output("history M1").count("C1") == 1
    })
  }

  expect verdicts == Set.of<Text>(["recorded", "not recorded", "unknown"])
}
