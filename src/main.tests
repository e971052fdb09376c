// These tests run the real main on a simulated machine, where today is 2027-03-01.
import codec
import server/scenarios {
  CommandResult, check_all_or_nothing, check_concurrent, main_host, power_loss, read_file_bytes,
  run_command, write_file,
}
import /src/journal/old_registers
import ./scenes/samples {
  collections_header, held_and_histories, histories, hold, import_dated, old_row, one_night,
  registration, two_mandates, with_dated_files, with_held_rows, with_two_mandates,
}
import ./scenes/tool { failed, output, register_files, with_machine, with_tool }

with scenarios

test "a mandate from before last_collected is given its date, and its held rows then pass" {
  with_machine(() => {
    for (path, contents) in old_registers.before_last_collected() { write_file(path, contents) }
    expect output("held").lines()[1] == "H1,M1,C1,submitted,30.00,2026-12-01,the mandate has lapsed"
    expect import_dated(old_row("M1", "2026-11-03")) == "1 recorded, 0 already recorded\n"
    expect output("retry") == "H1 recorded\nH2 recorded\n2 recorded, 0 held\n"
    expect output("history M1").starts_with("M1 is active, lapse date 2029-12-03\n")
  })
}

test "a register from before the correction keeps what was let in, with the right lapse date" {
  with_machine(() => {
    for (path, contents) in old_registers.before_the_correction() { write_file(path, contents) }
    first = output("history M1")
    expect first.starts_with("M1 is active, lapse date 2026-12-01\n")
    expect first.contains("collection C2 submitted") and first.contains(`from "B" to "D"`)
    expect output("history M2").starts_with("M2 is active, lapse date 2029-12-12\n")

    // New changes are judged by the right date, and are replayed so.
    expect run_command("submit M1 C3 5 --on 2026-12-10") == failed(1, "M1: the mandate has lapsed")
    expect output("settle M1 C2 --on 2026-12-12") == "recorded: M1 is lapsed\n"
    expect output("history M1").starts_with("M1 is lapsed\n")
    expect output("submit M2 C3 5") == "recorded: M2 is active, lapse date 2029-12-12\n"
  })
}

test "whatever fails, a command's changes are all kept or all lost" {
  set_time_limit(120s)
  command = each("amend M1 --account DE02", "cancel M1", "batch night.csv", "lapse")
  with_two_mandates(() => check_all_or_nothing(command, reads: histories))
}

test "two commands at once act as if one ran after the other" {
  set_time_limit(120s)
  commands = [
    "history M1",
    "init",
    "amend M1 --account DE02",
    "cancel M1",
    "batch night.csv",
    "lapse",
  ]
  first = each(commands)
  second = each(commands)
  with_two_mandates(() => check_concurrent(first, second, reads: histories))
}

test "whatever fails, a run keeps all that it recorded, held and closed, or none of it" {
  set_time_limit(120s)
  command = each(
    "batch --hold mixed.csv",
    "batch --hold refused.csv",
    "retry",
    "dismiss H1 H2 --reason x",
    "settle M2 C1 --on 2027-02-03",
  )
  with_held_rows(() => check_all_or_nothing(command, reads: held_and_histories))
}

test "two commands at once never share a number, close a row twice or end a mandate that waits" {
  set_time_limit(120s)
  (first, second) = each(
    ("batch --hold mixed.csv", "batch --hold refused.csv"),
    ("batch --hold mixed.csv", "batch --hold mixed.csv"),
    ("batch --hold mixed.csv", "retry"),
    ("batch --hold mixed.csv", "held"),
    ("retry", "dismiss H1 H2 --reason x"),
    ("dismiss H1 H2 --reason x", "retry"),
    ("lapse", "dismiss H1 H2 --reason x"),
    ("retry", "lapse"),
  )
  with_held_rows(() => check_concurrent(first, second, reads: held_and_histories))
}

test "whatever fails, an import keeps all of its mandates and dates or none, and none twice" {
  set_time_limit(120s)
  with_dated_files(() => check_all_or_nothing("import dated.csv", reads: histories))
}

test "two commands at once never give a mandate two last collections, or bring one back" {
  set_time_limit(120s)
  (first, second) = each(
    ("import dated.csv", "import dated.csv"),
    ("import dated.csv", "import other.csv"),
    ("import dated.csv", "lapse"),
    ("lapse", "import dated.csv"),
  )
  with_dated_files(() => check_concurrent(first, second, reads: histories))
}

test "a held row can't be cut off the journal unnoticed" {
  with_two_mandates(() => {
    _ = hold("M2,the-last-one,settled,,2027-02-03")
    journal = read_file_bytes("data/journal.0") else panic("the log starts in this file")
    at = journal.find_bytes("the-last-one") else panic("the row is in it")
    write_file("data/journal.0", journal[..at])
    expect_every_command_to_refuse_the_journal()
  })
}

test "whatever fails, init can be run again" {
  with_machine(() => {
    simulate(() => { _ = run_command("init") })
    expect run_command("due") == CommandResult { stdout: "no mandates are near their lapse date\n" }
      or register_files().is_empty()
    expect run_command("init").exit_code == 0
    expect run_command("import -", input: two_mandates).stdout == "2 recorded, 0 already recorded\n"
  })
}

// None of these collections depends on another, so the rules would let a gap through.
test "after a crash the register is a prefix of the changes, with every acknowledged one" {
  set_time_limit(120s)
  ids = ["C1", "C2", "C3"]
  with_two_mandates(() => {
    var acknowledged = 0
    simulate(() => {
      for id in ids {
        // Like a real job, this tries a change once more before it gives up.
        submit = "submit M1 {id} 5"
        if run_command(submit).exit_code != 0 and run_command(submit).exit_code != 0 { break }
        acknowledged += 1
      }
    })

    power_loss()
    history = run_command("history M1")
    expect history.exit_code == 0
    kept = history.stdout.words().filter(word => ids.has(word))
    expect acknowledged <= kept.size <= acknowledged + 1
    expect kept == ids[..kept.size]
    expect run_command("cancel M1").exit_code == 0
  })
}

test "after a crash, a power loss takes back nothing that a report has shown" {
  set_time_limit(120s)
  report = each("history M2", "due")
  with_two_mandates(() => {
    // The second command may have to recover from the first, and can be cut short as well.
    simulate(() => {
      _ = run_command("amend M2 --debtor Zoe --on 2027-02-01")
      _ = run_command("lapse")
    })

    shown = run_command(report)
    expect shown.exit_code == 0
    power_loss()
    expect run_command(report).stdout == shown.stdout
  })
}

test "a cancellation that the history shows after a kill survives a power loss" {
  with_two_mandates(() => {
    simulate(replay: "crash(Disk.sync, 2)", () => { _ = run_command("cancel M1") })
    expect output("history M1").starts_with("M1 is cancelled")
    power_loss()
    expect output("history M1").starts_with("M1 is cancelled")
  })
}

test "when the disk stops syncing, the message says truly whether the change may be recorded" {
  var verdicts = Set<Text>()
  for good_syncs in 0..8 {
    with_two_mandates(() => {
      main_host().edit_disk(disk => { disk.syncs_before_failure = good_syncs })
      ended = run_command("submit M1 C1 5")
      main_host().edit_disk(disk => { disk.syncs_before_failure = none })
      power_loss()
      is_kept = output("history M1").contains("C1")
      if ended.exit_code == 0 {
        verdicts.add("recorded")
        expect is_kept
      } else if ended.stderr.contains("so nothing was done") {
        verdicts.add("not recorded")
        expect ended.exit_code == 3 and not is_kept
      } else {
        verdicts.add("unknown")
        expect ended.exit_code == 3
          and ended.stderr.contains("may not be recorded, so run it again")
      }

      _ = output("submit M1 C1 5")
      expect output("history M1").count("C1") == 1
    })
  }

  expect verdicts == Set.of<Text>(["recorded", "not recorded", "unknown"])
}

test "damage in the middle of the journal is reported, and not skipped" {
  with_two_mandates(() => {
    _ = output("batch night.csv")
    _ = output("cancel M1")
    var journal = read_file_bytes("data/journal.0") else panic("the log starts in this file")
    at = journal.find_bytes("GYM-2") else panic("the first record has this reference")
    journal[at] = 'X'
    write_file("data/journal.0", journal)
    expect_every_command_to_refuse_the_journal()
  })
}

fn expect_every_command_to_refuse_the_journal() {
  before = register_files()
  for (arguments, input) in [
    ("history M1", ""),
    ("due", ""),
    ("lapse", ""),
    ("init", ""),
    (registration("M9", "2026-01-01"), ""),
    ("amend M1 --account DE02", ""),
    ("cancel M1", ""),
    ("submit M1 C9 5", ""),
    ("settle M1 C1", ""),
    ("return M1 C1", ""),
    ("import -", two_mandates),
    ("batch -", collections_header),
    ("batch --hold -", one_night),
    ("retry", ""),
    ("dismiss H1 --reason x", ""),
    ("held", ""),
  ] {
    ended = run_command(arguments, input: input)
    expect (ended.exit_code, ended.stdout) == (3, "")
    expect ended.stderr.contains("the journal is incomplete or damaged")
    expect register_files() == before
  }
}

test "a journal that's cut short is refused, and no live mandate is ended" {
  with_tool(() => {
    _ = output(registration("M1", "2020-01-31"))
    _ = output("submit M1 C1 5 --on 2022-12-01")
    _ = output("settle M1 C1 --on 2022-12-03")
    _ = output("submit M1 C2 5 --on 2025-06-01")
    _ = output("settle M1 C2 --on 2025-06-03")

    journal = read_file_bytes("data/journal.0") else panic("the log starts in this file")
    at = journal.find_bytes("C2") else panic("the second collection is in it")
    write_file("data/journal.0", journal[..at])
    expect_every_command_to_refuse_the_journal()

    write_file("data/journal.0", journal)
    expect output("lapse") == "0 marked as lapsed\n"
  })
}

// A crash can fall between any two writes, and the change may then be acknowledged as a repeat.
test "whatever failed on the way, a change that was acknowledged can't be cut off unnoticed" {
  set_time_limit(120s)
  with_two_mandates(() => {
    submit = "submit M1 the-last-one 5"
    if simulate(() => run_command(submit)).exit_code != 0 {
      expect run_command(submit).exit_code == 0
    }

    power_loss()
    expect output("history M1").contains("the-last-one")

    for path, contents in register_files() {
      if contents.find_bytes("the-last-one") is some(at) { write_file(path, contents[..at]) }
    }

    expect_every_command_to_refuse_the_journal()
  })
}

test "whatever fails, a register from before the count takes its first new change, or none of it" {
  set_time_limit(120s)
  with_machine(() => {
    for (path, contents) in old_registers.before_the_count() { write_file(path, contents) }
    check_all_or_nothing("cancel M1", reads: ["history M1"])
  })
}

const expected_log =
  "0a323138343231333439362031200a0a3134303736383838373320313520852f279575fd7a63ecabedc0646a"
    + "01198e51a303e44e9bea26f6196f40c1a85c83bc21f54413ee4547594d2d3147416e6e204c65654444453031"
    + "424d31191851c044bf424d31196f40c1a85c83bc21f54413ee4547594d2d3147416e6e204c65654444453031"
    + "424d32600a0a333937363837303530322031333720852f279575fd7a63ecabedc0646a01198e51a103e44e9b"
    + "ea26f6198e51c1262e83bc21f54413eee0e04444453032424d31600a0a333134303333333239322032303420"
    + "852f279575fd7a63ecabedc0646a01198e51a103e44e9bea26f6195651c2cef542433119f401424d3162c27e"
    + "e483e44e9bea26f6195751c136e1424331424d39c01a2ac1207383e44e9bea26f6195851c136e1424331424d"
    + "310a0a3733363637343636382033313020852f279575fd7a63ecabedc0646a01198e51a103e44e9bea26f619"
    + "8e51c1eabd424331424d31600a0a333831393431353236342033363520852f279575fd7a63ecabedc0646a01"
    + "198e516061c2ee220141780a0a333130383533393036392034303820852f279575fd7a63ecabedc0646a0119"
    + "8e51a103e44e9bea26f6198e51c0759a424d31600a0a323538343334363538372034363120852f279575fd7a"
    + "63ecabedc0646a01198e51a103e44e9bea26f6198e51c05a85424d32600a0a363836343230363034203d3531"
    + "340a"

// Between them, these commands write every kind of step, in both of a record's lists.
test "the journal is written byte for byte as it always was" {
  with_tool(() => {
    _ = import_dated(old_row("M1", "2026-11-03") + old_row("M2", ""))
    _ = output("amend M1 --account DE02")
    _ = hold("M1,C1,submitted,5,2027-01-04\nM9,C1,settled,,2027-01-05\nM1,C1,settled,,2027-01-06")
    _ = output("return M1 C1")
    _ = output("dismiss H1 --reason x")
    _ = output("cancel M1")
    _ = output("lapse")
    log = read_file_bytes("data/journal.0") else panic("the log starts in this file")
    expect codec.hex(log[..log.find_or_end(0)]) == expected_log
  })
}
