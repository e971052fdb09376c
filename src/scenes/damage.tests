// A journal that's cut short or damaged is refused, and is left as it is.
import server/scenarios { power_loss, read_file_bytes, run_command, write_file }
import ./samples {
  collections_header, hold, one_night, registration, two_mandates, with_two_mandates,
}
import ./tool { output, register_files, with_tool }

with scenarios

fn expect_every_command_to_refuse_the_journal() {
  before = register_files()
  for (arguments, input) in [
    ("history M1", ""),
    ("due", ""),
    ("lapse", ""),
    ("init", ""),
    (registration("M9", "2026-01-01"), ""),
    ("amend M1 --account DE02", ""),
    ("cancel M1", ""),
    ("submit M1 C9 5", ""),
    ("settle M1 C1", ""),
    ("return M1 C1", ""),
    ("import -", two_mandates),
    ("batch -", collections_header),
    ("batch --hold -", one_night),
    ("retry", ""),
    ("dismiss H1 --reason x", ""),
    ("held", ""),
  ] {
    ended = run_command(arguments, input: input)
    expect (ended.exit_code, ended.stdout) == (3, "")
    expect ended.stderr.contains("the journal is incomplete or damaged")
    expect register_files() == before
  }
}

test "damage in the middle of the journal is reported, and not skipped" {
  with_two_mandates(() => {
    _ = output("batch night.csv")
    _ = output("cancel M1")
    var journal = read_file_bytes("data/journal.0") else panic("the log starts in this file")
    at = journal.find_bytes("GYM-2") else panic("the first record has this reference")
    journal[at] = 'X'
    write_file("data/journal.0", journal)
    expect_every_command_to_refuse_the_journal()
  })
}

test "a journal that's cut short is refused, and no live mandate is ended" {
  with_tool(() => {
    _ = output(registration("M1", "2020-01-31"))
    _ = output("submit M1 C1 5 --on 2022-12-01")
    _ = output("settle M1 C1 --on 2022-12-03")
    _ = output("submit M1 C2 5 --on 2025-06-01")
    _ = output("settle M1 C2 --on 2025-06-03")

    journal = read_file_bytes("data/journal.0") else panic("the log starts in this file")
    at = journal.find_bytes("C2") else panic("the second collection is in it")
    write_file("data/journal.0", journal[..at])
    expect_every_command_to_refuse_the_journal()

    write_file("data/journal.0", journal)
    expect output("lapse") == "0 marked as lapsed\n"
  })
}

test "a held row can't be cut off the journal unnoticed" {
  with_two_mandates(() => {
    _ = hold("M2,the-last-one,settled,,2027-02-03")
    journal = read_file_bytes("data/journal.0") else panic("the log starts in this file")
    at = journal.find_bytes("the-last-one") else panic("the row is in it")
    write_file("data/journal.0", journal[..at])
    expect_every_command_to_refuse_the_journal()
  })
}

// A crash can fall between any two writes, and the change may then be acknowledged as a repeat.
test "whatever failed on the way, a change that was acknowledged can't be cut off unnoticed" {
  set_time_limit(120s)
  with_two_mandates(() => {
    submit = "submit M1 the-last-one 5"
    if simulate(() => run_command(submit)).exit_code != 0 {
      expect run_command(submit).exit_code == 0
    }

    power_loss()
    expect output("history M1").contains("the-last-one")

    for path, contents in register_files() {
      if contents.find_bytes("the-last-one") is some(at) { write_file(path, contents[..at]) }
    }

    expect_every_command_to_refuse_the_journal()
  })
}
