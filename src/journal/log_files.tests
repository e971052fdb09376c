import file_details
import system { FakeDisk }
import rules/changes { Id }
import ./examples { recorded_ids, staged }
import ./journal { create, history }
import ./old_registers

with Fs, Disk, FileInfo, FileControl = FakeDisk.new()

fn restore_before_the_count() {
  for (path, contents) in old_registers.before_the_count() { Fs.files[path] = contents }
}

test "a register from before the count still opens" {
  restore_before_the_count()
  expect history("data", "M1").size == 3
  create("data")
  expect staged([]).commit().mandates["M1"].lapse_date() == Date { year: 2025, month: 12, day: 3 }
}

type Past = plain | before_the_count | recovered

// Makes a register in which M1, M2 and M3 have been acknowledged.
fn acknowledge_three(past: Past) {
  if past is :before_the_count {
    restore_before_the_count()
  } else {
    create("data")
    _ = staged(["M1"]).commit()
  }

  _ = staged(["M2"]).commit()

  // This leaves M3 in the log, to be acknowledged as a repeat. Recovery moves to the other file.
  if past is :recovered {
    batch = staged(["M3"])
    Fs.syncs_before_failure = 0
    expect batch.commit() fails :outcome_unknown(_)
    Fs.syncs_before_failure = none
  }

  _ = staged(["M3"]).commit()
}

// Returns each thing that may be left of a file, where none means that it's missing. A cut in the
// zeros that pad the log is tried only once.
fn remains_of(contents: [u8]) -> List<List<u8>?> {
  last = contents.find_last_where(byte => byte != 0) else 0
  var remains: List<List<u8>?> = [none]
  for size in 0..min(last + 3, contents.size) { remains.push(copy contents[..size]) }
  remains
}

// Returns the ids that reading the register finds, and then those that opening it to write finds.
fn ids_unless_refused() -> (List<Id>?, List<Id>?) {
  (
    some(recorded_ids()) catch :damaged(_) { none },
    some(staged([]).commit().mandates.keys()) catch :damaged(_) { none },
  )
}

test "whichever file is cut or missing, the register is whole, or is refused and left as it is" {
  set_time_limit(120s)
  acknowledge_three(each(Past.all))
  whole = copy Fs.files
  all_ids: List<Id>? = ["M1", "M2", "M3"]
  for path, contents in whole {
    for remains in remains_of(contents) {
      var damaged = whole
      if remains is some(left) { damaged[path] = left } else { _ = damaged.swap_remove(path) }
      Fs.files = damaged

      found = ids_unless_refused()
      if found == (all_ids, all_ids) { continue }
      expect found == (none, none)
      expect create("data") fails :damaged(_)
      expect Fs.files == damaged
    }
  }
}

test "a copy that stopped before it reached the count is refused, if it has a change in it" {
  set_time_limit(120s)
  acknowledge_three(each(:plain, :recovered))
  whole = copy Fs.files
  has_other_file = each(false, true)
  for (path, other) in [
    ("data/journal.0", "data/journal.1"),
    ("data/journal.1", "data/journal.0"),
  ] {
    for remains in remains_of(whole[path]) {
      left = remains else continue
      var partial = Map.of_pairs<Text, List<u8>>([(path, left)])
      if has_other_file { partial[other] = whole[other] }
      Fs.files = partial

      (shown, opened) = ids_unless_refused()
      expect shown == opened
      if shown is some(ids) { expect ids.is_empty() } else { expect Fs.files == partial }
    }
  }
}

test "a count that's missing is refused, until someone vouches for the log with a count of 0" {
  acknowledge_three(each(Past.all))
  io.remove("data/journal.count")
  expect ids_unless_refused() == (none, none)
  io.save("data/journal.count", "0\n")
  expect staged([]).commit().mandates.keys() == ["M1", "M2", "M3"]
  expect io.read_text("data/journal.count") != "0\n"
}

test "the count gets the log's permissions, whoever makes it" {
  restore_before_the_count()
  mode = each(0o600, 0o660)
  file_details.chmod("data/journal.0", mode)
  _ = staged(["M2"]).commit()
  expect file_details.metadata("data/journal.count", true)?.mode == mode
}
