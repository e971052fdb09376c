import file_details
import random
import system { FakeDisk }
import tasks
import rules/changes { Amendment, Change, Details, Id }
import ./old_registers

with Fs, Disk, FileInfo, FileControl = FakeDisk.new()

const today = Date { year: 2027, month: 3, day: 1 }

fn registration(mandate: Id) -> Change {
  details = Details { debtor: "Ann Lee", account: "DE01", creditor_reference: "GYM-1" }
  Change { mandate, on: today, action: :register(details) }
}

fn submission(mandate: Id) -> Change { Change { mandate, on: today, action: :submit("C1", 5) } }

fn staged(ids: [Id]) -> Batch {
  var batch = begin("data", today)
  for id in ids {
    _ = batch.stage(registration(id)) catch _ { panic("the rules allow it") }
  }

  batch
}

fn recorded_ids() -> List<Id> { read("data").mandates.keys() }

fn open_and_close() { begin("data", today).abandon() }

test "a committed batch is replayed, and an abandoned one leaves no trace" {
  create("data")
  _ = staged(["M1", "M2"]).commit()
  staged(["M3"]).abandon()
  committed = staged(["M1", "M4"]).commit()
  expect recorded_ids() == ["M1", "M2", "M4"]
  expect committed.mandates.keys() == recorded_ids()
}

test "a batch begins from the register that the journal replays to" {
  create("data")
  _ = staged(["M1"]).commit()
  var replayed = read("data")
  batch = staged(["M1", "M2"])
  is_replayed = replays_to_draft(batch, edit replayed)
  committed = batch.commit()
  expect is_replayed and replayed == committed and read("data") == committed
}

test "held rows are replayed in their place among the changes, and aren't in the history" {
  create("data")
  var batch = staged([])
  numbers = [
    batch.hold(submission("M1"), :unknown_mandate),
    batch.hold(submission("M2"), :unknown_mandate),
    batch.hold(submission("M2"), :in_future),
  ]
  for change in [registration("M1"), registration("M2"), submission("M1")] {
    _ = batch.stage(change) catch _ { panic("the rules allow it") }
  }

  once_recorded = batch.hold(submission("M1"), :in_future)
  committed = batch.commit()
  expect numbers == [1, 2, 2] and once_recorded is none
  expect read("data") == committed
  expect committed.held.rows.map((_, row) => row.state) == [:recorded(today), :waiting]
  expect (history("data", "M1").size, history("data", "M2").size) == (2, 1)
}

test "a folder with no journal isn't an empty register" {
  io.make_folders("data")
  expect read("data") fails :no_register
  expect open_and_close() fails :no_register
}

test "a journal that's read-only, as a backup may be, can still be read" {
  create("data")
  _ = staged(["M1"]).commit()
  for name in io.list_names("data") { file_details.chmod("data/{name}", 0o400) }
  file_details.chmod("data", 0o500)
  expect recorded_ids() == ["M1"]
}

test "nothing is shown from a journal that can't be synced" {
  create("data")
  Fs.syncs_before_failure = 0
  expect read("data") fails :unavailable(_)
}

test "a full disk records nothing" {
  create("data")
  _ = staged(["M1"]).commit()
  batch = staged(["M2"])
  Fs.free_bytes = 0
  expect batch.commit() fails :unavailable(_)
  expect recorded_ids() == ["M1"]
}

test "a record that isn't durable can't be taken for recorded while there's no room to recover it" {
  create("data")
  _ = staged(["M1"]).commit()
  batch = staged(["M2"])
  Fs.syncs_before_failure = 0
  expect batch.commit() fails :outcome_unknown(_)
  Fs.syncs_before_failure = none

  Fs.free_bytes = 0
  expect open_and_close() fails :unavailable("there's no room on the disk to recover it")
  expect create("data") fails :unavailable("there's no room on the disk to recover it")

  Fs.free_bytes = 1_000_000_000
  _ = staged(["M2"]).commit()
  Disk.restart(each(0..10))
  expect recorded_ids() == ["M1", "M2"]
}

test "a journal in which an earlier version recorded an amendment twice still replays" {
  changes: List<Change> = [registration("M1")] + ["DE02", "DE03", "DE02"].map(account => Change {
    mandate: "M1",
    on: today,
    action: :amend(Amendment { account }),
  })

  var log = wal.open_blocking("data", log_name, _ => true)
  for change in changes { log.append(record.saved(today, [change])) }

  _ = take log

  expect history("data", "M1").map(event => event.change) == changes
  expect staged([]).commit().mandates["M1"].details.account == "DE02"
}

test "a journal in which an earlier version recorded an outdated amendment still replays" {
  next_day = Date { ..today, day: 2 }
  changes: List<Change> = [
    registration("M1"),
    Change { mandate: "M1", on: next_day, action: :amend(Amendment { account: "DE01" }) },
    Change { mandate: "M1", on: today, action: :amend(Amendment { account: "DE02" }) },
  ]

  var log = wal.open_blocking("data", log_name, _ => true)
  log.append(record.saved(next_day, changes))
  _ = take log

  expect read("data").mandates["M1"].details.account == "DE02"
}

test "a record that can't be read, or that breaks the rules, stops the replay" {
  cancellation = Change { mandate: "M9", on: today, action: :cancel }
  breaks_rules = record.saved(today, [cancellation])
  twice = List.filled(2, registration("M1"))
  repeats = record.saved(today, twice)
  hold = Entry.hold(submission("M1"), :unknown_mandate)
  holds_twice = record.saved(today, [], [hold, hold])
  breaks_rules_later = record.saved(today, [], [hold, :change(cancellation)])
  var log = wal.open_blocking("data", log_name, _ => true)
  log.append(
    each(breaks_rules, repeats, holds_twice, breaks_rules_later, copy "not a record".bytes)
  )
  _ = take log
  expect read("data") fails :damaged(_)
  expect open_and_close() fails :damaged(_)
  expect create("data") fails :damaged(_)
}

fn restore_before_the_count() {
  for (path, contents) in old_registers.before_the_count() { Fs.files[path] = contents }
}

test "a register from before the count still opens" {
  restore_before_the_count()
  expect history("data", "M1").size == 3
  create("data")
  expect staged([]).commit().mandates["M1"].lapse_date() == Date { year: 2025, month: 12, day: 3 }
}

type Past = plain | before_the_count | recovered

// Makes a register in which M1, M2 and M3 have been acknowledged.
fn acknowledge_three(past: Past) {
  if past is :before_the_count {
    restore_before_the_count()
  } else {
    create("data")
    _ = staged(["M1"]).commit()
  }

  _ = staged(["M2"]).commit()

  // This leaves M3 in the log, to be acknowledged as a repeat. Recovery moves to the other file.
  if past is :recovered {
    batch = staged(["M3"])
    Fs.syncs_before_failure = 0
    expect batch.commit() fails :outcome_unknown(_)
    Fs.syncs_before_failure = none
  }

  _ = staged(["M3"]).commit()
}

// Returns each thing that may be left of a file, where none means that it's missing. A cut in the
// zeros that pad the log is tried only once.
fn remains_of(contents: [u8]) -> List<List<u8>?> {
  last = contents.find_last_where(byte => byte != 0) else 0
  var remains: List<List<u8>?> = [none]
  for size in 0..min(last + 3, contents.size) { remains.push(copy contents[..size]) }
  remains
}

// Returns the ids that reading the register finds, and then those that opening it to write finds.
fn ids_unless_refused() -> (List<Id>?, List<Id>?) {
  (
    some(recorded_ids()) catch :damaged(_) { none },
    some(staged([]).commit().mandates.keys()) catch :damaged(_) { none },
  )
}

test "whichever file is cut or missing, the register is whole, or is refused and left as it is" {
  set_time_limit(120s)
  acknowledge_three(each(Past.all))
  whole = copy Fs.files
  all_ids: List<Id>? = ["M1", "M2", "M3"]
  for path, contents in whole {
    for remains in remains_of(contents) {
      var damaged = whole
      if remains is some(left) { damaged[path] = left } else { _ = damaged.swap_remove(path) }
      Fs.files = damaged

      found = ids_unless_refused()
      if found == (all_ids, all_ids) { continue }
      expect found == (none, none)
      expect create("data") fails :damaged(_)
      expect Fs.files == damaged
    }
  }
}

test "a copy that stopped before it reached the count is refused, if it has a change in it" {
  set_time_limit(120s)
  acknowledge_three(each(:plain, :recovered))
  whole = copy Fs.files
  has_other_file = each(false, true)
  for (path, other) in [
    ("data/journal.0", "data/journal.1"),
    ("data/journal.1", "data/journal.0"),
  ] {
    for remains in remains_of(whole[path]) {
      left = remains else continue
      var partial = Map.of_pairs<Text, List<u8>>([(path, left)])
      if has_other_file { partial[other] = whole[other] }
      Fs.files = partial

      (shown, opened) = ids_unless_refused()
      expect shown == opened
      if shown is some(ids) { expect ids.is_empty() } else { expect Fs.files == partial }
    }
  }
}

test "a count that's missing is refused, until someone vouches for the log with a count of 0" {
  acknowledge_three(each(Past.all))
  io.remove("data/journal.count")
  expect ids_unless_refused() == (none, none)
  io.save("data/journal.count", "0\n")
  expect staged([]).commit().mandates.keys() == ["M1", "M2", "M3"]
  expect io.read_text("data/journal.count") != "0\n"
}

test "the count gets the log's permissions, whoever makes it" {
  restore_before_the_count()
  mode = each(0o600, 0o660)
  file_details.chmod("data/journal.0", mode)
  _ = staged(["M2"]).commit()
  expect file_details.metadata("data/journal.count", true)?.mode == mode
}

// Keeps the journal for `takes`, as a report on a large register does, and returns when it got it.
fn slow_report(takes: Duration) -> MonotonicTime {
  _lock = lock_existing("data", shared: true)
  began = Clock.monotonic()
  _ = tasks.sleep(takes)
  began
}

test "however reports overlap, they run side by side, and a change waits only for earlier ones" (
  seed: u64,
  is_init: Bool,
) {
  set_time_limit(120s)
  create("data")
  var rng = random.new(seed)
  loops = List.filled_by(1 + rng.below(5), _ => (10ms * rng.below(90), 100ms * (5 + rng.below(11))))
  longest = loops.map(((_, takes)) => takes).max() else panic("there's a loop")
  arrival = 1s + 10ms * rng.below(200)
  start = Clock.monotonic()
  (delays, waited) = tasks.all(
    () => tasks.map(loops, ((offset, takes)) => {
      _ = tasks.sleep(offset)
      delay = slow_report(takes) - (start + offset)
      for _ in 0..10 { _ = slow_report(takes) }
      delay
    }),
    () => {
      _ = tasks.sleep(arrival)
      if is_init { create("data") } else { _ = staged(["M1"]).commit() }
      Clock.monotonic() - (start + arrival)
    },
  )

  // A run that waits looks again only every so often.
  slack = 100ms
  expect delays.all(delay => delay <= slack)
  expect waited <= longest + slack
}

test "changes that wait together among reports are all recorded, each after one round at most" {
  create("data")
  ids: List<Id> = ["M1", "M2", "M3"]
  start = Clock.monotonic()
  (_, ends) = tasks.all(
    () => tasks.map_index(3, number => {
      _ = tasks.sleep(300ms * number)
      for _ in 0..10 { _ = slow_report(1s) }
    }),
    () => tasks.map(ids, id => {
      _ = tasks.sleep(700ms)
      batch = staged([id])
      _ = tasks.sleep(1s)
      _ = batch.commit()
      Clock.monotonic()
    }),
  )

  expect recorded_ids().sorted() == ids
  expect ends.all(end => end - start <= 700ms + 2.2s * ids.size)
}
