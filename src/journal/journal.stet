// Keeps the register on disk, as the list of every change that was ever made to it and every row
// that was ever held.
//
// A batch of changes is one record in a write-ahead log, so a crash keeps all of it or none. There
// are no checkpoints, because the log is also the history that an auditor reads.
//
// The records are counted in a second file, after they're durable and before they're acknowledged.
// So a crash can leave the log ahead of its count, but only damage can leave it behind.
pub module

import bytes
import error
import io
import time { Date }
import rules/changes { Change, Detail, Id, Outcome, Refusal }
import rules/effects
import rules/held { CollectionChange, DismissalRefusal }
import rules/mandate { Summary }
import rules/old_journals
import rules/register { Entry, Register }
import server/wal
import ./count
import ./record { Record }
import ./replay { after_record, replay }
import ./turns

const log_name = "journal"

pub data Event { change: Change, recorded_on: Date, afterwards: Summary }

pub type Failure =
  | no_register
  | damaged(reason: Text)          // No file was changed.
  | unavailable(reason: Text)      // Nothing was recorded.
  | outcome_unknown(reason: Text)  // The batch may be in the journal, or may not.

// Fields are dropped in order. The log has to close first, or the next run could get the lock and
// find the log still in use.
type LockedLog { log: wal.BlockingLog, lock: io.Lock, folder: Path, records: Size }

// What the log's records lead to, how many there are, and whether the count has all of them.
type Contents { register: Register, records: Size, is_all_counted: Bool }

// Changes that have passed the rules and aren't recorded yet. Other runs wait until it's finished.
pub unique type Batch {
  // The register as it will be if the batch is committed.
  pub readonly draft: Register,
  record: Record,
  locked: LockedLog,
  // The register as the journal had it when the batch began.
  start: ProofOnly<Register>,
} must finish
  // The draft has nothing that the record wouldn't bring back.
  claim identical(after_record(@start, @record), some(@draft))
  claim @record.rules == old_journals.current_rules
  claim every method {
    identical(@start, old @start) and @record.recorded_on == old @record.recorded_on
  }

// Makes an empty journal, unless there's one already. Nothing else makes one, so that a job with a
// mistyped path can't succeed on an empty register.
pub fn create(folder: Path) fails Failure {
  _lock = lock_new(folder)
  _ = open_log(folder)
}

// Returns the register, as the journal's changes leave it.
pub fn read(folder: Path) -> Register fails Failure {
  read_each(folder, (_, _, _) => {})
}

// Returns the changes to one mandate, in the order in which they were recorded.
pub fn history(folder: Path, id: Id) -> List<Event> fails Failure {
  var events = List<Event>()
  _ = read_each(folder, (change, recorded_on, replayed) => {
    if change.mandate != id { return }
    changed = replayed.mandates.get(id) else panic("an accepted change has a mandate")
    events.push(Event { change, recorded_on, afterwards: changed.summary() })
  })

  events
}

fn read_each(folder: Path, observe: fn(Change, Date, Register)) -> Register fails Failure {
  _lock = lock_existing(folder, shared: true)
  sync_log(folder)
  read_log(folder, observe).register
}

// Replays the log and checks that it's whole, without changing any file.
fn read_log(folder: Path, observe: fn(Change, Date, Register)) -> Contents fails Failure {
  claim if succeeds {
    any count.read(_) returned counted {
      counted is :missing or (counted is :records(expected) and expected <= result.records)
    }
  }

  counted = count.read(folder) catch e { fail Failure.unavailable("{e}") }
  var replayed = Register.new(), records: Size = 0, has_lost_count = false
  wal.read(folder, log_name, saved => {
    records += 1
    if counted is :missing and needs_count(saved) { has_lost_count = true }
    replay(edit replayed, saved, observe)
  }) catch e {
    match e.cause {
      :damaged => fail Failure.damaged(e.operator_message())
      :missing => if not is_blank(folder) { fail Failure.damaged("one of its files is missing") }
      else => fail unavailable(e)
    }
  }

  // A copy that stopped partway may lack the count as well as the end of the log.
  if has_lost_count { fail Failure.damaged("{count.file_name} is missing") }

  check_whole(records, counted)
  Contents { register: replayed, records, is_all_counted: counted == :records(records) }
}

fn check_whole(records: Size, counted: count.Saved) fails Failure {
  match counted {
    :records(expected) if records < expected =>
      fail Failure.damaged("it has only {records} of its {expected} records")
    :damaged => fail Failure.damaged("{count.file_name} can't be read")
    :records(_) | :missing => {}
  }
}

fn needs_count(saved: [u8]) -> Bool {
  bytes.try_decode<Record>(saved) is some(record) and record.needs_count
}

// Returns whether nothing has been written to the log, as when `create` was cut short.
fn is_blank(folder: Path) -> Bool fails Failure {
  for number in 0..2 {
    found = io.stat(log_file(folder, number)) catch e { fail Failure.unavailable("{e}") }
    if found is some(file) and file.size > 0 { return false }
  }

  true
}

fn log_file(folder: Path, number: Int) -> Path { "{folder}/{log_name}.{number}" }

// A run that was killed may have left a record that isn't durable. Whoever is shown it will take it
// as recorded. Unlike opening the log, this needs no room on the disk and no permission to write.
fn sync_log(folder: Path) fails Failure {
  for number in 0..2 {
    io.sync(log_file(folder, number)) catch e { fail Failure.unavailable("{e}") }
  }
}

pub fn begin(folder: Path, today: Date) -> Batch fails Failure {
  claim if succeeds {
    result.record.is_empty() and result.record.recorded_on == today
  }

  lock = lock_existing(folder, shared: false)
  (log, Contents { register: draft, records, .. }) = open_log(folder)
  Batch {
    start: proof_only(draft),
    draft,
    record: Record.new(today),
    locked: LockedLog { log, lock, folder, records },
  }
}

// Opens the log to write to it, making it if there's none.
fn open_log(folder: Path) -> (wal.BlockingLog, Contents) fails Failure {
  // Opening the log would cut off a partial record, so damage has to be found first.
  claim before wal.open_blocking(_, _, _) { read_log returned _ }

  // The count is never ahead of the records that have been recovered.
  claim before count.save(_, saved, _) {
    last wal.BlockingLog.is_ok returned true
      and any read_log(_, _) returned found { saved == found.records }
  }

  contents = read_log(folder, (_, _, _) => {})
  var records: Size = 0
  log = wal.open_blocking(folder, log_name, _ => {
    records += 1
    true
  }) catch e {
    fail unavailable(e)
  }

  if records != contents.records {
    fail Failure.unavailable("it changed while it was being read")
  }

  // A run that crashed may have left a record that isn't durable yet. Until it is, no change can be
  // acknowledged as a repeat of it.
  if not log.is_ok() {
    fail Failure.unavailable("there's no room on the disk to recover it")
  }

  // The same goes for a record that isn't counted yet, or whose count isn't durable.
  {
    if contents.is_all_counted {
      io.sync(folder)
    } else {
      count.save(folder, records, log_file(folder, 0))
    }
  } catch e {
    fail Failure.unavailable("{e}")
  }

  (log, contents)
}

// The day on which the batch's changes are recorded.
pub fn Batch.today(self) -> Date { @record.recorded_on }

pub fn Batch.stage(edit self, change: Change) -> Outcome fails Refusal {
  // A batch accepts what the register does, and knows a repeat as it does.
  spec earlier = (old @draft).mandates.get(change.mandate)
  claim succeeds == effects.is_acceptable(earlier, (old @draft).held, change, @record.recorded_on)
  claim if succeeds { (result is :repeat) == effects.remembers(earlier, change) }

  claim if succeeds {
    @draft.mandates.get(change.mandate) is some(after)
      and effects.shows(after, change)
      and effects.remembers(after, change)
  }

  // A mandate lapses only from being active, and never before its lapse date.
  claim if earlier is some(before) and before.status is :lapsed {
    @draft.mandates.get(change.mandate)?.status == :lapsed
  } else if @draft.mandates.get(change.mandate)?.status == :lapsed {
    earlier is some(found) and found.is_due_to_lapse(change.on)
  }

  claim every past: Change {
    if effects.remembers((old @draft).mandates.get(past.mandate), past) {
      effects.remembers(@draft.mandates.get(past.mandate), past)
    }
  }

  claim every row: Change {
    if register.is_accounted_for(old @draft, row) { register.is_accounted_for(@draft, row) }
  }

  claim if change.action is :mark_lapsed { identical(@draft.held, (old @draft).held) }
  claim if fails { identical(@draft, old @draft) }

  claim every other: Id {
    other == change.mandate
      or identical(@draft.mandates.get(other), (old @draft).mandates.get(other))
  }

  claim @record.steps()
    == if succeeds and result is not :repeat {
      (old @record).steps() + [Entry.change(change)]
    } else {
      (old @record).steps()
    }

  outcome = @draft.apply(change, @record.recorded_on)
  if outcome is not :repeat { @record.add(:change(change)) }
  outcome
}

// Keeps a refused row waiting, and returns its number. Returns none if it's already recorded.
pub fn Batch.hold(edit self, change: CollectionChange, reason: Refusal) -> Int? {
  claim identical(@draft.mandates, (old @draft).mandates)
  claim every row: Change {
    if row == change or register.is_accounted_for(old @draft, row) {
      register.is_accounted_for(@draft, row)
    }
  }

  if @draft.has_recorded(change) { return none }
  if @draft.hold(change, reason, @record.recorded_on) { @record.add(:hold(change, reason)) }

  @draft.held.number_of(change)
}

pub fn Batch.dismiss(edit self, number: Int, note: Detail) -> Outcome fails DismissalRefusal {
  outcome = @draft.dismiss(number, note, @record.recorded_on)
  if outcome is not :repeat { @record.add(:dismiss(number, note)) }
  outcome
}

// Makes the staged changes durable, and returns the register that they leave.
pub fn Batch.commit(take self) -> Register fails Failure {
  claim if succeeds and not (old self).record.is_empty() {
    wal.BlockingLog.append(record: bytes.encode((old self).record)) returned _
  }

  // The record is counted before it's acknowledged, and never before it's durable.
  claim if succeeds and not (old self).record.is_empty() {
    count.save(records: (old self).locked.records + 1) returned _
  }

  claim before count.save(_, _, _) { wal.BlockingLog.append returned _ }

  claim if succeeds { identical(result, (old self).draft) }

  Batch { draft, record, locked, start: _ } = take self
  var journal = take locked
  if not record.is_empty() {
    journal.log.append(bytes.encode(record)) catch e {
      if e.had_no_effect() { fail unavailable(e) }
      fail Failure.outcome_unknown(e.operator_message())
    }

    count.save(journal.folder, journal.records + 1, log_file(journal.folder, 0)) catch e {
      fail Failure.outcome_unknown("{e}")
    }
  }

  draft
}

pub fn Batch.abandon(take self) {
  Batch { draft: _, record: _, locked, start: _ } = take self
  _ = take locked
}

// Replaying the bytes that `commit` appends, on the register that the batch began with, succeeds
// and gives its draft. Only tests call this, and its claim joins those of Batch and `replay`.
fn replays_to_draft(batch: Batch, edit replayed: Register) -> Bool {
  claim if identical(old replayed, batch.start) { result and identical(replayed, batch.draft) }

  replay(edit replayed, bytes.encode(batch.record), (_, _, _) => {})
}

fn lock_new(folder: Path) -> io.Lock fails Failure {
  {
    io.make_folders(folder)
    turns.lock(folder, log_file(folder, 0), shared: false)
  } catch e {
    fail Failure.unavailable("{e}")
  }
}

fn lock_existing(folder: Path, shared: Bool) -> io.Lock fails Failure {
  {
    has_journal = io.exists(log_file(folder, 0))
      or io.exists(log_file(folder, 1))
      or io.exists("{folder}/{count.file_name}")
    if not has_journal { fail Failure.no_register }
    turns.lock(folder, log_file(folder, 0), shared)
  } catch io.Error(e) {
    fail Failure.unavailable("{e}")
  }
}

fn unavailable(cause: error.Error) -> Failure { :unavailable(cause.operator_message()) }
