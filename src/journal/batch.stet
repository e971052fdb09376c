// The changes that one command makes, which go into the log as one record or not at all.
import bytes
import io
import time { Date }
import rules/changes { Change, Detail, Id, Outcome, Refusal }
import rules/effects
import rules/held { CollectionChange, DismissalRefusal }
import rules/old_journals
import rules/register { Entry, Register }
import server/wal
import ./count
import ./failure { Failure, unavailable }
import ./log_files { Contents, log_file, open_log }
import ./record { Record }
import ./replay { after_record, replay }
import ./turns

// Fields are dropped in order. The log has to close first, or the next run could get the lock and
// find the log still in use.
type LockedLog { log: wal.BlockingLog, lock: io.Lock, folder: Path, records: Size }

// Changes that have passed the rules and aren't recorded yet. Other runs wait until it's finished.
pub unique type Batch {
  // The register as it will be if the batch is committed.
  pub readonly draft: Register,
  record: Record,
  locked: LockedLog,
  // The register as the journal had it when the batch began.
  start: ProofOnly<Register>,
} must finish
  // The draft has nothing that the record wouldn't bring back.
  claim identical(after_record(@start, @record), some(@draft))
  claim @record.rules == old_journals.current_rules
  claim every method {
    identical(@start, old @start) and @record.recorded_on == old @record.recorded_on
  }

pub fn Batch.begin(folder: Path, today: Date) -> Batch fails Failure {
  claim if succeeds {
    result.record.is_empty() and result.record.recorded_on == today
  }

  lock = turns.lock_existing(folder, shared: false)
  (log, Contents { register: draft, records, .. }) = open_log(folder)
  Batch {
    start: proof_only(draft),
    draft,
    record: Record.new(today),
    locked: LockedLog { log, lock, folder, records },
  }
}

// The day on which the batch's changes are recorded.
pub fn Batch.today(self) -> Date { @record.recorded_on }

pub fn Batch.stage(edit self, change: Change) -> Outcome fails Refusal {
  // A batch accepts what the register does, and knows a repeat as it does.
  spec earlier = (old @draft).mandates.get(change.mandate)
  claim succeeds == effects.is_acceptable(earlier, (old @draft).held, change, @record.recorded_on)
  claim if succeeds { (result is :repeat) == effects.remembers(earlier, change) }

  claim if succeeds {
    @draft.mandates.get(change.mandate) is some(after)
      and effects.shows(after, change)
      and effects.remembers(after, change)
  }

  // A mandate lapses only from being active, and never before its lapse date.
  claim if earlier is some(before) and before.status is :lapsed {
    @draft.mandates.get(change.mandate)?.status == :lapsed
  } else if @draft.mandates.get(change.mandate)?.status == :lapsed {
    earlier is some(found) and found.is_due_to_lapse(change.on)
  }

  claim every past: Change {
    if effects.remembers((old @draft).mandates.get(past.mandate), past) {
      effects.remembers(@draft.mandates.get(past.mandate), past)
    }
  }

  claim every row: Change {
    if register.is_accounted_for(old @draft, row) { register.is_accounted_for(@draft, row) }
  }

  claim register.records_only(old @draft, @draft, change)
  claim if change.action is :mark_lapsed { identical(@draft.held, (old @draft).held) }
  claim if fails { identical(@draft, old @draft) }

  claim every other: Id {
    other == change.mandate
      or identical(@draft.mandates.get(other), (old @draft).mandates.get(other))
  }

  claim @record.steps()
    == if succeeds and result is not :repeat {
      (old @record).steps() + [Entry.change(change)]
    } else {
      (old @record).steps()
    }

  outcome = @draft.apply(change, @record.recorded_on)
  if outcome is not :repeat { @record.add(:change(change)) }
  outcome
}

// Keeps a refused row waiting, and returns its number. Returns none if it's already recorded.
pub fn Batch.hold(edit self, change: CollectionChange, reason: Refusal) -> Int? {
  claim identical(@draft.mandates, (old @draft).mandates)
  claim every row: Change {
    if row == change or register.is_accounted_for(old @draft, row) {
      register.is_accounted_for(@draft, row)
    }
  }

  if @draft.has_recorded(change) { return none }
  if @draft.hold(change, reason, @record.recorded_on) { @record.add(:hold(change, reason)) }

  @draft.held.number_of(change)
}

pub fn Batch.dismiss(edit self, number: Int, note: Detail) -> Outcome fails DismissalRefusal {
  outcome = @draft.dismiss(number, note, @record.recorded_on)
  if outcome is not :repeat { @record.add(:dismiss(number, note)) }
  outcome
}

// Makes the staged changes durable, and returns the register that they leave.
pub fn Batch.commit(take self) -> Register fails Failure {
  claim if succeeds and not (old self).record.is_empty() {
    wal.BlockingLog.append(record: bytes.encode((old self).record)) returned _
  }

  // The record is counted before it's acknowledged, and never before it's durable.
  claim if succeeds and not (old self).record.is_empty() {
    count.save(records: (old self).locked.records + 1) returned _
  }

  claim before count.save(_, _, _) { wal.BlockingLog.append returned _ }

  claim if succeeds { identical(result, (old self).draft) }

  Batch { draft, record, locked, start: _ } = take self
  var journal = take locked
  if not record.is_empty() {
    journal.log.append(bytes.encode(record)) catch e {
      if e.had_no_effect() { fail unavailable(e) }
      fail Failure.outcome_unknown(e.operator_message())
    }

    count.save(journal.folder, journal.records + 1, log_file(journal.folder, 0)) catch e {
      fail Failure.outcome_unknown("{e}")
    }
  }

  draft
}

pub fn Batch.abandon(take self) {
  Batch { draft: _, record: _, locked, start: _ } = take self
  _ = take locked
}

// Replaying the bytes that `commit` appends, on the register that the batch began with, succeeds
// and gives its draft. Only tests call this, and its claim joins those of Batch and `replay`.
fn replays_to_draft(batch: Batch, edit replayed: Register) -> Bool {
  claim if identical(old replayed, batch.start) { result and identical(replayed, batch.draft) }

  replay(edit replayed, bytes.encode(batch.record), (_, _, _) => {})
}
