// Keeps the register on disk, as the list of every change that was ever made to it and every row
// that was ever held.
//
// A batch of changes is one record in a write-ahead log, so a crash keeps all of it or none. There
// are no checkpoints, because the log is also the history that an auditor reads.
pub module

import time { Date }
import rules/changes { Change, Id }
import rules/mandate { Summary }
import rules/register { Register }
import ./batch
import ./failure
import ./log_files
import ./turns

// A command that changes the register does so through one of these.
pub type Batch = batch.Batch

pub type Failure = failure.Failure

pub data Event { change: Change, recorded_on: Date, afterwards: Summary }

// Makes an empty journal, unless there's one already. Nothing else makes one, so that a job with a
// mistyped path can't succeed on an empty register.
pub fn create(folder: Path) fails Failure {
  _lock = turns.lock_new(folder)
  _ = log_files.open_log(folder)
}

// Returns the register, as the journal's changes leave it.
pub fn read(folder: Path) -> Register fails Failure {
  read_each(folder, (_, _, _) => {})
}

// Returns the changes to one mandate, in the order in which they were recorded.
pub fn history(folder: Path, id: Id) -> List<Event> fails Failure {
  var events = List<Event>()
  _ = read_each(folder, (change, recorded_on, replayed) => {
    if change.mandate != id { return }
    changed = replayed.mandates.get(id) else panic("an accepted change has a mandate")
    events.push(Event { change, recorded_on, afterwards: changed.summary() })
  })

  events
}

fn read_each(folder: Path, observe: fn(Change, Date, Register)) -> Register fails Failure {
  _lock = turns.lock_existing(folder, shared: true)
  log_files.sync_log(folder)
  log_files.read_log(folder, observe).register
}
