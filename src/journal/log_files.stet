// Reads and opens the write-ahead log, and refuses one that's damaged or has lost records.
//
// The records are counted in a second file, after they're durable and before they're acknowledged.
// So a crash can leave the log ahead of its count, but only damage can leave it behind.
import bytes
import io
import time { Date }
import rules/changes { Change }
import rules/register { Register }
import server/wal
import ./count
import ./failure { Failure, unavailable }
import ./record { Record }
import ./replay { replay }

internal const log_name = "journal"

// What the log's records lead to, how many there are, and whether the count has all of them.
internal data Contents { register: Register, records: Size, is_all_counted: Bool }

internal fn log_file(folder: Path, number: Int) -> Path { "{folder}/{log_name}.{number}" }

// Returns whether the folder has any of the journal's files.
internal fn has_journal(folder: Path) -> Bool fails io.Error {
  io.exists(log_file(folder, 0))
    or io.exists(log_file(folder, 1))
    or io.exists("{folder}/{count.file_name}")
}

// Replays the log and checks that it's whole, without changing any file.
internal fn read_log(folder: Path, observe: fn(Change, Date, Register)) -> Contents fails Failure {
  claim if succeeds {
    any count.read(_) returned counted {
      counted is :missing or (counted is :records(expected) and expected <= result.records)
    }
  }

  counted = count.read(folder) catch e { fail Failure.unavailable("{e}") }
  var replayed = Register.new(), records: Size = 0, has_lost_count = false
  wal.read(folder, log_name, saved => {
    records += 1
    if counted is :missing and needs_count(saved) { has_lost_count = true }
    replay(edit replayed, saved, observe)
  }) catch e {
    match e.cause {
      :damaged => fail Failure.damaged(e.operator_message())
      :missing => if not is_blank(folder) { fail Failure.damaged("one of its files is missing") }
      else => fail unavailable(e)
    }
  }

  // A copy that stopped partway may lack the count as well as the end of the log.
  if has_lost_count { fail Failure.damaged("{count.file_name} is missing") }

  check_whole(records, counted)
  Contents { register: replayed, records, is_all_counted: counted == :records(records) }
}

fn check_whole(records: Size, counted: count.Saved) fails Failure {
  match counted {
    :records(expected) if records < expected =>
      fail Failure.damaged("it has only {records} of its {expected} records")
    :damaged => fail Failure.damaged("{count.file_name} can't be read")
    :records(_) | :missing => {}
  }
}

fn needs_count(saved: [u8]) -> Bool {
  bytes.try_decode<Record>(saved) is some(record) and record.needs_count
}

// Returns whether nothing has been written to the log, as when `create` was cut short.
fn is_blank(folder: Path) -> Bool fails Failure {
  for number in 0..2 {
    found = io.stat(log_file(folder, number)) catch e { fail Failure.unavailable("{e}") }
    if found is some(file) and file.size > 0 { return false }
  }

  true
}

// A run that was killed may have left a record that isn't durable. Whoever is shown it will take it
// as recorded. Unlike opening the log, this needs no room on the disk and no permission to write.
internal fn sync_log(folder: Path) fails Failure {
  for number in 0..2 {
    io.sync(log_file(folder, number)) catch e { fail Failure.unavailable("{e}") }
  }
}

// Opens the log to write to it, making it if there's none.
internal fn open_log(folder: Path) -> (wal.BlockingLog, Contents) fails Failure {
  // Opening the log would cut off a partial record, so damage has to be found first.
  claim before wal.open_blocking(_, _, _) { read_log returned _ }

  // The count is never ahead of the records that have been recovered.
  claim before count.save(_, saved, _) {
    last wal.BlockingLog.is_ok returned true
      and any read_log(_, _) returned found { saved == found.records }
  }

  contents = read_log(folder, (_, _, _) => {})
  var records: Size = 0
  log = wal.open_blocking(folder, log_name, _ => {
    records += 1
    true
  }) catch e {
    fail unavailable(e)
  }

  if records != contents.records {
    fail Failure.unavailable("it changed while it was being read")
  }

  // A run that crashed may have left a record that isn't durable yet. Until it is, no change can be
  // acknowledged as a repeat of it.
  if not log.is_ok() {
    fail Failure.unavailable("there's no room on the disk to recover it")
  }

  // The same goes for a record that isn't counted yet, or whose count isn't durable.
  {
    if contents.is_all_counted {
      io.sync(folder)
    } else {
      count.save(folder, records, log_file(folder, 0))
    }
  } catch e {
    fail Failure.unavailable("{e}")
  }

  (log, contents)
}
