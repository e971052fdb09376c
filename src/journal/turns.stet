// Makes runs take turns at the register.
//
// The folder's lock keeps them apart: reports share it, and a change has it alone. By itself, it
// would keep a change out for as long as reports overlap. So each run first takes a gate, in the
// same way, and keeps that only until it has the folder. A change that's waiting for the folder has
// the gate, and later reports wait behind it.
import io
import system { Disk }
import tasks
import ./failure { Failure }
import ./log_files { has_journal, log_file }

// The gate is a lock on this byte of a log file, so it needs no file of its own and no write. It's
// far from the byte that the log locks. An flock would clash with that one on a Mac or on NFS.
const gate_byte = 1 << 61

const retry_interval = 5ms

// Takes the turn of `init`, whose folder may not exist yet.
internal fn lock_new(folder: Path) -> io.Lock fails Failure {
  {
    io.make_folders(folder)
    lock(folder, log_file(folder, 0), shared: false)
  } catch e {
    fail Failure.unavailable("{e}")
  }
}

internal fn lock_existing(folder: Path, shared: Bool) -> io.Lock fails Failure {
  {
    if not has_journal(folder) { fail Failure.no_register }
    lock(folder, log_file(folder, 0), shared)
  } catch io.Error(e) {
    fail Failure.unavailable("{e}")
  }
}

// Waits for the folder's lock. There's no gate while `gate_file` is missing, as before `init`.
fn lock(folder: Path, gate_file: Path, shared: Bool) -> io.Lock fails io.Error {
  _gate = some(take_gate(gate_file, shared)) catch io.Error { reason: :missing, .. } { none }
  io.lock("{folder}/", shared: shared)
}

// Returns a file that has the gate until it's closed.
fn take_gate(gate_file: Path, shared: Bool) -> io.File fails io.Error {
  file = if shared { io.open(gate_file) } else { io.open_to_write(gate_file, create: false) }
  loop {
    match Disk.lock(file.handle, gate_byte, 1, if shared { :shared } else { :exclusive }) {
      :done => return file
      :failed(:busy) => if tasks.sleep(retry_interval) is not :woke { fail file.error(:canceled) }
      :failed(reason) => fail file.error(reason)
    }
  }
}
