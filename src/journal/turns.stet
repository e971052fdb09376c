// Makes runs take turns at the register.
//
// The folder's lock keeps them apart: reports share it, and a change has it alone. By itself, it
// would keep a change out for as long as reports overlap. So each run first takes a gate, in the
// same way, and keeps that only until it has the folder. A change that's waiting for the folder has
// the gate, and later reports wait behind it.
import io
import system { Disk }
import tasks

// The gate is a lock on this byte of a log file, so it needs no file of its own and no write. It's
// far from the byte that the log locks. An flock would clash with that one on a Mac or on NFS.
const gate_byte = 1 << 61

const retry_interval = 5ms

// Waits for the folder's lock. There's no gate while `log_file` is missing, as before `init`.
pub fn lock(folder: Path, log_file: Path, shared: Bool) -> io.Lock fails io.Error {
  _gate = some(take_gate(log_file, shared)) catch io.Error { reason: :missing, .. } { none }
  io.lock("{folder}/", shared: shared)
}

// Returns a file that has the gate until it's closed.
fn take_gate(log_file: Path, shared: Bool) -> io.File fails io.Error {
  file = if shared { io.open(log_file) } else { io.open_to_write(log_file, create: false) }
  loop {
    match Disk.lock(file.handle, gate_byte, 1, if shared { :shared } else { :exclusive }) {
      :done => return file
      :failed(:busy) => if tasks.sleep(retry_interval) is not :woke { fail file.error(:canceled) }
      :failed(reason) => fail file.error(reason)
    }
  }
}
