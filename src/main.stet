// The `mandates` command, which keeps a register of direct-debit mandates.
import command
import io
import journal
import journal/log_files
import journal/turns
import server/wal

// Only a commit adds to the journal, and no checkpoint ever drops the history from it.
claim never uses wal.BlockingLog.append except [journal.Batch.commit]
claim never uses wal.BlockingLog.checkpoint_if_due

// The log is opened only where its records are put through the rules.
claim never uses wal.open_blocking except [log_files.open_log]
claim never uses wal.read except [log_files.read_log]

// Every run takes its turn, so that no report goes ahead of a change that's waiting.
claim never uses io.lock except [turns.lock]

fn main() -> u8 { command.run() }
