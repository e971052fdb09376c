// The `mandates` command, which keeps a register of direct-debit mandates.
import command
import journal
import server/wal

// Only a commit adds to the journal, and no checkpoint ever drops the history from it.
claim never uses wal.BlockingLog.append except [journal.Batch.commit]
claim never uses wal.BlockingLog.checkpoint_if_due

// The log is opened only where its records are put through the rules.
claim never uses wal.open_blocking except [journal.open_log]
claim never uses wal.read except [journal.read_log]

fn main() -> u8 { command.run() }
