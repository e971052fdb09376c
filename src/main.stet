// The `mandates` command, which keeps a register of direct-debit mandates.
import command
import journal
import server/wal

// Only a commit adds to the journal, and no checkpoint ever drops the history from it.
claim never uses wal.BlockingLog.append except [journal.Batch.commit]
claim never uses wal.BlockingLog.checkpoint_if_due

fn main() -> u8 { command.run() }
