// The `mandates` command, which keeps a register of direct-debit mandates.
import command

fn main() -> u8 { command.run() }
