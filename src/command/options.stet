import cli
import rules/changes { Detail, Id }
import rules/dormancy { EventDate }

// Keeps a register of direct-debit mandates.
pub data Options {
  folder: cli.File?,  // the register's folder (default: data)
  command: Command,
}

pub type Command =
  | init                            // make an empty register, if there's none
  | register(mandate: Id, Signing)  // register a signed mandate

pub data Signing {
  debtor: Detail,        // the customer's name
  account: Detail,       // the account to draw from
  creditor_ref: Detail,  // the creditor's reference
  signed: EventDate,     // the day on which it was signed
}

pub Options is cli.Cli { folder as "--data DIR", command as "COMMAND" }
