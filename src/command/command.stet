// Runs one command. Each returns its output, which is printed only after its changes are durable.
pub module

import cli
import io
import journal
import system
import time { Date }
import zone
import rules/changes { Change, Details }
import rules/dormancy { EventDate }
import ./failure { Failure }
import ./options { Command, Options }
import ./reports

pub fn run() -> u8 {
  given = cli.read<Options>("mandates") catch e { return cli.report(e) }
  folder = given.folder?.path() else "data"
  print(perform(given.command, folder, local_date())) catch e {
    return match e {
      Failure(problem) => problem.report()
      journal.Failure(problem) => failure.report_journal_failure(problem)
    }
  }

  0
}

fn print(output: Str) {
  io.write_stdout(output) catch e { fail Failure.output_lost("{e}") }
}

fn local_date() -> EventDate {
  here = zone.local(system.time_zone()) catch e { fail Failure.bad_input("{e}") }
  EventDate.of(here.to_local(Clock.now()).date) else fail Failure.bad_input("the clock is wrong")
}

fn perform(command: Command, folder: Path, today: EventDate) -> Text {
  match command {
    :init => {
      journal.create(folder)
      "the register is ready\n"
    }
    :register(mandate, signing) => {
      details = Details {
        debtor: signing.debtor,
        account: signing.account,
        creditor_reference: signing.creditor_ref,
      }

      record(Change { mandate, on: signing.signed, action: :register(details) }, folder, today)
    }
  }
}

fn record(change: Change, folder: Path, today: Date) -> Text {
  var batch = journal.begin(folder, today)
  outcome = batch.stage(change) catch refusal {
    batch.abandon()
    fail Failure.refused("{change.mandate}: {refusal.message}")
  }

  register = batch.commit()
  mandate = register.mandates.get(change.mandate) else panic("an accepted change has a mandate")
  verdict = match outcome {
    :applied => "recorded"
    :repeat => "already recorded"
  }

  "{verdict}: {change.mandate} is {reports.standing(mandate)}\n"
}
