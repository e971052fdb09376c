// Runs one command. Each returns its output, which is printed only after its changes are durable.
pub module

import cli
import io
import journal
import ./batch_file
import ./collections
import ./dismissals
import ./failure { Failure }
import ./imports
import ./lapses
import ./one_change { record }
import ./options { Command, Options }
import ./queries
import ./session { Session }

pub fn run() -> u8 {
  given = cli.read<Options>("mandates") catch e { return cli.report(e) }
  folder = given.folder?.path() else "data"
  print(perform(Session(folder), given.command)) catch e {
    return match e {
      Failure(problem) => problem.report()
      journal.Failure(problem) => failure.report_journal_failure(problem)
    }
  }

  0
}

fn print(output: Str) {
  io.write_stdout(output) catch e { fail Failure.output_lost("{e}") }
}

fn perform(session: Session, command: Command) -> Text {
  match command {
    :init => {
      journal.create(session.folder)
      "the register is ready\n"
    }
    :register(mandate, signing) =>
      record(session, mandate, :register(signing.details()), signing.signed)
    :amend(mandate, amending) => record(session, mandate, :amend(amending.amendment()), amending.on)
    :cancel(mandate, dated) => record(session, mandate, :cancel, dated.on)
    :submit(mandate, id, amount, dated) => record(session, mandate, :submit(id, amount), dated.on)
    :settle(mandate, id, dated) => record(session, mandate, :settle(id), dated.on)
    :mark_returned(mandate, id, dated) => record(session, mandate, :mark_returned(id), dated.on)
    :import_mandates(file) => imports.record_all(session, batch_file.mandates(file.path()))
    :batch(file, batching) => {
      lines = batch_file.collections(file.path())
      if batching.hold {
        collections.record_or_hold(session, lines.map(line => line.change))
      } else {
        collections.record_all(session, lines)
      }
    }
    :retry => collections.retry(session)
    :dismiss(names, dismissing) => dismissals.dismiss(session, names, dismissing.reason)
    :lapse => lapses.mark_all(session)
    :held(listing) => queries.held_rows(session, listing.all)
    :due(horizon) => queries.due(session, horizon.days)
    :history(mandate) => queries.history(session, mandate)
  }
}
