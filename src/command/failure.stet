// The ways in which a run can fail, and their exit codes.
import io
import journal
import system
import rules/changes { Id, Refusal }

pub type Failure =
  | refused(Text)
  | rows_refused(List<RefusedRow>)
  | bad_input(Text)
  | output_lost(Text)

pub data RefusedRow { line: Int, mandate: Id, reason: Refusal }

pub fn Failure.report(self) -> u8 {
  match self {
    :refused(message) => report(1, message)
    :rows_refused(rows) => {
      for row in rows {
        _ = report(1, "line {row.line}: {row.mandate}: {row.reason.message}")
      }

      report(1, "nothing in the file was recorded")
    }
    :bad_input(message) => report(2, message)
    :output_lost(reason) => report(4, "the work was done, but its output was lost: {reason}")
  }
}

pub fn report_journal_failure(failure: journal.Failure) -> u8 {
  match failure {
    :no_register => report(2, "there's no register in that folder, so check --data or run init")
    :damaged(reason) =>
      report(3, "the journal is incomplete or damaged, so nothing was done: {reason}")
    :unavailable(reason) => report(3, "the journal can't be used, so nothing was done: {reason}")
    :outcome_unknown(reason) => report(3, "this may not be recorded, so run it again: {reason}")
  }
}

fn report(exit_code: u8, message: Str) -> u8 {
  io.report(exit_code, "mandates: {system.unquoted_line(message)}")
}
