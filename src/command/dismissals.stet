// The command `dismiss`, which closes held rows without recording them.
import journal
import rules/changes { Detail, Outcome }
import rules/held { DismissalRefusal }
import ./failure { Failure }
import ./options { RowName }
import ./reports
import ./session { Session }

pub fn dismiss(session: Session, names: [RowName], note: Detail) -> Text {
  claim if succeeds { journal.Batch.commit returned _ }
  claim before journal.Batch.commit(_) { stage_dismissal never failed }

  var batch = journal.Batch.begin(session.folder, session.today), text = ""
  for name in names {
    outcome = stage_dismissal(edit batch, name, note) catch refusal {
      batch.abandon()
      fail Failure.refused("{name}: {refusal.message}")
    }

    text.add("{reports.verdict(outcome)}: {name} is dismissed\n")
  }

  _ = batch.commit()
  text
}

fn stage_dismissal(edit batch: journal.Batch, name: RowName, note: Detail) -> Outcome
    fails DismissalRefusal {
  number = options.row_number(name) else fail DismissalRefusal.unknown_row
  batch.dismiss(number, note)
}
