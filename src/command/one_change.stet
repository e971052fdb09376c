// The commands with which staff record one change to one mandate.
import journal
import rules/changes { Action, Change, Id }
import rules/dormancy { EventDate }
import rules/effects
import ./failure { Failure }
import ./reports
import ./session { Session }

pub fn record(session: Session, id: Id, action: Action, on: EventDate?) -> Text {
  claim if succeeds { journal.Batch.commit returned _ }
  claim before journal.Batch.commit(batch) {
    batch.draft.mandates.get(id) is some(found)
      and effects.shows(found, Change { mandate: id, on: on else session.today, action })
  }

  change = Change { mandate: id, on: on else session.today, action }
  var batch = journal.Batch.begin(session.folder, session.today)
  outcome = batch.stage(change) catch refusal {
    batch.abandon()
    fail Failure.refused("{id}: {refusal.message}")
  }

  register = batch.commit()
  mandate = register.mandates.get(id) else panic("an accepted change has a mandate")
  "{reports.verdict(outcome)}: {id} is {reports.standing(mandate.summary())}\n"
}
