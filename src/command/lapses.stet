// The command `lapse`, which marks the mandates whose lapse date has come.
import journal
import rules/changes { Change, Id }
import rules/dormancy { EventDate }
import rules/held
import rules/register { Register }
import ./reports
import ./session { Session }

pub fn mark_all(session: Session) -> Text {
  claim if succeeds { journal.Batch.commit returned _ }
  claim before journal.Batch.commit(batch) {
    every id, found in batch.draft.mandates {
      if found.status is :active {
        session.today < found.lapse_date()
          or held.awaits_settlement(batch.draft.held, id, found.lapse_date())
      }
    }
  }

  claim before journal.Batch.stage(_, change) { change.action is :mark_lapsed }

  var batch = journal.Batch.begin(session.folder, session.today)
  due = stage_lapses(edit batch, session.today)
  reports.lapsed(batch.commit(), due, session.today)
}

// Returns the mandates whose lapse date has come, and marks those that await no settlement.
fn stage_lapses(edit batch: journal.Batch, today: EventDate) -> List<Id> {
  proved require batch.today() == today
  claim journal.Batch.stage never failed
  claim result == (old batch).draft.due_by(today)
  claim identical(batch.draft.held, (old batch).draft.held)
  claim every id: Id {
    if result.has(id) and not awaits_settlement((old batch).draft, id) {
      batch.draft.mandates.get(id) is some(found) and found.status is :lapsed
    } else {
      identical(batch.draft.mandates.get(id), (old batch).draft.mandates.get(id))
    }
  }

  dormant = batch.draft.due_by(today)
  for at, id in dormant {
    invariant identical(batch.draft.held, (old batch).draft.held)
    invariant every other: Id {
      if dormant[..at].has(other) and not awaits_settlement((old batch).draft, other) {
        batch.draft.mandates.get(other) is some(found) and found.status is :lapsed
      } else {
        identical(batch.draft.mandates.get(other), (old batch).draft.mandates.get(other))
      }
    }

    if batch.draft.awaited_settlement(id, today) is not none { continue }
    _ = batch.stage(Change { mandate: id, on: today, action: :mark_lapsed }) catch _ {
      panic("a mandate that's due can be marked")
    }
  }

  dormant
}

spec fn awaits_settlement(draft: Register, id: Id) -> Bool {
  draft.mandates.get(id) is some(found)
    and held.awaits_settlement(draft.held, id, found.lapse_date())
}
