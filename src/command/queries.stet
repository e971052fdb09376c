// The commands that only read the register.
import journal
import rules/changes { Id, Refusal }
import ./failure { Failure }
import ./reports
import ./session { Session }

pub fn due(session: Session, days: Int) -> Text {
  last_day =
    session.today.plus_days(days) else fail Failure.bad_input("--days goes past the year 9999")
  register = journal.read(session.folder)
  reports.due(register, register.due_by(last_day), session.today)
}

pub fn history(session: Session, id: Id) -> Text {
  events = journal.history(session.folder, id)
  if events.is_empty() {
    fail Failure.refused("{id}: {Refusal.unknown_mandate.message}")
  }

  reports.history(events)
}

pub fn held_rows(session: Session, is_audit: Bool) -> Text {
  reports.held_rows(journal.read(session.folder).held, is_audit)
}
