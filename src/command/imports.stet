// The command `import`, which registers a file's mandates and gives them their last collections.
import journal
import rules/changes { Change, Id, Outcome, Refusal }
import rules/dormancy { EventDate }
import rules/register { Register }
import ./batch_file { MandateLine }
import ./failure { Failure, RefusedRow }
import ./reports
import ./session { Session }

// Goes on past a refusal, so that one run reports every row that needs mending.
pub fn record_all(session: Session, lines: [MandateLine]) -> Text {
  // A file is one batch, which is committed only if it has every row.
  claim if succeeds { journal.Batch.commit returned _ }
  claim before journal.Batch.commit(batch) { has_all(batch.draft, lines) }

  // `has_all` knows a registration only by its date, so it would let a clash of details through.
  claim before journal.Batch.commit(_) { journal.Batch.stage never failed }

  // An import has no lapses to list.
  claim before journal.Batch.commit(batch) {
    any journal.Batch.begin(_, _) returned begun { has_same_lapses(begun.draft, batch.draft) }
  }

  var batch = journal.Batch.begin(session.folder, session.today)
  var repeats = 0, refused = List<RefusedRow>()
  for at, line in lines {
    invariant if refused.is_empty() { has_all(batch.draft, lines[..at]) }
    invariant if refused.is_empty() { journal.Batch.stage never failed }

    outcome = stage_line(edit batch, line) catch reason {
      refused.push(RefusedRow { line: line.number, mandate: line.mandate, reason })
      continue
    }

    if outcome is not :applied { repeats += 1 }
  }

  if not refused.is_empty() {
    batch.abandon()
    fail Failure.rows_refused(refused)
  }

  _ = batch.commit()
  reports.counts(lines.size - repeats, repeats)
}

// A row that gives its mandate a last collection is two changes, and is new if either of them is.
fn stage_line(edit batch: journal.Batch, line: MandateLine) -> Outcome fails Refusal {
  spec before = (old batch).draft
  claim if succeeds {
    has_line(batch.draft, line) and journal.Batch.stage never failed
  }

  claim if succeeds { (result is :applied) == not has_line(before, line) }
  claim every other: MandateLine {
    if has_line(before, other) { has_line(batch.draft, other) }
  }

  claim has_same_lapses(before, batch.draft)

  // A row with no date gives none, and leaves alone one that was given before.
  claim every id: Id {
    if line.last_collected is none or id != line.mandate {
      batch.draft.mandates.get(id)?.last_collected_on == before.mandates.get(id)?.last_collected_on
    }
  }

  mandate = line.mandate
  outcome = batch.stage(Change { mandate, on: line.signed, action: :register(line.details) })
  date = line.last_collected else return outcome

  // Today is an EventDate, so a date that's too late to be one hasn't come.
  on = EventDate.of(date) else fail Refusal.in_future
  dated = batch.stage(Change { mandate, on, action: :import_last_collected })
  if dated is :applied { dated } else { outcome }
}

spec fn has_all(draft: Register, lines: [MandateLine]) -> Bool {
  every line in lines { has_line(draft, line) }
}

spec fn has_line(draft: Register, line: MandateLine) -> Bool {
  draft.mandates.get(line.mandate) is some(found)
    and found.signed_on == line.signed
    and if line.last_collected is some(date) { found.last_collected_on is some(on) and on == date }
}

spec fn has_same_lapses(before: Register, after: Register) -> Bool {
  every id: Id {
    register.is_lapsed(after, id) == register.is_lapsed(before, id)
  }
}
