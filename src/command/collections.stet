// The commands `batch`, `batch --hold` and `retry`, which record many collections at once.
import journal
import rules/changes { Change }
import rules/effects
import rules/held { CollectionChange }
import rules/hold_reasons
import rules/register { Register }
import rules/reused_ids { HeldSubmissions, spares_old_collections }
import ./batch_file { CollectionLine }
import ./collection_run { Run }
import ./failure { Failure, RefusedRow }
import ./reports { Fate }
import ./session { Session }

// Goes on past a refusal, so that one run reports every row that needs mending.
pub fn record_all(session: Session, lines: [CollectionLine]) -> Text {
  // A file is one batch, which is committed only if it has every row.
  claim if succeeds { journal.Batch.commit returned _ }
  claim before journal.Batch.commit(batch) { has_all(batch.draft, lines) }
  claim before journal.Batch.commit(_) { journal.Batch.stage never failed }
  claim before reports.file_recorded(ended, _, _) { collection_run.were_ended(ended) }

  var run = Run.begin(session), repeats = 0, refused = List<RefusedRow>()
  for at, line in lines {
    invariant if refused.is_empty() { has_all(run.batch.draft, lines[..at]) }
    invariant if refused.is_empty() { journal.Batch.stage never failed }

    outcome = run.stage(line.change) catch reason {
      refused.push(RefusedRow { line: line.number, mandate: line.change.mandate, reason })
      continue
    }

    if outcome is not :applied { repeats += 1 }
  }

  if not refused.is_empty() {
    run.abandon()
    fail Failure.rows_refused(refused)
  }

  (_, ended) = run.commit()
  reports.file_recorded(ended, lines.size - repeats, repeats)
}

pub fn record_or_hold(session: Session, rows: [Change]) -> Text {
  claim if succeeds { journal.Batch.commit returned _ }
  claim before journal.Batch.commit(batch) { accounts_for(batch.draft, rows) }
  claim before reports.file_taken(ended, _) { collection_run.were_ended(ended) }

  var run = Run.begin(session)
  fates = stage_or_hold_all(edit run, rows)
  (_, ended) = run.commit()
  reports.file_taken(ended, fates)
}

pub fn retry(session: Session) -> Text {
  claim if succeeds { journal.Batch.commit returned _ }
  claim before reports.retried(ended, _, _, _) { collection_run.were_ended(ended) }

  var run = Run.begin(session)
  rows = run.batch.draft.held.to_retry()
  fates = stage_or_hold_all(edit run, rows)
  (left, ended) = run.commit()
  reports.retried(ended, rows, fates, left.held)
}

// Returns what became of each row.
fn stage_or_hold_all(edit run: Run, rows: [Change]) -> List<Fate> {
  claim accounts_for(run.batch.draft, rows)
  claim result.size == rows.size
  claim spares_old_collections((old run).batch.draft, run.batch.draft)

  spec start = run.batch.draft
  var fates = List<Fate>(), submissions = HeldSubmissions.of(run.batch.draft.held)
  for at, row in rows {
    invariant fates.size == at and accounts_for(run.batch.draft, rows[..at])

    // A row that's in doubt stays so, and so what each step spares is spared for the whole run.
    invariant spares_old_collections(start, run.batch.draft)

    fates.push(stage_or_hold(edit run, row, edit submissions))
  }

  fates
}

fn stage_or_hold(edit run: Run, row: CollectionChange, edit submissions: HeldSubmissions) -> Fate {
  proved require submissions.covers(run.batch.draft.held)
  claim submissions.covers(run.batch.draft.held)

  // A row is recorded exactly when it's new and the rules accept it, unless it was dismissed or may
  // belong to another submission.
  spec before = (old run).batch.draft
  spec earlier = before.mandates.get(row.mandate)
  spec passes = effects.is_acceptable(earlier, before.held, row, (old run).batch.today())
    and not effects.remembers(earlier, row)
    and not before.held.is_dismissed(row)
  claim (result is :recorded) == (passes and not effects.is_ambiguous(earlier, before.held, row))

  claim spares_old_collections(before, run.batch.draft)
  claim result is :recorded or identical(run.batch.draft.mandates, before.mandates)

  // The number that's printed is that of a row that's waiting.
  claim if result is :held(number, _, _) {
    run.batch.draft.held.number_of(row) == number
      and run.batch.draft.held.rows.get(row)?.state == :waiting
  }

  claim every other: Change {
    if other == row or register.is_accounted_for(before, other) {
      register.is_accounted_for(run.batch.draft, other)
    }
  }

  if run.batch.draft.held.is_dismissed(row) { return :dismissed }
  outcome = {
    hold_reasons.check_id_not_reused(run.batch.draft, submissions, row, run.batch.today())
    run.stage(row)
  } catch refusal {
    number = run.hold(row, refusal) else return :repeat
    submissions.note_held(row)
    return :held(number, row.mandate, refusal)
  }

  if outcome is :applied { :recorded } else { :repeat }
}

spec fn accounts_for(draft: Register, rows: [Change]) -> Bool {
  every row in rows { register.is_accounted_for(draft, row) }
}

spec fn has_all(draft: Register, lines: [CollectionLine]) -> Bool {
  every line in lines {
    effects.remembers(draft.mandates.get(line.change.mandate), line.change)
  }
}
