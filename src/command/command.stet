// Runs one command. Each returns its output, which is printed only after its changes are durable.
pub module

import cli
import io
import journal
import time { Date }
import rules/changes { Change, Id, Outcome, Refusal }
import rules/effects
import rules/held { CollectionChange }
import rules/register { Register }
import rules/reused_ids { HeldSubmissions }
import ./batch_file { CollectionLine }
import ./dismissals
import ./failure { Failure, RefusedRow }
import ./imports
import ./lapses
import ./one_change { record }
import ./options { Command, Options }
import ./queries
import ./reports { Fate }
import ./session { Session }

pub fn run() -> u8 {
  given = cli.read<Options>("mandates") catch e { return cli.report(e) }
  folder = given.folder?.path() else "data"
  print(perform(Session(folder), given.command)) catch e {
    return match e {
      Failure(problem) => problem.report()
      journal.Failure(problem) => failure.report_journal_failure(problem)
    }
  }

  0
}

fn print(output: Str) {
  io.write_stdout(output) catch e { fail Failure.output_lost("{e}") }
}

fn perform(session: Session, command: Command) -> Text {
  match command {
    :init => {
      journal.create(session.folder)
      "the register is ready\n"
    }
    :register(mandate, signing) =>
      record(session, mandate, :register(signing.details()), signing.signed)
    :amend(mandate, amending) => record(session, mandate, :amend(amending.amendment()), amending.on)
    :cancel(mandate, dated) => record(session, mandate, :cancel, dated.on)
    :submit(mandate, id, amount, dated) => record(session, mandate, :submit(id, amount), dated.on)
    :settle(mandate, id, dated) => record(session, mandate, :settle(id), dated.on)
    :mark_returned(mandate, id, dated) => record(session, mandate, :mark_returned(id), dated.on)
    :import_mandates(file) => imports.record_all(session, batch_file.mandates(file.path()))
    :batch(file, batching) => {
      lines = batch_file.collections(file.path())
      if batching.hold {
        record_or_hold(session, lines.map(line => line.change))
      } else {
        record_all(session, lines)
      }
    }
    :retry => retry(session)
    :dismiss(names, dismissing) => dismissals.dismiss(session, names, dismissing.reason)
    :lapse => lapses.mark_all(session)
    :held(listing) => queries.held_rows(session, listing.all)
    :due(horizon) => queries.due(session, horizon.days)
    :history(mandate) => queries.history(session, mandate)
  }
}

// Goes on past a refusal, so that one run reports every row that needs mending.
fn record_all(session: Session, lines: [CollectionLine]) -> Text {
  // A file is one batch, which is committed only if it has every row.
  claim if succeeds { journal.Batch.commit returned _ }
  claim before journal.Batch.commit(batch) { has_all(batch.draft, lines) }
  claim before journal.Batch.commit(_) { journal.Batch.stage never failed }

  claim before reports.file_recorded(ended, _, _) {
    any journal.begin(_, _) returned begun {
      any journal.Batch.commit(_) returned left { lists_lapses(ended, begun.draft, left) }
    }
  }

  var batch = journal.begin(session.folder, session.today)
  spec start = batch.draft
  var repeats = 0, refused = List<RefusedRow>(), ended = Map<Id, Date>()
  for at, line in lines {
    invariant if refused.is_empty() { has_all(batch.draft, lines[..at]) }
    invariant if refused.is_empty() { journal.Batch.stage never failed }
    invariant every id: Id {
      if register.is_lapsed(start, id) { register.is_lapsed(batch.draft, id) }
    }

    invariant lists_lapses(ended, start, batch.draft)

    outcome = stage_noting_lapse(edit batch, line.change, edit ended) catch reason {
      refused.push(RefusedRow { line: line.number, mandate: line.change.mandate, reason })
      continue
    }

    if outcome is not :applied { repeats += 1 }
  }

  if not refused.is_empty() {
    batch.abandon()
    fail Failure.rows_refused(refused)
  }

  _ = batch.commit()
  reports.file_recorded(ended, lines.size - repeats, repeats)
}

fn record_or_hold(session: Session, rows: [Change]) -> Text {
  claim if succeeds { journal.Batch.commit returned _ }
  claim before journal.Batch.commit(batch) { accounts_for(batch.draft, rows) }
  claim before reports.file_taken(ended, _) {
    any journal.begin(_, _) returned begun {
      any journal.Batch.commit(_) returned left { lists_lapses(ended, begun.draft, left) }
    }
  }

  var batch = journal.begin(session.folder, session.today)
  (fates, ended) = stage_or_hold_all(edit batch, rows)
  _ = batch.commit()
  reports.file_taken(ended, fates)
}

fn retry(session: Session) -> Text {
  claim if succeeds { journal.Batch.commit returned _ }
  claim before reports.retried(ended, _, _, _) {
    any journal.begin(_, _) returned begun {
      any journal.Batch.commit(_) returned left { lists_lapses(ended, begun.draft, left) }
    }
  }

  var batch = journal.begin(session.folder, session.today)
  rows = batch.draft.held.to_retry()
  (fates, ended) = stage_or_hold_all(edit batch, rows)
  reports.retried(ended, rows, fates, batch.commit().held)
}

// Returns what became of each row, and the mandates that they ended.
fn stage_or_hold_all(edit batch: journal.Batch, rows: [Change]) -> (List<Fate>, Map<Id, Date>) {
  claim accounts_for(batch.draft, rows)
  claim result.0.size == rows.size
  claim lists_lapses(result.1, (old batch).draft, batch.draft)
  claim spares_old_collections((old batch).draft, batch.draft)

  spec start = batch.draft
  var fates = List<Fate>(), ended = Map<Id, Date>()
  var submissions = HeldSubmissions.of(batch.draft.held)
  for at, row in rows {
    invariant fates.size == at and accounts_for(batch.draft, rows[..at])
    invariant every id: Id {
      if register.is_lapsed(start, id) { register.is_lapsed(batch.draft, id) }
    }

    // A lapse is final, so the list that each row adds to is right for the whole run so far.
    invariant lists_lapses(ended, start, batch.draft)

    // A row that's in doubt stays so, and so what each step spares is spared for the whole run.
    invariant spares_old_collections(start, batch.draft)

    fates.push(stage_or_hold(edit batch, row, edit submissions, edit ended))
  }

  (fates, ended)
}

fn stage_or_hold(
  edit batch: journal.Batch,
  row: CollectionChange,
  edit submissions: HeldSubmissions,
  edit ended: Map<Id, Date>,
) -> Fate {
  proved require submissions.covers(batch.draft.held)
  claim submissions.covers(batch.draft.held)

  // A row is recorded exactly when it's new and the rules accept it, unless it was dismissed or may
  // belong to another submission.
  spec before = (old batch).draft
  spec earlier = before.mandates.get(row.mandate)
  spec passes = effects.is_acceptable(earlier, row, (old batch).today(), :corrected)
    and not effects.is_premature(earlier, before.held, row, :corrected)
    and not effects.remembers(earlier, row)
    and not before.held.is_dismissed(row)
  claim (result is :recorded) == (passes and not effects.is_ambiguous(earlier, before.held, row))

  claim spares_old_collections(before, batch.draft)
  claim result is :recorded or identical(batch.draft.mandates, before.mandates)

  // The number that's printed is that of a row that's waiting.
  claim if result is :held(number, _, _) {
    batch.draft.held.number_of(row) == number and batch.draft.held.rows.get(row)?.state == :waiting
  }

  claim every other: Change {
    if other == row or register.is_accounted_for(before, other) {
      register.is_accounted_for(batch.draft, other)
    }
  }

  claim every id: Id {
    if register.is_lapsed(before, id) { register.is_lapsed(batch.draft, id) }
  }

  claim every id: Id {
    ended.has(id)
      == ((old ended).has(id)
        or (register.is_lapsed(batch.draft, id) and not register.is_lapsed(before, id)))
  }

  if batch.draft.held.is_dismissed(row) { return :dismissed }
  outcome = {
    // Any other reason to refuse the row comes first.
    if submissions.is_ambiguous(batch.draft, row)
        and batch.draft.would_take_report(row, batch.today()) {
      fail Refusal.ambiguous_id
    }

    stage_noting_lapse(edit batch, row, edit ended)
  } catch refusal {
    number = batch.hold(row, refusal) else return :repeat
    submissions.note_held(row)
    return :held(number, row.mandate, refusal)
  }

  if outcome is :applied { :recorded } else { :repeat }
}

// If the change makes its mandate lapse, this adds it to `ended`, with the lapse date that it had.
// That has to be read first, since a late settlement moves it.
fn stage_noting_lapse(
  edit batch: journal.Batch,
  change: CollectionChange,
  edit ended: Map<Id, Date>,
) -> Outcome fails Refusal {
  // A collection gives no mandate a last collection.
  claim every id: Id {
    batch.draft.mandates.get(id)?.last_collected_on
      == (old batch).draft.mandates.get(id)?.last_collected_on
  }

  claim if register.is_lapsed(batch.draft, change.mandate)
      and not register.is_lapsed((old batch).draft, change.mandate) {
    (old batch).draft.mandates.get(change.mandate) is some(before)
      and ended.get(change.mandate) == before.lapse_date()
  } else {
    identical(ended, old ended)
  }

  id = change.mandate
  missed: Date? = if batch.draft.mandates.get(id) is some(found)
      and found.is_due_to_lapse(change.on) {
    found.lapse_date()
  } else {
    none
  }

  outcome = batch.stage(change)
  if missed is some(lapse_date) and batch.draft.mandates[id].status is :lapsed {
    ended[id] = lapse_date
  }

  outcome
}

spec fn lists_lapses(ended: Map<Id, Date>, before: Register, after: Register) -> Bool {
  every id: Id {
    ended.has(id) == (register.is_lapsed(after, id) and not register.is_lapsed(before, id))
  }
}

// Once a reused id's submission is held, the old collection gains no settlement or return that's
// dated from that submission on, and such a row never stops being in doubt.
spec fn spares_old_collections(before: Register, after: Register) -> Bool {
  every change: Change {
    if effects.is_ambiguous(before.mandates.get(change.mandate), before.held, change) {
      effects.is_ambiguous(after.mandates.get(change.mandate), after.held, change)
        and effects.remembers(after.mandates.get(change.mandate), change)
          == effects.remembers(before.mandates.get(change.mandate), change)
    }
  }
}

spec fn accounts_for(draft: Register, rows: [Change]) -> Bool {
  every row in rows { register.is_accounted_for(draft, row) }
}

spec fn has_all(draft: Register, lines: [CollectionLine]) -> Bool {
  every line in lines {
    effects.remembers(draft.mandates.get(line.change.mandate), line.change)
  }
}
