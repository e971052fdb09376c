// Runs one command. Each returns its output, which is printed only after its changes are durable.
pub module

import cli
import io
import journal
import system
import time { Date }
import zone
import rules/changes { Action, Change, Detail, Id, Outcome, Refusal }
import rules/dormancy { EventDate }
import rules/effects
import rules/held { CollectionChange, DismissalRefusal }
import rules/register { Register }
import rules/reused_ids { HeldSubmissions }
import ./batch_file { Row }
import ./failure { Failure }
import ./options { Command, Options, RowName }
import ./reports { Fate }

// Where and when a command runs.
type Session { folder: Path, today: EventDate }

pub fn run() -> u8 {
  given = cli.read<Options>("mandates") catch e { return cli.report(e) }
  folder = given.folder?.path() else "data"
  print(Session { folder, today: local_date() }.perform(given.command)) catch e {
    return match e {
      Failure(problem) => problem.report()
      journal.Failure(problem) => failure.report_journal_failure(problem)
    }
  }

  0
}

fn print(output: Str) {
  io.write_stdout(output) catch e { fail Failure.output_lost("{e}") }
}

fn read_input(file: Path?) -> Text {
  contents = io.reader_or_stdin(file).read_all() catch e { fail Failure.bad_input("{e}") }
  contents.into_text() else fail Failure.bad_input("the file isn't UTF-8")
}

fn local_date() -> EventDate {
  here = zone.local(system.time_zone()) catch e { fail Failure.bad_input("{e}") }
  EventDate.of(here.to_local(Clock.now()).date) else fail Failure.bad_input("the clock is wrong")
}

fn Session.perform(self, command: Command) -> Text {
  match command {
    :init => {
      journal.create(@folder)
      "the register is ready\n"
    }
    :register(mandate, signing) => @record(mandate, :register(signing.details()), signing.signed)
    :amend(mandate, amending) => @record(mandate, :amend(amending.amendment()), amending.on)
    :cancel(mandate, dated) => @record(mandate, :cancel, dated.on)
    :submit(mandate, id, amount, dated) => @record(mandate, :submit(id, amount), dated.on)
    :settle(mandate, id, dated) => @record(mandate, :settle(id), dated.on)
    :mark_returned(mandate, id, dated) => @record(mandate, :mark_returned(id), dated.on)
    :import_mandates(file) => @record_all(batch_file.mandates(read_input(file.path())))
    :batch(file, batching) => {
      rows = batch_file.collections(read_input(file.path()))
      if batching.hold { @record_or_hold(rows.map(row => row.change)) } else { @record_all(rows) }
    }
    :retry => @retry()
    :dismiss(names, dismissing) => @dismiss(names, dismissing.reason)
    :held(listing) => reports.held_rows(journal.read(@folder).held, listing.all)
    :lapse => @lapse()
    :due(horizon) => @due(horizon.days)
    :history(mandate) => @history(mandate)
  }
}

fn Session.record(self, id: Id, action: Action, on: EventDate?) -> Text {
  claim if succeeds { journal.Batch.commit returned _ }
  claim before journal.Batch.commit(batch) {
    batch.draft.mandates.get(id) is some(found)
      and effects.shows(found, Change { mandate: id, on: on else @today, action })
  }

  change = Change { mandate: id, on: on else @today, action }
  var batch = journal.begin(@folder, @today)
  outcome = batch.stage(change) catch refusal {
    batch.abandon()
    fail Failure.refused("{id}: {refusal.message}")
  }

  register = batch.commit()
  mandate = register.mandates.get(id) else panic("an accepted change has a mandate")
  "{reports.verdict(outcome)}: {id} is {reports.standing(mandate.summary())}\n"
}

// Goes on past a refusal, so that one run reports every row that needs mending.
fn Session.record_all(self, rows: [Row]) -> Text {
  // A file is one batch, which is committed only if it has every row.
  claim if succeeds { journal.Batch.commit returned _ }
  claim before journal.Batch.commit(batch) { has_all(batch, rows) }

  // `has_all` knows a registration only by its date, so it would let a clash of details through.
  claim before journal.Batch.commit(_) { journal.Batch.stage never failed }

  claim before reports.file_recorded(ended, _, _) {
    any journal.begin(_, _) returned begun {
      any journal.Batch.commit(_) returned left { lists_lapses(ended, begun.draft, left) }
    }
  }

  var batch = journal.begin(@folder, @today)
  spec start = batch.draft
  var repeats = 0, refusals = List<Text>(), ended = Map<Id, Date>()
  for at, row in rows {
    invariant if refusals.is_empty() { has_all(batch, rows[..at]) }
    invariant if refusals.is_empty() { journal.Batch.stage never failed }
    invariant every id: Id {
      if is_lapsed(start, id) { is_lapsed(batch.draft, id) }
    }

    invariant lists_lapses(ended, start, batch.draft)

    outcome = stage_row(edit batch, row, edit ended) catch refusal {
      refusals.push("line {row.line}: {row.change.mandate}: {refusal.message}")
      continue
    }

    if outcome is not :applied { repeats += 1 }
  }

  if not refusals.is_empty() {
    batch.abandon()
    fail Failure.rows_refused(refusals)
  }

  _ = batch.commit()
  reports.file_recorded(ended, rows.size - repeats, repeats)
}

// A row that gives its mandate a last collection is two changes, and is new if either of them is.
fn stage_row(edit batch: journal.Batch, row: Row, edit ended: Map<Id, Date>) -> Outcome
    fails Refusal {
  spec before = (old batch).draft
  claim if succeeds {
    has_row(batch.draft, row) and journal.Batch.stage never failed
  }

  claim if succeeds and row.change.action is :register(_) {
    (result is :applied) == not has_row(before, row)
  }

  claim every other: Row {
    if has_row(before, other) { has_row(batch.draft, other) }
  }

  claim every id: Id {
    if is_lapsed(before, id) { is_lapsed(batch.draft, id) }
  }

  claim every id: Id {
    ended.has(id)
      == ((old ended).has(id) or (is_lapsed(batch.draft, id) and not is_lapsed(before, id)))
  }

  // A row with no date gives none, and leaves alone one that was given before.
  claim every id: Id {
    if row.change.action is not :import_last_collected
        and (row.last_collected is none or id != row.change.mandate) {
      batch.draft.mandates.get(id)?.last_collected_on == before.mandates.get(id)?.last_collected_on
    }
  }

  outcome = stage_noting_lapse(edit batch, row.change, edit ended)
  date = row.last_collected else return outcome

  // Today is an EventDate, so a date that's too late to be one hasn't come.
  on = EventDate.of(date) else fail Refusal.in_future
  dated = batch.stage(Change { mandate: row.change.mandate, on, action: :import_last_collected })
  if dated is :applied { dated } else { outcome }
}

fn Session.record_or_hold(self, rows: [Change]) -> Text {
  claim if succeeds { journal.Batch.commit returned _ }
  claim before journal.Batch.commit(batch) { accounts_for(batch.draft, rows) }
  claim before reports.file_taken(ended, _) {
    any journal.begin(_, _) returned begun {
      any journal.Batch.commit(_) returned left { lists_lapses(ended, begun.draft, left) }
    }
  }

  var batch = journal.begin(@folder, @today)
  (fates, ended) = stage_or_hold_all(edit batch, rows)
  _ = batch.commit()
  reports.file_taken(ended, fates)
}

fn Session.retry(self) -> Text {
  claim if succeeds { journal.Batch.commit returned _ }
  claim before reports.retried(ended, _, _, _) {
    any journal.begin(_, _) returned begun {
      any journal.Batch.commit(_) returned left { lists_lapses(ended, begun.draft, left) }
    }
  }

  var batch = journal.begin(@folder, @today)
  rows = batch.draft.held.to_retry()
  (fates, ended) = stage_or_hold_all(edit batch, rows)
  reports.retried(ended, rows, fates, batch.commit().held)
}

// Returns what became of each row, and the mandates that they ended.
fn stage_or_hold_all(edit batch: journal.Batch, rows: [Change]) -> (List<Fate>, Map<Id, Date>) {
  claim accounts_for(batch.draft, rows)
  claim result.0.size == rows.size
  claim lists_lapses(result.1, (old batch).draft, batch.draft)
  claim spares_old_collections((old batch).draft, batch.draft)

  spec start = batch.draft
  var fates = List<Fate>(), ended = Map<Id, Date>()
  var submissions = HeldSubmissions.of(batch.draft.held)
  for at, row in rows {
    invariant fates.size == at and accounts_for(batch.draft, rows[..at])
    invariant every id: Id {
      if is_lapsed(start, id) { is_lapsed(batch.draft, id) }
    }

    // A lapse is final, so the list that each row adds to is right for the whole run so far.
    invariant lists_lapses(ended, start, batch.draft)

    // A row that's in doubt stays so, and so what each step spares is spared for the whole run.
    invariant spares_old_collections(start, batch.draft)

    fates.push(stage_or_hold(edit batch, row, edit submissions, edit ended))
  }

  (fates, ended)
}

fn stage_or_hold(
  edit batch: journal.Batch,
  row: CollectionChange,
  edit submissions: HeldSubmissions,
  edit ended: Map<Id, Date>,
) -> Fate {
  proved require submissions.covers(batch.draft.held)
  claim submissions.covers(batch.draft.held)

  // A row is recorded exactly when it's new and the rules accept it, unless it was dismissed or may
  // belong to another submission.
  spec before = (old batch).draft
  spec earlier = before.mandates.get(row.mandate)
  spec passes = effects.is_acceptable(earlier, row, (old batch).today(), :corrected)
    and not effects.is_premature(earlier, before.held, row, :corrected)
    and not effects.remembers(earlier, row)
    and not before.held.is_dismissed(row)
  claim (result is :recorded) == (passes and not effects.is_ambiguous(earlier, before.held, row))

  claim spares_old_collections(before, batch.draft)
  claim result is :recorded or identical(batch.draft.mandates, before.mandates)

  // The number that's printed is that of a row that's waiting.
  claim if result is :held(number, _, _) {
    batch.draft.held.number_of(row) == number and batch.draft.held.rows.get(row)?.state == :waiting
  }

  claim every other: Change {
    if other == row or register.is_accounted_for(before, other) {
      register.is_accounted_for(batch.draft, other)
    }
  }

  claim every id: Id {
    if is_lapsed(before, id) { is_lapsed(batch.draft, id) }
  }

  claim every id: Id {
    ended.has(id)
      == ((old ended).has(id) or (is_lapsed(batch.draft, id) and not is_lapsed(before, id)))
  }

  if batch.draft.held.is_dismissed(row) { return :dismissed }
  outcome = {
    // Any other reason to refuse the row comes first.
    if submissions.is_ambiguous(batch.draft, row)
        and batch.draft.would_take_report(row, batch.today()) {
      fail Refusal.ambiguous_id
    }

    stage_noting_lapse(edit batch, row, edit ended)
  } catch refusal {
    number = batch.hold(row, refusal) else return :repeat
    submissions.note_held(row)
    return :held(number, row.mandate, refusal)
  }

  if outcome is :applied { :recorded } else { :repeat }
}

// If the change makes its mandate lapse, this adds it to `ended`, with the lapse date that it had.
// That has to be read first, since a late settlement moves it.
fn stage_noting_lapse(
  edit batch: journal.Batch,
  change: Change,
  edit ended: Map<Id, Date>,
) -> Outcome fails Refusal {
  claim if is_lapsed(batch.draft, change.mandate)
      and not is_lapsed((old batch).draft, change.mandate) {
    (old batch).draft.mandates.get(change.mandate) is some(before)
      and ended.get(change.mandate) == before.lapse_date()
  } else {
    identical(ended, old ended)
  }

  id = change.mandate
  missed: Date? = if batch.draft.mandates.get(id) is some(found)
      and found.is_due_to_lapse(change.on) {
    found.lapse_date()
  } else {
    none
  }

  outcome = batch.stage(change)
  if missed is some(lapse_date) and batch.draft.mandates[id].status is :lapsed {
    ended[id] = lapse_date
  }

  outcome
}

spec fn lists_lapses(ended: Map<Id, Date>, before: Register, after: Register) -> Bool {
  every id: Id {
    ended.has(id) == (is_lapsed(after, id) and not is_lapsed(before, id))
  }
}

spec fn is_lapsed(register: Register, id: Id) -> Bool {
  register.mandates.get(id) is some(found) and found.status is :lapsed
}

// Once a reused id's submission is held, the old collection gains no settlement or return that's
// dated from that submission on, and such a row never stops being in doubt.
spec fn spares_old_collections(before: Register, after: Register) -> Bool {
  every change: Change {
    if effects.is_ambiguous(before.mandates.get(change.mandate), before.held, change) {
      effects.is_ambiguous(after.mandates.get(change.mandate), after.held, change)
        and effects.remembers(after.mandates.get(change.mandate), change)
          == effects.remembers(before.mandates.get(change.mandate), change)
    }
  }
}

spec fn accounts_for(draft: Register, rows: [Change]) -> Bool {
  every row in rows { register.is_accounted_for(draft, row) }
}

spec fn has_all(batch: journal.Batch, rows: [Row]) -> Bool {
  every row in rows { has_row(batch.draft, row) }
}

spec fn has_row(draft: Register, row: Row) -> Bool {
  draft.mandates.get(row.change.mandate) is some(found)
    and effects.remembers(found, row.change)
    and if row.last_collected is some(date) { found.last_collected_on is some(on) and on == date }
}

fn Session.dismiss(self, names: [RowName], note: Detail) -> Text {
  claim if succeeds { journal.Batch.commit returned _ }
  claim before journal.Batch.commit(_) { stage_dismissal never failed }

  var batch = journal.begin(@folder, @today), text = ""
  for name in names {
    outcome = stage_dismissal(edit batch, name, note) catch refusal {
      batch.abandon()
      fail Failure.refused("{name}: {refusal.message}")
    }

    text.add("{reports.verdict(outcome)}: {name} is dismissed\n")
  }

  _ = batch.commit()
  text
}

fn stage_dismissal(edit batch: journal.Batch, name: RowName, note: Detail) -> Outcome
    fails DismissalRefusal {
  number = options.row_number(name) else fail DismissalRefusal.unknown_row
  batch.dismiss(number, note)
}

fn Session.lapse(self) -> Text {
  claim if succeeds { journal.Batch.commit returned _ }
  claim before journal.Batch.commit(batch) {
    every id, found in batch.draft.mandates {
      if found.status is :active {
        @today < found.lapse_date()
          or held.has_settlement_before(batch.draft.held, id, found.lapse_date())
      }
    }
  }

  claim before journal.Batch.stage(_, change) { change.action is :mark_lapsed }

  var batch = journal.begin(@folder, @today)
  due = stage_lapses(edit batch, @today)
  reports.lapsed(batch.commit(), due, @today)
}

// Returns the mandates whose lapse date has come, and marks those that aren't held open.
fn stage_lapses(edit batch: journal.Batch, today: EventDate) -> List<Id> {
  proved require batch.today() == today
  claim journal.Batch.stage never failed
  claim result == (old batch).draft.due_by(today)
  claim identical(batch.draft.held, (old batch).draft.held)
  claim every id: Id {
    if result.has(id) and not is_held_open((old batch).draft, id) {
      batch.draft.mandates.get(id) is some(found) and found.status is :lapsed
    } else {
      identical(batch.draft.mandates.get(id), (old batch).draft.mandates.get(id))
    }
  }

  dormant = batch.draft.due_by(today)
  for at, id in dormant {
    invariant identical(batch.draft.held, (old batch).draft.held)
    invariant every other: Id {
      if dormant[..at].has(other) and not is_held_open((old batch).draft, other) {
        batch.draft.mandates.get(other) is some(found) and found.status is :lapsed
      } else {
        identical(batch.draft.mandates.get(other), (old batch).draft.mandates.get(other))
      }
    }

    if batch.draft.awaited_row(id, today) is not none { continue }
    _ = batch.stage(Change { mandate: id, on: today, action: :mark_lapsed }) catch _ {
      panic("a mandate that's due can be marked")
    }
  }

  dormant
}

spec fn is_held_open(draft: Register, id: Id) -> Bool {
  draft.mandates.get(id) is some(found)
    and held.has_settlement_before(draft.held, id, found.lapse_date())
}

fn Session.due(self, days: Int) -> Text {
  last_day = @today.plus_days(days) else fail Failure.bad_input("--days goes past the year 9999")
  register = journal.read(@folder)
  reports.due(register, register.due_by(last_day), @today)
}

fn Session.history(self, id: Id) -> Text {
  events = journal.history(@folder, id)
  if events.is_empty() {
    fail Failure.refused("{id}: {Refusal.unknown_mandate.message}")
  }

  reports.history(events)
}
