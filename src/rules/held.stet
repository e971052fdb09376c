// The rows of collection files that the rules refused, and what has become of each.
pub module

import time { Date }
import ./changes { Change, Detail, Id, Outcome, Refusal }

// A change that a row of a collection file can ask for.
pub type CollectionChange = Change where it.action is :submit(_, _) | :settle(_) | :mark_returned(_)

pub type State = waiting | recorded(on: Date) | dismissed(on: Date, note: Detail)

pub table DismissalRefusal | message: Str {
  unknown_row              | "there's no such held row"
  row_recorded             | "the row was recorded, so it can't be dismissed"
}

pub data HeldRow {
  // The one for which it was first held.
  reason: Refusal,
  held_on: Date,
  state: State = :waiting,
}

// Every row that was ever held. None is removed, so a row's number is its position, from 1.
pub type HeldRows {
  pub readonly rows: Map<Change, HeldRow> = Map(),
  // The positions of each mandate's settlements, so that finding them doesn't visit every row.
  settlements: Map<Id, List<Size>> = Map(),
}

pub HeldRows is Equal

pub fn HeldRows.new() -> HeldRows { HeldRows {} }

pub fn HeldRows.number_of(self, change: Change) -> Int? { (try @rows.position(change)) + 1 }

// Returns false if the row has been held before, and then leaves it as it is.
pub fn HeldRows.hold(edit self, change: CollectionChange, reason: Refusal, today: Date) -> Bool {
  if @rows.has(change) { return false }
  if change.action is :settle(_) {
    @settlements.get_or_insert(change.mandate, []).push(@rows.size)
  }

  @rows[change] = HeldRow { reason, held_on: today }
  true
}

// If a row is waiting for this change, it stops.
pub fn HeldRows.note_recorded(edit self, change: Change, today: Date) {
  if edit @rows.get(change) is some(row) and row.state is :waiting { row.state = :recorded(today) }
}

pub fn HeldRows.dismiss(edit self, number: Int, note: Detail, today: Date) -> Outcome
    fails DismissalRefusal {
  if not (1 <= number <= @rows.size) { fail DismissalRefusal.unknown_row }
  edit row = @rows.value_at(number - 1)
  match row.state {
    :recorded(_) => fail DismissalRefusal.row_recorded
    :dismissed(_, _) => return :repeat
    :waiting => row.state = :dismissed(today, note)
  }

  :applied
}

pub fn HeldRows.is_dismissed(self, change: Change) -> Bool {
  @rows.get(change) is some(row) and row.state is :dismissed(_, _)
}

// Returns the lowest number of this mandate's waiting settlements that are dated before `date`.
pub fn HeldRows.settlement_before(self, mandate: Id, date: Date) -> Int? {
  positions = try @settlements.get(mandate)
  first = try positions.first_where(
    at => @rows.value_at(at).state is :waiting and @rows.key_at(at).on < date
  )
  first + 1
}

// Returns the waiting rows by date, a day's submissions first, and then by number.
pub fn HeldRows.to_retry(self) -> List<Change> {
  var waiting = @rows.keys().filter(change => @rows[change].state is :waiting)
  waiting.sort_by(change => (change.on, change.action is not :submit(_, _)))
  waiting
}
