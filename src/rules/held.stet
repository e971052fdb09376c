// The rows of collection files that the rules refused, and what has become of each.
pub module

import time { Date }
import ./changes { Change, Detail, Id, Outcome, Refusal }

// A change that a row of a collection file can ask for.
pub type CollectionChange = Change where it.action is :submit(_, _) | :settle(_) | :mark_returned(_)

pub type State = waiting | recorded(on: Date) | dismissed(on: Date, note: Detail)

pub table DismissalRefusal | message: Str {
  unknown_row              | "there's no such held row"
  row_recorded             | "the row was recorded, so it can't be dismissed"
}

pub data HeldRow {
  // The one for which it was first held.
  reason: Refusal,
  held_on: Date,
  state: State = :waiting,
}

// Every row that was ever held. None is removed, so a row's number is its position, from 1.
pub type HeldRows {
  pub readonly rows: Map<Change, HeldRow> = Map(),
  // The positions of each mandate's settlements, so that finding them doesn't visit every row.
  settlements: Map<Id, List<Size>> = Map(),
}
  claim every id, positions in @settlements {
    (every at in positions { at < @rows.size and is_settlement_of(@rows.key_at(at), id) })
      and every i in 0..positions.size {
        every j in 0..i { positions[j] < positions[i] }
      }
  }

  claim every at in 0..@rows.size {
    if @rows.key_at(at).action is :settle(_) {
      @settlements.get(@rows.key_at(at).mandate) is some(positions) and positions.has(at)
    }
  }

  claim every method { keeps_rows(old self, self) }

pub HeldRows is Equal

// No row is forgotten or renumbered, and each keeps its first reason. One that's closed stays as it
// was closed.
pub spec fn keeps_rows(earlier: HeldRows, later: HeldRows) -> Bool {
  every change, before in earlier.rows {
    later.rows.get(change) is some(after)
      and later.rows.position(change) == earlier.rows.position(change)
      and after.reason == before.reason
      and after.held_on == before.held_on
      and (before.state is :waiting or after.state == before.state)
  }
}

spec fn is_settlement_of(change: Change, mandate: Id) -> Bool {
  change.mandate == mandate and change.action is :settle(_)
}

spec fn is_awaited(change: Change, row: HeldRow, mandate: Id, date: Date) -> Bool {
  is_settlement_of(change, mandate) and row.state is :waiting and change.on < date
}

// A settlement of this mandate that's dated before `date` is waiting.
pub spec fn awaits_settlement(held: HeldRows, mandate: Id, date: Date) -> Bool {
  any change, row in held.rows { is_awaited(change, row, mandate, date) }
}

pub fn HeldRows.new() -> HeldRows { HeldRows {} }

pub fn HeldRows.number_of(self, change: Change) -> Int? { (try @rows.position(change)) + 1 }

// Returns false if the row has been held before, and then leaves it as it is.
pub fn HeldRows.hold(edit self, change: CollectionChange, reason: Refusal, today: Date) -> Bool {
  if @rows.has(change) { return false }
  if change.action is :settle(_) {
    @settlements.get_or_insert(change.mandate, []).push(@rows.size)
  }

  @rows[change] = HeldRow { reason, held_on: today }
  true
}

// If a row is waiting for this change, it stops.
pub fn HeldRows.note_recorded(edit self, change: Change, today: Date) {
  claim every other: Change {
    other == change or @rows.get(other) == (old @rows).get(other)
  }

  claim if (old @rows).get(change) is some(before) and before.state is :waiting {
    @rows.get(change) is some(after) and after.state == :recorded(today)
  } else {
    identical(self, old self)
  }

  if edit @rows.get(change) is some(row) and row.state is :waiting { row.state = :recorded(today) }
}

pub fn HeldRows.dismiss(edit self, number: Int, note: Detail, today: Date) -> Outcome
    fails DismissalRefusal {
  if not (1 <= number <= @rows.size) { fail DismissalRefusal.unknown_row }
  edit row = @rows.value_at(number - 1)
  match row.state {
    :recorded(_) => fail DismissalRefusal.row_recorded
    :dismissed(_, _) => return :repeat
    :waiting => row.state = :dismissed(today, note)
  }

  :applied
}

pub fn HeldRows.is_dismissed(self, change: Change) -> Bool {
  @rows.get(change) is some(row) and row.state is :dismissed(_, _)
}

// Returns the lowest number of this mandate's waiting settlements that are dated before `date`.
pub fn HeldRows.awaited_settlement(self, mandate: Id, date: Date) -> Int? {
  claim (result is not none) == awaits_settlement(self, mandate, date)
  claim if result is some(number) {
    1 <= number <= @rows.size
      and is_awaited(@rows.key_at(number - 1), @rows.value_at(number - 1), mandate, date)
      and every at in 0..number - 1 {
        not is_awaited(@rows.key_at(at), @rows.value_at(at), mandate, date)
      }
  }

  positions = try @settlements.get(mandate)
  first = try positions.first_where(
    at => @rows.value_at(at).state is :waiting and @rows.key_at(at).on < date
  )
  first + 1
}

// Returns the waiting rows by date, a day's submissions first, and then by number.
pub fn HeldRows.to_retry(self) -> List<Change> {
  claim every change: Change { result.has(change) == (@rows.get(change)?.state == :waiting) }

  var waiting = @rows.keys().filter(change => @rows[change].state is :waiting)
  waiting.sort_by(change => (change.on, change.action is not :submit(_, _)))
  waiting
}
