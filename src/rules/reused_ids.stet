// Finds the settlements and returns that may belong to a held submission with a reused id.
pub module

import ./changes { Amount, Change, Id }
import ./dormancy { EventDate }
import ./effects
import ./held { CollectionChange, HeldRows }
import ./register { Register }

data Submission { on: EventDate, amount: Amount }

// Held submissions, by mandate and collection id. A run that holds rows builds this for itself,
// since keeping it in the register would slow down every command's replay.
pub type HeldSubmissions { by_id: Map<(Id, Id), List<Submission>> = Map() }

spec fn HeldSubmissions.has(self, change: Change) -> Bool {
  change.action is :submit(id, amount)
    and @by_id.get((change.mandate, id)) is some(listed)
    and listed.has(Submission { on: change.on, amount })
}

// It has every submission that's waiting or dismissed, and none that was never held.
pub spec fn HeldSubmissions.covers(self, rows: HeldRows) -> Bool {
  (every change: Change {
    if @has(change) { rows.rows.has(change) }
  })
    and every change, row in rows.rows {
      if change.action is :submit(_, _) and row.state is not :recorded(_) { @has(change) }
    }
}

pub fn HeldSubmissions.of(rows: HeldRows) -> HeldSubmissions {
  claim result.covers(rows)

  var submissions = HeldSubmissions {}
  for change, row in rows.rows {
    if row.state is not :recorded(_) { submissions.note_held(change) }
  }

  submissions
}

// Does nothing unless the row is a submission.
pub fn HeldSubmissions.note_held(edit self, row: Change) {
  claim every change: Change {
    @has(change) == ((old self).has(change) or (change == row and row.action is :submit(_, _)))
  }

  if row.action is :submit(id, amount) {
    @by_id.get_or_insert((row.mandate, id), []).push(Submission { on: row.on, amount })
  }
}

pub fn HeldSubmissions.is_ambiguous(self, register: Register, row: CollectionChange) -> Bool {
  proved require @covers(register.held)
  claim result == effects.is_ambiguous(register.mandates.get(row.mandate), register.held, row)

  (:settle(id) | :mark_returned(id)) = row.action else return false
  listed = @by_id.get((row.mandate, id)) else return false
  found = register.mandates.get(row.mandate) else return false
  recorded = found.collections.get(id) else return false
  prove every other in listed {
    @has(Change { mandate: row.mandate, on: other.on, action: :submit(id, other.amount) })
  }

  listed.any(
    other => other.on <= row.on
      and (other.on != recorded.submitted_on or other.amount != recorded.amount)
  )
}

// Once a reused id's submission is held, the old collection gains no settlement or return that's
// dated from that submission on, and such a row never stops being in doubt.
pub spec fn spares_old_collections(before: Register, after: Register) -> Bool {
  every change: Change {
    if effects.is_ambiguous(before.mandates.get(change.mandate), before.held, change) {
      effects.is_ambiguous(after.mandates.get(change.mandate), after.held, change)
        and effects.remembers(after.mandates.get(change.mandate), change)
          == effects.remembers(before.mandates.get(change.mandate), change)
    }
  }
}

// That holds when a row that isn't in doubt is recorded. If it's a submission, its id was unused.
pub proof fn recording_spares(before: Register, after: Register, row: Change) {
  spec earlier = before.mandates.get(row.mandate)
  claim if register.records_only(before, after, row)
      and not effects.is_ambiguous(earlier, before.held, row)
      and not (row.action is :submit(id, _)
        and earlier is some(found)
        and found.collections.has(id)) {
    spares_old_collections(before, after)
  }
}
