// All of the mandates, and the rows that are held for them. A new change goes through `apply`, and
// one that's in the journal through `replay`.
pub module

import time { Date }
import ./changes { Change, Detail, Id, Outcome, Refusal }
import ./collection
import ./effects
import ./held { CollectionChange, DismissalRefusal, HeldRows }
import ./hold_reasons
import ./mandate { Mandate }
import ./old_journals { Rules, current_rules }

pub type Register {
  pub readonly mandates: Map<Id, Mandate> = Map(),
  pub readonly held: HeldRows = HeldRows.new(),
}
  // No mandate is ever removed. One that has ended stays as it ended, and gains no collection.
  claim every method {
    every id, before in old @mandates {
      @mandates.get(id) is some(after) and effects.stays_ended(before, after)
    }
  }

  // No mandate is replaced by one with a different past.
  claim every method {
    every id, before in old @mandates {
      @mandates.get(id) is some(after)
        and after.signed_on == before.signed_on
        and (before.last_collected_on is none
          or after.last_collected_on == before.last_collected_on)
        and collection.keeps_collections(before.collections, after.collections)
    }
  }

  // A change that was accepted is remembered for good, so `apply` never records it again.
  claim every method {
    every past: Change {
      if effects.remembers((old @mandates).get(past.mandate), past) {
        effects.remembers(@mandates.get(past.mandate), past)
      }
    }
  }

  // No row waits for a change that's in the register, or is called recorded without it.
  claim every change, row in @held.rows {
    effects.is_about_a_collection(change) and match row.state {
      :waiting => not effects.remembers(@mandates.get(change.mandate), change)
      :recorded(_) => effects.remembers(@mandates.get(change.mandate), change)
      :dismissed(_, _) => true
    }
  }

  claim every method { held.keeps_rows(old @held, @held) }

  // No mandate is marked as lapsed while a settlement dated before its lapse date is waiting.
  claim every method {
    every id, before in old @mandates {
      if before.status is :active and held.awaits_settlement(old @held, id, before.lapse_date()) {
        @mandates.get(id) is some(after) and after.status is not :lapsed
      }
    }
  }

// One step from a register to the next, as the journal keeps it.
pub type Entry =
  | change(Change)
  | hold(change: CollectionChange, reason: Refusal)
  | dismiss(number: Int, note: Detail)

// The row is recorded, waiting or dismissed.
pub spec fn is_accounted_for(register: Register, row: Change) -> Bool {
  effects.remembers(register.mandates.get(row.mandate), row)
    or (register.held.rows.get(row) is some(found) and found.state is :waiting | :dismissed(_, _))
}

// No collection event but this change was recorded, and no other held row was touched.
pub spec fn records_only(before: Register, after: Register, change: Change) -> Bool {
  (every other: Change {
    other == change
      or (after.held.rows.get(other) == before.held.rows.get(other)
        and if effects.is_about_a_collection(other) {
          effects.remembers(after.mandates.get(other.mandate), other)
            == effects.remembers(before.mandates.get(other.mandate), other)
        })
  })
    and every id, was in before.mandates {
      after.mandates.get(id) is some(now)
        and collection.keeps_collections(was.collections, now.collections)
    }
}

pub spec fn is_lapsed(register: Register, id: Id) -> Bool {
  register.mandates.get(id) is some(found) and found.status is :lapsed
}

pub fn Register.new() -> Register { Register {} }

// Makes a new change, by today's rules.
pub fn Register.apply(edit self, change: Change, today: Date) -> Outcome fails Refusal {
  spec earlier = (old @mandates).get(change.mandate)
  claim succeeds == effects.is_acceptable(earlier, old @held, change, today)

  // Whatever has happened since a change was accepted, giving it again does nothing.
  claim if succeeds { effects.remembers(@mandates.get(change.mandate), change) }
  claim if succeeds { (result is :repeat) == effects.remembers(earlier, change) }
  claim if fails or result is :repeat { identical(self, old self) }
  claim records_only(old self, self, change)

  // In whatever order a customer's letters are entered, an older one never overrides a newer one.
  claim if earlier is some(before) and @mandates.get(change.mandate) is some(after) {
    effects.keeps_newer_details(before, after.details, change.on)
  }

  // All that `carry_out` claims of a change's effects holds here too.
  claim if succeeds and result is not :repeat {
    identical((old self).after(:change(change), today, current_rules), some(self))
  }

  if change.action is :amend(amendment) and @mandates.get(change.mandate) is some(found) {
    found.check_amendment_order(amendment, change.on)
  }

  @carry_out(change, today, current_rules)
}

// What a change does, both when it's new and when it's replayed.
fn Register.carry_out(edit self, change: Change, today: Date, rules: Rules) -> Outcome
    fails Refusal {
  spec earlier = (old @mandates).get(change.mandate)
  claim succeeds == old_journals.is_replayable(earlier, old @held, change, today, rules)
  claim if succeeds and not effects.is_replaced(earlier, change) {
    (result is :repeat) == effects.remembers(earlier, change)
  }

  // The history leaves out a redundant change, so that has to be an amendment that does nothing.
  claim if succeeds and result is :redundant {
    change.action is :amend(_) and earlier is some(before) and effects.shows(before, change)
  }

  // A refusal or a repeat isn't journaled, so it may leave no trace.
  claim if fails or result is :repeat { identical(self, old self) }

  claim every other: Id {
    other == change.mandate or identical(@mandates.get(other), (old @mandates).get(other))
  }

  // A change holds no row, and closes none but its own.
  claim every other: Change {
    @held.rows.get(other) == (old @held).rows.get(other)
      or (other == change
        and (old @held).rows.get(other)?.state == :waiting
        and @held.rows.get(other)?.state == :recorded(today))
  }

  claim records_only(old self, self, change)

  // Nobody can buy a mandate more time, or end it early, with a day that hasn't come.
  claim if change.on > today { fails }

  claim if succeeds {
    @mandates.get(change.mandate) is some(after)
      and effects.shows(after, change)
      and effects.remembers(after, change)
  }

  claim if earlier is some(before) and @mandates.get(change.mandate) is some(after) {
    effects.does_only_its_job(before, after, change, rules.lapse_date_of(before))
  }

  // A new mandate comes only from a registration, and starts out active and with no past.
  claim if earlier is none and @mandates.get(change.mandate) is some(after) {
    change.action is :register(_)
      and after.status is :active
      and after.amended_on is none
      and after.last_collected_on is none
      and after.amendments.is_empty()
      and after.collections.is_empty()
  }

  if change.on > today { fail Refusal.in_future }
  edit found = @mandates.get(change.mandate) else {
    :register(details) = change.action else fail Refusal.unknown_mandate
    @mandates[change.mandate] = Mandate.new(details, change.on)
    return :applied
  }

  lapses_on = rules.lapse_date_of(found)
  hold_reasons.check_no_settlement_awaited(found, @held, change, lapses_on)
  outcome = found.apply(change, lapses_on)
  prove effects.remembers(@mandates.get(change.mandate), change)
  prove every past: Change {
    if effects.is_about_a_collection(past) and (past != change or outcome is not :applied) {
      effects.remembers(@mandates.get(past.mandate), past)
        == effects.remembers((old @mandates).get(past.mandate), past)
    }
  }

  if outcome is :applied { @held.note_recorded(change, today) }
  outcome
}

// If the mandate is due to lapse by `on` and a held settlement may yet keep it alive, returns the
// lowest number of such a row.
pub fn Register.awaited_settlement(self, id: Id, on: Date) -> Int? {
  claim (result is not none)
    == (@mandates.get(id) is some(found)
      and found.is_due_to_lapse(on)
      and held.awaits_settlement(@held, id, found.lapse_date()))

  found = try @mandates.get(id)
  if found.is_due_to_lapse(on) { @held.awaited_settlement(id, found.lapse_date()) } else { none }
}

// Keeps a refused row waiting. Returns false, and does nothing, if it has been held before or is
// recorded. One that's recorded can still be refused for its date, if the clock has gone back.
pub fn Register.hold(edit self, change: CollectionChange, reason: Refusal, today: Date) -> Bool {
  claim identical(@mandates, old @mandates)
  claim result or identical(self, old self)
  claim is_accounted_for(self, change)

  not @has_recorded(change) and @held.hold(change, reason, today)
}

pub fn Register.dismiss(edit self, number: Int, note: Detail, today: Date) -> Outcome
    fails DismissalRefusal {
  claim identical(@mandates, old @mandates)
  claim if fails or result is :repeat { identical(self, old self) }

  @held.dismiss(number, note, today)
}

pub fn Register.has_recorded(self, change: CollectionChange) -> Bool {
  claim result == effects.remembers(@mandates.get(change.mandate), change)

  known = @mandates.get(change.mandate) else return false
  match change.action {
    :submit(id, amount) => known.collections.get(id) is some(found)
      and found.amount == amount
      and found.submitted_on == change.on
    :settle(id) => known.collections.get(id) is some(found) and found.settled_on == change.on
    :mark_returned(id) =>
      known.collections.get(id) is some(found) and found.returned_on == change.on
    else => false
  }
}

// Returns the active mandates whose lapse date is `date` or earlier, in order of registration.
pub fn Register.due_by(self, date: Date) -> List<Id> {
  claim every id: Id {
    result.has(id)
      == (@mandates.get(id) is some(found)
        and found.status is :active
        and found.lapse_date() <= date)
  }

  claim every i in 0..result.size { not result[..i].has(result[i]) }

  @mandates.keys().filter(id => @mandates[id].is_due_to_lapse(date))
}

// Takes a step that the journal has, by the rules that accepted it. Returns none if it's refused.
pub fn Register.replay(edit self, entry: Entry, recorded_on: Date, rules: Rules) -> Outcome? {
  match entry {
    :change(change) => @carry_out(change, recorded_on, rules) catch _ { none }
    :hold(change, reason) => if @hold(change, reason, recorded_on) { :applied } else { :repeat }
    :dismiss(number, note) => @dismiss(number, note, recorded_on) catch _ { none }
  }
}

// Returns what `replay` would make of this register, or none for a refusal or a repeat. It's for
// claims, which can't call a method that edits.
pub fn Register.after(self, entry: Entry, recorded_on: Date, rules: Rules) -> Register? {
  var changed = self
  outcome = try changed.replay(entry, recorded_on, rules)
  if outcome is :repeat { none } else { changed }
}
