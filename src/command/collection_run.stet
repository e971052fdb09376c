// A journal batch for collections, which keeps the list of the mandates that they end.
import journal
import time { Date }
import rules/changes { Change, Id, Outcome, Refusal }
import rules/effects
import rules/held { CollectionChange }
import rules/register { Register }
import rules/reused_ids { spares_old_collections }
import ./session { Session }

pub unique type Run {
  pub readonly batch: journal.Batch,
  // Each with the lapse date that it had just before the settlement that ended it.
  pub readonly ended: Map<Id, Date>,
  pub readonly start: ProofOnly<Register>,
} must finish
  claim lists_lapses(@ended, @start, @batch.draft)

  // A lapse is final, so the list only has to be added to.
  claim every id: Id {
    if register.is_lapsed(@start, id) { register.is_lapsed(@batch.draft, id) }
  }

  claim every method { identical(@start, old @start) }

  // A collection gives no mandate a last collection.
  claim every method {
    every id: Id {
      @batch.draft.mandates.get(id)?.last_collected_on
        == (old @batch).draft.mandates.get(id)?.last_collected_on
    }
  }

spec fn lists_lapses(ended: Map<Id, Date>, before: Register, after: Register) -> Bool {
  every id: Id {
    ended.has(id) == (register.is_lapsed(after, id) and not register.is_lapsed(before, id))
  }
}

// These are exactly the mandates that lapsed between the journal's opening and the commit.
pub spec fn were_ended(ended: Map<Id, Date>) -> Bool {
  any journal.Batch.begin(_, _) returned begun {
    any journal.Batch.commit(_) returned left { lists_lapses(ended, begun.draft, left) }
  }
}

pub fn Run.begin(session: Session) -> Run {
  batch = journal.Batch.begin(session.folder, session.today)
  Run { start: proof_only(batch.draft), ended: Map(), batch }
}

pub fn Run.stage(edit self, change: CollectionChange) -> Outcome fails Refusal {
  // The change is recorded if it's new and the rules accept it. It holds no row, and loses none.
  spec before = (old @batch).draft
  spec earlier = before.mandates.get(change.mandate)
  claim succeeds == effects.is_acceptable(earlier, before.held, change, (old @batch).today())
  claim if succeeds and not effects.remembers(earlier, change) {
    result is :applied
  } else {
    identical(@batch.draft, before) and (fails or result is :repeat)
  }

  claim every row: Change {
    @batch.draft.held.rows.get(row) == before.held.rows.get(row)
      or (before.held.rows.has(row) and @batch.draft.held.rows.get(row)?.state is :recorded(_))
  }

  claim every row: Change {
    if (succeeds and row == change) or register.is_accounted_for(before, row) {
      register.is_accounted_for(@batch.draft, row)
    }
  }

  claim effects.is_ambiguous(earlier, before.held, change)
    or spares_old_collections(before, @batch.draft)

  // A mandate that it ends is listed with the lapse date that it had.
  claim if register.is_lapsed(@batch.draft, change.mandate)
      and not register.is_lapsed(before, change.mandate) {
    before.mandates.get(change.mandate) is some(found)
      and @ended.get(change.mandate) == found.lapse_date()
  } else {
    identical(@ended, old @ended)
  }

  // The lapse date has to be read first, since a late settlement moves it.
  id = change.mandate
  missed: Date? = if @batch.draft.mandates.get(id) is some(found)
      and found.is_due_to_lapse(change.on) {
    found.lapse_date()
  } else {
    none
  }

  outcome = @batch.stage(change)
  proof reused_ids.recording_spares(before, @batch.draft, change)
  if missed is some(lapse_date) and @batch.draft.mandates[id].status is :lapsed {
    @ended[id] = lapse_date
  }

  outcome
}

// Keeps a refused row waiting, and returns its number. Returns none if it's already recorded.
pub fn Run.hold(edit self, change: CollectionChange, reason: Refusal) -> Int? {
  spec before = (old @batch).draft
  claim spares_old_collections(before, @batch.draft)
  claim every row: Change {
    row == change or @batch.draft.held.rows.get(row) == before.held.rows.get(row)
  }

  claim if result is some(number) {
    @batch.draft.held.number_of(change) == number
      and (before.held.is_dismissed(change)
        or @batch.draft.held.rows.get(change)?.state == :waiting)
  } else {
    identical(@batch.draft, before)
  }

  @batch.hold(change, reason)
}

// Returns the register that the run leaves, and the mandates that it ended.
pub fn Run.commit(take self) -> (Register, Map<Id, Date>) {
  Run { batch, ended, start: _ } = take self
  (batch.commit(), ended)
}

pub fn Run.abandon(take self) {
  Run { batch, ended: _, start: _ } = take self
  batch.abandon()
}
