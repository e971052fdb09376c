// A journal batch for collections, which keeps the list of the mandates that they end.
import journal
import time { Date }
import rules/changes { Id, Outcome, Refusal }
import rules/held { CollectionChange }
import rules/register { Register }
import ./session { Session }

pub unique type Run {
  pub readonly batch: journal.Batch,
  // Each with the lapse date that it had just before the settlement that ended it.
  pub readonly ended: Map<Id, Date>,
  pub readonly start: ProofOnly<Register>,
} must finish
  claim lists_lapses(@ended, @start, @batch.draft)

  // A lapse is final, so the list only has to be added to.
  claim every id: Id {
    if register.is_lapsed(@start, id) { register.is_lapsed(@batch.draft, id) }
  }

  claim every method { identical(@start, old @start) }

  // A collection gives no mandate a last collection.
  claim every method {
    every id: Id {
      @batch.draft.mandates.get(id)?.last_collected_on
        == (old @batch).draft.mandates.get(id)?.last_collected_on
    }
  }

spec fn lists_lapses(ended: Map<Id, Date>, before: Register, after: Register) -> Bool {
  every id: Id {
    ended.has(id) == (register.is_lapsed(after, id) and not register.is_lapsed(before, id))
  }
}

// These are exactly the mandates that lapsed between the journal's opening and the commit.
pub spec fn were_ended(ended: Map<Id, Date>) -> Bool {
  any journal.Batch.begin(_, _) returned begun {
    any journal.Batch.commit(_) returned left { lists_lapses(ended, begun.draft, left) }
  }
}

pub fn Run.begin(session: Session) -> Run {
  batch = journal.Batch.begin(session.folder, session.today)
  Run { start: proof_only(batch.draft), ended: Map(), batch }
}

pub fn Run.stage(edit self, change: CollectionChange) -> Outcome fails Refusal {
  spec before = (old @batch).draft
  claim if register.is_lapsed(@batch.draft, change.mandate)
      and not register.is_lapsed(before, change.mandate) {
    before.mandates.get(change.mandate) is some(found)
      and @ended.get(change.mandate) == found.lapse_date()
  } else {
    identical(@ended, old @ended)
  }

  // The lapse date has to be read first, since a late settlement moves it.
  id = change.mandate
  missed: Date? = if @batch.draft.mandates.get(id) is some(found)
      and found.is_due_to_lapse(change.on) {
    found.lapse_date()
  } else {
    none
  }

  outcome = @batch.stage(change)
  if missed is some(lapse_date) and @batch.draft.mandates[id].status is :lapsed {
    @ended[id] = lapse_date
  }

  outcome
}

// Keeps a refused row waiting, and returns its number. Returns none if it's already recorded.
pub fn Run.hold(edit self, change: CollectionChange, reason: Refusal) -> Int? {
  @batch.hold(change, reason)
}

// Returns the register that the run leaves, and the mandates that it ended.
pub fn Run.commit(take self) -> (Register, Map<Id, Date>) {
  Run { batch, ended, start: _ } = take self
  (batch.commit(), ended)
}

pub fn Run.abandon(take self) {
  Run { batch, ended: _, start: _ } = take self
  batch.abandon()
}
