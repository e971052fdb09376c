// A row is held if it's refused. Most refusals come from the mandate, and these two come from the
// rows that are already held. Each is given only to a change that would otherwise be recorded.
pub module

import time { Date }
import ./changes { Change, Refusal }
import ./effects
import ./held { CollectionChange, HeldRows }
import ./mandate { Mandate }
import ./register { Register }
import ./reused_ids { HeldSubmissions }

// A mandate awaits each of its waiting settlements that's dated before its lapse date, since that
// may yet keep it alive. Meanwhile no command marks it as lapsed, by a settlement or otherwise.
internal fn check_no_settlement_awaited(
  found: Mandate,
  rows: HeldRows,
  change: Change,
  lapses_on: Date,
) fails Refusal {
  if ends_while_awaiting(found, rows, change, lapses_on) { fail Refusal.settlement_held }
}

fn ends_while_awaiting(found: Mandate, rows: HeldRows, change: Change, lapses_on: Date) -> Bool {
  found.would_lapse(change, lapses_on)
    and rows.awaited_settlement(change.mandate, lapses_on) is not none
}

// A settlement or a return is refused if it may belong to a held submission with the same id. Only
// `batch --hold` and `retry` make this check, so that staff can still record the row.
pub fn check_id_not_reused(
  register: Register,
  submissions: HeldSubmissions,
  row: CollectionChange,
  today: Date,
) fails Refusal {
  proved require submissions.covers(register.held)
  spec earlier = register.mandates.get(row.mandate)
  claim fails
    == (effects.is_ambiguous(earlier, register.held, row)
      and effects.is_acceptable(earlier, register.held, row, today)
      and not effects.remembers(earlier, row))

  if submissions.is_ambiguous(register, row) and would_settle_or_return(register, row, today) {
    fail Refusal.ambiguous_id
  }
}

fn would_settle_or_return(register: Register, change: Change, today: Date) -> Bool {
  spec earlier = register.mandates.get(change.mandate)
  claim result
    == (change.action is :settle(_) | :mark_returned(_)
      and effects.is_acceptable(earlier, register.held, change, today)
      and not effects.remembers(earlier, change))

  found = register.mandates.get(change.mandate) else return false
  change.on <= today
    and found.would_settle_or_return(change)
    and not ends_while_awaiting(found, register.held, change, found.lapse_date())
}
