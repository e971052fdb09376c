// The two exceptions to today's rules. Earlier versions accepted changes that would now be refused,
// and their journals still have to open. Only `Register.replay` makes these exceptions.
//
// 1. An imported last collection used to count even if it was returned. Each record names the rules
//    that accepted it, and its changes are judged by the lapse date that those gave. The mandate
//    takes today's lapse date all the same.
// 2. An amendment used to be recorded even if a later one had replaced or outdated it. That ended
//    before records named their rules, so no replay calls `Mandate.check_amendment_order`.
pub module

import time { Date }
import ./changes { Change }
import ./dormancy
import ./effects
import ./held { HeldRows }
import ./mandate { Mandate }

// The names of the cases are saved in the journal.
pub type Rules = original | corrected

// Those by which every new change is judged.
pub const current_rules: Rules = :corrected

// Returns the lapse date as a version with these rules worked it out.
internal fn Rules.lapse_date_of(self, found: Mandate) -> Date {
  claim if self == current_rules {
    result == found.lapse_date()
  } else {
    result >= found.lapse_date()
  }

  if self is :original and found.last_collected_on is some(on) and on > found.dormant_since {
    dormancy.lapse_date(on)
  } else {
    found.lapse_date()
  }
}

// This is `effects.is_acceptable` with the two exceptions.
internal spec fn is_replayable(
  before: Mandate?,
  rows: HeldRows,
  change: Change,
  recorded_on: Date,
  rules: Rules,
) -> Bool {
  change.on <= recorded_on and match before {
    none => change.action is :register(_)
    some(found) => effects.takes(found, rows, change, rules.lapse_date_of(found))
  }
}
