// Rebuilds the register from the log's records, by putting each step through the rules again.
import bytes
import time { Date }
import rules/changes { Change }
import rules/old_journals { Rules }
import rules/register { Entry, Register }
import ./record { Record }

// The register that a record leads to, or none if one of its steps is refused or is a repeat.
internal spec fn after_record(start: Register, record: Record) -> Register? {
  after_steps(start, record.steps(), record.recorded_on, record.rules)
}

spec fn after_steps(start: Register, steps: [Entry], today: Date, rules: Rules) -> Register? {
  last = steps.last() else return start
  before = try after_steps(start, steps[..steps.size - 1], today, rules)
  before.after(last, today, rules)
}

// Once a step has failed, no later one can make up for it.
proof fn failure_is_final(start: Register, steps: [Entry], taken: Int, today: Date, rules: Rules) {
  require 0 <= taken <= steps.size
  claim if after_steps(start, steps[..taken], today, rules) is none {
    after_steps(start, steps, today, rules) is none
  }

  if taken < steps.size {
    failure_is_final(start, steps[..steps.size - 1], taken, today, rules)
  }
}

// Returns false unless every step in the record applies, as it did when it was staged.
// `observe` is given each change, the day on which it was recorded, and the register just after it.
internal fn replay(
  edit replayed: Register,
  saved: [u8],
  observe: fn(Change, Date, Register),
) -> Bool {
  claim if bytes.try_decode<Record>(saved) is some(record)
      and after_record(old replayed, record) is some(expected) {
    result and identical(replayed, expected)
  } else {
    not result
  }

  record = bytes.try_decode<Record>(saved) else return false
  for at in 0..record.size() {
    invariant identical(
      after_steps(old replayed, record.steps()[..at], record.recorded_on, record.rules),
      some(replayed),
    )

    proof failure_is_final(old replayed, record.steps(), at + 1, record.recorded_on, record.rules)
    step = record.step(at)
    outcome = replayed.replay(step, record.recorded_on, record.rules) else return false
    if outcome is :repeat { return false }
    if outcome is :applied and step is :change(change) {
      observe(change, record.recorded_on, replayed)
    }
  }

  true
}
