// The history that an auditor reads.
import random
import server/scenarios { move_clock, run_command }
import ./samples { registration }
import ./tool { failed, output, with_tool }

with scenarios

test "the history has each of a mandate's changes, and what each amendment replaced" {
  with_tool(() => {
    for arguments in [
      registration("M1", "2024-02-29"),
      registration("M2", "2025-01-01"),
      "submit M1 C1 12.5 --on 2026-05-01",
      "settle M1 C1 --on 2026-05-04",
      "settle M1 C1 --on 2026-05-04",
      "amend M1 --account DE02 --creditor-ref 'GYM \"2\"' --debtor 'Ann Lee' --on 2026-05-10",
      "return M1 C1 --on 2026-06-01",
      "cancel M1 --on 2026-06-02",
    ] {
      _ = output(arguments)
    }

    expect output("history M1") == """
      M1 is cancelled on 2026-06-02
      debtor "Ann Lee", account "DE02", creditor reference "GYM \"\"2\"\"\"

      DATE        RECORDED    AFTERWARDS                     EVENT
      2024-02-29  2027-03-01  active, lapse date 2027-02-28  signed: debtor "Ann Lee", account "DE01", creditor reference "GYM-1"
      2026-05-01  2027-03-01  active, lapse date 2027-02-28  collection C1 submitted, for 12.50
      2026-05-04  2027-03-01  active, lapse date 2029-05-04  collection C1 settled
      2026-05-10  2027-03-01  active, lapse date 2029-05-04  amended: account from "DE01" to "DE02", creditor reference from "GYM-1" to "GYM \"\"2\"\"\"
      2026-06-01  2027-03-01  active, lapse date 2027-02-28  collection C1 returned
      2026-06-02  2027-03-01  cancelled on 2026-06-02        cancelled

      """
    expect run_command("history M3") == failed(1, "M3: there's no such mandate")
  })
}

// A command, and how the history's line for it begins and ends if it's recorded.
data Step { mandate: Text, arguments: Text, on: Text, event: Text }

fn any_step(edit rng: random.Rng) -> Step {
  mandate = "M{rng.below(2)}"
  on = "2026-06-0{1 + rng.below(2)}"
  id = "C{rng.below(2)}"
  value = "V{rng.below(2)}"
  (verb, rest, event) = match rng.below(20) {
    0 => ("cancel", "", "cancelled")
    1..=3 => ("amend", "--debtor {value}", " to \"{value}\"")
    4..=8 => ("amend", "--account {value}", " to \"{value}\"")
    9..=13 => ("submit", "{id} 5", "collection {id} submitted, for 5.00")
    14..=17 => ("settle", "{id}", "collection {id} settled")
    else => ("return", "{id}", "collection {id} returned")
  }

  Step { mandate, arguments: "{verb} {mandate} {rest} --on {on}", on, event }
}

test "the history has just what was acknowledged, in order, even if the job is run again" (
  seed: u64,
) {
  set_time_limit(120s)
  var rng = random.new(seed), accepted = List<Step>(), recorded = List<Step>()
  with_tool(() => {
    for id in ["M0", "M1"] {
      _ = output(registration(id, "2026-01-01").replace("DE01", "V0"))
    }

    move_clock(24h)
    for _ in 0..20 {
      step = any_step(edit rng)
      ended = run_command(step.arguments)
      expect ended.exit_code is 0 | 1
      if ended.exit_code == 0 { accepted.push(step) }
      if ended.stdout.starts_with("recorded") { recorded.push(step) }
    }

    for step in accepted {
      again = run_command(step.arguments)
      expect again.stdout.starts_with("already recorded")
        or (again.exit_code == 1 and step.arguments.starts_with("amend"))
    }

    for id in ["M0", "M1"] {
      history = output("history {id}")
      all_lines = history.lines()
      (signing, lines) = (all_lines[4], all_lines[5..])
      expect signing.starts_with("2026-01-01  2027-03-01")
      steps = recorded.filter(step => step.mandate == id)
      expect lines.size == steps.size
      for at, step in steps {
        expect lines[at].starts_with("{step.on}  2027-03-02") and lines[at].ends_with(step.event)
      }
    }
  })
}
