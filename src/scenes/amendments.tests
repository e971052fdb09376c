// Amendments, and what happens when they're repeated or entered out of order.
import server/scenarios { move_clock, run_command }
import ./samples { registration }
import ./tool { failed, output, with_tool }

with scenarios

test "each option of amend replaces its own detail" {
  (option, details) = each(
    ("--debtor", `debtor "new", account "DE01", creditor reference "GYM-1"`),
    ("--account", `debtor "Ann Lee", account "new", creditor reference "GYM-1"`),
    ("--creditor-ref", `debtor "Ann Lee", account "DE01", creditor reference "new"`),
  )
  with_tool(() => {
    _ = output(registration("M1", "2026-01-01"))
    _ = output("amend M1 {option} new")
    expect output("history M1").lines()[1] == details
  })
}

fn amendment(account: Str) -> Text { "amend M1 --account {account} --on 2026-06-01" }

const replaced = "M1: that amendment was already given for that day, and a later one replaced it"

test "amendments that are run again record nothing twice, and leave the latest in force" {
  // The mandate is registered with DE01, so in that case the first amendment changes nothing.
  first = each("DE02", "DE01")
  with_tool(() => {
    _ = output(registration("M1", "2026-01-01"))
    _ = output(amendment(first))
    expect output(amendment("DE03")).starts_with("recorded")
    history = output("history M1")
    expect history.lines()[1].contains(`account "DE03"`)

    expect run_command(amendment(first)) == failed(1, replaced)
    expect output(amendment("DE03")).starts_with("already recorded")
    expect output("history M1") == history
  })
}

test "an amendment that changes nothing counts as already recorded, and isn't in the history" {
  with_tool(() => {
    _ = output(registration("M1", "2026-01-01"))
    _ = output("amend M1 --account DE02")
    history = output("history M1")
    move_clock(24h)
    expect output("amend M1 --account DE02").starts_with("already recorded")
    expect output("history M1") == history
  })
}

// The customer moved to DE02 on June 1 and back to DE01 on June 10, and the letters were swapped.
test "an old letter that's entered late can't undo a newer one that changed nothing" {
  with_tool(() => {
    _ = output(registration("M1", "2026-01-01"))
    _ = output("amend M1 --account DE01 --on 2026-06-10")
    expect run_command("amend M1 --account DE02 --on 2026-06-01").exit_code == 1
    expect output("history M1").lines()[1].contains(`account "DE01"`)
  })
}

test "a mandate can go back to an account, by an amendment that differs in its date or its details" {
  difference = each("--on 2026-06-02", "--on 2026-06-01 --debtor 'Ann Lee'")
  with_tool(() => {
    _ = output(registration("M1", "2026-01-01"))
    for account in ["DE02", "DE03"] { _ = output(amendment(account)) }
    expect output("amend M1 --account DE02 {difference}").starts_with("recorded")
    expect output("history M1").lines()[1].contains(`account "DE02"`)
  })
}
