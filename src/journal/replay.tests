import system { FakeDisk }
import rules/changes { Amendment }
import server/wal
import ./examples { open_and_close, registration, staged, submission, today }
import ./journal { create, history, read }
import ./log_files { log_name }

with Fs, Disk, FileInfo, FileControl = FakeDisk.new()

test "a journal in which an earlier version recorded an amendment twice still replays" {
  changes: List<Change> = [registration("M1")] + ["DE02", "DE03", "DE02"].map(account => Change {
    mandate: "M1",
    on: today,
    action: :amend(Amendment { account }),
  })

  var log = wal.open_blocking("data", log_name, _ => true)
  for change in changes { log.append(record.saved(today, [change])) }

  _ = take log

  expect history("data", "M1").map(event => event.change) == changes
  expect staged([]).commit().mandates["M1"].details.account == "DE02"
}

test "a journal in which an earlier version recorded an outdated amendment still replays" {
  next_day = Date { ..today, day: 2 }
  changes: List<Change> = [
    registration("M1"),
    Change { mandate: "M1", on: next_day, action: :amend(Amendment { account: "DE01" }) },
    Change { mandate: "M1", on: today, action: :amend(Amendment { account: "DE02" }) },
  ]

  var log = wal.open_blocking("data", log_name, _ => true)
  log.append(record.saved(next_day, changes))
  _ = take log

  expect read("data").mandates["M1"].details.account == "DE02"
}

test "a record that can't be read, or that breaks the rules, stops the replay" {
  cancellation = Change { mandate: "M9", on: today, action: :cancel }
  breaks_rules = record.saved(today, [cancellation])
  twice = List.filled(2, registration("M1"))
  repeats = record.saved(today, twice)
  hold = Entry.hold(submission("M1"), :unknown_mandate)
  holds_twice = record.saved(today, [], [hold, hold])
  breaks_rules_later = record.saved(today, [], [hold, :change(cancellation)])
  var log = wal.open_blocking("data", log_name, _ => true)
  log.append(
    each(breaks_rules, repeats, holds_twice, breaks_rules_later, copy "not a record".bytes)
  )
  _ = take log
  expect read("data") fails :damaged(_)
  expect open_and_close() fails :damaged(_)
  expect create("data") fails :damaged(_)
}
