import ./changes { Action }
import ./examples { ann, day }

// This one lapses on 2023-01-15, unless a collection settles.
fn signed() -> Mandate { Mandate.new(ann(), day("2020-01-15")) }

fn Mandate.make(edit self, on: EventDate, action: Action) -> Outcome {
  @apply(Change { mandate: "M1", on, action }, @lapse_date())
}

fn Mandate.collect(edit self, id: Id, on: Str) {
  expect @make(day(on), :submit(id, 10)) == :applied
  expect @make(day(on), :settle(id)) == :applied
}

test "the clock runs from signing until a collection settles" {
  var mandate = signed()
  expect mandate.make(day("2021-03-01"), :submit("a", 10)) == :applied
  expect mandate.lapse_date() == day("2023-01-15")
  expect mandate.make(day("2021-03-04"), :settle("a")) == :applied
  expect mandate.lapse_date() == day("2024-03-04")
}

test "the latest settlement counts, whichever is reported last" {
  var mandate = signed()
  mandate.collect("b", "2022-06-01")
  mandate.collect("a", "2021-06-01")
  expect mandate.lapse_date() == day("2025-06-01")
}

test "a returned collection leaves the lapse date alone, even if it settles afterwards" {
  var mandate = signed()
  _ = mandate.make(day("2022-03-01"), :submit("a", 10))
  expect mandate.make(day("2022-03-03"), :mark_returned("a")) == :applied
  expect mandate.make(day("2022-03-04"), :settle("a")) == :applied
  expect mandate.lapse_date() == day("2023-01-15")
}

test "a settlement and a return are accepted in either order, and never give more time" {
  dates = ["2022-03-01", "2022-03-04", "2023-01-14", "2023-01-15", "2026-01-01"]
  (settled_on, returned_on) = (day(each(dates)), day(each(dates)))
  var settled_first = signed()
  _ = settled_first.make(day("2022-03-01"), :submit("a", 10))
  var returned_first = copy settled_first

  expect settled_first.make(settled_on, :settle("a")) == :applied
  expect settled_first.make(returned_on, :mark_returned("a")) == :applied
  expect returned_first.make(returned_on, :mark_returned("a")) == :applied
  expect returned_first.make(settled_on, :settle("a")) == :applied

  expect settled_first.collections == returned_first.collections
  expect settled_first.lapse_date() == day("2023-01-15")
  expect returned_first.summary() == signed().summary()
}

test "a return takes back only the time that its own settlement gave" {
  var mandate = signed()
  mandate.collect("a", "2021-06-01")
  mandate.collect("b", "2022-06-01")
  mandate.collect("same-day", "2022-06-01")
  for (id, lapse_date) in [("b", "2025-06-01"), ("same-day", "2024-06-01"), ("a", "2023-01-15")] {
    expect mandate.make(day("2022-07-01"), :mark_returned(id)) == :applied
    expect mandate.lapse_date() == day(lapse_date)
  }
}

test "a collection is refused from the lapse date on, even before the mandate is marked" {
  var mandate = signed()
  expect mandate.make(day("2020-01-14"), :submit("a", 10)) fails :before_signing
  expect mandate.make(day("2023-01-15"), :submit("a", 10)) fails :lapsed
  expect mandate.make(day("2023-01-14"), :submit("a", 10)) == :applied
}

test "a lapsed mandate takes no collection, and a settlement doesn't bring it back" {
  var mandate = signed()
  _ = mandate.make(day("2023-01-10"), :submit("a", 10))
  expect mandate.make(day("2023-01-14"), :mark_lapsed) fails :not_dormant
  expect mandate.make(day("2023-01-15"), :mark_lapsed) == :applied
  expect mandate.make(day("2023-01-12"), :settle("a")) == :applied
  expect mandate.status == :lapsed
  expect mandate.make(day("2023-01-13"), :submit("b", 10)) fails :lapsed
}

test "a settlement on the lapse date is too late, even before the mandate is marked" {
  var mandate = signed()
  _ = mandate.make(day("2023-01-10"), :submit("a", 10))
  expect mandate.make(day("2023-01-15"), :settle("a")) == :applied
  expect mandate.status == :lapsed
}

test "a change that's given again is a repeat, and one that contradicts it is refused" {
  var mandate = signed()
  mandate.collect("a", "2021-06-01")
  expect mandate.make(day("2021-06-02"), :settle("a")) fails :already_settled
  _ = mandate.make(day("2021-06-05"), :mark_returned("a"))

  expect mandate.make(day("2021-06-01"), :submit("a", 10)) == :repeat
  expect mandate.make(day("2021-06-01"), :settle("a")) == :repeat
  expect mandate.make(day("2021-06-05"), :mark_returned("a")) == :repeat
  expect mandate.make(day("2021-06-01"), :submit("a", 11)) fails :collection_id_taken
  expect mandate.make(day("2021-06-06"), :mark_returned("a")) fails :already_returned
  expect mandate.lapse_date() == day("2023-01-15")
}

test "a collection has to be submitted before it's settled or returned" {
  var mandate = signed()
  expect mandate.make(day("2021-06-01"), :settle("a")) fails :unknown_collection
  expect mandate.make(day("2021-06-01"), :mark_returned("a")) fails :unknown_collection
  _ = mandate.make(day("2021-06-02"), :submit("a", 10))
  expect mandate.make(day("2021-06-01"), :settle("a")) fails :before_submission
  expect mandate.make(day("2021-06-01"), :mark_returned("a")) fails :before_submission
}

test "an amendment replaces only what it names, and leaves the clock alone" {
  var mandate = signed()
  expect mandate.make(day("2021-01-01"), :amend(Amendment { account: "DE02" })) == :applied
  expect mandate.details == Details { ..ann(), account: "DE02" }
  expect mandate.make(day("2021-01-01"), :amend(Amendment { account: "DE02" })) == :repeat
  expect mandate.make(day("2021-01-01"), :amend(Amendment { account: "DE01" })) == :applied
  expect mandate.lapse_date() == day("2023-01-15")
}

test "an amendment can't be dated before the last one, or outside the mandate's life" {
  var mandate = signed()
  new_name = Amendment { debtor: "Ann Ray" }
  expect mandate.make(day("2020-01-14"), :amend(new_name)) fails :before_signing
  expect mandate.make(day("2023-01-15"), :amend(new_name)) fails :lapsed
  _ = mandate.make(day("2021-01-02"), :amend(Amendment { creditor_reference: "GYM-2" }))
  expect mandate.make(day("2021-01-01"), :amend(new_name)) fails :before_amendment
}

test "a cancelled mandate takes nothing new, but a collection under way can finish" {
  var mandate = signed()
  _ = mandate.make(day("2021-03-02"), :submit("a", 10))
  expect mandate.make(day("2020-01-14"), :cancel) fails :before_signing
  expect mandate.make(day("2021-03-01"), :cancel) == :applied
  expect mandate.make(day("2021-03-01"), :cancel) == :repeat
  expect mandate.make(day("2021-03-02"), :cancel) fails :cancelled
  expect mandate.make(day("2021-02-01"), :submit("b", 10)) fails :cancelled
  expect mandate.make(day("2021-03-05"), :amend(Amendment { account: "DE02" })) fails :cancelled
  expect mandate.make(day("2021-03-05"), :settle("a")) == :applied
  expect mandate.make(day("2030-01-01"), :mark_lapsed) fails :not_dormant
  expect mandate.status == :cancelled(day("2021-03-01"))
}

test "a cancellation after the lapse date stands when a settlement is reported late" {
  var mandate = signed()
  _ = mandate.make(day("2023-01-10"), :submit("a", 10))
  expect mandate.make(day("2023-01-16"), :cancel) == :applied
  expect mandate.make(day("2023-01-12"), :settle("a")) == :applied
  expect mandate.make(day("2023-02-01"), :submit("b", 10)) fails :cancelled
}

test "an imported last collection restarts the clock, however long after signing" {
  (on, last_day, lapse_date) = each(
    ("2020-01-15", "2023-01-14", "2023-01-15"),
    ("2023-01-15", "2026-01-14", "2026-01-15"),
    ("2032-02-29", "2035-02-27", "2035-02-28"),
  )
  var mandate = signed()
  expect mandate.make(day(on), :import_last_collected) == :applied
  expect mandate.lapse_date() == day(lapse_date)
  expect mandate.make(day(lapse_date), :submit("a", 10)) fails :lapsed
  expect mandate.make(day(last_day), :submit("a", 10)) == :applied
  expect mandate.make(day(last_day), :mark_lapsed) fails :not_dormant
  expect mandate.make(day(lapse_date), :mark_lapsed) == :applied
}

test "a mandate gets one last collection, which isn't before signing" {
  var mandate = signed()
  expect mandate.make(day("2020-01-14"), :import_last_collected) fails :before_signing
  expect mandate.make(day("2020-01-15"), :import_last_collected) == :applied
  expect mandate.make(day("2020-01-15"), :import_last_collected) == :repeat
  expect mandate.make(day("2020-01-16"), :import_last_collected) fails :last_collected_set
  expect mandate.make(day("2020-01-14"), :import_last_collected) fails :before_signing
}

test "a later settlement counts instead of the imported one, until it's returned" {
  is_imported_first = each(true, false)
  var mandate = signed()
  if is_imported_first { _ = mandate.make(day("2021-06-01"), :import_last_collected) }
  mandate.collect("a", "2022-06-01")
  _ = mandate.make(day("2021-06-01"), :import_last_collected)
  expect mandate.lapse_date() == day("2025-06-01")
  _ = mandate.make(day("2022-06-05"), :mark_returned("a"))
  expect mandate.lapse_date() == day("2024-06-01")
}

test "an imported last collection doesn't bring back a mandate that has ended" {
  var lapsed = signed(), cancelled = signed()
  _ = lapsed.make(day("2027-01-01"), :mark_lapsed)
  _ = cancelled.make(day("2027-01-01"), :cancel)
  expect lapsed.make(day("2026-11-03"), :import_last_collected) == :applied
  expect cancelled.make(day("2026-11-03"), :import_last_collected) == :applied
  expect lapsed.make(day("2026-12-01"), :submit("a", 10)) fails :lapsed
  expect cancelled.make(day("2026-12-01"), :submit("a", 10)) fails :cancelled
}

test "only a returned collection of the very same day takes back an imported last collection" {
  (settled_on, lapse_date) =
    each(("2022-05-31", "2025-06-01"), ("2022-06-01", "2024-06-01"), ("2022-06-02", "2025-06-01"))
  var mandate = signed()
  _ = mandate.make(day("2022-06-01"), :import_last_collected)
  mandate.collect("good", "2021-06-01")
  _ = mandate.make(day("2022-05-30"), :submit("a", 10))
  _ = mandate.make(day("2022-06-01"), :mark_returned("a"))
  expect mandate.lapse_date() == day("2025-06-01")
  _ = mandate.make(day(settled_on), :settle("a"))
  expect mandate.summary() == Summary { ..signed().summary(), lapse_date: day(lapse_date) }
}
