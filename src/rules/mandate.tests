import ./examples { ann, day }

// This one lapses on 2023-01-15, unless a collection settles.
fn signed() -> Mandate { Mandate.new(ann(), day("2020-01-15")) }

fn Mandate.collect(edit self, id: Id, on: Str) {
  expect @submit(id, 10, day(on)) == :applied
  expect @settle(id, day(on)) == :applied
}

test "the clock runs from signing until a collection settles" {
  var mandate = signed()
  expect mandate.submit("a", 10, day("2021-03-01")) == :applied
  expect mandate.lapse_date() == day("2023-01-15")
  expect mandate.settle("a", day("2021-03-04")) == :applied
  expect mandate.lapse_date() == day("2024-03-04")
}

test "the latest settlement counts, whichever is reported last" {
  var mandate = signed()
  mandate.collect("b", "2022-06-01")
  mandate.collect("a", "2021-06-01")
  expect mandate.lapse_date() == day("2025-06-01")
}

test "a returned collection leaves the lapse date alone, even if it settles afterwards" {
  var mandate = signed()
  _ = mandate.submit("a", 10, day("2022-03-01"))
  expect mandate.mark_returned("a", day("2022-03-03")) == :applied
  expect mandate.settle("a", day("2022-03-04")) == :applied
  expect mandate.lapse_date() == day("2023-01-15")
}

test "a settlement and a return are accepted in either order, and never give more time" {
  dates = ["2022-03-01", "2022-03-04", "2023-01-14", "2023-01-15", "2026-01-01"]
  (settled_on, returned_on) = (day(each(dates)), day(each(dates)))
  var settled_first = signed()
  _ = settled_first.submit("a", 10, day("2022-03-01"))
  var returned_first = copy settled_first

  expect settled_first.settle("a", settled_on) == :applied
  expect settled_first.mark_returned("a", returned_on) == :applied
  expect returned_first.mark_returned("a", returned_on) == :applied
  expect returned_first.settle("a", settled_on) == :applied

  expect settled_first.collections == returned_first.collections
  expect settled_first.lapse_date() == day("2023-01-15")
  expect returned_first.summary() == signed().summary()
}

test "a return takes back only the time that its own settlement gave" {
  var mandate = signed()
  mandate.collect("a", "2021-06-01")
  mandate.collect("b", "2022-06-01")
  mandate.collect("same-day", "2022-06-01")
  for (id, lapse_date) in [("b", "2025-06-01"), ("same-day", "2024-06-01"), ("a", "2023-01-15")] {
    expect mandate.mark_returned(id, day("2022-07-01")) == :applied
    expect mandate.lapse_date() == day(lapse_date)
  }
}

test "a collection is refused from the lapse date on, even before the mandate is marked" {
  var mandate = signed()
  expect mandate.submit("a", 10, day("2020-01-14")) fails :before_signing
  expect mandate.submit("a", 10, day("2023-01-15")) fails :lapsed
  expect mandate.submit("a", 10, day("2023-01-14")) == :applied
}

test "a lapsed mandate takes no collection, and a settlement doesn't bring it back" {
  var mandate = signed()
  _ = mandate.submit("a", 10, day("2023-01-10"))
  expect mandate.mark_lapsed(day("2023-01-14")) fails :not_dormant
  expect mandate.mark_lapsed(day("2023-01-15")) == :applied
  expect mandate.settle("a", day("2023-01-12")) == :applied
  expect mandate.status == :lapsed
  expect mandate.submit("b", 10, day("2023-01-13")) fails :lapsed
}

test "a settlement on the lapse date is too late, even before the mandate is marked" {
  var mandate = signed()
  _ = mandate.submit("a", 10, day("2023-01-10"))
  expect mandate.settle("a", day("2023-01-15")) == :applied
  expect mandate.status == :lapsed
}

test "a report that's given again is a repeat, and one that contradicts it is refused" {
  var mandate = signed()
  mandate.collect("a", "2021-06-01")
  expect mandate.settle("a", day("2021-06-02")) fails :already_settled
  _ = mandate.mark_returned("a", day("2021-06-05"))

  expect mandate.submit("a", 10, day("2021-06-01")) == :repeat
  expect mandate.settle("a", day("2021-06-01")) == :repeat
  expect mandate.mark_returned("a", day("2021-06-05")) == :repeat
  expect mandate.submit("a", 11, day("2021-06-01")) fails :collection_id_taken
  expect mandate.mark_returned("a", day("2021-06-06")) fails :already_returned
  expect mandate.lapse_date() == day("2023-01-15")
}

test "a collection has to be submitted before it's settled or returned" {
  var mandate = signed()
  expect mandate.settle("a", day("2021-06-01")) fails :unknown_collection
  expect mandate.mark_returned("a", day("2021-06-01")) fails :unknown_collection
  _ = mandate.submit("a", 10, day("2021-06-02"))
  expect mandate.settle("a", day("2021-06-01")) fails :before_submission
  expect mandate.mark_returned("a", day("2021-06-01")) fails :before_submission
}

test "an amendment replaces only what it names, and leaves the clock alone" {
  var mandate = signed()
  expect mandate.amend(Amendment { account: "DE02" }, day("2021-01-01")) == :applied
  expect mandate.details == Details { ..ann(), account: "DE02" }
  expect mandate.amend(Amendment { account: "DE02" }, day("2021-01-01")) == :repeat
  expect mandate.amend(Amendment { account: "DE01" }, day("2021-01-01")) == :applied
  expect mandate.lapse_date() == day("2023-01-15")
}

test "an amendment can't be dated before the last one, or outside the mandate's life" {
  var mandate = signed()
  new_name = Amendment { debtor: "Ann Ray" }
  expect mandate.amend(new_name, day("2020-01-14")) fails :before_signing
  expect mandate.amend(new_name, day("2023-01-15")) fails :lapsed
  _ = mandate.amend(Amendment { creditor_reference: "GYM-2" }, day("2021-01-02"))
  expect mandate.amend(new_name, day("2021-01-01")) fails :before_amendment
}

test "a cancelled mandate takes nothing new, but a collection under way can finish" {
  var mandate = signed()
  _ = mandate.submit("a", 10, day("2021-03-02"))
  expect mandate.cancel(day("2020-01-14")) fails :before_signing
  expect mandate.cancel(day("2021-03-01")) == :applied
  expect mandate.cancel(day("2021-03-01")) == :repeat
  expect mandate.cancel(day("2021-03-02")) fails :cancelled
  expect mandate.submit("b", 10, day("2021-02-01")) fails :cancelled
  expect mandate.amend(Amendment { account: "DE02" }, day("2021-03-05")) fails :cancelled
  expect mandate.settle("a", day("2021-03-05")) == :applied
  expect mandate.mark_lapsed(day("2030-01-01")) fails :not_dormant
  expect mandate.status == :cancelled(day("2021-03-01"))
}

test "a cancellation after the lapse date stands when a settlement is reported late" {
  var mandate = signed()
  _ = mandate.submit("a", 10, day("2023-01-10"))
  expect mandate.cancel(day("2023-01-16")) == :applied
  expect mandate.settle("a", day("2023-01-12")) == :applied
  expect mandate.submit("b", 10, day("2023-02-01")) fails :cancelled
}

test "an imported last collection restarts the clock, however long after signing" {
  (on, last_day, lapse_date) = each(
    ("2020-01-15", "2023-01-14", "2023-01-15"),
    ("2023-01-15", "2026-01-14", "2026-01-15"),
    ("2032-02-29", "2035-02-27", "2035-02-28"),
  )
  var mandate = signed()
  expect mandate.import_last_collected(day(on)) == :applied
  expect mandate.lapse_date() == day(lapse_date)
  expect mandate.submit("a", 10, day(lapse_date)) fails :lapsed
  expect mandate.submit("a", 10, day(last_day)) == :applied
  expect mandate.mark_lapsed(day(last_day)) fails :not_dormant
  expect mandate.mark_lapsed(day(lapse_date)) == :applied
}

test "a mandate gets one last collection, which isn't before signing" {
  var mandate = signed()
  expect mandate.import_last_collected(day("2020-01-14")) fails :before_signing
  expect mandate.import_last_collected(day("2020-01-15")) == :applied
  expect mandate.import_last_collected(day("2020-01-15")) == :repeat
  expect mandate.import_last_collected(day("2020-01-16")) fails :last_collected_set
  expect mandate.import_last_collected(day("2020-01-14")) fails :before_signing
}

test "a later settlement counts instead of the imported one, until it's returned" {
  is_imported_first = each(true, false)
  var mandate = signed()
  if is_imported_first { _ = mandate.import_last_collected(day("2021-06-01")) }
  mandate.collect("a", "2022-06-01")
  _ = mandate.import_last_collected(day("2021-06-01"))
  expect mandate.lapse_date() == day("2025-06-01")
  _ = mandate.mark_returned("a", day("2022-06-05"))
  expect mandate.lapse_date() == day("2024-06-01")
}

test "an imported last collection doesn't bring back a mandate that has ended" {
  var lapsed = signed(), cancelled = signed()
  _ = lapsed.mark_lapsed(day("2027-01-01"))
  _ = cancelled.cancel(day("2027-01-01"))
  expect lapsed.import_last_collected(day("2026-11-03")) == :applied
  expect cancelled.import_last_collected(day("2026-11-03")) == :applied
  expect lapsed.submit("a", 10, day("2026-12-01")) fails :lapsed
  expect cancelled.submit("a", 10, day("2026-12-01")) fails :cancelled
}

test "only a returned collection of the very same day takes back an imported last collection" {
  (settled_on, lapse_date) =
    each(("2022-05-31", "2025-06-01"), ("2022-06-01", "2024-06-01"), ("2022-06-02", "2025-06-01"))
  var mandate = signed()
  _ = mandate.import_last_collected(day("2022-06-01"))
  mandate.collect("good", "2021-06-01")
  _ = mandate.submit("a", 10, day("2022-05-30"))
  _ = mandate.mark_returned("a", day("2022-06-01"))
  expect mandate.lapse_date() == day("2025-06-01")
  _ = mandate.settle("a", day(settled_on))
  expect mandate.summary() == Summary { ..signed().summary(), lapse_date: day(lapse_date) }
}
