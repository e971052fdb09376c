fn lapse_text(since: Str) -> Text {
  date = Date.read(since) else panic("the test gives a date")
  "{lapse_date(date)}"
}

test "a mandate lapses on the same day of the month, three years on" {
  expect lapse_text("2024-01-31") == "2027-01-31"
  expect lapse_text("2023-12-01") == "2026-12-01"
  expect lapse_text("9996-12-31") == "9999-12-31"
}

test "the day is clamped to the end of the month, and never pushed out to it" {
  expect lapse_text("2024-02-29") == "2027-02-28"
  expect lapse_text("2025-02-28") == "2028-02-28"
}
