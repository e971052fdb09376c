// The calendar rule for when a dormant mandate lapses.
pub module

import time { Date }

const dormant_months = 36

// A date on which something happened to a mandate. A Date ends with the year 9999, so a later one
// than this would have no lapse date.
pub type EventDate = Date where it.year <= 9996, "has to be before the year 9997"

// Returns the day on which a mandate lapses if it has been dormant from `since` on.
pub fn lapse_date(since: EventDate) -> Date {
  claim result.year == since.year + 3 and result.month == since.month
  claim result.day == min(since.day, time.month_length(result.year, result.month))
  claim never panics

  since.plus_months(dormant_months) else panic("an EventDate leaves room for 36 more months")
}
