// Values that the tests of the rules share.
import time { Date }
import ./changes { Details }
import ./dormancy { EventDate }

pub fn day(text: Str) -> EventDate { Date.read(text) else panic("the test gives a date") }

pub fn ann() -> Details {
  Details { debtor: "Ann Lee", account: "DE01", creditor_reference: "GYM-1" }
}
