import system
import zone
import rules/dormancy { EventDate }
import ./failure { Failure }

// Where and when a command runs.
pub data Session { folder: Path, today: EventDate }

pub fn Session.new(folder: Path) -> Session { Session { folder, today: local_date() } }

fn local_date() -> EventDate {
  here = zone.local(system.time_zone()) catch e { fail Failure.bad_input("{e}") }
  EventDate.of(here.to_local(Clock.now()).date) else fail Failure.bad_input("the clock is wrong")
}
