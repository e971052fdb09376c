// What the tests of the journal share.
import time { Date }
import rules/changes { Change, Details, Id }
import ./batch { Batch }
import ./journal { read }

pub const today = Date { year: 2027, month: 3, day: 1 }

pub fn registration(mandate: Id) -> Change {
  details = Details { debtor: "Ann Lee", account: "DE01", creditor_reference: "GYM-1" }
  Change { mandate, on: today, action: :register(details) }
}

pub fn submission(mandate: Id) -> Change { Change { mandate, on: today, action: :submit("C1", 5) } }

pub fn staged(ids: [Id]) -> Batch {
  var batch = Batch.begin("data", today)
  for id in ids {
    _ = batch.stage(registration(id)) catch _ { panic("the rules allow it") }
  }

  batch
}

pub fn recorded_ids() -> List<Id> { read("data").mandates.keys() }

pub fn open_and_close() { Batch.begin("data", today).abandon() }
