import ./changes { Amendment, Details }
import ./examples { ann, day }

fn Register.make(edit self, mandate: Id, on: Str, action: changes.Action) -> Outcome {
  @apply(Change { mandate, on: day(on), action }, day("2027-03-01"))
}

test "an id is registered once, and the same registration again is a repeat" {
  var register = Register.new()
  expect register.make("M1", "2026-01-01", :register(ann())) == :applied
  expect register.make("M1", "2026-01-01", :register(ann())) == :repeat
  expect register.make("M1", "2026-01-02", :register(ann())) fails :mandate_id_taken
  bob = Details { ..ann(), debtor: "Bob" }
  expect register.make("M1", "2026-01-01", :register(bob)) fails :mandate_id_taken
}

test "registering a cancelled mandate again doesn't bring it back" {
  var register = Register.new()
  _ = register.make("M1", "2026-01-01", :register(ann()))
  _ = register.make("M1", "2026-02-01", :cancel)
  expect register.make("M1", "2026-01-01", :register(ann())) == :repeat
  expect register.make("M1", "2026-03-01", :submit("a", 10)) fails :cancelled
}

test "a change needs a mandate, and a date that has come" {
  var register = Register.new()
  expect register.make("M1", "2027-03-01", :cancel) fails :unknown_mandate
  expect register.make("M1", "2027-03-02", :register(ann())) fails :in_future
  expect register.make("M1", "2027-03-01", :register(ann())) == :applied
  expect register.make("M1", "2030-03-01", :mark_lapsed) fails :in_future
}

test "an amendment that changed nothing holds off only older ones that contradict it" {
  var register = Register.new()
  _ = register.make("M1", "2026-01-01", :register(ann()))
  expect register.make("M1", "2026-06-10", :amend(Amendment { account: "DE01" })) == :redundant

  move = Amendment { account: "DE02" }
  expect register.make("M1", "2026-06-09", :amend(move)) fails :amendment_outdated
  new_name = Amendment { debtor: "Ann Ray", account: "DE01" }
  expect register.make("M1", "2026-06-09", :amend(new_name)) == :applied
  expect register.make("M1", "2026-06-10", :amend(move)) == :applied
}

fn row(mandate: Id, on: Str, action: changes.Action) -> Change {
  Change { mandate, on: day(on), action }
}

test "a held row keeps its number and its first reason, and touches no mandate" {
  var register = Register.new()
  _ = register.make("M1", "2026-01-01", :register(ann()))
  mandates = copy register.mandates
  first = row("M1", "2026-02-01", :settle("a"))
  second = row("M1", "2026-02-02", :settle("a"))

  expect register.hold(first, :unknown_collection, day("2027-02-01"))
  expect register.hold(second, :unknown_collection, day("2027-02-01"))
  expect not register.hold(first, :before_submission, day("2027-02-02"))

  expect (register.held.number_of(first), register.held.number_of(second)) == (1, 2)
  expect register.held.rows[first]
    == held.HeldRow { reason: :unknown_collection, held_on: day("2027-02-01") }
  expect register.mandates == mandates
}

test "a row waits until the very same change is recorded" {
  var register = Register.new()
  amounts: List<changes.Amount> = [10, 11]
  for amount in amounts {
    _ = register.hold(
      row("M1", "2026-02-01", :submit("a", amount)),
      :unknown_mandate,
      day("2027-02-01"),
    )
  }

  _ = register.make("M1", "2026-01-01", :register(ann()))
  _ = register.make("M1", "2026-02-01", :submit("a", 11))
  expect register.held.rows.map((_, held_row) => held_row.state)
    == [:waiting, :recorded(day("2027-03-01"))]
}

test "a change that's recorded can't be held" {
  var register = Register.new()
  _ = register.make("M1", "2026-01-01", :register(ann()))
  actions: List<changes.Action> = [:submit("a", 10), :settle("a"), :mark_returned("a")]
  for action in actions {
    _ = register.make("M1", "2027-03-01", action)
    expect not register.hold(row("M1", "2027-03-01", action), :in_future, day("2027-02-28"))
    expect register.hold(row("M1", "2027-03-02", action), :in_future, day("2027-02-28"))
  }
}

// M1 lapses on 2023-01-31, and has submitted the collections a and b.
fn with_held(changes: [Change]) -> Register {
  var register = Register.new()
  _ = register.make("M1", "2020-01-31", :register(ann()))
  ids: List<Id> = ["a", "b"]
  for id in ids { _ = register.make("M1", "2022-01-01", :submit(id, 10)) }
  for change in changes {
    _ = register.hold(change, :unknown_collection, day("2027-02-01"))
  }

  register
}

test "nothing marks a mandate as lapsed while an earlier settlement is waiting" {
  var register = with_held([row("M1", "2023-01-30", :settle("c"))])
  expect register.make("M1", "2023-01-31", :mark_lapsed) fails :settlement_held
  expect register.make("M1", "2023-01-31", :settle("a")) fails :settlement_held
  expect register.make("M1", "2023-01-30", :mark_lapsed) fails :not_dormant
  expect register.make("M1", "2023-01-31", :settle("d")) fails :unknown_collection
  expect register.make("M1", "2023-01-31", :submit("d", 10)) fails :lapsed
  expect register.due_by(day("2023-01-31")) == ["M1"]

  // Neither of these settlements would end it.
  _ = register.make("M1", "2023-01-01", :mark_returned("b"))
  expect register.make("M1", "2023-01-31", :settle("b")) == :applied
  expect register.make("M1", "2023-02-01", :cancel) == :applied
  expect register.make("M1", "2023-01-31", :settle("a")) == :applied
}

test "a mandate waits for the lowest number among its own settlements before its lapse date" {
  others = [
    row("M2", "2023-01-30", :settle("c")),
    row("M1", "2023-01-31", :settle("c")),
    row("M1", "2023-01-30", :submit("a", 11)),
    row("M1", "2023-01-30", :mark_returned("c")),
  ]
  expect with_held(others).awaited_settlement("M1", day("2027-03-01")) is none

  timely = [row("M1", "2023-01-30", :settle("c")), row("M1", "2019-01-01", :settle("c"))]
  register = with_held(others[..] + timely)
  expect register.awaited_settlement("M1", day("2023-01-31")) == 5
  expect register.awaited_settlement("M1", day("2023-01-30")) is none
}

test "a held settlement is compared with the lapse date as it stands" {
  var register = with_held([row("M1", "2024-01-01", :settle("c"))])
  _ = register.make("M1", "2022-06-01", :settle("a"))
  expect register.make("M1", "2027-03-01", :mark_lapsed) fails :settlement_held
  _ = register.make("M1", "2022-06-09", :mark_returned("a"))
  expect register.make("M1", "2027-03-01", :mark_lapsed) == :applied
}
