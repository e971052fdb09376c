// Compares the register with a plain model, which keeps only the list of a mandate's accepted
// changes, and works everything out from it afresh.
import random
import time { Date }
import ./changes { Action, Amendment, Change, Id, Outcome }
import ./examples { ann, day }
import ./register { Register }

const today = Date { year: 2030, month: 2, day: 28 }

type Model { accepted: List<Change> = [], redundant: List<Change> = [], is_lapsed: Bool = false }

fn Model.date_of(self, action: Action) -> Date? {
  @accepted.first_where(change => change.action == action)?.on
}

fn Model.submission(self, id: Id) -> Change? {
  @accepted.first_where(change => change.action is :submit(other, _) and other == id)
}

fn Model.is_active(self) -> Bool { not @is_lapsed and @date_of(:cancel) is none }

fn Model.lapse_date(self) -> Date {
  settled = @accepted.filter(
    change => change.action is :settle(id) and @date_of(:mark_returned(id)) is none
  )
  since = settled.map(change => change.on).max() else @accepted[0].on

  // Only February 29 can be missing three years later.
  Date.of(since.year + 3, since.month, since.day)
    else Date { year: since.year + 3, month: 2, day: 28 }
}

fn Model.account(self) -> Text {
  var account = ann().account
  for change in @accepted {
    if change.action is :amend(amendment) { account = amendment.account else account }
  }

  account
}

// Returns none for a change that has to be refused.
fn Model.judge(self, change: Change) -> Outcome? {
  on = change.on
  if on > today { return none }
  if @accepted.is_empty() {
    return if change.action is :register(_) { :applied } else { none }
  }

  signed_on = @accepted[0].on
  is_in_force = @is_active() and signed_on <= on and on < @lapse_date()
  is_known = @accepted.has(change) or @redundant.has(change)
  if change.action is :amend(amendment) and is_in_force and amendment.account == @account() {
    return if is_known { :repeat } else { :redundant }
  }

  (is_repeat, is_allowed) = match change.action {
    :register(_) => (is_known and @account() == ann().account, false)
    :amend(_) => (
      false,
      is_in_force
        and not is_known
        and not @accepted.any(other => other.action is :amend(_) and other.on > on)
        and not @redundant.any(other => other.on > on),
    )
    :cancel => (is_known, @is_active() and signed_on <= on)
    :submit(id, _) => (is_known, is_in_force and @submission(id) is none)
    :settle(id) => (is_known, @is_first_report(change, id))
    :mark_returned(id) => (is_known, @is_first_report(change, id))
    :mark_lapsed => (false, @is_active() and on >= @lapse_date())
  }

  if is_repeat { :repeat } else if is_allowed { :applied } else { none }
}

fn Model.is_first_report(self, change: Change, id: Id) -> Bool {
  @submission(id) is some(submitted)
    and submitted.on <= change.on
    and @date_of(change.action) is none
}

fn Model.accept(edit self, change: Change) {
  can_end = match change.action {
    :settle(id) => @date_of(:mark_returned(id)) is none
    :mark_lapsed => true
    else => false
  }

  if can_end and @is_active() and change.on >= @lapse_date() { @is_lapsed = true }

  @accepted.push(change)
}

// The dates are on or next to one another's lapse dates, and come in no order. The last is
// tomorrow.
fn any_change(edit rng: random.Rng) -> Change {
  dates = [
    "2021-02-28", "2024-02-27", "2024-02-28", "2024-02-29", "2024-03-01", "2027-02-27",
    "2027-02-28", "2027-03-01", "2030-02-27", "2030-02-28", "2030-03-01",
  ]
  collection: Id = "C{rng.below(4)}"
  action: Action = match rng.below(40) {
    0 => :cancel
    1 => :mark_lapsed
    2..=5 => :amend(Amendment { account: "DE0{rng.below(3)}" })
    6..=9 => :register(ann())
    10..=23 => :submit(collection, if rng.below(2) == 0 { 5 } else { 6 })
    24..=35 => :settle(collection)
    else => :mark_returned(collection)
  }

  Change { mandate: "M{rng.below(2)}", on: day(dates[rng.below(dates.size)]), action }
}

test "the register agrees with a plain model" (seed: u64) {
  var rng = random.new(seed), real = Register.new(), models = Map<Id, Model>()
  for _ in 0..300 {
    change = any_change(edit rng)
    edit model = models.get_or_insert(change.mandate, Model {})
    outcome = try_apply(edit real, change)
    expect outcome == model.judge(change)
    if outcome == :applied { model.accept(change) }
    if outcome == :redundant { model.redundant.push(change) }

    found = real.mandates.get(change.mandate) else {
      expect model.accepted.is_empty()
      continue
    }

    expect found.lapse_date() == model.lapse_date()
    expect found.details.account == model.account()
    expect (found.status is :active, found.status is :lapsed)
      == (model.is_active(), model.is_lapsed)
    expect real.due_by(change.on).has(change.mandate)
      == (model.is_active() and model.lapse_date() <= change.on)
  }
}

fn try_apply(edit real: Register, change: Change) -> Outcome? {
  real.apply_new(change, today) catch _ { none }
}
