// Compares the register with a plain model, which keeps only the list of a mandate's accepted
// changes and of its waiting rows, and works everything out from those afresh.
import random
import time { Date }
import ./changes { Action, Amendment, Change, Id, Outcome }
import ./examples { ann, day }
import ./old_journals { Rules }
import ./register { Register }

const today = Date { year: 2030, month: 2, day: 28 }

type Model {
  accepted: List<Change> = [],
  redundant: List<Change> = [],
  waiting: List<Change> = [],
  is_lapsed: Bool = false,
  // Those that judge the next change.
  rules: Rules = :corrected,
}

fn Model.date_of(self, action: Action) -> Date? {
  @accepted.first_where(change => change.action == action)?.on
}

fn Model.submission(self, id: Id) -> Change? {
  @accepted.first_where(change => change.action is :submit(other, _) and other == id)
}

fn Model.is_active(self) -> Bool { not @is_lapsed and @date_of(:cancel) is none }

fn Model.was_returned(self, settled_on: Date) -> Bool {
  @accepted.any(
    change => change.action is :mark_returned(id) and @date_of(:settle(id)) == settled_on
  )
}

fn Model.lapse_date(self, rules: Rules = :corrected) -> Date {
  settled = @accepted.filter(
    change => (change.action is :import_last_collected
        and (rules is :original or not @was_returned(change.on)))
      or (change.action is :settle(id) and @date_of(:mark_returned(id)) is none)
  )
  since = settled.map(change => change.on).max() else @accepted[0].on

  // Only February 29 can be missing three years later.
  Date.of(since.year + 3, since.month, since.day)
    else Date { year: since.year + 3, month: 2, day: 28 }
}

fn Model.account(self) -> Text {
  var account = ann().account
  for change in @accepted {
    if change.action is :amend(amendment) { account = amendment.account else account }
  }

  account
}

// Returns none for a change that has to be refused.
fn Model.judge(self, change: Change) -> Outcome? {
  on = change.on
  if on > today { return none }
  if @accepted.is_empty() {
    return if change.action is :register(_) { :applied } else { none }
  }

  signed_on = @accepted[0].on
  is_in_force = @is_active() and signed_on <= on and on < @lapse_date(@rules)
  is_known = @accepted.has(change) or @redundant.has(change)
  if change.action is :amend(amendment) and is_in_force and amendment.account == @account() {
    return if is_known { :repeat } else { :redundant }
  }

  (is_repeat, is_allowed) = match change.action {
    :register(_) => (is_known and @account() == ann().account, false)
    :amend(_) => (
      false,
      is_in_force
        and not is_known
        and not @accepted.any(other => other.action is :amend(_) and other.on > on)
        and not @redundant.any(other => other.on > on),
    )
    :cancel => (is_known, @is_active() and signed_on <= on)
    :submit(id, _) => (is_known, is_in_force and @submission(id) is none)
    :settle(id) => (is_known, @is_first_of_its_kind(change, id))
    :mark_returned(id) => (is_known, @is_first_of_its_kind(change, id))
    :mark_lapsed => (false, @is_active() and on >= @lapse_date(@rules))
    :import_last_collected => (is_known, signed_on <= on and @date_of(change.action) is none)
  }

  if is_repeat { return :repeat }
  if not is_allowed or (@is_ended_by(change) and not @timely_settlements().is_empty()) {
    return none
  }

  :applied
}

fn Model.timely_settlements(self) -> List<Change> {
  @waiting.filter(row => row.action is :settle(_) and row.on < @lapse_date(@rules))
}

fn Model.is_first_of_its_kind(self, change: Change, id: Id) -> Bool {
  @submission(id) is some(submitted)
    and submitted.on <= change.on
    and @date_of(change.action) is none
}

fn Model.is_ended_by(self, change: Change) -> Bool {
  can_end = match change.action {
    :settle(id) => @date_of(:mark_returned(id)) is none
    :mark_lapsed => true
    else => false
  }

  can_end and @is_active() and change.on >= @lapse_date(@rules)
}

fn Model.accept(edit self, change: Change) {
  if @is_ended_by(change) { @is_lapsed = true }
  @accepted.push(change)
  @waiting.retain(row => row != change)
}

// The dates are on or next to one another's lapse dates, and come in no order. The last is
// tomorrow.
fn any_change(edit rng: random.Rng, imports_dates: Bool) -> Change {
  dates = [
    "2021-02-28", "2024-02-27", "2024-02-28", "2024-02-29", "2024-03-01", "2027-02-27",
    "2027-02-28", "2027-03-01", "2030-02-27", "2030-02-28", "2030-03-01",
  ]
  collection: Id = "C{rng.below(4)}"
  action: Action = match rng.below(if imports_dates { 42 } else { 40 }) {
    0 => :cancel
    1 => :mark_lapsed
    2..=5 => :amend(Amendment { account: "DE0{rng.below(3)}" })
    6..=9 => :register(ann())
    10..=23 => :submit(collection, if rng.below(2) == 0 { 5 } else { 6 })
    24..=35 => :settle(collection)
    36..=39 => :mark_returned(collection)
    else => :import_last_collected
  }

  Change { mandate: "M{rng.below(2)}", on: day(dates[rng.below(dates.size)]), action }
}

test "the register agrees with a plain model" (
  seed: u64,
  holds_rows: Bool,
  imports_dates: Bool,
  is_upgraded: Bool,
) {
  var rng = random.new(seed), real = Register.new(), models = Map<Id, Model>()
  var ever_held = List<Change>()
  for step in 0..300 {
    if not ever_held.is_empty() and rng.below(3) == 0 {
      at = rng.below(ever_held.size)
      edit owner = models[ever_held[at].mandate]
      was_waiting = owner.waiting.has(ever_held[at])
      is_dismissed = (real.dismiss(at + 1, "no", today) is :applied) catch _ { false }
      expect is_dismissed == was_waiting
      owner.waiting.retain(row => row != ever_held[at])
    }

    change = any_change(edit rng, imports_dates)
    edit model = models.get_or_insert(change.mandate, Model {})
    model.rules = if is_upgraded and step < 200 { :original } else { :corrected }

    // The replay is never given an amendment that was refused, and would accept some.
    if model.rules is :original and change.action is :amend(_) and model.judge(change) is none {
      continue
    }

    outcome = try_apply(edit real, change, model.rules)
    expect outcome == model.judge(change)
    if outcome == :applied { model.accept(change) }
    if outcome == :redundant { model.redundant.push(change) }
    if holds_rows
        and outcome is none
        and change.action is :submit(_, _) | :settle(_) | :mark_returned(_) {
      is_new = not ever_held.has(change)
      expect real.hold(change, :lapsed, today) == is_new
      if is_new {
        ever_held.push(change)
        model.waiting.push(change)
      }
    }

    expect real.held.number_of(change) == ever_held.find(change).map(at => at + 1)
    expect (real.held.rows.get(change)?.state == :waiting) == model.waiting.has(change)

    found = real.mandates.get(change.mandate) else {
      expect model.accepted.is_empty()
      continue
    }

    expect found.lapse_date() == model.lapse_date()
    expect found.details.account == model.account()
    expect (found.status is :active, found.status is :lapsed)
      == (model.is_active(), model.is_lapsed)
    is_due = model.is_active() and model.lapse_date() <= change.on
    expect real.due_by(change.on).has(change.mandate) == is_due
    awaited =
      model.timely_settlements().map(row => (ever_held.find(row) else panic("it was held")) + 1)
    lapses_on = model.rules.lapse_date_of(found)
    expect lapses_on == model.lapse_date(model.rules)
    expect real.held.awaited_settlement(change.mandate, lapses_on) == awaited.min()
    if model.rules is :corrected {
      expect real.awaited_settlement(change.mandate, change.on)
        == if is_due { awaited.min() } else { none }
    }
  }
}

fn try_apply(edit real: Register, change: Change, rules: Rules) -> Outcome? {
  if rules is :original { return real.replay(:change(change), today, rules) }
  real.apply(change, today) catch _ { none }
}
