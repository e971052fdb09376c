// The text that the command prints.
import rules/mandate { Mandate }

pub fn standing(mandate: Mandate) -> Text {
  match mandate.status {
    :active => "active, lapse date {mandate.lapse_date()}"
    :lapsed => "lapsed"
    :cancelled(on) => "cancelled on {on}"
  }
}
