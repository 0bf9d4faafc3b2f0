// The four figures that the lead is judged by. Each is in tenths, and is rounded before it's
// compared with its goal, so that a goal is met exactly when it looks met.
import ../market/freelancer { Reason }
import ./tally { Tally }

pub table Measure | label: Str               | unit: Str | goal: Int | meaning: Str {
  filled          | "Jobs filled"            | "%"       | 900       | "Jobs that ended in a hire. In the rest, the client left."
  unpaid          | "Unpaid effort per hire" | " h"      | 35        | "Hours spent on proposals that didn't win, for each job filled."
  concentration   | "Early winners' share"   | "%"       | 350       | "Hires that went to the ten who had won the most before January."
  departures      | "Freelancers who left"   | ""        | 250       | "Worn out by unpaid proposals, or tired of never being invited."
}

// None if there's nothing to divide by yet.
pub fn Measure.of(self, sum: Tally) -> Int? {
  match self {
    :filled => tenths(100 * sum.filled, sum.closed)
    :unpaid => tenths(sum.unpaid_hours, sum.filled)
    :concentration => tenths(100 * sum.early_wins, sum.filled)
    :departures => 10 * (sum.worn_out + sum.gave_up)
  }
}

// The part of the measure of departures that's for one reason.
pub fn departures_for(reason: Reason, sum: Tally) -> Int {
  10 * match reason {
    :worn_out => sum.worn_out
    :gave_up => sum.gave_up
  }
}

pub fn Measure.is_met(self, sum: Tally) -> Bool {
  value = @of(sum) else return false
  if self == :filled { value >= @goal } else { value <= @goal }
}

pub fn goals_met(sum: Tally) -> Int { Measure.all.count(measure => measure.is_met(sum)) }

pub fn Measure.show(self, value: Int?) -> Text {
  known = value else return "–"
  if self == :departures { @brief(known) } else { "{known / 10}.{known % 10}{@unit}" }
}

// Like `show`, but with no ".0".
pub fn Measure.brief(self, value: Int) -> Text {
  if value % 10 == 0 { "{value / 10}{@unit}" } else { "{value / 10}.{value % 10}{@unit}" }
}

// A figure as a tip gives it, which for departures is with their two reasons.
pub fn Measure.show_with_reasons(self, sum: Tally) -> Text {
  // The two reasons for leaving add up to the total that's shown.
  claim if self == :departures {
    (worn_out, gave_up) = (sum.worn_out, sum.gave_up)
    result == "{worn_out + gave_up} ({worn_out} worn out, {gave_up} gave up waiting)"
  }

  figure = @show(@of(sum))
  if self != :departures { return figure }
  "{figure} ({sum.worn_out} {Reason.worn_out.phrase}, {sum.gave_up} {Reason.gave_up.phrase})"
}

pub fn Measure.goal_text(self) -> Text {
  "{@brief(@goal)} or {if self == :filled { "more" } else { "less" }}"
}

fn tenths(part: Int, whole: Int) -> Int? {
  if whole == 0 { none } else { (20 * part + whole) / (2 * whole) }
}

test "each figure is worked out, rounded and shown" {
  sum = Tally { closed: 9, filled: 6, early_wins: 1, unpaid_hours: 20, worn_out: 2, gave_up: 5 }
  expect Measure.all.map(it => it.show(it.of(sum))) == ["66.7%", "3.3 h", "16.7%", "7"]
  expect Measure.all.map(it => it.is_met(sum)) == [false, true, true, true]
}

test "with no jobs there's no rate, and no goal for one is met" {
  expect Measure.all.map(it => it.show(it.of(Tally {}))) == ["–", "–", "–", "0"]
  expect goals_met(Tally {}) == 1
}

expect Measure.filled.is_met(Tally { closed: 10, filled: 9 })
expect not Measure.departures.is_met(Tally { gave_up: 26 })
