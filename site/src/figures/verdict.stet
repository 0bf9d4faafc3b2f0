// The words of the report at the year's end.
import ./measure { Measure }
import ./tally { Tally }

pub table headline(goals_met: Int) -> Str {
  4     => "Enough invitations, and no more"
  3     => "One goal short"
  1..=2 => "Still looking for the balance"
  else  => "A hard year for everyone"
}

// What lies behind a figure.
pub fn detail(it: Measure, sum: Tally) -> Text {
  match it {
    :filled => "{sum.filled.with_commas()} clients hired someone, and {(sum.closed - sum.filled).with_commas()} left."
    :unpaid => "{sum.invitations.with_commas()} invitations led to {sum.unpaid_hours.with_commas()} hours of unpaid proposals."
    :concentration => "The early winners took {sum.early_wins.with_commas()} of the {sum.filled.with_commas()} jobs."
    :departures => "{sum.worn_out} left worn out, and {sum.overlooked} gave up waiting."
  }
}

// What to try next time, if the goal was missed.
pub fn advice(it: Measure, sum: Tally) -> Text {
  match it {
    :filled => "Try more waves or larger ones, above all in the summer."
    :unpaid => "Try smaller waves a day apart, so that a client can hire before the next goes out."
    :concentration => "Try a tighter inbox limit, so that work spills over from the favorites."
    :departures if sum.worn_out > sum.overlooked => "Try asking for fewer proposals."
    :departures => "Try keeping more seats for newcomers, and a tighter inbox limit."
  }
}

expect advice(:departures, Tally { worn_out: 30, overlooked: 2 }).contains("fewer proposals")
expect advice(:departures, Tally { worn_out: 2, overlooked: 30 }).contains("newcomers")
