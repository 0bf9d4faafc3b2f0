// The words of the report at the year's end.
import ../market/freelancer { Reason }
import ./measure { Measure }
import ./tally { Tally }

pub table headline(goals_met: Int) -> Str {
  4     => "Enough invitations, and no more"
  3     => "One goal short"
  1..=2 => "Still looking for the balance"
  else  => "A hard year for everyone"
}

// What lies behind a figure.
pub fn detail(it: Measure, sum: Tally) -> Text {
  match it {
    :filled => "{sum.filled.with_commas()} clients hired someone, and {(sum.closed - sum.filled).with_commas()} left."
    :unpaid => "{sum.invitations.with_commas()} invitations led to {sum.unpaid_hours.with_commas()} hours of unpaid proposals."
    :concentration => "The early winners took {sum.early_wins.with_commas()} of the {sum.filled.with_commas()} jobs."
    :departures =>
      "{sum.worn_out} left {Reason.worn_out.phrase}, and {sum.gave_up} {Reason.gave_up.phrase}."
  }
}
