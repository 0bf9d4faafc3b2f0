// What each month is like. The numbers multiply the usual rates of jobs, sign-ups and replies.
pub table Season | label: Str        | jobs: F64 | signups: F64 | attention: F64 | note: Str {
  steady         | "Steady trade"    | 1.0       | 1.0          | 1.0            | "About five jobs arrive each day."
  spring         | "Spring sign-ups" | 1.0       | 3.0          | 1.0            | "Three times as many newcomers are joining."
  holidays       | "Summer holidays" | 1.0       | 1.0          | 0.5            | "Freelancers check their inboxes half as often."
  rush           | "Autumn rush"     | 1.5       | 1.0          | 1.0            | "Clients are posting 50% more jobs."
}

pub table season_of(month: Int) -> Season {
  2..=3  => :spring
  6..=7  => :holidays
  9..=10 => :rush
  else   => :steady
}
