// The marketplace's clock. Every month has 30 days, so that months can be compared.

// Hours since the lead took over, on January 1. The months before that are negative.
pub type Hour = Int

pub const day = 24
pub const month = 30 * day
pub const months_a_year = 12
pub const year = months_a_year * month

// The clock moves this many hours at a time.
pub const step = 6

const month_names: List<Text> = [
  "January", "February", "March", "April", "May", "June",
  "July", "August", "September", "October", "November", "December",
]

// January of the lead's year is 0, and the December before it is -1.
pub fn month_of(hour: Hour) -> Int { hour.floor_div(month) }

pub fn month_name(index: Int) -> Text { month_names[index.floor_mod(months_a_year)] }

pub fn short_month_name(index: Int) -> Text { month_name(index).first_bytes(3) }

pub fn date(hour: Hour) -> Text {
  "{month_name(month_of(hour))} {hour.floor_mod(month) / day + 1}"
}

// A length of time, such as "18 h" or "2 d 6 h".
pub fn span(hours: Int) -> Text {
  (days, rest) = (hours / day, hours % day)
  if days == 0 { "{rest} h" } else if rest == 0 { "{days} d" } else { "{days} d {rest} h" }
}

expect [date(0), date(23), date(24)] == ["January 1", "January 1", "January 2"]
expect [date(-1), date(month), date(year - 1)] == ["December 30", "February 1", "December 30"]
expect [span(0), span(18), span(48), span(54)] == ["0 h", "18 h", "2 d", "2 d 6 h"]
