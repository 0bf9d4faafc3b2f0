// The year, month by month.
import ../market/calendar
import ../year { Year }
import ./measure { Measure }
import ./tally { Period, Tally }

pub data Figures { yours: Tally, habit: Tally }

// `alone` is the month by itself, and `so_far` is the year up to the month's end.
pub data Month { index: Int, alone: Figures, so_far: Figures, is_over: Bool }

pub fn begun(current: Year) -> List<Month> {
  List.filled_by(current.months_begun(), index => Month {
    index,
    alone: figures(current, tally.month(index)),
    so_far: figures(current, Period { from: 0, to: tally.month(index).to }),
    is_over: current.now() >= tally.month(index).to,
  })
}

// Departures add up toward a limit for the year. The other measures are rates.
pub fn Month.figures_for(self, it: Measure) -> Figures {
  if it == :departures { @so_far } else { @alone }
}

pub fn has_change(current: Year, index: Int) -> Bool {
  current.changes.any(change => calendar.month_of(change.at) == index)
}

fn figures(current: Year, period: Period) -> Figures {
  Figures { yours: current.tally(period), habit: current.untouched_tally(period) }
}
