import random
import ../console/preset { Preset }
import ../market/calendar
import ../year { Year }

fn expect_to_match_the_tiles(played: Year, period: Period) {
  (lines, sum) = (of(played.world.market, played.early_winners, period), played.tally(period))
  expect lines.count(it => not it.is_here) == sum.worn_out + sum.gave_up
  expect lines.sum(it => it.hires) == sum.filled
  expect lines.sum(it => it.unpaid_hours) == sum.unpaid_hours
}

test "in any market, the people's departures, hires and unpaid hours add up to the tiles'" {
  set_time_limit(120s)
  var dice = random.new(1)
  for _ in 0..40 {
    var played = Year(1 + dice.below(9999))
    expect_to_match_the_tiles(played, tally.month(-1))
    played.set_policy(Preset.all[dice.below(Preset.all.size)].settings())
    for hour in [calendar.step, calendar.day + dice.below(calendar.month)] {
      played.advance_to(hour)
      expect_to_match_the_tiles(played, tally.whole_year)
    }
  }
}
