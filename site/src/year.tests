import ./console/preset { Preset }
import ./figures/measure { goals_met }
import ./rehearsal
import ./simulation/fixtures { careful }

type Steps = Int where 0 <= it <= 2

test "a year that's left alone matches the untouched one, and a change parts them" {
  var year = Year(2)
  year.advance_to(calendar.month)
  expect year.world == year.untouched
  year.set_policy(careful)
  year.advance_to(2 * calendar.month)
  expect year.tally(tally.month(0)) == year.untouched_tally(tally.month(0))
  expect year.tally(tally.month(1)) != year.untouched_tally(tally.month(1))
}

test "whatever the lead does, the twin has the same jobs and people, and keeps the old habit" (
  seed: Seed,
  turns: [(u8, Policy); 3],
) {
  set_time_limit(120s)
  var year = Year(seed), yours = World(seed), habit = World(seed)
  for (hours, chosen) in turns {
    year.set_policy(chosen)
    year.advance_to(year.now() + hours)
    while yours.market.now < year.now() {
      yours.advance(chosen)
      habit.advance(Policy {})
    }
  }

  expect year.world == yours and year.untouched == habit
  expect yours.market.jobs.map(job => job.brief) == habit.market.jobs.map(job => job.brief)
  expect yours.market.people.map(it => (it.profile, it.joined_at))
    == habit.market.people.map(it => (it.profile, it.joined_at))
}

test "the early winners are the ten who won most in the two months before January" (seed: Seed) {
  set_time_limit(120s)
  var year = Year(seed)
  year.advance_to(240)
  market = year.world.market
  expect market.people[0].joined_at == -60 * 24

  winners = market.jobs.filter(job => (job.closed_at else 0) < 0).filter_map(job => job.winner)
  most_first = Set.of(winners).keys().sorted_by(id => (-winners.count(it => it == id), id))
  expect year.early_winners == most_first[..10]
}

test "a rehearsal comes out just as the real year does under that policy" {
  set_time_limit(120s)
  seed = each(1, 2)
  year =
    Year.replay(Diary { seed, changes: [Change { at: 0, policy: careful }], now: calendar.year })
  expect rehearsal.play(seed, careful) == year.tally(tally.whole_year)
}

test "changes at one moment merge, and vanish if they cancel out" {
  var year = Year(1)
  year.set_policy(Policy { wave_size: 3 })
  year.set_policy(careful)
  year.advance_to(24)
  year.set_policy(old_habit)
  year.set_policy(careful)
  expect year.changes == [Change { at: 0, policy: careful }]
}

test "the log keeps the last change of each day" {
  var year = Year(1)
  for wave_size in 1..=6 {
    year.set_policy(Policy { wave_size })
    year.advance_to(year.now() + calendar.step)
  }

  expect year.daily_changes().map(it => (it.at, Int(it.policy.wave_size))) == [(18, 4), (30, 6)]
}

test "a diary plays back the very same year" (seed: Seed, turns: [(u8, Policy); 3]) {
  set_time_limit(120s)
  var year = Year(seed)
  for (hours, chosen) in turns {
    year.advance_to(year.now() + hours)
    year.set_policy(chosen)
  }

  expect Year.replay(json.decode<Diary>(json.encode(year.diary()))) == year
}

test "a year that catches up with a diary is the one that the diary plays back" (
  seed: Seed,
  turns: [(Bool, Steps, Preset); 5],
) {
  set_time_limit(120s)
  var yours = Year(seed)
  var theirs = copy yours
  for (is_yours, steps, preset) in turns {
    edit moved = if is_yours { yours } else { theirs }
    moved.advance_to(moved.now() + steps * calendar.step)
    moved.set_policy(preset.settings())

    var follower = copy yours
    if follower.leads_to(theirs.diary()) {
      catch_up(edit follower, theirs.diary())
      expect follower == theirs
    }
  }

  expect Year(seed).leads_to(theirs.diary()) and theirs.leads_to(theirs.diary())
}

test "the year stops at its end, and then takes no changes" {
  var year = Year.replay(Diary { now: 10 * calendar.year })
  year.set_policy(careful)
  expect year.now() == calendar.year and year.months_begun() == 12 and year.changes == []
}

test "in the first market, all four goals can be met, and the old habit meets none" {
  year = Year.replay(Diary { changes: [Change { at: 0, policy: careful }], now: calendar.year })
  expect goals_met(year.tally(tally.whole_year)) == 4
  expect goals_met(year.untouched_tally(tally.whole_year)) == 0
}
