// Adds up what happened in a stretch of time. A job counts on the day that it closes.
import ../market/calendar { Hour }
import ../market/invitation { PersonId }
import ../market/job { Job }
import ../market/market { Market }

pub const early_winner_count = 10

pub data Tally {
  closed: Int = 0,
  filled: Int = 0,
  early_wins: Int = 0,
  invitations: Int = 0,
  unpaid_hours: Int = 0,
  worn_out: Int = 0,
  gave_up: Int = 0,
}

// `from` is included and `to` isn't.
pub data Period { from: Hour, to: Hour }

pub const whole_year = Period { from: 0, to: calendar.year }

pub fn month(index: Int) -> Period {
  Period { from: index * calendar.month, to: (index + 1) * calendar.month }
}

pub fn Period.has(self, hour: Hour?) -> Bool { hour is some(at) and @from <= at < @to }

// A job or a departure is never counted in two months, or in none.
pub proof fn each_hour_is_in_one_month(hour: i32, index: i16) {
  claim month(index).has(hour) == (index == Int(hour).floor_div(30 * 24))
}

pub fn of(market: Market, early_winners: [PersonId], period: Period) -> Tally {
  claim 0 <= result.early_wins <= result.filled <= result.closed
  claim result.closed == market.jobs.count(job => period.has(job.closed_at))
  claim result.filled
    == market.jobs.count(job => period.has(job.closed_at) and job.winner is not none)
  claim result.early_wins == market.jobs.count(
    job => period.has(job.closed_at) and job.winner is some(it) and early_winners.has(it)
  )
  claim result.unpaid_hours == market.jobs.sum(job => if period.has(job.closed_at) {
    job.invitations.count(it => it.status == :unpaid) * job.brief.proposal_hours
  } else {
    0
  })

  claim result.worn_out + result.gave_up
    == market.people.count(person => person.departure is some(gone) and period.has(gone.at))
  claim result.worn_out == market.people.count(
    person => person.departure is some(gone) and period.has(gone.at) and gone.reason == :worn_out
  )

  var sum = Tally {}
  for job in market.jobs {
    if not period.has(job.closed_at) { continue }
    sum.closed += 1
    sum.invitations += job.invitations.size
    sum.unpaid_hours += unpaid_hours(job)
    winner = job.winner else continue
    sum.filled += 1
    if early_winners.has(winner) { sum.early_wins += 1 }
  }

  for person in market.people {
    departure = person.departure else continue
    if not period.has(departure.at) { continue }
    match departure.reason {
      :worn_out => sum.worn_out += 1
      :gave_up => sum.gave_up += 1
    }
  }

  sum
}

pub fn unpaid_hours(job: Job) -> Int { job.count(:unpaid) * job.brief.proposal_hours }

// The people who have won the most jobs so far. Of two who tie, the first to join counts.
pub fn top_winners(market: Market) -> List<PersonId> {
  claim result.size == min(10, market.people.count(person => person.record.wins > 0))
  claim every id in result {
    id < market.people.size and market.people[id].record.wins > 0
  }

  // They're all different people.
  claim every later in 0..result.size {
    every earlier in 0..later { result[earlier] != result[later] }
  }

  // Nobody who is left out has won more than somebody who is in.
  claim every other, person in market.people {
    result.has(other) or every id in result { person.record.wins <= market.people[id].record.wins }
  }

  var ids = List<PersonId>()
  for id, person in market.people {
    if person.record.wins > 0 { ids.push(id) }
  }

  ids.sort_by(id => -market.people[id].record.wins)
  prove every other, person in market.people { person.record.wins == 0 or ids.has(other) }
  ids.truncate(early_winner_count)
  ids
}
