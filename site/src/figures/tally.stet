// Adds up what happened in a stretch of time. A job counts on the day that it closes.
import ../market/calendar { Hour }
import ../market/invitation { PersonId }
import ../market/job { Job }
import ../market/market { Market }

pub const early_winner_count = 10

pub data Tally {
  closed: Int = 0,
  filled: Int = 0,
  early_wins: Int = 0,
  invitations: Int = 0,
  unpaid_hours: Int = 0,
  worn_out: Int = 0,
  overlooked: Int = 0,
}

// `from` is included and `to` isn't.
pub data Period { from: Hour, to: Hour }

pub const whole_year = Period { from: 0, to: calendar.year }

pub fn month(index: Int) -> Period {
  Period { from: index * calendar.month, to: (index + 1) * calendar.month }
}

pub fn Period.has(self, hour: Hour?) -> Bool { hour is some(at) and @from <= at < @to }

pub fn of(market: Market, early_winners: [PersonId], period: Period) -> Tally {
  claim 0 <= result.early_wins <= result.filled <= result.closed

  var sum = Tally {}
  for job in market.jobs {
    if not period.has(job.closed_at) { continue }
    sum.closed += 1
    sum.invitations += job.invitations.size
    sum.unpaid_hours += unpaid_hours(job)
    winner = job.winner else continue
    sum.filled += 1
    if early_winners.has(winner) { sum.early_wins += 1 }
  }

  for person in market.people {
    departure = person.departure else continue
    if not period.has(departure.at) { continue }
    match departure.reason {
      :worn_out => sum.worn_out += 1
      :overlooked => sum.overlooked += 1
    }
  }

  sum
}

pub fn unpaid_hours(job: Job) -> Int { job.count(:unpaid) * job.brief.proposal_hours }

// The people who have won the most jobs so far. Of two who tie, the first to join counts.
pub fn top_winners(market: Market) -> List<PersonId> {
  var ids = List<PersonId>()
  for id, person in market.people {
    if person.record.wins > 0 { ids.push(id) }
  }

  ids.sort_by(id => -market.people[id].record.wins)
  ids.truncate(early_winner_count)
  ids
}
