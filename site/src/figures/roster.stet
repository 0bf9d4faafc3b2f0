// Where each freelancer stands today, from what the console has observed.
import fields { Fields }
import ../console/ranking
import ../market/calendar
import ../market/freelancer { Freelancer }
import ../market/invitation { PersonId }
import ../market/market { Market }
import ./tally { Period }

pub table Standing | label: Str {
  early            | "Early winner"
  known            | "Established"
  newcomer         | "Newcomer"
}

pub Standing is Fields

pub fn standing(id: PersonId, person: Freelancer, early_winners: [PersonId]) -> Standing {
  if early_winners.has(id) { return :early }
  if ranking.is_newcomer(person.record) { :newcomer } else { :known }
}

// How many jobs each person won in the period.
pub fn hires(market: Market, period: Period) -> List<Int> {
  var counts = List.filled(market.people.size, 0)
  for job in market.jobs {
    if job.winner is some(winner) and period.has(job.closed_at) { counts[winner] += 1 }
  }

  counts
}

pub fn last_30_days(market: Market) -> Period {
  Period { from: market.now - calendar.month, to: market.now }
}

// The newcomers who are still here, and have had no invitation in the last 30 days.
pub fn uninvited_newcomers(market: Market) -> Int {
  recent = last_30_days(market)
  market.people.count(
    person => person.is_here()
      and ranking.is_newcomer(person.record)
      and not recent.has(person.record.last_invited_at)
  )
}
