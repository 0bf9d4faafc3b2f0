// The clients: what they post, and whom they hire.
import ../market/calendar { Hour }
import ../market/invitation { PersonId }
import ../market/job { Brief, Job, JobId }
import ../market/market { Market }
import ../market/record { Record }
import ../market/skill { Skill, Skills }
import ./crowd { Crowd }
import ./dice { Dice }
import ./names
import ./season

const jobs_a_day = 5.0

// How many jobs arrive in this step. Each of a few clients may post one.
pub fn arrivals(dice: Dice, now: Hour) -> Int {
  clients = 4
  usual = jobs_a_day * F64(calendar.step) / F64(calendar.day)
  chance = usual * season.season_of(calendar.month_of(now)).jobs / F64(clients)
  var count = 0
  for client in 0..clients {
    if dice.roll(:arrival, now, client) < chance { count += 1 }
  }

  count
}

pub fn brief(dice: Dice, id: JobId, now: Hour) -> Brief {
  main = Skill.all[dice.below(Skill.all.size, :brief, id, 0)]
  needs_two = dice.roll(:brief, id, 1) < 0.12
  Brief {
    title: names.job(main, id),
    client: names.client(dice.below(99, :brief, id, 3)),
    skills: Skills { main, second: if needs_two { main.neighbor(1) } else { none } },
    proposal_hours: 1 + dice.below(3, :brief, id, 4),
    posted_at: now,
    deadline: now + (2 + dice.below(3, :brief, id, 5)) * calendar.day,
  }
}

// How long the work takes, once somebody is hired.
pub fn duration(dice: Dice, id: JobId) -> Int { (2 + dice.below(5, :duration, id)) * calendar.day }

// A client reads the proposals once a day, and hires the best if it's good enough.
pub fn choice(dice: Dice, crowd: Crowd, market: Market, id: JobId) -> PersonId? {
  // The market never has to refuse a client's choice.
  claim if result is some(person) { market.jobs[id].has(person, :proposed) }

  job = market.jobs[id]
  if (market.now - job.brief.posted_at) % calendar.day != 0 { return none }

  var best: PersonId? = none, to_beat = standard(dice, job, id, market.now)
  for it in job.invitations {
    if it.status != :proposed { continue }
    appeal = crowd.pitch(id, it.person()) + reputation(market.people[it.person()].record)
    if appeal > to_beat { (best, to_beat) = (it.person(), appeal) }
  }

  best
}

// Clients get less choosy as their deadline nears.
fn standard(dice: Dice, job: Job, id: JobId, now: Hour) -> F64 {
  time_left = F64(job.brief.deadline - now) / F64(job.brief.deadline - job.brief.posted_at)
  dice.between(0.4, 0.7, :pickiness, id) + 0.2 * time_left
}

// Good reviews help a proposal, which is how early winners stay ahead.
fn reputation(record: Record) -> F64 {
  0.12 * (F64(record.stars) - 3.0 * F64(record.reviews)) / (F64(record.reviews) + 3.0)
}
