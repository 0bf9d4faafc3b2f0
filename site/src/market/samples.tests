// Small markets for tests to start from.
import ./freelancer { Profile }
import ./invitation { PersonId, Pick, Reply, Wave }
import ./job { Brief, JobId, Stars }
import ./market { Market }
import ./skill { Skills }

pub const design = Skills { main: :design }
pub const code = Skills { main: :code }
pub const design_and_code = Skills { main: :design, second: :code }

pub const plain_wave = Wave { number: 1, target: :people(1), is_early: false, is_short: false }

pub fn join(edit market: Market, skills: Skills = design, capacity: Size = 1) -> PersonId {
  market.join(Profile { name: "Person {market.people.size}", skills, capacity })
  market.people.size - 1
}

pub fn post(
  edit market: Market,
  skills: Skills = design,
  proposal_hours: Int = 2,
  days: Int = 4,
) -> JobId {
  market.post(Brief {
    title: "Logo",
    client: "Acme",
    skills,
    proposal_hours,
    posted_at: market.now,
    deadline: market.now + 24 * days,
  })

  market.jobs.size - 1
}

pub fn invite(edit market: Market, job: JobId, person: PersonId, wave: Wave = plain_wave) -> Bool {
  market.invite(job, Pick { person, seat: :ranked, chance: 50 }, wave)
}

pub fn ask(edit market: Market, job: JobId, person: PersonId, reply: Reply = :proposal) {
  expect invite(edit market, job, person)
  market.hear(job, person, reply)
}

// Takes a new job from its posting to its review.
pub fn complete_job(edit market: Market, person: PersonId, stars: Stars) {
  job = post(edit market)
  ask(edit market, job, person)
  expect market.award(job, person)
  market.deliver(job, stars)
}
