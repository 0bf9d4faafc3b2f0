// The marketplace's books: everything that the console can observe, and the rules that it can't
// break. Nothing in this folder knows anybody's hidden talent.
import ./calendar { Hour }
import ./freelancer { Departure, Freelancer, Profile, Reason }
import ./invitation { PersonId, Pick, Reply, Wave }
import ./job { Brief, Job, JobId, Stars }
import ./record

pub type Market {
  pub readonly now: Hour,
  pub readonly people: List<Freelancer> = [],
  pub readonly jobs: List<Job> = [],
}
  // Invitations only ever go to people who have the skills that the job needs.
  claim every job in @jobs {
    every it in job.invitations {
      it.person() < @people.size and @people[it.person()].profile.skills.covers(job.brief.skills)
    }
  }
  // Whoever holds an open invitation is still here, and has room for the job.
  claim every job in @jobs {
    every it in job.invitations {
      holder = @people[it.person()]
      if it.status is :waiting | :proposed {
        holder.departure is none and holder.jobs_in_hand < holder.profile.capacity
      }
    }
  }
  // Nobody ever works on more jobs than they said they could.
  claim every id, person in @people {
    person.jobs_in_hand == @jobs.count(job => job.worker() == id)
      and person.jobs_in_hand <= person.profile.capacity
  }
  claim every job in @jobs {
    if job.winner is some(winner) { winner < @people.size }
  }
  // A record holds the reviews of the jobs that its owner did, each once, and no others.
  claim every id, person in @people {
    person.record.reviews == @jobs.count(job => job.winner == id and job.review is not none)
      and person.record.stars
        == @jobs.sum(job => if job.winner == id { job.review else 0 } else { 0 })
      and person.record.wins == @jobs.count(job => job.winner == id)
  }
  // The records count every invitation that has gone out.
  claim @people.sum(person => person.record.invitations) == @jobs.sum(job => job.invitations.size)
  // Skills and capacity are what each person said, and a job needs what its client asked for.
  claim every method { keeps_profiles_and_briefs(old self, self) }
  // Only an answer or a lapse counts toward a reply chance. An invitation that closes sooner
  // doesn't.
  claim every method except [hear] { keeps_replies((old self).people, @people) }
  // A wait starts again only with an invitation.
  claim every method except [invite] { keeps_waits((old self).people, @people) }
  // An invitation is only ever sent by `invite`, and only ever lapses by `hear`.
  claim every method except [invite, hear] { sends_and_lapses_none((old self).jobs, @jobs) }
  claim every method except [tick] { @now == old @now }
  // A job is awarded once. After it has closed, its winner and its invitations never change.
  claim every method { keeps_closed_jobs((old self).jobs, @jobs) }
  // Once a wave is out, nothing changes what it was sized for, whether it was early or short, or
  // who has which seat in it.
  claim every method { keeps_waves((old self).jobs, @jobs) }

spec fn keeps_profiles_and_briefs(before: Market, after: Market) -> Bool {
  before.people.size <= after.people.size
    and before.jobs.size <= after.jobs.size
    and (every id, person in before.people { after.people[id].profile == person.profile })
    and every id, job in before.jobs { after.jobs[id].brief == job.brief }
}

spec fn keeps_replies(before: [Freelancer], after: [Freelancer]) -> Bool {
  before.size <= after.size and every id, person in after {
    person.record.recent_replies
      == if id < before.size { before[id].record.recent_replies } else { [] }
  }
}

spec fn keeps_waits(before: [Freelancer], after: [Freelancer]) -> Bool {
  before.size <= after.size and every id, person in before {
    after[id].joined_at == person.joined_at
      and after[id].record.last_invited_at == person.record.last_invited_at
  }
}

spec fn sends_and_lapses_none(before: [Job], after: [Job]) -> Bool {
  every id, job in after {
    every at, it in job.invitations {
      if it.status is :waiting | :lapsed {
        id < before.size and at < before[id].invitations.size and before[id].invitations[at] == it
      }
    }
  }
}

pub spec fn keeps_closed_jobs(before: [Job], after: [Job]) -> Bool {
  before.size <= after.size and every id, job in before {
    if job.closed_at is not none {
      after[id].winner == job.winner
        and after[id].closed_at == job.closed_at
        and after[id].invitations == job.invitations
    }
  }
}

pub spec fn keeps_waves(before: [Job], after: [Job]) -> Bool {
  before.size <= after.size and every id, job in before {
    job.invitations.size <= after[id].invitations.size and every at, it in job.invitations {
      after[id].invitations[at].wave == it.wave and after[id].invitations[at].pick == it.pick
    }
  }
}

pub fn Market.new(now: Hour) -> Market { Market { now } }

pub fn Market.tick(edit self) { @now += calendar.step }

pub fn Market.join(edit self, profile: Profile) {
  @people.push(Freelancer { profile, joined_at: @now })
}

pub fn Market.post(edit self, brief: Brief) { @jobs.push(Job(brief)) }

pub fn Market.open_jobs(self) -> List<JobId> {
  claim every id in result { id < @jobs.size and @jobs[id].is_open() }
  claim every id, job in @jobs {
    if job.is_open() { result.has(id) }
  }

  claim every later in 0..result.size {
    every earlier in 0..later { result[earlier] < result[later] }
  }

  var ids = List<JobId>()
  for id, job in @jobs {
    if job.is_open() { ids.push(id) }
  }

  ids
}

pub fn Market.may_invite(self, id: JobId, person: PersonId) -> Bool {
  // Nobody is ruled out for any other reason.
  claim result
    == (id < @jobs.size
      and person < @people.size
      and @jobs[id].closed_at is none
      and @people[person].departure is none
      and @people[person].jobs_in_hand < @people[person].profile.capacity
      and @people[person].profile.skills.covers(@jobs[id].brief.skills)
      and every it in @jobs[id].invitations { it.pick.person != person })

  job = @jobs.get(id) else return false
  freelancer = @people.get(person) else return false
  job.is_open()
    and freelancer.is_available()
    and freelancer.profile.skills.covers(job.brief.skills)
    and not job.has_invited(person)
}

// Returns false, and sends nothing, if the rules don't allow this invitation.
pub fn Market.invite(edit self, id: JobId, pick: Pick, wave: Wave) -> Bool {
  claim result == (old self).may_invite(id, pick.person)
  claim if result { @jobs[id].has(pick.person, :waiting) } else { identical(self, old self) }

  // This person's wait starts again, and nobody else's does.
  claim if result { @people[pick.person].record.last_invited_at == @now }
  claim every other, it in old @people { other == pick.person or @people[other] == it }

  // Nobody is asked to take on more than they can do, going by the jobs themselves.
  claim if result {
    @jobs.count(job => job.winner == pick.person and job.review is none)
      < @people[pick.person].profile.capacity
  }

  if not @may_invite(id, pick.person) { return false }
  @jobs[id].invite(pick, wave, @now)
  @people[pick.person].record.note_invitation(@now)
  true
}

// A reply only counts if its invitation is still waiting for one.
pub fn Market.hear(edit self, id: JobId, person: PersonId, reply: Reply) {
  claim if (old @jobs)[id].has(person, :waiting) {
    @jobs[id].has(person, match reply {
      :proposal => :proposed
      :refusal => :declined
      :silence => :lapsed
    })
      and @people[person].record.recent_replies
        == record.latest((old @people)[person].record.recent_replies + [reply])
  } else {
    identical(self, old self)
  }

  claim every other, it in old @people { other == person or @people[other] == it }
  claim @jobs.size == old @jobs.size
    and every other, job in old @jobs { other == id or @jobs[other] == job }
  claim @jobs[id].invitations.size == (old @jobs)[id].invitations.size
  claim every at, it in (old @jobs)[id].invitations {
    @jobs[id].invitations[at]
      == if it.person() == person and it.status == :waiting { it.after(reply, @now) } else { it }
  }

  if not @jobs[id].has(person, :waiting) { return }
  @jobs[id].hear(person, reply, @now)
  @people[person].record.note_reply(reply)
}

// Returns false unless this person has a proposal on the table. If the job takes their last free
// slot, their invitations to other jobs close too.
pub fn Market.award(edit self, id: JobId, person: PersonId) -> Bool {
  claim result == (old @jobs)[id].has(person, :proposed)
  claim if not result { identical(self, old self) }
  claim if result {
    (old @jobs)[id].winner is none and @jobs[id].winner == person
  }

  claim if result {
    every at, it in (old @jobs)[id].invitations {
      if it.is_open() { @jobs[id].invitations[at].closed_at == @now }
    }
  }

  // Everybody else's invitation to this job closes. On other jobs only the winner's do, and only if
  // that was their last slot.
  claim if result {
    is_full = @people[person].jobs_in_hand == @people[person].profile.capacity
    every other, job in old @jobs {
      every at, it in job.invitations {
        after = @jobs[other].invitations[at]
        if other == id {
          it.person() == person or after == it.closed(@now)
        } else {
          after == if it.person() == person and is_full { it.closed(@now) } else { it }
        }
      }
    }
  }

  if not @jobs[id].has(person, :proposed) { return false }
  @jobs[id].award(person, @now)
  @people[person].jobs_in_hand += 1
  @people[person].record.note_win()
  if not @people[person].is_available() { withdraw_everywhere(edit @jobs, person, @now) }
  true
}

pub fn Market.lose(edit self, id: JobId) {
  if @jobs[id].is_open() { @jobs[id].lose(@now) }
}

// The work is handed in and reviewed, which frees a slot.
pub fn Market.deliver(edit self, id: JobId, stars: Stars) {
  claim @jobs[id].review
    == if (old @jobs)[id].winner is none { none } else { (old @jobs)[id].review else stars }

  person = @jobs[id].worker() else return
  @jobs[id].deliver(stars)
  @people[person].jobs_in_hand -= 1
  @people[person].record.note_review(stars)
}

// Somebody who leaves still finishes the jobs that they have in hand.
pub fn Market.leave(edit self, person: PersonId, reason: Reason) {
  if not @people[person].is_here() { return }
  @people[person].departure = Departure { at: @now, reason }
  withdraw_everywhere(edit @jobs, person, @now)
}

fn withdraw_everywhere(edit jobs: List<Job>, person: PersonId, now: Hour) {
  for id in 0..jobs.size {
    if jobs[id].is_open() { jobs[id].withdraw(person, now) }
  }
}

// How many open invitations each person holds, whether or not they've sent a proposal.
pub fn Market.inboxes(self) -> List<Int> {
  claim result.size == @people.size
  claim every person, count in result { count == @inbox_of(person) }

  var counts = List.filled(@people.size, 0)
  for job in @jobs {
    if not job.is_open() { continue }
    for it in job.invitations {
      if it.is_open() { counts[it.person()] += 1 }
    }
  }

  counts
}

pub spec fn Market.inbox_of(self, person: PersonId) -> Int {
  @jobs.sum(job => job.invitations.count(it => it.person() == person and it.is_open()))
}
