// Why a client left without hiring anyone. It's read from the job alone, and never from the policy.
import ../market/calendar { Hour }
import ../market/job { Job, JobId }
import ../market/market { Market, keeps_closed_jobs }
import ./tally { Period }

const most_listed = 20

pub table Loss | label: Str            | meaning: Str {
  too_few_free | "Too few people free" | "Nobody was invited, or a wave went out short for lack of people."
  no_proposal  | "No proposal"         | "Enough people were invited, but nobody ever sent a proposal."
  none_chosen  | "None chosen"         | "There was a proposal, but the client hired nobody."
}

pub fn of(job: Job) -> Loss? {
  // Each lost job has exactly one reason, and no other job has any.
  claim (result is not none) == (job.closed_at is not none and job.winner is none)

  // It's the first that fits.
  spec lacked_people = job.invitations.size == 0 or any it in job.invitations { it.wave.is_short }
  spec had_proposal = any it in job.invitations { it.status is :proposed | :won | :unpaid }
  claim if result is some(reason) {
    (reason == :too_few_free) == lacked_people
      and (reason == :no_proposal) == (not lacked_people and not had_proposal)
  }

  if job.is_open() or job.winner is not none { return none }
  if job.invitations.is_empty() or job.invitations.any(it => it.wave.is_short) {
    return :too_few_free
  }

  // Every proposal to a lost job ends up unpaid, even one that was withdrawn.
  if job.count(:unpaid) == 0 { :no_proposal } else { :none_chosen }
}

// Every step of the simulation keeps closed jobs, under any policy, so none alters a reason.
pub proof fn reason_never_changes(before: [Job], after: [Job], id: Size) {
  require keeps_closed_jobs(before, after) and id < before.size
  require before[id].closed_at is not none

  claim of(after[id]) == of(before[id])
}

pub data LostJob { key id: JobId, at: Hour, reason: Loss }

// The period's latest lost jobs. The latest comes first, and the newer job breaks a tie.
pub fn latest(market: Market, period: Period) -> List<LostJob> {
  claim result.size
    == min(20, market.jobs.count(job => period.has(job.closed_at) and job.winner is none))
  claim every it in result {
    it.id < market.jobs.size
      and market.jobs[it.id].closed_at == it.at
      and period.has(it.at)
      and of(market.jobs[it.id]) == it.reason
  }

  claim every later in 0..result.size {
    every earlier in 0..later {
      comes_before(result[earlier], result[later].at, result[later].id)
    }
  }

  // No job that's left out was lost later than one that's listed.
  claim every id, job in market.jobs {
    if job.closed_at is some(at) and period.has(at) and job.winner is none {
      (any it in result { it.id == id }) or every it in result { comes_before(it, at, id) }
    }
  }

  var lost = List<LostJob>()
  for id, job in market.jobs {
    invariant every it in lost { it.id < id }
    invariant lists_each_once(lost)

    at = job.closed_at else continue
    if not period.has(at) { continue }
    reason = of(job) else continue
    lost.push(LostJob { id, at, reason })
  }

  lost.sort_by(it => (-it.at, -it.id))
  prove every id, job in market.jobs {
    if job.closed_at is some(at) and period.has(at) and job.winner is none {
      any it in lost { it.id == id and it.at == at }
    }
  }

  lost.truncate(most_listed)
  lost
}

spec fn comes_before(it: LostJob, at: Hour, id: Int) -> Bool {
  it.at > at or (it.at == at and it.id > id)
}

spec fn lists_each_once(listed: [LostJob]) -> Bool {
  every later in 0..listed.size {
    every earlier in 0..later { listed[earlier].id != listed[later].id }
  }
}
