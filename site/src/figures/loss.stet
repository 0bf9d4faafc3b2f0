// Why a client left without hiring anyone. It's read from the job alone, and never from the policy.
import ../market/job { Job }
import ../market/market { keeps_closed_jobs }

pub table Loss | label: Str            | meaning: Str {
  too_few_free | "Too few people free" | "Nobody was invited, or a wave went out short for lack of people."
  no_proposal  | "No proposal"         | "Enough people were invited, but nobody ever sent a proposal."
  none_chosen  | "None chosen"         | "There was a proposal, but the client hired nobody."
}

pub fn of(job: Job) -> Loss? {
  // Each lost job has exactly one reason, and no other job has any.
  claim (result is not none) == (job.closed_at is not none and job.winner is none)

  // It's the first that fits.
  spec lacked_people = job.invitations.size == 0 or any it in job.invitations { it.wave.is_short }
  spec had_proposal = any it in job.invitations { it.status is :proposed | :won | :unpaid }
  claim if result is some(reason) {
    (reason == :too_few_free) == lacked_people
      and (reason == :no_proposal) == (not lacked_people and not had_proposal)
  }

  if job.is_open() or job.winner is not none { return none }
  if job.invitations.is_empty() or job.invitations.any(it => it.wave.is_short) {
    return :too_few_free
  }

  // Every proposal to a lost job ends up unpaid, even one that was withdrawn.
  if job.count(:unpaid) == 0 { :no_proposal } else { :none_chosen }
}

// Every step of the simulation keeps closed jobs, under any policy, so none alters a reason.
pub proof fn reason_never_changes(before: [Job], after: [Job], id: Size) {
  require keeps_closed_jobs(before, after) and id < before.size
  require before[id].closed_at is not none

  claim of(after[id]) == of(before[id])
}
