// Decides when a job gets its next wave of invitations, and sends it. candidate.stet lists who
// could be in the wave, and seats.stet chooses among them.
import ../market/calendar { Hour }
import ../market/invitation { Invitation, Pick, Wave }
import ../market/job { Job, JobId }
import ../market/market { Market }
import ./candidate { candidates }
import ./fairness { gained, gains_one_wave_at_most, is_due, is_served }
import ./policy { Policy }
import ./seats { fill_seats, is_enough }

pub fn send_due_waves(edit market: Market, policy: Policy) {
  claim market.jobs.size == old market.jobs.size and market.now == old market.now
  claim every id, job in market.jobs { gains_one_wave_at_most(old market, id, job, policy) }

  // None goes out beyond the most that the policy allows. The claim above says so only by way of
  // is_due, so this one is here to catch a slip that is_due shares with the code.
  claim every id, job in old market.jobs {
    every it in gained(job, market.jobs[id]) { it.wave.number <= policy.waves }
  }

  // A wave that's due is held back only if there's nobody to invite.
  claim every id, job in old market.jobs {
    if is_due(job, policy, market.now) { is_served(job, market, id, policy) }
  }

  // Every invitation is sent by send_wave, so its claims hold of each wave in turn.
  claim never uses Market.invite except [send_wave]
  claim before send_wave(_, _, given) { given == policy }

  open = market.open_jobs()
  for at, id in open {
    invariant only_invites(old market, market)
    invariant every later in open[at..] { market.jobs[later] == old market.jobs[later] }
    invariant every other, job in market.jobs {
      gains_one_wave_at_most(old market, other, job, policy)
    }

    invariant every done in open[..at] {
      if is_due(old market.jobs[done], policy, market.now) {
        is_served(old market.jobs[done], market, done, policy)
      }
    }

    if is_wave_due(market.jobs[id], policy, market.now) { send_wave(edit market, id, policy) }
  }
}

fn send_wave(edit market: Market, id: JobId, policy: Policy) {
  proved require id < market.jobs.size
  claim only_invites(old market, market)
  claim every other, job in old market.jobs { other == id or market.jobs[other] == job }
  claim is_served(old market.jobs[id], market, id, policy)
  claim fairness.is_fair_wave(
    old market,
    id,
    policy,
    gained(old market.jobs[id], market.jobs[id]).map(it => it.pick),
  )
  claim every it in gained(old market.jobs[id], market.jobs[id]) {
    seated = gained(old market.jobs[id], market.jobs[id]).map(other => other.pick)
    fairness.is_true_of(it.wave, old market.jobs[id], policy, market.now, seated)
      and it.sent_at == market.now
      and it.status == :waiting
  }

  claim market.jobs[id].invitations.starts_with(old market.jobs[id].invitations)

  picks = plan_wave(market, id, policy)
  wave = next_wave(market.jobs[id], policy, market.now, picks)
  for at, pick in picks {
    invariant only_invites(old market, market)
    invariant every other, job in old market.jobs { other == id or market.jobs[other] == job }
    invariant market.jobs[id].invitations
      == old market.jobs[id].invitations
        + picks[..at].map(it => Invitation { pick: it, wave, sent_at: old market.now })

    // The market never has to refuse a pick.
    prove market.may_invite(id, pick.person)
    _ = market.invite(id, pick, wave)
  }

  prove gained(old market.jobs[id], market.jobs[id]).map(it => it.pick) == picks
}

// If there's nobody to invite, the wave stays due, and goes out as soon as there is.
fn is_wave_due(job: Job, policy: Policy, now: Hour) -> Bool {
  latest = job.invitations.last() else return true
  if latest.wave.number >= policy.waves { return false }
  has_waited(job, policy, now)
    or (policy.skips_wait and not job.invitations.any(it => it.is_open()))
}

fn has_waited(job: Job, policy: Policy, now: Hour) -> Bool {
  latest = job.invitations.last() else return true
  now - latest.sent_at >= policy.hours_between_waves
}

// This goes on the books with the wave, since the policy may have changed by the time it's read.
fn next_wave(job: Job, policy: Policy, now: Hour, picks: [Pick]) -> Wave {
  target = policy.target_for(job.brief)
  Wave {
    number: job.waves_sent() + 1,
    target,
    is_early: not has_waited(job, policy, now),
    is_short: not is_enough(picks, target),
  }
}

fn plan_wave(market: Market, id: JobId, policy: Policy) -> List<Pick> {
  proved require id < market.jobs.size
  claim fairness.is_fair_wave(market, id, policy, result)

  seats_taken = market.people.sum(person => person.record.invitations)
  target = policy.target_for(market.jobs[id].brief)
  fill_seats(candidates(market, id, policy), policy, target, seats_taken)
}

// Inviting people changes nothing that decides who may be invited, except that inboxes fill.
spec fn only_invites(before: Market, after: Market) -> Bool {
  after.now == before.now
    and after.jobs.size == before.jobs.size
    and after.people.size == before.people.size
    and (every id, job in before.jobs {
      after.jobs[id].brief == job.brief
        and after.jobs[id].closed_at == job.closed_at
        and after.jobs[id].invitations.size >= job.invitations.size
    })
    and every person, it in before.people {
      after.people[person].record.reviews == it.record.reviews
        and after.people[person].profile == it.profile
        and after.people[person].is_available() == it.is_available()
        and after.inbox_of(person) >= before.inbox_of(person)
    }
}
