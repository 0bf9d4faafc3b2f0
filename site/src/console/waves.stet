// Decides when a job gets its next wave of invitations, how large that is, and who is in it.
import ../market/calendar { Hour }
import ../market/freelancer { Freelancer }
import ../market/invitation { Invitation, Percent, PersonId, Pick, Seat, Target, Wave }
import ../market/job { Job, JobId }
import ../market/market { Market }
import ./fairness {
  gained, gains_one_wave_at_most, is_due, is_free, is_full, is_in_reach, is_new, is_served,
  waiting_since,
}
import ./policy { NewcomerShare, Policy, largest_wave }
import ./ranking

// Somebody who could be invited. `idle_since` is when they last were, or else when they joined.
data Candidate {
  person: PersonId,
  score: Int,
  chance: Percent,
  is_newcomer: Bool,
  idle_since: Hour,
  // The open invitations of somebody who is at the inbox limit or past it, and 0 for anyone else.
  backlog: Int,
}

fn Candidate.may_take_reserved_seat(self) -> Bool { @is_newcomer and @backlog == 0 }

pub fn send_due_waves(edit market: Market, policy: Policy) {
  claim market.jobs.size == old market.jobs.size and market.now == old market.now
  claim every id, job in market.jobs { gains_one_wave_at_most(old market, id, job, policy) }

  // Whatever makes a wave due, none goes out beyond the most that the policy allows.
  claim every id, job in old market.jobs {
    every it in gained(job, market.jobs[id]) { it.wave.number <= policy.waves }
  }

  // A wave that's due is held back only if there's nobody to invite.
  claim every id, job in old market.jobs {
    if is_due(job, policy, market.now) { is_served(job, market, id, policy) }
  }

  // Every invitation is sent by send_wave, so its claims hold of each wave in turn.
  claim never uses Market.invite except [send_wave]
  claim before send_wave(_, _, given) { given == policy }

  open = market.open_jobs()
  for at, id in open {
    invariant only_invites(old market, market)
    invariant every later in open[at..] { market.jobs[later] == old market.jobs[later] }
    invariant every other, job in market.jobs {
      gains_one_wave_at_most(old market, other, job, policy)
    }

    invariant every done in open[..at] {
      if is_due(old market.jobs[done], policy, market.now) {
        is_served(old market.jobs[done], market, done, policy)
      }
    }

    if is_wave_due(market.jobs[id], policy, market.now) { send_wave(edit market, id, policy) }
  }
}

fn send_wave(edit market: Market, id: JobId, policy: Policy) {
  proved require id < market.jobs.size
  claim only_invites(old market, market)
  claim every other, job in old market.jobs { other == id or market.jobs[other] == job }
  claim is_served(old market.jobs[id], market, id, policy)
  claim fairness.is_fair_wave(
    old market,
    id,
    policy,
    gained(old market.jobs[id], market.jobs[id]).map(it => it.pick),
  )
  claim every it in gained(old market.jobs[id], market.jobs[id]) {
    seated = gained(old market.jobs[id], market.jobs[id]).map(other => other.pick)
    fairness.is_true_of(it.wave, old market.jobs[id], policy, market.now, seated)
      and it.sent_at == market.now
      and it.status == :waiting
  }

  claim market.jobs[id].invitations.starts_with(old market.jobs[id].invitations)

  picks = plan_wave(market, id, policy)
  wave = next_wave(market.jobs[id], policy, market.now, picks)
  for at, pick in picks {
    invariant only_invites(old market, market)
    invariant every other, job in old market.jobs { other == id or market.jobs[other] == job }
    invariant market.jobs[id].invitations
      == old market.jobs[id].invitations
        + picks[..at].map(it => Invitation { pick: it, wave, sent_at: old market.now })

    // The market never has to refuse a pick.
    prove market.may_invite(id, pick.person)
    _ = market.invite(id, pick, wave)
  }

  prove gained(old market.jobs[id], market.jobs[id]).map(it => it.pick) == picks
}

// Inviting people changes nothing that decides who may be invited, except that inboxes fill.
spec fn only_invites(before: Market, after: Market) -> Bool {
  after.now == before.now
    and after.jobs.size == before.jobs.size
    and after.people.size == before.people.size
    and (every id, job in before.jobs {
      after.jobs[id].brief == job.brief
        and after.jobs[id].closed_at == job.closed_at
        and after.jobs[id].invitations.size >= job.invitations.size
    })
    and every person, it in before.people {
      after.people[person].record.reviews == it.record.reviews
        and after.people[person].profile == it.profile
        and after.people[person].is_available() == it.is_available()
        and after.inbox_of(person) >= before.inbox_of(person)
    }
}

// If there's nobody to invite, the wave stays due, and goes out as soon as there is.
fn is_wave_due(job: Job, policy: Policy, now: Hour) -> Bool {
  latest = job.invitations.last() else return true
  if latest.wave.number >= policy.waves { return false }
  has_waited(job, policy, now)
    or (policy.skips_wait and not job.invitations.any(it => it.is_open()))
}

fn has_waited(job: Job, policy: Policy, now: Hour) -> Bool {
  latest = job.invitations.last() else return true
  now - latest.sent_at >= policy.hours_between_waves
}

// This goes on the books with the wave, since the policy may have changed by the time it's read.
fn next_wave(job: Job, policy: Policy, now: Hour, picks: [Pick]) -> Wave {
  target = policy.target_for(job.brief)
  Wave {
    number: job.waves_sent() + 1,
    target,
    is_early: not has_waited(job, policy, now),
    is_short: not is_enough(picks, target),
  }
}

fn plan_wave(market: Market, id: JobId, policy: Policy) -> List<Pick> {
  proved require id < market.jobs.size
  claim fairness.is_fair_wave(market, id, policy, result)

  seats_taken = market.people.sum(person => person.record.invitations)
  target = policy.target_for(market.jobs[id].brief)
  fill_seats(candidates(market, id, policy), policy, target, seats_taken)
}

// Free people come first, and then any who can top up the wave, from the smallest backlog. Within
// that the best come first, and of two who tie, the one who has waited longer does.
fn candidates(market: Market, id: JobId, policy: Policy) -> List<Candidate> {
  proved require id < market.jobs.size

  // Everybody who is in reach is listed once, and nobody else is.
  claim every it in result { is_in_reach(market, id, policy, it.person) }
  claim every person in 0..market.people.size {
    if is_in_reach(market, id, policy, person) { result.any(it => it.person == person) }
  }

  claim lists_each_once(result)

  claim if policy.inbox_limit is none {
    result.size == range_list(0, market.people.size).count(person => market.may_invite(id, person))
  }

  claim is_in_order(result)
  claim every it in result { describes(it, market.people[it.person], policy) }
  claim every it in result {
    if is_free(market, id, policy, it.person) {
      it.backlog == 0
    } else {
      0 < it.backlog and it.backlog == market.inbox_of(it.person)
    }
  }

  (inboxes, inbox_limit) = (market.inboxes(), policy.inbox_limit_for(market.jobs[id].brief))
  var found = List<Candidate>()
  for person, freelancer in market.people {
    if not market.may_invite(id, person) { continue }
    is_at_limit = inbox_limit is some(limit) and inboxes[person] >= limit
    if is_at_limit and not policy.tops_up { continue }
    found.push(Candidate {
      person,
      score: ranking.score(freelancer.record, policy.reply_weight),
      chance: ranking.reply_chance(freelancer.record),
      is_newcomer: ranking.is_newcomer(freelancer.record),
      idle_since: freelancer.record.last_invited_at else freelancer.joined_at,
      backlog: if is_at_limit { inboxes[person] } else { 0 },
    })
  }

  found.sort_by(it => (it.backlog, -it.score, it.idle_since))
  found
}

spec fn lists_each_once(listed: [Candidate]) -> Bool {
  every later in 0..listed.size {
    every earlier in 0..later { listed[earlier].person != listed[later].person }
  }
}

spec fn is_in_order(listed: [Candidate]) -> Bool {
  every later in 0..listed.size {
    every earlier in 0..later { may_precede(listed[earlier], listed[later]) }
  }
}

spec fn may_precede(a: Candidate, b: Candidate) -> Bool {
  a.backlog < b.backlog
    or (a.backlog == b.backlog
      and (a.score > b.score or (a.score == b.score and a.idle_since <= b.idle_since)))
}

spec fn describes(it: Candidate, person: Freelancer, policy: Policy) -> Bool {
  it.score == ranking.score(person.record, policy.reply_weight)
    and it.chance == ranking.reply_chance(person.record)
    and it.is_newcomer == is_new(person)
    and it.idle_since == waiting_since(person)
}

// A reserved seat goes to the newcomer who has waited longest, or by rank if none is free.
fn fill_seats(ranked: [Candidate], policy: Policy, target: Target, seats_taken: Int) -> List<Pick> {
  proved require is_in_order(ranked) and lists_each_once(ranked)

  // A wave stops growing once it's full, and not before, unless it runs out of people.
  claim result.size <= 12
  claim is_full(result, target) or result.size == ranked.size
  claim is_full(result, target) or every it in ranked { is_seated(result, it) }
  claim result.is_empty() or not is_full(result[..result.size - 1], target)

  claim every at, pick in result {
    any it in ranked { deserves(it, pick, ranked, result[..at]) }
  }

  claim keeps_turns(result, ranked, policy, seats_taken)

  var queue: List<Candidate> = copy ranked, picks = List<Pick>()
  while not queue.is_empty() and not is_enough(picks, target) {
    invariant every it in queue { ranked.has(it) and not is_seated(picks, it) }
    invariant every it in ranked { queue.has(it) or is_seated(picks, it) }
    invariant is_in_order(queue) and lists_each_once(queue)
    invariant every at, pick in picks {
      any it in ranked { deserves(it, pick, ranked, picks[..at]) }
    }

    // So far, a seat has been reserved at each of the newcomers' turns, if one was free.
    invariant keeps_turns(picks, ranked, policy, seats_taken)

    is_kept = is_reserved(seats_taken + picks.size, policy.newcomer_share)
    newcomer = if is_kept { next_newcomer(queue) } else { none }
    chosen = queue.remove(newcomer else 0)
    seat: Seat = if newcomer is not none {
      :reserved
    } else if chosen.backlog == 0 {
      :ranked
    } else {
      :extra
    }

    picks.push(Pick { person: chosen.person, seat, chance: chosen.chance })
  }

  picks
}

spec fn is_seated(picks: [Pick], it: Candidate) -> Bool {
  any pick in picks { pick.person == it.person }
}

spec fn keeps_turns(picks: [Pick], ranked: [Candidate], policy: Policy, seats_taken: Int) -> Bool {
  every at, pick in picks {
    (pick.seat == :reserved)
      == (fairness.is_newcomers_turn(seats_taken + at, policy) and any it in ranked {
        it.may_take_reserved_seat() and not is_seated(picks[..at], it)
      })
  }
}

// The pick is this candidate's, and nobody who was still without a seat had a better right to it.
spec fn deserves(it: Candidate, pick: Pick, ranked: [Candidate], earlier: [Pick]) -> Bool {
  it.person == pick.person
    and it.chance == pick.chance
    and not is_seated(earlier, it)
    and (pick.seat == :extra) == (it.backlog != 0)
    and (pick.seat != :reserved or it.is_newcomer)
    and every other in ranked {
      is_seated(earlier, other) or match pick.seat {
        :ranked | :extra => may_precede(it, other)
        :reserved => not other.may_take_reserved_seat() or it.idle_since <= other.idle_since
      }
    }
}

fn is_enough(picks: [Pick], target: Target) -> Bool {
  picks.size >= largest_wave or match target {
    :people(count) => picks.size >= count
    :proposals(aim) => picks.sum(pick => pick.chance) >= aim
  }
}

// Seats are numbered across all jobs, so a share of 10% is kept even when waves have only three.
fn is_reserved(seat: Int, share: NewcomerShare) -> Bool {
  (seat + 1) * share / 100 > seat * share / 100
}

fn next_newcomer(queue: [Candidate]) -> Size? {
  claim (result is none) == every it in queue { not it.may_take_reserved_seat() }
  claim if result is some(at) {
    at < queue.size and queue[at].may_take_reserved_seat() and every it in queue {
      not it.may_take_reserved_seat() or queue[at].idle_since <= it.idle_since
    }
  }

  idle_since = try queue.filter(it => it.may_take_reserved_seat()).map(it => it.idle_since).min()
  queue.find_where(it => it.may_take_reserved_seat() and it.idle_since == idle_since)
}
