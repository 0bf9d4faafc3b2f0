// Decides when a job gets its next wave of invitations, how large that is, and who is in it.
import ../market/calendar { Hour }
import ../market/freelancer { Freelancer }
import ../market/invitation { Percent, PersonId, Pick, Seat }
import ../market/job { Job, JobId }
import ../market/market { Market }
import ./fairness { is_free, is_new, outranks, waiting_since }
import ./policy { NewcomerShare, Policy, largest_wave }
import ./ranking

// Somebody who could be invited. `idle_since` is when they last were, or else when they joined.
data Candidate {
  person: PersonId,
  score: Int,
  chance: Percent,
  is_newcomer: Bool,
  idle_since: Hour,
}

pub fn send_due_waves(edit market: Market, policy: Policy) {
  for id in market.open_jobs() {
    if not is_wave_due(market.jobs[id], policy, market.now) { continue }
    wave = market.jobs[id].waves_sent() + 1
    for pick in plan_wave(market, id, policy) { _ = market.invite(id, pick, wave) }
  }
}

// If nobody is free, the wave stays due, and goes out as soon as somebody is.
fn is_wave_due(job: Job, policy: Policy, now: Hour) -> Bool {
  latest = job.invitations.last() else return true
  latest.wave < policy.waves and now - latest.sent_at >= policy.hours_between_waves
}

fn plan_wave(market: Market, id: JobId, policy: Policy) -> List<Pick> {
  seats_taken = market.people.sum(person => person.record.invitations)
  fill_seats(candidates(market, id, policy), policy, seats_taken)
}

// The best come first. Of two who tie, the one who has waited longer does.
fn candidates(market: Market, id: JobId, policy: Policy) -> List<Candidate> {
  // Everybody who is free is listed once, and nobody else is.
  claim every it in result { is_free(market, id, policy, it.person) }
  claim every person in 0..market.people.size {
    if is_free(market, id, policy, person) { result.any(it => it.person == person) }
  }

  claim every later in 0..result.size {
    every earlier in 0..later { result[earlier].person != result[later].person }
  }

  claim if policy.inbox_limit is none {
    result.size == range_list(0, market.people.size).count(person => market.may_invite(id, person))
  }

  claim is_in_order(result)
  claim every it in result { describes(it, market.people[it.person], policy) }

  inboxes = market.inboxes()
  var found = List<Candidate>()
  for person, freelancer in market.people {
    if not market.may_invite(id, person) { continue }
    if policy.inbox_limit is some(limit) and inboxes[person] >= limit { continue }
    found.push(Candidate {
      person,
      score: ranking.score(freelancer.record, policy.reply_weight),
      chance: ranking.reply_chance(freelancer.record),
      is_newcomer: ranking.is_newcomer(freelancer.record),
      idle_since: freelancer.record.last_invited_at else freelancer.joined_at,
    })
  }

  found.sort_by(it => (-it.score, it.idle_since))
  found
}

spec fn is_in_order(listed: [Candidate]) -> Bool {
  every later in 0..listed.size {
    every earlier in 0..later {
      (a, b) = (listed[earlier], listed[later])
      a.score > b.score or (a.score == b.score and a.idle_since <= b.idle_since)
    }
  }
}

spec fn describes(it: Candidate, person: Freelancer, policy: Policy) -> Bool {
  it.score == ranking.score(person.record, policy.reply_weight)
    and it.chance == ranking.reply_chance(person.record)
    and it.is_newcomer == is_new(person)
    and it.idle_since == waiting_since(person)
}

// A reserved seat goes to the newcomer who has waited longest, or by rank if none is free.
fn fill_seats(ranked: [Candidate], policy: Policy, seats_taken: Int) -> List<Pick> {
  // A wave stops growing once it's enough, and not before, unless it runs out of people.
  claim result.size <= largest_wave
  claim is_enough(result, policy) or result.size == ranked.size
  claim result.is_empty() or not is_enough(result[..result.size - 1], policy)

  // A reserved seat never goes to anyone but a newcomer.
  claim every pick in result {
    any it in ranked {
      it.person == pick.person and (pick.seat == :ranked or it.is_newcomer)
    }
  }

  var queue: List<Candidate> = copy ranked, picks = List<Pick>()
  while not queue.is_empty() and not is_enough(picks, policy) {
    invariant every it in queue { ranked.has(it) }

    is_kept = is_reserved(seats_taken + picks.size, policy.newcomer_share)
    newcomer = if is_kept { next_newcomer(queue) } else { none }
    chosen = queue.remove(newcomer else 0)
    seat: Seat = if newcomer is none { :ranked } else { :reserved }
    picks.push(Pick { person: chosen.person, seat, chance: chosen.chance })
  }

  picks
}

fn is_enough(picks: [Pick], policy: Policy) -> Bool {
  match policy.sizing {
    :fixed => picks.size >= policy.wave_size
    :learned => picks.size >= largest_wave or picks.sum(pick => pick.chance) >= policy.aim
  }
}

// Seats are numbered across all jobs, so a share of 10% is kept even when waves have only three.
fn is_reserved(seat: Int, share: NewcomerShare) -> Bool {
  (seat + 1) * share / 100 > seat * share / 100
}

fn next_newcomer(queue: [Candidate]) -> Size? {
  idle_since = try queue.filter(it => it.is_newcomer).map(it => it.idle_since).min()
  queue.find_where(it => it.is_newcomer and it.idle_since == idle_since)
}
