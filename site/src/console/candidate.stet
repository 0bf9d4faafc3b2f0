// Lists who could be in a job's next wave, and in what order.
import ../market/calendar { Hour }
import ../market/invitation { Percent, PersonId }
import ../market/job { JobId }
import ../market/market { Market }
import ./fairness { is_free, is_in_reach, is_new, waiting_since }
import ./policy { Policy }
import ./ranking

// Somebody who could be invited. `idle_since` is when they last were, or else when they joined.
pub data Candidate {
  person: PersonId,
  score: Int,
  chance: Percent,
  is_newcomer: Bool,
  idle_since: Hour,
  // How many open invitations they hold.
  inbox: Int,
  // False if the inbox limit keeps them out, so that they can only top up a wave.
  is_free: Bool,
}

pub fn Candidate.may_take_reserved_seat(self) -> Bool { @is_newcomer and @is_free }

// Free people come first, and then any who can top up the wave, from the emptiest inbox. Within
// that the best come first, and of two who tie, the one who has waited longer does.
pub fn candidates(market: Market, id: JobId, policy: Policy) -> List<Candidate> {
  proved require id < market.jobs.size

  // Everybody who is in reach is listed once, and nobody else is.
  claim every it in result { is_in_reach(market, id, policy, it.person) }
  claim every person in 0..market.people.size {
    if is_in_reach(market, id, policy, person) { result.any(it => it.person == person) }
  }

  claim lists_each_once(result)

  claim is_in_order(result)
  claim every it in result { describes(it, market, id, policy) }

  (inboxes, inbox_limit) = (market.inboxes(), policy.inbox_limit_for(market.jobs[id].brief))
  var found = List<Candidate>()
  for person, freelancer in market.people {
    invariant every seen in 0..person {
      if is_in_reach(market, id, policy, seen) { found.any(it => it.person == seen) }
    }

    if not market.may_invite(id, person) { continue }
    is_at_limit = inbox_limit is some(limit) and inboxes[person] >= limit
    if is_at_limit and not policy.tops_up { continue }
    found.push(Candidate {
      person,
      score: ranking.score(freelancer.record, policy.reply_weight),
      chance: ranking.reply_chance(freelancer.record),
      is_newcomer: ranking.is_newcomer(freelancer.record),
      idle_since: freelancer.record.last_invited_at else freelancer.joined_at,
      inbox: inboxes[person],
      is_free: not is_at_limit,
    })
  }

  found.sort_by(
    it => (not it.is_free, if it.is_free { 0 } else { it.inbox }, -it.score, it.idle_since)
  )
  found
}

pub spec fn lists_each_once(listed: [Candidate]) -> Bool {
  every later in 0..listed.size {
    every earlier in 0..later { listed[earlier].person != listed[later].person }
  }
}

pub spec fn is_in_order(listed: [Candidate]) -> Bool {
  every later in 0..listed.size {
    every earlier in 0..later { may_precede(listed[earlier], listed[later]) }
  }
}

pub spec fn may_precede(a: Candidate, b: Candidate) -> Bool {
  if a.is_free != b.is_free { return a.is_free }
  if not a.is_free and a.inbox != b.inbox { return a.inbox < b.inbox }
  a.score > b.score or (a.score == b.score and a.idle_since <= b.idle_since)
}

spec fn describes(it: Candidate, market: Market, id: JobId, policy: Policy) -> Bool {
  person = market.people.get(it.person) else return false
  it.score == ranking.score(person.record, policy.reply_weight)
    and it.chance == ranking.reply_chance(person.record)
    and it.is_newcomer == is_new(person)
    and it.idle_since == waiting_since(person)
    and it.inbox == market.inbox_of(it.person)
    and it.is_free == is_free(market, id, policy, it.person)
}
