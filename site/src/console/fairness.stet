// What a wave owes to freelancers, in terms of the market's books alone. The claims in waves.stet
// use these. None of it runs, and it shares no helper or constant with the code that plans a wave.
import ../market/freelancer { Freelancer }
import ../market/invitation { PersonId }
import ../market/job { JobId }
import ../market/market { Market }
import ./policy { Policy }
import ./ranking

pub spec fn is_new(person: Freelancer) -> Bool { person.record.reviews < 3 }

pub spec fn waiting_since(person: Freelancer) -> Int {
  person.record.last_invited_at else person.joined_at
}

// The rules allow this invitation, and so does the inbox limit.
pub spec fn is_free(market: Market, id: JobId, policy: Policy, person: PersonId) -> Bool {
  market.may_invite(id, person)
    and (policy.inbox_limit is not some(limit) or market.inbox_of(person) < limit)
}

// The higher score comes first, and the longer wait breaks a tie.
pub spec fn outranks(a: Freelancer, b: Freelancer, policy: Policy) -> Bool {
  score = ranking.score(a.record, policy.reply_weight)
  other_score = ranking.score(b.record, policy.reply_weight)
  score > other_score or (score == other_score and waiting_since(a) < waiting_since(b))
}
