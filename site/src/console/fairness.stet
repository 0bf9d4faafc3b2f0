// What a wave owes to freelancers, in terms of the market's books alone. The claims in this folder
// use these. None of it runs. Its limits are written out, and not taken from the code that it
// judges.
import ../market/calendar { Hour }
import ../market/freelancer { Freelancer }
import ../market/invitation { Invitation, PersonId, Pick, Target, Wave }
import ../market/job { Brief, Job, JobId }
import ../market/market { Market }
import ./policy { Policy }
import ./ranking

// `market` is how the books stood just before the wave went out.
pub spec fn is_fair_wave(market: Market, id: JobId, policy: Policy, picks: [Pick]) -> Bool {
  picks.size <= 12
    and seats_people_in_reach(market, id, policy, picks)
    and is_right_size(market, id, policy, picks)
    and passes_nobody_over(market, id, policy, picks)
    and keeps_newcomers_seats(market, id, policy, picks)
    and tops_up_as_last_resort(market, id, policy, picks)
    and every pick in picks { pick.seat != :reserved or is_new(market.people[pick.person]) }
}

pub spec fn is_new(person: Freelancer) -> Bool { person.record.reviews < 3 }

pub spec fn waiting_since(person: Freelancer) -> Int {
  person.record.last_invited_at else person.joined_at
}

// The rules allow this invitation, and so does the inbox limit, unless the job may ignore that.
pub spec fn is_free(market: Market, id: JobId, policy: Policy, person: PersonId) -> Bool {
  market.may_invite(id, person)
    and (policy.inbox_limit is not some(limit)
      or market.inbox_of(person) < limit
      or (policy.two_skills_ignore_limit and market.jobs[id].brief.skills.second is not none))
}

// A top-up reaches past the inbox limit, but never past the market's rules on skills and capacity.
pub spec fn is_in_reach(market: Market, id: JobId, policy: Policy, person: PersonId) -> Bool {
  is_free(market, id, policy, person) or (policy.tops_up and market.may_invite(id, person))
}

// The higher score comes first, and the longer wait breaks a tie.
spec fn outranks(a: Freelancer, b: Freelancer, policy: Policy) -> Bool {
  score = ranking.score(a.record, policy.reply_weight)
  other_score = ranking.score(b.record, policy.reply_weight)
  score > other_score or (score == other_score and waiting_since(a) < waiting_since(b))
}

// The target is the policy's number or aim, scaled by each percentage that applies to the job. It's
// the nearest whole number, with halves going up, and a number of people is kept within 1 to 12.
pub spec fn is_sized_for(target: Target, brief: Brief, policy: Policy) -> Bool {
  rush = if brief.deadline - brief.posted_at == 48 { policy.rush_scale } else { 100 }
  long = if brief.proposal_hours == 3 { policy.long_scale } else { 100 }
  match target {
    :people(count) => {
      exact = policy.wave_size * rush * long
      policy.sizing == :fixed
        and 1 <= count <= 12
        and (count == 1 or 10_000 * count - 5000 <= exact)
        and (count == 12 or exact < 10_000 * count + 5000)
    }
    :proposals(aim) => policy.sizing == :learned
      and 10_000 * aim - 5000 <= policy.aim * rush * long < 10_000 * aim + 5000
  }
}

// A wave is full at twelve, at the number that it's sized for, or once it expects its aim.
pub spec fn is_full(picks: [Pick], target: Target) -> Bool {
  picks.size >= 12 or match target {
    :people(count) => picks.size >= count
    :proposals(aim) => picks.sum(pick => pick.chance) >= aim
  }
}

// This person could have been invited, and isn't in any of these seats.
spec fn is_left_out(
  market: Market,
  id: JobId,
  policy: Policy,
  picks: [Pick],
  person: PersonId,
) -> Bool {
  is_in_reach(market, id, policy, person) and every pick in picks { pick.person != person }
}

// Everybody in the wave is in reach, is in it once, and is counted at the chance that their replies
// give. Those who aren't free have extra seats, and nobody else does.
spec fn seats_people_in_reach(market: Market, id: JobId, policy: Policy, picks: [Pick]) -> Bool {
  every at, pick in picks {
    pick.person < market.people.size
      and is_left_out(market, id, policy, picks[..at], pick.person)
      and (pick.seat == :extra) == not is_free(market, id, policy, pick.person)
      and pick.chance == ranking.reply_chance(market.people[pick.person].record)
  }
}

// A wave stops growing once it's full, and not before, unless it runs out of people.
spec fn is_right_size(market: Market, id: JobId, policy: Policy, picks: [Pick]) -> Bool {
  job = market.jobs.get(id) else return false
  target = policy.target_for(job.brief)
  (picks.is_empty() or not is_full(picks[..picks.size - 1], target))
    and (is_full(picks, target) or every person in 0..market.people.size {
      not is_left_out(market, id, policy, picks, person)
    })
}

// Of the free people who are left, a seat by rank goes to the best, and a reserved one to the
// newcomer who has waited longest. An extra seat goes to the emptiest inbox, and then by rank.
spec fn passes_nobody_over(market: Market, id: JobId, policy: Policy, picks: [Pick]) -> Bool {
  every at, pick in picks {
    every person, other in market.people {
      if pick.person < market.people.size and is_left_out(market, id, policy, picks[..at], person) {
        chosen = market.people[pick.person]
        is_other_free = is_free(market, id, policy, person)
        (inbox, other_inbox) = (market.inbox_of(pick.person), market.inbox_of(person))
        match pick.seat {
          :ranked => not (is_other_free and outranks(other, chosen, policy))
          :reserved =>
            not (is_other_free and is_new(other)) or waiting_since(chosen) <= waiting_since(other)
          :extra =>
            inbox < other_inbox or (inbox == other_inbox and not outranks(other, chosen, policy))
        }
      }
    }
  }
}

// Nobody is bothered with an extra seat unless the lead asked for that, the wave still had room,
// and every free person already had a seat in it.
spec fn tops_up_as_last_resort(market: Market, id: JobId, policy: Policy, picks: [Pick]) -> Bool {
  job = market.jobs.get(id) else return false
  every at, pick in picks {
    if pick.seat == :extra {
      policy.tops_up
        and policy.inbox_limit is not none
        and not is_full(picks[..at], policy.target_for(job.brief))
        and every person in 0..market.people.size {
          if is_free(market, id, policy, person) { picks[..at].any(it => it.person == person) }
        }
    }
  }
}

// It's the newcomers' turn whenever one more seat takes their share past a whole number.
pub spec fn is_newcomers_turn(seats_before: Int, policy: Policy) -> Bool {
  (seats_before + 1) * policy.newcomer_share / 100 > seats_before * policy.newcomer_share / 100
}

// A seat is reserved just when it's the newcomers' turn and one of them is free. The turns are
// counted over every invitation that has ever gone out.
spec fn keeps_newcomers_seats(market: Market, id: JobId, policy: Policy, picks: [Pick]) -> Bool {
  sent = market.jobs.sum(job => job.invitations.size)
  every at, pick in picks {
    (pick.seat == :reserved)
      == (is_newcomers_turn(sent + at, policy) and any person, other in market.people {
        is_new(other)
          and is_free(market, id, policy, person)
          and is_left_out(market, id, policy, picks[..at], person)
      })
  }
}

// What's recorded of a job's next wave is true of these picks. `job` is as it was before them.
pub spec fn is_true_of(wave: Wave, job: Job, policy: Policy, now: Hour, picks: [Pick]) -> Bool {
  wave.number == job.waves_sent() + 1
    and wave.target == policy.target_for(job.brief)
    and wave.is_short == not is_full(picks, wave.target)
    and wave.is_early
      == (job.invitations.last() is some(latest)
        and now < latest.sent_at + policy.hours_between_waves)
}

// The invitations that a job has gained.
pub spec fn gained(before: Job, after: Job) -> [Invitation] {
  after.invitations[min(before.invitations.size, after.invitations.size)..]
}

// An open job's first wave is due at once, and each later one after the policy's wait. The policy
// may skip that wait, if nobody is left to answer and no proposal is standing.
pub spec fn is_due(job: Job, policy: Policy, now: Hour) -> Bool {
  is_skipped = policy.skips_wait
    and every it in job.invitations { it.status is not :waiting | :proposed }
  job.closed_at is none
    and (job.invitations.last() is not some(latest)
      or (latest.wave.number < policy.waves
        and (is_skipped or latest.sent_at + policy.hours_between_waves <= now)))
}

// Since `before`, the job has gained no more than twelve invitations. They're all in its next wave,
// which was due, and a reserved seat has gone to nobody but a newcomer.
pub spec fn gains_one_wave_at_most(before: Market, id: JobId, job: Job, policy: Policy) -> Bool {
  was = before.jobs.get(id) else return false
  job.invitations == was.invitations + gained(was, job)
    and gained(was, job).size <= 12
    and every it in gained(was, job) {
      is_due(was, policy, before.now)
        and it.status == :waiting
        and it.wave.number == (was.invitations.last()?.wave.number else 0) + 1
        and it.sent_at == before.now
        and (it.pick.seat != :reserved
          or (it.person() < before.people.size and is_new(before.people[it.person()])))
    }
}

// The job has gained an invitation since it `was` like that, or else nobody is in reach.
pub spec fn is_served(was: Job, market: Market, id: JobId, policy: Policy) -> Bool {
  job = market.jobs.get(id) else return false
  job.invitations.size > was.invitations.size
    or every person in 0..market.people.size { not is_in_reach(market, id, policy, person) }
}
