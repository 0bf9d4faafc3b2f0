// A slow console, written from README.md, that the real one has to agree with. It reads the jobs'
// history wherever it can, in place of the counts that the records keep.
import random
import ../market/invitation { Invitation, Pick, Reply, Seat, Target, Wave }
import ../market/market { Market }
import ../market/samples { code, design, design_and_code, join, post }
import ./policy { Policy }
import ./waves

fn invitations_to(market: Market, person: Int) -> List<Invitation> {
  market.jobs.flat_map(job => job.invitations.filter(it => it.pick.person == person))
}

fn reviews_of(market: Market, person: Int) -> List<Int> {
  market.jobs.filter(job => job.winner == person).filter_map(job => job.review).map(it => Int(it))
}

fn chance(market: Market, person: Int) -> Int {
  replies = market.people[person].record.recent_replies
  (100 * replies.count(it => it == :proposal) + 80) / (replies.size + 2)
}

fn score(market: Market, person: Int, policy: Policy) -> Int {
  reviews = reviews_of(market, person)
  rating = (100 * reviews.sum() + 700) / (reviews.size + 2)
  (100 - policy.reply_weight) * rating + 2 * policy.reply_weight * chance(market, person)
}

fn waiting_since(market: Market, person: Int) -> Int {
  invitations_to(market, person).map(it => it.sent_at).max() else market.people[person].joined_at
}

fn inbox(market: Market, person: Int) -> Int {
  invitations_to(market, person).count(it => it.status is :waiting | :proposed)
}

fn could_take(market: Market, id: Int, person: Int) -> Bool {
  (job, profile) = (market.jobs[id], market.people[person].profile)
  offered = [profile.skills.main, profile.skills.second else profile.skills.main]
  in_hand = market.jobs.count(other => other.winner == person and other.review is none)
  market.people[person].departure is none
    and offered.has(job.brief.skills.main)
    and offered.has(job.brief.skills.second else job.brief.skills.main)
    and in_hand < profile.capacity
    and job.invitations.all(it => it.pick.person != person)
}

fn is_under_limit(market: Market, id: Int, person: Int, policy: Policy) -> Bool {
  is_exempt = policy.two_skills_ignore_limit and market.jobs[id].brief.skills.second is not none
  is_exempt or policy.inbox_limit is not some(limit) or inbox(market, person) < limit
}

fn next_pick(market: Market, id: Int, policy: Policy) -> Pick? {
  able = List.filled_by(market.people.size, it => it).filter(it => could_take(market, id, it))
  ranked = able.sorted_by(it => (-score(market, it, policy), waiting_since(market, it)))
  free = ranked.filter(it => is_under_limit(market, id, it, policy))
  newcomers = free.filter(it => reviews_of(market, it).size < 3)

  // A seat is reserved each time that the newcomers' share of all seats passes a whole number.
  seat = market.jobs.sum(job => job.invitations.size) + 1
  is_reserved = seat * policy.newcomer_share % 100 < policy.newcomer_share
  if is_reserved and newcomers.sorted_by(it => waiting_since(market, it)).first() is some(person) {
    return Pick { person, seat: :reserved, chance: chance(market, person) }
  }

  if free.first() is some(person) {
    return Pick { person, seat: :ranked, chance: chance(market, person) }
  }

  if not policy.tops_up { return none }
  person = try ranked.sorted_by(it => inbox(market, it)).first()
  Pick { person, seat: :extra, chance: chance(market, person) }
}

// The number of people or the aim, scaled for this job.
fn size_for(market: Market, id: Int, policy: Policy) -> Int {
  brief = market.jobs[id].brief
  var size = F64(if policy.sizing == :fixed { Int(policy.wave_size) } else { Int(policy.aim) })
  size *= if brief.deadline == brief.posted_at + 48 { F64(policy.rush_scale) } else { 100.0 }
  size *= if brief.proposal_hours == 3 { F64(policy.long_scale) } else { 100.0 }
  rounded = (size / 10_000.0 + 0.5).floor().to_int() else panic("it's finite")
  if policy.sizing == :fixed { min(max(rounded, 1), 12) } else { rounded }
}

fn send_due_waves(edit market: Market, policy: Policy) {
  for id in 0..market.jobs.size {
    if market.jobs[id].closed_at is not none { continue }
    times = Set.of(market.jobs[id].invitations.map(it => it.sent_at))
    if times.size >= policy.waves { continue }
    is_early = times.any(sent_at => market.now < sent_at + policy.hours_between_waves)
    still_open = market.jobs[id].count(:waiting) + market.jobs[id].count(:proposed)
    if is_early and not (policy.skips_wait and still_open == 0) { continue }

    size = size_for(market, id, policy)
    target: Target = if policy.sizing == :fixed { :people(size) } else { :proposals(size) }
    var wave = Wave { number: times.size + 1, target, is_early, is_short: false }

    // Whether the wave is short is only known once it has been tried on a copy of the books.
    var trial = copy market, picks = List<Pick>(), expected = 0
    for _ in 0..(if policy.sizing == :fixed { size } else { 12 }) {
      if policy.sizing == :learned and expected >= size { break }
      pick = next_pick(trial, id, policy) else {
        wave.is_short = true
        break
      }

      expect trial.invite(id, pick, wave)
      picks.push(pick)
      expected += pick.chance
    }

    for pick in picks { expect market.invite(id, pick, wave) }
  }
}

// People reply, get hired, deliver and leave at random, so this doesn't depend on the simulation.
fn stir(edit market: Market, edit luck: random.Rng) {
  skills = [design, design, design_and_code, code]
  for id in 0..market.jobs.size {
    if luck.below(2) == 0 { market.deliver(id, 1 + luck.below(5)) }
    for it in copy market.jobs[id].invitations {
      if luck.below(2) == 0 { market.hear(id, it.person(), Reply.all[luck.below(3)]) }
      if luck.below(4) == 0 { _ = market.award(id, it.person()) }
    }

    if luck.below(12) == 0 { market.lose(id) }
  }

  if luck.below(8) == 0 { market.leave(luck.below(market.people.size), :worn_out) }
  if luck.below(6) == 0 { _ = join(edit market, skills[luck.below(4)], luck.below(4)) }
  for _ in 0..luck.below(3) {
    _ = post(edit market, skills[luck.below(4)], 1 + luck.below(3), 2 + luck.below(3))
  }
}

test "the console sends just what a slow one would, as the policy changes" (
  seed: u16,
  policies: [Policy; 3],
) {
  set_time_limit(120s)
  var market = Market(0), luck = random.new(seed)
  for _ in 0..=luck.below(16) { _ = join(edit market, design_and_code, 1 + luck.below(3)) }
  for policy in policies {
    for _ in 0..10 {
      stir(edit market, edit luck)
      var slow = copy market
      send_due_waves(edit slow, policy)
      waves.send_due_waves(edit market, policy)
      expect market == slow
      market.tick()
    }
  }
}
