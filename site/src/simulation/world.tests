import ../console/preset { Preset }
import ../market/freelancer
import ../market/samples { ask, post }
import ./fixtures { careful, market_on, world_on }

fn jobs_lost(world: World) -> Int {
  world.market.jobs.count(job => not job.is_open() and job.winner is none)
}

fn unpaid_proposals(world: World) -> Int { world.market.jobs.sum(job => job.count(:unpaid)) }

fn departures(world: World, reason: freelancer.Reason) -> Int {
  world.market.people.count(person => person.departure?.reason == reason)
}

test "every policy meets the same jobs and the same people" {
  few = world_on(30, Policy { wave_size: 2 }, seed: 3)
  many = world_on(30, Policy { wave_size: 12, waves: 3 }, seed: 3)
  expect few.market.jobs.map(job => job.brief) == many.market.jobs.map(job => job.brief)
  expect few.market.people.map(it => it.profile) == many.market.people.map(it => it.profile)
  expect World(4).market.jobs[0].brief != few.market.jobs[0].brief
}

// A checksum of whom every job invited, when, to what seat, and what came of it.
fn fingerprint(world: World) -> Int {
  var digest = 0
  for it in world.market.jobs.flat_map(job => job.invitations) {
    for part in [Int(it.pick.person), it.sent_at, Int(it.status), Int(it.pick.seat)] {
      digest = (digest * 31 + part).floor_mod(1_000_000_007)
    }
  }

  digest
}

// These were recorded before any setting depended on the job. A save relies on them to replay.
test "with no setting fitted to the job, a year plays as it always has" {
  set_time_limit(120s)
  (seed, preset, recorded) = each(
    (2, Preset.old_habit, 429_967_335),
    (3, Preset.blast, 545_391_600),
    (4, Preset.waves, 479_939_888),
    (5, Preset.open_door, 521_739_584),
  )
  expect fingerprint(world_on(360, preset.settings(), seed: seed)) == recorded
}

// These were recorded before a wave could be topped up.
test "under an inbox limit, a year with no top-ups plays as it always has" {
  set_time_limit(120s)
  fitted = Policy {
    wave_size: 9,
    waves: 3,
    newcomer_share: 50,
    inbox_limit: 3,
    rush_scale: 150,
    long_scale: 50,
    skips_wait: true,
    two_skills_ignore_limit: true,
  }

  (seed, chosen, recorded) = each(
    (4, careful, 636_842_637),
    (6, Policy { inbox_limit: 1 }, 425_847_756),
    (7, fitted, 435_351_419),
  )
  expect fingerprint(world_on(360, chosen, seed: seed)) == recorded
}

test "too few invitations lose clients, and too many waste proposals and drive people away" {
  seed = each(1, 2, 3)
  few = world_on(180, Policy { wave_size: 2 }, seed: seed)
  many = world_on(180, Policy { wave_size: 12 }, seed: seed)
  expect jobs_lost(few) > 3 * jobs_lost(many)
  expect unpaid_proposals(many) > 2 * unpaid_proposals(few)
  expect departures(many, :worn_out) > 3 * departures(few, :worn_out)
}

test "reserved seats keep newcomers from giving up" {
  seed = each(1, 2, 3)
  closed = world_on(180, Policy {}, seed: seed)
  open = world_on(180, Policy { newcomer_share: 30 }, seed: seed)
  expect departures(open, :gave_up) < departures(closed, :gave_up)
}

// How many jobs this person was working on at the end of that hour, by the jobs' own dates.
fn workload(world: World, person: Size, hour: Int) -> Int {
  var count = 0
  for id, job in world.market.jobs {
    if job.winner == person and job.closed_at is some(hired_at) {
      if hired_at <= hour < hired_at + clients.duration(world.dice, id) { count += 1 }
    }
  }

  count
}

// This reads the rules back from the history, without the market's own counts or helpers.
test "a month under any policy keeps the rules" (seed: u16, policy: Policy) {
  set_time_limit(120s)
  world = world_on(30, policy, seed: seed)
  for job in world.market.jobs.filter(job => job.brief.posted_at >= 0) {
    expect job.count(:won) == (if job.winner is none { 0 } else { 1 })
    expect (job.closed_at else world.market.now) <= job.brief.deadline
    expect job.waves_sent() <= policy.waves
    for number in 1..=job.waves_sent() { expect 1 <= job.wave(number).size <= 12 }
    for it in job.invitations {
      profile = world.market.people[it.person()].profile
      offered = [profile.skills.main, profile.skills.second else profile.skills.main]
      expect offered.has(job.brief.skills.main)
      if job.brief.skills.second is some(second) { expect offered.has(second) }
      expect workload(world, it.person(), it.sent_at) < profile.capacity
      if job.closed_at is some(end) { expect it.closed_at is some(closed) and closed <= end }
    }
  }

  limit = policy.inbox_limit else return
  limited = world.market.jobs.filter(
    job => not policy.two_skills_ignore_limit or job.brief.skills.second is none
  )
  held = limited
    .flat_map(job => job.invitations)
    .filter(
      it => it.status is :waiting | :proposed and not (policy.tops_up and it.pick.seat == :extra)
    )
  for person in 0..world.market.people.size {
    expect held.count(it => it.person() == person) <= limit
  }
}

test "an invitation that gets no answer lapses after just two days, in any market" (
  seed: u16,
  policy: Policy,
) {
  set_time_limit(120s)
  market = market_on(10, policy, seed: seed)
  sent = market.jobs.flat_map(job => job.invitations)
  expect sent.any(it => it.status == :lapsed)
  for it in sent {
    age = (it.closed_at else market.now) - it.sent_at
    if it.status == :lapsed { expect age == 48 }
    if it.status is :waiting | :declined { expect age <= 48 }
    if it.status == :unneeded { expect age < 48 }
  }
}

test "an answer at exactly 48 hours is in time" {
  sent = market_on(30).jobs.flat_map(job => job.invitations)
  expect sent.any(it => it.status == :declined and it.closed_at == it.sent_at + 48)
}

test "every review is of the person who did the work" (seed: u16) {
  set_time_limit(120s)
  world = World(seed)
  reviewed = world.market.jobs.count(job => job.review is not none)
  expect reviewed > 0
  for job in world.market.jobs {
    stars = job.review else continue
    worker = job.winner else panic("a job that nobody won was reviewed")

    // Luck is worth a star either way, and rounding half a star more.
    expect (100 * stars - world.crowd.reveal_talent(worker)).abs() <= 150
  }
}

test "whatever somebody does about an invitation reaches their own record, in order" (seed: u16) {
  set_time_limit(120s)
  var world = World(seed)
  var heard = world.market.people.map(person => person.record.recent_replies)
  for _ in 0..40 {
    (before, inboxes) = (copy world.market, world.market.inboxes())
    world.advance(Policy { waves: 3 })
    for id, job in before.jobs {
      for it in job.invitations.filter(it => it.status == :waiting) {
        reply = world.crowd.reply(id, it, inboxes[it.person()], before.now) else continue
        heard[it.person()].push(reply)
      }
    }

    heard.grow_by(world.market.people.size - heard.size, [])
  }

  for id, person in world.market.people {
    expect person.record.recent_replies == heard[id][max(heard[id].size - 12, 0)..]
  }
}

test "clients leave at the deadline, and work is handed in when it's due" (seed: u16) {
  set_time_limit(120s)
  world = world_on(10, Policy { wave_size: 2 }, seed: seed)
  for id, job in world.market.jobs {
    closed_at = job.closed_at else continue
    if job.winner is none {
      expect closed_at == job.brief.deadline
    } else {
      is_due = closed_at + clients.duration(world.dice, id) < world.market.now
      expect (job.review is not none) == is_due
    }
  }
}

test "people leave for their own reasons, and never with a job in hand or an open invitation" {
  var world = World(each(1, 2, 3))
  while world.market.now < 2 * calendar.month {
    world.advance(Policy { wave_size: 12 })
    (before, inboxes) = (copy world.market, world.market.inboxes())
    var after = copy world
    after.come_and_go()
    for id, person in before.people {
      if not person.is_here() { continue }
      is_busy = inboxes[id] > 0 or person.jobs_in_hand > 0
      reason = if is_busy { none } else { world.crowd.reason_to_leave(id, person, before.now) }
      expect after.market.people[id].departure?.reason == reason
    }
  }

  expect departures(world, :worn_out) > 0 and departures(world, :gave_up) > 0
}

test "somebody who has run out of patience still finishes the job in hand" {
  dice = Dice { seed: 1 }
  var world = World { dice, crowd: Crowd(dice), market: Market(0) }
  world.sign_up()
  id = post(edit world.market, world.market.people[0].profile.skills)
  ask(edit world.market, id, 0)
  expect world.market.award(id, 0)
  while world.market.now < calendar.year { world.market.tick() }

  world.come_and_go()
  expect world.market.people[0].is_here()
  world.deliver_work()
  world.come_and_go()
  expect world.market.people[0].departure?.reason == :gave_up
}

test "three times as many people join in March and April" {
  month = each(0..12)
  var joined = 0
  for seed in 0..200 {
    dice = Dice { seed }
    var world = World { dice, crowd: Crowd(dice), market: Market(720 * month) }
    for _ in 0..120 {
      world.come_and_go()
      world.market.tick()
    }

    joined += world.market.people.size
  }

  expected = if month is 2 | 3 { 2400 } else { 800 }
  expect (joined - expected).abs() < expected / 8
}
