import ../market/invitation { Seat }
import ../market/samples { ask, code, complete_job, invite, join, post }

// People 0 to 2 are known, with three reviews each of 3, 5 and 4 stars, and each has a chance of
// 76%. People 3 and 4 are newcomers, at 40%. Person 5 has the wrong skill.
fn sample_market() -> Market {
  var market = Market(0)
  for stars in [3, 5, 4] {
    person = join(edit market)
    for _ in 0..3 { complete_job(edit market, person, stars) }
  }

  for skills in [samples.design, samples.design, code] { _ = join(edit market, skills) }
  market
}

fn invited(market: Market, id: JobId) -> List<Int> {
  market.jobs[id].invitations.map(it => Int(it.person()))
}

fn first_wave(edit market: Market, policy: Policy) -> List<Int> {
  id = post(edit market)
  send_due_waves(edit market, policy)
  invited(market, id)
}

test "a fixed wave takes the best rated, and stops when it runs out of people" {
  var market = sample_market()
  expect first_wave(edit market, Policy { wave_size: 2 }) == [1, 2]
  expect first_wave(edit market, Policy { wave_size: 12 }) == [1, 2, 3, 4, 0]
}

test "the longer wait breaks a tie, whether it began with an invitation or with joining" {
  var market = Market(0)
  (ana, ben, cy) = (join(edit market), join(edit market), join(edit market))
  earlier = post(edit market)
  market.tick()
  expect invite(edit market, earlier, ben)
  market.tick()
  dee = join(edit market)
  market.tick()
  expect invite(edit market, earlier, ana)
  market.lose(earlier)
  expect first_wave(edit market, Policy {}) == [cy, ben, dee, ana].map(it => Int(it))
}

test "a learned wave grows until it expects enough proposals" {
  var market = sample_market()
  expect first_wave(edit market, Policy { sizing: :learned, aim: 152 }) == [1, 2]
  expect first_wave(edit market, Policy { sizing: :learned, aim: 153 }) == [1, 2, 3]
}

test "a learned wave grows, and the ranks change, once a favorite stops answering" {
  var market = sample_market()
  for _ in 0..12 {
    job = post(edit market)
    ask(edit market, job, 1, :silence)
    market.lose(job)
  }

  expect first_wave(edit market, Policy { sizing: :learned, aim: 50 }) == [1, 2]
  expect first_wave(edit market, Policy { wave_size: 2, reply_weight: 50 }) == [2, 0]
}

test "later waves wait their turn, reach new people, and stop at the limit" {
  var market = sample_market()
  policy = Policy { wave_size: 1, waves: 3, hours_between_waves: 12 }
  id = post(edit market)
  for _ in 0..10 {
    send_due_waves(edit market, policy)
    market.tick()
  }

  sent = market.jobs[id].invitations.map(it => (Int(it.person()), it.wave.number, it.sent_at))
  expect sent == [(1, 1, 0), (2, 2, 12), (3, 3, 24)]
}

test "the wait is skipped once nobody's left, and the next one runs from the early wave" {
  var market = sample_market()
  policy = Policy { wave_size: 1, waves: 3, skips_wait: true }
  id = post(edit market)
  for _ in 0..12 {
    if market.now == 12 { market.hear(id, 1, :refusal) }

    // A standing proposal is open, so it brings no early wave.
    if market.now == 18 { market.hear(id, 2, :proposal) }
    send_due_waves(edit market, policy)
    market.tick()
  }

  expect market.jobs[id].invitations.map(it => it.sent_at) == [0, 12, 36]
  expect market.jobs[id].invitations.map(it => it.wave.is_early) == [false, true, false]
}

test "early waves count toward the most that a job may have" {
  var market = sample_market()
  waves = each(1, 2, 3)
  id = post(edit market)
  for _ in 0..10 {
    send_due_waves(edit market, Policy { wave_size: 1, waves, skips_wait: true })
    for person in 0..5 { market.hear(id, person, :refusal) }
    market.tick()
  }

  expect market.jobs[id].invitations.map(it => it.sent_at) == [0, 6, 12][..waves]
}

test "a wave is short if it runs out of people before its target, but never at twelve" {
  (people, policy, is_short) = each(
    (6, Policy {}, true),
    (7, Policy {}, false),
    (4, Policy { sizing: :learned, aim: 200 }, true),
    (5, Policy { sizing: :learned, aim: 200 }, false),
    (11, Policy { sizing: :learned, aim: 300, rush_scale: 300 }, true),
    (12, Policy { sizing: :learned, aim: 300, rush_scale: 300 }, false),
  )
  var market = Market(0)
  for _ in 0..people { _ = join(edit market) }
  id = post(edit market, days: 2)
  send_due_waves(edit market, policy)
  expect market.jobs[id].invitations.map(it => it.wave.is_short) == List.filled(people, is_short)
}

test "a new percentage sizes an open job's next wave, and leaves its last one as it was" {
  var market = sample_market()
  id = post(edit market, days: 2)
  for rush_scale in [100, 300] {
    send_due_waves(edit market, Policy {
      wave_size: 1,
      waves: 2,
      hours_between_waves: 6,
      rush_scale,
    })

    market.tick()
  }

  expect market.jobs[id].invitations.map(it => it.wave.target)
    == [:people(1), :people(3), :people(3), :people(3)]
}

test "reserved seats go round the newcomers, even when each wave has one seat" {
  var market = sample_market()
  policy = Policy { wave_size: 1, newcomer_share: 50 }
  var chosen = List<Int>()
  for _ in 0..6 {
    market.tick()
    chosen.append(first_wave(edit market, policy))
  }

  expect chosen == [3, 1, 4, 1, 3, 1]
}

test "a reserved seat goes by rank when no newcomer is free" {
  var market = sample_market()
  for person in [3, 4] { market.leave(person, :gave_up) }
  expect first_wave(edit market, Policy { wave_size: 3, newcomer_share: 50 }) == [1, 2, 0]
}

test "somebody whose inbox is at the limit is skipped" {
  var market = sample_market()
  policy = Policy { wave_size: 1, inbox_limit: 2 }
  expect [0, 1, 2].map(_ => first_wave(edit market, policy)) == [[1], [1], [2]]
}

test "a two-skill job may ignore the inbox limit, and its invitations still fill inboxes" {
  var market = Market(0)
  for _ in 0..2 { _ = join(edit market, samples.design_and_code) }
  for _ in 0..3 { _ = post(edit market, samples.design_and_code) }
  one_skill = post(edit market)
  (ignores, sizes) = each((false, [2, 2, 0]), (true, [2, 2, 2]))
  send_due_waves(edit market, Policy { inbox_limit: 2, two_skills_ignore_limit: ignores })
  expect [0, 1, 2].map(id => Int(invited(market, id).size)) == sizes
  expect invited(market, one_skill) == []
}

const topping_up = Policy { inbox_limit: 1, tops_up: true }

// The sample market, in which each person holds this many open invitations. Each is to a job that
// has had its one wave.
fn market_with_inboxes(inboxes: [Int]) -> Market {
  var market = sample_market()
  for person, inbox in inboxes {
    for _ in 0..inbox {
      id = post(edit market)
      expect invite(edit market, id, person)
    }
  }

  market
}

fn latest_seats(market: Market) -> List<Seat> {
  market.jobs[market.jobs.size - 1].invitations.map(it => it.pick.seat)
}

fn is_latest_short(market: Market) -> Bool {
  market.jobs[market.jobs.size - 1].invitations[0].wave.is_short
}

test "extra seats follow the free people, from the emptiest inbox, and rank breaks a tie" {
  var market = market_with_inboxes([0, 3, 1, 2, 1])
  (wave_size, is_short) = each((1, false), (3, false), (5, false), (6, true))
  seated = min(wave_size, 5)
  expect first_wave(edit market, Policy { ..topping_up, wave_size }) == [0, 2, 4, 3, 1][..seated]
  expect latest_seats(market) == [Seat.ranked] + List.filled(seated - 1, Seat.extra)
  expect is_latest_short(market) == is_short
}

test "free people go by rank alone, whatever they hold under the limit" {
  var market = market_with_inboxes([0, 2, 1, 3, 0])
  expect first_wave(edit market, Policy { ..topping_up, inbox_limit: 3 }) == [1, 2, 4, 0, 3]
  expect latest_seats(market) == [:ranked, :ranked, :ranked, :ranked, :extra]
}

test "with nobody free, a wave goes out with extra seats alone, until it expects its aim" {
  var market = market_with_inboxes([1, 1, 1, 1, 1])
  policy = Policy { ..topping_up, sizing: :learned, aim: 152 }
  expect first_wave(edit market, Policy { ..policy, tops_up: false }) == []
  send_due_waves(edit market, policy)
  expect invited(market, market.jobs.size - 1) == [1, 2]
  expect latest_seats(market) == [:extra, :extra] and not is_latest_short(market)
}

test "topping up stops at twelve" {
  var market = Market(0)
  for _ in 0..20 { _ = join(edit market) }
  _ = first_wave(edit market, Policy { wave_size: 12 })
  _ = post(edit market, days: 2)
  send_due_waves(edit market, Policy { ..topping_up, sizing: :learned, aim: 300, rush_scale: 300 })
  expect latest_seats(market) == List.filled(8, Seat.ranked) + List.filled(4, Seat.extra)
  expect not is_latest_short(market)
}

test "no extra seat goes to somebody who is fully booked or has left, and the wave stays short" {
  var market = market_with_inboxes([1, 1, 1, 1, 1])
  booked = post(edit market)
  ask(edit market, booked, 1)
  expect market.award(booked, 1)
  market.leave(3, :gave_up)
  expect first_wave(edit market, Policy { ..topping_up, wave_size: 4 }) == [2, 4, 0]
  expect is_latest_short(market)
}

test "an extra seat is never reserved, but it counts toward the newcomers' next turn" {
  // Eleven invitations have gone out, and every second seat is the newcomers' turn.
  var market = market_with_inboxes([0, 0, 0, 1, 1])
  policy = Policy { ..topping_up, wave_size: 5, newcomer_share: 50 }
  expect first_wave(edit market, policy) == [1, 2, 0, 3, 4]
  expect latest_seats(market) == [:ranked, :ranked, :ranked, :extra, :extra]
  _ = first_wave(edit market, Policy { ..policy, wave_size: 1 })
  expect latest_seats(market) == [:extra]

  // This is seat 18, which would be seat 15 without the extra ones.
  _ = first_wave(edit market, Policy { ..policy, wave_size: 1, inbox_limit: none })
  expect latest_seats(market) == [:reserved]
}

test "a short wave that has gone out stays as it was, and the job's next one is topped up" {
  var market = market_with_inboxes([0, 1, 1, 1, 1])
  id = post(edit market)
  send_due_waves(edit market, Policy { wave_size: 2, inbox_limit: 1 })
  market.tick()
  send_due_waves(edit market, Policy { ..topping_up, wave_size: 2 })
  expect invited(market, id) == [0]

  send_due_waves(edit market, Policy {
    ..topping_up,
    wave_size: 2,
    waves: 2,
    hours_between_waves: 6,
  })

  expect market.jobs[id].invitations.map(it => (it.pick.seat, it.wave.is_short))
    == [(:ranked, true), (:extra, false), (:extra, false)]
}

test "a job that has no inbox limit to keep has no extra seats" {
  var market = Market(0)
  for _ in 0..2 { _ = join(edit market, samples.design_and_code) }
  for _ in 0..2 { _ = post(edit market, samples.design_and_code) }
  send_due_waves(
    edit market,
    each(
      Policy { ..topping_up, inbox_limit: none },
      Policy { ..topping_up, two_skills_ignore_limit: true },
    ),
  )
  expect latest_seats(market) == [:ranked, :ranked]
}

test "a job that nobody can take gets its first wave when somebody joins" {
  var market = Market(0)
  expect first_wave(edit market, Policy {}) == []
  _ = join(edit market)
  send_due_waves(edit market, Policy {})
  expect invited(market, 0) == [0]
}
