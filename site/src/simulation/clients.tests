import ../market/samples { ask, complete_job, design, invite, join, post }

fn crowd_of(dice: Dice, size: Int) -> Crowd {
  var crowd = Crowd(dice)
  for _ in 0..size { _ = crowd.recruit() }
  crowd
}

fn jobs_in_forty_markets(month: Int) -> Int {
  var count = 0
  for seed in 0..40 {
    for hour in 0..720 by 6 { count += arrivals(Dice { seed }, 720 * month + hour) }
  }

  count
}

test "about five jobs arrive each day, and half as many again in October and November" {
  month = each(0..12)
  expected = if month is 9 | 10 { 9000 } else { 6000 }
  expect (jobs_in_forty_markets(month) - expected).abs() < expected / 20
}

test "a client leaves after two to four days" (seed: u16, id: u16, now: i16) {
  posted = brief(Dice { seed }, id, now)
  expect posted.posted_at == now and [48, 72, 96].has(posted.deadline - now)
}

test "a client reads proposals once a day, takes the best, and only gets less choosy" (seed: u16) {
  dice = Dice { seed }
  crowd = crowd_of(dice, 5)
  var market = Market(0)
  for _ in 0..5 { _ = join(edit market) }
  id = post(edit market)
  for person in 0..3 { ask(edit market, id, person) }
  ask(edit market, id, 3, :refusal)
  expect invite(edit market, id, 4)

  best = [0, 1, 2].max_by(person => crowd.pitch(id, person)) else panic("nobody proposed")
  var was_good_enough = false
  while market.now < 96 {
    market.tick()
    chosen = choice(dice, crowd, market, id)
    if market.now % 24 != 0 {
      expect chosen is none
    } else if was_good_enough or chosen is not none {
      expect chosen == best
      was_good_enough = true
    }
  }
}

// In how many of 500 markets a client hires person 1 over person 0, given each one's past reviews.
fn hires_of_second(first_stars: Int, second_stars: Int) -> Int {
  var market = Market(0)
  for stars in [first_stars, second_stars] {
    person = join(edit market, design)
    for _ in 0..10 { complete_job(edit market, person, stars) }
  }

  id = post(edit market)
  for person in 0..2 { ask(edit market, id, person) }
  while market.now < 96 { market.tick() }
  List
    .filled_by(500, seed => Dice { seed })
    .count(dice => choice(dice, crowd_of(dice, 2), market, id) == 1)
}

test "clients favor whoever has the good reviews" {
  expect hires_of_second(3, 5) > hires_of_second(3, 3)
  expect hires_of_second(3, 3) > hires_of_second(5, 3)
}
