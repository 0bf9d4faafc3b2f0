import ../../console/policy { Policy }
import ../../market/samples { code, design, join, post }
import ../../simulation/world { World }

test "people share out their skill's sector evenly" {
  var market = Market(0)
  for skills in [design, code, design] { _ = join(edit market, skills) }
  expect seats(market) == [-16.25, 72.0, 16.25]
}

test "a job stays on show for a day after it closes, and the others don't move when it goes" {
  var market = Market(0)
  (first, second) = (post(edit market), post(edit market))
  market.lose(first)
  for _ in 0..4 { market.tick() }
  before = jobs_on_show(market)
  expect before.map(it => it.id) == [second, first]
  market.tick()
  expect jobs_on_show(market) == [before[0]]
}

test "no two stands are close enough for their jobs to overlap" {
  points = Skill.all.flat_map(skill => stands.map(it => polar(it.0, middle_of(skill) + it.1)))
  for at, a in points {
    for b in points[..at] { expect (a.x - b.x).hypot(a.y - b.y) > 22.0 }
  }
}

// Watches the floor at each step, from one day to another.
fn expect_jobs_apart_and_still(seed: Int, chosen: Policy, from: Int, to: Int) {
  var world = World(seed), before = List<Stand>()
  while world.market.now < to * 24 {
    world.advance(chosen)
    if world.market.now < from * 24 { continue }
    shown = jobs_on_show(world.market)
    for place, a in shown {
      for b in shown[..place] { expect (a.at.x - b.at.x).hypot(a.at.y - b.at.y) > 22.0 }
      if before.first_where(it => it.id == a.id) is some(was) { expect was == a }
    }

    before = shown
  }
}

test "in any market, jobs on the floor never overlap or move" (seed: u16, chosen: Policy) {
  set_time_limit(120s)
  expect_jobs_apart_and_still(seed, chosen, 0, 20)
}

// Of all 9,999 markets, this one posts the most jobs for one skill that could be on show together.
test "nor do they in the busiest week of any market" {
  expect_jobs_apart_and_still(3460, Policy { wave_size: 1, inbox_limit: 1 }, 295, 310)
}
