import ../../market/samples { code, design, join, post }

test "people share out their skill's sector evenly" {
  var market = Market(0)
  for skills in [design, code, design] { _ = join(edit market, skills) }
  expect seats(market) == [-16.25, 72.0, 16.25]
}

test "a job stays on show for a day after it closes, and the others don't move when it goes" {
  var market = Market(0)
  (first, second) = (post(edit market), post(edit market))
  market.lose(first)
  for _ in 0..4 { market.tick() }
  before = jobs_on_show(market)
  expect before.map(it => it.id) == [second, first]
  market.tick()
  expect jobs_on_show(market) == [before[0]]
}

test "no two stands are close enough for their jobs to overlap" {
  points = Skill.all.flat_map(skill => stands.map(it => polar(it.0, middle_of(skill) + it.1)))
  for at, a in points {
    for b in points[..at] { expect (a.x - b.x).hypot(a.y - b.y) > 22.0 }
  }
}
