import ../market/samples { complete_job, invite, join, post }

test "hires, standings and uninvited newcomers follow the history" {
  var market = Market(0)
  for _ in 0..5 { _ = join(edit market) }
  for person in [0, 1, 1, 1, 2] { complete_job(edit market, person, 4) }
  market.leave(3, :gave_up)
  market.tick()
  expect hires(market, last_30_days(market)) == [1, 3, 1, 0, 0]
  expect [0, 1, 2].map(id => standing(id, market.people[id], [0])) == [:early, :known, :newcomer]
  expect uninvited_newcomers(market) == 1

  while market.now < calendar.month { market.tick() }
  expect invite(edit market, post(edit market), 4)
  market.tick()
  expect hires(market, last_30_days(market)) == [0, 0, 0, 0, 0]
  expect uninvited_newcomers(market) == 2
}
