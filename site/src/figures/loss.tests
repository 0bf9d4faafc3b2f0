import ../market/invitation { Wave }
import ../market/samples { ask, invite, join, plain_wave, post }

test "a lost job has the first reason that fits, and an open or a filled one has none" {
  var market = Market(0)
  (ana, ben) = (join(edit market), join(edit market))
  [uninvited, short, unanswered, passed_over, filled] =
    List.filled_by(5, _ => post(edit market)) else panic("there are five")
  ask(edit market, short, ana)
  expect invite(edit market, short, ben, Wave { ..plain_wave, number: 2, is_short: true })
  ask(edit market, unanswered, ana, :refusal)
  expect invite(edit market, unanswered, ben)
  ask(edit market, passed_over, ana)
  expect invite(edit market, filled, ben, Wave { ..plain_wave, is_short: true })
  market.hear(filled, ben, :proposal)
  expect market.jobs.all(job => of(job) is none)

  expect market.award(filled, ben)
  for id in [uninvited, short, unanswered, passed_over] { market.lose(id) }
  expect market.jobs.map(job => of(job))
    == [:too_few_free, :too_few_free, :no_proposal, :none_chosen, none]
}

test "a proposal was still sent, even if another job then took its writer's last slot" {
  var market = Market(0)
  ana = join(edit market)
  (lost, won) = (post(edit market), post(edit market))
  for id in [lost, won] { ask(edit market, id, ana) }
  expect market.award(won, ana)
  market.lose(lost)
  expect of(market.jobs[lost]) == :none_chosen
}

test "the twenty latest lost jobs go by when they closed, and then by which is newer" {
  var market = Market(-6)
  for _ in 0..25 { _ = post(edit market) }
  market.lose(24)
  market.tick()
  for id in [3, 22, 23] { market.lose(id) }
  market.tick()
  for id in [0, 1] { market.lose(id) }
  expect latest(market, tally.month(0)).map(it => Int(it.id)) == [1, 0, 23, 22, 3]
  expect latest(market, tally.month(-1)) == [LostJob { id: 24, at: -6, reason: :too_few_free }]

  for id in 4..20 { market.lose(id) }
  listed = latest(market, tally.month(0)).map(it => Int(it.id))
  expect listed.size == 20 and listed[0] == 19 and listed[16..] == [1, 0, 23, 22]
}
