import ../market/samples { ask, complete_job, invite, join, post }

test "a month counts the jobs that closed in it, and the people who left in it" {
  var market = Market(calendar.month - calendar.step)
  (ana, ben, cy) = (join(edit market), join(edit market), join(edit market))
  complete_job(edit market, ben, 4)
  (won, lost) = (post(edit market, proposal_hours: 3), post(edit market, proposal_hours: 2))
  for person in [ana, ben, cy] { ask(edit market, lost, person) }
  for person in [ana, ben] { ask(edit market, won, person) }
  expect invite(edit market, won, cy)

  market.tick()
  market.lose(lost)
  expect market.award(won, ana)
  market.leave(cy, :worn_out)
  ask(edit market, post(edit market), ben)

  expect of(market, [ana], month(0)) == Tally { closed: 1, filled: 1, invitations: 1 }
  expect of(market, [ana], month(1))
    == Tally { closed: 2, filled: 1, early_wins: 1, invitations: 6, unpaid_hours: 9, worn_out: 1 }
}

test "the top winners are the ten with the most wins, and all of them have won" {
  var market = Market(0)
  for _ in 0..12 { _ = join(edit market) }
  for person in [7, 3, 7] { complete_job(edit market, person, 4) }
  expect top_winners(market) == [7, 3]
  for person in 0..12 { complete_job(edit market, person, 4) }
  expect top_winners(market) == [7, 3, 0, 1, 2, 4, 5, 6, 8, 9]
}
