import ../market/calendar
import ../market/samples { ask, design_and_code, join, post }

test "a job counts in one row of each group, in the period in which it closed" {
  var market = Market(calendar.month - calendar.step)
  (ana, ben) = (join(edit market, design_and_code), join(edit market, design_and_code))
  market.lose(post(edit market))
  won = post(edit market, proposal_hours: 3, days: 2)
  passed_over = post(edit market, design_and_code, proposal_hours: 1, days: 2)
  declined = post(edit market, proposal_hours: 3, days: 4)
  _ = post(edit market, days: 3)
  for person in [ana, ben] {
    for id in [won, passed_over] { ask(edit market, id, person) }
  }

  ask(edit market, declined, ben, :refusal)
  market.tick()
  expect market.award(won, ana)
  for id in [passed_over, declined] { market.lose(id) }

  expect of(market, :all_jobs, tally.month(0)) == Counts { closed: 1, too_few_free: 1 }
  expect Kind.all.map(kind => of(market, kind, tally.month(1))) == [
    Counts { closed: 3, filled: 1, unpaid_hours: 5, no_proposal: 1, none_chosen: 1 },
    Counts { closed: 2, filled: 1, unpaid_hours: 5, none_chosen: 1 },
    Counts {},
    Counts { closed: 1, no_proposal: 1 },
    Counts { closed: 1, unpaid_hours: 2, none_chosen: 1 },
    Counts {},
    Counts { closed: 2, filled: 1, unpaid_hours: 3, no_proposal: 1 },
    Counts { closed: 2, filled: 1, unpaid_hours: 3, no_proposal: 1 },
    Counts { closed: 1, unpaid_hours: 2, none_chosen: 1 },
  ]
}

test "a row misses the goal just when its rate looks as if it does" {
  (counts, filled, unpaid, is_missed) = each(
    (Counts {}, "–", "–", false),
    (Counts { closed: 1, unpaid_hours: 2 }, "0.0%", "–", true),
    (Counts { closed: 2000, filled: 1798 }, "89.9%", "0.0 h", true),
    (Counts { closed: 2000, filled: 1799 }, "90.0%", "0.0 h", false),
  )
  expect counts.rate(:filled) == filled and counts.rate(:unpaid) == unpaid
  expect counts.misses_goal() == is_missed
}
