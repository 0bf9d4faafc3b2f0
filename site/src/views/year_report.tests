import test_tabs { css, open_tab, wait }
import ./expected { early_winners, figures, market_on }
import ../console/policy

with test_tabs

test "the year ends by itself with a report, and can be tried again with the same policy" {
  set_time_limit(120s)
  tab = open_tab("/")
  tab.type("People in a wave", "12")
  for _ in 0..11 { tab.click("Next month") }
  tab.click("16×")
  tab.click("Play")
  wait(1m)

  market = market_on(360, policy.Policy { wave_size: 12 })
  closed = market.jobs.filter(job => (job.closed_at else -1) >= 0)
  (winners, early) = (closed.filter_map(job => job.winner), early_winners(market))
  (filled, early_wins) = (winners.size.with_commas(), winners.count(id => early.has(id)))
  invitations = closed.sum(job => job.invitations.size).with_commas()
  hours = closed.sum(job => job.count(:unpaid) * job.brief.proposal_hours).with_commas()
  left = market.people.filter_map(it => it.departure).filter(it => it.at >= 0)
  worn_out = left.count(it => it.reason == :worn_out)
  expect tab.texts(css(".report .score b")) == figures(market, 0, 360)
  expect tab.texts(css(".report .score small"))
    == figures(market_on(360), 0, 360).map(it => "old habit {it}")
  expect tab.texts(css(".report .detail")) == [
    "{filled} clients hired someone, and {closed.size - winners.size} left.",
    "{invitations} invitations led to {hours} hours of unpaid proposals.",
    "The early winners took {early_wins} of the {filled} jobs.",
    "{worn_out} left worn out, and {left.size - worn_out} gave up waiting.",
  ]
  expect tab.is_visible("Market 1: 2 of 4 goals met") and tab.count(css(".advice")) == 2

  tab.click("Look around")
  expect tab.is_disabled("Next month") and tab.is_disabled("People in a wave")
  tab.click("Year's report")
  tab.click("Try this market again")
  wait(5s)
  expect tab.texts(css(".date")) == ["January 1"] and tab.value("People in a wave") == "12"
}

test "the report leads on to the next market, and the last market to the first" {
  set_time_limit(120s)
  (seed, next) = each((1, 2), (9999, 1))
  tab = open_tab("/")
  tab.store(:local, "offers.diary", "\{\"seed\":{seed},\"now\":8640}")
  tab.reload()
  tab.click("Next market")
  expect tab.texts(css(".tile .value")) == figures(market_on(0, seed: next), -30, 0)
}

test "with an inbox limit of 1, the report doesn't advise a tighter one" {
  set_time_limit(120s)
  tab = open_tab("/")
  tab.click("Open door")
  tab.type("Inbox limit", "1")
  tab.type("Proposals to aim for", "50")
  tab.type("Seats for newcomers", "0")
  for _ in 0..12 { tab.click("Next month") }

  expect tab.texts(css(".report .score b")) == ["77.9%", "1.8 h", "42.0%", "55"]
  expect tab.texts(css(".advice")).filter(it => it.contains("inbox limit")) == []
}
