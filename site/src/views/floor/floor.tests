import test_tabs { css, open_tab }
import ../../simulation/fixtures { market_on }
import ../expected { early_winners }
import ../steps { play_months }

with test_tabs

test "the ring has a thread for each open invitation, and a seat for each person" {
  tab = open_tab("/")
  play_months(tab, 3)
  market = market_on(90)
  invitations = market.jobs.flat_map(job => job.invitations)
  waiting = invitations.filter(it => it.status == :waiting)
  proposed = invitations.filter(it => it.status == :proposed)
  expect tab.texts(css(".count")) == ["{waiting.size}"]
  expect tab.count(css(".thread.waiting")) == waiting.size
  expect tab.count(css(".thread.proposed")) == proposed.size
  expect tab.count(css(".job .open")) == market.jobs.count(job => job.closed_at is none)
  expect tab.count(css(".seat")) == market.people.size and tab.count(css(".seat.early")) == 10
  expect tab.count(css(".seat.gone")) == market.people.count(it => it.departure is not none)

  (open, early) = (waiting + proposed, early_winners(market))
  uninvited = market.people.count(
    it => it.departure is none
      and it.record.reviews < 3
      and (it.record.last_invited_at else 0) < 60 * 24
  )
  expect tab.texts(css(".pressure b"))
    == ["{open.count(it => early.has(it.pick.person))} of {open.size}", "{uninvited}"]
}
