import test_tabs { css, open_tab }
import ../../simulation/fixtures { market_on }

with test_tabs

test "the list has the jobs that are open or just closed, with their outcomes and invitations" {
  tab = open_tab("/")
  expect tab.is_visible("You run this marketplace now")
  tab.click("Next month")
  expect not tab.is_visible("You run this marketplace now")

  market = market_on(30)
  shown = market.jobs.filter(job => (job.closed_at else 720) >= 696).reversed()
  hired = shown.filter_map(job => job.winner).map(id => "Hired {market.people[id].profile.name}")
  expect tab.texts(css(".job-row b")) == shown.map(job => job.brief.title)
  expect tab.texts(css(".job-row .success")) == hired and hired.size > 0
  expect tab.count(css(".job-row .invitation-chip")) == shown.sum(job => job.invitations.size)
  hours_left = shown.filter(job => job.is_open()).map(job => job.brief.deadline - 720)
  expect tab.texts(css(".job-row .muted"))
    == hours_left.map(hours => if hours == 0 { "Last call" } else { "{calendar.span(hours)} left" })
}
