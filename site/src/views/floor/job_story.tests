import test_tabs { css, open_tab }
import ../../console/policy { Policy }
import ../../console/preset { Preset }
import ../../simulation/fixtures { market_on }
import ../steps { play_hours }

with test_tabs

test "a job's story follows it to the end, even once it has left the floor" {
  tab = open_tab("/")
  tab.click("Open door")
  tab.click("Next month")
  market = market_on(30, Preset.open_door.settings())
  id = market.jobs.find_last_where(job => job.is_open() and job.waves_sent() > 1) else panic("none")
  tab.click(css("#job-{id}"))

  invited = market.jobs[id].invitations
  first = invited.filter(it => it.wave.number == 1)
  expected = F64(first.sum(it => it.pick.chance)) / 100.0
  expect tab.texts(css(".who b")) == invited.map(it => market.people[it.pick.person].profile.name)
  expect tab.texts(css(".story h3 small"))[0]
    == "{first.size} invited, proposals expected: {expected}"
  expect tab.texts(css(".who small")).map(it => it.replace("Newcomer, ", ""))
    == invited.map(it => "{it.pick.chance}% likely to propose")
  expect tab.count(css(".story .reserved")) == invited.count(it => it.pick.seat == :reserved)
  expect tab.count(css(".thread:not(.dimmed)"))
    == invited.count(it => it.status is :waiting | :proposed | :unpaid)

  tab.click("Next month")
  ended = market_on(60, Preset.open_door.settings()).jobs[id]
  expect tab.texts(css(".result")) == ended.invitations.map(it => "{it.status.label}")
  expect tab.count(css(".thread.dimmed")) == 0
  tab.click("All jobs")
  expect tab.is_visible("Latest jobs")
}

test "leaving a job's story puts the focus back on its row" {
  tab = open_tab("/")
  row = css("#job-{market_on(0).jobs.size - 1}")
  tab.click(row)
  tab.click("All jobs")
  expect tab.is_focused(row)
}

test "a closed job's story adds up the hours that went unpaid" {
  tab = open_tab("/")
  jobs = market_on(0).jobs
  id = jobs.find_last_where(job => job.count(:unpaid) > 1 and job.brief.proposal_hours > 1)
    else panic("no job wasted any effort")
  tab.click(css("#job-{id}"))
  hours = jobs[id].brief.proposal_hours
  expect tab.has_text(
    css(".facts"),
    "takes {hours} h, and {hours * jobs[id].count(:unpaid)} h went unpaid.",
  )
}

test "a story gives the days allowed and what its wave was sized for" {
  chosen = Policy { rush_scale: 150, long_scale: 50 }
  (days, hours, people) = each((2, 1, 11), (2, 3, 5), (4, 3, 4), (3, 1, 7))
  tab = open_tab("/")
  tab.type("Rush jobs", "150")
  tab.type("Long proposals", "50")
  play_hours(tab, 96)
  id = market_on(4, chosen).jobs.find_last_where(
    job => job.brief.deadline - job.brief.posted_at == 24 * days
      and job.brief.proposal_hours == hours
  ) else panic("there's no such job")
  tab.click(css("#job-{id}"))
  expect tab.has_text(css(".story"), "allows {days} days. A proposal takes {hours} h")
  expect tab.texts(css(".sizing"))[0].starts_with("Sized for {people} people.")
}

test "a story on the floor gains its reason when the client leaves" {
  tab = open_tab("/")
  tab.type("People in a wave", "1")
  tab.click("Next month")
  (before, after) = (market_on(30, Policy { wave_size: 1 }), market_on(60, Policy { wave_size: 1 }))
  id = before.open_jobs().last_where(id => after.jobs[id].count(:declined) == 1)
    else panic("nobody declined")
  tab.click(css("#job-{id}"))
  expect tab.count(css(".reason")) == 0
  tab.click("Next month")
  expect tab.texts(css(".reason b")) == ["No proposal."]
  expect tab.texts(css(".sizing")) == ["Sized for 1 person."]
}
