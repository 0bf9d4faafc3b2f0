import test_tabs { BrowserTab, css, open_tab, wait }
import ../simulation/fixtures { market_on }
import ../year { Diary }
import ./expected { early_winners, figures }
import ../console/policy
import ./saves { open_save }
import ./steps { play_months, play_to_report, set_careful, start_over }

with test_tabs

test "the year ends by itself with a report, and can be tried again with the same policy" {
  set_time_limit(120s)
  tab = open_tab("/")
  tab.type("People in a wave", "12")
  play_months(tab, 11)
  tab.click("16×")
  tab.click("Play")
  wait(1m)

  market = market_on(360, policy.Policy { wave_size: 12 })
  closed = market.jobs.filter(job => (job.closed_at else -1) >= 0)
  (winners, early) = (closed.filter_map(job => job.winner), early_winners(market))
  (filled, early_wins) = (winners.size.with_commas(), winners.count(id => early.has(id)))
  invitations = closed.sum(job => job.invitations.size).with_commas()
  hours = closed.sum(job => job.count(:unpaid) * job.brief.proposal_hours).with_commas()
  left = market.people.filter_map(it => it.departure).filter(it => it.at >= 0)
  worn_out = left.count(it => it.reason == :worn_out)
  expect tab.texts(css(".report .score b")) == figures(market, 0, 360)
  expect tab.texts(css(".report .score small"))
    == figures(market_on(360), 0, 360).map(it => "old habit {it}")
  expect tab.texts(css(".report .detail")) == [
    "{filled} clients hired someone, and {closed.size - winners.size} left.",
    "{invitations} invitations led to {hours} hours of unpaid proposals.",
    "The early winners took {early_wins} of the {filled} jobs.",
    "{worn_out} left worn out, and {left.size - worn_out} gave up waiting.",
  ]
  expect tab.is_visible("Market 1: 2 of 4 goals met") and tab.count(css(".advice")) == 2

  tab.click("Look around")
  expect tab.is_disabled("Next month") and tab.is_disabled("People in a wave")
  tab.click("Year's report")
  tab.click("Try this market again")
  wait(5s)
  expect tab.texts(css(".date")) == ["January 1"] and tab.value("People in a wave") == "12"
}

// README.md gives this year as its example.
test "twelve months of Patient waves meet two goals" {
  set_time_limit(120s)
  tab = open_tab("/")
  tab.click("Patient waves")
  play_months(tab, 12)
  expect tab.is_visible("Market 1: 2 of 4 goals met")
  expect tab.texts(css(".report h2")) == ["Still looking for the balance"]
  expect tab.texts(css(".report .score b")) == ["92.2%", "3.2 h", "46.4%", "55"]
  expect tab.texts(css(".report .score small"))
    == ["87.0%", "3.9 h", "45.0%", "56"].map(it => "old habit {it}")
}

test "the headline goes by how many goals were met" {
  set_time_limit(120s)
  (is_careful, rush, headline) = each(
    (false, "100", "A hard year for everyone"),
    (true, "100", "Enough invitations, and no more"),
    (true, "200", "One goal short"),
  )
  tab = open_tab("/")
  if is_careful { set_careful(tab) }
  tab.type("Rush jobs", rush)
  play_to_report(tab)
  expect tab.texts(css(".report h2")) == [headline]
}

test "the report leads on to the next market, and the last market to the first" {
  set_time_limit(120s)
  (seed, next) = each((1, 2), (9999, 1))
  tab = open_save(Diary { seed, now: 8640 })
  tab.click("Next market")
  expect tab.texts(css(".tile .value")) == figures(market_on(0, seed: next), -30, 0)
}

// The advice under each of the four goals, which is empty for one that was met.
fn advice_shown(tab: BrowserTab) -> List<Text> {
  [1, 2, 3, 4].map(row => tab.texts(css(".report li:nth-child({row}) .advice")).join(" "))
}

test "with an inbox limit of 1, the report doesn't advise a tighter one" {
  set_time_limit(120s)
  tab = open_tab("/")
  tab.click("Open door")
  tab.type("Inbox limit", "1")
  tab.type("Proposals to aim for", "50")
  tab.type("Seats for newcomers", "0")
  play_to_report(tab)

  expect tab.texts(css(".report .score b")) == ["77.9%", "1.8 h", "42.0%", "55"]
  expect tab.texts(css(".report .detail"))[3] == "2 left worn out, and 53 gave up waiting."
  expect not tab.has_text(css(".report"), "inbox limit")
  expect advice_shown(tab) == [
    "To bring in more proposals, try more waves or larger waves.",
    "",
    "To spread the work, try more seats for newcomers or larger waves.",
    "To spread the work, try more seats for newcomers or larger waves.",
  ]
}

test "with the most waves and the largest, only a looser inbox limit can fill more jobs" {
  set_time_limit(120s)
  tab = open_tab("/")
  start_over(tab, 4)
  tab.type("People in a wave", "12")
  tab.type("Waves, at most", "4")
  tab.type("Inbox limit", "1")
  play_to_report(tab)

  expect tab.texts(css(".report .score b")) == ["87.8%", "5.5 h", "22.8%", "53"]
  expect tab.texts(css(".report .detail"))[3] == "53 left worn out, and 0 gave up waiting."
  expect advice_shown(tab) == [
    "To bring in more proposals, try a looser inbox limit.",
    "To ask for fewer proposals, try smaller waves or a longer wait between waves.",
    "",
    "To ask for fewer proposals, try smaller waves or a longer wait between waves.",
  ]
}

test "with one wave, the report doesn't advise a longer wait or fewer waves" {
  set_time_limit(120s)
  tab = open_tab("/")
  play_to_report(tab)

  expect tab.texts(css(".report .score b"))[1..3] == ["3.9 h", "45.0%"]
  expect advice_shown(tab)[1..3] == [
    "To ask for fewer proposals, try smaller waves.",
    "To spread the work, try a tighter inbox limit or more seats for newcomers.",
  ]
}

test "the advice starts from the policy in force at the year's end" {
  set_time_limit(120s)
  tab = open_tab("/")
  play_months(tab, 11)
  tab.type("Inbox limit", "1")
  tab.click("Next month")
  expect advice_shown(tab)[2] == "To spread the work, try more seats for newcomers or larger waves."
}
