// The owner's cases for topping up, which are all in market 4.
import test_tabs { BrowserTab, css, open_tab }
import ../../console/policy { Policy }
import ../../simulation/fixtures { careful, market_on }
import ../reading { tiles }
import ../steps { finish_year, play_hours, set_careful, start_over, top_up }

with test_tabs

fn open_market() -> BrowserTab {
  tab = open_tab("/")
  start_over(tab, 4)
  tab
}

fn careful_until(hour: Int) -> BrowserTab {
  tab = open_market()
  set_careful(tab)
  tab.click(top_up)
  play_hours(tab, hour)
  tab
}

fn open_story(tab: BrowserTab, title: Str) { tab.click(css(".job-row b", text: title)) }

// The people in one wave of the open story, each with any mark on their seat.
fn seats(tab: BrowserTab, wave: Int) -> List<Text> {
  who = ".story ul:nth-of-type({wave}) .who"
  (names, notes) = (tab.texts(css("{who} b")), tab.texts(css("{who} small")))
  List.filled_by(names.size, at => match notes[at].cut(',') {
    (mark, some(_)) => "{names[at]} ({mark})"
    else => names[at]
  })
}

fn summary(tab: BrowserTab, wave: Int) -> Text {
  "{tab.texts(css(".story h3 small"))[wave - 1]}. {tab.texts(css(".sizing"))[wave - 1]}"
}

test "with the switch off, Newsletter's first wave goes out short" {
  tab = open_market()
  set_careful(tab)
  play_hours(tab, 12)
  open_story(tab, "Newsletter")
  expect seats(tab, 1) == ["Jun Nguyen", "Esi Okafor"]
  expect summary(tab, 1)
    == "2 invited, proposals expected: 0.25. Sized for 1.25 proposals. Went out short."
}

test "with the switch on, two extra seats fill it" {
  tab = careful_until(12)
  open_story(tab, "Newsletter")
  expect seats(tab, 1)
    == ["Jun Nguyen", "Esi Okafor", "Quinn Kaya (Extra seat)", "Dalia Kim (Extra seat)"]
  expect summary(tab, 1) == "4 invited, proposals expected: 1.27. Sized for 1.25 proposals."
}

test "an emptier inbox comes before a higher rank" {
  tab = open_market()
  tab.type("Inbox limit", "1")
  tab.click(top_up)
  play_hours(tab, 12)
  open_story(tab, "Newsletter")
  expect seats(tab, 1).filter(it => it.contains("Extra seat")).size == 2
  expect seats(tab, 1)[5..] == ["Pavel Nguyen (Extra seat)", "Jonas Silva (Extra seat)"]
  expect tab.texts(css(".sizing")) == ["Sized for 7 people."]
}

test "a job from December is topped up too, and its wave can still be short" {
  tab = careful_until(30)
  open_story(tab, "Interview cut")
  expect seats(tab, 3) == ["Aiko Levin (Extra seat)"]
  expect summary(tab, 3)
    == "1 invited, proposals expected: 0.77. Sized for 1.25 proposals. Went out short."
}

const grant_bid: List<Text> = [
  "Jonas Silva (Extra seat)",
  "Kavya Duarte (Extra seat)",
  "Pavel Nguyen (Extra seat)",
  "Mina Diallo (Extra seat)",
]

test "a wave may be all extra seats, and a newcomer's extra seat isn't a reserved one" {
  tab = careful_until(138)
  open_story(tab, "Grant bid")
  expect tab.texts(css(".story h3"))[0].starts_with("Wave 1, January 6")
  expect seats(tab, 1) == grant_bid
  expect summary(tab, 1) == "4 invited, proposals expected: 1.64. Sized for 1.25 proposals."

  tab.click("All jobs")
  open_story(tab, "Press release")
  expect seats(tab, 1) == [
    "Emeka Duarte",
    "Hana Walsh",
    "Ximena Nair (Extra seat)",
    "Nico Costa (Extra seat)",
    "Oona Ortega (Extra seat)",
  ]
  expect tab.count(css(".story .reserved")) == 0
}

test "a week of topping up is shared, saved, logged and carried into a new year" {
  market = market_on(7, Policy { ..careful, tops_up: true }, seed: 4)
  expect market.jobs.sum(job => job.invitations.count(it => it.pick.seat == :extra)) == 20

  following = open_tab("/")
  tab = careful_until(168)
  expect tab.texts(css(".date")) == ["January 8"] and tiles(tab) == "75.0%, 6.1 h, 29.2%, 0"
  tab.reload()
  for it in [tab, following, open_tab("/")] {
    expect tiles(it) == "75.0%, 6.1 h, 29.2%, 0" and it.is_checked(top_up)
  }

  tab.click("Months")
  expect tab.has_text(css(".changes"), "Inbox limit of 1. Top up short waves.")
  start_over(tab, 4)
  expect tab.texts(css(".date")) == ["January 1"] and tab.is_checked(top_up)
}

test "turning the switch off ends the top-ups, and leaves the extra seats marked" {
  set_time_limit(120s)
  tab = careful_until(168)
  tab.click(top_up)
  open_story(tab, "Grant bid")
  expect seats(tab, 1) == grant_bid
  finish_year(tab)
  expect tiles(tab) == "88.1%, 3.4 h, 25.3%, 18" and seats(tab, 1) == grant_bid
}
