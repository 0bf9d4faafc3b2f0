import test_tabs { BrowserTab, css, open_tab, wait }
import ../../console/policy { Policy }
import ../../simulation/fixtures { market_on, world_on }
import ../../year { Change, Diary }
import ../reading { shown_tips }
import ../saves { open_save }
import ../steps { finish_year, play_months, start_over }

with test_tabs

// Each person's hires in the first 60 days.
fn hires_by_march() -> List<Int> {
  market = market_on(60)
  List.filled_by(
    market.people.size,
    id => market.jobs.count(job => job.winner == id and (job.closed_at else 0) >= 0),
  )
}

// Those who hadn't left by January 1.
fn listed_in_march() -> List<Int> {
  people = market_on(60).people
  List.filled_by(people.size, id => Int(id)).filter(id => (people[id].departure?.at else 0) >= 0)
}

test "the bars and the sentence under them show how the work is spread" {
  tab = open_tab("/")
  play_months(tab, 2)
  tab.click("Freelancers")

  won = hires_by_march()
  hires = listed_in_march().map(id => won[id]).sorted().reversed()
  var half = 0
  while hires[..half].sum() < hires[half..].sum() { half += 1 }
  expect tab.texts(css("#spread .finding")) == [
    "Half of the hires went to {half} people. {hires.count(it => it == 0)} of the {hires.size} got none.",
  ]
  top = tab.texts(css("#spread .tick")).last()?.to_int() else panic("no axis")
  expect tab.attribute(css(".bar:nth-child(2 of .bar)"), "style")
    == "height: {100.0 * F64(hires[1]) / F64(top)}%;"
  expect tab.count(css(".bar")) == hires.size and tab.count(css(".bar.early")) == 10
  expect tab.attribute(css(".bar:nth-child(1 of .bar)"), "data-tip")?.ends_with(": {hires[0]}")
    == true
}

test "a freelancer's row holds what was observed of them" {
  tab = open_tab("/")
  play_months(tab, 2)
  tab.click("Freelancers")

  (market, hires) = (market_on(60), hires_by_march())
  id = hires.find(hires.max() else 0) else panic("nobody was hired")
  (profile, record) = (market.people[id].profile, market.people[id].record)
  unpaid = market.jobs.filter(job => (job.closed_at else -1) >= 0 and job.has(id, :unpaid))
  inbox = market.jobs.count(job => job.has(id, :waiting) or job.has(id, :proposed))
  in_hand = market.jobs.count(job => job.winner == id and job.review is none)
  proposals = record.recent_replies.count(it => it == :proposal)
  rating = (100 * record.stars + 700) / (record.reviews + 2)
  expect tab.texts(css("tbody tr:first-child > *")) == [
    profile.name,
    profile.skills.label(),
    "Early winner",
    "{in_hand} of {profile.capacity} slots",
    "{inbox}",
    "{(100 * proposals + 80) / 14}%",
    (F64(rating) / 100.0).to_fixed(2),
    "{record.reviews}",
    "{hires[id]}",
    "{unpaid.sum(job => job.brief.proposal_hours)} h",
  ]
}

test "talent shows only when it's revealed, and looking changes nothing" {
  tab = open_tab("/")
  tab.click("Freelancers")
  world = world_on(0)
  id = world.market.people.find_where(it => it.record.reviews == 0) else panic("no newcomer")
  (name, point) =
    (world.market.people[id].profile.name, css(".point:nth-child({id + 1} of .point)"))
  expect tab.attribute(point, "data-tip") == "{name}: 3.50 stars, 0 hires"

  tab.click("Reveal hidden talent")
  stars = (F64(world.crowd.reveal_talent(id)) / 100.0).to_fixed(2)
  expect tab.attribute(point, "data-tip") == "{name}: {stars} stars, 0 hires" and stars != "3.50"
  along = F64(world.crowd.reveal_talent(id) - 250) / 2.5
  style = tab.attribute(point, "style") else ""
  expect style.contains("left: {along}%;") and style.contains("bottom: 0%;")

  play_months(tab, 2)
  (later, hires) = (world_on(60), hires_by_march())
  gifted = listed_in_march().filter(it => later.crowd.reveal_talent(it) >= 420)
  left = gifted.count(it => later.market.people[it].departure is not none)
  expect tab.texts(css("#talent .finding")) == [
    "{gifted.size} people deserve 4.20 stars or more. "
      + "Of those, {gifted.count(it => hires[it] == 0)} got no work and {left} left.",
  ]
}

test "two presses of Unpaid put the most unpaid hours first" {
  set_time_limit(120s)
  tab = open_tab("/")
  finish_year(tab)
  tab.click("Freelancers")
  for _ in 0..2 { tab.click(css("th button", text: "Unpaid")) }
  expect tab.texts(css("tbody tr > :is(:first-child, :last-child)"))[..6]
    == ["Uma Bakker", "442 h", "Oona Aziz", "403 h", "Kofi Moreau", "381 h"]
}

test "once talent is revealed, the keys go from the least talented to the most" {
  set_time_limit(120s)
  tab = open_tab("/")
  finish_year(tab)
  for control in ["Freelancers", "Reveal hidden talent"] { tab.click(control) }
  tab.press("tab")
  expect tab.is_focused(css("#talent .plot"))
  expect tab.texts(css("#talent h3")) == ["Hires by true talent"]
  tab.press("right")
  expect shown_tips(tab) == ["Idris Bakker: 2.74 stars, 0 hires"]
  tab.press("end")
  expect shown_tips(tab) == ["Finn Silva: 4.88 stars, 0 hires"]
}

test "a search for a rating finds the person who has it" {
  tab = open_tab("/")
  tab.click("Freelancers")
  row = tab.texts(css("tbody tr:first-child > *"))
  tab.type("Search", row[6])
  wait(1s)
  expect tab.texts(css("tbody tr > :first-child")).has(row[0])
}

test "a search for what any cell shows finds that cell's row" {
  set_time_limit(120s)
  tab = open_tab("/")
  tab.click("Freelancers")
  row = tab.texts(css("tbody tr:nth-child({each(1, 12, 25)}) > *"))
  for shown in row {
    tab.type("Search", "{row[0]} {shown}")
    wait(1s)
    expect (shown, tab.texts(css("tbody tr > *"))) == (shown, row)
  }
}

test "a very low rating is drawn at its own place on the axis" {
  set_time_limit(120s)
  policy = Policy { wave_size: 2, waves: 4, reply_weight: 100, newcomer_share: 50, inbox_limit: 1 }
  tab = open_save(Diary { seed: 3516, changes: [Change { at: 0, policy }], now: 8634 })
  tab.click("Freelancers")
  expect tab.texts(css("#talent .stars")) == ["2 ★", "3 ★", "4 ★", "5 ★"]
  expect tab.attribute(css(".point[data-tip*=' 2.27 stars']"), "style")?.contains("left: 9%;")
    == true
}

// How many rows of the table a search finds.
fn rows_with(tab: BrowserTab, words: Str) -> Int {
  tab.type("Search", words)
  wait(1s)
  var count = tab.count(css("tbody tr"), showing: words)
  while tab.is_visible("Next page") and tab.is_enabled("Next page") {
    tab.click("Next page")
    count += tab.count(css("tbody tr"), showing: words)
  }

  count
}

// How many bars, dots and rows the person has.
fn marks_of(tab: BrowserTab, name: Str) -> List<Int> {
  [".bar", ".point"].map(kind => tab.count(css("{kind}[data-tip^='{name}:']")))
    + [rows_with(tab, name)]
}

fn finding(tab: BrowserTab) -> Text { tab.texts(css("#spread .finding")).join("") }

test "somebody who left last December is listed only until the year starts" {
  set_time_limit(120s)
  tab = open_tab("/")
  tab.click("Freelancers")
  expect finding(tab).ends_with(" 33 of the 61 got none.")
  expect marks_of(tab, "Pavel Costa") == [1, 1, 1]

  tab.click("Next month")
  expect finding(tab).ends_with(" 38 of the 65 got none.")
  expect marks_of(tab, "Pavel Costa") == [0, 0, 0]

  finish_year(tab)
  expect finding(tab) == "Half of the hires went to 9 people. 73 of the 125 got none."
  expect [rows_with(tab, "Left, worn out"), rows_with(tab, "Left, overlooked")] == [7, 49]
  expect tab.count(css(".point.gone")) == 56 and tab.texts(css(".tile .value"))[3] == "56"

  // The Floor still has everybody's seat.
  tab.click("Floor")
  expect tab.count(css(".seat")) == 126 and tab.count(css(".seat.gone")) == 57
}

test "somebody who left last November is never listed" {
  tab = open_tab("/")
  start_over(tab, 14)
  tab.click("Freelancers")
  expect finding(tab).ends_with(" 36 of the 62 got none.")
  expect tab.texts(css(".tile .value"))[3] == "3" and rows_with(tab, "Left, ") == 3
  expect marks_of(tab, "Ines Osei") == [0, 0, 0]
}
