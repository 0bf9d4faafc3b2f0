import test_tabs { BrowserTab, css, open_tab, wait }
import ../simulation/fixtures { market_on }
import ./expected { figures }
import ./reading { shown_tips }
import ./steps { play_months }

with test_tabs

test "a month's figure can be read from its chart with the keyboard" {
  tab = open_tab("/")
  play_months(tab, 2)
  tab.click("Months")
  tab.press_in(css("#chart-filled .plot"), "right")
  tab.press("right")
  wait(1s)
  filled = figures(market_on(60), 30, 60)[0]
  expect shown_tips(tab) == ["February: {filled}, old habit {filled}"]
}

test "Who gets the work is one stop for Tab, and the arrows go along its bars from the left" {
  tab = open_tab("/")
  for button in ["Next month", "Freelancers"] { tab.click(button) }

  // The first stop is the tab's panel.
  for _ in 0..2 { tab.press("tab") }
  expect tab.is_focused(css("#spread .plot"))
  for tip in ["Esi Ferrari: 15", "Uma Bakker: 15", "Wen Sato: 13"] {
    tab.press("right")
    expect shown_tips(tab) == [tip] and tab.name_of(css(":focus")) == tip
  }

  tab.press("tab")
  expect tab.is_focused("Reveal hidden talent") and shown_tips(tab) == []
}

// A job's tip is in its story too.
const tipped = "[data-tip]:not(.job)"

// Tabs once round the page, and goes along each picture with the right arrow.
fn tips_reached(tab: BrowserTab) -> List<Text> {
  var tips = List<Text>()
  tab.focus("Next month")
  loop {
    tab.press("tab")
    if tab.is_focused("Next month") { return tips }
    for step in 0..=tab.count(css(":not([role=tabpanel]):focus {tipped}")) {
      if step > 0 { tab.press("right") }
      if tab.count(css("{tipped}:focus")) == 1 {
        tips.push(tab.attribute(css(":focus"), "data-tip") else panic("it has a tip"))
      }
    }
  }
}

test "the keyboard reaches every tip that the mouse does" {
  set_time_limit(180s)
  tab = open_tab("/")
  tab.click("Next month")
  tab.click(each("Floor", "Months", "Freelancers", "How many is enough?"))
  wait(1s)
  tips = tips_reached(tab)
  expect tips.size == tab.count(css(tipped))
  for tip in tips {
    expect tips.count(it => it == tip) == tab.count(css(`[data-tip="` + tip + `"]`))
  }
}

test "in every chart, the arrows go along all the marks from the left" {
  set_time_limit(180s)
  (name, chart) =
    each(("Months", "#chart-filled"), ("Freelancers", "#spread"), ("Freelancers", "#talent"))
  tab = open_tab("/")
  for button in ["Next month", name] { tab.click(button) }
  lefts = tab.bounding_boxes(css("{chart} [data-tip]")).map(it => it.x).sorted()
  tab.focus(css("{chart} .plot"))
  for left in lefts {
    tab.press("right")
    expect tab.bounding_box(css("{chart} [data-tip]:focus")).x == left
  }
}

test "the arrows go clockwise round the ring, and light each person's threads" {
  tab = open_tab("/")
  market = market_on(0)
  tab.focus(css(".picture svg"))

  // Every fifth person to join sits in the first sector.
  for id in [0, 5, 10] {
    tab.press("right")
    expect tab.name_of(css(":focus")).starts_with(market.people[id].profile.name)
    expect tab.count(css(".thread:is(.waiting, .proposed):not(.dimmed)"))
      == market.jobs.count(job => job.has(id, :waiting) or job.has(id, :proposed))
  }

  tab.press("tab")
  expect tab.count(css(".thread.dimmed")) == 0
}
