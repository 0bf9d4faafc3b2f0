import test_tabs { BrowserTab, css, open_tab, wait }
import ../market/market { Market }
import ../simulation/fixtures { market_on }
import ../year { Diary }
import ./expected { figures, figures_with_reasons }
import ./reading { charts, column_words }
import ./saves { store_save }
import ./steps { finish_year, play_months }

with test_tabs

test "each chart has each month's own figure beside the old habit's" {
  tab = open_tab("/")
  tab.click("Months")
  expect tab.count(css(".column i")) == 0 and tab.has_text(css(".changes"), "None yet")
  tab.type("People in a wave", "3")
  play_months(tab, 2)

  (yours, habit) = (market_on(60, policy.Policy { wave_size: 3 }), market_on(60))
  for at, name in charts {
    from = if name == "departures" { 0 } else { 30 }
    own = figures_with_reasons(yours, from, 60)[at]
    expect column_words(tab, name, 2) == "February: {own}, old habit {figures(habit, from, 60)[at]}"
  }

  // The axis runs from 60% at a height of 100 to 100% at 0.
  expect tab.texts(css("#chart-filled .tick")) == ["60%", "70%", "80%", "90%", "100%"]
  expect tab.attribute(css("#chart-filled .goal-line"), "style") == "bottom: 75%;"
  expect tab.attribute(css("#chart-filled polyline.yours"), "points") == line_of(yours)
  expect tab.attribute(css("#chart-filled polyline.habit"), "points") == line_of(habit)
}

// The line for the jobs filled in January and February, on that axis.
fn line_of(market: Market) -> Text {
  heights = [0, 30].map(day => {
    percent = figures(market, day, day + 30)[0].replace("%", "").to_float() else panic("no figure")
    (2.5 * (100.0 - percent)).to_fixed(1)
  })

  "0.5,{heights[0]} 1.5,{heights[1]}"
}

test "the log and the shading say when the policy changed" {
  tab = open_tab("/")
  tab.click("Months")
  tab.click("Invite everyone")
  play_months(tab, 2)
  tab.click("Patient waves")
  tab.type("Seats for newcomers", "20")
  expect tab.texts(css("#chart-unpaid .marked")) == ["Jan", "Mar"]
  expect tab.texts(css(".changes dt")) == ["January 1", "March 1"]
  expect tab.texts(css(".changes dd")) == [
    "Up to 2 waves of 12 people, 1 d apart. Ranked by reviews.",
    "Up to 3 waves of enough people for 1.5 proposals, 1 d apart. Ranked 40% by replies. "
      + "20% of seats for newcomers.",
  ]
}

test "a month's tip for departures gives the lead's two reasons, and the old habit's total" {
  set_time_limit(120s)
  tab = open_tab("/")
  tab.click("Months")
  finish_year(tab)
  expect column_words(tab, "departures", 12)
    == "December: 56 (7 worn out, 49 gave up waiting), old habit 56"
  expect tab.count(css("#chart-departures :is(.worn_out, .gave_up)")) == 0
}

fn point_count(tab: BrowserTab, line: Str) -> Int {
  (tab.attribute(css("#chart-filled polyline{line}"), "points") else panic("no line")).words()
    .list().size
}

test "a month that's under way looks unfinished in every chart, until it's over" {
  set_time_limit(120s)
  tab = open_tab("/")
  tab.click("Months")
  tab.click("Open door")
  play_months(tab, 3)
  tab.click("Play")
  wait(1700ms)
  tab.click("Pause")
  expect tab.texts(css(".date")) == ["April 2"] and tab.is_visible("Unfinished month")
  expect column_words(tab, "filled", 3).starts_with("March: 95.1%, ")
  expect column_words(tab, "filled", 4).starts_with("April so far: 100.0%, ")
  expect tab.texts(css(".unfinished")) == ["Apr", "Apr", "Apr", "Apr"]
  expect tab.count(css(`[data-tip^="April so far: "]`)) == 4
  for line in [".yours", ".habit"] {
    expect point_count(tab, "{line}:not(.faint)") == 3 and point_count(tab, "{line}.faint") == 4
  }

  tab.click("Next month")
  expect column_words(tab, "filled", 4).starts_with("April: 96.7%, ")
    and column_words(tab, "filled", 5) == "May: –"
  expect tab.count(css(".column i")) == 4 * 4 * 2 and point_count(tab, ".yours") == 4
  expect tab.count(css(".unfinished, .faint")) == 0
}

test "a month is unfinished from its first step to its last, and none is at the year's end" {
  set_time_limit(120s)
  (hour, name) = each((0, ""), (6, "January"), (714, "January"), (8634, "December"), (8640, ""))
  tab = open_tab("/")
  tab.click("Months")
  store_save(tab, Diary { now: hour })
  count = if name == "" { 0 } else { 4 }
  expect tab.count(css(".column i")) > 0 or hour == 0
  expect tab.count(css(".unfinished")) == count and tab.count(css(`[data-tip*="so far"]`)) == count
  expect tab.count(css(`.unfinished[data-tip^="` + name + ` so far: "]`)) == count
}
