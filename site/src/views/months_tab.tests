import test_tabs { css, open_tab }
import ../market/market { Market }
import ./expected { figures, market_on, tips }

with test_tabs

test "each chart has each month's own figure beside the old habit's" {
  tab = open_tab("/")
  tab.click("Months")
  expect tab.count(css(".column i")) == 0 and tab.has_text(css(".changes"), "None yet")
  tab.type("People in a wave", "3")
  for _ in 0..2 { tab.click("Next month") }

  (yours, habit) = (market_on(60, policy.Policy { wave_size: 3 }), market_on(60))
  for at, name in ["filled", "unpaid", "concentration", "departures"] {
    from = if name == "departures" { 0 } else { 30 }
    expect tab.attribute(css("#chart-{name} .column:nth-child(2 of .column)"), "aria-label")
      == "February: {tips(yours, from, 60)[at]}, old habit {figures(habit, from, 60)[at]}"
  }

  // The axis runs from 60% at a height of 100 to 100% at 0.
  expect tab.texts(css("#chart-filled .tick")) == ["60%", "70%", "80%", "90%", "100%"]
  expect tab.attribute(css("#chart-filled .goal-line"), "style") == "bottom: 75%;"
  expect tab.attribute(css("#chart-filled polyline.yours"), "points") == line_of(yours)
  expect tab.attribute(css("#chart-filled polyline.habit"), "points") == line_of(habit)
}

// The line for the jobs filled in January and February, on that axis.
fn line_of(market: Market) -> Text {
  heights = [0, 30].map(day => {
    percent = figures(market, day, day + 30)[0].replace("%", "").to_float() else panic("no figure")
    (2.5 * (100.0 - percent)).to_fixed(1)
  })

  "0.5,{heights[0]} 1.5,{heights[1]}"
}

test "the log and the shading say when the policy changed" {
  tab = open_tab("/")
  tab.click("Months")
  tab.click("Invite everyone")
  for _ in 0..2 { tab.click("Next month") }
  tab.click("Patient waves")
  tab.type("Seats for newcomers", "20")
  expect tab.texts(css("#chart-unpaid .marked")) == ["Jan", "Mar"]
  expect tab.texts(css(".changes dt")) == ["January 1", "March 1"]
  expect tab.texts(css(".changes dd")) == [
    "Up to 2 waves of 12 people, 1 d apart. Ranked by reviews.",
    "Up to 3 waves of enough people for 1.5 proposals, 1 d apart. Ranked 40% by replies. "
      + "20% of seats for newcomers.",
  ]
}

test "a month's tip for departures gives the lead's two reasons, and the old habit's total" {
  set_time_limit(120s)
  tab = open_tab("/")
  tab.click("Months")
  for _ in 0..12 { tab.click("Next month") }
  tab.click("Look around")
  expect tab.attribute(css("#chart-departures .column:nth-child(12 of .column)"), "data-tip")
    == "December: 56 (7 worn out, 49 gave up waiting), old habit 56"
  expect tab.count(css("#chart-departures :is(.worn_out, .overlooked)")) == 0
}
