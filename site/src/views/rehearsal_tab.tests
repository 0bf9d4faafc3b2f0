import test_tabs { css, open_tab, wait }
import ./expected { figures, market_on, tips }

with test_tabs

test "each dot is what that size would really give, even if the policy changes midway" {
  set_time_limit(180s)
  tab = open_tab("/")
  tab.click("How many is enough?")
  wait(325ms)
  expect tab.has_text(css(".tab-intro"), "Playing year 3 of 12")
  tab.type("Waves, at most", "3")
  expect tab.count(css(".column i")) == 0

  // The running clock doesn't hold the rehearsal up.
  tab.click("4×")
  tab.click("Start the year")
  wait(1s)
  tab.click("Pause")
  expect tab.count(css(".column i")) == 4 * 12

  year = tips(market_on(360, Policy { wave_size: 2, waves: 3 }), 0, 360)
  for at, chart in ["filled", "unpaid", "concentration", "departures"] {
    dot = css("#chart-{chart} .column:nth-child(2 of .column)")
    expect tab.attribute(dot, "aria-label") == "At 2: {year[at]}"
  }

  // Only the goal for unpaid effort is met.
  expect tab.texts(css(".choices button"))[1] == "2 1 of 4"

  // Choosing a size moves the slider and the shading, and plays nothing again.
  expect tab.texts(css("#chart-filled .marked")) == ["7"]
  tab.click(css(".choices button:nth-child(2)"))
  expect tab.value("People in a wave") == "2" and tab.texts(css("#chart-filled .marked")) == ["2"]
  expect tab.count(css(".column i")) == 4 * 12
}

test "another market is rehearsed afresh" {
  set_time_limit(180s)
  tab = open_tab("/")
  tab.click("How many is enough?")
  wait(315ms)
  expect tab.count(css(".column i")) == 4
  tab.click("Start over")
  tab.type("Market number", "2")
  tab.click("Restart the year")
  wait(315ms)
  year = figures(market_on(360, Policy { wave_size: 1 }, seed: 2), 0, 360)
  expect tab.attribute(css("#chart-filled .column:nth-child(1 of .column)"), "aria-label")
    == "At 1: {year[0]}"
}
