import test_tabs { css, open_tab }
import ../simulation/fixtures { market_on }
import ./expected { figures }
import ./steps { play_months }

with test_tabs

test "the figures are last December's at first, and then the year's so far" {
  tab = open_tab("/")
  expect tab.is_visible("Last December, before you took over")
  expect tab.texts(css(".tile .value")) == figures(market_on(0), -30, 0)

  play_months(tab, 2)
  expect tab.is_visible("Your year so far")
  expect tab.texts(css(".tile .value")) == figures(market_on(60), 0, 60)
}

test "the first figure for departures is December's alone, and their goal is always the year's" {
  tab = open_tab("/")
  (tile, goal) = (css(".tile:last-child"), css(".tile:last-child .goal"))
  expect tab.texts(css(".tile .value"))[3] == "1"
  expect tab.has_text(tile, "in December alone") and tab.count(css(".tile .period")) == 1
  expect tab.texts(goal) == ["Goal: 25 or less for the whole year"]

  tab.click("Next month")
  expect not tab.has_text(tile, "December")
  expect tab.texts(goal) == ["Within goal: 25 or less for the whole year"]

  play_months(tab, 5)
  expect tab.texts(goal) == ["Off goal: 25 or less for the whole year"]
}
