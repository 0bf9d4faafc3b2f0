import test_tabs { css, open_tab }
import ./expected { figures, market_on }

with test_tabs

test "the figures are last December's at first, and then the year's so far" {
  tab = open_tab("/")
  expect tab.is_visible("Last December, before you took over")
  expect tab.texts(css(".tile .value")) == figures(market_on(0), -30, 0)

  tab.click("Next month")
  tab.click("Next month")
  expect tab.is_visible("Your year so far")
  expect tab.texts(css(".tile .value")) == figures(market_on(60), 0, 60)
}
