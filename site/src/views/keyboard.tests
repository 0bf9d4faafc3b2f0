import test_tabs { css, open_tab, role, wait }
import ./expected { figures, market_on }

with test_tabs

test "a month's figure can be read from its chart with the keyboard" {
  tab = open_tab("/")
  for _ in 0..2 { tab.click("Next month") }
  tab.click("Months")
  tab.press_in(css("#chart-filled .plot"), "right")
  tab.press("right")
  wait(1s)
  filled = figures(market_on(60), 30, 60)[0]
  expect tab.texts(role(:tooltip)) == ["February: {filled}, old habit {filled}"]
}
