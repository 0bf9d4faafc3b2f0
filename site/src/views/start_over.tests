import test_tabs { css, open_tab, wait }
import ../simulation/fixtures { market_on }
import ./expected { figures }
import ./steps { start_over }

with test_tabs

test "starting over in another market closes the story of a job from the old one" {
  tab = open_tab("/")
  tab.click("Next month")
  tab.click(css("li:first-child > .job-row"))
  start_over(tab, 42)
  expect tab.is_visible("Latest jobs") and tab.texts(css(".date")) == ["January 1"]
  expect tab.texts(css(".tile .value")) == figures(market_on(0, seed: 42), -30, 0)
}

test "the question stops the clock, refuses a bad number, and can be canceled" {
  tab = open_tab("/")
  tab.click("Next month")
  tab.click("Play")
  tab.click("Start over")
  for typed in ["", "0", "10000", "ten"] {
    tab.type("Market number", typed)
    expect tab.is_disabled("Restart the year")
  }

  wait(10s)
  tab.click("Cancel")
  expect tab.texts(css(".date")) == ["February 1"]
  tab.click("Start over")
  expect tab.value("Market number") == "1"
}
