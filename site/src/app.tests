import test_tabs { css, open_tab, wait }

with test_tabs

test "the clock waits to be started, runs at the chosen speed, and pauses" {
  tab = open_tab("/")
  wait(5s)
  expect tab.texts(css(".date")) == ["January 1"]
  tab.click("Start the year")
  wait(3300ms)
  expect tab.texts(css(".date")) == ["January 3"]
  tab.click("Pause")
  tab.click("16×")
  wait(5s)
  expect tab.texts(css(".date")) == ["January 3"]
  tab.click("Play")
  wait(1050ms)
  expect tab.texts(css(".date")) == ["January 13"]
}

test "Next month goes to the first of the month, and the season follows" {
  tab = open_tab("/")
  tab.click("Start the year")
  wait(2s)
  tab.click("Pause")
  tab.click("Next month")
  expect tab.texts(css(".date")) == ["February 1"]
  tab.click("Next month")
  expect tab.has_text(css(".season"), "Spring sign-ups")
}
