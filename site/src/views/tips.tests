import test_tabs { BrowserTab, css, open_tab, role, wait }

with test_tabs

fn column(chart: Str, place: Int) -> Text {
  css("#chart-{chart} .column:nth-child({place} of .column)")
}

fn tip(tab: BrowserTab) -> List<Text> { tab.texts(role(:tooltip)) }

// At 4×, a day takes 400 ms.
fn play_february(tab: BrowserTab) {
  for button in ["Next month", "Months", "4×", "Play"] { tab.click(button) }
}

fn expect_february_to_finish(tab: BrowserTab) {
  wait(1s)
  expect tip(tab).size == 1 and tip(tab)[0].starts_with("February so far: ")
  wait(12700ms)
  expect tab.texts(css(".date")) == ["March 5"]
  expect tip(tab) == ["February: 86.6%, old habit 86.6%"]
}

test "a month's open tip keeps up with the clock" {
  set_time_limit(120s)
  tab = open_tab("/")
  play_february(tab)
  if each("pointer", "keys") == "pointer" {
    tab.hover(column("filled", 2))
  } else {
    tab.press_in(css("#chart-filled .plot"), "right")
    tab.press("right")
  }

  expect_february_to_finish(tab)
}

test "an open tip gets its rehearsed year's result" {
  set_time_limit(120s)
  tab = open_tab("/")
  tab.click("How many is enough?")
  tab.hover(column("filled", 12))
  wait(320ms)
  expect tip(tab) == ["At 12: –"]
  wait(1s)
  expect tip(tab) == ["At 12: 92.4%"]
}
