import test_tabs { BrowserTab, css, open_tab, wait }
import ../simulation/fixtures { careful, market_on }
import ./expected { figures, figures_with_reasons }
import ./reading { charts, column_words, shown_tips }
import ./steps { finish_year, is_fitted, set_careful, set_tailored, start_over, top_up }

with test_tabs

// One for each measure, and one for each reason for leaving.
const lines = 4 + 2

test "each dot is what that size would really give, even if the policy changes midway" {
  set_time_limit(180s)
  tab = open_tab("/")
  tab.click("How many is enough?")
  wait(325ms)
  expect tab.has_text(css(".tab-intro"), "Playing year 3 of 12")
  tab.type("Waves, at most", "3")
  expect tab.count(css(".column i")) == 0

  // The running clock doesn't hold the rehearsal up.
  tab.click("4×")
  tab.click("Start the year")
  wait(1s)
  tab.click("Pause")
  expect tab.count(css(".column i")) == lines * 12

  year = figures_with_reasons(market_on(360, Policy { wave_size: 2, waves: 3 }), 0, 360)
  for at, chart in charts { expect column_words(tab, chart, 2) == "At 2: {year[at]}" }

  // Only the goal for unpaid effort is met.
  expect tab.texts(css(".choices button"))[1] == "2 1 of 4"

  // Choosing a size moves the slider and the shading, and plays nothing again.
  expect tab.texts(css("#chart-filled .marked")) == ["7"]
  tab.click(css(".choices button:nth-child(2)"))
  expect tab.value("People in a wave") == "2" and tab.texts(css("#chart-filled .marked")) == ["2"]
  expect tab.count(css(".column i")) == lines * 12
}

test "another market is rehearsed afresh" {
  set_time_limit(180s)
  tab = open_tab("/")
  tab.click("How many is enough?")
  wait(315ms)
  expect tab.count(css(".column i")) == lines
  start_over(tab, 2)
  wait(315ms)
  year = figures(market_on(360, Policy { wave_size: 1 }, seed: 2), 0, 360)
  expect column_words(tab, "filled", 1) == "At 1: {year[0]}"
}

test "departures are drawn by reason too, and on a phone the keyboard reads all three numbers" {
  set_time_limit(180s)
  tab = open_tab("/")
  tab.resize(390, 800)
  tab.click("How many is enough?")
  wait(1s)
  expect tab.texts(css(".chart .key li")) == ["Total", "Worn out", "Gave up waiting"]
  expect not tab.overflows_horizontally(css("html"))
  expect not tab.overflows_horizontally(css("#chart-departures"))

  var read_out = List<Text>()
  tab.focus(css("#chart-departures .plot"))
  for _ in 0..12 {
    tab.press("right")
    wait(1s)
    read_out.append(shown_tips(tab))
  }

  expect [read_out[0], read_out[6], read_out[11]] == [
    "At 1: 101 (0 worn out, 101 gave up waiting)",
    "At 7: 56 (7 worn out, 49 gave up waiting)",
    "At 12: 56 (34 worn out, 22 gave up waiting)",
  ]

  // The axis runs from 0 at a height of 100 to 150 at 0, and the goal is still the total's.
  expect tab.texts(css("#chart-departures .tick")) == ["0", "50", "100", "150"]
  expect height_of(tab, ".goal-line") == "16.7"
  for (line, at_1, at_12) in [("yours", 101, 56), ("worn_out", 0, 34), ("gave_up", 101, 22)] {
    points = tab.attribute(css("#chart-departures polyline.{line}"), "points") else panic("no line")
    expect points.starts_with("0.5,{(100.0 - F64(at_1) / 1.5).to_fixed(1)} ")
    expect points.ends_with(" 11.5,{(100.0 - F64(at_12) / 1.5).to_fixed(1)}")
    expect height_of(tab, ".column:last-child i.{line}") == (F64(at_12) / 1.5).to_fixed(1)
  }
}

test "a rehearsal keeps the settings that fit the job, and so does pressing a size" {
  set_time_limit(180s)
  tab = open_tab("/")
  set_tailored(tab)
  tab.click("How many is enough?")
  wait(1s)
  for (place, aim, year) in [
    (1, "0.25", ["75.3%", "1.6 h", "41.0%", "19"]),
    (4, "1", ["90.3%", "3.0 h", "30.3%", "13"]),
    (12, "3", ["93.8%", "5.1 h", "23.1%", "40"]),
  ] {
    for at, chart in charts {
      expect column_words(tab, chart, place).cut_text(" (").0 == "At {aim}: {year[at]}"
    }

    tab.click(css(".choices button:nth-child({place})"))
    expect tab.texts(css(".slider b"))[0] == aim and is_fitted(tab)
  }
}

test "a rehearsal keeps topping up, and so does pressing a size" {
  set_time_limit(180s)
  tab = open_tab("/")
  set_careful(tab)
  tab.click(top_up)
  tab.click("How many is enough?")
  wait(1s)
  chosen = Policy { ..careful, aim: 200 }
  year = figures_with_reasons(market_on(360, Policy { ..chosen, tops_up: true }), 0, 360)
  expect year != figures_with_reasons(market_on(360, chosen), 0, 360)
  for at, chart in charts { expect column_words(tab, chart, 8) == "At 2: {year[at]}" }

  tab.click(css(".choices button:nth-child(8)"))
  expect tab.texts(css(".slider b"))[0] == "2" and tab.is_checked(top_up)
}

test "after the careful year, two aims are marked as best, and none can be pressed" {
  set_time_limit(180s)
  tab = open_tab("/")
  set_careful(tab)
  finish_year(tab)
  tab.click("How many is enough?")
  wait(1s)
  expect tab.texts(css(".choices b")).join(" ") == "0.25 0.5 0.75 1 1.25 1.5 1.75 2 2.25 2.5 2.75 3"
  expect tab.texts(css(".choices small"))
    == [2, 2, 3, 3, 4, 4, 3, 3, 3, 2, 2, 2].map(met => "{met} of 4")
  expect tab.texts(css(".choices .best b")) == ["1.25", "1.5"]
  expect tab.count(css(".choices button:disabled")) == 12
}

// How far up the chart of departures something is, as a percentage.
fn height_of(tab: BrowserTab, selector: Str) -> Text {
  style = tab.attribute(css("#chart-departures {selector}"), "style") else panic("not placed")
  (style.replace("bottom: ", "").replace("%;", "").to_float() else panic("no height")).to_fixed(1)
}
