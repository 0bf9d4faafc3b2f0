import test_tabs { BrowserTab, css, open_tab }
import ../simulation/fixtures { market_on }
import ./expected { figures }
import ./reading { tiles }
import ./steps { finish_year, ignore_limit, set_careful, skip_wait, top_up }

with test_tabs

test "every control reaches the simulation, and the old habit runs on beside it" {
  tab = open_tab("/")
  tab.click("Console decides")
  tab.type("Proposals to aim for", "125")
  tab.type("Rush jobs", "175")
  tab.type("Long proposals", "75")
  tab.type("Waves, at most", "3")
  tab.type("Wait between waves", "18")
  tab.type("Weight on replies", "30")
  tab.type("Seats for newcomers", "15")
  tab.type("Inbox limit", "2")
  expect tab.texts(css(".slider b")) == ["1.25", "175%", "75%", "3", "18 h", "30%", "15%", "2"]

  tab.click("Next month")
  chosen = Policy {
    sizing: :learned,
    aim: 125,
    waves: 3,
    hours_between_waves: 18,
    reply_weight: 30,
    newcomer_share: 15,
    inbox_limit: 2,
    rush_scale: 175,
    long_scale: 75,
  }

  expect tab.texts(css(".tile .value")) == figures(market_on(30, chosen), 0, 30)
  expect tab.texts(css(".tile .habit")) == figures(market_on(30), 0, 30).map(it => "old habit {it}")
}

test "two invitations a job lose clients but waste little, and the goals say so" {
  tab = open_tab("/")
  tab.type("People in a wave", "2")
  tab.click("Next month")
  expect tab.texts(css(".tile .value")) == figures(market_on(30, Policy { wave_size: 2 }), 0, 30)
  expect tab.texts(css(".tile .goal"))[..2]
    == ["Off goal: 90% or more", "Within goal: 3.5 h or less"]
}

test "a preset stays lit until a slider moves off it" {
  tab = open_tab("/")
  lit = css(".presets [aria-pressed=true]")
  expect tab.texts(lit) == ["Old habit"] and tab.is_disabled("Wait between waves")
  tab.click("Patient waves")
  expect tab.texts(lit) == ["Patient waves"] and not tab.is_disabled("Wait between waves")
  tab.type("Inbox limit", "6")
  expect tab.texts(lit) == []
  tab.type("Inbox limit", "7")
  expect tab.texts(lit) == ["Patient waves"] and tab.texts(css(".slider b")).last() == "None"
}

// What a slider shows at each of its stops, from the left.
fn stops_shown(tab: BrowserTab, slider: Str) -> Text {
  [least, most, step] = ["min", "max", "step"].filter_map(
    name => tab.attribute(slider, name)?.to_int()
  ) else panic("it has no stops")
  var shown = List<Text>()
  for stop in 0..=(most - least) / step {
    tab.type(slider, "{least + stop * step}")
    shown.push(tab.attribute(slider, "aria-valuetext") else panic("it shows nothing"))
  }

  shown.join(", ")
}

test "each slider has just these stops" {
  set_time_limit(120s)
  tab = open_tab("/")
  expect stops_shown(tab, "People in a wave") == "1, 2, 3, 4, 5, 6, 7, 8, 9, 10, 11, 12"
  tab.click("Console decides")
  for (slider, stops) in [
    ("Proposals to aim for", "0.25, 0.5, 0.75, 1, 1.25, 1.5, 1.75, 2, 2.25, 2.5, 2.75, 3"),
    ("Waves, at most", "1, 2, 3, 4"),
    ("Wait between waves", "6 h, 12 h, 18 h, 1 d, 1 d 6 h, 1 d 12 h, 1 d 18 h, 2 d"),
    ("Weight on replies", "0%, 10%, 20%, 30%, 40%, 50%, 60%, 70%, 80%, 90%, 100%"),
    ("Seats for newcomers", "0%, 5%, 10%, 15%, 20%, 25%, 30%, 35%, 40%, 45%, 50%"),
    ("Inbox limit", "1, 2, 3, 4, 5, 6, None"),
  ] {
    expect stops_shown(tab, slider) == stops
  }
}

test "the percentages go in steps of 25, from 100% up for rush jobs and down for long proposals" {
  tab = open_tab("/")
  (slider, range) = each(("Rush jobs", ["100", "300"]), ("Long proposals", ["25", "100"]))
  expect [tab.attribute(slider, "min") else "", tab.attribute(slider, "max") else ""] == range
  expect tab.attribute(slider, "step") == "25" and tab.value(slider) == "100"
}

test "the old habit's year, with rush jobs at 150% and long proposals at 50%" {
  set_time_limit(120s)
  tab = open_tab("/")
  tab.type("Rush jobs", "150")
  tab.type("Long proposals", "50")
  finish_year(tab)
  expect tiles(tab) == "85.0%, 3.5 h, 40.3%, 37"
}

test "the careful year, alone and with one setting fitted to the job" {
  set_time_limit(180s)
  (slider, percent, year) = each(
    ("Rush jobs", "100", "90.2%, 3.2 h, 28.6%, 16"),
    ("Rush jobs", "200", "93.1%, 3.7 h, 27.8%, 15"),
    ("Long proposals", "50", "87.7%, 2.7 h, 32.0%, 21"),
  )
  tab = open_tab("/")
  set_careful(tab)
  tab.type(slider, percent)
  finish_year(tab)
  expect tiles(tab) == year
}

test "the careful year, with one switch on" {
  set_time_limit(180s)
  (switch, year) =
    each((skip_wait, "90.5%, 3.2 h, 30.6%, 14"), (ignore_limit, "91.2%, 3.2 h, 32.0%, 14"))
  tab = open_tab("/")
  set_careful(tab)
  tab.click(switch)
  finish_year(tab)
  expect tiles(tab) == year
}

test "a disabled switch keeps its position, and isn't named as a change" {
  (switch, slider, in_use, idle) = each(
    (skip_wait, "Waves, at most", "2", "1"),
    (ignore_limit, "Inbox limit", "6", "7"),
    (top_up, "Inbox limit", "6", "7"),
  )
  tab = open_tab("/")
  tab.click("Months")
  expect tab.is_disabled(switch) and not tab.is_checked(switch)
  tab.type(slider, in_use)
  tab.click(switch)
  expect tab.has_text(css(".changes"), switch)
  tab.type(slider, idle)
  expect not tab.has_text(css(".changes"), switch)
  tab.reload()
  expect tab.is_disabled(switch) and tab.is_checked(switch)
  tab.type(slider, in_use)
  expect not tab.is_disabled(switch) and tab.is_checked(switch)
  tab.press_in(switch, "space")
  expect not tab.is_checked(switch)
  tab.press("n")
  expect tab.texts(css(".date")) == ["February 1"]
}

test "with no inbox limit, topping up does nothing, and the old habit's year comes out" {
  set_time_limit(120s)
  tab = open_tab("/")
  tab.type("Inbox limit", "1")
  tab.click(top_up)
  tab.type("Inbox limit", "7")
  expect tab.is_checked(top_up) and tab.is_disabled(top_up)
  finish_year(tab)
  expect tiles(tab) == "87.0%, 3.9 h, 45.0%, 56"
  tab.click("Months")
  expect not tab.has_text(css(".changes"), top_up)
}

test "every preset turns topping up off" {
  tab = open_tab("/")
  tab.type("Inbox limit", "1")
  tab.click(top_up)
  tab.click(Preset.all[each(0..Preset.all.size)].label)
  expect not tab.is_checked(top_up)
}
