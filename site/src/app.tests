import test_tabs { css, open_tab, wait }
import ./views/steps { finish_year, start_over }

with test_tabs

test "the clock waits to be started, runs at the chosen speed, and pauses" {
  tab = open_tab("/")
  wait(5s)
  expect tab.texts(css(".date")) == ["January 1"]
  tab.click("Start the year")
  wait(3300ms)
  expect tab.texts(css(".date")) == ["January 3"]
  tab.click("Pause")
  tab.click("16×")
  wait(5s)
  expect tab.texts(css(".date")) == ["January 3"]
  tab.click("Play")
  wait(1050ms)
  expect tab.texts(css(".date")) == ["January 13"]
}

test "Next month goes to the first of the month, and the season follows" {
  tab = open_tab("/")
  tab.click("Start the year")
  wait(2s)
  tab.click("Pause")
  tab.click("Next month")
  expect tab.texts(css(".date")) == ["February 1"]
  tab.click("Next month")
  expect tab.has_text(css(".season"), "Spring sign-ups")
}

test "the page says which period it shows, before the year and after it" {
  set_time_limit(120s)
  tab = open_tab("/")
  tab.click("Freelancers")
  expect tab.has_text(css(".tab-intro"), "Hires and unpaid hours are last December's.")
  finish_year(tab)
  expect tab.has_text(css(".tab-intro"), "Hires and unpaid hours are this year's.")
  tab.click("Jobs")
  expect tab.has_text(css(".tab-intro"), "These are the jobs that closed this year.")
  expect tab.texts(css(".date, #scoreboard-title")) == ["Year's end", "Your year"]
}

test "a reload brings back the same day, policy and figures, with the clock stopped" {
  tab = open_tab("/")
  tab.click("Open door")
  tab.click("Next month")
  tab.click("Play")
  wait(3s)
  tab.type("Inbox limit", "1")
  wait(3s)
  before = (tab.texts(css(".date")), tab.texts(css(".scoreboard")), tab.texts(css(".job-row")))
  tab.reload()
  wait(5s)
  expect (tab.texts(css(".date")), tab.texts(css(".scoreboard")), tab.texts(css(".job-row")))
    == before
  expect tab.value("Inbox limit") == "1" and tab.is_visible("Play")
}

test "a fresh start is saved too, and the other tabs start over with it" {
  first = open_tab("/")
  first.click("Next month")
  second = open_tab("/")
  expect second.texts(css(".date")) == ["February 1"]
  start_over(second)
  expect first.texts(css(".date")) == ["January 1"]
  first.reload()
  expect first.texts(css(".date")) == ["January 1"]
}

test "the year goes on when nothing can be saved" {
  tab = open_tab("/")
  tab.set_storage_full(true)
  tab.click("Start the year")
  wait(3300ms)
  expect tab.texts(css(".date")) == ["January 3"]
}

test "the keys move the clock, even from a slider, but not from behind the help" {
  tab = open_tab("/")
  tab.press_in("Inbox limit", "n")
  expect tab.texts(css(".date")) == ["February 1"]
  tab.press("p")
  expect tab.is_visible("Pause")
  tab.press("?")
  expect tab.is_visible("What it never does")
  tab.press("n")
  wait(10s)
  tab.click("Close")
  expect tab.texts(css(".date")) == ["February 1"] and tab.is_visible("Play")
}

test "clicking and typing at random breaks nothing" {
  set_time_limit(180s)
  open_tab("/").run_random_steps(80)
}

test "on a phone, every tab fits and the policy opens in a sheet" {
  set_time_limit(180s)
  tab = open_tab("/")
  tab.resize(390, 800)
  tab.click("Policy")
  tab.click("Invite everyone")
  tab.click("Done")
  tab.click("Next month")
  expect tab.texts(css(".tile .goal"))[1] == "Off goal: 3.5 h or less"
  for name in ["Freelancers", "How many is enough?", "Jobs", "Floor", "Months"] {
    tab.click(name)
    expect not tab.overflows_horizontally(css("html"))
  }

  expect tab.has_text(css(".changes"), "Up to 2 waves of 12 people")
}

test "holding N down moves on by one month" {
  tab = open_tab("/")
  tab.key_down("n")
  for _ in 0..3 { tab.key_repeat("n") }
  tab.key_up("n")
  expect tab.texts(css(".date")) == ["February 1"]
}

test "holding any shortcut down does what one press does" {
  key = commands[each(0..commands.size)].keys
  (held, tapped) = (open_tab("/"), open_tab("/", browser: "other"))
  tapped.press(key)
  held.key_down(key)
  held.key_repeat(key)
  held.key_up(key)
  expect held.screen() == tapped.screen()
}
