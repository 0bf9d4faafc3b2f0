import test_tabs { BrowserTab, css, open_tab, wait }
import ./console/preset { Preset }
import ./views/reading { tiles }
import ./views/saves { open_raw_save, open_save, saved_text, store_raw_save }
import ./views/steps { finish_year, is_fitted, play_months, set_careful, set_tailored }
import ./year { Change }

with test_tabs

test "a tab that was left open doesn't wipe out the months played in another" {
  (forgotten, played) = (open_tab("/"), open_tab("/"))
  played.click("Open door")
  play_months(played, 2)
  played.close()

  forgotten.type("Inbox limit", "3")
  forgotten.reload()
  expect forgotten.texts(css(".date")) == ["March 1"]
  expect forgotten.value("Seats for newcomers") == "30" and forgotten.value("Inbox limit") == "3"
}

type Move = next_month | play | choose(Preset) | start_over(Seed) | reload

fn make(move: Move, tab: BrowserTab) {
  match move {
    :next_month => tab.click("Next month")
    :play => {
      tab.press("p")
      wait(1s)
      tab.click("Pause")
    }
    :choose(preset) => tab.click(preset.label)
    :start_over(number) => steps.start_over(tab, number)
    :reload => tab.reload()
  }
}

fn year_in(tab: BrowserTab) -> List<Text> {
  tab.texts(css(".date, .slider b, .tile .figures, .job-row"))
}

test "any two moves, one in each of two tabs, make the year that they would in one" {
  set_time_limit(240s)
  moves: List<Move> = [
    :next_month, :play, :choose(:open_door), :choose(:old_habit), :start_over(2), :reload,
  ]
  (first, second, alone) = (open_tab("/"), open_tab("/"), open_tab("/", browser: "other"))
  for earlier in moves {
    for later in moves {
      make(earlier, first)
      make(later, second)
      for move in [earlier, later] { make(move, alone) }
      expect year_in(first) == year_in(alone) and year_in(second) == year_in(alone)
      expect saved_text(first) == saved_text(alone)
    }
  }
}

test "when two tabs are set playing, the later one has the clock, and the other keeps up" {
  (first, second) = (open_tab("/"), open_tab("/"))
  first.click("Start the year")
  wait(1700ms)
  second.type("Inbox limit", "2")
  second.click("Play")
  wait(3300ms)
  expect first.is_visible("Play") and second.is_visible("Pause")
  expect first.texts(css(".date")) == ["January 4"] and year_in(first) == year_in(second)
}

test "a job's story stays open as another tab moves on, and closes if that starts over" {
  (reader, mover) = (open_tab("/"), open_tab("/"))
  mover.click("Next month")
  reader.click(css("li:first-child > .job-row"))
  mover.click("Next month")
  expect reader.is_visible("All jobs")
  make(:start_over(1), mover)
  expect reader.is_visible("Latest jobs") and year_in(reader) == year_in(mover)
}

test "a save that's damaged gives a new year" {
  tab = open_raw_save(
    each(
      "nonsense",
      `{"seed":0,"now":720}`,
      `{"seed":1,"now":-720}`,
      `{"seed":1,"now":720,"changes":[{"at":0,"policy":{"wave_size":99}}]}`,
    )
  )
  expect tab.texts(css(".date")) == ["January 1"]
}

test "whatever a save leaves out is as in a new year" {
  change = Change { at: 0, policy: Policy { waves: 4 } }
  (text, whole) = each(
    (`{"now":720}`, Diary { now: 720 }),
    (
      `{"now":720,"changes":[{"at":0,"policy":{"waves":4}}]}`,
      Diary { changes: [change], now: 720 },
    ),
  )
  shown = year_in(open_raw_save(text))
  expect shown[0] == "February 1" and shown == year_in(open_save(whole))
}

test "a saved setting may lie between two of its slider's stops" {
  between = Policy { sizing: :learned, aim: 126 }
  tab = open_save(Diary { changes: [Change { at: 0, policy: between }] })
  expect tab.texts(css(".slider b"))[0] == "1.26"
}

test "a save that's damaged from outside doesn't take the year off the screen" {
  tab = open_tab("/")
  tab.click("Next month")
  store_raw_save(tab, "nonsense")
  tab.click("Next month")
  tab.reload()
  expect tab.texts(css(".date")) == ["March 1"]
}

test "months that couldn't be saved aren't undone by the older save" {
  tab = open_tab("/")
  tab.click("Next month")
  tab.set_storage_full(true)
  tab.click("Next month")
  tab.hide()
  wait(1m)
  tab.show()
  tab.click("Next month")
  expect tab.texts(css(".date")) == ["April 1"]
}

test "settings fitted to the job in July reach the other tabs, the log and the next year" {
  set_time_limit(180s)
  (tab, following) = (open_tab("/"), open_tab("/"))
  set_careful(tab)
  play_months(tab, 6)
  set_tailored(tab)
  finish_year(tab)
  for it in [tab, following, open_tab("/")] {
    expect tiles(it) == "90.7%, 3.0 h, 29.7%, 16" and is_fitted(it)
  }

  tab.click("Months")
  shared = "1 d apart. Ranked 20% by replies. 20% of seats for newcomers. Inbox limit of 1."
  expect tab.texts(css(".changes :is(dt, dd)")) == [
    "January 1",
    "Up to 4 waves of enough people for 1.25 proposals, {shared}",
    "July 1",
    "Up to 4 waves of enough people for 1 proposal, {shared} Rush jobs at 200%. Long proposals at 75%. "
      + "Skip the wait when nobody's left. Two-skill jobs ignore the inbox limit.",
  ]

  tab.click("Year's report")
  tab.click("Try this market again")
  expect tab.texts(css(".date")) == ["January 1"] and is_fitted(tab)
  expect tab.texts(css(".slider b")) == ["1", "200%", "75%", "4", "1 d", "20%", "20%", "1"]
}

test "a policy that was saved before the settings for the job has them all off" {
  set_time_limit(120s)
  careful = `"sizing":"learned","wave_size":7,"aim":125,"waves":4,"hours_between_waves":24,`
    + `"newcomer_share":20,"inbox_limit":1,"reply_weight":20`
  tab = open_raw_save(`{"seed":1,"changes":[{"at":0,"policy":{` + careful + `}}],"now":8640}`)
  expect tiles(tab) == "90.2%, 3.2 h, 28.6%, 16"
  expect tab.texts(css(".slider b"))[1..3] == ["100%", "100%"]
  expect tab.count(css(".switch input")) == 3 and tab.count(css(".switch :checked")) == 0
}
