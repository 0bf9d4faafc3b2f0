import test_tabs { BrowserTab, css, open_tab, wait }
import ./console/preset { Preset }

with test_tabs

test "a tab that was left open doesn't wipe out the months played in another" {
  (forgotten, played) = (open_tab("/"), open_tab("/"))
  played.click("Open door")
  for _ in 0..2 { played.click("Next month") }
  played.close()

  forgotten.type("Inbox limit", "3")
  forgotten.reload()
  expect forgotten.texts(css(".date")) == ["March 1"]
  expect forgotten.value("Seats for newcomers") == "30" and forgotten.value("Inbox limit") == "3"
}

type Move = next_month | play | choose(Preset) | start_over(Seed) | reload

fn make(move: Move, tab: BrowserTab) {
  match move {
    :next_month => tab.click("Next month")
    :play => {
      tab.press("p")
      wait(1s)
      tab.click("Pause")
    }
    :choose(preset) => tab.click(preset.label)
    :start_over(number) => {
      tab.click("Start over")
      tab.type("Market number", "{number}")
      tab.click("Restart the year")
    }
    :reload => tab.reload()
  }
}

fn year_in(tab: BrowserTab) -> List<Text> {
  tab.texts(css(".date, .slider b, .tile .figures, .job-row"))
}

test "any two moves, one in each of two tabs, make the year that they would in one" {
  set_time_limit(240s)
  moves: List<Move> = [
    :next_month, :play, :choose(:open_door), :choose(:old_habit), :start_over(2), :reload,
  ]
  (first, second, alone) = (open_tab("/"), open_tab("/"), open_tab("/", browser: "other"))
  for earlier in moves {
    for later in moves {
      make(earlier, first)
      make(later, second)
      for move in [earlier, later] { make(move, alone) }
      expect year_in(first) == year_in(alone) and year_in(second) == year_in(alone)
      expect first.stored(:local, "offers.diary") == alone.stored(:local, "offers.diary")
    }
  }
}

test "when two tabs are set playing, the later one has the clock, and the other keeps up" {
  (first, second) = (open_tab("/"), open_tab("/"))
  first.click("Start the year")
  wait(1700ms)
  second.type("Inbox limit", "2")
  second.click("Play")
  wait(3300ms)
  expect first.is_visible("Play") and second.is_visible("Pause")
  expect first.texts(css(".date")) == ["January 4"] and year_in(first) == year_in(second)
}

test "a job's story stays open as another tab moves on, and closes if that starts over" {
  (reader, mover) = (open_tab("/"), open_tab("/"))
  mover.click("Next month")
  reader.click(css("li:first-child > .job-row"))
  mover.click("Next month")
  expect reader.is_visible("All jobs")
  make(:start_over(1), mover)
  expect reader.is_visible("Latest jobs") and year_in(reader) == year_in(mover)
}

test "a save that's damaged from outside doesn't take the year off the screen" {
  tab = open_tab("/")
  tab.click("Next month")
  tab.store(:local, "offers.diary", "nonsense")
  tab.click("Next month")
  tab.reload()
  expect tab.texts(css(".date")) == ["March 1"]
}

test "months that couldn't be saved aren't undone by the older save" {
  tab = open_tab("/")
  tab.click("Next month")
  tab.set_storage_full(true)
  tab.click("Next month")
  tab.hide()
  wait(1m)
  tab.show()
  tab.click("Next month")
  expect tab.texts(css(".date")) == ["April 1"]
}
