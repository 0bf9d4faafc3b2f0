import test_tabs { BrowserTab, css, open_tab, wait }
import ./console/preset { Preset }

with test_tabs

test "a tab that was left open doesn't wipe out the months played in another" {
  (forgotten, played) = (open_tab("/"), open_tab("/"))
  played.click("Open door")
  for _ in 0..2 { played.click("Next month") }
  played.close()

  forgotten.type("Inbox limit", "3")
  forgotten.reload()
  expect forgotten.texts(css(".date")) == ["March 1"]
  expect forgotten.value("Seats for newcomers") == "30" and forgotten.value("Inbox limit") == "3"
}

type Move = next_month | play | choose(Preset) | start_over(Seed) | reload

fn make(move: Move, tab: BrowserTab) {
  match move {
    :next_month => tab.click("Next month")
    :play => {
      tab.press("p")
      wait(1s)
      tab.click("Pause")
    }
    :choose(preset) => tab.click(preset.label)
    :start_over(number) => {
      tab.click("Start over")
      tab.type("Market number", "{number}")
      tab.click("Restart the year")
    }
    :reload => tab.reload()
  }
}

fn year_in(tab: BrowserTab) -> List<Text> {
  tab.texts(css(".date, .slider b, .tile .figures, .job-row"))
}

test "any two moves, one in each of two tabs, make the year that they would in one" {
  set_time_limit(240s)
  moves: List<Move> = [
    :next_month, :play, :choose(:open_door), :choose(:old_habit), :start_over(2), :reload,
  ]
  (first, second, alone) = (open_tab("/"), open_tab("/"), open_tab("/", browser: "other"))
  for earlier in moves {
    for later in moves {
      make(earlier, first)
      make(later, second)
      for move in [earlier, later] { make(move, alone) }
      expect year_in(first) == year_in(alone) and year_in(second) == year_in(alone)
      expect first.stored(:local, "offers.diary") == alone.stored(:local, "offers.diary")
    }
  }
}
