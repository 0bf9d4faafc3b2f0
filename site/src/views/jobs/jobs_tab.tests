import test_tabs { BrowserTab, css, open_tab, wait }
import ../steps { finish_year, set_tailored, tiles }

with test_tabs

// Each row's kind, and then closed, filled, the old habit's, unpaid and the three reasons.
fn rows(tab: BrowserTab) -> List<Text> {
  tab.texts(css(".kinds .figure")).chunks(8).map(cells => cells.join(" | "))
}

fn rows_off_goal(tab: BrowserTab) -> List<Text> { tab.texts(css(".kinds td:has(.missed) .kind")) }

// What the page saved, at the year's end, before any setting depended on the job.
fn open_old_save() -> BrowserTab {
  tab = open_tab("/")
  tab.store(:local, "offers.diary", `{"seed":1,"changes":[],"now":8640}`)
  tab.reload()
  tab.click("Look around")
  tab.click("Jobs")
  tab
}

test "a first visit shows last December, and the year starts from nothing" {
  tab = open_tab("/")
  tab.click("Jobs")
  expect tab.has_text(css(".tab-intro"), "last December")
  expect rows(tab)[0] == "All jobs | 161 | 82.0% | 82.0% | 4.9 h | 3 | 1 | 25"

  tab.click("Start the year")
  wait(500ms)
  tab.click("Pause")
  expect tab.has_text(css(".tab-intro"), "so far this year")
  expect rows(tab)[0].starts_with("All jobs | 1 | 100.0% |")
  expect rows(tab)[1] == "2 days allowed | 0 | – | – | – | 0 | 0 | 0"
  expect rows_off_goal(tab) == []
}

test "an older save of the old habit's year opens with its jobs by kind" {
  set_time_limit(120s)
  tab = open_old_save()
  expect tiles(tab) == "87.0%, 3.9 h, 45.0%, 56"
  shown = rows(tab)
  expect shown[0] == "All jobs | 1,911 | 87.0% | 87.0% | 3.9 h | 28 | 24 | 196"
  expect shown[6] == "3-hour proposals | 601 | 86.2% | 86.2% | 6.4 h | 9 | 4 | 70"
  expect shown[8] == "Two skills | 227 | 74.9% | 74.9% | 4.1 h | 28 | 3 | 26"
}

test "the tailored year meets the goal for jobs filled, but four kinds of job don't" {
  set_time_limit(120s)
  tab = open_tab("/")
  set_tailored(tab)
  finish_year(tab)
  tab.click("Jobs")
  expect tiles(tab) == "90.3%, 3.0 h, 30.3%, 13"
  shown = rows(tab)
  expect shown[0] == "All jobs | 1,909 | 90.3% | 87.0% | 3.0 h | 37 | 11 | 137"
  expect shown[1] == "2 days allowed | 607 | 89.1% | 86.8% | 3.5 h | 18 | 5 | 43"
  expect shown[8] == "Two skills | 226 | 83.6% | 74.9% | 3.1 h | 18 | 2 | 17"
  expect rows_off_goal(tab)
    == ["2 days allowed", "3 days allowed", "3-hour proposals", "Two skills"]
  expect tab.texts(css(".kinds .missed")) == List.filled(4, Text("Off goal"))
  expect tab.texts(css(".kinds th")) == [
    "Kind of job", "Closed", "Filled", "Old habit filled", "Unpaid per hire",
    "Too few people free", "No proposal", "None chosen",
  ]
}

test "no figure is cut off, on a phone or beside the policy in a narrow window" {
  set_time_limit(120s)
  tab = open_old_save()
  for width in [320, 390, 660, 965] {
    tab.resize(width, 800)
    last = tab.bounding_box(css(".kinds tr:last-child td:last-child .figure"))
    panel = tab.bounding_box(css(".kinds"))
    expect last.x + last.width <= panel.x + panel.width
    expect not tab.overflows_horizontally(css("html"))
  }
}
