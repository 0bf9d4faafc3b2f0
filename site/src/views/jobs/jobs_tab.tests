import test_tabs { BrowserTab, css, open_tab }
import ../reading { tiles }
import ../saves { open_raw_save }
import ../steps { finish_year, ignore_limit, play_hours, set_tailored, skip_wait, start_over }

with test_tabs

const first_lost = css("li:first-child > .lost-row")

// Each row's kind, and then closed, filled, the old habit's, unpaid and the three reasons.
fn rows(tab: BrowserTab) -> List<Text> {
  tab.texts(css(".kinds .figure")).chunks(8).map(cells => cells.join(" | "))
}

fn rows_off_goal(tab: BrowserTab) -> List<Text> { tab.texts(css(".kinds td:has(.missed) .kind")) }

fn lost_jobs(tab: BrowserTab) -> List<Text> {
  tab.texts(css(".lost-row > *")).chunks(3).map(parts => parts.join(", "))
}

// Opens the story of a job in the list, counting from 1, and reads its reason and its waves.
fn read_story(tab: BrowserTab, place: Int) -> List<Text> {
  tab.click(css("li:nth-child({place}) > .lost-row"))
  told = tab.texts(css(".story :is(h2, .reason b, h3 small, .sizing)"))
  tab.click("Lost jobs")
  told.map(line => Text(line.cut(',').0))
}

// What the page saved, at the year's end, before any setting depended on the job.
fn open_old_save() -> BrowserTab {
  tab = open_raw_save(`{"seed":1,"changes":[],"now":8640}`)
  tab.click("Look around")
  tab.click("Jobs")
  tab
}

test "a first visit shows last December, and the year starts from nothing" {
  tab = open_tab("/")
  tab.click("Jobs")
  expect tab.has_text(css(".tab-intro"), "last December")
  expect rows(tab)[0] == "All jobs | 161 | 82.0% | 82.0% | 4.9 h | 3 | 1 | 25"
  expect lost_jobs(tab).size == 20
  expect lost_jobs(tab)[..2]
    == ["Grant bid, December 29, None chosen", "Data cleanup, December 29, None chosen"]

  play_hours(tab, 6)
  expect tab.has_text(css(".tab-intro"), "so far this year")
  expect rows(tab)[0].starts_with("All jobs | 1 | 100.0% |")
  expect rows(tab)[1] == "2 days allowed | 0 | – | – | – | 0 | 0 | 0"
  expect rows_off_goal(tab) == []
  expect lost_jobs(tab) == [] and tab.is_visible("No job has been lost in this period.")
}

test "an older save of the old habit's year opens with its jobs by kind" {
  set_time_limit(120s)
  tab = open_old_save()
  expect tiles(tab) == "87.0%, 3.9 h, 45.0%, 56"
  shown = rows(tab)
  expect shown[0] == "All jobs | 1,911 | 87.0% | 87.0% | 3.9 h | 28 | 24 | 196"
  expect shown[6] == "3-hour proposals | 601 | 86.2% | 86.2% | 6.4 h | 9 | 4 | 70"
  expect shown[8] == "Two skills | 227 | 74.9% | 74.9% | 4.1 h | 28 | 3 | 26"

  expect lost_jobs(tab)[0] == "Shop signs, December 30, Too few people free"
  expect read_story(tab, 1)
    == ["Shop signs", "Too few people free.", "6 invited", "Sized for 7 people. Went out short."]
  tab.click(first_lost)
  expect tab.has_text(css(".story"), "allows 4 days.")
}

test "the tailored year meets the goal for jobs filled, but four kinds of job don't" {
  set_time_limit(120s)
  tab = open_tab("/")
  set_tailored(tab)
  finish_year(tab)
  tab.click("Jobs")
  expect tiles(tab) == "90.3%, 3.0 h, 30.3%, 13"
  shown = rows(tab)
  expect shown[0] == "All jobs | 1,909 | 90.3% | 87.0% | 3.0 h | 37 | 11 | 137"
  expect shown[1] == "2 days allowed | 607 | 89.1% | 86.8% | 3.5 h | 18 | 5 | 43"
  expect shown[8] == "Two skills | 226 | 83.6% | 74.9% | 3.1 h | 18 | 2 | 17"
  expect rows_off_goal(tab)
    == ["2 days allowed", "3 days allowed", "3-hour proposals", "Two skills"]
  expect tab.texts(css(".kinds .missed")) == List.filled(4, Text("Off goal"))
  expect tab.texts(css(".kinds th")) == [
    "Kind of job", "Closed", "Filled", "Old habit filled", "Unpaid per hire",
    "Too few people free", "No proposal", "None chosen",
  ]
}

test "no figure is cut off, on a phone or beside the policy in a narrow window" {
  set_time_limit(120s)
  tab = open_old_save()
  for width in [320, 390, 660, 965] {
    tab.resize(width, 800)
    last = tab.bounding_box(css(".kinds tr:last-child td:last-child .figure"))
    panel = tab.bounding_box(css(".kinds"))
    expect last.x + last.width <= panel.x + panel.width
    expect not tab.overflows_horizontally(css("html"))
    tab.click(first_lost)
    story = tab.bounding_box(css(".story"))
    expect story.x >= 0.0 and story.x + story.width <= F64(width)
    tab.click("Lost jobs")
  }
}

test "a later policy changes no row, reason or wave, even after a reload" {
  tab = open_tab("/")
  set_tailored(tab)
  tab.click("Next month")
  tab.click("Jobs")
  (shown, listed) = (rows(tab), lost_jobs(tab))
  expect listed.size == 17
    and listed[..2] == [
      "Survey results, January 30, Too few people free",
      "Podcast edit, January 26, Too few people free",
    ]

  for stage in 0..3 {
    if stage == 1 { tab.click("Old habit") }
    if stage == 2 {
      tab.reload()
      tab.click("Jobs")
    }

    expect rows(tab) == shown and lost_jobs(tab) == listed
    expect read_story(tab, 1) == [
      "Survey results", "Too few people free.",
      "5 invited", "Sized for 2 proposals. Went out short.",
      "3 invited", "Sized for 2 proposals. Went out short.",
    ]
    expect read_story(tab, 2) == [
      "Podcast edit", "Too few people free.",
      "2 invited", "Sized for 1 proposal.",
      "4 invited", "Sized for 1 proposal. Went out early.",
      "1 invited", "Sized for 1 proposal. Went out short.",
    ]
  }

  expect tab.value("Rush jobs") == "100" and tab.value("Long proposals") == "100"
  expect not tab.is_checked(skip_wait) and not tab.is_checked(ignore_limit)
}

test "the keyboard reaches a lost job, opens its story, and comes back to its row" {
  tab = open_tab("/")
  tab.click("Months")
  tab.press("right")
  for _ in 0..4 {
    if not tab.is_focused(first_lost) { tab.press("tab") }
  }

  tab.press("tab")
  tab.press("enter")
  expect tab.texts(css(".story h2")) == ["Data cleanup"]
  tab.press(each("escape", "enter"))
  expect tab.count(css(".story")) == 0 and tab.is_focused(css("li:nth-child(2) > .lost-row"))
}

test "a story outlasts its row as another tab moves on, and closes if that starts over" {
  (reader, mover) = (open_tab("/"), open_tab("/"))
  reader.click("Jobs")
  reader.click(first_lost)
  mover.click("Next month")
  expect reader.texts(css(".story h2")) == ["Grant bid"]
  reader.click("Lost jobs")
  expect reader.is_focused(css("#lost-jobs"))

  reader.click(first_lost)
  start_over(mover)
  expect reader.count(css(".story")) == 0 and lost_jobs(reader)[0].starts_with("Grant bid")
}
