import test_tabs { BrowserTab, css, open_tab, role, wait }
import ./reading { column, shown_tips }
import ./steps { open_phone, slide }

with test_tabs

// At 4×, a day takes 400 ms.
fn play_february(tab: BrowserTab) {
  for button in ["Next month", "Months", "4×", "Play"] { tab.click(button) }
}

fn expect_february_to_finish(tab: BrowserTab) {
  wait(1s)
  expect shown_tips(tab).size == 1 and shown_tips(tab)[0].starts_with("February so far: ")
  wait(12700ms)
  expect tab.texts(css(".date")) == ["March 5"]
  expect shown_tips(tab) == ["February: 86.6%, old habit 86.6%"]
}

test "a month's open tip keeps up with the clock" {
  set_time_limit(120s)
  tab = open_tab("/")
  play_february(tab)
  if each("pointer", "keys") == "pointer" {
    tab.hover(column("filled", 2))
  } else {
    tab.press_in(css("#chart-filled .plot"), "right")
    tab.press("right")
  }

  expect_february_to_finish(tab)
}

test "an open tip gets its rehearsed year's result" {
  set_time_limit(120s)
  tab = open_tab("/")
  tab.click("How many is enough?")
  tab.hover(column("filled", 12))
  wait(320ms)
  expect shown_tips(tab) == ["At 12: –"]
  wait(1s)
  expect shown_tips(tab) == ["At 12: 92.4%"]
}

fn is_on_the_phone(tab: BrowserTab) -> Bool {
  box = tab.bounding_box(role(:tooltip))
  0.0 <= box.x and box.x + box.width <= 390.0 and 0.0 <= box.y and box.y + box.height <= 844.0
}

test "a tap opens a month's tip or a seat's, and a job still opens on the first tap" {
  set_time_limit(120s)
  tab = open_phone()
  for button in ["Next month", "Months"] { tab.tap(button) }
  tab.tap(column("filled", 1))
  expect shown_tips(tab) == ["January: 88.5%, old habit 88.5%"]
  tab.tap(column("departures", 1))
  wait(5s)
  expect shown_tips(tab) == ["January: 1 (0 worn out, 1 gave up waiting), old habit 1"]
  expect is_on_the_phone(tab)

  tab.tap("Floor")
  expect shown_tips(tab) == []
  tab.tap(css(".seat[data-tip^='Jun Mensah']"))
  expect shown_tips(tab)
    == ["Jun Mensah, Design. 2 open invitations, 1 of 2 slots in use, 3 hires in 30 days."]
  tab.tap(css(".job:nth-child(1 of .job)"))
  wait(1s)
  expect tab.count(css(".story")) == 1 and shown_tips(tab) == []
}

test "a tapped tip keeps up with the clock" {
  set_time_limit(120s)
  tab = open_phone()
  play_february(tab)
  tab.tap(column("filled", 2))
  expect_february_to_finish(tab)
}

// Each row of marks that the page may have.
const rows: List<Text> = [
  ".timeline li", ".tile h3", ".seat", ".bar", ".point", "#chart-filled .column",
  "#chart-unpaid .column", "#chart-concentration .column", "#chart-departures .column",
]

test "a tap on any kind of mark opens its own tip, wholly on the screen" {
  set_time_limit(240s)
  tab = open_phone()
  tab.tap("Next month")
  tab.tap(each("Floor", "Months", "Jobs", "Freelancers", "How many is enough?"))
  wait(1s)

  // A tap presses the buttons and the jobs, and no other kind is left out.
  expect rows.sum(row => tab.count(css(row))) == tab.count(css("[data-tip]:not(button, .job)"))
  for row in rows {
    count = tab.count(css(row))
    if count == 0 { continue }
    for place in [1, count] {
      mark = css(
        if row == ".tile h3" {
          ".tile:nth-child({place}) h3"
        } else {
          "{row}:nth-child({place} of {row})"
        }
      )
      tab.tap(mark)
      expect shown_tips(tab).map(it => some(it)) == [tab.attribute(mark, "data-tip")]
      expect is_on_the_phone(tab)
    }
  }
}

test "a tapped tip stays until she taps something else or scrolls, and a swipe opens none" {
  set_time_limit(120s)
  tab = open_phone()
  tab.tap("Months")
  for _ in 0..2 { tab.tap(column("filled", 1)) }
  wait(10s)
  expect shown_tips(tab) == ["January: –"]
  match each("words", "button", "swipe from it", "swipe from another") {
    "words" => tab.tap(css("#chart-filled h3"))
    "button" => {
      tab.tap("Start over")
      expect tab.is_visible("Restart the year")
    }
    swipe => {
      slide(tab, column("filled", if swipe == "swipe from it" { 1 } else { 9 }), 0.5, 0.0, -60.0)
      tab.finger_up()
    }
  }

  wait(1s)
  expect shown_tips(tab) == []
}

test "a tapped tip doesn't keep a tap from the button under it" {
  tab = open_phone()
  tab.tap(css(".timeline li:nth-child(3)"))
  (over, play) = (tab.bounding_box(role(:tooltip)), tab.bounding_box("Start the year"))
  expect over.overlaps(play)
  tab.finger_down("Start the year", over.x + over.width / 2.0 - play.x, 3.0)
  tab.finger_up()
  expect tab.is_visible("Pause") and shown_tips(tab) == []
}

test "a tapped tip stays when the page above it grows, and the browser scrolls to keep her place" {
  set_time_limit(120s)
  tab = open_phone()
  tab.tap("Months")
  tab.tap(column("departures", 1))
  wait(1s)
  top = tab.bounding_box(css("h1")).y
  open_tab("/").click("Next month")
  wait(1s)
  expect tab.bounding_box(css("h1")).y != top
  expect shown_tips(tab) == ["January: 1 (0 worn out, 1 gave up waiting), old habit 1"]
}

// One mark of each kind whose words change, and the tab that it's in.
const changing: List<(Text, Text)> = [
  ("Floor", css(".seat[data-tip^='Jun Mensah']")),
  ("Months", column("departures", 3)),
  ("Freelancers", css(".bar[data-tip^='Wen Sato']")),
  ("Freelancers", css(".point[data-tip^='Wen Sato']")),
  ("How many is enough?", column("unpaid", 7)),
]

type Way = pointer | keys | finger

fn open_tip(tab: BrowserTab, mark: Str, way: Way) {
  match way {
    :pointer => tab.hover(mark)
    :keys => {
      tab.press("shift")
      tab.focus(mark)
    }
    :finger => tab.tap(mark)
  }

  wait(310ms)
}

// Whatever can move the page on while the pointer, the focus and the fingers stay where they are.
type Change = next_month | clock | other_tab_plays | other_tab_sets_policy

fn make(change: Change, tab: BrowserTab, other: BrowserTab) {
  match change {
    :next_month => tab.press("n")
    :clock => {
      tab.press("p")
      wait(2s)
      tab.press("p")
    }
    :other_tab_plays => other.click("Next month")
    :other_tab_sets_policy => other.type("Seats for newcomers", "20")
  }
}

test "however a tip was opened and the page moves on, it stays open and says what its mark does" {
  set_time_limit(240s)
  (name, mark) = changing[each(0..changing.size)]
  way = Way.all[each(0..Way.all.size)]
  (tab, other) = (open_tab("/"), open_tab("/"))
  tab.click("Next month")
  tab.click(name)
  open_tip(tab, mark, way)

  var said = Set.of(shown_tips(tab))
  for change in Change.all {
    make(change, tab, other)

    // Another mark may have moved under the pointer.
    is_on_a_mark = way == :pointer and tab.count(css("[data-tip]:hover")) == 1
    words = tab.attribute(if is_on_a_mark { css("[data-tip]:hover") } else { mark }, "data-tip")
    expect shown_tips(tab).map(it => some(it)) == [words]
    said.add(shown_tips(tab)[0])
  }

  expect said.size > 1
}

test "a tip stays open when the page moves the focus, because what had it has gone" {
  set_time_limit(120s)
  tab = open_tab("/")
  tab.focus(css("li:first-child > .job-row"))
  open_tip(tab, css(".tile:first-child h3"), :pointer)
  tab.press("n")
  wait(1s)
  expect tab.is_focused(css("#jobs"))
  expect shown_tips(tab) == ["Jobs that ended in a hire. In the rest, the client left."]
}

test "a tip closes when its mark goes" {
  tab = open_tab("/")
  tab.hover(css(".job:nth-child(1 of .job)"))
  wait(1s)
  expect shown_tips(tab).size == 1
  words = shown_tips(tab)[0]
  open_tab("/").click("Next month")
  expect not shown_tips(tab).has(words)
}

test "the pointer has to rest to open the first tip, and may then go on to the next or to the tip" {
  tab = open_tab("/")
  tab.click("Months")
  tab.hover(column("filled", 1))
  wait(250ms)
  expect shown_tips(tab) == []
  wait(100ms)
  expect shown_tips(tab) == ["January: –"]
  tab.hover(column("filled", 2))
  expect shown_tips(tab) == ["February: –"]
  tab.hover(role(:tooltip))
  wait(1s)
  expect shown_tips(tab) == ["February: –"]
  expect tab.count(css("[data-tip][aria-describedby]")) == 1
  expect tab.attribute(column("filled", 2), "aria-describedby") is not none

  tab.hover(css("h1"))
  wait(150ms)
  expect shown_tips(tab) == [] and tab.count(css("[data-tip][aria-describedby]")) == 0
  tab.hover(column("filled", 3))
  expect shown_tips(tab) == ["March: –"]
}

test "Escape, a click, a scroll, a dialog or the focus moving on closes a tip for good" {
  set_time_limit(120s)
  tab = open_tab("/")
  tab.click("Months")
  open_tip(tab, column("filled", 1), Way.all[each(0..Way.all.size)])
  expect shown_tips(tab) == ["January: –"]
  match each("escape", "click", "scroll", "?", "tab") {
    "click" => tab.click(column("filled", 1))
    "scroll" => tab.scroll_by(column("filled", 1), 0.0, 20.0)
    key => tab.press(key)
  }

  wait(1s)
  expect shown_tips(tab) == []
}
