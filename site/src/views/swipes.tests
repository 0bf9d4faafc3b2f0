// The policy under a finger, which may be setting a control or only scrolling past it.
import test_tabs { BrowserTab, css, wait }
import ./steps { finish_year, open_phone, slide, tiles }

with test_tabs

fn in_sheet(label: Str) -> Text { css(`dialog [aria-label="` + label + `"]`) }

fn swipe_up(tab: BrowserTab, slider: Str) {
  slide(tab, slider, 0.75, 0.0, -160.0)
  wait(500ms)
  tab.finger_up()
}

test "a swipe up from a slider scrolls the sheet, and the year is still the old habit's" {
  set_time_limit(180s)
  tab = open_phone()
  rush = in_sheet("Rush jobs")
  tab.tap("Policy")
  top = tab.bounding_box(rush).y
  swipe_up(tab, rush)
  expect tab.bounding_box(rush).y < top - 100.0 and tab.value(rush) == "100"
  tab.reload()
  tab.tap("Start the year")
  tab.tap("Policy")
  expect tab.value(rush) == "100"

  for label in [
    "People in a wave", "Long proposals", "Waves, at most", "Wait between waves",
    "Weight on replies", "Seats for newcomers", "Inbox limit",
  ] {
    swipe_up(tab, in_sheet(label))
  }

  tab.tap("Done")
  finish_year(tab)
  tab.tap("Months")
  expect tab.has_text(css(".changes"), "None yet") and tiles(tab) == "87.0%, 3.9 h, 45.0%, 56"
}

test "a sideways drag sets a slider as it goes, and so does a tap" {
  set_time_limit(120s)
  tab = open_phone()
  (rush, shown) = (in_sheet("Rush jobs"), css("dialog .slider b"))
  tab.tap("Policy")
  slide(tab, rush, 0.02, 0.98 * tab.bounding_box(rush).width, 0.0)
  expect tab.texts(shown)[1] == "300%"
  tab.finger_up()
  expect tab.texts(shown)[1] == "300%" and tab.value(rush) == "300"

  tab.finger_down(rush, 2.0, 12.0)
  tab.finger_up()
  expect tab.texts(shown)[1] == "100%" and tab.value(rush) == "100"
}
