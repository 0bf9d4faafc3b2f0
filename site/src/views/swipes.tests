// The policy under a finger, which may be setting a control or only scrolling past it.
import math
import random
import test_tabs { BrowserTab, css, open_tab, wait }
import ./reading { tiles }
import ./saves { saved_text }
import ./steps { finish_year, open_phone, slide }

with test_tabs

fn in_sheet(label: Str) -> Text { css(`dialog [aria-label="` + label + `"]`) }

fn swipe_up(tab: BrowserTab, slider: Str) {
  slide(tab, slider, 0.75, 0.0, -160.0)
  wait(500ms)
  tab.finger_up()
}

test "a swipe up from a slider scrolls the sheet, and the year is still the old habit's" {
  set_time_limit(180s)
  tab = open_phone()
  rush = in_sheet("Rush jobs")
  tab.tap("Policy")
  top = tab.bounding_box(rush).y
  swipe_up(tab, rush)
  expect tab.bounding_box(rush).y < top - 100.0 and tab.value(rush) == "100"
  tab.reload()
  tab.tap("Start the year")
  tab.tap("Policy")
  expect tab.value(rush) == "100"

  for label in [
    "People in a wave", "Long proposals", "Waves, at most",
    "Weight on replies", "Seats for newcomers", "Inbox limit",
  ] {
    swipe_up(tab, in_sheet(label))
  }

  // The wait between waves is disabled.
  swipe_up(tab, css("dialog .slider.idle"))
  tab.tap("Done")
  finish_year(tab)
  tab.tap("Months")
  expect tab.has_text(css(".changes"), "None yet") and tiles(tab) == "87.0%, 3.9 h, 45.0%, 56"
}

test "a sideways drag sets a slider as it goes, and so does a tap" {
  set_time_limit(120s)
  tab = open_phone()
  (rush, shown) = (in_sheet("Rush jobs"), css("dialog .slider b"))
  tab.tap("Policy")
  slide(tab, rush, 0.02, 0.98 * tab.bounding_box(rush).width, 0.0)
  expect tab.texts(shown)[1] == "300%"
  tab.finger_up()
  expect tab.texts(shown)[1] == "300%" and tab.value(rush) == "300"

  tab.finger_down(rush, 2.0, 12.0)
  tab.finger_up()
  expect tab.texts(shown)[1] == "100%" and tab.value(rush) == "100"
}

// What's saved, and what every control shows.
fn policy_of(tab: BrowserTab) -> (Text?, Text) { (saved_text(tab), tab.screen()) }

// Each control of the policy that's in use.
fn controls(tab: BrowserTab, within: Str) -> List<Text> {
  var found = List<Text>()
  for row in 1..=tab.count(css("{within} fieldset > *")) {
    control = "{within} fieldset > :nth-child({row}) > :enabled"
    for place in 1..=tab.count(css(control)) {
      found.push(css("{control}:nth-child({place} of :enabled)"))
    }
  }

  found
}

// Swipes from somewhere on a control, and then turns aside. Says whether the policy scrolled, and
// whether it was changed at any moment.
fn swipe(tab: BrowserTab, within: Str, control: Str, along: F64, way: (F64, F64)) -> (Bool, Bool) {
  title = css("{within} legend")
  before = policy_of(tab)
  size = tab.bounding_box(control)
  tab.finger_down(control, along * size.width, size.height / 2.0)
  (start, top) = (tab.bounding_box(control), tab.bounding_box(title).y)
  var has_scrolled = false, has_changed = policy_of(tab) != before

  (x, y) = (start.x + along * size.width + way.0, start.y + size.height / 2.0 + way.1)
  for next_x in [x, if x < 190.0 { 370.0 } else { 10.0 }] {
    now = tab.bounding_box(control)
    tab.finger_move(control, next_x - now.x, y - now.y)
    if tab.bounding_box(title).y != top { has_scrolled = true }
    if policy_of(tab) != before { has_changed = true }
  }

  tab.finger_up()
  (has_scrolled, has_changed or policy_of(tab) != before)
}

test "a swipe from any control, in any direction, never both scrolls and changes the policy" {
  set_time_limit(240s)
  (width, height, within) = each((390, 844, "dialog"), (1180, 700, "aside"))
  tab = open_phone()
  tab.resize(width, height)
  if within == "dialog" { tab.tap("Policy") }

  // Under this preset, no control is disabled.
  preset = css("{within} button", text: "Open door")
  tab.tap(preset)
  all = controls(tab, within)
  expect all.size == 17

  var dice = random.new(1), scrolls = 0, changes = 0
  for control in all {
    var ways: List<(F64, F64)> = [(0.0, -40.0)]

    // A slider also gets an exact diagonal, and a direction at random.
    if tab.attribute(control, "type") == "range" {
      angle = 2.0 * math.pi * dice.float()
      ways.push(([-24.0, 24.0][dice.below(2)], [-24.0, 24.0][dice.below(2)]))
      ways.push((40.0 * angle.cos(), 40.0 * angle.sin()))
    }

    for way in ways {
      (has_scrolled, has_changed) = swipe(tab, within, control, 0.1 + 0.8 * dice.float(), way)
      expect not (has_scrolled and has_changed)

      // Nor does it change anything when there's nowhere left to scroll to.
      if way.1.abs() > way.0.abs() { expect not has_changed }
      if has_scrolled { scrolls += 1 }
      if has_changed {
        changes += 1
        tab.tap(preset)
      }
    }
  }

  expect scrolls >= 10 and changes >= 1
}

test "the keys still set a slider after a swipe over it" {
  tab = open_phone()
  rush = in_sheet("Rush jobs")
  tab.tap("Policy")
  slide(tab, rush, 0.75, 0.0, each(-160.0, 0.0, 40.0))
  if each(true, false) { tab.cancel_touch() } else { tab.finger_up() }
  tab.press_in(rush, "end")
  expect tab.texts(css("dialog .slider b"))[1] == "300%"
}

test "the mouse sets a slider as soon as it's pressed, and drags it whichever way it strays" {
  tab = open_tab("/")
  width = tab.bounding_box("Rush jobs").width
  tab.point_at("Rush jobs", 0.75 * width, 8.0)
  tab.pointer_down()
  expect tab.texts(css(".slider b"))[1] == "250%"
  tab.point_at("Rush jobs", 0.5 * width, 170.0)
  expect tab.texts(css(".slider b"))[1] == "200%"
  tab.pointer_up()
  expect tab.value("Rush jobs") == "200"
}
