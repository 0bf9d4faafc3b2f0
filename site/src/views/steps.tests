// What the lead does at the page, in several tests.
import test_tabs { BrowserTab, open_blank_tab, wait }

pub const skip_wait = "Skip the wait when nobody's left"
pub const ignore_limit = "Two-skill jobs ignore the inbox limit"
pub const top_up = "Top up short waves"

// A policy that meets all four goals in market 1.
pub fn set_careful(tab: BrowserTab) {
  tab.click("Console decides")
  tab.type("Proposals to aim for", "125")
  tab.type("Waves, at most", "4")
  tab.type("Weight on replies", "20")
  tab.type("Seats for newcomers", "20")
  tab.type("Inbox limit", "1")
}

// The careful policy, fitted to the job with all four settings.
pub fn set_tailored(tab: BrowserTab) {
  set_careful(tab)
  tab.type("Proposals to aim for", "100")
  tab.type("Rush jobs", "200")
  tab.type("Long proposals", "75")
  for switch in [skip_wait, ignore_limit] { tab.click(switch) }
}

// With no number, she keeps the one that's offered.
pub fn start_over(tab: BrowserTab, market_number: Int? = none) {
  tab.click("Start over")
  if market_number is some(number) { tab.type("Market number", "{number}") }
  tab.click("Restart the year")
}

// Plays from January 1 at the slowest speed, which takes 400 ms for six hours, and then pauses.
pub fn play_hours(tab: BrowserTab, hours: Int) {
  tab.click("Start the year")
  wait(400ms * (hours / 6) + 100ms)
  tab.click("Pause")
}

pub fn play_months(tab: BrowserTab, months: Int) {
  for _ in 0..months { tab.click("Next month") }
}

pub fn play_to_report(tab: BrowserTab) {
  while not tab.is_disabled("Next month") { tab.click("Next month") }
}

// Plays to the year's end, and closes the report.
pub fn finish_year(tab: BrowserTab) {
  play_to_report(tab)
  tab.click("Look around")
}

// Whether the controls stand where `set_tailored` leaves the four settings.
pub fn is_fitted(tab: BrowserTab) -> Bool {
  tab.value("Rush jobs") == "200"
    and tab.value("Long proposals") == "75"
    and tab.is_checked(skip_wait)
    and tab.is_checked(ignore_limit)
}

pub fn open_phone() -> BrowserTab {
  tab = open_blank_tab()
  tab.add_touch_screen()
  tab.resize(390, 844)
  tab.visit("/")
  tab
}

// Puts a finger on the target, a share of the way along it, and slides it by so many pixels. The
// finger stays down.
pub fn slide(tab: BrowserTab, target: Str, along: F64, right: F64, down: F64) {
  box = tab.bounding_box(target)
  (x, y) = (along * box.width, box.height / 2.0)
  tab.finger_down(target, x, y)
  tab.finger_move(target, x + right, y + down)
}
