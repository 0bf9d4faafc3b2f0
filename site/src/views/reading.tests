// What the lead reads off the page, in several tests.
import test_tabs { BrowserTab, css, role }

pub fn tiles(tab: BrowserTab) -> Text { tab.texts(css(".tile .value")).join(", ") }

// The tip that's open, if there is one.
pub fn shown_tips(tab: BrowserTab) -> List<Text> { tab.texts(role(:tooltip)) }

// The line charts, in the tiles' order.
pub const charts: List<Text> = ["filled", "unpaid", "concentration", "departures"]

// The first column is at place 1.
pub fn column(chart: Str, place: Int) -> Text {
  css("#chart-{chart} .column:nth-child({place} of .column)")
}

// What a column tells a screen reader, and would say in its tip.
pub fn column_words(tab: BrowserTab, chart: Str, place: Int) -> Text {
  words = tab.attribute(column(chart, place), "data-tip") else panic("each column has a tip")
  expect tab.attribute(column(chart, place), "aria-label") == words
  words
}
