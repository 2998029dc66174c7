// Steps and readings that the page tests share.
import test_tabs { BrowserTab, css }

// Types into a field, and confirms it.
pub fn enter(tab: BrowserTab, label: Str, text: Str) {
  tab.type(label, text)
  tab.press("enter")
}

pub fn outside_size(tab: BrowserTab) -> Text { tab.texts(css(".outside dd"))[0] }

pub fn gross_weight(tab: BrowserTab) -> List<Text> { tab.texts(css(".gross dd")) }

pub fn tightest_door(tab: BrowserTab) -> List<Text> { tab.texts(css(".tightest dd")) }

pub fn headlines(tab: BrowserTab) -> List<Text> { tab.texts(css(".findings strong")) }

// Makes the object the one whose crate is worked out by hand in rules/crate.tests.
pub fn enter_worked_example(tab: BrowserTab) {
  enter(tab, "Width, mm", "400")
  enter(tab, "Depth, mm", "300")
  enter(tab, "Height, mm", "600")
  enter(tab, "Weight, kg", "10")
}

pub fn go_to(tab: BrowserTab, step: Str) { tab.click(css("[role=tab] span", text: step)) }

pub fn choose(tab: BrowserTab, card: Str) { tab.click(css(".choices b", text: card)) }

// Each row of a table, with a bar between its cells.
pub fn rows(tab: BrowserTab, selector: Str) -> List<Text> {
  cells = tab.texts(css("{selector} tbody :is(td, th)"))
  cells.chunks(tab.count(css("{selector} thead th"))).map(row => row.join(" | "))
}
