// Steps and readings that the page tests share.
import json
import test_tabs { BrowserTab, css, open_blank_tab, open_tab, role }
import ./rules/design { Design }

pub const face_labels: List<Text> = ["Front", "Back", "Left", "Right", "Top", "Bottom"]

pub fn open_step(step: Str) -> BrowserTab {
  tab = open_tab("/")
  go_to(tab, step)
  tab
}

pub fn open_phone() -> BrowserTab {
  tab = open_blank_tab()
  tab.add_touch_screen()
  tab.visit("/")
  tab.resize(390, 700)
  tab
}

// Types into a field, and confirms it.
pub fn enter(tab: BrowserTab, label: Str, text: Str) {
  tab.type(label, text)
  tab.press("enter")
}

pub fn outside_size(tab: BrowserTab) -> Text { tab.texts(css(".outside dd"))[0] }

pub fn gross_weight(tab: BrowserTab) -> List<Text> { tab.texts(css(".gross dd")) }

pub fn worst_shock(tab: BrowserTab) -> List<Text> { tab.texts(css(".shock dd")) }

pub fn tightest_door(tab: BrowserTab) -> List<Text> { tab.texts(css(".tightest dd")) }

// Each finding in full, or else the all-clear.
pub fn findings_shown(tab: BrowserTab) -> List<Text> { tab.texts(css(".findings p")) }

pub fn under_name(tab: BrowserTab) -> List<Text> { tab.texts(css(".result h2 + p")) }

pub fn headlines(tab: BrowserTab) -> List<Text> { tab.texts(css(".findings strong")) }

pub fn is_all_clear(tab: BrowserTab) -> Bool { tab.count(css(".findings .is-sound")) == 1 }

pub fn dangers(tab: BrowserTab) -> List<Text> { tab.texts(css(".findings .is-danger p")) }

pub fn enter_object(tab: BrowserTab, width: Int, depth: Int, height: Int, weight: Str) {
  enter(tab, "Width, mm", "{width}")
  enter(tab, "Depth, mm", "{depth}")
  enter(tab, "Height, mm", "{height}")
  enter(tab, "Weight, kg", weight)
}

// Makes the object the one whose crate is worked out by hand in rules/crate.tests.
pub fn enter_worked_example(tab: BrowserTab) { enter_object(tab, 400, 300, 600, "10") }

const area_labels: List<Text> = ["Across", "Up", "Wide", "High"]

// This is for a face that has no other area, on the Object step.
pub fn add_area(tab: BrowserTab, face: Str, across: Int, up: Int, wide: Int, high: Int) {
  tab.click(face)
  tab.click("Add an area")
  for at, mm in [across, up, wide, high] { enter(tab, area_labels[at], "{mm}") }
}

// Those of the chosen face's one area.
pub fn area_measurements(tab: BrowserTab) -> List<Text> { area_labels.map(it => tab.value(it)) }

// It ends on the Object step.
pub fn press_quarter_turn(tab: BrowserTab) {
  go_to(tab, "Object")
  tab.click("Quarter turn")
}

pub fn go_to(tab: BrowserTab, step: Str) { tab.click(css("[role=tab] span", text: step)) }

pub fn current_step(tab: BrowserTab) -> Text {
  tab.texts(css("[role=tab][aria-selected=true] span"))[0]
}

pub fn choose(tab: BrowserTab, card: Str) { tab.click(css(".choices b", text: card)) }

// The foam and the thickness that are chosen for all the faces, on the Foam step.
pub fn chosen_for_all(tab: BrowserTab) -> List<Text> {
  tab.texts(css(".choices [aria-pressed=true] b"))
}

// Each of these ends on the Foam step.
pub fn set_fragility(tab: BrowserTab, fragility: Str) {
  go_to(tab, "Object")
  enter(tab, "Fragility, G", fragility)
  go_to(tab, "Foam")
}

pub fn set_drop(tab: BrowserTab, drop: Str) {
  go_to(tab, "Route")
  enter(tab, "Drop height, mm", drop)
  go_to(tab, "Foam")
}

// Twelve kilograms of glass, on 25 mm of Polyethylene 65.
pub fn start_glass(tab: BrowserTab) {
  start_blank(tab, foam: "Polyethylene 65")
  enter_object(tab, 300, 300, 400, "12")
  go_to(tab, "Foam")
  choose(tab, "25 mm")
}

// It goes by the button's place, since a flag changes its label.
pub fn pick_face(tab: BrowserTab, face: Str) {
  at = face_labels.find(face) else panic("it's no face")
  tab.click(css(".face-picker button:nth-child({at + 1})"))
}

// Gives one face a thickness of its own, on the Foam step.
pub fn set_thickness(tab: BrowserTab, face: Str, thickness: Str) {
  pick_face(tab, face)
  tab.type("Thickness on this face", thickness)
}

pub fn open_example(tab: BrowserTab, name: Str) {
  tab.click("Start from")
  tab.click(role(:menuitem, name))
}

pub fn open_text(tab: BrowserTab, text: Str) {
  tab.add_file("crate.json", "application/json", text.bytes)
  tab.type(css("input[type=file]"), "crate.json")
}

// Saves the design as a file, and gives the tab of another browser that has opened it.
pub fn save_for_colleague(tab: BrowserTab) -> BrowserTab {
  tab.click("Save")
  other = open_tab("/", browser: "colleague")
  open_text(other, last_download(tab))
  other
}

// It ends on the Cutting list step.
pub fn download_csv(tab: BrowserTab) -> Text {
  go_to(tab, "Cutting list")
  tab.click("Download CSV")
  last_download(tab)
}

// The CSV's lines, without their quotes.
pub fn csv_lines(tab: BrowserTab) -> List<Text> {
  download_csv(tab).lines().map(line => line.replace("\"", ""))
}

pub fn last_download(tab: BrowserTab) -> Text {
  tab.downloads().last()?.text() else panic("nothing was downloaded")
}

pub fn stored_design(tab: BrowserTab) -> Text? { tab.stored(:local, "design") }

// The page takes this for another tab's change.
pub fn store_design(tab: BrowserTab, plan: Design) {
  tab.store(:local, "design", json.encode(plan))
}

// Starts from the blank design with this foam, and ends on the Object step.
pub fn start_blank(tab: BrowserTab, foam: Str = "Polyethylene 35") {
  open_example(tab, "Untitled object")
  go_to(tab, "Foam")
  choose(tab, foam)
  go_to(tab, "Object")
}

// Each row of a table, with a bar between its cells.
pub fn rows(tab: BrowserTab, selector: Str) -> List<Text> {
  cells = tab.texts(css("{selector} tbody :is(td, th)"))
  cells.chunks(tab.count(css("{selector} thead th"))).map(row => row.join(" | "))
}

// One column of the table of pads, from the front to the bottom.
pub fn pad_column(tab: BrowserTab, heading: Str) -> List<Text> {
  at = tab.texts(css(".pad-table thead th")).find(heading) else panic("there's no such column")
  tab.texts(css(".pad-table tbody tr > :nth-child({at + 1})"))
}

// The cutting list and each pad's place. It ends on the Cutting list step.
pub fn pad_plans(tab: BrowserTab) -> List<Text> {
  go_to(tab, "Cutting list")
  rows(tab, ".cutting-table") + tab.texts(css(".pad-plans :is(b, span:not(.danger))"))
}
