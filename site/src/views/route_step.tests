import test_tabs { BrowserTab, css, open_tab }
import ../helpers { enter, go_to, headlines, tightest_door }

with test_tabs

// The clock's crate is 654 × 514 × 949 mm, and rides on a trolley of 150.
fn open_route() -> BrowserTab {
  tab = open_tab("/")
  go_to(tab, "Route")
  tab
}

// The gallery's door is the largest, at 2,600 mm, and is drawn 130 units high.
fn drawn_mm(tab: BrowserTab, shape: Str) -> List<Text> {
  ["width", "height"].map(name => {
    units = tab.attribute(css(".doorways li:first-child {shape}"), name)?.to_float()
      else panic("it isn't drawn")
    (units * 20.0).to_fixed(0)
  })
}

test "each door's clearance is given and drawn" {
  tab = open_route()
  expect tab.texts(css(".doorways strong")) == [
    "306 mm to spare in width",
    "886 mm to spare in width",
    "1,351 mm to spare in height",
    "586 mm to spare in width",
  ]
  expect drawn_mm(tab, ".opening") == ["820", "2040"] and drawn_mm(tab, ".facet") == ["514", "949"]

  // The floor is at 135, and the lid is 150 + 949 mm above it.
  lid = tab.attribute(css(".doorways li:first-child .facet"), "y")?.to_float()
  expect lid?.to_fixed(2) == "80.05"
}

test "a low door stops the crate, unless it may be tipped" {
  tab = open_route()
  enter(tab, "Height of Store room", "900")
  expect tightest_door(tab) == ["Store room", "199 mm too low"]
  expect tab.has_text(css(".findings"), "It won't pass upright, and mustn't be tipped.")
  expect tab.texts(css(".doorways small")).all(pose => pose.starts_with("Upright"))

  go_to(tab, "Object")
  tab.click("Keep upright")
  go_to(tab, "Route")

  // On its end it would have 96 mm to spare. On its back it has 820 - 654.
  expect tightest_door(tab) == ["Store room", "166 mm to spare in width, tipped"]
  expect headlines(tab) == ["Store room: passes only if tipped."]
  expect drawn_mm(tab, ".facet") == ["654", "514"]
}

test "a door that's both too narrow and too low is said to be both" {
  tab = open_route()
  enter(tab, "Width of Store room", "500")
  enter(tab, "Height of Store room", "1000")
  expect headlines(tab) == ["Store room: 14 mm too narrow and 99 mm too low."]
}

test "a door that's only just passed by tipping leaves no room for hands" {
  tab = open_tab("/")
  tab.click("Keep upright")
  go_to(tab, "Route")
  enter(tab, "Height of Store room", "665")
  expect tab.texts(css(".findings p")) == [
    "Store room: passes only if tipped. On its back, lid first, with 1 mm to spare in height. There's no room for hands.",
  ]
}

test "the trolley can make another door the tightest" {
  tab = open_route()
  enter(tab, "Height of Lorry", "1450")
  expect tab.texts(css(".doorways li:has(mark) b")) == ["Store room"]
  enter(tab, "Trolley height, mm", "470")
  expect tab.texts(css(".doorways li:has(mark) b")) == ["Lorry"]
  expect headlines(tab) == ["Lorry: 31 mm to spare in height."]
}

test "doors can be moved, all removed, and added" {
  tab = open_route()
  tab.press_in(css(".doors li:first-child button:not(.ghost)"), "space")
  tab.press("down")
  tab.press("space")
  names = tab.texts(css(".doorways b"))
  expect names == ["Goods lift", "Store room", "Lorry", "Gallery"]

  for name in names { tab.click("Remove {name}") }
  expect tightest_door(tab) == ["None yet", "The route has no doors"]
  expect tab.texts(css(".findings p")) == ["All six faces are padded within range."]

  tab.click("Add a door")
  enter(tab, "Name of Door 1", "Crypt")
  enter(tab, "Width of Crypt", "514")
  expect tightest_door(tab) == ["Crypt", "nothing to spare in width"]
}

test "a crate that's too long for the goods lift doesn't get the all-clear" {
  tab = open_tab("/")
  enter(tab, "Width, mm", "5000")

  // The crate is 5,234 mm long. The lift is 2,400 deep, and the lorry 6,000.
  expect headlines(tab) == ["Goods lift: 2,834 mm too shallow."]
}
