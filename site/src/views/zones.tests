import json
import test_tabs { BrowserTab, css, open_tab }
import ../examples
import ../helpers {
  add_area, area_measurements, enter, findings_shown, headlines, store_design, stored_design,
}
import ../rules/rect { Rect }

with test_tabs

const editor = ".face-editor"

// The clock's back is 420 × 640 mm, and is drawn at half a unit to the millimetre.
fn point_on_back(tab: BrowserTab, x: F64, y: F64) {
  tab.point_at(css(editor), 75.0 + x / 2.0, 340.0 - y / 2.0)
}

fn open_back() -> BrowserTab {
  tab = open_tab("/")
  tab.resize(1400, 1000)
  tab.click("Back")
  tab
}

fn start_drag(tab: BrowserTab, from: (F64, F64), to: (F64, F64)) {
  point_on_back(tab, from.0, from.1)
  tab.pointer_down()
  point_on_back(tab, to.0, to.1)
}

test "a drag marks an area, and another moves it as far as the edge" {
  tab = open_back()
  start_drag(tab, (120.0, 100.0), (-40.0, -20.0))
  tab.pointer_up()
  expect area_measurements(tab) == ["0", "0", "120", "100"]
  start_drag(tab, (60.0, 60.0), (500.0, 260.0))
  tab.pointer_up()
  expect area_measurements(tab) == ["300", "200", "120", "100"]
  tab.click("Undo")
  expect area_measurements(tab) == ["0", "0", "120", "100"]
}

test "a small area is moved by its number, which hides it" {
  tab = open_back()
  start_drag(tab, (100.0, 100.0), (116.0, 116.0))
  tab.pointer_up()
  start_drag(tab, (122.0, 108.0), (222.0, 308.0))
  tab.pointer_up()
  expect tab.count(css(".zone")) == 1 and area_measurements(tab) == ["200", "300", "16", "16"]
}

test "a drag from anywhere on a number moves that area, and changes nothing else" {
  // The second area is either clear of the first, or lies over it.
  (side, other_y) = (each(4, 100), each(0, 340))
  var plan = examples.clock
  plan.object.zones.clear()
  plan.object.add_zone(:back, Rect {
    x: 100 - side / 2,
    y: 100 - side / 2,
    width: side,
    height: side,
  })

  plan.object.add_zone(:back, Rect { x: 0, y: other_y, width: 400, height: 300 })
  var moved = copy plan
  moved.object.zones[0].x += 60
  moved.object.zones[0].y += 120

  tab = open_back()
  for (x, y) in [(100.0, 100.0), (82.0, 100.0), (112.0, 112.0), (100.0, 82.0)] {
    store_design(tab, plan)
    start_drag(tab, (x, y), (x + 60.0, y + 120.0))
    tab.pointer_up()
    expect stored_design(tab) == json.encode(moved)
  }
}

test "a click marks nothing, and nor does a drag that's called off" {
  tab = open_back()
  start_drag(tab, (100.0, 100.0), (102.0, 102.0))
  tab.pointer_up()
  start_drag(tab, (100.0, 100.0), (200.0, 200.0))
  expect tab.count(css("{editor} .paint-zone")) == 1
  tab.press("escape")
  tab.pointer_up()
  expect tab.count(css("{editor} .paint-zone")) == 0 and tab.is_disabled("Undo")
}

test "a pad is drawn below the loose veneer" {
  tab = open_tab("/")
  tab.click("Right")

  // The right face is 280 mm wide, so its left edge is at 110. The veneer takes the top 170 mm.
  veneer = css("{editor} .paint-zone")
  expect ["x", "y", "width", "height"].map(it => tab.attribute(veneer, it) else "")
    == ["110", "20", "75", "85"]

  // The second pad stands 15 mm from both the edge and the veneer.
  pad = css("{editor} .paint-zone + .pad + .pad")
  expect ["x", "y"].map(it => tab.attribute(pad, it) else "") == ["117.5", "112.5"]
}

test "a face that's all untouchable is flagged and bare, until the area is removed" {
  tab = open_tab("/")
  add_area(tab, "Back", 0, 0, 420, 640)
  expect headlines(tab) == ["Back can't be padded."] and tab.count(css("{editor} .pad")) == 0
  enter(tab, "Name of area 1", "Paper label")
  tab.click("Remove Paper label")
  expect headlines(tab).is_empty() and tab.count(css("{editor} .pad")) == 4
}

test "pads that are pushed to one side get a warning" {
  tab = open_tab("/")
  add_area(tab, "Back", 0, 0, 220, 640)
  expect tab.texts(css(".findings .is-warning strong")) == ["Back pads are lopsided."]
}

test "pads that reach only just past the middle don't get the all-clear" {
  tab = open_tab("/")

  // The middle is at 210. To balance, 40 kg would have to rest on the strip from 190 to 230, which
  // is over 15 kPa on a foam that takes 10.
  enter(tab, "Weight, kg", "40")
  add_area(tab, "Back", 0, 0, 190, 640)
  expect findings_shown(tab) == [
    "Back pads are lopsided. They share the weight unevenly, so the foam on one side could be crushed.",
  ]
}

test "a face that's peppered with as many areas as are allowed is still padded" {
  var plan = examples.clock
  plan.route.doors.clear()
  (plan.object.width, plan.object.height) = (5000, 5000)
  for at in 0..100 {
    plan.object.add_zone(:front, Rect { x: at * 1877 % 4900, y: at * 83, width: 20, height: 20 })
  }

  tab = open_tab("/")
  store_design(tab, plan)
  expect tab.is_disabled("Add an area") and headlines(tab).is_empty()
  expect tab.count(css("{editor} .pad")) == 4
}

test "a place that's below zero or past the largest face can't be typed" {
  (label, was) = each(("Across", "130"), ("Up", "90"))
  tab = open_tab("/")
  tab.click("Top")
  enter(tab, label, each("-1", "5001"))
  expect tab.value(label) == was and tab.is_disabled("Undo")
  expect tab.is_visible("{label}: Value must be from 0 to 5000.")
}

test "an area that starts before its face is shown as it is, and can be typed back onto it" {
  var plan = examples.clock
  plan.object.zones[2].x = -40
  tab = open_tab("/")
  store_design(tab, plan)
  tab.click("Top")
  expect area_measurements(tab) == ["-40", "90", "160", "100"]
  expect headlines(tab) == ["Gilt handle runs off the top face."]
  enter(tab, "Across", "130")
  expect stored_design(tab) == json.encode(examples.clock)
}
