import json
import test_tabs { css, open_tab }
import ../examples
import ../helpers {
  add_area, area_measurements, current_step, enter, findings_shown, go_to, headlines, store_design,
  stored_design,
}
import ../rules/rect { Rect }

with test_tabs

const editor = ".face-editor"

test "an area is added in the middle of its face, and a finding leads back to it" {
  tab = open_tab("/")
  tab.click("Back")
  expect tab.texts(css("{editor} .note")) == ["bottom edge, 420 mm", "right edge, 640 mm"]
  tab.click("Add an area")
  expect area_measurements(tab) == ["140", "213", "140", "213"]
  enter(tab, "Across", "300")
  expect findings_shown(tab) == ["Unnamed area runs off the back face. Check its measurements."]

  tab.click("Top")
  go_to(tab, "Crate")
  tab.click("Show: Unnamed area runs off the back face.")
  expect current_step(tab) == "Object"
  expect tab.texts(css(".face-picker [aria-pressed=true]")) == ["Back"]
}

test "a pad is drawn below the loose veneer" {
  tab = open_tab("/")
  tab.click("Right")

  // The right face is 280 mm wide, so its left edge is at 110. The veneer takes the top 170 mm.
  veneer = css("{editor} .paint-zone")
  expect ["x", "y", "width", "height"].map(it => tab.attribute(veneer, it) else "")
    == ["110", "20", "75", "85"]

  // The second pad stands 15 mm from both the edge and the veneer.
  pad = css("{editor} .paint-zone + .pad + .pad")
  expect ["x", "y"].map(it => tab.attribute(pad, it) else "") == ["117.5", "112.5"]
}

test "a face that's all untouchable is flagged and bare, until the area is removed" {
  tab = open_tab("/")
  add_area(tab, "Back", 0, 0, 420, 640)
  expect headlines(tab) == ["Back can't be padded."] and tab.count(css("{editor} .pad")) == 0
  enter(tab, "Name of area 1", "Paper label")
  tab.click("Remove Paper label")
  expect headlines(tab).is_empty() and tab.count(css("{editor} .pad")) == 4
}

test "a face that's peppered with as many areas as are allowed is still padded" {
  var plan = examples.clock
  plan.route.doors.clear()
  (plan.object.width, plan.object.height) = (5000, 5000)
  for at in 0..100 {
    plan.object.add_zone(:front, Rect { x: at * 1877 % 4900, y: at * 83, width: 20, height: 20 })
  }

  tab = open_tab("/")
  store_design(tab, plan)
  expect tab.is_disabled("Add an area") and headlines(tab).is_empty()
  expect tab.count(css("{editor} .pad")) == 4
}

test "an area that starts before its face is shown as it is, and can be typed back onto it" {
  var plan = examples.clock
  plan.object.zones[2].x = -40
  tab = open_tab("/")
  store_design(tab, plan)
  tab.click("Top")
  expect area_measurements(tab) == ["-40", "90", "160", "100"]
  expect headlines(tab) == ["Gilt handle runs off the top face."]
  enter(tab, "Across", "130")
  expect stored_design(tab) == json.encode(examples.clock)
}
