// Drags on a face, by mouse and by finger, and the swipes that must only scroll.
import json
import random
import test_tabs { BrowserTab, css, open_tab }
import ../examples
import ../helpers {
  area_measurements, go_to, open_example, open_phone, store_design, stored_design,
}
import ../rules/rect { Rect }
import ../selection { Step }

with test_tabs

const editor = ".face-editor"
const switch = "Draw with a finger"

// The clock's back is 420 × 640 mm, and is drawn at half a unit to the millimetre.
fn point_on_back(tab: BrowserTab, x: F64, y: F64) {
  tab.point_at(css(editor), 75.0 + x / 2.0, 340.0 - y / 2.0)
}

fn open_back() -> BrowserTab {
  tab = open_tab("/")
  tab.resize(1400, 1000)
  tab.click("Back")
  tab
}

fn start_drag(tab: BrowserTab, from: (F64, F64), to: (F64, F64)) {
  point_on_back(tab, from.0, from.1)
  tab.pointer_down()
  point_on_back(tab, to.0, to.1)
}

test "a drag marks an area, and another moves it as far as the edge" {
  tab = open_back()
  start_drag(tab, (120.0, 100.0), (-40.0, -20.0))
  tab.pointer_up()
  expect area_measurements(tab) == ["0", "0", "120", "100"]
  start_drag(tab, (60.0, 60.0), (500.0, 260.0))
  tab.pointer_up()
  expect area_measurements(tab) == ["300", "200", "120", "100"]
  tab.click("Undo")
  expect area_measurements(tab) == ["0", "0", "120", "100"]
}

test "a small area is moved by its number, which hides it" {
  tab = open_back()
  start_drag(tab, (100.0, 100.0), (116.0, 116.0))
  tab.pointer_up()
  start_drag(tab, (122.0, 108.0), (222.0, 308.0))
  tab.pointer_up()
  expect tab.count(css(".zone")) == 1 and area_measurements(tab) == ["200", "300", "16", "16"]
}

test "a drag from anywhere on a number moves that area, and changes nothing else" {
  // The second area is either clear of the first, or lies over it.
  (side, other_y) = (each(4, 100), each(0, 340))
  var plan = examples.clock
  plan.object.zones.clear()
  plan.object.add_zone(:back, Rect {
    x: 100 - side / 2,
    y: 100 - side / 2,
    width: side,
    height: side,
  })

  plan.object.add_zone(:back, Rect { x: 0, y: other_y, width: 400, height: 300 })
  var moved = copy plan
  moved.object.zones[0].x += 60
  moved.object.zones[0].y += 120

  tab = open_back()
  for (x, y) in [(100.0, 100.0), (82.0, 100.0), (112.0, 112.0), (100.0, 82.0)] {
    store_design(tab, plan)
    start_drag(tab, (x, y), (x + 60.0, y + 120.0))
    tab.pointer_up()
    expect stored_design(tab) == json.encode(moved)
  }
}

test "a click marks nothing, and nor does a drag that's called off" {
  tab = open_back()
  start_drag(tab, (100.0, 100.0), (102.0, 102.0))
  tab.pointer_up()
  start_drag(tab, (100.0, 100.0), (200.0, 200.0))
  expect tab.count(css("{editor} .paint-zone")) == 1
  tab.press("escape")
  tab.pointer_up()
  expect tab.count(css("{editor} .paint-zone")) == 0 and tab.is_disabled("Undo")
}

// The landscape's front is drawn from 48 to 312 across, and from 20 to 340 down.
const on_paint = (180.0, 180.0)
const on_frame = (58.0, 250.0)

fn open_landscape() -> BrowserTab {
  tab = open_phone()
  open_example(tab, "Landscape in a gilt frame")
  tab
}

// Returns how many pixels the page scrolled down.
fn swipe(tab: BrowserTab, from: (F64, F64), right: F64, down: F64) -> F64 {
  tab.finger_down(css(editor), from.0, from.1)
  before = tab.bounding_box(css(editor)).y
  tab.finger_move(css(editor), from.0 + right, from.1 + down)
  tab.finger_up()
  before - tab.bounding_box(css(editor)).y
}

fn paint_place(tab: BrowserTab) -> List<Text> { ["Across", "Up"].map(it => tab.value(it)) }

test "a swipe on the landscape scrolls the page, and leaves its paint and its pads" {
  set_time_limit(120s)
  tab = open_landscape()
  for (from, right, down) in [
    (on_paint, 0.0, -100.0),
    (on_frame, 30.0, -100.0),
    (on_paint, 100.0, 0.0),
    (on_paint, 0.0, 10.0),
  ] {
    scrolled = swipe(tab, from, right, down)
    expect tab.count(css(".zone")) == 1 and paint_place(tab) == ["125", "120"]
    if down == -100.0 { expect scrolled > 50.0 }
  }

  go_to(tab, "Cutting list")
  pads = tab.texts(css(".pad-plans figure:first-child span"))
  expect pads.size == 4 and pads.all(it => it.starts_with("125 × 150 at"))
}

// One tab takes all the draws, since a tab for each would be too slow.
test "no slide of a finger on a face changes the design, however short, and however it ends" {
  set_time_limit(120s)
  tab = open_phone()
  var rng = random.new(1)
  for _ in 0..30 {
    (x, y) = (20.0 + 320.0 * rng.float(), 20.0 + 320.0 * rng.float())
    reach = [8.0, 16.0, 200.0][rng.below(3)]
    tab.finger_down(css(editor), x, y)
    if rng.below(4) == 0 { test_tabs.wait(1s) }
    (right, down) = (reach * (rng.float() - 0.5), reach * (rng.float() - 0.5))

    // A finger can't leave the screen.
    tab.finger_move(css(editor), (x + right).clamp(0.0, 360.0), (y + down).clamp(0.0, 360.0))
    if rng.below(4) == 0 { tab.cancel_touch() } else { tab.finger_up() }
    expect tab.is_disabled("Undo") and tab.count(css("{editor} .paint-zone")) == 2
  }
}

test "a swipe leaves the design, wherever on the page it starts" {
  set_time_limit(120s)
  tab = open_phone()

  // The window is tall enough for a finger to reach all of any step.
  tab.resize(390, 8000)
  go_to(tab, each(Step.all).label)
  bench = css("[role=tabpanel]")
  whole = tab.bounding_box(bench)
  var rng = random.new(1)
  for strip in 0..15 {
    // The doors' grips, which are there to be dragged, lie to the left of this.
    x = 60.0 + (whole.width - 70.0) * rng.float()
    y = whole.height * (F64(strip) + rng.float()) / 15.0
    tab.finger_down(bench, x, y)
    tab.finger_move(bench, x + 20.0, y - 80.0)
    tab.finger_up()
    expect tab.is_disabled("Undo")
  }
}

test "the switch gives a finger one drag, which is one step to undo" {
  set_time_limit(120s)
  tab = open_landscape()
  tab.tap(switch)
  expect swipe(tab, on_paint, 0.0, -100.0) == 0.0
  expect paint_place(tab) == ["125", "240"] and not tab.is_checked(switch)
  expect swipe(tab, on_paint, 0.0, -100.0) > 50.0 and paint_place(tab) == ["125", "240"]
  tab.click("Undo")
  expect paint_place(tab) == ["125", "120"] and not tab.is_checked(switch)

  tab.tap(switch)
  _ = swipe(tab, on_frame, 8.0, -100.0)
  expect tab.count(css(".zone")) == 2 and not tab.is_checked(switch)
}

type Ending = cancelled | escape | other_face | other_step | reload

test "the switch goes off with a drag that's called off, and when the face is left" {
  set_time_limit(120s)
  tab = open_phone()
  tab.tap(switch)
  for ending in Ending.all {
    expect tab.is_checked(switch)
    match ending {
      :cancelled | :escape => {
        tab.finger_down(css(editor), 180.0, 150.0)
        tab.finger_move(css(editor), 180.0, 100.0)
        if ending == :cancelled {
          tab.cancel_touch()
        } else {
          tab.press_in(css(editor), "escape")
          tab.finger_up()
        }
      }
      :other_face => for face in ["Back", "Front"] { tab.click(face) }
      :other_step => for step in ["Foam", "Object"] { go_to(tab, step) }
      :reload => tab.reload()
    }

    expect not tab.is_checked(switch) and tab.is_disabled("Undo")
    tab.tap(switch)
  }
}

test "a tap isn't the one drag, and a second finger doesn't get one of its own" {
  set_time_limit(120s)
  tab = open_landscape()
  tab.tap(switch)
  tab.tap(css(editor))
  expect tab.is_checked(switch)

  tab.finger_down(css(editor), on_paint.0, on_paint.1)
  tab.finger_down(css(editor), on_frame.0, on_frame.1, finger: 2)
  tab.finger_move(css(editor), on_paint.0, 80.0)
  tab.finger_up()
  tab.finger_move(css(editor), 200.0, 100.0, finger: 2)
  tab.finger_up(finger: 2)
  expect tab.count(css(".zone")) == 1 and paint_place(tab) == ["125", "240"]
}

test "a mouse drags whatever the switch says, and leaves it as it is" {
  set_time_limit(120s)
  is_on = each(false, true)
  tab = open_landscape()
  if is_on { tab.tap(switch) }
  tab.point_at(css(editor), on_paint.0, on_paint.1)
  tab.pointer_down()
  tab.point_at(css(editor), on_paint.0, 80.0)
  tab.pointer_up()
  expect paint_place(tab) == ["125", "240"] and tab.is_checked(switch) == is_on
}

test "the switch shows only on a touch screen" {
  set_time_limit(120s)
  (phone, desk) = (open_phone(), open_tab("/", browser: "desk"))
  expect phone.is_visible(switch) and not desk.is_visible(switch)
}
