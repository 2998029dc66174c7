import test_tabs { BrowserTab, css, open_tab }
import ../helpers {
  area_measurements, chosen_for_all, enter, enter_object, face_labels, findings_shown, go_to,
  gross_weight, headlines, is_all_clear, open_example, outside_size, pad_column, pad_plans,
  pick_face, press_quarter_turn, save_for_colleague, set_fragility, set_thickness, start_blank,
  stored_design, tightest_door, under_name,
}

with test_tabs

const to_the_right: List<Text> = ["Packed with its top to the right"]

fn sizes(tab: BrowserTab) -> List<Text> {
  ["Width, mm", "Depth, mm", "Height, mm"].map(it => tab.value(it))
}

// It's too tall for its one door. This ends on the Object step.
fn open_slab() -> BrowserTab {
  tab = open_tab("/")
  start_blank(tab, foam: "Polyethylene 65")
  tab.click("Keep upright")
  enter_object(tab, 800, 160, 1400, "120")
  go_to(tab, "Route")
  enter(tab, "Trolley height, mm", "100")
  tab.click("Add a door")
  enter(tab, "Width of Door 1", "2600")
  enter(tab, "Height of Door 1", "1600")
  go_to(tab, "Object")
  tab
}

test "a slab on its side passes a low door upright, and one undo stands it up" {
  tab = open_slab()
  expect outside_size(tab) == "1,034 × 394 × 1,709 mm" and under_name(tab).is_empty()
  expect headlines(tab) == ["Door 1: passes only if tipped."]
  press_quarter_turn(tab)
  expect sizes(tab) == ["1400", "160", "800"] and under_name(tab) == to_the_right
  expect outside_size(tab) == "1,634 × 394 × 1,109 mm" and gross_weight(tab)[0] == "183.25 kg"
  expect tightest_door(tab) == ["Door 1", "391 mm to spare in height"] and is_all_clear(tab)
  tab.click("Undo")
  expect outside_size(tab) == "1,034 × 394 × 1,709 mm" and under_name(tab).is_empty()
}

test "each side takes its foam and thickness round with it, and four presses bring them back" {
  tab = open_tab("/")
  start_blank(tab, foam: "Polyester 33")
  tab.click("Keep upright")
  enter_object(tab, 600, 300, 400, "10")
  set_fragility(tab, "45")
  set_thickness(tab, "Front", "75 mm")
  set_thickness(tab, "Top", "100 mm")
  pick_face(tab, "Left")
  tab.type("Foam on this face", "Polyethylene 35")
  expect outside_size(tab) == "834 × 559 × 759 mm"
  expect findings_shown(tab) == ["Left would feel 50 G. The object can take only 45 G."]
  at_first = pad_plans(tab)

  for (said, thickest, firmest, outside) in [
    ("Packed with its top to the right", "Right", "Top", "684 × 559 × 909 mm"),
    ("Packed upside down", "Bottom", "Right", "834 × 559 × 759 mm"),
    ("Packed with its top to the left", "Left", "Bottom", "684 × 559 × 909 mm"),
    ("", "Top", "Left", "834 × 559 × 759 mm"),
  ] {
    press_quarter_turn(tab)
    go_to(tab, "Foam")
    expect under_name(tab).join("") == said and outside_size(tab) == outside
    expect findings_shown(tab) == ["{firmest} would feel 50 G. The object can take only 45 G."]
    for at, face in face_labels {
      thickness = if face == "Front" { 75 } else if face == thickest { 100 } else { 50 }
      expect pad_column(tab, "Thick")[at] == "{thickness} mm"
      expect pad_column(tab, "Foam")[at]
        == if face == firmest { "Polyethylene 35" } else { "Polyester 33" }
    }

    expect chosen_for_all(tab) == ["Polyester 33", "50 mm"]
  }

  expect pad_plans(tab) == at_first
}

test "Keep upright stops a turn, and turns nothing back" {
  why = "Switch off Keep upright to turn it."
  blank = open_tab("/", browser: "colleague")
  open_example(blank, "Untitled object")
  expect blank.is_disabled("Quarter turn") and blank.is_visible(why)

  tab = open_slab()
  press_quarter_turn(tab)
  expect not tab.is_disabled("Quarter turn") and not tab.is_visible(why)
  tab.click("Keep upright")
  expect tab.is_disabled("Quarter turn") and tab.is_visible(why)
  expect outside_size(tab) == "1,634 × 394 × 1,109 mm" and is_all_clear(tab)
  expect under_name(tab) == to_the_right
}

test "a turned object is resized as it lies, and is saved that way" {
  tab = open_slab()
  press_quarter_turn(tab)
  enter(tab, "Width, mm", "1500")
  other = save_for_colleague(tab)
  tab.reload()
  for it in [tab, other] {
    expect outside_size(it) == "1,734 × 394 × 1,109 mm" and under_name(it) == to_the_right
    for _ in 0..3 { press_quarter_turn(it) }
    expect sizes(it) == ["800", "160", "1500"] and under_name(it).is_empty()
  }
}

test "how it's packed is under its name on paper, and fits a phone" {
  set_time_limit(120s)
  tab = open_slab()
  tab.resize(320, 800)
  press_quarter_turn(tab)
  enter(tab, "Width, mm", "1500")
  expect not tab.overflows_horizontally(css("html"))

  go_to(tab, "Cutting list")
  tab.set_printing(true)
  expect tab.is_visible(to_the_right[0]) and tab.is_visible("1,734 × 394 × 1,109 mm")
  (name, said) = (tab.bounding_box(css(".result h2")), tab.bounding_box(css(".packed")))
  expect said.y >= name.y + name.height
}

test "an area that runs off its face is turned whole, and keeps its warning" {
  tab = open_tab("/")
  tab.click("Keep upright")
  tab.click("Top")
  enter(tab, "Across", "300")
  before = stored_design(tab)

  // The handle is 160 mm wide, so it's 40 past the clock's right edge, which goes to the bottom.
  press_quarter_turn(tab)
  tab.reload()
  tab.click("Right")
  expect area_measurements(tab) == ["90", "-40", "100", "160"]
  expect headlines(tab) == ["Gilt handle runs off the right face."]
  for _ in 0..3 { press_quarter_turn(tab) }
  expect stored_design(tab) == before
}

test "a size that's still being typed is taken before the turn" {
  tab = open_slab()
  tab.type("Height, mm", "1500")
  tab.click("Quarter turn")
  expect sizes(tab) == ["1500", "160", "800"]
}

test "presses in two tabs add up, and Keep upright in one stops the other" {
  first = open_slab()
  second = open_tab("/")
  press_quarter_turn(first)
  press_quarter_turn(second)
  expect under_name(first) == ["Packed upside down"] and first.is_disabled("Undo")
  second.click("Keep upright")
  expect first.is_disabled("Quarter turn")
}

fn middle(tab: BrowserTab, shape: Str) -> (F64, F64) {
  box = tab.bounding_box(css(".cutaway .sketch {shape}"))
  (box.x + box.width / 2.0, box.y + box.height / 2.0)
}

// Where the clock's dial is drawn, from its pendulum.
fn dial_place(tab: BrowserTab) -> Text {
  (dial, pendulum) = (middle(tab, "circle"), middle(tab, "ellipse"))
  (right, down) = (dial.0 - pendulum.0, dial.1 - pendulum.1)
  if right.abs() > down.abs() {
    return if right > 0.0 { "right" } else { "left" }
  }

  if down > 0.0 { "below" } else { "above" }
}

test "the picture turns with the object, from whichever side its front is seen" {
  set_time_limit(120s)
  tab = open_tab("/")
  open_example(tab, "Untitled object")
  tab.click("Keep upright")
  tab.type("Drawn as", "A clock")
  tab.type("Turn", each("32", "-32"))
  expect dial_place(tab) == "above"
  for place in ["right", "below", "left", "above"] {
    press_quarter_turn(tab)
    expect dial_place(tab) == place and outside_size(tab) == "634 × 634 × 709 mm"
  }
}
