import test_tabs { BrowserTab, css, open_tab }
import ../helpers {
  current_step, enter, enter_object, findings_shown, go_to, headlines, is_all_clear, open_phone,
  open_step, outside_size, save_for_colleague, start_blank, tightest_door,
}

// The clock's crate is 654 × 514 × 949 mm, and rides on a trolley of 150.
with test_tabs

const first_grip = ".doors li:first-child button:not(.ghost)"

fn door_names(tab: BrowserTab) -> List<Text> { tab.texts(css(".doorways b")) }

// The gallery's door is the largest, at 2,600 mm, and is drawn 130 units high.
fn drawn_mm(tab: BrowserTab, shape: Str) -> List<Text> {
  ["width", "height"].map(name => {
    units = tab.attribute(css(".doorways li:first-child {shape}"), name)?.to_float()
      else panic("it isn't drawn")
    (units * 20.0).to_fixed(0)
  })
}

test "each door's clearance is given and drawn" {
  tab = open_step("Route")
  expect tab.texts(css(".doorways strong")) == [
    "306 mm to spare in width",
    "886 mm to spare in width",
    "1,351 mm to spare in height",
    "586 mm to spare in width",
  ]
  expect drawn_mm(tab, ".opening") == ["820", "2040"] and drawn_mm(tab, ".facet") == ["514", "949"]

  // The floor is at 135, and the lid is 150 + 949 mm above it.
  lid = tab.attribute(css(".doorways li:first-child .facet"), "y")?.to_float()
  expect lid?.to_fixed(2) == "80.05"
}

test "a low door stops the crate, unless it may be tipped" {
  tab = open_step("Route")
  enter(tab, "Height of Store room", "900")
  expect tightest_door(tab) == ["Store room", "199 mm too low"]
  expect tab.has_text(css(".findings"), "It won't pass upright, and mustn't be tipped.")
  expect tab.texts(css(".doorways small")).all(pose => pose.starts_with("Upright"))

  go_to(tab, "Object")
  tab.click("Keep upright")
  go_to(tab, "Route")

  // On its end it would have 96 mm to spare. On its back it has 820 - 654.
  expect tightest_door(tab) == ["Store room", "166 mm to spare in width, tipped"]
  expect headlines(tab) == ["Store room: passes only if tipped."]
  expect drawn_mm(tab, ".facet") == ["654", "514"]
}

test "a door that's passed no way up gives the nearest miss, and its finding leads to the route" {
  tab = open_tab("/")
  tab.click("Keep upright")
  go_to(tab, "Route")
  enter(tab, "Height of Store room", "600")
  expect findings_shown(tab) == [
    "Store room: 64 mm too low. It won't pass any way up. On its back, lid first, it comes nearest.",
  ]
  expect tab.texts(css(".doorways li:first-child text")) == ["lid"]

  go_to(tab, "Foam")
  tab.click("Show: Store room: 64 mm too low.")
  expect current_step(tab) == "Route"
}

test "a door that's both too narrow and too low is said to be both" {
  tab = open_step("Route")
  enter(tab, "Width of Store room", "500")
  enter(tab, "Height of Store room", "1000")
  expect headlines(tab) == ["Store room: 14 mm too narrow and 99 mm too low."]
}

test "a door that's only just passed by tipping leaves no room for hands" {
  tab = open_tab("/")
  tab.click("Keep upright")
  go_to(tab, "Route")
  enter(tab, "Height of Store room", "665")
  expect findings_shown(tab) == [
    "Store room: passes only if tipped. On its back, lid first, with 1 mm to spare in height. There's no room for hands.",
  ]
}

test "the trolley can make another door the tightest" {
  tab = open_step("Route")
  enter(tab, "Height of Lorry", "1450")
  expect tab.texts(css(".doorways li:has(mark) b")) == ["Store room"]
  enter(tab, "Trolley height, mm", "470")
  expect tab.texts(css(".doorways li:has(mark) b")) == ["Lorry"]
  expect headlines(tab) == ["Lorry: 31 mm to spare in height."]
}

test "doors can be moved, all removed, and added" {
  tab = open_step("Route")
  tab.press_in(css(first_grip), "space")
  tab.press("down")
  tab.press("space")
  names = door_names(tab)
  expect names == ["Goods lift", "Store room", "Lorry", "Gallery"]

  for name in names { tab.click("Remove {name}") }
  expect tightest_door(tab) == ["None yet", "The route has no doors"]
  expect findings_shown(tab) == [
    "All six faces are padded within range. No face would feel more than the 60 G that it can take.",
  ]

  tab.click("Add a door")
  enter(tab, "Name of Door 1", "Crypt")
  enter(tab, "Width of Crypt", "514")
  expect tightest_door(tab) == ["Crypt", "nothing to spare in width"]
}

test "a new door goes last, takes the first free number, and is an ordinary single one" {
  tab = open_step("Route")
  tab.click("Remove Goods lift")
  tab.click("Add a door")
  expect door_names(tab) == ["Store room", "Lorry", "Gallery", "Door 2"]
  expect ["Width", "Height", "Depth"].map(it => tab.value("{it} of Door 2")) == ["900", "2100", ""]
  expect tab.texts(css(".doorways li:last-child strong")) == ["386 mm to spare in width"]
}

test "a finger on a door's grip moves that door with no switch, as one step to undo" {
  set_time_limit(120s)
  tab = open_phone()
  go_to(tab, "Route")
  (list, grip) = (css(".doors"), tab.bounding_box(css(first_grip)))
  (whole, lift) = (tab.bounding_box(list), tab.bounding_box(css(".doors li:nth-child(2)")))
  (x, y) = (grip.x - whole.x + grip.width / 2.0, grip.y - whole.y + grip.height / 2.0)
  tab.finger_down(list, x, y)
  for part in [0.5, 1.1] { tab.finger_move(list, x, y + part * lift.height) }
  tab.finger_up()
  expect door_names(tab) == ["Goods lift", "Store room", "Lorry", "Gallery"]
  expect tightest_door(tab) == ["Store room", "306 mm to spare in width"]
  tab.click("Undo")
  expect door_names(tab)[0] == "Store room" and tab.is_disabled("Undo")
}

test "a crate that's too long for the goods lift doesn't get the all-clear" {
  tab = open_tab("/")
  enter(tab, "Width, mm", "5000")

  // The crate is 5,234 mm long. The lift is 2,400 deep, and the lorry 6,000.
  expect headlines(tab) == ["Goods lift: 2,834 mm too shallow."]
}

// An object of 40 kg that's 300 mm deep and high, and one door of 1,400 × 2,400.
fn open_long_object(width: Int) -> BrowserTab {
  tab = open_tab("/")
  start_blank(tab)
  enter_object(tab, width, 300, 300, "40")
  go_to(tab, "Route")
  enter(tab, "Trolley height, mm", "150")
  tab.click("Add a door")
  enter(tab, "Width of Door 1", "1400")
  enter(tab, "Height of Door 1", "2400")
  tab
}

test "a new door has no depth, and one that's given is kept until it's cleared" {
  tab = open_long_object(5000)
  expect outside_size(tab) == "5,234 × 534 × 609 mm" and tab.value("Depth of Door 1") == ""
  expect tightest_door(tab) == ["Door 1", "866 mm to spare in width"] and is_all_clear(tab)

  enter(tab, "Depth of Door 1", "2400")
  other = save_for_colleague(tab)
  tab.reload()
  for it in [tab, other] {
    expect it.texts(css(".findings .is-danger strong")) == ["Door 1: 2,834 mm too shallow."]
    expect not is_all_clear(it)
  }

  go_to(tab, "Route")
  enter(tab, "Depth of Door 1", "")
  expect is_all_clear(tab)
}

test "a door's picture gives its depth, if it has one" {
  tab = open_step("Route")
  expect tab.texts(css(".doorways :is(b, span)"))
    == ["Store room", "Goods lift", "2,400 mm deep", "Lorry", "6,000 mm deep", "Gallery"]
  enter(tab, "Depth of Store room", "100")
  enter(tab, "Depth of Goods lift", "")
  enter(tab, "Depth of Lorry", "20000")
  expect tab.texts(css(".doorways :is(b, span)"))
    == ["Store room", "100 mm deep", "Goods lift", "Lorry", "20,000 mm deep", "Gallery"]
}

test "a shallow lift stops the crate, unless it may be stood on its end" {
  tab = open_long_object(1700)
  enter(tab, "Depth of Door 1", "1500")
  expect tab.texts(css(".findings .is-danger p"))
    == ["Door 1: 434 mm too shallow. It won't pass upright, and mustn't be tipped."]
  go_to(tab, "Object")
  tab.click("Keep upright")
  expect tightest_door(tab) == ["Door 1", "316 mm to spare in height, tipped"]
  expect findings_shown(tab) == ["Door 1: passes only if tipped. On its end, lid first."]
}

test "a depth decides which way round the crate goes, and what's to spare" {
  tab = open_step("Route")
  enter(tab, "Width of Store room", "700")
  enter(tab, "Height of Store room", "2000")
  for (depth, pose, clearance, verdict) in [
    ("", "end", "186 mm to spare in width", "it passes every door upright"),
    ("600", "front", "46 mm to spare in width", "There's no room for hands."),
    ("515", "front", "1 mm to spare in depth", "There's no room for hands."),
    ("514", "front", "nothing to spare in depth", "It won't pass upright"),
  ] {
    enter(tab, "Depth of Store room", depth)
    expect tab.texts(css(".doorways li:first-child :is(strong, small)"))
      == [clearance, "Upright, {pose} first"]
    expect tab.has_text(css(".findings"), verdict)
  }

  enter(tab, "Width of Store room", "500")
  enter(tab, "Height of Store room", "1000")
  enter(tab, "Depth of Store room", "600")
  expect headlines(tab) == ["Store room: 14 mm too narrow, 99 mm too low and 54 mm too shallow."]
}

test "a depth can make another door the tightest" {
  tab = open_step("Route")
  expect tightest_door(tab) == ["Store room", "306 mm to spare in width"] and is_all_clear(tab)
  enter(tab, "Depth of Goods lift", "700")
  expect tightest_door(tab) == ["Goods lift", "186 mm to spare in depth"]
  expect tab.texts(css(".doorways li:has(mark) small")) == ["Upright, front first"]
}

test "a door that blocks the crate is blamed for no more than it has to be" {
  (width, height, depth, clearance, side) = each(
    (700, 900, some(600), "199 mm too low", "front"),
    (640, 900, some(600), "14 mm too narrow and 199 mm too low", "front"),
    (700, 1099, some(654), "nothing to spare in height", "front"),
    (700, 900, none, "199 mm too low", "end"),
    (500, 900, some(600), "14 mm too narrow, 199 mm too low and 54 mm too shallow", "end"),
    (700, 1200, some(600), "46 mm to spare in width", "front"),
  )
  tab = open_step("Route")
  enter(tab, "Width of Store room", "{width}")
  enter(tab, "Height of Store room", "{height}")
  if depth is some(behind) { enter(tab, "Depth of Store room", "{behind}") }
  expect tab.texts(css(".doorways li:first-child :is(strong, small)"))
    == [clearance, "Upright, {side} first"]
  expect headlines(tab) == ["Store room: {clearance}."]
}
