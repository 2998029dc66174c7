import test_tabs { css, open_tab }
import ./helpers {
  enter, enter_worked_example, findings_shown, go_to, gross_weight, headlines, outside_size,
  tightest_door,
}

with test_tabs

test "the cutaway shows the outside size, and every pad" {
  tab = open_tab("/")
  expect tab.texts(css(".cutaway .dimension")) == ["654", "514", "949"]

  // Six faces have four pads each, and a block shows three facets.
  expect tab.count(css(".cutaway .paint-polyethylene")) == 6 * 4 * 3
}

test "turning the crate shows only the untouchable areas on its near faces" {
  tab = open_tab("/")
  expect tab.count(css(".cutaway .paint-zone")) == 4 and tab.count(css(".cutaway .sketch")) == 1
  tab.type("Turn", "-140")
  expect tab.count(css(".cutaway .paint-zone")) == 1 and tab.count(css(".cutaway .sketch")) == 0
}

test "a closed crate has six whole panels, and an open one a notched lid" {
  tab = open_tab("/")
  expect tab.count(css(".cutaway .paint-plywood")) == 6 * 3 + 2
  tab.type("Cut open", "0")
  expect tab.count(css(".cutaway .paint-plywood")) == 6 * 3
}

test "the figures follow the object" {
  tab = open_tab("/")
  expect findings_shown(tab) == [
    "All six faces are padded within range, and it passes every door upright. No face would feel more than the 60 G that it can take.",
  ]
  enter_worked_example(tab)
  expect outside_size(tab) == "634 × 534 × 909 mm"
  expect gross_weight(tab) == ["41.94 kg", "31.94 kg empty"]
  expect tightest_door(tab) == ["Store room", "286 mm to spare in width"]
  expect headlines(tab) == ["Loose veneer runs off the right face."]
}

test "the smallest and the largest objects both get a crate" {
  (length, weight, outside) =
    each(("10", "0.01", "244 × 244 × 319 mm"), ("5000", "1000", "5,234 × 5,234 × 5,309 mm"))
  tab = open_tab("/")
  for label in ["Width, mm", "Depth, mm", "Height, mm"] { enter(tab, label, length) }
  enter(tab, "Weight, kg", weight)
  for step in Step.all { go_to(tab, step.label) }
  expect outside_size(tab) == outside

  // The smallest can't be padded on any face, and the largest passes none of the four doors.
  expect tab.count(css(".findings .is-danger")) == if length == "10" { 6 } else { 4 }
}

test "the faces that are too small for a heavy object are flagged" {
  tab = open_tab("/")

  // 110 kg needs 1,079 cm². The bottom has 42 × 28 = 1,176, and the handle takes 160 from the top.
  enter(tab, "Weight, kg", "110")
  expect findings_shown(tab) == [
    "Top can't be padded. Polyethylene 35 needs 1,079 cm² to carry this weight, and room was found for only 1,016 cm².",
  ]
}

test "a face that's only just short of room says by how much" {
  tab = open_tab("/")

  // The top is still padded, at the very end of its range, where the curve is a quarter above 50 G.
  enter(tab, "Weight, kg", "103.56")
  expect headlines(tab) == ["Top would feel 62 G."]

  // 103,570 g × 9,810 ÷ 10,000 Pa is 101,602.2.
  enter(tab, "Weight, kg", "103.57")
  expect findings_shown(tab) == [
    "Top can't be padded. Polyethylene 35 needs 101,603 mm² to carry this weight, and room was found for only 101,600 mm².",
  ]
}

test "every problem is listed, with the dangers first and no all-clear" {
  tab = open_tab("/")
  enter(tab, "Weight, kg", "110")
  go_to(tab, "Route")

  // The crate is 514 mm deep.
  for (door, width) in [("Store room", "563"), ("Goods lift", "514"), ("Gallery", "500")] {
    enter(tab, "Width of {door}", width)
  }

  expect headlines(tab) == [
    "Top can't be padded.",
    "Goods lift: nothing to spare in width.",
    "Gallery: 14 mm too narrow.",
    "Store room: 49 mm to spare in width.",
  ]
  expect tab.count(css(".findings .is-danger")) == 3 and tab.count(css(".is-sound")) == 0
}

test "a finding leads to its face" {
  tab = open_tab("/")
  enter(tab, "Weight, kg", "110")
  tab.click("Show: Top can't be padded.")
  expect tab.is_visible("Use Polyethylene 65 here")
}

test "every step fits a phone" {
  tab = open_tab("/")
  tab.resize(360, 800)
  for step in Step.all {
    go_to(tab, step.label)
    expect not tab.overflows_horizontally(css("html"))
  }
}

test "nothing that's done at random breaks the page" {
  set_time_limit(120s)
  tab = open_tab("/")
  go_to(tab, each(Step.all).label)
  tab.run_random_steps(20)
}

test "a drag turns the cutaway until it's let go" {
  tab = open_tab("/")
  picture = css(".cutaway > svg")
  tab.point_at(picture, 400.0, 200.0)
  tab.pointer_down()
  tab.point_at(picture, 300.0, 200.0)
  tab.pointer_up()
  turned = tab.value("Turn")
  tab.point_at(picture, 200.0, 200.0)
  expect (turned.to_float() else 0.0) > 32.0 and tab.value("Turn") == turned
}
