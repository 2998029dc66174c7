import test_tabs { css, open_tab }
import ../helpers {
  dangers, download_csv, enter, enter_worked_example, face_labels, findings_shown, go_to,
  gross_weight, headlines, is_all_clear, open_example, open_step, outside_size, pad_column,
  pad_plans, rows, save_for_colleague, set_drop, set_fragility, set_thickness, start_glass,
  tightest_door, worst_shock,
}

with test_tabs

test "the figures follow the object" {
  tab = open_tab("/")
  expect findings_shown(tab) == [
    "All six faces are padded within range, and it passes every door upright. No face would feel more than the 60 G that it can take.",
  ]
  enter_worked_example(tab)
  expect outside_size(tab) == "634 × 534 × 909 mm"
  expect gross_weight(tab) == ["41.94 kg", "31.94 kg empty"]
  expect tightest_door(tab) == ["Store room", "286 mm to spare in width"]
  expect headlines(tab) == ["Loose veneer runs off the right face."]
}

test "every problem is listed, with the dangers first and no all-clear" {
  tab = open_tab("/")
  enter(tab, "Weight, kg", "110")
  go_to(tab, "Route")

  // The crate is 514 mm deep.
  for (door, width) in [("Store room", "563"), ("Goods lift", "514"), ("Gallery", "500")] {
    enter(tab, "Width of {door}", width)
  }

  expect headlines(tab) == [
    "Top can't be padded.",
    "Goods lift: nothing to spare in width.",
    "Gallery: 14 mm too narrow.",
    "Store room: 49 mm to spare in width.",
  ]
  expect tab.count(css(".findings .is-danger")) == 3 and tab.count(css(".is-sound")) == 0
}

test "a finding leads to its face" {
  tab = open_tab("/")
  enter(tab, "Weight, kg", "110")
  tab.click("Show: Top can't be padded.")
  expect tab.is_visible("Use Polyethylene 65 here")
}

test "the shock follows the drop wherever it's shown, and the pads don't" {
  (drop, felt, axis) = each(
    ("750", 50, "50G 150G 250G"),
    ("900", 60, "60G 180G 300G"),
    ("910", 61, "61G 182G 303G"),
    ("100", 7, "7G 20G 33G"),
    ("1,500", 100, "100G 300G 500G"),
  )
  tab = open_tab("/")
  before = pad_plans(tab)
  set_drop(tab, drop.replace(",", ""))
  expect worst_shock(tab) == ["{felt} G", "on the front"]
  expect pad_column(tab, "Shock") == List.filled(6, "{felt} G")
  expect pad_column(tab, "Range").all(it => it == "2.5–10 kPa")
  expect tab.has_text(css(".verdict"), "would feel about {felt} G.")
  expect tab.texts(css(".curve .felt")).join(" ") == axis
  expect tab.is_visible("Load in kPa, against shock from a {drop} mm drop")
  expect pad_plans(tab) == before
}

test "the worst shock is the first of equals, and isn't known while a face is flagged" {
  tab = open_step("Foam")
  set_thickness(tab, "Bottom", "25 mm")
  expect worst_shock(tab) == ["90 G", "on the bottom"]
  set_thickness(tab, "Right", "25 mm")
  expect worst_shock(tab) == ["90 G", "on the right"]
  open_example(tab, "Beetle in a glazed case")
  expect worst_shock(tab) == ["Not known", "A face is flagged"]
}

fn six_dangers(felt: Int, limit: Int) -> List<Text> {
  face_labels.map(face => "{face} would feel {felt} G. The object can take only {limit} G.")
}

test "a shock that equals the fragility passes, and one G more is a danger" {
  (limit, drop, over) = each(
    (60, "750", none),
    (50, "750", none),
    (49, "750", some(50)),
    (60, "900", none),
    (60, "910", some(61)),
  )
  tab = open_tab("/")
  before = pad_plans(tab)
  set_fragility(tab, "{limit}")
  set_drop(tab, drop)
  if over is some(felt) {
    expect dangers(tab) == six_dangers(felt, limit) and not is_all_clear(tab)
  } else {
    expect findings_shown(tab) == [
      "All six faces are padded within range, and it passes every door upright. No face would feel more than the {limit} G that it can take.",
    ]
  }

  expect pad_plans(tab) == before
}

test "too much shock is told of wherever a flag is, and the pads are still cut" {
  tab = open_tab("/")
  start_glass(tab)
  unchecked =
    "All six faces are padded within range. Shock isn't checked, since no fragility is given."
  expect worst_shock(tab)[0] == "95 G" and findings_shown(tab) == [unchecked]

  set_fragility(tab, "40")
  expected = six_dangers(95, 40)
  expect findings_shown(tab) == expected and tab.count(css(".face-picker .danger")) == 6
  go_to(tab, "Crate")
  tab.click("Show: Top would feel 95 G.")
  expect tab.texts(css(".verdict .danger")) == [expected[4]]

  go_to(tab, "Cutting list")
  expect rows(tab, ".cutting-table")[0]
    .starts_with("Foam pads | Polyethylene 65 | all faces | 24 |")
  expect not tab.has_text(css(".bench"), "incomplete")
  expect tab.texts(css(".pad-plans .danger")) == List.filled(6, Text("Too much shock"))
  file = download_csv(tab)
  expect expected.all(it => file.contains(it))

  set_fragility(tab, "")
  expect findings_shown(tab) == [unchecked]
}

test "a fragility and a drop are undone, and saved" {
  tab = open_tab("/")
  set_fragility(tab, "45")
  set_drop(tab, "900")
  tab.click("Undo")
  expect dangers(tab) == six_dangers(50, 45)
  tab.click("Undo")
  expect is_all_clear(tab)
  for _ in 0..2 { tab.click("Redo") }
  other = save_for_colleague(tab)
  tab.reload()
  for it in [tab, other] { expect dangers(it) == six_dangers(60, 45) }
}
