import test_tabs { css, open_tab, role }
import ../examples
import ../helpers {
  dangers, download_csv, face_labels, findings_shown, go_to, is_all_clear, open_example, open_step,
  open_text, outside_size, pad_column, pad_plans, rows, save_for_colleague, set_drop, set_fragility,
  set_thickness, start_glass, worst_shock,
}

with test_tabs

test "the shock follows the drop wherever it's shown, and the pads don't" {
  (drop, felt, axis) = each(
    ("750", 50, "50G 150G 250G"),
    ("900", 60, "60G 180G 300G"),
    ("910", 61, "61G 182G 303G"),
    ("100", 7, "7G 20G 33G"),
    ("1,500", 100, "100G 300G 500G"),
  )
  tab = open_tab("/")
  before = pad_plans(tab)
  set_drop(tab, drop.replace(",", ""))
  expect worst_shock(tab) == ["{felt} G", "on the front"]
  expect pad_column(tab, "Shock") == List.filled(6, "{felt} G")
  expect pad_column(tab, "Range").all(it => it == "2.5–10 kPa")
  expect tab.has_text(css(".verdict"), "would feel about {felt} G.")
  expect tab.texts(css(".curve .felt")).join(" ") == axis
  expect tab.is_visible("Load in kPa, against shock from a {drop} mm drop")
  expect pad_plans(tab) == before
}

test "the worst shock is the first of equals, and isn't known while a face is flagged" {
  tab = open_step("Foam")
  set_thickness(tab, "Bottom", "25 mm")
  expect worst_shock(tab) == ["90 G", "on the bottom"]
  set_thickness(tab, "Right", "25 mm")
  expect worst_shock(tab) == ["90 G", "on the right"]
  open_example(tab, "Beetle in a glazed case")
  expect worst_shock(tab) == ["Not known", "A face is flagged"]
}

fn six_dangers(felt: Int, limit: Int) -> List<Text> {
  face_labels.map(face => "{face} would feel {felt} G. The object can take only {limit} G.")
}

test "a shock that equals the fragility passes, and one G more is a danger" {
  (limit, drop, over) = each(
    (60, "750", none),
    (50, "750", none),
    (49, "750", some(50)),
    (60, "900", none),
    (60, "910", some(61)),
  )
  tab = open_tab("/")
  before = pad_plans(tab)
  set_fragility(tab, "{limit}")
  set_drop(tab, drop)
  if over is some(felt) {
    expect dangers(tab) == six_dangers(felt, limit) and not is_all_clear(tab)
  } else {
    expect findings_shown(tab) == [
      "All six faces are padded within range, and it passes every door upright. No face would feel more than the {limit} G that it can take.",
    ]
  }

  expect pad_plans(tab) == before
}

test "too much shock is told of wherever a flag is, and the pads are still cut" {
  tab = open_tab("/")
  start_glass(tab)
  unchecked =
    "All six faces are padded within range. Shock isn't checked, since no fragility is given."
  expect worst_shock(tab)[0] == "95 G" and findings_shown(tab) == [unchecked]

  set_fragility(tab, "40")
  expected = six_dangers(95, 40)
  expect findings_shown(tab) == expected and tab.count(css(".face-picker .danger")) == 6
  go_to(tab, "Crate")
  tab.click("Show: Top would feel 95 G.")
  expect tab.texts(css(".verdict .danger")) == [expected[4]]

  go_to(tab, "Cutting list")
  expect rows(tab, ".cutting-table")[0]
    .starts_with("Foam pads | Polyethylene 65 | all faces | 24 |")
  expect not tab.has_text(css(".bench"), "incomplete")
  expect tab.texts(css(".pad-plans .danger")) == List.filled(6, Text("Too much shock"))
  file = download_csv(tab)
  expect expected.all(it => file.contains(it))

  set_fragility(tab, "")
  expect findings_shown(tab) == [unchecked]
}

test "a fragility and a drop are undone, and saved" {
  tab = open_tab("/")
  set_fragility(tab, "45")
  set_drop(tab, "900")
  tab.click("Undo")
  expect dangers(tab) == six_dangers(50, 45)
  tab.click("Undo")
  expect is_all_clear(tab)
  for _ in 0..2 { tab.click("Redo") }
  other = save_for_colleague(tab)
  tab.reload()
  for it in [tab, other] { expect dangers(it) == six_dangers(60, 45) }
}

test "only the clock has a fragility, and every example has a drop of 750 mm" {
  for example in examples.all {
    expect example.object.fragility == if example == examples.clock { some(60) } else { none }
    expect example.route.drop == 750
  }
}

test "a clock that was saved before shock was checked opens as it was" {
  saved = `{"object":{"name":"Bracket clock, about 1780","width":420,"depth":280,"height":640,`
    + `"weight":14.00,"keeps_upright":true,"sketch":"clock","zones":[`
    + `{"id":1,"face":"front","name":"Dial glass","x":80,"y":260,"width":260,"height":260},`
    + `{"id":2,"face":"front","name":"Pendulum","x":145,"y":110,"width":130,"height":115},`
    + `{"id":3,"face":"top","name":"Gilt handle","x":130,"y":90,"width":160,"height":100},`
    + `{"id":4,"face":"right","name":"Loose veneer","x":0,"y":470,"width":150,"height":170}]},`
    + `"packing":{"foam":"polyethylene","face_foams":[],"thickness":"mm50",`
    + `"inner_box":"foam_board","insulation":"mm25","plywood":"mm12","skids":"forklift"},`
    + `"route":{"doors":[{"id":1,"name":"Store room","width":820,"height":2040}],"trolley":150}}`
  tab = open_tab("/")
  before = pad_plans(tab)
  if each(true, false) { tab.store(:local, "design", saved) } else { open_text(tab, saved) }
  expect pad_plans(tab) == before and outside_size(tab) == "654 × 514 × 949 mm"
  expect before[0] == "Foam pads | Polyethylene 35 | all faces | 24 | 85 | 80 | 50"

  go_to(tab, "Object")
  expect tab.value("Fragility, G") == ""
  go_to(tab, "Route")
  expect tab.value("Drop height, mm") == "750"
  go_to(tab, "Foam")
  expect pad_column(tab, "Thick").all(it => it == "50 mm")
}
