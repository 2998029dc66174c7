import test_tabs { BrowserTab, css, open_tab }
import ../helpers {
  add_area, choose, download_csv, enter, enter_object, face_labels, findings_shown, go_to,
  headlines, is_all_clear, open_example, open_step, outside_size, pad_column, rows,
  save_for_colleague, set_drop, set_fragility, set_thickness, start_blank, tightest_door,
  worst_shock,
}

with test_tabs

fn position(tab: BrowserTab, selector: Str, name: Str) -> F64 {
  tab.attribute(css(".curve {selector}"), name)?.to_float() else panic("it isn't drawn")
}

test "each face's load is listed, and the curve shows that a full lining is worse" {
  tab = open_tab("/")
  enter(tab, "Weight, kg", "10")
  go_to(tab, "Foam")
  expect rows(tab, ".pad-table") == face_labels.map(
    face => "{face} | Polyethylene 35 | 50 mm | 4 | 196 cm² | 5.01 kPa | 2.5–10 kPa | 50 G"
  )
  expect tab.texts(css(".verdict p")) == [
    "The front rests on 4 pads at 5.01 kPa, and would feel about 50 G.",
    "Lining the whole face would load it at 0.36 kPa, which is too much foam.",
  ]

  // The chart's middle is at 194, and each doubling of the load is 39.5 further on.
  expect position(tab, ".range", "x").to_fixed(1) == "154.5"
  expect position(tab, ".chosen circle", "cx").to_fixed(0) == "194"
  expect position(tab, ".lined circle", "cx").to_fixed(0) == "45"
  expect position(tab, ".lined circle", "cy") < position(tab, ".chosen circle", "cy")
}

test "thicker pads make a larger crate" {
  tab = open_step("Foam")
  choose(tab, "75 mm")
  expect outside_size(tab) == "704 × 564 × 999 mm" and tab.is_visible("firm, 3.2–13 kPa")
}

test "the faces that are too small for a heavy object are flagged" {
  tab = open_tab("/")

  // 110 kg needs 1,079 cm². The bottom has 42 × 28 = 1,176, and the handle takes 160 from the top.
  enter(tab, "Weight, kg", "110")
  expect findings_shown(tab) == [
    "Top can't be padded. Polyethylene 35 needs 1,079 cm² to carry this weight, and room was found for only 1,016 cm².",
  ]
}

test "a face that's only just short of room says by how much" {
  tab = open_tab("/")

  // The top is still padded, at the very end of its range, where the curve is a quarter above 50 G.
  enter(tab, "Weight, kg", "103.56")
  expect headlines(tab) == ["Top would feel 62 G."]

  // 103,570 g × 9,810 ÷ 10,000 Pa is 101,602.2.
  enter(tab, "Weight, kg", "103.57")
  expect findings_shown(tab) == [
    "Top can't be padded. Polyethylene 35 needs 101,603 mm² to carry this weight, and room was found for only 101,600 mm².",
  ]
}

test "a flagged face is mended by a foam of its own, until one is chosen for all" {
  tab = open_tab("/")
  enter(tab, "Weight, kg", "110")
  go_to(tab, "Foam")
  expect rows(tab, ".pad-table")[4]
    == "Top | Polyethylene 35 | 50 mm | 0 | 0 cm² | Flagged | 2.5–10 kPa | –"
  tab.click(css(".face-picker .danger"))
  expect tab.has_text(css(".verdict"), "9.18 kPa, which is in range, but would cover")
  tab.click("Use Polyethylene 65 here")
  expect headlines(tab).is_empty()
  expect rows(tab, ".pad-table").count(it => it.contains("Polyethylene 65")) == 1
  choose(tab, "Polyethylene 35")
  expect headlines(tab) == ["Top can't be padded."]
}

test "an object that's too light for any foam is told so" {
  tab = open_tab("/")
  enter(tab, "Weight, kg", "0.05")
  go_to(tab, "Foam")
  expect tab.has_text(css(".verdict"), "too light to compress even the smallest pad")
  expect tab.is_visible("No foam in the tables works here at this thickness.")
  expect headlines(tab).size == 6
}

test "a lining is said to be in range, until even that is too little foam" {
  tab = open_tab("/")
  tab.click("Bottom")
  enter(tab, "Weight, kg", "60")
  go_to(tab, "Foam")
  expect tab.texts(css(".verdict p")) == [
    "The bottom rests on 1 pad at 5.01 kPa, and would feel about 50 G.",
    "Lining the whole face would load it at 5.01 kPa, which is in range.",
  ]

  go_to(tab, "Object")
  enter(tab, "Weight, kg", "150")
  go_to(tab, "Foam")
  expect tab.texts(css(".verdict strong")) == ["Bottom can't be padded."]
  expect tab.texts(css(".verdict .muted"))
    == ["Lining the whole face would load it at 12.51 kPa, which is still too little foam."]
}

test "a lining that would buckle isn't just said to be in range" {
  tab = open_tab("/")
  enter(tab, "Depth, mm", "40")
  tab.click("Show: Left can't be padded.")
  expect tab.texts(css(".verdict .muted"))
    == ["Lining the whole face would load it at 5.36 kPa, which is in range, but would buckle."]
}

fn pad_counts(tab: BrowserTab) -> List<Text> { pad_column(tab, "Pads") }

test "an object isn't perched on two pads where four would be in range" {
  tab = open_tab("/")
  start_blank(tab)
  enter_object(tab, 600, 400, 500, "2.6")
  go_to(tab, "Foam")
  expect pad_counts(tab) == ["4", "4", "4", "4", "4", "4"] and is_all_clear(tab)
}

test "an object that can only be perched gets a warning, until it has a softer foam" {
  tab = open_tab("/")
  start_blank(tab)
  enter_object(tab, 600, 400, 500, "1.5")
  go_to(tab, "Foam")
  expect pad_counts(tab) == ["2", "2", "2", "2", "2", "2"] and not is_all_clear(tab)
  expect tab.texts(css(".findings .is-warning strong"))
    == face_labels.map(face => "{face} pads have a narrow stance.")

  choose(tab, "Polyether 22")
  expect pad_counts(tab) == ["4", "4", "4", "4", "4", "4"] and is_all_clear(tab)
}

test "a pad that's a quarter of its face is enough, and less is warned of wherever pads are" {
  tab = open_tab("/")
  start_blank(tab)
  enter_object(tab, 100, 100, 100, "0.64")
  expect is_all_clear(tab)

  enter(tab, "Width, mm", "101")
  why = "They span less than a quarter of the face, so the object could rock."
  warnings =
    ["Front", "Back", "Top", "Bottom"].map(face => "{face} pads have a narrow stance. {why}")
  expect findings_shown(tab) == warnings
  tab.click("Show: Bottom pads have a narrow stance.")
  expect tab.texts(css(".verdict .warning")) == [warnings[3]]

  go_to(tab, "Cutting list")
  expect rows(tab, ".cutting-table")[0]
    == "Foam pads | Polyethylene 35 | all faces | 6 | 50 | 50 | 50"
  file = download_csv(tab)
  expect warnings.all(it => file.contains(it))
}

test "pads that are pushed to one side get a warning" {
  tab = open_tab("/")
  add_area(tab, "Back", 0, 0, 220, 640)
  expect tab.texts(css(".findings .is-warning strong")) == ["Back pads are lopsided."]
}

test "pads that reach only just past the middle don't get the all-clear" {
  tab = open_tab("/")

  // The middle is at 210. To balance, 40 kg would have to rest on the strip from 190 to 230, which
  // is over 15 kPa on a foam that takes 10.
  enter(tab, "Weight, kg", "40")
  add_area(tab, "Back", 0, 0, 190, 640)
  expect findings_shown(tab) == [
    "Back pads are lopsided. They share the weight unevenly, so the foam on one side could be crushed.",
  ]
}

// Each flagged face, and whether it's told to try thinner pads.
fn flags(tab: BrowserTab) -> List<(Text, Bool)> {
  tab.texts(css(".findings .is-danger p"))
    .map(it => (Text(it.cut(' ').0), it.ends_with(" Thinner pads can be smaller.")))
}

test "a top that's all untouchable isn't told to try thinner pads" {
  tab = open_tab("/")
  start_blank(tab, foam: "Polyester 33")
  enter_object(tab, 220, 220, 380, "2.4")
  add_area(tab, "Top", 0, 0, 220, 220)
  expect flags(tab) == [("Top", false)]
}

test "a panel's edges, or a frame, are told to try thinner pads only if those would fit" {
  tab = open_tab("/")
  start_blank(tab, foam: "Polyester 33")
  enter_object(tab, 600, 20, 800, "2")
  expect flags(tab) == [("Left", false), ("Right", false), ("Top", false), ("Bottom", false)]
  enter(tab, "Depth, mm", "30")
  expect flags(tab) == [("Left", true), ("Right", true), ("Top", true), ("Bottom", true)]
  go_to(tab, "Foam")
  choose(tab, "25 mm")
  expect flags(tab).is_empty()

  open_example(tab, "Beetle in a glazed case")
  expect flags(tab) == [("Front", true)]
}

// The clock, with 75 mm on its front, 25 on its left and 100 on its bottom.
fn open_uneven_clock() -> BrowserTab {
  tab = open_step("Foam")
  for (face, thickness) in [("Front", "75 mm"), ("Left", "25 mm"), ("Bottom", "100 mm")] {
    set_thickness(tab, face, thickness)
  }

  tab
}

test "the layers, the panels and the doors follow each face's own thickness, which is saved" {
  tab = open_uneven_clock()
  other = save_for_colleague(tab)
  tab.reload()
  for it in [tab, other] {
    expect outside_size(it) == "629 × 539 × 999 mm"
    expect it.texts(css(".cutaway .dimension")) == ["629", "539", "999"]
    expect tightest_door(it) == ["Store room", "281 mm to spare in width"]

    go_to(it, "Foam")
    expect pad_column(it, "Thick") == ["75 mm", "50 mm", "25 mm", "50 mm", "50 mm", "100 mm"]
    expect pad_column(it, "Range")
      == ["3.2–13", "2.5–10", "1.8–5", "2.5–10", "2.5–10", "4–16"].map(range => "{range} kPa")
    expect pad_column(it, "Shock") == ["35 G", "50 G", "90 G", "50 G", "50 G", "27 G"]
    expect worst_shock(it) == ["90 G", "on the left"]
    expect headlines(it) == ["Left would feel 90 G."]

    go_to(it, "Crate")
    expect rows(it, ".layer-table")[1].starts_with("Foam pads | 75 mm | 125 mm | 150 mm |")

    go_to(it, "Cutting list")
    expect rows(it, ".cutting-table").filter(line => line.starts_with("Inner box")) == [
      "Inner box | Foam board | front, back | 2 | 790 | 515 | 10",
      "Inner box | Foam board | left, right | 2 | 790 | 405 | 10",
      "Inner box | Foam board | top, bottom | 2 | 515 | 425 | 10",
    ]
    expect it.texts(css(".pad-plans b"))
      == ["Front, 75", "Back, 50", "Left, 25", "Right, 50", "Top, 50", "Bottom, 100"].map(
        start => "{start} mm of Polyethylene 35"
      )
  }
}

test "a face keeps its thickness when a foam is chosen for all, but not when a thickness is" {
  tab = open_uneven_clock()
  choose(tab, "Polyester 33")
  expect outside_size(tab) == "629 × 539 × 999 mm"
  choose(tab, "50 mm")
  expect outside_size(tab) == "654 × 514 × 949 mm"
  tab.click("Undo")
  expect outside_size(tab) == "629 × 539 × 999 mm"
  expect tab.value("Thickness on this face") == "mm100"
}

test "a flag and its advice go by the face's own thickness, which takes room even so" {
  tab = open_tab("/")
  open_example(tab, "Beetle in a glazed case")
  go_to(tab, "Foam")
  others = rows(tab, ".pad-table")[1..].list()
  set_thickness(tab, "Front", "75 mm")
  expect findings_shown(tab) == [
    "Front can't be padded. No clear patch is 75 mm each way, and a narrower pad would buckle. Thinner pads can be smaller.",
  ]
  expect outside_size(tab) == "460 × 355 × 400 mm"

  set_thickness(tab, "Front", "25 mm")
  expect is_all_clear(tab) and rows(tab, ".pad-table")[1..] == others
  expect outside_size(tab) == "460 × 305 × 400 mm"
}

test "the foam that's offered for a face is one that works at its own thickness" {
  tab = open_tab("/")
  start_blank(tab, foam: "Polyether 22")

  // 40 kg loads a whole face at 2.45 kPa. Polyester 33 takes 3.2 at 50 mm, but only 2 at 25.
  enter(tab, "Weight, kg", "40")
  go_to(tab, "Foam")
  expect tab.is_visible("Use Polyester 33 here")
  set_thickness(tab, "Front", "25 mm")
  tab.click("Use Polyethylene 35 here")
  expect rows(tab, ".pad-table")[0].starts_with("Front | Polyethylene 35 | 25 mm | 4 |")
}

test "the curve marks the fragility, on the scale of the drop" {
  tab = open_step("Foam")

  // The chart is 154 high, from 176 up, and its top is at six times the pads' 50 G.
  expect tab.texts(css(".curve .limit")) == ["Can take 60 G"]
  expect position(tab, ".limit line", "y1").to_fixed(1) == "145.2"

  // From 900 mm, the pads feel just what the clock can take.
  set_drop(tab, "900")
  expect position(tab, ".limit line", "y1").to_fixed(1) == "150.3"
  expect position(tab, ".chosen circle", "cy").to_fixed(1) == "150.3"

  set_drop(tab, "100")
  expect tab.texts(css(".curve .limit")) == ["Can take 60 G, off the chart"]
  expect position(tab, ".limit line", "y1") == 22.0
  set_fragility(tab, "")
  expect tab.count(css(".curve .limit")) == 0
}
