import test_tabs { BrowserTab, css, open_tab, role }
import ../helpers { enter, go_to, open_example, pad_column, rows, set_thickness, worst_shock }

with test_tabs

// Ends on the Foam step.
fn set_drop(tab: BrowserTab, drop: Str) {
  go_to(tab, "Route")
  enter(tab, "Drop height, mm", drop)
  go_to(tab, "Foam")
}

fn pad_plans(tab: BrowserTab) -> List<Text> {
  go_to(tab, "Cutting list")
  rows(tab, ".cutting-table") + tab.texts(css(".pad-plans :is(b, span:not(.danger))"))
}

test "the shock follows the drop wherever it's shown, and the pads don't" {
  (drop, felt, axis) = each(
    ("750", 50, "50G 150G 250G"),
    ("900", 60, "60G 180G 300G"),
    ("910", 61, "61G 182G 303G"),
    ("100", 7, "7G 20G 33G"),
    ("1,500", 100, "100G 300G 500G"),
  )
  tab = open_tab("/")
  before = pad_plans(tab)
  set_drop(tab, drop.replace(",", ""))
  expect worst_shock(tab) == ["{felt} G", "on the front"]
  expect pad_column(tab, "Shock") == List.filled(6, "{felt} G")
  expect pad_column(tab, "Range").all(it => it == "2.5–10 kPa")
  expect tab.has_text(css(".verdict"), "would feel about {felt} G.")
  expect tab.texts(css(".curve .felt")).join(" ") == axis
  expect tab.is_visible("Load in kPa, against shock from a {drop} mm drop")
  expect pad_plans(tab) == before
}

test "the worst shock is the first of equals, and isn't known while a face is flagged" {
  tab = open_tab("/")
  go_to(tab, "Foam")
  set_thickness(tab, "Bottom", "25 mm")
  expect worst_shock(tab) == ["90 G", "on the bottom"]
  set_thickness(tab, "Right", "25 mm")
  expect worst_shock(tab) == ["90 G", "on the right"]
  open_example(tab, "Beetle in a glazed case")
  expect worst_shock(tab) == ["Not known", "A face is flagged"]
}

test "a drop that can't be is refused as such a size is, which for a blank is with no notice" {
  (step, label, before, text) = each(
    ("Route", "Drop height, mm", "750", "99"),
    ("Route", "Drop height, mm", "750", "1501"),
    ("Route", "Drop height, mm", "750", "750.5"),
    ("Route", "Drop height, mm", "750", ""),
    ("Object", "Width, mm", "420", ""),
  )
  tab = open_tab("/")
  go_to(tab, step)
  enter(tab, label, text)
  tab.focus("Save")
  expect tab.value(label) == before and tab.is_disabled("Undo")
  expect tab.count(role(:alert)) == if text == "" { 0 } else { 1 }
}
