import test_tabs { BrowserTab, open_tab, role }
import ../helpers { dangers, enter, go_to, gross_weight, worst_shock }

with test_tabs

// The clock's top has just one area, so its fields can be told by their labels.
fn open_at(step: Str) -> BrowserTab {
  tab = open_tab("/")
  tab.click("Top")
  go_to(tab, step)
  tab
}

fn is_named_by_notice(tab: BrowserTab, label: Str) -> Bool {
  tab.texts(role(:alert)).any(it => it.starts_with("{label}: "))
}

test "a drop of 120 cm isn't taken for 120 mm" {
  tab = open_at("Route")
  enter(tab, "Drop height, mm", "120 cm")
  expect tab.value("Drop height, mm") == "750" and worst_shock(tab)[0] == "50 G"
  expect is_named_by_notice(tab, "Drop height, mm")

  enter(tab, "Drop height, mm", "1,200")
  expect dangers(tab).size == 6
  expect dangers(tab)[0] == "Front would feel 80 G. The object can take only 60 G."
}

test "a figure with a unit is refused, even the field's own" {
  tab = open_at("Object")
  for (step, label, text) in [
    ("Object", "Weight, kg", "30 lb"),
    ("Object", "Weight, kg", "700 g"),
    ("Object", "Weight, kg", "30 kg"),
    ("Object", "Width, mm", "42 cm"),
    ("Object", "Width, mm", "17\""),
    ("Object", "Fragility, G", "50 G"),
    ("Object", "Across", "8 cm"),
    ("Object", "Wide", "8 cm"),
    ("Route", "Trolley height, mm", "15 cm"),
    ("Route", "Height of Store room", "204 cm"),
    ("Route", "Depth of Store room", "240 cm"),
  ] {
    go_to(tab, step)
    before = tab.value(label)
    enter(tab, label, text)
    expect gross_weight(tab)[0] == "46.78 kg" and tab.is_disabled("Undo")
    expect is_named_by_notice(tab, label) and tab.value(label) == before
    tab.click("Dismiss")
  }
}
