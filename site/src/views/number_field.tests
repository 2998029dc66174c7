// What the fields for numbers take, and each way that they refuse.
import random
import test_tabs { BrowserTab, css, open_tab, role }
import ../helpers {
  dangers, enter, findings_shown, go_to, gross_weight, open_step, outside_size, worst_shock,
}
import ../selection { Step }

with test_tabs

// The clock's top has just one area, so its fields can be told by their labels.
fn open_at(step: Str) -> BrowserTab {
  tab = open_tab("/")
  tab.click("Top")
  go_to(tab, step)
  tab
}

// Those that stay until they're put right, which a toast doesn't.
fn notices(tab: BrowserTab) -> List<Text> { tab.texts(css(".refusals [role=alert] span")) }

fn is_named_by_notice(tab: BrowserTab, label: Str) -> Bool {
  tab.texts(role(:alert)).any(it => it.starts_with("{label}: "))
}

test "a drop of 120 cm isn't taken for 120 mm" {
  tab = open_at("Route")
  enter(tab, "Drop height, mm", "120 cm")
  expect tab.value("Drop height, mm") == "750" and worst_shock(tab)[0] == "50 G"
  expect is_named_by_notice(tab, "Drop height, mm")

  enter(tab, "Drop height, mm", "1,200")
  expect dangers(tab).size == 6
  expect dangers(tab)[0] == "Front would feel 80 G. The object can take only 60 G."
}

test "a figure with a unit is refused, even the field's own" {
  tab = open_at("Object")
  for (step, label, text) in [
    ("Object", "Weight, kg", "30 lb"),
    ("Object", "Weight, kg", "700 g"),
    ("Object", "Weight, kg", "30 kg"),
    ("Object", "Width, mm", "42 cm"),
    ("Object", "Width, mm", "17\""),
    ("Object", "Fragility, G", "50 G"),
    ("Object", "Across", "8 cm"),
    ("Object", "Wide", "8 cm"),
    ("Route", "Trolley height, mm", "15 cm"),
    ("Route", "Height of Store room", "204 cm"),
    ("Route", "Depth of Store room", "240 cm"),
  ] {
    go_to(tab, step)
    before = tab.value(label)
    enter(tab, label, text)
    expect gross_weight(tab)[0] == "46.78 kg" and tab.is_disabled("Undo")
    expect is_named_by_notice(tab, label) and tab.value(label) == before
    tab.click("Dismiss")
  }
}

// Every field on this step that's typed in, and isn't for a name. They're found by the Tab key, so
// one that's added later is among them.
fn number_fields(tab: BrowserTab) -> List<Text> {
  var labels = List<Text>()
  tab.focus(css("[role=tab][aria-selected=true]"))
  tab.press("tab")
  while tab.count(css(".bench :focus")) == 1 {
    if tab.count(css("input:focus:not([type=checkbox])")) == 1 {
      labels.push(tab.name_of(css(":focus")))
    }

    tab.press("tab")
  }

  labels.filter(label => not label.starts_with("Name"))
}

test "no field for a number takes an entry that has anything else in it, typed or pasted" {
  set_time_limit(120s)
  (step, is_pasted) = (each(Step.all), each(false, true))
  tab = open_at(step.label)
  labels = number_fields(tab)
  expect labels.size >= match step {
    :object => 9
    :route => 14
    else => 0
  }

  var rng = random.new(1)
  words = ["mm", "kg", "G", "in", "\"", "'", "\u{2033}", "%", "e", "x", "about", "½", "厘米"]
  for label in labels {
    // Every field would take 150 by itself.
    for shape in ["150 _", "150_", "_ 150", "15_0", "_"] {
      text = shape.replace("_", words[rng.below(words.size)])
      before = tab.value(label)
      tab.type(label, if is_pasted { "" } else { text })
      if is_pasted { tab.paste(label, text) }
      tab.press(["enter", "tab"][rng.below(2)])
      expect tab.is_disabled("Undo") and tab.value(label) == before
      expect is_named_by_notice(tab, label)
      tab.click("Dismiss")
    }
  }
}

test "a plain number is taken, however it's spaced or grouped" {
  (label, text, taken) = each(
    ("Width, mm", "1200", "1200"),
    ("Width, mm", "1,200", "1200"),
    ("Width, mm", "1 200", "1200"),
    ("Width, mm", " 150 ", "150"),
    ("Width, mm", "+150", "150"),
    ("Width, mm", "150.", "150"),
    ("Width, mm", "10", "10"),
    ("Width, mm", "5,000", "5000"),
    ("Weight, kg", ".5", "0.50"),
    ("Weight, kg", "0.01", "0.01"),
    ("Weight, kg", "1,000", "1000.00"),
    ("Weight, kg", "1,000.00", "1000.00"),
    ("Fragility, G", "", ""),
  )
  tab = open_at("Object")
  enter(tab, label, text)
  expect tab.count(role(:alert)) == 0
  tab.reload()
  expect tab.value(label) == taken
}

test "a weight may have decimals" {
  tab = open_at("Object")
  enter(tab, "Weight, kg", "13.6")
  expect gross_weight(tab)[0] == "46.38 kg"
}

test "each field's limits are given when they're passed" {
  (step, label, low, high, under, over) = each(
    ("Object", "Width, mm", "10", "5000", "9", "5001"),
    ("Object", "Depth, mm", "10", "5000", "-10", "5001"),
    ("Object", "Height, mm", "10", "5000", "9", "5001"),
    ("Object", "Weight, kg", "0.01", "1000", "0", "1001"),
    ("Object", "Fragility, G", "10", "200", "9", "201"),
    ("Object", "Wide", "1", "5000", "0", "5001"),
    ("Object", "High", "1", "5000", "0", "99999999999999999999"),
    ("Route", "Width of Lorry", "100", "20000", "99", "20001"),
    ("Route", "Height of Lorry", "100", "20000", "99", "20001"),
    ("Route", "Depth of Lorry", "100", "20000", "99", "20001"),
    ("Route", "Trolley height, mm", "0", "5000", "-1", "5001"),
    ("Route", "Drop height, mm", "100", "1500", "99", "1501"),
  )
  tab = open_at(step)
  enter(tab, label, under)
  expect tab.has_text(role(:alert), "{label}: Value must be greater than or equal to {low}.")
  enter(tab, label, over)
  expect tab.has_text(role(:alert), "{label}: Value must be less than or equal to {high}.")
  expect tab.is_disabled("Undo")
}

test "a refusal says what the limit is" {
  tab = open_tab("/")
  enter(tab, "Weight, kg", "2000")
  tab.click("Top")
  expect tab.has_text(role(:alert), "1000") and tab.value("Weight, kg") == "14.00"
}

test "an entry that can't be leaves the old value, with one notice unless it's a blank" {
  (step, label, before, texts) = each(
    ("Object", "Width, mm", "420", ["0", ""]),
    ("Object", "Depth, mm", "280", ["9999"]),
    ("Object", "Weight, kg", "14.00", ["0", "a lot"]),
    ("Object", "Fragility, G", "60", ["9", "201", "40.5"]),
    ("Route", "Drop height, mm", "750", ["99", "1501", "750.5", ""]),
    ("Route", "Width of Goods lift", "1400", ["99", "20001", "0", "150.5"]),
    ("Route", "Depth of Goods lift", "2400", ["99", "20001", "0", "150.5"]),
  )
  text = each(texts)
  tab = open_step(step)
  enter(tab, label, text)
  tab.focus("Save")
  expect tab.value(label) == before and tab.is_disabled("Undo")
  expect outside_size(tab) == "654 × 514 × 949 mm"
  expect tab.count(role(:alert)) == if text == "" { 0 } else { 1 }
}

test "a place that's below zero or past the largest face can't be typed" {
  (label, was) = each(("Across", "130"), ("Up", "90"))
  tab = open_at("Object")
  enter(tab, label, each("-1", "5001"))
  expect tab.value(label) == was and tab.is_disabled("Undo")
  expect tab.is_visible("{label}: Value must be from 0 to 5000.")
}

test "a blank place or weight is passed over, and a place's notice goes when it's put right" {
  tab = open_at("Object")
  for label in ["Weight, kg", "Across"] { enter(tab, label, "") }
  expect tab.value("Weight, kg") == "14.00" and tab.value("Across") == "130"
  expect tab.count(role(:alert)) == 0 and tab.is_disabled("Undo")

  enter(tab, "Across", "12.5")
  expect notices(tab) == ["Across: Enter a whole number."]
  enter(tab, "Across", "5,000")
  expect tab.value("Across") == "5000" and tab.count(role(:alert)) == 0
  expect findings_shown(tab) == ["Gilt handle runs off the top face. Check its measurements."]
}

test "a place is refused by a toast only if it's a whole number" {
  (text, why) = each(
    ("-1", none),
    ("-1.5", some("Enter a whole number.")),
    ("99999999999999999999", some("Enter just a number, with no unit.")),
  )
  tab = open_at("Object")
  enter(tab, "Up", text)
  expect notices(tab) == if why is some(words) { ["Up: {words}"] } else { [] }
  expect tab.is_visible("Up: Value must be from 0 to 5000.") == (why is none)
}

test "a notice stays while she goes on to other fields and steps, until its own is put right" {
  tab = open_at("Object")
  enter(tab, "Width, mm", "42 cm")
  enter(tab, "Depth, mm", "300")
  enter(tab, "Height, mm", "640.5")
  tab.type("Weight, kg", "13.605")
  go_to(tab, "Foam")
  expect tab.texts(css("[role=alert] span")) == [
    "Width, mm: Enter just a number, with no unit.",
    "Height, mm: Enter a whole number.",
    "Weight, kg: Enter at most 2 decimal places.",
  ]

  go_to(tab, "Object")
  enter(tab, "Width, mm", each("430", "420"))
  expect tab.count(role(:alert)) == 2 and not is_named_by_notice(tab, "Width, mm")
}

test "a phone offers its number keys for every one of them" {
  tab = open_at(each("Object", "Route"))
  for label in number_fields(tab) {
    expect tab.attribute(label, "inputmode")
      == if label == "Weight, kg" { "decimal" } else { "numeric" }
  }
}
