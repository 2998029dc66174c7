import csv
import test_tabs { BrowserTab, css, open_tab }
import ./examples
import ./helpers {
  csv_lines, dangers, download_csv, enter, go_to, is_all_clear, open_example, open_step,
  press_quarter_turn, set_drop, set_fragility, store_design,
}
import ./rules/design { Design, Fragility, Object, Route, Turn }
import ./selection { Step }

const samples = "The foam figures are samples, and the crate's strength isn't checked."

// The rows after the cuts, each as its mark and its words.
fn last_rows(file: Str) -> List<Text> {
  rows = csv.rows(file, ',') catch _ { panic("the file is well formed") }
  first = rows.find_where(row => row[0] is "Warning" | "Note") else rows.size
  rows[first..].map(row => {
    expect row.size == 8 and row[1..7].all(cell => cell.is_empty())
    "{row[0]}: {csv.unescape_formula(row[7])}"
  })
}

fn under_findings(tab: BrowserTab) -> List<Text> { tab.texts(css(".findings + p")) }

test "the clock's papers give the drop that its all-clear or its dangers came from" with test_tabs {
  set_time_limit(120s)
  (drop, danger_count) = each(("300", 0), ("1,200", 6))
  tab = open_tab("/")
  set_fragility(tab, "25")
  set_drop(tab, drop)
  expect dangers(tab).size == danger_count and is_all_clear(tab) == (danger_count == 0)

  line = "Drop height {drop} mm, trolley height 150 mm. {samples}"
  expect under_findings(tab) == [line]
  expect last_rows(download_csv(tab))
    == dangers(tab).map(it => "Warning: {it}")
      + ["Note: Bracket clock, about 1780", "Note: Keep upright", "Note: {line}"]
  tab.set_printing(true)
  expect under_findings(tab) == [line] and tab.is_visible(line)
}

test "the file says that an untitled object is packed upside down" with test_tabs {
  tab = open_tab("/")
  open_example(tab, "Untitled object")
  tab.click("Keep upright")
  for _ in 0..2 { press_quarter_turn(tab) }
  expect last_rows(download_csv(tab)) == [
    "Note: Untitled object",
    "Note: Packed upside down",
    "Note: Drop height 750 mm, trolley height 0 mm. {samples}",
  ]
}

test "the file warns of a blocked door, whose name isn't run as a formula" with test_tabs {
  tab = open_step("Route")
  enter(tab, "Width of Lorry", "500")
  enter(tab, "Name of Lorry", "=A1")
  expect csv_lines(tab).last_where(line => not line.starts_with("Note,"))
    == "Warning,,,,,,,'=A1: 14 mm too narrow. It won't pass upright, and mustn't be tipped."
}

fn basis_of(route: Route) -> Text {
  (drop, trolley) = (route.drop.with_commas(), route.trolley.with_commas())
  "Drop height {drop} mm, trolley height {trolley} mm. {samples}"
}

test "any design's file ends with its findings, its name, how it travels and its route's figures" (
  name: Text,
  fragility: Fragility?,
  keeps_upright: Bool,
  turn: Turn,
  route: Route,
) {
  object = Object { ..examples.clock.object, name, fragility, keeps_upright, turn }
  made = crate.build(Design { ..examples.clock, object, route })
  var expected = findings.about(made).map(it => "Warning: {it.headline} {it.detail}")
  expected.push("Note: {object.title()}")
  if keeps_upright { expected.push("Note: Keep upright") }
  if words.how_packed(turn) is some(how) { expected.push("Note: {how}") }
  expected.push("Note: {basis_of(route)}")
  expect last_rows(cutting_csv(made)) == expected
}

test "every step of every example is printed with its route's figures" with test_tabs {
  set_time_limit(120s)
  example = each(examples.all)
  tab = open_tab("/")
  store_design(tab, example)
  for step in Step.all {
    go_to(tab, step.label)
    for is_printing in [true, false] {
      tab.set_printing(is_printing)
      expect under_findings(tab) == [basis_of(example.route)]
    }
  }
}
