import test_tabs { css, open_tab }
import ../helpers {
  choose, enter_worked_example, go_to, gross_weight, open_step, outside_size, rows,
}

with test_tabs

test "the layers add up to the outside size and the gross weight" {
  tab = open_tab("/")
  enter_worked_example(tab)
  go_to(tab, "Crate")
  expect rows(tab, ".layer-table") == [
    "Object | 400 mm | 300 mm | 600 mm | 10.00 kg",
    "Foam pads | 100 mm | 100 mm | 100 mm | 0.21 kg",
    "Inner box | 20 mm | 20 mm | 20 mm | 1.73 kg",
    "Insulation | 50 mm | 50 mm | 50 mm | 1.48 kg",
    "Plywood shell | 24 mm | 24 mm | 24 mm | 16.03 kg",
    "Battens | 40 mm | 40 mm | 20 mm | 8.26 kg",
    "Skids | 0 mm | 0 mm | 95 mm | 4.23 kg",
    "Outside | 634 mm | 534 mm | 909 mm | 41.94 kg",
  ]
}

test "a layer that's left out goes from the figures and the cutaway" {
  tab = open_tab("/")
  enter_worked_example(tab)
  go_to(tab, "Crate")
  linings = css(".cutaway :is(.paint-foam_board, .paint-polystyrene)")
  expect tab.count(linings) > 0
  for card in ["No box", "No insulation", "Touring", "No skids"] { choose(tab, card) }
  expect tab.count(linings) == 0
  expect outside_size(tab) == "576 × 476 × 756 mm"

  // The pads are 0.21 kg, the shell is 19.21, and 10,640 mm of battens are 7.45.
  expect gross_weight(tab) == ["36.87 kg", "26.87 kg empty"]
}

test "each layer can be chosen, and the keyboard undoes the last choice" {
  tab = open_step("Crate")
  for card in ["Plywood", "Heavy", "One way", "Hand lift"] { choose(tab, card) }
  expect outside_size(tab) == "696 × 556 × 941 mm" and gross_weight(tab)[0] == "52.77 kg"
  tab.press("ctrl+z")
  expect outside_size(tab) == "696 × 556 × 991 mm"
}
