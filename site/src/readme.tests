// The worked example in README.md, step by step. If a figure changes here, change it there too.
import test_tabs { open_tab }
import ./helpers {
  area_measurements, choose, chosen_for_all, dangers, enter, enter_object, face_labels, go_to,
  gross_weight, is_all_clear, open_example, outside_size, rows, tightest_door, worst_shock,
}

test "the vase goes from the blank design to its cutting list" with test_tabs {
  tab = open_tab("/")
  open_example(tab, "Untitled object")
  enter(tab, "Name", "Glazed vase")
  enter_object(tab, 300, 300, 500, "8")
  expect outside_size(tab) == "534 × 534 × 809 mm"

  tab.click("Top")
  tab.click("Add an area")
  expect area_measurements(tab) == ["100", "100", "100", "100"]

  enter(tab, "Fragility, G", "40")
  expect dangers(tab)
    == face_labels.map(face => "{face} would feel 42 G. The object can take only 40 G.")

  go_to(tab, "Foam")
  tab.click("Choose for me")
  expect chosen_for_all(tab) == ["Polyester 33", "75 mm"] and worst_shock(tab)[0] == "29 G"

  // The width is 300 + 2 × (75 + 10 + 25 + 12 + 20), and the height 500 + 2 × 122 + 20 + 45.
  go_to(tab, "Crate")
  choose(tab, "Hand lift")
  expect outside_size(tab) == "584 × 584 × 809 mm" and gross_weight(tab)[0] == "37.11 kg"

  go_to(tab, "Route")
  enter(tab, "Trolley height, mm", "150")
  tab.click("Add a door")
  expect tightest_door(tab) == ["Door 1", "316 mm to spare in width"] and is_all_clear(tab)

  go_to(tab, "Cutting list")
  expect tab.is_visible("64 pieces to cut")
    and rows(tab, ".cutting-table") == [
      "Foam pads | Polyester 33 | all faces | 24 | 100 | 95 | 75",
      "Inner box | Foam board | front, back | 2 | 650 | 470 | 10",
      "Inner box | Foam board | left, right | 2 | 650 | 450 | 10",
      "Inner box | Foam board | top, bottom | 2 | 470 | 470 | 10",
      "Insulation | Polystyrene | front, back | 2 | 670 | 520 | 25",
      "Insulation | Polystyrene | left, right | 2 | 670 | 470 | 25",
      "Insulation | Polystyrene | top, bottom | 2 | 520 | 520 | 25",
      "Plywood shell | Plywood | front, back | 2 | 720 | 544 | 12",
      "Plywood shell | Plywood | left, right | 2 | 720 | 520 | 12",
      "Plywood shell | Plywood | top, bottom | 2 | 544 | 544 | 12",
      "Battens | Pine | front, back, top | 6 | 584 | 70 | 20",
      "Battens | Pine | all four sides | 8 | 604 | 70 | 20",
      "Battens | Pine | left, right | 4 | 544 | 70 | 20",
      "Battens | Pine | top | 2 | 444 | 70 | 20",
      "Skids | Pine | bottom | 2 | 544 | 90 | 45",
    ]
}
