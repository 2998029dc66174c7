import test_tabs { css, open_tab }
import ../helpers { csv_lines, enter, enter_worked_example, go_to, rows }

with test_tabs

test "the cutting list has every piece, on the page and in its file" {
  tab = open_tab("/")
  enter_worked_example(tab)
  go_to(tab, "Cutting list")
  expected: List<Text> = [
    "Foam pads | Polyethylene 35 | all faces | 23 | 70 | 70 | 50",
    // One pad is in the strip beside the dial, which is 60 mm wide.
    "Foam pads | Polyethylene 35 | front | 1 | 80 | 60 | 50",
    "Inner box | Foam board | front, back | 2 | 700 | 520 | 10",
    "Inner box | Foam board | left, right | 2 | 700 | 400 | 10",
    "Inner box | Foam board | top, bottom | 2 | 520 | 420 | 10",
    "Insulation | Polystyrene | front, back | 2 | 720 | 570 | 25",
    "Insulation | Polystyrene | left, right | 2 | 720 | 420 | 25",
    "Insulation | Polystyrene | top, bottom | 2 | 570 | 470 | 25",
    "Plywood shell | Plywood | front, back | 2 | 770 | 594 | 12",
    "Plywood shell | Plywood | left, right | 2 | 770 | 470 | 12",
    "Plywood shell | Plywood | top, bottom | 2 | 594 | 494 | 12",
    "Battens | Pine | front, back, top | 6 | 634 | 70 | 20",
    "Battens | Pine | all four sides | 8 | 654 | 70 | 20",
    "Battens | Pine | left, right | 4 | 494 | 70 | 20",
    "Battens | Pine | top | 2 | 394 | 70 | 20",
    "Skids | Pine | bottom | 2 | 494 | 90 | 95",
  ]
  expect rows(tab, ".cutting-table") == expected and tab.is_visible("64 pieces to cut")
  expect csv_lines(tab)[1..17] == expected.map(line => line.replace(" | ", ",") + ",")
}

test "each pad's place is given" {
  tab = open_tab("/")
  enter_worked_example(tab)
  go_to(tab, "Cutting list")
  expect tab.texts(css(".pad-plans figure:nth-child(4) span")) == [
    "70 × 70 at 215 across, 515 up", "70 × 70 at 15 across, 385 up",
    "70 × 70 at 15 across, 15 up", "70 × 70 at 215 across, 15 up",
  ]
}

test "a list with a flagged face says so, and so does its file" {
  tab = open_tab("/")
  enter(tab, "Weight, kg", "110")
  go_to(tab, "Cutting list")
  expect tab.is_visible("This list is incomplete. Flagged faces have no pads in it: top.")
  expect csv_lines(tab).any(line => line.contains("Top can't be padded."))
}

test "a panel that's longer than a sheet is pointed out" {
  tab = open_tab("/")

  // The shell's sides are then 2,441 mm high, and the insulation's 2,391.
  enter(tab, "Height, mm", "2271")
  go_to(tab, "Cutting list")
  joined = rows(tab, ".cutting-table").filter(line => line.contains("needs a join"))
  expect joined.size == 2 and joined.all(line => line.starts_with("Plywood shell"))
  expect csv_lines(tab).filter(line => line.ends_with("Needs a join")) == [
    "Plywood shell,Plywood,front, back,2,2441,614,12,Needs a join",
    "Plywood shell,Plywood,left, right,2,2441,450,12,Needs a join",
  ]
}
