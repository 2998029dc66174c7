// The page as a whole, on every step.
import test_tabs { css, open_tab }
import ./helpers { enter, go_to, outside_size }

with test_tabs

test "the smallest and the largest objects both get a crate" {
  (length, weight, outside) =
    each(("10", "0.01", "244 × 244 × 319 mm"), ("5000", "1000", "5,234 × 5,234 × 5,309 mm"))
  tab = open_tab("/")
  for label in ["Width, mm", "Depth, mm", "Height, mm"] { enter(tab, label, length) }
  enter(tab, "Weight, kg", weight)
  for step in Step.all { go_to(tab, step.label) }
  expect outside_size(tab) == outside

  // The smallest can't be padded on any face, and the largest passes none of the four doors.
  expect tab.count(css(".findings .is-danger")) == if length == "10" { 6 } else { 4 }
}

test "every step fits a phone" {
  tab = open_tab("/")
  tab.resize(360, 800)
  for step in Step.all {
    go_to(tab, step.label)
    expect not tab.overflows_horizontally(css("html"))
  }
}

test "nothing that's done at random breaks the page" {
  set_time_limit(120s)
  tab = open_tab("/")
  go_to(tab, each(Step.all).label)
  tab.run_random_steps(20)
}
