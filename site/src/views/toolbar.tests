import json
import test_tabs { open_tab, role }
import ../helpers { enter, headlines, open_example, open_text, outside_size, stored_design }
import ../words

with test_tabs

test "each example shows a different problem, and Undo brings back the work before it" {
  (name, expected) = each(
    ("Landscape in a gilt frame", "Store room: 119 mm too low."),
    ("Limestone relief", "Aircraft hold: passes only if tipped."),
    ("Beetle in a glazed case", "Front can't be padded."),
    ("Untitled object", ""),
  )
  tab = open_tab("/")
  enter(tab, "Width, mm", "500")
  open_example(tab, name)
  expect headlines(tab).join(" ") == expected
  tab.click("Undo")
  expect outside_size(tab) == "734 × 514 × 949 mm"
}

test "a design isn't lost by looking at an example and then reloading" {
  tab = open_tab("/")
  enter(tab, "Name", "Vase")
  enter(tab, "Width, mm", "500")
  open_example(tab, "Limestone relief")
  tab.reload()
  open_example(tab, "Back to Vase, 500 × 280 × 640 mm")
  expect outside_size(tab) == "734 × 514 × 949 mm"
}

type Move = rename | example | file | reload | other_tab
type Moves = List<Move> where it.size <= 8

test "whatever replaces a design, it can be had back as it was left" (moves: Moves) {
  set_time_limit(120s)
  var tab = open_tab("/"), other = open_tab("/")
  enter(tab, "Name", "First")
  var is_own_work = true, replaced = List<Text?>()
  for at, move in moves {
    if is_own_work and move is :example | :file { replaced.push(stored_design(tab)) }
    match move {
      :rename => {
        enter(tab, "Name", "Loan {at}")
        is_own_work = true
      }
      :example => {
        open_example(tab, "Limestone relief")
        is_own_work = false
      }
      :file => {
        open_text(tab, json.encode(examples.clock).replace("1780", "179{at}"))
        is_own_work = true
      }
      :reload => tab.reload()
      :other_tab => (tab, other) = (other, tab)
    }
  }

  tab.reload()
  for saved in replaced {
    object = json.decode<Design>(saved else panic("it wasn't saved")).object
    open_example(tab, "Back to {object.name}, {words.size(object.block())} mm")
    expect stored_design(tab) == saved
  }
}

test "the ten latest designs are kept, and an untouched example takes no place" {
  set_time_limit(120s)
  tab = open_tab("/")
  for number in 1..=11 {
    enter(tab, "Name", "Loan {number}")
    open_example(tab, "Limestone relief")
    open_example(tab, "Untitled object")
  }

  tab.click("Start from")
  expect tab.texts(role(:menuitem))[examples.all.size..]
    == List.filled_by(10, at => "Back to Loan {11 - at}, 400 × 400 × 400 mm")
}
