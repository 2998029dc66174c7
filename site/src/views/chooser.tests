import test_tabs { BrowserTab, css, open_tab }
import ../helpers {
  add_area, chosen_for_all, dangers, enter_object, face_labels, go_to, headlines, is_all_clear,
  outside_size, pad_column, set_drop, set_fragility, start_blank, start_glass, stored_design,
  worst_shock,
}

with test_tabs

// Presses the button, and gives what it says.
fn choose_for_me(tab: BrowserTab) -> Text {
  tab.click("Choose for me")
  said(tab)
}

fn said(tab: BrowserTab) -> Text { tab.texts(css(".chooser [role=status]"))[0] }

// Each face's thickness, foam and shock, from the front to the bottom.
fn pads(tab: BrowserTab) -> List<Text> {
  (thick, foams, shocks) =
    (pad_column(tab, "Thick"), pad_column(tab, "Foam"), pad_column(tab, "Shock"))
  List.filled_by(6, at => "{thick[at]} of {foams[at]}, {shocks[at]}")
}

fn on(count: Int, pad: Text) -> List<Text> { List.filled(count, pad) }

test "it needs a fragility, and then pads the glass in one step that can be undone" {
  tab = open_tab("/")
  start_glass(tab)
  before = stored_design(tab)
  expect choose_for_me(tab).contains("needs a fragility") and stored_design(tab) == before

  set_fragility(tab, "40")
  expect pads(tab) == on(6, "25 mm of Polyethylene 65, 95 G")
  expect choose_for_me(tab) == "Every face is now within 40 G."
  expect pads(tab) == on(6, "75 mm of Polyester 33, 29 G")
  expect chosen_for_all(tab) == ["Polyester 33", "75 mm"]
  expect outside_size(tab) == "584 × 584 × 759 mm" and is_all_clear(tab)

  // A second press has nothing to change, so it isn't a step.
  tab.click("Choose for me")
  tab.click("Undo")
  expect pads(tab) == on(6, "25 mm of Polyethylene 65, 95 G") and dangers(tab).size == 6
  expect chosen_for_all(tab) == ["Polyethylene 65", "25 mm"]
  expect said(tab) == "Finds each face a foam and a thickness that keep it within 40 G."
}

test "a narrow frame doesn't force thin pads on the edges, and they stay until it's pressed again" {
  tab = open_tab("/")
  start_blank(tab)
  enter_object(tab, 900, 60, 700, "9")
  for face in ["Front", "Back"] { add_area(tab, face, 40, 40, 820, 620) }
  set_fragility(tab, "60")
  expect choose_for_me(tab) == "Couldn't bring these faces within 60 G: front, back."
  expect pads(tab)
    == on(2, "25 mm of Polyester 33, 81 G")
      + on(2, "50 mm of Polyester 33, 44 G")
      + on(2, "50 mm of Polyester 33, 42 G")
  expect headlines(tab) == ["Front would feel 81 G.", "Back would feel 81 G."]
  expect outside_size(tab) == "1,134 × 244 × 1,009 mm" and chosen_for_all(tab)[0] == "Polyester 33"

  areas = pad_column(tab, "Area")
  set_drop(tab, "500")
  expect is_all_clear(tab) and pad_column(tab, "Area") == areas
  expect outside_size(tab) == "1,134 × 244 × 1,009 mm"

  expect choose_for_me(tab) == "Every face is now within 60 G."
  expect pads(tab)[2..4] == on(2, "25 mm of Polyethylene 35, 60 G")
  expect pads(tab).count(it => it.starts_with("25 mm of Polyester 33")) == 4
  expect outside_size(tab) == "1,084 × 244 × 959 mm" and is_all_clear(tab)
  expect chosen_for_all(tab)[1] == "25 mm"
}

test "it avoids a warning, but not at the cost of too much shock" {
  tab = open_tab("/")
  start_blank(tab)
  enter_object(tab, 600, 400, 500, "1.5")
  set_fragility(tab, "40")
  tab.click("Choose for me")
  expect pads(tab) == on(6, "75 mm of Polyether 22, 33 G") and is_all_clear(tab)

  narrow = face_labels.map(face => "{face} pads have a narrow stance.")
  set_fragility(tab, "30")
  expect choose_for_me(tab) == "Every face is now within 30 G."
  expect pads(tab) == on(6, "100 mm of Polyester 33, 25 G") and headlines(tab) == narrow

  set_fragility(tab, "20")
  expect choose_for_me(tab)
    == "Couldn't bring these faces within 20 G: front, back, left, right, top, bottom."
  expect pads(tab) == on(6, "100 mm of Polyester 33, 25 G")
  expect headlines(tab) == face_labels.map(face => "{face} would feel 25 G.") + narrow
  expect tab.texts(css(".verdict strong")) == ["Front would feel 25 G.", narrow[0]]
}

test "a face that's always flagged keeps what it had, and is named" {
  tab = open_tab("/")
  start_blank(tab, foam: "Polyester 33")
  enter_object(tab, 220, 220, 380, "2.4")
  add_area(tab, "Top", 0, 0, 220, 220)
  set_fragility(tab, "40")
  expect choose_for_me(tab) == "Couldn't bring these faces within 40 G: top."
  padded = "75 mm of Polyester 33, 29 G"
  expect pads(tab) == on(4, padded) + on(1, "50 mm of Polyester 33, –") + on(1, padded)
  expect headlines(tab) == ["Top can't be padded."] and worst_shock(tab)[0] == "Not known"
  expect outside_size(tab) == "504 × 504 × 714 mm"
}

test "what it says, and all that it leads to, fit a phone" {
  tab = open_tab("/")
  tab.resize(360, 800)
  set_fragility(tab, "10")
  expect choose_for_me(tab).starts_with("Couldn't")
  for step in ["Foam", "Object", "Route", "Cutting list"] {
    go_to(tab, step)
    expect not tab.overflows_horizontally(css("html"))
  }
}
