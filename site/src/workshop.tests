// Undoing, keeping and saving a design, and opening those that earlier versions saved.
import test_tabs { BrowserTab, css, open_tab }
import ./helpers {
  enter, go_to, last_download, open_step, open_text, outside_size, pad_column, pad_plans,
  press_quarter_turn, save_for_colleague, stored_design, under_name,
}

with test_tabs

test "a change can be undone and redone, and outlasts a reload" {
  tab = open_tab("/")
  enter(tab, "Width, mm", "500")
  tab.click("Undo")
  expect tab.value("Width, mm") == "420" and tab.is_disabled("Undo")
  tab.press("ctrl+shift+z")
  tab.reload()
  expect outside_size(tab) == "734 × 514 × 949 mm"
}

test "two tabs share the design, and neither can undo the other's work" {
  (first, second) = (open_tab("/"), open_tab("/"))
  enter(first, "Width, mm", "500")
  first.type("Height, mm", "700")
  enter(second, "Depth, mm", "300")
  expect first.is_disabled("Undo")
  first.press("enter")
  expect outside_size(first) == "734 × 534 × 1,009 mm"
    and outside_size(second) == outside_size(first)
}

test "the page still works when the browser won't save" {
  tab = open_tab("/")
  tab.set_storage_full(true)
  enter(tab, "Width, mm", "500")
  enter(tab, "Depth, mm", "300")
  expect outside_size(tab) == "734 × 534 × 949 mm"
}

test "a damaged save is reported" {
  tab = open_tab("/")
  tab.store(:local, "design", "[1, 2")
  expect tab.is_visible("The saved design couldn't be read, so this is an example.")
}

test "a saved file opens as it was" {
  tab = open_tab("/")
  enter(tab, "Width, mm", "500")
  other = save_for_colleague(tab)
  expect outside_size(other) == "734 × 514 × 949 mm"
  expect stored_design(other) == stored_design(tab)
}

test "a damaged file changes nothing" {
  (good, bad) = each((`"width":420`, `"width":0`), (`"id":2`, `"id":1`), (`"object"`, `"thing"`))
  tab = open_tab("/")
  tab.click("Save")
  open_text(tab, last_download(tab).replace(good, bad))
  expect tab.is_visible("That file isn't a crate design.") and tab.is_disabled("Undo")
}

type Source = storage | file

fn open_old_save(tab: BrowserTab, saved: Str, source: Source) {
  match source {
    :storage => tab.store(:local, "design", saved)
    :file => open_text(tab, saved)
  }
}

test "a clock that was saved before shock was checked opens as it was" {
  saved = `{"object":{"name":"Bracket clock, about 1780","width":420,"depth":280,"height":640,`
    + `"weight":14.00,"keeps_upright":true,"sketch":"clock","zones":[`
    + `{"id":1,"face":"front","name":"Dial glass","x":80,"y":260,"width":260,"height":260},`
    + `{"id":2,"face":"front","name":"Pendulum","x":145,"y":110,"width":130,"height":115},`
    + `{"id":3,"face":"top","name":"Gilt handle","x":130,"y":90,"width":160,"height":100},`
    + `{"id":4,"face":"right","name":"Loose veneer","x":0,"y":470,"width":150,"height":170}]},`
    + `"packing":{"foam":"polyethylene","face_foams":[],"thickness":"mm50",`
    + `"inner_box":"foam_board","insulation":"mm25","plywood":"mm12","skids":"forklift"},`
    + `"route":{"doors":[{"id":1,"name":"Store room","width":820,"height":2040}],"trolley":150}}`
  tab = open_tab("/")
  before = pad_plans(tab)
  open_old_save(tab, saved, each(Source.all))
  expect pad_plans(tab) == before and outside_size(tab) == "654 × 514 × 949 mm"
  expect before[0] == "Foam pads | Polyethylene 35 | all faces | 24 | 85 | 80 | 50"

  go_to(tab, "Object")
  expect tab.value("Fragility, G") == ""
  go_to(tab, "Route")
  expect tab.value("Drop height, mm") == "750"
  go_to(tab, "Foam")
  expect pad_column(tab, "Thick").all(it => it == "50 mm")
}

test "a design that was saved before doors had depths opens with none" {
  saved = `{"object":{"name":"Clock","width":420,"depth":280,"height":640,"weight":14.00,`
    + `"keeps_upright":true,"zones":[]},"packing":{"foam":"polyethylene"},"route":{"doors":[`
    + `{"id":2,"name":"Goods lift","width":1400,"height":2400},`
    + `{"id":3,"name":"Lorry","width":2300,"height":2450}],"trolley":150}}`
  tab = open_step("Route")
  open_old_save(tab, saved, each(Source.all))
  expect tab.texts(css(".doorways :is(b, span)")) == ["Goods lift", "Lorry"]
  expect tab.value("Depth of Goods lift") == "" and tab.value("Depth of Lorry") == ""
}

test "a design that was saved before there were turns opens unturned" {
  saved = `{"object":{"name":"Slab","width":800,"depth":160,"height":1400,"weight":120.00,`
    + `"keeps_upright":false,"sketch":"plain","zones":[]},`
    + `"packing":{"foam":"dense_polyethylene"},"route":{"doors":[],"trolley":100,"drop":750}}`
  tab = open_tab("/")
  tab.click("Keep upright")
  press_quarter_turn(tab)
  open_old_save(tab, saved, each(Source.all))
  expect outside_size(tab) == "1,034 × 394 × 1,709 mm" and under_name(tab).is_empty()
}
