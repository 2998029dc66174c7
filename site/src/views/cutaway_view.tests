import test_tabs { css, open_tab }

with test_tabs

test "the cutaway shows the outside size, and every pad" {
  tab = open_tab("/")
  expect tab.texts(css(".cutaway .dimension")) == ["654", "514", "949"]

  // Six faces have four pads each, and a block shows three facets.
  expect tab.count(css(".cutaway .paint-polyethylene")) == 6 * 4 * 3
}

test "turning the crate shows only the untouchable areas on its near faces" {
  tab = open_tab("/")
  expect tab.count(css(".cutaway .paint-zone")) == 4 and tab.count(css(".cutaway .sketch")) == 1
  tab.type("Turn", "-140")
  expect tab.count(css(".cutaway .paint-zone")) == 1 and tab.count(css(".cutaway .sketch")) == 0
}

test "a closed crate has six whole panels, and an open one a notched lid" {
  tab = open_tab("/")
  expect tab.count(css(".cutaway .paint-plywood")) == 6 * 3 + 2
  tab.type("Cut open", "0")
  expect tab.count(css(".cutaway .paint-plywood")) == 6 * 3
}

test "a drag turns the cutaway until it's let go" {
  tab = open_tab("/")
  picture = css(".cutaway > svg")
  tab.point_at(picture, 400.0, 200.0)
  tab.pointer_down()
  tab.point_at(picture, 300.0, 200.0)
  tab.pointer_up()
  turned = tab.value("Turn")
  tab.point_at(picture, 200.0, 200.0)
  expect (turned.to_float() else 0.0) > 32.0 and tab.value("Turn") == turned
}
