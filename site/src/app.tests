import test_tabs { css, open_tab }

with test_tabs

test "the cutaway shows the outside size, and every pad" {
  tab = open_tab("/")
  expect tab.texts(css(".cutaway .dimension")) == ["654", "514", "949"]

  // Six faces have four pads each, and a block shows three facets.
  expect tab.count(css(".cutaway .paint-polyethylene")) == 6 * 4 * 3
}

test "turning the crate shows only the untouchable areas on its near faces" {
  tab = open_tab("/")
  expect tab.count(css(".cutaway .paint-zone")) == 4 and tab.count(css(".cutaway .sketch")) == 1
  tab.type("Turn", "-140")
  expect tab.count(css(".cutaway .paint-zone")) == 1 and tab.count(css(".cutaway .sketch")) == 0
}

test "a closed crate has six whole panels, and an open one a notched lid" {
  tab = open_tab("/")
  expect tab.count(css(".cutaway .paint-plywood")) == 6 * 3 + 2
  tab.type("Cut open", "0")
  expect tab.count(css(".cutaway .paint-plywood")) == 6 * 3
}
