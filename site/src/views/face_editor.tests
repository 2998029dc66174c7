import random
import test_tabs { BrowserTab, css }
import ../helpers { go_to, open_example, open_phone }

with test_tabs

const editor = ".face-editor"

// The landscape's front is drawn from 48 to 312 across, and from 20 to 340 down.
const on_paint = (180.0, 180.0)
const on_frame = (58.0, 250.0)

fn open_landscape() -> BrowserTab {
  tab = open_phone()
  open_example(tab, "Landscape in a gilt frame")
  tab
}

// Returns how many pixels the page scrolled down.
fn swipe(tab: BrowserTab, from: (F64, F64), right: F64, down: F64) -> F64 {
  tab.finger_down(css(editor), from.0, from.1)
  before = tab.bounding_box(css(editor)).y
  tab.finger_move(css(editor), from.0 + right, from.1 + down)
  tab.finger_up()
  before - tab.bounding_box(css(editor)).y
}

fn paint_place(tab: BrowserTab) -> List<Text> { ["Across", "Up"].map(it => tab.value(it)) }

test "a swipe on the landscape scrolls the page, and leaves its paint and its pads" {
  set_time_limit(120s)
  tab = open_landscape()
  for (from, right, down) in [
    (on_paint, 0.0, -100.0),
    (on_frame, 30.0, -100.0),
    (on_paint, 100.0, 0.0),
    (on_paint, 0.0, 10.0),
  ] {
    scrolled = swipe(tab, from, right, down)
    expect tab.count(css(".zone")) == 1 and paint_place(tab) == ["125", "120"]
    if down == -100.0 { expect scrolled > 50.0 }
  }

  go_to(tab, "Cutting list")
  pads = tab.texts(css(".pad-plans figure:first-child span"))
  expect pads.size == 4 and pads.all(it => it.starts_with("125 × 150 at"))
}

// One tab takes all the draws, since a tab for each would be too slow.
test "no slide of a finger on a face changes the design, however short, and however it ends" {
  set_time_limit(120s)
  tab = open_phone()
  var rng = random.new(1)
  for _ in 0..30 {
    (x, y) = (20.0 + 320.0 * rng.float(), 20.0 + 320.0 * rng.float())
    reach = [8.0, 16.0, 200.0][rng.below(3)]
    tab.finger_down(css(editor), x, y)
    if rng.below(4) == 0 { test_tabs.wait(1s) }
    tab.finger_move(css(editor), x + reach * (rng.float() - 0.5), y + reach * (rng.float() - 0.5))
    if rng.below(4) == 0 { tab.cancel_touch() } else { tab.finger_up() }
    expect tab.is_disabled("Undo") and tab.count(css("{editor} .paint-zone")) == 2
  }
}
