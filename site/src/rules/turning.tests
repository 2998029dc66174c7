import json
import random
import ../examples
import ./block { Block }
import ./crate
import ./design { Hundredths, Kilograms, Length }
import ./rect { Rect }

fn free_clock() -> Design {
  var plan = examples.clock
  plan.object.keeps_upright = false
  plan
}

fn after_presses(take plan: Design, presses: Int) -> Design {
  for _ in 0..presses { plan = quarter_turn(plan) }
  plan
}

fn places(plan: Design) -> List<Text> {
  plan.object.zones.map(it => "{it.face.name} {it.x}, {it.y}, {it.width} × {it.height}")
}

// Some of its areas run off their faces, and some lie wholly beside them.
fn drawn_design(seed: u32, packing: Packing) -> Design {
  var rng = random.new(seed)
  var plan = Design { ..free_clock(), packing }
  plan.object.width = Length(100 + rng.below(900))
  plan.object.depth = Length(100 + rng.below(900))
  plan.object.height = Length(100 + rng.below(900))
  plan.object.weight = Kilograms(Hundredths.units(100 + rng.below(3000)))
  plan.object.zones.clear()
  for _ in 0..rng.below(10) {
    face = Face.all[rng.below(6)]
    whole = plan.object.block().outline(face)
    plan.object.add_zone(face, Rect {
      x: rng.below(whole.width + 100) - 50,
      y: rng.below(whole.height + 100) - 50,
      width: 1 + rng.below(whole.width / 2),
      height: 1 + rng.below(whole.height / 2),
    })
  }

  plan
}

// A plain model, which turns a block in space and knows nothing of how faces are measured.
fn rolled(piece: Block, object_width: Int) -> Block {
  Block {
    x: piece.z,
    y: piece.y,
    z: block.Span { from: object_width - piece.x.to, to: object_width - piece.x.from },
  }
}

fn films(object: Object) -> List<Block> {
  object.zones.map(zone => object.block().slab(zone.face, zone.rect(), 1))
}

test "the clock's areas go with it" {
  // It's 420 × 280 × 640. The veneer was at the front of the right side, by the top.
  expect places(quarter_turn(free_clock())) == [
    "front 260, 80, 260 × 260",
    "front 110, 145, 115 × 130",
    "right 90, 130, 100 × 160",
    "bottom 470, 130, 170 × 150",
  ]
}

test "each area stays on the same spot of the object" (seed: u32) {
  plan = drawn_design(seed, Packing {})
  expect films(quarter_turn(plan).object)
    == films(plan.object).map(film => rolled(film, plan.object.width))
}

test "the cavity turns with the object, and each side keeps its foam" (
  seed: u32,
  packing: Packing,
) {
  plan = drawn_design(seed, packing)
  (before, after) = (crate.build(plan), crate.build(quarter_turn(plan)))
  expect after.stack.pads == rolled(before.stack.pads, plan.object.width)
  expect [Face.front, :back, :top, :bottom, :right, :left].map(it => after.cushion_on(it).foam)
    == before.cushions.map(it => it.foam)
}

test "four presses bring back the same file" (seed: u32, packing: Packing) {
  plan = after_presses(drawn_design(seed, packing), each(0..4))
  expect json.encode(after_presses(plan, 4)) == json.encode(plan)
}

test "the largest area at the furthest place comes round whole" {
  var plan = free_clock()
  (plan.object.width, plan.object.depth, plan.object.height) = (10, 10, 10)
  plan.object.zones.clear()
  plan.object.add_zone(:front, Rect { x: 5000, y: 5000, width: 5000, height: 5000 })
  expect places(after_presses(plan, 2)) == ["front -9990, -9990, 5000 × 5000"]
  expect after_presses(plan, 4) == plan
}

test "an area that resizing carries to the end of its range stays off its face, and comes round" {
  var plan = free_clock()
  plan.object.zones.clear()
  plan.object.add_zone(:front, Rect { x: 5000, y: 0, width: 20, height: 20 })
  for (width, across) in [(10, -5010), (5000, 9990), (10, -10_000), (5000, -10_000)] {
    plan.object.width = width
    expect after_presses(plan, 4) == plan
    plan = after_presses(plan, 2)
    expect plan.object.zones[0].x == across
  }
}

expect quarter_turn(examples.clock) == examples.clock
