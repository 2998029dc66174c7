import random
import tasks
import ./drawing/camera { Camera }
import ./drawing/cutaway
import ./exports
import ./rules/block { Face }
import ./rules/design { Kilograms, Length, Object, Packing, max_zones }
import ./rules/rect { Rect }

// What's worked out afresh after each change.
fn redraw(entered: Design) -> (List<cutaway.Shape>, Text) {
  made = crate.build(entered)
  eye = Camera(made.stack.outside, 32.0)
  (cutaway.shapes(made, cutaway.far_to_near(made, eye.facing), eye, 88), exports.cutting_csv(made))
}

// A test counts the time in steps, so this doesn't depend on the machine.
test "a change is worked out promptly, however the areas cut up a face" (
  seed: u32,
  face: Face,
  weight: Kilograms,
  packing: Packing,
) {
  var rng = random.new(seed)
  side = Length(2000 + rng.below(3001))
  var object = Object {
    ..examples.clock.object,
    width: side,
    depth: side,
    height: side,
    weight,
    zones: [],
  }

  // Strips that cross leave the most patches, and short ones the most ragged.
  length = [side, side / 2, 20][rng.below(3)]
  for at in 0..max_zones {
    (along, across) = (rng.below(side - length + 1), at * side / max_zones)
    level = Rect { x: along, y: across, width: length, height: 6 }
    upright = Rect { x: across, y: along, width: 6, height: length }
    object.add_zone(face, if at % 2 == 0 { level } else { upright })
  }

  entered = Design { ..examples.clock, object, packing }
  expect tasks.isolated(limits: tasks.Limits { cpu: :total(1s) }, () => redraw(entered)) succeeds
}
