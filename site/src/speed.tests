// The slowest designs are still worked out promptly. A test counts the time in steps, so these
// don't depend on the machine.
import random
import tasks
import ./drawing/camera { Camera }
import ./drawing/cutaway
import ./examples
import ./exports
import ./rules/block { Face }
import ./rules/choosing
import ./rules/crate
import ./rules/design { Design, Kilograms, Length, Object, Packing, Route, max_zones }
import ./rules/fixtures { plain_object, square }
import ./rules/foam { Foam, Grams }
import ./rules/padding { Need, Padding }
import ./rules/rect { Rect }

// What's worked out afresh after each change.
fn redraw(entered: Design) -> (List<cutaway.Shape>, Text) {
  made = crate.build(entered)
  eye = Camera(made.stack.outside, 32.0)
  (cutaway.shapes(made, cutaway.far_to_near(made, eye.facing), eye, 88), exports.cutting_csv(made))
}

test "a change is worked out promptly, however the areas cut up a face" (
  seed: u32,
  face: Face,
  weight: Kilograms,
  packing: Packing,
) {
  var rng = random.new(seed)
  side = Length(2000 + rng.below(3001))
  var object = Object {
    ..examples.clock.object,
    width: side,
    depth: side,
    height: side,
    weight,
    zones: [],
  }

  // Strips that cross leave the most patches, and short ones the most ragged.
  length = [side, side / 2, 20][rng.below(3)]
  for at in 0..max_zones {
    (along, across) = (rng.below(side - length + 1), at * side / max_zones)
    level = Rect { x: along, y: across, width: length, height: 6 }
    upright = Rect { x: across, y: along, width: 6, height: length }
    object.add_zone(face, if at % 2 == 0 { level } else { upright })
  }

  entered = Design { ..examples.clock, object, packing }
  expect tasks.isolated(limits: tasks.Limits { cpu: :total(1s) }, () => redraw(entered)) succeeds
}

// A face of 2 m each way, with evenly spaced leads that mustn't be touched.
fn leaded_window(uprights: Int, rails: Int, weight: Grams) -> Need {
  face = square(0, 0, 2000)
  zones = List.filled_by(uprights, at => Rect {
    ..face,
    x: (at + 1) * 2000 / (uprights + 1),
    width: 6,
  }) + List.filled_by(rails, at => Rect { ..face, y: (at + 1) * 2000 / (rails + 1), height: 6 })

  Need { face, zones, weight, rating: foam.rating(:polyester, :mm25), thickness: 25 }
}

// The page plans the pads again at each change, and at each move of a drag.
fn plan_promptly(of: Need) -> Padding {
  tasks.isolated(limits: tasks.Limits { cpu: :total(1s) }, () => of.plan())
}

test "a window with as many leads as are allowed is padded promptly" {
  :padded(pads) = plan_promptly(leaded_window(30, 30, 300_000)) else panic("it was flagged")
  expect pads.size == 31 * 31
}

test "a choice is made for a face with as many crossing strips as are allowed" {
  set_time_limit(120s)
  var object = Object { ..plain_object(3500, 3500, 3500, 1000), fragility: 25 }
  for at in 0..max_zones {
    level = Rect { x: 0, y: (at + 1) * 56, width: 3500, height: 6 }
    upright = Rect { x: (at + 1) * 56, y: 0, width: 6, height: 3500 }
    object.add_zone(:front, if at % 2 == 0 { level } else { upright })
  }

  plan = Design { object, packing: Packing {}, route: Route { doors: [] } }
  chosen = tasks.isolated(limits: tasks.Limits { cpu: :total(10s) }, () => choosing.choose(plan))

  // Between the strips, 100 mm of Polyester 33 would pass on 26 G, and Polyether 22 just 25.
  face_foams = Map.of([Face.front], it => (it, Foam.polyether))
  expect chosen == Packing { foam: :polyester, face_foams, thickness: :mm100 }
}
