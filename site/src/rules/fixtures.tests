// The objects and shapes that the rules' tests share.
import random
import ./block { Face }
import ./design { Kilograms, Length, Object }
import ./rect { Rect }

// It's kept upright, and has no name, fragility or untouchable areas.
pub fn plain_object(width: Length, depth: Length, height: Length, weight: Kilograms) -> Object {
  Object { name: "", width, depth, height, weight, keeps_upright: true, zones: [] }
}

// The area lies wholly on its face.
pub fn add_random_zone(edit object: Object, face: Face, edit rng: random.Rng) {
  Rect { width, height, .. } = object.block().outline(face)
  (x, y) = (rng.below(width), rng.below(height))
  area = Rect { x, y, width: 1 + rng.below(width - x), height: 1 + rng.below(height - y) }
  object.add_zone(face, area)
}

pub fn square(x: Int, y: Int, side: Int) -> Rect { Rect { x, y, width: side, height: side } }
