import random
import ./design { Hundredths, Kilograms, Length }
import ./fixtures { add_random_zone, plain_object }

// How far toward `way` the foam can put its push, from the face's middle, with none of it loaded
// past its range. Each pad is cut into cells, which are loaded from the furthest, at their tips.
fn furthest_push(of: Cushion, way: (Int, Int)) -> Int {
  var cells = List<(Int, Int)>()
  for pad in of.pads() {
    for at in 0..100 {
      xs = [at % 10, at % 10 + 1].map(line => pad.x + pad.width * line / 10)
      ys = [at / 10, at / 10 + 1].map(line => pad.y + pad.height * line / 10)
      (x, y) = (xs[if way.0 > 0 { 1 } else { 0 }], ys[if way.1 > 0 { 1 } else { 0 }])
      tip = way.0 * (2 * x - of.need.face.width) + way.1 * (2 * y - of.need.face.height)
      cells.push((tip, (xs[1] - xs[0]) * (ys[1] - ys[0])))
    }
  }

  weight = of.need.weight * 9810
  var left = weight, moment = 0
  for (tip, area) in cells.sorted().reversed() {
    push = min(left, area * of.need.rating.high)
    (left, moment) = (left - push, moment + push * tip)
  }

  moment.floor_div(2 * weight)
}

test "pads that get no warning can hold the object level, and a bare face's never get one" (
  seed: u32,
  packing: Packing,
) {
  var rng = random.new(seed)
  (width, height) = (Length(50 + rng.below(900)), Length(50 + rng.below(900)))
  rating = foam.rating(packing.foam_for(:front), packing.thickness_for(:front))
  most_grams = width * height * rating.high / 9810
  weight = Kilograms(Hundredths.units(1 + rng.below(min(most_grams / 10, 100_000))))
  var object = plain_object(width, 100, height, weight)
  for _ in 0..rng.below(4) { add_random_zone(edit object, :front, edit rng) }

  front = cushion(object, packing, :front)
  if object.zones.is_empty() { expect not front.is_lopsided() }
  if front.is_flagged() or front.is_lopsided() { return }
  for way in [(1, 0), (1, 1), (0, 1), (-1, 1), (-1, 0), (-1, -1), (0, -1), (1, -1)] {
    expect furthest_push(front, way) >= 0
  }
}
