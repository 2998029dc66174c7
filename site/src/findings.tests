import random
import ./rules/design { Door, Hundredths, Kilograms, Length }
import ./rules/doors { Pose }
import ./rules/fixtures { add_random_zone, plain_object }
import ./rules/foam { Thickness }
import ./rules/rect { Rect }

test "a door's finding tells of each thing that's wrong, and of nothing else" {
  spares = [-7, 0, 1, 49, 50]
  (spare_width, spare_height, pose) = (each(spares), each(spares), each(Pose.all))
  spare_depth = each(spares.map(it => some(it)) + [none])
  door = Door { id: 1, name: "Crypt", width: 900, height: 2100 }
  found = about_door(Passage { door, pose, spare_width, spare_height, spare_depth }, false)
  said = found.map(it => "{it.headline} {it.detail}") else ""

  least = min(min(spare_width, spare_height), spare_depth else Int.max_value())
  expect found is none or said.starts_with("Crypt: ")
  expect said.contains("7 mm too narrow") == (spare_width < 0)
  expect said.contains("7 mm too low") == (spare_height < 0)
  expect said.contains("7 mm too shallow") == (spare_depth == -7)
  expect said.contains("nothing to spare in width") == (spare_width == 0)
  expect said.contains("nothing to spare in height") == (spare_height == 0)
  expect said.contains("nothing to spare in depth") == (spare_depth == 0)
  expect said.contains("no room for hands") == (0 < least < 50)
  expect said.contains("only if tipped") == (least > 0 and pose.up != :height)

  // A figure is no use without the way round that it's for.
  expect said.contains(pose.label) == (pose.up != :height)
}

test "depth comes after width and height, in a tie and in a list of faults" {
  (spare_width, spare_height, spare_depth, expected) = each(
    (5, 5, 5, "5 mm to spare in width"),
    (6, 5, 5, "5 mm to spare in height"),
    (6, 6, 5, "5 mm to spare in depth"),
    (-1, 6, -3, "1 mm too narrow and 3 mm too shallow"),
    (-1, 0, -3, "1 mm too narrow, nothing to spare in height and 3 mm too shallow"),
  )
  door = Door { id: 1, name: "Lift", width: 900, height: 2100, depth: 900 }
  passage = Passage { door, pose: :end_first, spare_width, spare_height, spare_depth }
  expect words.clearance(passage) == expected
}

// An object whose front is up to `sides` of the smallest pads each way, and which weighs up to what
// sixteen of them can carry. Light ones are the likeliest.
fn object_for_few_pads(seed: u32, packing: Packing, sides: Int) -> Object {
  var rng = random.new(seed)
  thickness = packing.thickness_for(:front)
  (side, rating) = (thickness.mm, foam.rating(packing.foam_for(:front), thickness))
  (width, height) = (Length(10 + rng.below(sides * side)), Length(10 + rng.below(sides * side)))
  most_grams = (1 << rng.below(5)) * side * side * rating.high / 9810
  weight = Kilograms(Hundredths.units(1 + rng.below(most_grams / 10)))
  var object = plain_object(width, 100, height, weight)
  for _ in 0..rng.below(3) { add_random_zone(edit object, :front, edit rng) }
  object
}

// Twice what a tight string encloses. It runs from one corner to another wherever all the rest are
// to the left of that stretch, or on it.
fn twice_enclosed(pads: [Rect]) -> Int {
  var corners = List<(Int, Int)>(), total = 0
  for it in pads {
    for corner in [(it.x, it.y), (it.right(), it.y), (it.x, it.top()), (it.right(), it.top())] {
      if not corners.has(corner) { corners.push(corner) }
    }
  }

  for (ax, ay) in corners {
    for (bx, by) in corners {
      is_stretch = corners.all(((x, y)) => {
        left = (bx - ax) * (y - ay) - (by - ay) * (x - ax)
        left > 0 or (left == 0 and (x - ax) * (x - bx) + (y - ay) * (y - by) <= 0)
      })

      if is_stretch { total += ax * by - ay * bx }
    }
  }

  total
}

test "pads that span under a quarter get a warning, and never where four would do" (
  seed: u32,
  packing: Packing,
) {
  front = cushioning.cushion(object_for_few_pads(seed, packing, each(3, 8, 40)), packing, :front)
  if front.is_flagged() { return }
  (need, side) = (front.need, front.need.thickness)
  is_narrow = 2 * twice_enclosed(front.pads()) < need.face.area()
  said = about_pads(front)?.headline
  if front.is_lopsided() {
    expect said == "Front pads are lopsided."
  } else if is_narrow {
    expect said == "Front pads have a narrow stance."
  } else {
    expect said is none
  }

  four_fit = need.zones.is_empty() and need.face.short_side() >= 2 * side
  if four_fit and 4 * side * side * need.rating.low <= need.weight * 9810 { expect said is none }
}

test "thinner pads are advised exactly when taking that advice can lift the flag" (
  seed: u32,
  packing: Packing,
) {
  object = object_for_few_pads(seed, packing, each(2, 4, 8))
  is_flagged = Thickness.all.map(
    thickness => cushioning.cushion(
      object,
      Packing { foam: packing.foam_for(:front), thickness },
      :front,
    ).is_flagged()
  )
  chosen = Int(packing.thickness_for(:front))
  said = about_pads(cushioning.cushion(object, packing, :front))?.detail else ""
  expect said.contains("Thinner pads can be smaller")
    == (is_flagged[chosen] and is_flagged[..chosen].has(false))
}

test "a face that's short of room is told of thinner pads, if they'd find it enough" {
  // Pads of 50 mm fit only down the left, and carry 36.7 kg. Ones of 25 go all round, and carry
  // 42.8.
  var object = plain_object(400, 300, 600, 40)
  object.add_zone(:front, Rect { x: 60, y: 40, width: 300, height: 520 })
  expect about_pads(cushioning.cushion(object, Packing { foam: :polyethylene }, :front))?.detail
    == "Polyethylene 35 needs 392 cm² to carry this weight, and room was found for only 360 cm². Thinner pads can be smaller."
}
