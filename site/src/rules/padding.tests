import random
import ./fixtures { square }
import ./foam { Foam, Thickness }

type Tens = Int where 0 <= it <= 60

fn need(weight: Grams, zones: List<Rect> = []) -> Need {
  face = Rect { x: 0, y: 0, width: 400, height: 600 }
  Need { face, zones, weight, rating: foam.rating(:polyethylene, :mm50), thickness: 50 }
}

test "a clear face gets a pad at each corner" {
  // 10 kg at 5 kPa takes 19,620 square millimetres, which is four squares of 70.
  corners = [square(15, 515, 70), square(315, 515, 70), square(15, 15, 70), square(315, 15, 70)]
  expect need(10_000).plan() == :padded(corners)
}

test "a pad moves aside for an untouchable corner" {
  :padded(pads) = need(10_000, zones: [square(0, 0, 100)]).plan() else panic("it was flagged")
  expect pads.size == 4 and pads.has(square(15, 115, 70))
}

test "a light object gets fewer pads, and then is flagged" {
  expect need(2000).plan() == :padded([square(175, 535, 50), square(175, 15, 50)])

  // One pad of 50 mm reaches 2.5 kPa at 637.1 g.
  expect need(638).plan() == :padded([square(175, 275, 50)])
  expect need(637).plan() == :flagged(:too_light)
  expect need(638).gets_pads() and not need(637).gets_pads()
}

test "the foam's best load is given up only to avoid a narrow stance" {
  // 2.6 kg does best on two pads. They span 130 × 50 of the first face, and 140 × 50 of the second.
  expect Need { ..need(2600), face: square(0, 0, 160) }.plan()
    == :padded([square(15, 55, 50), square(95, 55, 50)])
  expect Need { ..need(2600), face: square(0, 0, 170) }.plan()
    == :padded([square(15, 105, 50), square(105, 105, 50), square(15, 15, 50), square(105, 15, 50)])
}

test "a heavy object is padded until the whole face isn't enough" {
  // 240,000 square millimetres reach 10 kPa at 244,648.3 g.
  expect need(244_648).plan() == :padded([need(244_648).face])
  expect need(244_649).plan() == :flagged(:too_heavy(240_000))
  expect need(244_648).gets_pads() and not need(244_649).gets_pads()
}

test "a narrow edge gets one pad at each end, and not two side by side" {
  edge = Need { ..need(10_000), face: Rect { x: 0, y: 0, width: 100, height: 600 } }
  expect edge.plan() == :padded([square(0, 485, 100), square(0, 15, 100)])
}

test "a face that's a millimetre short of two pads' width gets them down its middle" {
  edge = Need { ..need(10_000), face: Rect { x: 0, y: 0, width: 99, height: 600 } }
  :padded(pads) = edge.plan() else panic("it was flagged")
  expect pads.map(pad => (pad.x, pad.right())) == [(0, 99), (0, 99)]
}

test "a border that's narrower than the foam is thick takes no pad" {
  middle = Rect { x: 49, y: 49, width: 302, height: 502 }
  expect need(10_000, zones: [middle]).plan() == :flagged(:no_patch)
}

test "a face is flagged only for a reason that's true" (
  size: (Tens, Tens),
  marks: List<(Tens, Tens, Tens, Tens)>,
  heft: Tens,
  kind: Foam,
  thickness: Thickness,
) {
  face = Rect { x: 0, y: 0, width: 31 + size.0 * 11, height: 31 + size.1 * 11 }
  zones =
    marks.map(((x, y, w, h)) => Rect { x: x * 10, y: y * 10, width: w * 4 + 1, height: h * 4 + 1 })
  weight = Grams(10 + heft.pow(3))
  rating = foam.rating(kind, thickness)
  drawn = Need { face, zones, weight, rating, thickness: thickness.mm }
  expect drawn.gets_pads() == (drawn.plan() is :padded(_))
  match drawn.plan() {
    :padded(pads) => {
      expect pads.all(pad => zones.all(zone => pad.overlap(zone) is none))

      // The last resort would hide a search that had stopped finding layouts.
      expect layouts.propose(face, zones, thickness.mm, rating.best_area(weight)).has(pads)
    }
    :flagged(:no_patch) => expect room.largest_patch(face, zones, thickness.mm) is none
    :flagged(:too_light) => expect foam.load(weight, thickness.mm.pow(2)) < F64(rating.low)
    :flagged(:too_heavy(area)) => {
      expect foam.load(weight, area) > F64(rating.high)
      if zones.is_empty() { expect area == face.area() }
    }
  }
}

test "if every proposal failed, a face with room would still be padded" {
  // 10 kg needs 9,810 square millimetres.
  expect need(10_000).last_resort() == :padded([Rect { x: 0, y: 0, width: 197, height: 50 }])

  // 30 kg needs 29,430, and the strip below the band has 24,000.
  band = Rect { x: 0, y: 60, width: 400, height: 490 }
  expect need(30_000, zones: [band]).last_resort() == :padded([
    Rect { x: 0, y: 0, width: 400, height: 60 },
    Rect { x: 0, y: 550, width: 109, height: 50 },
  ])
}

test "a face isn't flagged because its largest patch leaves a sliver" {
  // 230 kg needs 225,630 square millimetres. The largest patch has 222,000, and leaves a strip
  // that's 30 mm wide.
  crowded = need(230_000, zones: [Rect { x: 0, y: 0, width: 30, height: 400 }])
  expect crowded.plan() == :padded([
    Rect { x: 0, y: 400, width: 400, height: 200 },
    Rect { x: 30, y: 0, width: 370, height: 400 },
  ])
}

// The pads are drawn first, and then a face and areas that only just leave room for them.
test "a face isn't flagged if pads in rows or in columns would do" (
  seed: u32,
  kind: Foam,
  thickness: Thickness,
  in_columns: Bool,
) {
  var rng = random.new(seed), pads = List<Rect>(), zones = List<Rect>(), y = 0
  side = thickness.mm
  width = side + rng.below(4 * side)
  for _ in 0..=rng.below(4) {
    height = side + rng.below(2) * rng.below(side)
    var x = 0
    while x < width {
      piece = Rect { x, y, width: min(1 + rng.below(3 * side), width - x), height }
      if piece.width >= side {
        pads.push(piece)
      } else {
        lift = rng.below(height)
        zones.push(Rect { ..piece, y: y + lift, height: 1 + rng.below(height - lift) })
      }

      x = piece.right()
    }

    y += height
  }

  if pads.is_empty() { return }
  var face = Rect { x: 0, y: 0, width, height: y }
  if in_columns {
    (face, zones, pads) = (on_its_side(face), zones.map(on_its_side), pads.map(on_its_side))
  }

  rating = foam.rating(kind, thickness)
  weight = Grams(min(total_area(pads) * rating.high / 9810, 1_000_000))
  crowded = Need { face, zones, weight, rating, thickness: side }
  expect crowded.accepts(pads)
  expect crowded.plan() is :padded(_) and crowded.gets_pads()
}

fn on_its_side(it: Rect) -> Rect {
  Rect { x: it.y, y: it.x, width: it.height, height: it.width }
}

// This is the one kind of needless flag that's left.
test "a face can be flagged though pads that interlock would just do" {
  // 243 kg needs 238,383 square millimetres. Rows or columns waste 40 × 10 beside the area.
  crowded = need(243_000, zones: [square(180, 280, 40)])
  expect crowded.plan() == :flagged(:too_heavy(238_000)) and not crowded.gets_pads()
  expect crowded.accepts([
    Rect { x: 0, y: 0, width: 220, height: 280 },
    Rect { x: 220, y: 0, width: 180, height: 320 },
    Rect { x: 180, y: 320, width: 220, height: 280 },
    Rect { x: 0, y: 280, width: 180, height: 320 },
  ])
}
