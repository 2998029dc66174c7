import ./block { Block }
import ./design { Kilograms, Length, Route, Zone }
import ./fixtures { plain_object }
import ./foam { Foam }
import ./materials { InnerBox }

fn crate_for(
  size: (Length, Length, Length),
  weight: Kilograms,
  packing: Packing,
  zones: List<Zone> = [],
) -> Crate {
  (width, depth, height) = size
  object = Object { ..plain_object(width, depth, height, weight), zones }
  build(Design { object, packing, route: Route { doors: [] } })
}

fn are_apart(a: Block, b: Block) -> Bool {
  [(a.x, b.x), (a.y, b.y), (a.z, b.z)].any(((p, q)) => p.to <= q.from or q.to <= p.from)
}

test "each layer weighs what its volume does" {
  crate = crate_for((400, 300, 600), 10, Packing { foam: :polyethylene })

  // Pads: 24 × 70 × 70 × 50 at 35.
  // Inner box: 520 × 420 × 720 less 500 × 400 × 700, at 100.
  // Insulation: 570 × 470 × 770 less the inner box, at 30.
  // Shell: 594 × 494 × 794 less the insulation, at 600.
  // Battens: 11,800 mm of 70 × 20 at 500.
  // Skids: 2 × 494 × 90 × 95 at 500.
  weights = Layer.all.map(layer => crate.weight_of(layer).text())
  expect weights == ["10.00", "0.21", "1.73", "1.48", "16.03", "8.26", "4.23"]
  expect crate.gross_weight() == 41.94
}

test "an untouchable area affects only its own face" {
  zone = Zone { id: 1, face: each(Face.all), name: "", x: 0, y: 0, width: 900, height: 900 }
  crate = crate_for((400, 300, 600), 10, Packing {}, zones: [zone])
  expect crate.cushions.filter(it => it.is_flagged()).map(it => it.face) == [zone.face]
  expect not crate.parts.any(part => part.layer == :pads and part.face == zone.face)
}

test "a face's own foam is what's cut for it" {
  crate = crate_for((400, 300, 600), 10, Packing {
    face_foams: Map.of([Face.top], it => (it, Foam.polyethylene)),
  })

  firm = crate.parts.filter(part => part.stock == :soft(:polyethylene))
  expect firm.map(part => part.face) == [:top, :top, :top, :top]
}

test "the inner box is made of what was chosen" {
  (inner_box, expected) = each(
    (InnerBox.corrugated, "Corrugated board"),
    (InnerBox.foam_board, "Foam board"),
    (InnerBox.plywood, "Plywood"),
  )
  walls =
    crate_for((400, 300, 600), 10, Packing { inner_box }).parts.filter(it => it.layer == :inner_box)
  expect walls.size == 6 and walls.all(it => it.stock.label() == expected)
}

test "a wide crate gets more skids and uprights, evenly spaced" {
  // The shell is 2,694 mm wide, and starts 97 to the left of the object.
  crate = crate_for((2500, 300, 600), 10, Packing {})
  expect crate.parts.filter(it => it.layer == :skids).map(it => it.block.x.from)
    == [-97, 771, 1639, 2507]

  // The front's frame is 2,734 mm, or three whole spacings. So it has two rails and five uprights.
  frame = crate.parts.filter(it => it.layer == :battens and it.face == :front)
  expect frame.map(it => it.block.x.from) == [-117, -117, -117, 549, 1215, 1881, 2547]
}

test "the parts never collide, and reach exactly to the outside size" (
  size: (Length, Length, Length),
  weight: Kilograms,
  packing: Packing,
) {
  crate = crate_for(size, weight, packing)
  blocks = crate.parts.map(part => part.block) + [crate.stack.object]
  for at, piece in blocks {
    expect piece.x.length() > 0 and piece.y.length() > 0 and piece.z.length() > 0
    expect blocks[..at].all(earlier => are_apart(earlier, piece))
  }

  outside = crate.stack.outside
  expect reach(blocks.map(it => it.x)) == (outside.x.from, outside.x.to)
  expect reach(blocks.map(it => it.y)) == (outside.y.from, outside.y.to)
  expect reach(blocks.map(it => it.z)) == (outside.z.from, outside.z.to)
}

test "each pad reaches from the object to the wall of the cavity" (packing: Packing) {
  crate = crate_for((400, 300, 600), 10, packing)
  (object, cavity) = (crate.stack.object, crate.stack.pads)
  for pad in crate.parts.filter(it => it.layer == :pads) {
    (taken, from, to) = match pad.face {
      :left => (pad.block.x, cavity.x.from, object.x.from)
      :right => (pad.block.x, object.x.to, cavity.x.to)
      :front => (pad.block.y, cavity.y.from, object.y.from)
      :back => (pad.block.y, object.y.to, cavity.y.to)
      :bottom => (pad.block.z, cavity.z.from, object.z.from)
      :top => (pad.block.z, object.z.to, cavity.z.to)
    }

    expect (taken.from, taken.to) == (from, to)
  }
}

fn reach(spans: [block.Span]) -> (Int?, Int?) {
  (spans.map(it => it.from).min(), spans.map(it => it.to).max())
}
