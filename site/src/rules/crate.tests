import ./block { Block }
import ./design { Kilograms, Length, Route, Zone }

fn crate_for(
  size: (Length, Length, Length),
  weight: Kilograms,
  packing: Packing,
  zones: List<Zone> = [],
) -> Crate {
  (width, depth, height) = size
  object = Object { name: "Box", width, depth, height, weight, keeps_upright: true, zones }
  build(Design { object, packing, route: Route { doors: [] } })
}

fn are_apart(a: Block, b: Block) -> Bool {
  [(a.x, b.x), (a.y, b.y), (a.z, b.z)].any(((p, q)) => p.to <= q.from or q.to <= p.from)
}

test "each layer weighs what its volume does" {
  crate = crate_for((400, 300, 600), 10, Packing { foam: :polyethylene })

  // Pads: 24 × 70 × 70 × 50 at 35.
  // Inner box: 520 × 420 × 720 less 500 × 400 × 700, at 100.
  // Insulation: 570 × 470 × 770 less the inner box, at 30.
  // Shell: 594 × 494 × 794 less the insulation, at 600.
  // Battens: 11,800 mm of 70 × 20 at 500.
  // Skids: 2 × 494 × 90 × 95 at 500.
  weights = Layer.all.map(layer => crate.weight_of(layer).text())
  expect weights == ["10.00", "0.21", "1.73", "1.48", "16.03", "8.26", "4.23"]
  expect crate.gross_weight() == 41.94
}

test "an untouchable area affects only its own face" {
  zone = Zone { id: 1, face: each(Face.all), name: "", x: 0, y: 0, width: 900, height: 900 }
  crate = crate_for((400, 300, 600), 10, Packing {}, zones: [zone])
  expect crate.cushions.filter(it => it.is_flagged()).map(it => it.face) == [zone.face]
  expect not crate.parts.any(part => part.layer == :pads and part.face == zone.face)
}

test "the parts never collide, and reach exactly to the outside size" (
  size: (Length, Length, Length),
  weight: Kilograms,
  packing: Packing,
) {
  crate = crate_for(size, weight, packing)
  blocks = crate.parts.map(part => part.block) + [crate.stack.object]
  for at, piece in blocks {
    expect piece.x.length() > 0 and piece.y.length() > 0 and piece.z.length() > 0
    expect blocks[..at].all(earlier => are_apart(earlier, piece))
  }

  outside = crate.stack.outside
  expect reach(blocks.map(it => it.x)) == (outside.x.from, outside.x.to)
  expect reach(blocks.map(it => it.y)) == (outside.y.from, outside.y.to)
  expect reach(blocks.map(it => it.z)) == (outside.z.from, outside.z.to)
}

fn reach(spans: [block.Span]) -> (Int?, Int?) {
  (spans.map(it => it.from).min(), spans.map(it => it.to).max())
}
