// Turns a crate into flat shapes, in the order to paint them, with its nearest corner cut away.
import ../rules/block { Axis, Block, Span }
import ../rules/crate { Crate }
import ../rules/design { Object, Turn }
import ../rules/layers { Layer, Stack }
import ../rules/parts { Part, Stock }
import ./camera { Camera, Facing, Spot }

pub type Paint = object | zone | stock(Stock)

// A facet is square to `axis`, which decides its shade. The object's sketch is fitted to its front
// by three of its own corners.
pub type Shape =
  | facet(paint: Paint, axis: Axis, corners: List<Spot>)
  | sketch(top_left: Spot, top_right: Spot, bottom_left: Spot)

// A mirrored block. It's the object if it has no part.
pub data Solid { block: Block, part: Part? }

fn can_hide(near: Block, far: Block) -> Bool {
  near.x.to > far.x.from and near.y.to > far.y.from and near.z.to > far.z.from
}

// The object and the parts, with each one after all those that it can hide.
pub fn far_to_near(of: Crate, facing: Facing) -> List<Solid> {
  var solids = of.parts.map(part => Solid { block: facing.mirror(part.block), part })
  solids.push(Solid { block: facing.mirror(of.stack.object), part: none })

  var seen = Set<Int>(), ordered = List<Solid>()
  for at in 0..solids.size { add_in_order(solids, at, edit seen, edit ordered) }
  ordered
}

fn add_in_order(solids: [Solid], at: Int, edit seen: Set<Int>, edit ordered: List<Solid>) {
  if seen.has(at) { return }
  seen.add(at)
  for other, solid in solids {
    if can_hide(solids[at].block, solid.block) {
      add_in_order(solids, other, edit seen, edit ordered)
    }
  }

  ordered.push(solids[at])
}

// `opening` is how far the crate is cut open, from 0 to 100.
pub fn shapes(of: Crate, solids: [Solid], eye: Camera, opening: Int) -> List<Shape> {
  solids.flat_map(solid => {
    part = solid.part else return object_shapes(of.object, eye)
    is_whole = part.layer == :pads or part.face == :bottom
    cut = cut_corner(of.stack, eye.facing, part.layer, if is_whole { 0 } else { opening })
    notched(solid.block, cut, :stock(part.stock), eye)
  })
}

// Each inner layer is cut back a little less than the last, in percent, so that they show as steps.
table lag(layer: Layer) -> Int {
  :inner_box  => 18
  :insulation => 9
  else        => 0
}

// Whatever is nearer than both this x and this y is cut away.
fn cut_corner(stack: Stack, facing: Facing, layer: Layer, opening: Int) -> (Int, Int) {
  percent = (opening * (100 + lag(:inner_box)) / 100 - lag(layer)).clamp(0, 100)
  (outside, cavity) = (facing.mirror(stack.outside), facing.mirror(stack.pads))
  x = outside.x.to - (outside.x.to - cavity.x.from) * percent / 100
  y = outside.y.to - (outside.y.to - cavity.y.from) * percent / 100
  (x, y)
}

fn notched(piece: Block, cut: (Int, Int), paint: Paint, eye: Camera) -> List<Shape> {
  Block { x, y, z } = piece
  (cut_x, cut_y) = cut
  if cut_x >= x.to or cut_y >= y.to { return whole(piece, paint, eye) }
  if cut_x <= x.from and cut_y <= y.from { return [] }
  if cut_x <= x.from {
    return whole(Block { x, y: Span { ..y, to: cut_y }, z }, paint, eye)
  }

  if cut_y <= y.from {
    return whole(Block { x: Span { ..x, to: cut_x }, y, z }, paint, eye)
  }

  prism(piece, [(x.to, cut_y), cut, (cut_x, y.to)], paint, eye)
}

fn whole(piece: Block, paint: Paint, eye: Camera) -> List<Shape> {
  prism(piece, [(piece.x.to, piece.y.to)], paint, eye)
}

// The near sides and the top of a block, whose plan has these points at its nearest corner.
fn prism(piece: Block, near: [(Int, Int)], paint: Paint, eye: Camera) -> List<Shape> {
  Block { x, y, z } = piece
  path = [(x.to, y.from)] + near + [(x.from, y.to)]
  lower = path.map(at => eye.spot(at.0, at.1, z.from))
  upper = path.map(at => eye.spot(at.0, at.1, z.to))

  var facets = List<Shape>()
  for at in 1..path.size {
    // The path turns a right angle at each point.
    axis = if at % 2 == 1 { Axis.width } else { Axis.depth }
    facets.push(:facet(paint, axis, [lower[at - 1], lower[at], upper[at], upper[at - 1]]))
  }

  facets.push(:facet(paint, :height, upper + [eye.spot(x.from, y.from, z.to)]))
  facets
}

fn object_shapes(object: Object, eye: Camera) -> List<Shape> {
  body = eye.facing.mirror(object.block())
  var drawn = whole(body, :object, eye)
  if eye.facing.sees_front { drawn.push(sketch(body, object.turn, eye)) }

  for zone in object.zones.filter(it => eye.facing.shows(it.face)) {
    marked = zone.rect().overlap(object.block().outline(zone.face)) else continue
    film = eye.facing.mirror(object.block().slab(zone.face, marked, 0))
    drawn += whole(film, :zone, eye)
      .filter(it => it is :facet(_, axis, _) and axis == zone.face.axis)
  }

  drawn
}

fn sketch(body: Block, turn: Turn, eye: Camera) -> Shape {
  Block { x, y, z } = body
  (left, right) = if eye.facing.sees_right { (x.from, x.to) } else { (x.to, x.from) }
  (top_left, top_right) = (eye.spot(left, y.to, z.to), eye.spot(right, y.to, z.to))
  (bottom_left, bottom_right) = (eye.spot(left, y.to, z.from), eye.spot(right, y.to, z.from))
  match turn {
    :unturned => :sketch(top_left, top_right, bottom_left)
    :top_right => :sketch(top_right, bottom_right, top_left)
    :upside_down => :sketch(bottom_right, bottom_left, top_right)
    :top_left => :sketch(bottom_left, top_left, bottom_right)
  }
}

pub data Dimension { key axis: Axis, mm: Int, from: Spot, to: Spot }

// Lines along the two nearest edges of the base, and up one side.
pub fn dimensions(outside: Block, eye: Camera) -> List<Dimension> {
  Block { x, y, z } = eye.facing.mirror(outside)
  gap = (26.0 / eye.scale).to_int_clamped(1, 10_000)
  (near_x, near_y, far_y) = (x.to + gap, y.to + gap, y.from - gap / 2)
  Axis.all.map(axis => {
    (from, to) = match axis {
      :width => (eye.spot(x.from, near_y, z.from), eye.spot(x.to, near_y, z.from))
      :depth => (eye.spot(near_x, y.from, z.from), eye.spot(near_x, y.to, z.from))
      :height => (eye.spot(near_x, far_y, z.from), eye.spot(near_x, far_y, z.to))
    }

    Dimension { axis, mm: outside.length(axis), from, to }
  })
}
