// Builds outward from the object, one layer at a time.
import ./block { Axis, Block, Face, Span }
import ./design { Object, Packing }
import ./materials { batten_thickness }

pub table Layer | label: Str {
  object        | "Object"
  pads          | "Foam pads"
  inner_box     | "Inner box"
  insulation    | "Insulation"
  shell         | "Plywood shell"
  battens       | "Battens"
  skids         | "Skids"
}

// The space that's taken up once each layer is on.
pub data Stack {
  object: Block,
  pads: Block,
  inner_box: Block,
  insulation: Block,
  shell: Block,
  outside: Block,
}

spec fn wraps(outer: Span, inner: Span, before: Int, after: Int) -> Bool {
  inner.from < inner.to and outer.from == inner.from - before and outer.to == inner.to + after
}

spec fn surrounds(outer: Block, inner: Block, thickness: Int) -> Bool {
  wraps(outer.x, inner.x, thickness, thickness)
    and wraps(outer.y, inner.y, thickness, thickness)
    and wraps(outer.z, inner.z, thickness, thickness)
}

// Each layer starts where the last one ends, and is as thick as was chosen on each side.
pub spec fn Stack.is_nested(self, packing: Packing) -> Bool {
  wraps(@pads.x, @object.x, packing.thickness_for(:left).mm, packing.thickness_for(:right).mm)
    and wraps(@pads.y, @object.y, packing.thickness_for(:front).mm, packing.thickness_for(:back).mm)
    and wraps(@pads.z, @object.z, packing.thickness_for(:bottom).mm, packing.thickness_for(:top).mm)
    and surrounds(@inner_box, @pads, packing.inner_box.mm)
    and surrounds(@insulation, @inner_box, packing.insulation.mm)
    and surrounds(@shell, @insulation, packing.plywood.mm)
    and wraps(@outside.x, @shell.x, batten_thickness, batten_thickness)
    and wraps(@outside.y, @shell.y, batten_thickness, batten_thickness)
    and wraps(@outside.z, @shell.z, packing.skids.mm, batten_thickness)
}

// What one layer adds to one dimension, counting both sides. The page lists these.
pub fn added(object: Object, packing: Packing, layer: Layer, axis: Axis) -> Int {
  match layer {
    :object => object.block().length(axis)
    :pads => Face.all.filter(face => face.axis == axis).sum(face => packing.thickness_for(face).mm)
    :inner_box => 2 * packing.inner_box.mm
    :insulation => 2 * packing.insulation.mm
    :shell => 2 * packing.plywood.mm
    :battens => if axis == :height { batten_thickness } else { 2 * batten_thickness }
    :skids => if axis == :height { packing.skids.mm } else { 0 }
  }
}

pub fn stack(object: Object, packing: Packing) -> Stack {
  // The layers that are listed add up to the outside size exactly.
  claim every axis: Axis {
    result.outside.length(axis) == Layer.all.sum(layer => added(object, packing, layer, axis))
  }

  // The object and its pads fill the cavity, so that it's neither squeezed nor loose.
  spec cavity_width =
    packing.thickness_for(:left).mm + object.width + packing.thickness_for(:right).mm
  spec cavity_depth =
    packing.thickness_for(:front).mm + object.depth + packing.thickness_for(:back).mm
  spec cavity_height =
    packing.thickness_for(:bottom).mm + object.height + packing.thickness_for(:top).mm
  claim result.pads.x.length() == cavity_width
  claim result.pads.y.length() == cavity_depth
  claim result.pads.z.length() == cavity_height

  // The outside is the cavity, three layers on each side of it, and then the battens or the skids.
  spec side = packing.inner_box.mm + packing.insulation.mm + packing.plywood.mm
  claim result.outside.length(:width) == cavity_width + 2 * (side + batten_thickness)
  claim result.outside.length(:depth) == cavity_depth + 2 * (side + batten_thickness)
  claim result.outside.length(:height)
    == packing.skids.mm + side + cavity_height + side + batten_thickness

  claim result.object == object.block() and result.is_nested(packing)

  pads = cavity(object, packing)
  inner_box = pads.grown(packing.inner_box.mm)
  insulation = inner_box.grown(packing.insulation.mm)
  shell = insulation.grown(packing.plywood.mm)

  // The base has skids in place of battens.
  z = Span { from: shell.z.from - packing.skids.mm, to: shell.z.to + batten_thickness }
  outside = Block { ..shell.grown(batten_thickness), z }
  Stack { object: object.block(), pads, inner_box, insulation, shell, outside }
}

// The object, and each face's thickness beside it, whether or not that face gets any pads.
fn cavity(object: Object, packing: Packing) -> Block {
  Block {
    x: padded(object.width, packing, :left, :right),
    y: padded(object.depth, packing, :front, :back),
    z: padded(object.height, packing, :bottom, :top),
  }
}

fn padded(length: Int, packing: Packing, before: Face, after: Face) -> Span {
  Span { from: -packing.thickness_for(before).mm, to: length + packing.thickness_for(after).mm }
}
