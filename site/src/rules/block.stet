// Blocks in space, in whole millimetres. Seen from the front, x runs to the right, y runs away and
// z runs up.
import ./rect { Rect }

pub type Axis = width | depth | height

pub table Face | label: Str | axis: Axis {
  front        | "Front"    | :depth
  back         | "Back"     | :depth
  left         | "Left"     | :width
  right        | "Right"    | :width
  top          | "Top"      | :height
  bottom       | "Bottom"   | :height
}

pub data Point { x: Int, y: Int, z: Int }

pub data Span { from: Int, to: Int }

pub fn Span.length(self) -> Int { @to - @from }

fn Span.grown(self, margin: Int) -> Span { Span { from: @from - margin, to: @to + margin } }

fn Span.from_start(self, offset: Int, length: Int) -> Span {
  Span { from: @from + offset, to: @from + offset + length }
}

fn Span.from_end(self, offset: Int, length: Int) -> Span {
  Span { from: @to - offset - length, to: @to - offset }
}

fn Span.just_before(self, length: Int) -> Span { Span { from: @from - length, to: @from } }

fn Span.just_after(self, length: Int) -> Span { Span { from: @to, to: @to + length } }

pub data Block { x: Span, y: Span, z: Span }

pub fn Block.sized(width: Int, depth: Int, height: Int) -> Block {
  Block {
    x: Span { from: 0, to: width },
    y: Span { from: 0, to: depth },
    z: Span { from: 0, to: height },
  }
}

pub fn Block.length(self, axis: Axis) -> Int {
  claim if axis == :width { @x.from + result == @x.to }
  claim if axis == :depth { @y.from + result == @y.to }
  claim if axis == :height { @z.from + result == @z.to }

  match axis {
    :width => @x.length()
    :depth => @y.length()
    :height => @z.length()
  }
}

pub fn Block.volume(self) -> Int { @x.length() * @y.length() * @z.length() }

pub fn Block.grown(self, margin: Int) -> Block {
  claim @x.from - result.x.from == margin and result.x.to - @x.to == margin
  claim @y.from - result.y.from == margin and result.y.to - @y.to == margin
  claim @z.from - result.z.from == margin and result.z.to - @z.to == margin

  Block { x: @x.grown(margin), y: @y.grown(margin), z: @z.grown(margin) }
}

// Whether it fills the cubic millimetre whose lowest corner is at this point.
pub spec fn Block.fills(self, point: Point) -> Bool {
  @x.from <= point.x < @x.to and @y.from <= point.y < @y.to and @z.from <= point.z < @z.to
}

// Whether all of it is outside one block and inside another.
pub spec fn Block.is_between(self, inner: Block, outer: Block) -> Bool {
  every point: Point {
    not @fills(point) or (outer.fills(point) and not inner.fills(point))
  }
}

// The whole of one face.
pub fn Block.outline(self, face: Face) -> Rect {
  claim result.x == 0 and result.y == 0
  claim (result.width, result.height) == match face {
    :front | :back => (@length(:width), @length(:height))
    :left | :right => (@length(:depth), @length(:height))
    :top | :bottom => (@length(:width), @length(:depth))
  }

  width = if face.axis == :width { @y.length() } else { @x.length() }
  height = if face.axis == :height { @y.length() } else { @z.length() }
  Rect { x: 0, y: 0, width, height }
}

// How far a cubic millimetre is across a face, up it and out from it. One that lies against the
// face is 0 out.
pub spec data Place { across: Int, up: Int, out: Int }

// Each face is measured as it's seen from outside, and the top and the bottom as if the block had
// been tilted to show them to someone at its front.
pub spec fn Block.place_of(self, point: Point, face: Face) -> Place {
  (from_left, from_right) = (point.x - @x.from, @x.to - 1 - point.x)
  (from_front, from_back) = (point.y - @y.from, @y.to - 1 - point.y)
  (from_bottom, from_top) = (point.z - @z.from, @z.to - 1 - point.z)
  match face {
    :front => Place { across: from_left, up: from_bottom, out: -1 - from_front }
    :back => Place { across: from_right, up: from_bottom, out: -1 - from_back }
    :left => Place { across: from_back, up: from_bottom, out: -1 - from_left }
    :right => Place { across: from_front, up: from_bottom, out: -1 - from_right }
    :top => Place { across: from_left, up: from_front, out: -1 - from_top }
    :bottom => Place { across: from_left, up: from_back, out: -1 - from_bottom }
  }
}

// Whether this block covers just that rectangle of another's face, to that thickness.
pub spec fn Block.lies_on(self, other: Block, face: Face, rect: Rect, thickness: Int) -> Bool {
  every point: Point {
    place = other.place_of(point, face)
    @fills(point) == (rect.covers(place.across, place.up) and 0 <= place.out < thickness)
  }
}

// A slab that lies against a face.
pub fn Block.slab(self, face: Face, rect: Rect, thickness: Int) -> Block {
  claim result.lies_on(self, face, rect, thickness)

  across = @x.from_start(rect.x, rect.width)
  up = @z.from_start(rect.y, rect.height)
  match face {
    :front => Block { x: across, y: @y.just_before(thickness), z: up }
    :back => Block { x: @x.from_end(rect.x, rect.width), y: @y.just_after(thickness), z: up }
    :left => Block { x: @x.just_before(thickness), y: @y.from_end(rect.x, rect.width), z: up }
    :right => Block { x: @x.just_after(thickness), y: @y.from_start(rect.x, rect.width), z: up }
    :top => Block { x: across, y: @y.from_start(rect.y, rect.height), z: @z.just_after(thickness) }
    :bottom => Block {
      x: across,
      y: @y.from_end(rect.y, rect.height),
      z: @z.just_before(thickness),
    }
  }
}

// The outline of one wall of a box round this block. The ends fit between the front and the back,
// and the top and the bottom cover the edges of all four.
pub fn Block.wall_outline(self, face: Face, thickness: Int) -> Rect {
  inside = @outline(face)
  lap_x = if face.axis == :width { 0 } else { thickness }
  lap_y = if face.axis == :height { thickness } else { 0 }
  Rect { x: -lap_x, y: -lap_y, width: inside.width + 2 * lap_x, height: inside.height + 2 * lap_y }
}

fn Block.wall(self, face: Face, thickness: Int) -> (Face, Block) {
  (face, @slab(face, @wall_outline(face, thickness), thickness))
}

// The six walls of a closed box round this block.
pub fn Block.walls(self, thickness: Int) -> List<(Face, Block)> {
  require thickness >= 0 and @x.length() > 0 and @y.length() > 0 and @z.length() > 0

  // They leave no gap, take none of the room inside, don't stick out, and never run into each
  // other.
  claim every point: Point {
    is_in_shell = @grown(thickness).fills(point) and not @fills(point)
    result.count(wall => wall.1.fills(point)) == if is_in_shell { 1 } else { 0 }
  }

  [
    @wall(:front, thickness), @wall(:back, thickness), @wall(:left, thickness),
    @wall(:right, thickness), @wall(:top, thickness), @wall(:bottom, thickness),
  ]
}
