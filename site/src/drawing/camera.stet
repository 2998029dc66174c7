// Looks down on a crate from one side, without perspective.
import ../rules/block { Block, Face, Span }

pub const picture_width = 640.0
pub const picture_height = 540.0

// Room round the crate for its dimension lines.
const margin = 62.0

const pitch = radians(24.0)

fn radians(degrees: F64) -> F64 { degrees * 3.141592653589793 / 180.0 }

// A place in the picture.
pub data Spot { x: F64, y: F64 }

// Which two sides of the crate are toward the camera.
pub data Facing { sees_right: Bool, sees_front: Bool }

// At a bearing of 0 degrees the camera is at the front, and at 90 it's at the right.
pub fn Facing.at(bearing: F64) -> Facing {
  Facing { sees_right: radians(bearing).sin() >= 0.0, sees_front: radians(bearing).cos() >= 0.0 }
}

pub fn Facing.shows(self, face: Face) -> Bool {
  match face {
    :front => @sees_front
    :back => not @sees_front
    :right => @sees_right
    :left => not @sees_right
    :top => true
    :bottom => false
  }
}

// Mirrors a block so that x and y both grow toward the camera, as z does. One way of cutting and
// ordering blocks then serves for every side.
pub fn Facing.mirror(self, piece: Block) -> Block {
  x = if @sees_right { piece.x } else { flipped(piece.x) }
  y = if @sees_front { flipped(piece.y) } else { piece.y }
  Block { x, y, z: piece.z }
}

fn flipped(span: Span) -> Span { Span { from: -span.to, to: -span.from } }

pub type Camera { pub readonly facing: Facing, pub readonly scale: F64, bounds: Block, angle: F64 }

// The scale fits the crate at any bearing, so that it doesn't swell and shrink as it's turned.
pub fn Camera.new(outside: Block, bearing: F64) -> Camera {
  diagonal = F64(outside.x.length()).hypot(F64(outside.y.length()))
  height = F64(outside.z.length()) * pitch.cos() + diagonal * pitch.sin()
  scale = min((picture_width - 2.0 * margin) / diagonal, (picture_height - margin) / height)
  facing = Facing.at(bearing)
  Camera { facing, scale, bounds: facing.mirror(outside), angle: radians(bearing) }
}

// Where a point of a mirrored block is in the picture.
pub fn Camera.spot(self, x: Int, y: Int, z: Int) -> Spot {
  right = from_middle(x, @bounds.x) * if @facing.sees_right { 1.0 } else { -1.0 }
  away = from_middle(y, @bounds.y) * if @facing.sees_front { -1.0 } else { 1.0 }
  across = right * @angle.cos() + away * @angle.sin()
  toward = right * @angle.sin() - away * @angle.cos()
  down = toward * pitch.sin() - from_middle(z, @bounds.z) * pitch.cos()
  Spot { x: picture_width / 2.0 + across * @scale, y: picture_height / 2.0 + down * @scale }
}

fn from_middle(at: Int, span: Span) -> F64 { F64(2 * at - span.from - span.to) / 2.0 }
