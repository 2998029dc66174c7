// Fits a flat thing that's measured in millimetres, with y going up, to the middle of a picture.
import ../rules/rect { Rect }

// A rectangle in the picture, with y going down.
pub data Placed { x: F64, y: F64, width: F64, height: F64 }

pub fn Placed.middle_x(self) -> F64 { @x + @width / 2.0 }

pub fn Placed.middle_y(self) -> F64 { @y + @height / 2.0 }

// `left` and `bottom` are where the point (0, 0) is drawn.
pub type Frame { scale: F64, left: F64, bottom: F64 }

pub fn Frame.new(subject: Rect, width: F64, height: F64, margin: F64) -> Frame {
  scale =
    min((width - 2.0 * margin) / F64(subject.width), (height - 2.0 * margin) / F64(subject.height))
  left = (width - F64(subject.x + subject.right()) * scale) / 2.0
  bottom = (height + F64(subject.y + subject.top()) * scale) / 2.0
  Frame { scale, left, bottom }
}

pub fn Frame.place(self, shape: Rect) -> Placed {
  Placed {
    x: @left + F64(shape.x) * @scale,
    y: @bottom - F64(shape.top()) * @scale,
    width: F64(shape.width) * @scale,
    height: F64(shape.height) * @scale,
  }
}

// The nearest millimetre to a place in the picture.
pub fn Frame.measure(self, x: F64, y: F64) -> (Int, Int) {
  (nearest((x - @left) / @scale), nearest((@bottom - y) / @scale))
}

fn nearest(mm: F64) -> Int { mm.round().to_int_clamped(-1_000_000, 1_000_000) }
