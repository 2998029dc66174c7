// How a face's pads share the weight, which bears on the middle of the face.
import ./rect { Rect }

// - `even`: all of the foam bears, and none of it is loaded past its range.
// - `uneven`: the object would lean, and overload the foam on one side or lift off the other.
// - `one_sided`: the middle isn't among the pads, so the object would rock off them.
pub type Balance = even | uneven | one_sided

// `headroom` is how many times the pads' average load the foam can take.
pub fn of(face: Rect, pads: [Rect], headroom: F64) -> Balance {
  if not is_steady(face, pads) { return :one_sided }
  if corner_loads(face, pads).all(load => 0.0 <= load <= headroom) { :even } else { :uneven }
}

// The pads' corners, in half millimetres from the middle of the face.
fn corners(face: Rect, pads: [Rect]) -> List<(Int, Int)> {
  pads
    .flat_map(pad => [
      (pad.x, pad.y),
      (pad.right(), pad.y),
      (pad.x, pad.top()),
      (pad.right(), pad.top()),
    ])
    .map(((x, y)) => (2 * x - face.width, 2 * y - face.height))
}

// The middle is among the pads, unless all their corners are to one side of some line through it.
fn is_steady(face: Rect, pads: [Rect]) -> Bool {
  around = corners(face, pads).filter(corner => corner != (0, 0))
  not around.is_empty() and around.all(a => around.any(b => a.0 * b.1 < a.1 * b.0))
}

// The load at each of those corners, as a multiple of the average. The object is rigid and the foam
// is a spring, so the load slopes evenly across the face, as steeply as it must to balance.
fn corner_loads(face: Rect, pads: [Rect]) -> List<F64> {
  area = F64(pads.sum(pad => pad.area()))
  centre_x = F64(pads.sum(pad => pad.area() * (pad.x + pad.right() - face.width))) / area
  centre_y = F64(pads.sum(pad => pad.area() * (pad.y + pad.top() - face.height))) / area

  // The foam's second moments about its own centre, for each unit of area.
  var xx = 0.0, yy = 0.0, xy = 0.0
  for pad in pads {
    x = F64(pad.x + pad.right() - face.width) - centre_x
    y = F64(pad.y + pad.top() - face.height) - centre_y
    share = F64(pad.area()) / area
    xx += share * (x * x + F64(pad.width * pad.width) / 3.0)
    yy += share * (y * y + F64(pad.height * pad.height) / 3.0)
    xy += share * x * y
  }

  determinant = xx * yy - xy * xy
  slope_x = (centre_y * xy - centre_x * yy) / determinant
  slope_y = (centre_x * xy - centre_y * xx) / determinant
  corners(face, pads)
    .map(((x, y)) => 1.0 + slope_x * (F64(x) - centre_x) + slope_y * (F64(y) - centre_y))
}
