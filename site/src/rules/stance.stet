// How widely a face's pads are spread, by what a string that's pulled tight round them encloses.
import ./rect { Rect }

data Corner { x: Int, y: Int }

// A string that goes from one corner of a pad to another, and never back to the left.
spec fn is_strung_on(string: [Corner], pads: [Rect]) -> Bool {
  string.size > 0
    and (every at in 1..string.size { string[at - 1].x <= string[at].x })
    and every it in string {
      any pad in pads {
        (it.x == pad.x or it.x == pad.x + pad.width)
          and (it.y == pad.y or it.y == pad.y + pad.height)
      }
    }
}

// The area between a string and the face's bottom edge, in half square millimetres.
spec fn halves_under(string: [Corner]) -> Int {
  range_list(1, string.size)
    .sum(at => (string[at].x - string[at - 1].x) * (string[at].y + string[at - 1].y))
}

// Two such strings, which meet at both ends, have a quarter of the face between them. A string
// that goes round all the pads encloses at least that much.
pub spec fn spans_a_quarter(face: Rect, pads: [Rect]) -> Bool {
  any upper: List<Corner> {
    any lower: List<Corner> {
      is_strung_on(upper, pads)
        and is_strung_on(lower, pads)
        and upper.first() == lower.first()
        and upper.last() == lower.last()
        and 2 * (halves_under(upper) - halves_under(lower)) >= face.width * face.height
    }
  }
}

pub fn is_narrow(face: Rect, pads: [Rect]) -> Bool {
  claim result or spans_a_quarter(face, pads)

  corners = pads.flat_map(corners_of).sorted_by(it => (it.x, it.y))
  if corners.is_empty() { return true }
  prove is_strung_on(corners, pads)
  (upper, lower) = (pulled_tight(corners, :over), pulled_tight(corners, :under))
  prove is_strung_on(upper, pads)
  prove is_strung_on(lower, pads)
  2 * (measure(upper) - measure(lower)) < face.area()
}

fn corners_of(pad: Rect) -> List<Corner> {
  [
    Corner { x: pad.x, y: pad.y },
    Corner { x: pad.right(), y: pad.y },
    Corner { x: pad.x, y: pad.top() },
    Corner { x: pad.right(), y: pad.top() },
  ]
}

type Side = over | under

// Where a string bends that's pulled from the first corner to the last, over or under the rest.
fn pulled_tight(left_to_right: [Corner], side: Side) -> List<Corner> {
  proved require every at in 1..left_to_right.size {
    left_to_right[at - 1].x <= left_to_right[at].x
  }

  claim result.first() == left_to_right.first() and result.last() == left_to_right.last()
  claim every at in 1..result.size { result[at - 1].x <= result[at].x }
  claim every it in result { left_to_right.has(it) }

  var string = List<Corner>()
  for next in left_to_right {
    while string.size >= 2
        and not catches(string[string.size - 2], string[string.size - 1], next, side) {
      _ = string.pop()
    }

    string.push(next)
  }

  string
}

// Whether a straight string would have to bend, to pass on that side of this corner.
fn catches(from: Corner, corner: Corner, to: Corner, side: Side) -> Bool {
  above = (to.x - from.x) * (corner.y - from.y) - (to.y - from.y) * (corner.x - from.x)
  if side == :over { above > 0 } else { above < 0 }
}

fn measure(string: [Corner]) -> Int {
  claim result == halves_under(string)

  var halves = 0
  for at in 1..string.size {
    (from, to) = (string[at - 1], string[at])
    halves += (to.x - from.x) * (to.y + from.y)
  }

  halves
}
