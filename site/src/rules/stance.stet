// How widely a face's pads are spread, by what a string that's pulled tight round them encloses.
import ./rect { Rect }

data Corner { x: Int, y: Int }

// A string that goes from one corner of a pad to another, and never back to the left.
spec fn is_strung_on(string: [Corner], pads: [Rect]) -> Bool {
  string.size > 0
    and (every at in 1..string.size { string[at - 1].x <= string[at].x })
    and every it in string {
      any pad in pads {
        (it.x == pad.x or it.x == pad.x + pad.width)
          and (it.y == pad.y or it.y == pad.y + pad.height)
      }
    }
}

// The area between a string and the face's bottom edge, in half square millimetres.
spec fn halves_under(string: [Corner]) -> Int {
  range_list(1, string.size)
    .sum(at => (string[at].x - string[at - 1].x) * (string[at].y + string[at - 1].y))
}

// Two such strings, which meet at both ends, have a quarter of the face between them. A string
// that goes round all the pads encloses at least that much.
pub spec fn spans_a_quarter(face: Rect, pads: [Rect]) -> Bool {
  any upper: List<Corner> {
    any lower: List<Corner> {
      is_strung_on(upper, pads)
        and is_strung_on(lower, pads)
        and upper.first() == lower.first()
        and upper.last() == lower.last()
        and 2 * (halves_under(upper) - halves_under(lower)) >= face.width * face.height
    }
  }
}
