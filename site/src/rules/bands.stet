// Finds the most foam that fits on a face when the pads lie in rows, or in columns. The pads in a
// row are all as high as the row. The face starts at (0, 0).
import ./rect { Rect }

// The most foam that fits below some height, and where the row that ends there starts, if one does.
data Below { area: Int, row_start: Int? }

pub fn in_rows(face: Rect, zones: [Rect], least_side: Int) -> List<Rect> {
  left_to_right = zones.sorted_by(zone => zone.x)
  meets_zone = List.filled_by(face.height, y => zones.any(zone => zone.y == y))
  var best = List.filled(face.height + 1, Below { area: 0, row_start: none })
  for y in 0..face.height {
    below = best[y].area
    if below > best[y + 1].area { best[y + 1] = Below { area: below, row_start: none } }

    // A higher row than these could be cut in two with no loss.
    var width = 0
    for height in least_side..=min(2 * least_side - 1, face.height - y) {
      if height == least_side or meets_zone[y + height - 1] {
        width = row(Rect { ..face, y, height }, left_to_right, least_side).sum(pad => pad.width)
      }

      area = below + width * height
      if area > best[y + height].area { best[y + height] = Below { area, row_start: y } }
    }
  }

  var pads = List<Rect>(), top = face.height
  while top > 0 {
    if best[top].row_start is some(y) {
      for pad in row(Rect { ..face, y, height: top - y }, left_to_right, least_side) {
        rect.add_joined(edit pads, pad)
      }

      top = y
    } else {
      top -= 1
    }
  }

  pads
}

pub fn in_columns(face: Rect, zones: [Rect], least_side: Int) -> List<Rect> {
  in_rows(transposed(face), zones.map(transposed), least_side).map(transposed)
}

// How much of the face is under these rectangles, which lie on it and may overlap.
pub fn area_covered(face: Rect, rects: [Rect]) -> Int {
  left_to_right = rects.sorted_by(it => it.x)
  var area = 0, y = 0
  for edge in rects.flat_map(it => [it.y, it.top()]).sorted() {
    if edge == y { continue }
    band = Rect { ..face, y, height: edge - y }
    area += band.area() - row(band, left_to_right, 1).sum(gap => gap.area())
    y = edge
  }

  area
}

fn transposed(it: Rect) -> Rect {
  Rect { x: it.y, y: it.x, width: it.height, height: it.width }
}

// The stretches of a band that are clear, and long enough for a pad.
fn row(band: Rect, left_to_right: [Rect], least_side: Int) -> List<Rect> {
  var clear = List<Rect>(), x = 0
  for zone in left_to_right {
    if zone.is_clear_of(band) { continue }
    clear.push(Rect { ..band, x, width: zone.x - x })
    x = max(x, zone.right())
  }

  clear.push(Rect { ..band, x, width: band.width - x })
  clear.filter(it => it.width >= least_side)
}
