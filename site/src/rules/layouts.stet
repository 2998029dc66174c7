// Proposes ways to lay pads on a face. Nothing here is trusted, since padding.stet checks each one.
import ./rect { Rect }
import ./room

// Pads are cut to a multiple of this many millimetres, where there's room to.
const cutting_step = 5

// Pads stand this far in from an edge or an untouchable area, where there's room to.
const inset = 15

// Layouts that each come as near to `area` as they can, with the simplest to fit first.
pub fn propose(face: Rect, zones: [Rect], least_side: Int, area: Int) -> List<List<Rect>> {
  quarters = grid(face, 2, 2)
  (columns, rows) = if face.width >= face.height { (2, 1) } else { (1, 2) }

  var choices = List<List<Rect>>()
  for regions in [quarters, grid(face, columns, rows), grid(face, rows, columns)] {
    choices.push(regions.filter_map(region => room.largest_patch(region, zones, least_side)))
  }

  choices += paired_sites(face, zones, least_side)
  choices.push(quarters.flat_map(region => room.patches(region, zones, least_side)))

  // Strips that cross can leave a thousand patches, which is too many to add one at a time.
  patches = room.patches(face, zones, least_side)
  var count = 1
  while count < patches.size {
    choices.push(patches[..count])
    count += max(1, count / 4)
  }

  choices.push(patches)
  if patches.sum(it => it.area()) < area { choices.push(room.fullest(face, zones, least_side)) }
  choices.map(sites => share_out(face, sites, least_side, area))
}

// Sites in pairs on opposite sides of the middle, where pads balance each other.
fn paired_sites(face: Rect, zones: [Rect], least_side: Int) -> List<List<Rect>> {
  obstacles = with_opposites(face, zones)
  lower_quarters = grid(face, 2, 2)[..2]
  var choices: List<List<Rect>> = [
    lower_quarters.filter_map(region => room.largest_patch(region, obstacles, least_side)),
  ]
  for half in [grid(face, 1, 2)[0], grid(face, 2, 1)[0]] {
    patches = room.patches(half, obstacles, least_side)
    for count in 1..min(3, patches.size) { choices.push(patches[..count]) }
    choices.push(patches)
  }

  choices.map(sites => with_opposites(face, sites))
}

fn with_opposites(face: Rect, rects: [Rect]) -> List<Rect> {
  rects + rects.map(it => Rect { ..it, x: face.width - it.right(), y: face.height - it.top() })
}

fn grid(face: Rect, columns: Int, rows: Int) -> List<Rect> {
  var cells = List<Rect>()
  for row in 0..rows {
    for column in 0..columns {
      (x, right) = (face.width * column / columns, face.width * (column + 1) / columns)
      (y, top) = (face.height * row / rows, face.height * (row + 1) / rows)
      cells.push(Rect { x, y, width: right - x, height: top - y })
    }
  }

  cells
}

// Puts a pad on each site. They get equal shares, and the larger sites take what the smaller can't.
fn share_out(face: Rect, sites: [Rect], least_side: Int, area: Int) -> List<Rect> {
  var pads = List<Rect>(), wanted = area
  for done, site in sites.sorted_by(it => it.area()) {
    share = min(wanted / (sites.size - done), site.area())
    wanted -= share
    (width, height) = pad_size(site, least_side, share)
    x = position(site.x, site.right(), width, face.width / 2)
    y = position(site.y, site.top(), height, face.height / 2)
    rect.add_joined(edit pads, Rect { x, y, width, height })
  }

  pads.sorted_by(pad => (-pad.top(), pad.x))
}

// The squarest pad of about this area that fits the site.
fn pad_size(site: Rect, least_side: Int, area: Int) -> (Int, Int) {
  if area >= site.area() { return (site.width, site.height) }
  square_side = F64(area).sqrt().to_int_clamped(0, area)
  short = to_cutting_step(square_side).clamp(least_side, site.short_side())
  long = to_cutting_step(area / short).clamp(least_side, max(site.width, site.height))
  if site.width >= site.height { (long, short) } else { (short, long) }
}

fn to_cutting_step(length: Int) -> Int { (length + cutting_step / 2) / cutting_step * cutting_step }

// Where a pad starts along a site. One that can straddle the face's middle does, and the others
// spread outward, which gives the object the widest stance.
fn position(from: Int, to: Int, length: Int, middle: Int) -> Int {
  margin = min(inset, (to - from - length) / 2)
  (first, last) = (from + margin, to - length - margin)
  if to <= middle { return first }
  if from >= middle { return last }
  (middle - length / 2).clamp(first, last)
}
