// Finds the room that's left on a face between its untouchable areas.
import ./rect { Rect }

// The largest rectangles left of, right of, below and above an obstacle. They overlap at the
// corners.
fn around(room: Rect, obstacle: Rect) -> List<Rect> {
  [
    Rect { ..room, width: obstacle.x - room.x },
    Rect { ..room, x: obstacle.right(), width: room.right() - obstacle.right() },
    Rect { ..room, height: obstacle.y - room.y },
    Rect { ..room, y: obstacle.top(), height: room.top() - obstacle.top() },
  ]
}

// Takes an obstacle out of the clear rectangles. A new piece that's inside another is dropped,
// which keeps the search small.
fn take_out(edit clear: List<Rect>, obstacle: Rect, least_side: Int) {
  pieces =
    clear.filter(room => not room.is_clear_of(obstacle)).flat_map(room => around(room, obstacle))
  clear.retain(room => room.is_clear_of(obstacle))
  for piece in pieces.sorted_by(it => -it.area()) {
    if piece.short_side() < least_side or clear.any(room => room.contains(piece)) { continue }
    clear.push(piece)
  }
}

// Each clear rectangle that's at least `least_side` each way, and can't be made any larger.
fn clear_rects(region: Rect, obstacles: [Rect], least_side: Int) -> List<Rect> {
  if region.short_side() < least_side { return [] }
  var clear: List<Rect> = [region]
  for obstacle in obstacles { take_out(edit clear, obstacle, least_side) }
  clear
}

pub fn largest_patch(region: Rect, obstacles: [Rect], least_side: Int) -> Rect? {
  clear_rects(region, obstacles, least_side).max_by(it => it.area())
}

// Takes the largest clear rectangle again and again, until there's no room for another.
pub fn patches(region: Rect, obstacles: [Rect], least_side: Int) -> List<Rect> {
  require least_side > 0

  var clear = clear_rects(region, obstacles, least_side), found = List<Rect>()
  while clear.max_by(it => it.area()) is some(patch) {
    found.push(patch)
    take_out(edit clear, patch, least_side)
  }

  found
}
