// Finds the room that's left on a face between its untouchable areas.
import ./rect { Rect }

// The largest rectangles left of, right of, below and above an obstacle. They overlap at the
// corners.
fn around(room: Rect, obstacle: Rect) -> List<Rect> {
  if room.is_clear_of(obstacle) { return [room] }
  [
    Rect { ..room, width: obstacle.x - room.x },
    Rect { ..room, x: obstacle.right(), width: room.right() - obstacle.right() },
    Rect { ..room, height: obstacle.y - room.y },
    Rect { ..room, y: obstacle.top(), height: room.top() - obstacle.top() },
  ]
}

// Drops each rectangle that's inside another, which keeps the search small.
fn outermost(rects: [Rect]) -> List<Rect> {
  var kept = List<Rect>()
  for candidate in rects.sorted_by(it => -it.area()) {
    if not kept.any(larger => larger.contains(candidate)) { kept.push(candidate) }
  }

  kept
}

// The largest clear rectangle that's at least `least_side` each way.
pub fn largest_patch(region: Rect, obstacles: [Rect], least_side: Int) -> Rect? {
  if region.short_side() < least_side { return none }
  var clear: List<Rect> = [region]
  for obstacle in obstacles {
    pieces = clear.flat_map(room => around(room, obstacle))
    clear = outermost(pieces.filter(piece => piece.short_side() >= least_side))
  }

  clear.first()
}

// Takes the largest clear rectangle again and again, until there's no room for another.
pub fn patches(region: Rect, obstacles: [Rect], least_side: Int) -> List<Rect> {
  require least_side > 0

  var taken: List<Rect> = copy obstacles
  while largest_patch(region, taken, least_side) is some(patch) { taken.push(patch) }
  taken[obstacles.size..]
}
