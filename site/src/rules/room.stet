// Finds the room that's left on a face between its untouchable areas.
import ./bands
import ./rect { Rect }

// A site is somewhere that a pad could go.
pub spec fn is_site(rect: Rect, region: Rect, obstacles: [Rect], least_side: Int) -> Bool {
  is_broad(rect, least_side)
    and rect.is_inside(region)
    and every obstacle in obstacles { rect.misses(obstacle) }
}

pub spec fn is_broad(rect: Rect, least_side: Int) -> Bool {
  rect.width >= least_side and rect.height >= least_side
}

// Each of these is a site, and none overlaps another.
pub spec fn are_sites(rects: [Rect], region: Rect, obstacles: [Rect], least_side: Int) -> Bool {
  every at, rect in rects {
    is_site(rect, region, obstacles, least_side)
      and every earlier in 0..at { rect.misses(rects[earlier]) }
  }
}

spec fn is_in_one(rect: Rect, rooms: [Rect]) -> Bool {
  any room in rooms { rect.is_inside(room) }
}

// The largest rectangles left of, right of, below and above an obstacle. They overlap at the
// corners.
fn around(room: Rect, obstacle: Rect) -> List<Rect> {
  claim room.misses(obstacle)
    or every piece in result { piece.is_inside(room) and piece.misses(obstacle) }
  claim every rect: Rect {
    if rect.is_inside(room) and rect.misses(obstacle) { is_in_one(rect, result) }
  }

  [
    Rect { ..room, width: obstacle.x - room.x },
    Rect { ..room, x: obstacle.right(), width: room.right() - obstacle.right() },
    Rect { ..room, height: obstacle.y - room.y },
    Rect { ..room, y: obstacle.top(), height: room.top() - obstacle.top() },
  ]
}

// Takes an obstacle out of the clear rectangles. A new piece that's inside another is dropped,
// which keeps the search small.
fn take_out(edit clear: List<Rect>, obstacle: Rect, least_side: Int) {
  proved require every room in clear { is_broad(room, least_side) }
  claim every room in clear {
    is_broad(room, least_side) and room.misses(obstacle) and is_in_one(room, old clear)
  }

  claim every rect: Rect {
    if is_broad(rect, least_side) and rect.misses(obstacle) and is_in_one(rect, old clear) {
      is_in_one(rect, clear)
    }
  }

  pieces =
    clear.filter(room => not room.is_clear_of(obstacle)).flat_map(room => around(room, obstacle))
  clear.retain(room => room.is_clear_of(obstacle))
  prove every piece in pieces { piece.misses(obstacle) and is_in_one(piece, old clear) }
  prove every rect: Rect {
    if rect.misses(obstacle) and is_in_one(rect, old clear) {
      is_in_one(rect, clear) or is_in_one(rect, pieces)
    }
  }

  spec unsorted = pieces
  largest_first = pieces.sorted_by(it => -it.area())
  prove every piece in largest_first { piece.misses(obstacle) and is_in_one(piece, old clear) }
  prove every rect: Rect {
    if is_in_one(rect, unsorted) { is_in_one(rect, largest_first) }
  }

  spec kept = clear
  for at, piece in largest_first {
    invariant every room in clear {
      is_broad(room, least_side) and room.misses(obstacle) and is_in_one(room, old clear)
    }

    invariant clear.size >= kept.size and every index, room in kept { clear[index] == room }
    invariant every done in largest_first[..at] {
      not is_broad(done, least_side) or is_in_one(done, clear)
    }

    if piece.short_side() < least_side or clear.any(room => room.contains(piece)) { continue }
    clear.push(piece)
  }
}

// Each clear rectangle that's at least `least_side` each way, and can't be made any larger.
fn clear_rects(region: Rect, obstacles: [Rect], least_side: Int) -> List<Rect> {
  claim every room in result { is_site(room, region, obstacles, least_side) }
  claim every rect: Rect {
    if is_site(rect, region, obstacles, least_side) { is_in_one(rect, result) }
  }

  if region.short_side() < least_side { return [] }
  var clear: List<Rect> = [region]
  for obstacle in obstacles { take_out(edit clear, obstacle, least_side) }

  clear
}

pub fn largest_patch(region: Rect, obstacles: [Rect], least_side: Int) -> Rect? {
  clear_rects(region, obstacles, least_side).max_by(it => it.area())
}

// How much of the face some pad could lie on. No layout has more foam than this.
pub fn reachable_area(face: Rect, zones: [Rect], least_side: Int) -> Int {
  bands.area_covered(face, clear_rects(face, zones, least_side))
}

// Takes the largest clear rectangle again and again, until there's no room for another.
pub fn patches(region: Rect, obstacles: [Rect], least_side: Int) -> List<Rect> {
  require least_side > 0
  claim are_sites(result, region, obstacles, least_side)

  // No site is larger than the first patch, and none is left that's clear of them all.
  claim every rect: Rect {
    if is_site(rect, region, obstacles, least_side) {
      result.size > 0
        and rect.width * rect.height <= result[0].width * result[0].height
        and not is_site(rect, region, result, least_side)
    }
  }

  var clear = clear_rects(region, obstacles, least_side), found = List<Rect>()
  while clear.max_by(it => it.area()) is some(patch) {
    invariant every room in clear {
      is_site(room, region, obstacles, least_side) and is_site(room, region, found, least_side)
    }

    // No site that's left has been lost.
    invariant every rect: Rect {
      if is_site(rect, region, obstacles, least_side) and is_site(rect, region, found, least_side) {
        is_in_one(rect, clear)
      }
    }

    invariant every rect: Rect {
      if found.size > 0 and is_site(rect, region, obstacles, least_side) {
        rect.width * rect.height <= found[0].width * found[0].height
      }
    }

    found.push(patch)
    take_out(edit clear, patch, least_side)
  }

  found
}

// Pads on all of these would leave no room for another.
pub spec fn leave_no_site(rects: [Rect], region: Rect, obstacles: [Rect], least_side: Int) -> Bool {
  are_sites(rects, region, obstacles, least_side) and every rect: Rect {
    not is_site(rect, region, obstacles, least_side) or any it in rects { not rect.misses(it) }
  }
}

// The largest patches can leave slivers that no pad fits, so this tries rows and columns too.
pub fn fullest(face: Rect, zones: [Rect], least_side: Int) -> List<Rect> {
  require least_side > 0
  claim leave_no_site(result, face, zones, least_side)
  claim every rect: Rect {
    if is_site(rect, face, zones, least_side) {
      rect.width * rect.height <= result.sum(it => it.width * it.height)
    }
  }

  by_size = patches(face, zones, least_side)
  prove every it in by_size { it.width * it.height >= 0 }
  prove by_size.size == 0
    or by_size[0].width * by_size[0].height <= by_size.sum(it => it.width * it.height)

  by_rows = topped_up(bands.in_rows(face, zones, least_side), face, zones, least_side)
  by_columns = topped_up(bands.in_columns(face, zones, least_side), face, zones, least_side)
  fuller(by_size, fuller(by_rows, by_columns))
}

fn fuller(take a: List<Rect>, take b: List<Rect>) -> List<Rect> {
  if b.sum(it => it.width * it.height) > a.sum(it => it.width * it.height) { b } else { a }
}

// These sites, and the patches that are left between them.
fn topped_up(sites: [Rect], face: Rect, zones: [Rect], least_side: Int) -> List<Rect> {
  require least_side > 0
  claim leave_no_site(result, face, zones, least_side)

  if not all_fit(sites, face, zones, least_side) { panic("a band's pads don't fit the face") }
  sites + patches(face, zones + sites, least_side)
}

pub fn all_fit(pads: [Rect], face: Rect, zones: [Rect], least_side: Int) -> Bool {
  claim result == are_sites(pads, face, zones, least_side)

  for at, pad in pads {
    if pad.short_side() < least_side or not face.contains(pad) { return false }
    if not zones.all(zone => pad.is_clear_of(zone)) { return false }
    if not pads[..at].all(earlier => earlier.is_clear_of(pad)) { return false }
  }

  true
}
