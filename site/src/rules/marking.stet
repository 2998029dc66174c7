// What a drag across a face does. It moves the untouchable area that it starts on, or draws a new
// one.
import ./block { Face }
import ./design { Object, Zone }
import ./rect { Rect }

pub data Drag { face: Face, from: (Int, Int), to: (Int, Int) }

pub fn Drag.apply(self, edit object: Object) {
  spec before = old object.zones

  // No area is lost, resized or put on another face, and only one that the drag starts on moves.
  claim before.size <= object.zones.size <= before.size + 1
  claim every at, was in before {
    now = object.zones[at]
    now == Zone { ..was, x: now.x, y: now.y }
      and (now == was or (was.face == @face and was.marks(@from.0, @from.1)))
  }

  // A new area is just the part of this face that was swept.
  claim every zone in object.zones[before.size..] {
    whole = object.block().outline(@face)
    zone.face == @face
      and zone.x == max(0, min(@from.0, @to.0))
      and zone.y == max(0, min(@from.1, @to.1))
      and zone.x + zone.width == min(whole.width, max(@from.0, @to.0))
      and zone.y + zone.height == min(whole.height, max(@from.1, @to.1))
  }

  outline = object.block().outline(@face)
  (dx, dy) = (@to.0 - @from.0, @to.1 - @from.1)
  start = Rect { x: @from.0, y: @from.1, width: 1, height: 1 }
  held = object.zones.find_last_where(zone => zone.face == @face and zone.rect().contains(start))

  if held is some(at) {
    edit zone = object.zones[at]
    zone.x = (zone.x + dx).clamp(0, max(0, outline.width - zone.width))
    zone.y = (zone.y + dy).clamp(0, max(0, outline.height - zone.height))
  } else {
    swept = Rect {
      x: min(@from.0, @to.0),
      y: min(@from.1, @to.1),
      width: dx.abs(),
      height: dy.abs(),
    }

    if swept.overlap(outline) is some(drawn) { object.add_zone(@face, drawn) }
  }
}
