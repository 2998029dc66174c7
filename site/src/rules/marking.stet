// What a drag across a face does. It moves the untouchable area that it starts on, or draws a new
// one.
import ./block { Face }
import ./design { Object, Zone }
import ./rect { Rect }

// `on_number` is the id of the area whose number the drag starts on. Numbers are drawn over all the
// areas, and can be larger than their own.
pub data Drag { face: Face, from: (Int, Int), to: (Int, Int), on_number: u32? = none }

fn Drag.starts_on(self, zone: Zone) -> Bool {
  claim result
    == (zone.face == @face
      and (@on_number == zone.id or (@on_number is none and zone.marks(@from.0, @from.1))))

  if zone.face != @face { return false }
  if @on_number is some(id) { return zone.id == id }
  zone.rect().contains(Rect { x: @from.0, y: @from.1, width: 1, height: 1 })
}

pub fn Drag.apply(self, edit object: Object) {
  spec before = old object.zones

  // No area is lost, resized or put on another face, and only one that the drag starts on moves.
  claim before.size <= object.zones.size <= before.size + 1
  claim every at, was in before {
    now = object.zones[at]
    now == Zone { ..was, x: now.x, y: now.y } and (now == was or @starts_on(was))
  }

  claim identical(object, Object { ..old object, zones: object.zones })

  // The uppermost area that it starts on follows it, if that stays on the face, and none is added.
  claim every at, was in before {
    if @starts_on(was) and every above in before[at + 1..] { not @starts_on(above) } {
      whole = object.block().outline(@face)
      (x, y) = (was.x + @to.0 - @from.0, was.y + @to.1 - @from.1)
      object.zones.size == before.size
        and (object.zones[at].x == x or x < 0 or x + was.width > whole.width)
        and (object.zones[at].y == y or y < 0 or y + was.height > whole.height)
    }
  }

  // Any other drag that sweeps some of the face marks an area, unless there are too many.
  claim if before.size < design.max_zones and every was in before { not @starts_on(was) } {
    whole = object.block().outline(@face)
    object.zones.size > before.size
      or max(0, min(@from.0, @to.0)) >= min(whole.width, max(@from.0, @to.0))
      or max(0, min(@from.1, @to.1)) >= min(whole.height, max(@from.1, @to.1))
  }

  // A new area is just the part of this face that was swept.
  claim every zone in object.zones[before.size..] {
    whole = object.block().outline(@face)
    zone.face == @face
      and zone.x == max(0, min(@from.0, @to.0))
      and zone.y == max(0, min(@from.1, @to.1))
      and zone.x + zone.width == min(whole.width, max(@from.0, @to.0))
      and zone.y + zone.height == min(whole.height, max(@from.1, @to.1))
  }

  outline = object.block().outline(@face)
  (dx, dy) = (@to.0 - @from.0, @to.1 - @from.1)
  held = object.zones.find_last_where(zone => @starts_on(zone))

  if held is some(at) {
    edit zone = object.zones[at]
    zone.x = (zone.x + dx).clamp(0, max(0, outline.width - zone.width))
    zone.y = (zone.y + dy).clamp(0, max(0, outline.height - zone.height))
  } else {
    swept = Rect {
      x: min(@from.0, @to.0),
      y: min(@from.1, @to.1),
      width: dx.abs(),
      height: dy.abs(),
    }

    if swept.overlap(outline) is some(drawn) { object.add_zone(@face, drawn) }
  }
}
