// What a drag across a face does. It moves the untouchable area that it starts on, or draws a new
// one.
import ./block { Face }
import ./design { Object }
import ./rect { Rect }

pub data Drag { face: Face, from: (Int, Int), to: (Int, Int) }

pub fn Drag.apply(self, edit object: Object) {
  outline = object.block().outline(@face)
  (dx, dy) = (@to.0 - @from.0, @to.1 - @from.1)
  start = Rect { x: @from.0, y: @from.1, width: 1, height: 1 }
  held = object.zones.find_last_where(zone => zone.face == @face and zone.rect().contains(start))

  if held is some(at) {
    edit zone = object.zones[at]
    zone.x = (zone.x + dx).clamp(0, max(0, outline.width - zone.width))
    zone.y = (zone.y + dy).clamp(0, max(0, outline.height - zone.height))
  } else {
    swept = Rect {
      x: min(@from.0, @to.0),
      y: min(@from.1, @to.1),
      width: dx.abs(),
      height: dy.abs(),
    }

    if swept.overlap(outline) is some(drawn) { object.add_zone(@face, drawn) }
  }
}
