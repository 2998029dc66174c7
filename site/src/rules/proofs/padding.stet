part of padding

proof fn range_is_wide(rating: Rating, weight: Grams, least: Int, most: Int) {
  require least == rating.least_area(weight) and most == rating.most_area(weight)
  claim least > 0 and 2 * least - 2 <= most
}

proof fn sites_meet_need(need: Need, pads: [Rect]) {
  require room.are_sites(pads, need.face, need.zones, need.thickness)
  require need.rating.carries(need.weight, pads.sum(pad => pad.width * pad.height))
  claim need.is_met_by(pads)
}

proof fn pad_has_site(need: Need, pads: [Rect], at: Int) {
  require need.face.x == 0
    and need.face.y == 0
    and every zone in need.zones { room.is_broad(zone, 1) }
  require need.is_met_by(pads) and 0 <= at < pads.size
  claim need.has_site(pads[at])

  pad = pads[at]
  prove pad.covers(pad.x, pad.y) and need.face.covers(pad.x, pad.y)
  prove not pad.covers(need.face.width, pad.y) and not pad.covers(pad.x, need.face.height)
  prove every zone in need.zones { pad.misses(zone) } by {
    prove not (pad.covers(max(pad.x, zone.x), max(pad.y, zone.y))
      and zone.covers(max(pad.x, zone.x), max(pad.y, zone.y)))
  }
}

// Pads that don't overlap have no more area than their face. That's shown for one square
// millimetre, then for a column of them, and then for all the columns.
proof fn pads_fit_in_face(pads: [Rect], face: Rect) {
  require face.x == 0 and face.y == 0 and room.is_broad(face, 1) and are_apart(pads)
  require every pad in pads { room.is_broad(pad, 1) and pad.is_inside(face) }
  claim pads.sum(pad => pad.width * pad.height) <= face.width * face.height

  columns_are_covered_once(pads, face.width, face.height)
}

spec fn are_apart(pads: [Rect]) -> Bool {
  every at, pad in pads {
    every earlier in 0..at { share_nothing(pads[earlier], pad) }
  }
}

// How much of a length lies between 0 and `end`.
spec fn clipped(from: Int, length: Int, end: Int) -> Int {
  max(0, min(from + length, end) - max(from, 0))
}

spec fn in_column(pad: Rect, x: Int, height: Int) -> Int {
  if pad.x <= x < pad.x + pad.width { clipped(pad.y, pad.height, height) } else { 0 }
}

spec fn in_columns(pad: Rect, width: Int, height: Int) -> Int {
  clipped(pad.x, pad.width, width) * clipped(pad.y, pad.height, height)
}

proof fn square_is_covered_once(pads: [Rect], x: Int, y: Int) {
  require are_apart(pads)
  claim pads.count(pad => pad.covers(x, y)) <= 1

  if pads.size > 0 { square_is_covered_once(pads[..pads.size - 1], x, y) }
}

proof fn column_is_covered_once(pads: [Rect], x: Int, height: Int) {
  require are_apart(pads) and height >= 0
  claim pads.sum(pad => in_column(pad, x, height)) <= height

  if height == 0 { return }
  column_is_covered_once(pads, x, height - 1)
  square_is_covered_once(pads, x, height - 1)
  prove pads.sum(pad => in_column(pad, x, height))
    == pads.sum(pad => in_column(pad, x, height - 1)) + pads.count(pad => pad.covers(x, height - 1))
}

proof fn columns_are_covered_once(pads: [Rect], width: Int, height: Int) {
  require are_apart(pads) and width >= 0 and height >= 0
  claim pads.sum(pad => in_columns(pad, width, height)) <= width * height

  if width == 0 { return }
  columns_are_covered_once(pads, width - 1, height)
  column_is_covered_once(pads, width - 1, height)
  prove every pad in pads {
    in_columns(pad, width, height)
      == in_columns(pad, width - 1, height) + in_column(pad, width - 1, height)
  }
}
