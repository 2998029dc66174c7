// Turns the object clockwise in its crate, as seen from the front.
import ./block { Face }
import ./design { Design, Extent, Object, Packing, Position, Turn, Zone }

// Where the side that's at this face goes.
table next_face(face: Face) -> Face {
  :top    => :right
  :right  => :bottom
  :bottom => :left
  :left   => :top
  :front  => :front
  :back   => :back
}

table next_turn(turn: Turn) -> Turn {
  :unturned    => :top_right
  :top_right   => :upside_down
  :upside_down => :top_left
  :top_left    => :unturned
}

// Where an area starts, measured from the other end of its face. Resizing between turns can carry
// one ever further off its face. If that would take it out of range, it marks nothing either way,
// so it keeps its figure, and turning back still undoes this.
fn from_other_end(start: Position, length: Extent, face_length: Int) -> Position {
  Position.of(face_length - start - length) else start
}

// Seen from outside, each face's drawing turns clockwise, but for the back's.
fn turned_zone(zone: Zone, on: Object) -> Zone {
  outline = on.block().outline(zone.face)
  (x, y) = if zone.face == :back {
    (from_other_end(zone.y, zone.height, outline.height), zone.x)
  } else {
    (zone.y, from_other_end(zone.x, zone.width, outline.width))
  }

  Zone { ..zone, face: next_face(zone.face), x, y, width: zone.height, height: zone.width }
}

fn turned_object(object: Object) -> Object {
  Object {
    ..object,
    width: object.height,
    height: object.width,
    turn: next_turn(object.turn),
    zones: object.zones.map(zone => turned_zone(zone, object)),
  }
}

fn turned_choices<T: Copy + Owned>(own: Map<Face, T>) -> Map<Face, T> {
  var moved = Map<Face, T>()
  for face, choice in own { moved[next_face(face)] = copy choice }
  moved
}

// The design after one press of Quarter turn. An object that's kept upright isn't turned.
pub fn quarter_turn(plan: Design) -> Design {
  if plan.object.keeps_upright { return plan }
  packing = Packing {
    ..plan.packing,
    face_foams: turned_choices(plan.packing.face_foams),
    face_thicknesses: turned_choices(plan.packing.face_thicknesses),
  }

  Design { ..plan, object: turned_object(plan.object), packing }
}
