// Turns the object clockwise in its crate, as seen from the front.
import ./block { Face, Point }
import ./crate
import ./design { Design, Extent, Object, Packing, Position, Turn, Zone }

// Where the side that's at this face goes.
table next_face(face: Face) -> Face {
  :top    => :right
  :right  => :bottom
  :bottom => :left
  :left   => :top
  :front  => :front
  :back   => :back
}

table next_turn(turn: Turn) -> Turn {
  :unturned    => :top_right
  :top_right   => :upside_down
  :upside_down => :top_left
  :top_left    => :unturned
}

// Where an area starts, measured from the other end of its face. Resizing between turns can carry
// one ever further off its face. If that would take it out of range, it marks nothing either way,
// so it keeps its figure, and turning back still undoes this.
fn from_other_end(start: Position, length: Extent, face_length: Int) -> Position {
  Position.of(face_length - start - length) else start
}

// Whether the turn carries a cubic millimetre in or near the object from one place to the other.
spec fn is_carried(from: Point, to: Point, object: Object) -> Bool {
  to.x == from.z and to.y == from.y and to.z == object.width - 1 - from.x
}

// Whether this cubic millimetre lies against a part of the object that the area marks.
spec fn touches(point: Point, zone: Zone, object: Object) -> Bool {
  place = object.block().place_of(point, zone.face)
  place.out == 0
    and zone.marks(place.across, place.up)
    and object.block().outline(zone.face).covers(place.across, place.up)
}

// Seen from outside, each face's drawing turns clockwise, but for the back's.
fn turned_zone(zone: Zone, on: Object) -> Zone {
  outline = on.block().outline(zone.face)
  (x, y) = if zone.face == :back {
    (from_other_end(zone.y, zone.height, outline.height), zone.x)
  } else {
    (zone.y, from_other_end(zone.x, zone.width, outline.width))
  }

  Zone { ..zone, face: next_face(zone.face), x, y, width: zone.height, height: zone.width }
}

fn turned_object(object: Object) -> Object {
  Object {
    ..object,
    width: object.height,
    height: object.width,
    turn: next_turn(object.turn),
    zones: object.zones.map(zone => turned_zone(zone, object)),
  }
}

fn turned_choices<T: Copy + Owned>(own: Map<Face, T>) -> Map<Face, T> {
  claim every face: Face { result.get(next_face(face)) == own.get(face) }

  var moved = Map<Face, T>()
  for face, choice in own { moved[next_face(face)] = copy choice }
  moved
}

// The side that was at one face is at the other, with the foam and the thickness that it had.
spec fn keeps_its_pair(before: Packing, from: Face, after: Packing, to: Face) -> Bool {
  after.foam_for(to) == before.foam_for(from)
    and after.thickness_for(to) == before.thickness_for(from)
}

// The design after one press of Quarter turn. An object that's kept upright isn't turned.
pub fn quarter_turn(plan: Design) -> Design {
  spec was = plan.object
  claim if was.keeps_upright { identical(result, plan) }
  claim if not was.keeps_upright {
    (result.object.width, result.object.height) == (was.height, was.width)
      and Int(result.object.turn) == (Int(was.turn) + 1) % 4
      and keeps_its_pair(plan.packing, :top, result.packing, :right)
      and keeps_its_pair(plan.packing, :right, result.packing, :bottom)
      and keeps_its_pair(plan.packing, :bottom, result.packing, :left)
      and keeps_its_pair(plan.packing, :left, result.packing, :top)
      and keeps_its_pair(plan.packing, :front, result.packing, :front)
      and keeps_its_pair(plan.packing, :back, result.packing, :back)
  }

  // Each area marks just the spots of the object that it did.
  claim result.object.zones.size == was.zones.size
  claim if not was.keeps_upright {
    every at, zone in was.zones {
      every from: Point {
        every to: Point {
          if is_carried(from, to, was) {
            touches(to, result.object.zones[at], result.object) == touches(from, zone, was)
          }
        }
      }
    }
  }

  // It keeps its name, and runs off its face only if it did before.
  claim every at, zone in was.zones {
    now = result.object.zones[at]
    (now.id, now.name) == (zone.id, zone.name)
      and now.rect().is_inside(result.object.block().outline(now.face))
        == zone.rect().is_inside(was.block().outline(zone.face))
  }

  // Nothing else changes.
  claim result.route == plan.route
  claim was == Object {
    ..result.object,
    width: was.width,
    height: was.height,
    turn: was.turn,
    zones: was.zones,
  }

  claim plan.packing == Packing {
    ..result.packing,
    face_foams: plan.packing.face_foams,
    face_thicknesses: plan.packing.face_thicknesses,
  }

  if plan.object.keeps_upright { return plan }
  packing = Packing {
    ..plan.packing,
    face_foams: turned_choices(plan.packing.face_foams),
    face_thicknesses: turned_choices(plan.packing.face_thicknesses),
  }

  Design { ..copy plan, object: turned_object(plan.object), packing }
}

pub proof fn four_presses_bring_it_back(plan: Design) {
  claim quarter_turn(quarter_turn(quarter_turn(quarter_turn(plan)))) == plan

  object_comes_round(plan.object)
  choices_come_round(plan.packing.face_foams)
  choices_come_round(plan.packing.face_thicknesses)
}

// No part of the turned object's crate lies against a spot that was marked before the turn.
pub proof fn marked_spots_are_spared(plan: Design, from: Point, to: Point) {
  require not plan.object.keeps_upright and is_carried(from, to, plan.object)
  require any zone in plan.object.zones { touches(from, zone, plan.object) }
  claim if crate.build(quarter_turn(plan)) returns built {
    every part in built.parts { not part.block.fills(to) }
  }
}

proof fn object_comes_round(object: Object) {
  claim turned_object(turned_object(turned_object(turned_object(object)))) == object
}

proof fn choices_come_round<T: Equal + Copy + Owned>(own: Map<Face, T>) {
  claim turned_choices(turned_choices(turned_choices(turned_choices(own)))) == own
}
