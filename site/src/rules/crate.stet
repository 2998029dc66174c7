// Assembles the whole crate from a design.
import ./block { Block, Face, Point }
import ./cushioning { Cushion }
import ./design { Design, DropHeight, Hundredths, Object, Offset, Packing, Zone }
import ./doors { Passage }
import ./layers { Layer, Stack }
import ./parts { Part }

part shock, weights, proofs/crate

pub type Crate {
  pub readonly object: Object,
  pub readonly drop: DropHeight,
  pub readonly trolley: Offset,
  pub readonly stack: Stack,
  pub readonly cushions: List<Cushion>,
  pub readonly parts: List<Part>,
  pub readonly passages: List<Passage>,
}
  // All six faces are there, so none can be left out of the findings.
  claim @cushions.size == Face.all.size and every at, it in @cushions { Int(it.face) == at }
  // The object is weighed as it was entered, and isn't one of the parts.
  claim every part in @parts { part.layer != :object }

// The foam parts on this face are its pads, one for one, each in its place on the object.
spec fn is_placed(of: Cushion, object: Block, among: [Part]) -> Bool {
  placed = among.filter(part => part.layer == :pads and part.face == of.face)
  :padded(pads) = of.padding else return placed.size == 0
  placed.size == pads.size and every at, part in placed {
    part.stock == :soft(of.foam)
      and part.block.lies_on(object, of.face, pads[at], of.need.thickness)
  }
}

// This block lies against no square millimetre of the object that's marked by this zone.
spec fn spares(piece: Block, object: Block, zone: Zone) -> Bool {
  every point: Point {
    place = object.place_of(point, zone.face)
    not (piece.fills(point)
      and place.out == 0
      and zone.marks(place.across, place.up)
      and object.outline(zone.face).covers(place.across, place.up))
  }
}

pub fn build(plan: Design) -> Crate {
  claim every at, it in result.cushions {
    it.face == Face.all[at] and it.protects(plan.object, plan.packing)
  }

  claim result.object == plan.object and result.stack.object == plan.object.block()
  claim result.drop == plan.route.drop and result.trolley == plan.route.trolley
  claim every it in result.cushions { it.is_for(plan.object, plan.packing) }
  claim every it in result.cushions { it.follows_its_pair(plan.object, plan.packing) }
  claim every it in result.cushions { it.is_judged_fairly(plan.object) }

  // The pads that are drawn, weighed and cut are those same pads, and no others.
  claim every it in result.cushions { is_placed(it, result.stack.object, result.parts) }

  // No part of any kind lies against an untouchable area.
  claim every part in result.parts {
    every zone in plan.object.zones { spares(part.block, plan.object.block(), zone) }
  }

  // No part takes the object's room, or sticks out past the size that the doors are checked for.
  claim every part in result.parts {
    part.block.is_between(result.stack.object, result.stack.outside)
  }

  // The layers that are added up are those that are built.
  claim result.stack.is_nested(plan.packing) and parts.has_every_panel(result.parts, result.stack)
  claim every axis: block.Axis {
    result.stack.outside.length(axis)
      == Layer.all.sum(layer => layers.added(plan.object, plan.packing, layer, axis))
  }

  // Each of the route's doors is checked in turn, against the outside size on the trolley.
  claim result.passages.size == plan.route.doors.size
  claim every at, it in result.passages {
    it.door == plan.route.doors[at]
      and it.measures(result.stack.outside, plan.route.trolley)
      and it.is_roomiest_way(result.stack.outside, plan.object.keeps_upright, plan.route.trolley)
  }

  claim if plan.object.keeps_upright {
    every it in result.passages { it.pose.up == :height }
  }

  stack = layers.stack(plan.object, plan.packing)
  cushions = Face.all.map(face => cushioning.cushion(plan.object, plan.packing, face))
  prove every it in cushions { it.is_judged_fairly(plan.object) } by {
    cushioning.deserved_flag_is_fair(it, plan.object, plan.packing)
  }

  Crate {
    object: plan.object,
    drop: plan.route.drop,
    trolley: plan.route.trolley,
    stack,
    parts: all_parts(plan.object, stack, plan.packing, cushions),
    cushions,
    passages: doors.travel(stack.outside, plan.object.keeps_upright, plan.route),
  }
}

fn all_parts(object: Object, stack: Stack, packing: Packing, cushions: [Cushion]) -> List<Part> {
  proved require every at, it in cushions { Int(it.face) == at }
  proved require stack.object == object.block() and stack.is_nested(packing)
  proved require every it in cushions {
    it.protects(object, packing) and it.need.thickness == packing.thickness_for(it.face).mm
  }

  claim every it in cushions { is_placed(it, stack.object, result) }
  claim every part in result {
    part.layer != :object and is_harmless(part.block, object, stack)
  }

  claim parts.has_every_panel(result, stack)

  var pads = List<Part>()
  for at, next in cushions {
    invariant every part in pads { Int(part.face) < at }
    invariant every it in cushions[..at] { is_placed(it, stack.object, pads) }

    invariant every part in pads {
      part.layer == :pads and is_harmless(part.block, object, stack)
    }

    more = pad_parts(stack, next)
    prove every index, part in more { is_harmless(part.block, object, stack) } by {
      pad_is_harmless(next, index, part.block, object, packing, stack)
    }

    pads += more
  }

  casing = parts.casing(stack, packing)

  prove every it in cushions { is_placed(it, stack.object, pads + casing) } by {
    joining_keeps_placed(it, stack.object, pads, casing)
  }

  pads + casing
}

fn pad_parts(stack: Stack, of: Cushion) -> List<Part> {
  claim every part in result { part.layer == :pads and part.face == of.face }
  claim is_placed(of, stack.object, result)

  slabs = of.pads().map(pad => stack.object.slab(of.face, pad, of.need.thickness))
  slabs.map(slab => Part { layer: :pads, face: of.face, stock: :soft(of.foam), block: slab })
}

pub fn Crate.cushion_on(self, face: Face) -> Cushion {
  claim result.face == face and @cushions.has(result)

  @cushions[Int(face)]
}
