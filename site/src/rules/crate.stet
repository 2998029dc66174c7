// Works out the whole crate from a design.
import ./block { Block, Face, Point }
import ./design { Design, DropHeight, Hundredths, Object, Offset, Packing, Zone }
import ./doors { Passage }
import ./foam { Foam, Thickness }
import ./layers { Layer, Stack }
import ./padding { Need, Padding }
import ./parts { Part }
import ./rect { Rect }
import ./stance

part proofs/crate

// The foam on one face of the object.
pub data Cushion { key face: Face, foam: Foam, need: Need, padding: Padding }

// A flagged face has no pads.
pub fn Cushion.pads(self) -> List<Rect> {
  if @padding is :padded(pads) { pads } else { [] }
}

pub fn Cushion.area(self) -> Int { padding.total_area(@pads()) }

pub fn Cushion.is_flagged(self) -> Bool { @padding is :flagged(_) }

pub fn Cushion.is_lopsided(self) -> Bool {
  not @is_flagged() and @need.balance_on(@pads()) != :even
}

pub fn Cushion.has_narrow_stance(self) -> Bool {
  not @is_flagged() and stance.is_narrow(@need.face, @pads())
}

// Whether the same foam would pad this face at some lesser thickness. Each has its own range, so
// the thinnest may fail where another works.
pub fn Cushion.works_thinner(self) -> Bool {
  Thickness.all.filter(it => it.mm < @need.thickness).any(thinner => {
    Need { ..copy @need, rating: foam.rating(@foam, thinner), thickness: thinner.mm }.gets_pads()
  })
}

// The static load on the pads, in pascals.
pub fn Cushion.load(self) -> F64? {
  if @is_flagged() { none } else { foam.load(@need.weight, @area()) }
}

// What the object would feel if it were dropped on this face, in whole G.
pub fn Cushion.shock(self, drop: DropHeight) -> Int? {
  claim (result is none) == (@padding is :flagged(_))

  foam.whole_g(foam.from_drop(@need.rating.shock_at(try @load()), drop))
}

// No pad rests on an area that the registrar marked, and unless the face is flagged, the weight
// that she entered loads its pads within the range of the foam that she chose.
spec fn Cushion.protects(self, object: Object, packing: Packing) -> Bool {
  :padded(pads) = @padding else return true
  rating = foam.rating(packing.foam_for(@face), packing.thickness_for(@face))
  @foam == packing.foam_for(@face)
    and rating.carries(object.grams(), pads.sum(pad => pad.width * pad.height))
    and padding.bears_fully(pads, object.block().outline(@face))
    and every zone in object.zones {
      if zone.face == @face {
        every pad in pads { padding.share_nothing(pad, zone.rect()) }
      }
    }
}

// Its need is that of this object in this packing. Pads meet that need, or a flag is deserved.
spec fn Cushion.is_for(self, object: Object, packing: Packing) -> Bool {
  @foam == packing.foam_for(@face)
    and @need.face == object.block().outline(@face)
    and @need.zones == object.zones.filter(zone => zone.face == @face).map(zone => zone.rect())
    and @need.weight == object.grams()
    and @need.rating == foam.rating(@foam, packing.thickness_for(@face))
    and @need.thickness == packing.thickness_for(@face).mm
    and match @padding {
      :padded(pads) => @need.is_met_by(pads)
      :flagged(flag) => @need.deserves(flag)
    }
}

// The foam parts on this face are its pads, one for one, each in its place on the object.
spec fn Cushion.is_placed(self, object: Block, among: [Part]) -> Bool {
  placed = among.filter(part => part.layer == :pads and part.face == @face)
  :padded(pads) = @padding else return placed.size == 0
  placed.size == pads.size and every at, part in placed {
    part.stock == :soft(@foam) and part.block.lies_on(object, @face, pads[at], @need.thickness)
  }
}

// A face that could have been padded is flagged only if it has an untouchable area and is short of
// room, and no single pad would do.
spec fn Cushion.is_judged_fairly(self, object: Object) -> Bool {
  :flagged(flag) = @padding else return true
  every pads: List<Rect> {
    if @need.is_met_by(pads) {
      flag is :too_heavy(_) and pads.size > 1 and any zone in object.zones { zone.face == @face }
    }
  }
}

// Nothing in the packing bears on a face but its own foam and thickness. Nor does the route.
pub spec fn Cushion.follows_its_pair(self, object: Object, packing: Packing) -> Bool {
  (kind, thickness) = (packing.foam_for(@face), packing.thickness_for(@face))
  cushion_of(object, @face, kind, thickness) returns _
    and cushion_of(object, @face, kind, thickness) == self
}

pub fn cushion(object: Object, packing: Packing, face: Face) -> Cushion {
  claim result.face == face and result.protects(object, packing)
  claim result.is_for(object, packing) and result.follows_its_pair(object, packing)

  cushion_of(object, face, packing.foam_for(face), packing.thickness_for(face))
}

pub fn cushion_of(object: Object, face: Face, kind: Foam, thickness: Thickness) -> Cushion {
  need = Need {
    face: object.block().outline(face),
    zones: object.zones_on(face).map(zone => zone.rect()),
    weight: object.grams(),
    rating: foam.rating(kind, thickness),
    thickness: thickness.mm,
  }

  Cushion { face, foam: kind, need, padding: need.plan() }
}

// The softest foam with which this face isn't flagged, at its own thickness.
pub fn foam_that_works(object: Object, packing: Packing, face: Face) -> Foam? {
  claim every kind: Foam {
    if cushion(
      object,
      Packing { foam: kind, thickness: packing.thickness_for(face) },
      face,
    ) returns tried {
      match result {
        none => tried.is_flagged()
        some(found) => Int(kind) > Int(found) or tried.is_flagged() == (kind != found)
      }
    }
  }

  thickness = packing.thickness_for(face)
  Foam.all.first_where(kind => {
    not cushion(object, Packing { foam: kind, thickness }, face).is_flagged()
  })
}

pub type Crate {
  pub readonly object: Object,
  pub readonly drop: DropHeight,
  pub readonly trolley: Offset,
  pub readonly stack: Stack,
  pub readonly cushions: List<Cushion>,
  pub readonly parts: List<Part>,
  pub readonly passages: List<Passage>,
}
  // All six faces are there, so none can be left out of the findings.
  claim @cushions.size == Face.all.size and every at, it in @cushions { Int(it.face) == at }
  // The object is weighed as it was entered, and isn't one of the parts.
  claim every part in @parts { part.layer != :object }

// This block lies against no square millimetre of the object that's marked by this zone.
spec fn spares(piece: Block, object: Block, zone: Zone) -> Bool {
  every point: Point {
    place = object.place_of(point, zone.face)
    not (piece.fills(point)
      and place.out == 0
      and zone.marks(place.across, place.up)
      and object.outline(zone.face).covers(place.across, place.up))
  }
}

pub fn build(plan: Design) -> Crate {
  claim every at, it in result.cushions {
    it.face == Face.all[at] and it.protects(plan.object, plan.packing)
  }

  claim result.object == plan.object and result.stack.object == plan.object.block()
  claim result.drop == plan.route.drop and result.trolley == plan.route.trolley
  claim every it in result.cushions { it.is_for(plan.object, plan.packing) }
  claim every it in result.cushions { it.follows_its_pair(plan.object, plan.packing) }
  claim every it in result.cushions { it.is_judged_fairly(plan.object) }

  // The pads that are drawn, weighed and cut are those same pads, and no others.
  claim every it in result.cushions { it.is_placed(result.stack.object, result.parts) }

  // No part of any kind lies against an untouchable area.
  claim every part in result.parts {
    every zone in plan.object.zones { spares(part.block, plan.object.block(), zone) }
  }

  // No part takes the object's room, or sticks out past the size that the doors are checked for.
  claim every part in result.parts {
    part.block.is_between(result.stack.object, result.stack.outside)
  }

  // The layers that are added up are those that are built.
  claim result.stack.is_nested(plan.packing) and parts.has_every_panel(result.parts, result.stack)
  claim every axis: block.Axis {
    result.stack.outside.length(axis)
      == Layer.all.sum(layer => layers.added(plan.object, plan.packing, layer, axis))
  }

  // Each of the route's doors is checked in turn, against the outside size on the trolley.
  claim result.passages.size == plan.route.doors.size
  claim every at, it in result.passages {
    it.door == plan.route.doors[at]
      and it.measures(result.stack.outside, plan.route.trolley)
      and it.is_roomiest_way(result.stack.outside, plan.object.keeps_upright, plan.route.trolley)
  }

  claim if plan.object.keeps_upright {
    every it in result.passages { it.pose.up == :height }
  }

  stack = layers.stack(plan.object, plan.packing)
  cushions = Face.all.map(face => cushion(plan.object, plan.packing, face))
  prove every it in cushions { it.is_judged_fairly(plan.object) } by {
    deserved_flag_is_fair(it, plan.object, plan.packing)
  }

  Crate {
    object: plan.object,
    drop: plan.route.drop,
    trolley: plan.route.trolley,
    stack,
    parts: all_parts(plan.object, stack, plan.packing, cushions),
    cushions,
    passages: doors.travel(stack.outside, plan.object.keeps_upright, plan.route),
  }
}

fn all_parts(object: Object, stack: Stack, packing: Packing, cushions: [Cushion]) -> List<Part> {
  proved require every at, it in cushions { Int(it.face) == at }
  proved require stack.object == object.block() and stack.is_nested(packing)
  proved require every it in cushions {
    it.protects(object, packing) and it.need.thickness == packing.thickness_for(it.face).mm
  }

  claim every it in cushions { it.is_placed(stack.object, result) }
  claim every part in result {
    part.layer != :object and is_harmless(part.block, object, stack)
  }

  claim parts.has_every_panel(result, stack)

  var pads = List<Part>()
  for at, next in cushions {
    invariant every part in pads { Int(part.face) < at }
    invariant every it in cushions[..at] { it.is_placed(stack.object, pads) }

    invariant every part in pads {
      part.layer == :pads and is_harmless(part.block, object, stack)
    }

    more = pad_parts(stack, next)
    prove every index, part in more { is_harmless(part.block, object, stack) } by {
      pad_is_harmless(next, index, part.block, object, packing, stack)
    }

    pads += more
  }

  casing = parts.casing(stack, packing)

  prove every it in cushions { it.is_placed(stack.object, pads + casing) } by {
    joining_keeps_placed(it, stack.object, pads, casing)
  }

  pads + casing
}

fn pad_parts(stack: Stack, of: Cushion) -> List<Part> {
  claim every part in result { part.layer == :pads and part.face == of.face }
  claim of.is_placed(stack.object, result)

  slabs = of.pads().map(pad => stack.object.slab(of.face, pad, of.need.thickness))
  slabs.map(slab => Part { layer: :pads, face: of.face, stock: :soft(of.foam), block: slab })
}

pub fn Crate.cushion_on(self, face: Face) -> Cushion {
  claim result.face == face and @cushions.has(result)

  @cushions[Int(face)]
}

// A flagged face has no shock, so it's never over.
pub fn Crate.is_over_fragility(self, on: Cushion) -> Bool {
  on.shock(@drop) is some(felt) and not @object.can_take(felt)
}

// This face would feel this much, none of the others more, and none that comes before it as much.
spec fn Crate.is_worst(self, face: Face, most: Int) -> Bool {
  @cushions[Int(face)].shock(@drop) == most and every it in @cushions {
    it.shock(@drop) is some(felt) and (felt < most or (felt == most and Int(it.face) >= Int(face)))
  }
}

// The face that would feel the most, and how much. It isn't known while any face is flagged.
pub fn Crate.worst_shock(self) -> (Face, Int)? {
  claim (result is none) == any it in @cushions { it.padding is :flagged(_) }
  claim if result is some((face, most)) { @is_worst(face, most) }

  shocks = @cushions.map(it => it.shock(@drop))
  var worst = 0, most = try shocks[0]
  for at, shock in shocks {
    // It's the first of the highest so far.
    invariant 0 <= worst <= at and worst < shocks.size and shocks[worst] == most
    invariant every earlier in 0..at {
      shocks[earlier] is some(felt) and (felt < most or (felt == most and earlier >= worst))
    }

    felt = try shock
    if felt > most { (worst, most) = (at, felt) }
  }

  (@cushions[worst].face, most)
}

// A cubic millimetre weighs a microgram for each kilogram that a cubic metre does.
spec fn exact_micrograms(part: Part) -> Int {
  Block { x, y, z } = part.block
  density = match part.stock {
    :soft(kind) => kind.density
    :rigid(material) => material.density
  }

  (x.to - x.from) * (y.to - y.from) * (z.to - z.from) * density
}

fn micrograms(part: Part) -> Int {
  claim result == exact_micrograms(part)

  part.block.volume() * part.stock.density()
}

spec fn in_micrograms(kilograms: Hundredths) -> Int { kilograms.units * 10 * 1000 * 1000 }

// A layer's weight in kilograms. It's rounded up, so that the gross weight is never understated.
pub fn Crate.weight_of(self, layer: Layer) -> Hundredths {
  spec exact = @parts.filter(part => part.layer == layer).sum(exact_micrograms)
  claim if layer == :object {
    result == @object.weight
  } else {
    0 <= in_micrograms(result) - exact < 10_000_000
  }

  if layer == :object { return @object.weight }
  pieces = @parts.filter(part => part.layer == layer)
  Hundredths.units(pieces.sum(micrograms).ceil_div(10_000_000))
}

pub fn Crate.gross_weight(self) -> Hundredths {
  // It's the object and every part, never understated, and over by less than 60 g.
  spec exact = in_micrograms(@object.weight) + @parts.sum(exact_micrograms)
  claim 0 <= in_micrograms(result) - exact < 60_000_000

  proof layers_hold_every_part(@parts)
  Layer.all.sum(layer => @weight_of(layer))
}
