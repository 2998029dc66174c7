// The foam on one face of the object: its pads or its flag, and the load and shock that they give.
import ./block { Face }
import ./design { DropHeight, Object, Packing }
import ./foam { Foam, Thickness }
import ./padding { Need, Padding }
import ./rect { Rect }
import ./stance

pub data Cushion { key face: Face, foam: Foam, need: Need, padding: Padding }

// A flagged face has no pads.
pub fn Cushion.pads(self) -> List<Rect> {
  if @padding is :padded(pads) { pads } else { [] }
}

pub fn Cushion.area(self) -> Int { padding.total_area(@pads()) }

pub fn Cushion.is_flagged(self) -> Bool { @padding is :flagged(_) }

pub fn Cushion.is_lopsided(self) -> Bool {
  not @is_flagged() and @need.balance_on(@pads()) != :even
}

pub fn Cushion.has_narrow_stance(self) -> Bool {
  not @is_flagged() and stance.is_narrow(@need.face, @pads())
}

// Whether the same foam would pad this face at some lesser thickness. Each has its own range, so
// the thinnest may fail where another works.
pub fn Cushion.works_thinner(self) -> Bool {
  Thickness.all.filter(it => it.mm < @need.thickness).any(thinner => {
    Need { ..copy @need, rating: foam.rating(@foam, thinner), thickness: thinner.mm }.gets_pads()
  })
}

// The static load on the pads, in pascals.
pub fn Cushion.load(self) -> F64? {
  if @is_flagged() { none } else { foam.load(@need.weight, @area()) }
}

// What the object would feel if it were dropped on this face, in whole G.
pub fn Cushion.shock(self, drop: DropHeight) -> Int? {
  claim (result is none) == (@padding is :flagged(_))

  foam.whole_g(foam.from_drop(@need.rating.shock_at(try @load()), drop))
}

// No pad rests on an area that the registrar marked, and unless the face is flagged, the weight
// that she entered loads its pads within the range of the foam that she chose.
pub spec fn Cushion.protects(self, object: Object, packing: Packing) -> Bool {
  :padded(pads) = @padding else return true
  rating = foam.rating(packing.foam_for(@face), packing.thickness_for(@face))
  @foam == packing.foam_for(@face)
    and rating.carries(object.grams(), pads.sum(pad => pad.width * pad.height))
    and padding.bears_fully(pads, object.block().outline(@face))
    and every zone in object.zones {
      if zone.face == @face {
        every pad in pads { padding.share_nothing(pad, zone.rect()) }
      }
    }
}

// Its need is that of this object in this packing. Pads meet that need, or a flag is deserved.
pub spec fn Cushion.is_for(self, object: Object, packing: Packing) -> Bool {
  @foam == packing.foam_for(@face)
    and @need.face == object.block().outline(@face)
    and @need.zones == object.zones.filter(zone => zone.face == @face).map(zone => zone.rect())
    and @need.weight == object.grams()
    and @need.rating == foam.rating(@foam, packing.thickness_for(@face))
    and @need.thickness == packing.thickness_for(@face).mm
    and match @padding {
      :padded(pads) => @need.is_met_by(pads)
      :flagged(flag) => @need.deserves(flag)
    }
}

// A face that could have been padded is flagged only if it has an untouchable area and is short of
// room, and no single pad would do.
pub spec fn Cushion.is_judged_fairly(self, object: Object) -> Bool {
  :flagged(flag) = @padding else return true
  every pads: List<Rect> {
    if @need.is_met_by(pads) {
      flag is :too_heavy(_) and pads.size > 1 and any zone in object.zones { zone.face == @face }
    }
  }
}

// Nothing in the packing bears on a face but its own foam and thickness. Nor does the route.
pub spec fn Cushion.follows_its_pair(self, object: Object, packing: Packing) -> Bool {
  (kind, thickness) = (packing.foam_for(@face), packing.thickness_for(@face))
  cushion_of(object, @face, kind, thickness) returns _
    and cushion_of(object, @face, kind, thickness) == self
}

pub fn cushion(object: Object, packing: Packing, face: Face) -> Cushion {
  claim result.face == face and result.protects(object, packing)
  claim result.is_for(object, packing) and result.follows_its_pair(object, packing)

  cushion_of(object, face, packing.foam_for(face), packing.thickness_for(face))
}

pub fn cushion_of(object: Object, face: Face, kind: Foam, thickness: Thickness) -> Cushion {
  need = Need {
    face: object.block().outline(face),
    zones: object.zones_on(face).map(zone => zone.rect()),
    weight: object.grams(),
    rating: foam.rating(kind, thickness),
    thickness: thickness.mm,
  }

  Cushion { face, foam: kind, need, padding: need.plan() }
}

// The softest foam with which this face isn't flagged, at its own thickness.
pub fn foam_that_works(object: Object, packing: Packing, face: Face) -> Foam? {
  claim every kind: Foam {
    if cushion(
      object,
      Packing { foam: kind, thickness: packing.thickness_for(face) },
      face,
    ) returns tried {
      match result {
        none => tried.is_flagged()
        some(found) => Int(kind) > Int(found) or tried.is_flagged() == (kind != found)
      }
    }
  }

  thickness = packing.thickness_for(face)
  Foam.all.first_where(kind => {
    not cushion(object, Packing { foam: kind, thickness }, face).is_flagged()
  })
}

pub proof fn deserved_flag_is_fair(of: Cushion, object: Object, packing: Packing) {
  require of.is_for(object, packing)
  claim of.is_judged_fairly(object)

  :flagged(flag) = of.padding else return
  prove every pads: List<Rect> {
    if of.need.is_met_by(pads) {
      flag is :too_heavy(_) and pads.size > 1 and of.need.zones.size > 0
    }
  } by {
    padding.flag_is_needed(of.need, flag, pads)
  }
}
