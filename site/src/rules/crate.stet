// Works out the whole crate from a design.
import ./block { Face }
import ./design { Design, Hundredths, Object, Packing }
import ./doors { Passage }
import ./foam { Foam }
import ./layers { Layer, Stack }
import ./layouts
import ./padding { Need, Padding }
import ./parts { Part }
import ./rect { Rect }

// The foam on one face of the object.
pub data Cushion { key face: Face, foam: Foam, need: Need, padding: Padding }

// A flagged face has no pads.
pub fn Cushion.pads(self) -> List<Rect> {
  if @padding is :padded(pads) { pads } else { [] }
}

pub fn Cushion.area(self) -> Int { padding.total_area(@pads()) }

pub fn Cushion.is_flagged(self) -> Bool { @padding is :flagged(_) }

pub fn Cushion.is_lopsided(self) -> Bool {
  not @is_flagged() and not layouts.is_steady(@need.face, @pads())
}

// The static load on the pads, in pascals.
pub fn Cushion.load(self) -> F64? {
  if @is_flagged() { none } else { foam.load(@need.weight, @area()) }
}

// No pad rests on an area that the registrar marked, and unless the face is flagged, the weight
// that she entered loads its pads within the range of the foam that she chose.
spec fn Cushion.protects(self, object: Object, packing: Packing) -> Bool {
  :padded(pads) = @padding else return true
  rating = foam.rating(packing.foam_for(@face), packing.thickness)
  @foam == packing.foam_for(@face)
    and rating.carries(object.grams(), pads.sum(pad => pad.width * pad.height))
    and padding.bears_fully(pads, object.block().outline(@face))
    and every zone in object.zones {
      if zone.face == @face {
        every pad in pads { padding.share_nothing(pad, zone.rect()) }
      }
    }
}

pub fn cushion(object: Object, packing: Packing, face: Face) -> Cushion {
  claim result.face == face and result.protects(object, packing)

  kind = packing.foam_for(face)
  need = Need {
    face: object.block().outline(face),
    zones: object.zones_on(face).map(zone => zone.rect()),
    weight: object.grams(),
    rating: foam.rating(kind, packing.thickness),
    thickness: packing.thickness.mm,
  }

  Cushion { face, foam: kind, need, padding: need.plan() }
}

// The softest foam with which this face isn't flagged.
pub fn foam_that_works(object: Object, packing: Packing, face: Face) -> Foam? {
  Foam.all.first_where(kind => {
    not cushion(object, Packing { foam: kind, thickness: packing.thickness }, face).is_flagged()
  })
}

pub type Crate {
  pub readonly object: Object,
  pub readonly stack: Stack,
  pub readonly cushions: List<Cushion>,
  pub readonly parts: List<Part>,
  pub readonly passages: List<Passage>,
}

pub fn build(plan: Design) -> Crate {
  claim result.cushions.size == Face.all.size
  claim every at, it in result.cushions {
    it.face == Face.all[at] and it.protects(plan.object, plan.packing)
  }

  claim every axis: block.Axis {
    result.stack.outside.length(axis)
      == Layer.all.sum(layer => layers.added(plan.object, plan.packing, layer, axis))
  }

  // Each of the route's doors is checked in turn, against the outside size on the trolley.
  claim result.passages.size == plan.route.doors.size
  claim every at, it in result.passages {
    it.door == plan.route.doors[at]
      and it.measures(result.stack.outside, plan.route.trolley)
      and it.is_best(result.stack.outside, plan.object.keeps_upright, plan.route.trolley)
  }

  claim if plan.object.keeps_upright {
    every it in result.passages { it.pose.up == :height }
  }

  stack = layers.stack(plan.object, plan.packing)
  cushions = Face.all.map(face => cushion(plan.object, plan.packing, face))
  Crate {
    object: plan.object,
    stack,
    parts: cushions.flat_map(it => pad_parts(stack, it)) + parts.casing(stack, plan.packing),
    cushions,
    passages: doors.travel(stack.outside, plan.object.keeps_upright, plan.route),
  }
}

fn pad_parts(stack: Stack, of: Cushion) -> List<Part> {
  slabs = of.pads().map(pad => stack.object.slab(of.face, pad, of.need.thickness))
  slabs.map(slab => Part { layer: :pads, face: of.face, stock: :soft(of.foam), block: slab })
}

pub fn Crate.cushion_on(self, face: Face) -> Cushion { @cushions[Int(face)] }

// A layer's weight in kilograms. It's rounded up, so that the gross weight is never understated.
pub fn Crate.weight_of(self, layer: Layer) -> Hundredths {
  if layer == :object { return @object.weight }
  pieces = @parts.filter(part => part.layer == layer)
  micrograms = pieces.sum(part => part.block.volume() * part.stock.density())
  Hundredths.units(micrograms.ceil_div(10_000_000))
}

pub fn Crate.gross_weight(self) -> Hundredths { Layer.all.sum(layer => @weight_of(layer)) }
