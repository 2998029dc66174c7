// All that the registrar enters. Everything else is worked out from a Design.
import json { Json }
import ./block { Block, Face, Point }
import ./foam { Foam, Grams, Thickness }
import ./materials { InnerBox, Insulation, Plywood, Skids }
import ./rect { Rect }

// The search for clear room slows as areas are added, so there's a limit to them.
pub const max_zones = 60

// The limits on what can be entered, in millimetres.
pub const min_length = 10
pub const max_length = 5000
pub const min_opening = 100
pub const max_opening = 20_000
pub const min_drop = 100
pub const max_drop = 1500

// A turn measures an area from another corner. The largest area, at the furthest place that can be
// entered, then starts nearly this far before its face.
const max_reach = 2 * max_length

// The limits on a fragility, in G.
pub const min_fragility = 10
pub const max_fragility = 200

// The limits on a weight, in kilograms.
pub const min_weight: Hundredths = 0.01
pub const max_weight: Hundredths = 1000

pub type Length = Int where min_length <= it <= max_length
pub type Offset = Int where 0 <= it <= max_length
pub type Position = Int where -max_reach <= it <= max_reach
pub type Extent = Int where 1 <= it <= max_length
pub type Opening = Int where min_opening <= it <= max_opening
pub type DropHeight = Int where min_drop <= it <= max_drop
pub type Fragility = Int where min_fragility <= it <= max_fragility
pub type Hundredths = Decimal(2)
pub type Kilograms = Hundredths where min_weight <= it <= max_weight

// An untouchable area, measured from the bottom left corner of its face. It may run off any edge.
pub data Zone is Json {
  key id: u32,
  face: Face,
  name: Text,
  x: Position,
  y: Position,
  width: Extent,
  height: Extent,
}

// Whether the registrar marked the square millimetre that's this far across and up its face.
pub spec fn Zone.marks(self, across: Int, up: Int) -> Bool {
  0 <= across - @x < @width and 0 <= up - @y < @height
}

pub fn Zone.rect(self) -> Rect {
  claim every across: Int {
    every up: Int { result.covers(across, up) == @marks(across, up) }
  }

  Rect { x: @x, y: @y, width: @width, height: @height }
}

pub fn Zone.title(self) -> Text {
  if @name.is_blank() { "Unnamed area" } else { @name }
}

// The picture on the object's front, which changes no figure.
pub type Sketch = plain | clock | painting | relief | beetle

// Where the object's own top is as it lies in the crate, seen from the front.
pub type Turn = unturned | top_right | upside_down | top_left

// The object is taken to be a block, with its centre of gravity in the middle. `fragility` is the
// most shock that it can take. With none, shock isn't checked. Its sizes and its areas go by how it
// lies, so `turn` changes no figure.
pub data Object is Json {
  name: Text,
  width: Length,
  depth: Length,
  height: Length,
  weight: Kilograms,
  fragility: Fragility? = none,
  keeps_upright: Bool,
  sketch: Sketch = :plain,
  turn: Turn = :unturned,
  zones: List<Zone>,
} where zones.size <= max_zones and Set.of(zones.map(zone => zone.id)).size == zones.size

pub fn Object.title(self) -> Text {
  if @name.is_blank() { "Untitled object" } else { @name }
}

pub fn Object.block(self) -> Block {
  claim every it: Point {
    result.fills(it) == (0 <= it.x < @width and 0 <= it.y < @depth and 0 <= it.z < @height)
  }

  Block.sized(@width, @depth, @height)
}

pub fn Object.grams(self) -> Grams {
  // There are a thousand to the kilogram, however many decimal places a weight is given to.
  spec kilogram = Hundredths(1)
  claim result * kilogram.units == 1000 * @weight.units

  @weight.units * 10
}

pub fn Object.can_take(self, shock: Int) -> Bool {
  claim result == if @fragility is some(limit) { shock <= limit }

  limit = @fragility else return true
  shock <= limit
}

pub fn Object.zones_on(self, face: Face) -> List<Zone> { @zones.filter(zone => zone.face == face) }

pub fn Object.has_room_for_zone(self) -> Bool { @zones.size < max_zones }

// Does nothing if the object has all the areas that it can.
pub fn Object.add_zone(edit self, face: Face, area: Rect) {
  spec before = old @zones
  claim identical(self, Object { ..old self, zones: @zones })
  claim @zones.size == min(before.size + 1, max_zones) and @zones[..before.size] == before
  claim every zone in @zones[before.size..] { zone.face == face and zone.rect() == area }

  if not @has_room_for_zone() { return }
  Rect { x, y, width, height } = area
  id = unused_id(@zones.map(zone => zone.id))
  @zones.push(Zone { id, face, name: "", x, y, width, height })
}

// What goes round the object. `face_foams` has the faces that don't use the main `foam`, and
// `face_thicknesses` those that don't use the main `thickness`.
pub data Packing is Json {
  foam: Foam = :polyester,
  face_foams: Map<Face, Foam> = Map(),
  thickness: Thickness = :mm50,
  face_thicknesses: Map<Face, Thickness> = Map(),
  inner_box: InnerBox = :foam_board,
  insulation: Insulation = :mm25,
  plywood: Plywood = :mm12,
  skids: Skids = :forklift,
}

pub fn Packing.foam_for(self, face: Face) -> Foam {
  claim every other, kind in @face_foams { other != face or result == kind }
  claim @face_foams.has(face) or result == @foam

  @face_foams.get(face) else @foam
}

pub fn Packing.use_foam_everywhere(edit self, kind: Foam) {
  claim every face: Face { @foam_for(face) == kind }

  @foam = kind
  @face_foams.clear()
}

pub fn Packing.thickness_for(self, face: Face) -> Thickness {
  claim every other, own in @face_thicknesses { other != face or result == own }
  claim @face_thicknesses.has(face) or result == @thickness

  @face_thicknesses.get(face) else @thickness
}

pub fn Packing.use_thickness_everywhere(edit self, chosen: Thickness) {
  claim every face: Face { @thickness_for(face) == chosen }

  @thickness = chosen
  @face_thicknesses.clear()
}

// `depth` is the clear length behind the opening, as in a lift or a lorry. None means no limit.
pub data Door is Json {
  key id: u32,
  name: Text,
  width: Opening,
  height: Opening,
  depth: Opening? = none,
}

pub fn Door.title(self) -> Text {
  if @name.is_blank() { "Door {@id}" } else { @name }
}

// `trolley` is how far the crate rides above the floor, and `drop` is how far it might fall.
pub data Route is Json { doors: List<Door>, trolley: Offset = 0, drop: DropHeight = 750 }
  where Set.of(doors.map(door => door.id)).size == doors.size

// A new door is the size of an ordinary single one.
pub fn Route.add_door(edit self) {
  @doors.push(Door {
    id: unused_id(@doors.map(door => door.id)),
    name: "",
    width: 900,
    height: 2100,
  })
}

pub data Design is Json { object: Object, packing: Packing, route: Route }

fn unused_id(used: [u32]) -> u32 {
  var id: u32 = 1
  while used.has(id) { id += 1 }
  id
}
