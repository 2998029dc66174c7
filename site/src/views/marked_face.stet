// The editor's drawing of one face, with a number on each untouchable area.
import ../drawing/frame { Frame }
import ../rules/block { Face }
import ../rules/cushioning
import ../rules/design { Object, Zone }
import ../rules/marking { Drag }
import ../workshop
import ./faces { EdgeLabels, FaceMap }

pub const picture_size = 360.0
const margin = 20.0
const number_radius = 10.0

pub fn fitted(object: Object, face: Face) -> Frame {
  Frame(object.block().outline(face), picture_size, picture_size, margin)
}

// The id of the uppermost area whose number is drawn at this place in the picture.
pub fn numbered_at(zones: [Zone], fit: Frame, x: F64, y: F64) -> u32? {
  numbered = zones.last_where(zone => {
    place = fit.place(zone.rect())
    (x - place.middle_x()).hypot(y - place.middle_y()) <= number_radius
  })

  numbered?.id
}

fn dragged(take object: Object, drag: Drag?) -> Object {
  if drag is some(moving) { moving.apply(edit object) }
  object
}

// The pads make way during a drag, though the design hasn't changed yet.
pub view MarkedFace(face: Face, drag: Drag?) {
  live object = dragged(workshop.plan.object, drag)
  live cushion = cushioning.cushion(@object, workshop.plan.packing, face)
  live fit = fitted(@object, face)

  <FaceMap cushion={@cushion} fit={@fit}/>
  <EdgeLabels face={face} outline={@cushion.need.face} fit={@fit}/>
  for at, zone in @object.zones_on(face) {
    place = @fit.place(zone.rect())
    <g class="zone-number" transform="translate({place.middle_x()} {place.middle_y()})">
      <circle r={number_radius}/><text y="4.5">"{at + 1}"</text>
    </g>
  }
}
