// Flat drawings of the object's faces, with their pads and untouchable areas.
import icons { Icon }
import ../drawing/frame { Frame, Placed }
import ../rules/cushioning { Cushion }
import ../selection
import ../workshop

pub view Area(at: Placed, ...rect) {
  <rect x={at.x} y={at.y} width={at.width} height={at.height} .../>
}

pub view FaceMap(cushion: Cushion, fit: Frame) {
  <Area class="face" class.flagged={cushion.is_flagged()} at={fit.place(cushion.need.face)}/>
  for at, zone in cushion.need.zones key at { <Area class="paint-zone" at={fit.place(zone)}/> }
  for at, pad in cushion.pads() key at {
    <Area class="facet pad paint-{cushion.foam.name}" at={fit.place(pad)}/>
  }
}

pub view FacePicker() {
  <div class="face-picker" role="group" aria-label="Face">
    for cushion in workshop.built.cushions {
      is_over = workshop.built.is_over_fragility(cushion)
      <button
        class="plain"
        aria-pressed={selection.face == cushion.face}
        on.click={selection.show_face(cushion.face)}
      >
        <svg class="thumbnail" viewBox="0 0 90 56" aria-hidden="true">
          <FaceMap cushion={cushion} fit={Frame(cushion.need.face, 90.0, 56.0, 2.0)}/>
        </svg>
        <span class.danger={cushion.is_flagged() or is_over}>
          {cushion.face.label}
          if cushion.is_flagged() {
            <Icon name={icons.flag}/><span class="sr-only">", flagged"</span>
          } else if is_over {
            <Icon name={icons.flag}/><span class="sr-only">", too much shock"</span>
          }
        </span>
      </button>
    }
  </div>
}
