// Flat drawings of the object's faces, with their pads and untouchable areas.
import icons { Icon }
import ../drawing/frame { Frame }
import ../rules/block { Face }
import ../rules/cushioning { Cushion }
import ../rules/rect { Rect }
import ../selection
import ../words
import ../workshop
import ./rectangle { Rectangle }

pub view FaceMap(cushion: Cushion, fit: Frame) {
  <Rectangle class="face" class.flagged={cushion.is_flagged()} at={fit.place(cushion.need.face)}/>
  for at, zone in cushion.need.zones key at { <Rectangle class="paint-zone" at={fit.place(zone)}/> }
  for at, pad in cushion.pads() key at {
    <Rectangle class="facet pad paint-{cushion.foam.name}" at={fit.place(pad)}/>
  }
}

// The faces that meet the left and the bottom edges of this one's drawing.
table neighbours(face: Face) -> (Face, Face) {
  :front  => (:left, :bottom)
  :back   => (:right, :bottom)
  :left   => (:back, :bottom)
  :right  => (:front, :bottom)
  :top    => (:left, :front)
  :bottom => (:left, :back)
}

pub view EdgeLabels(face: Face, outline: Rect, fit: Frame) {
  (left, below) = neighbours(face)
  at = fit.place(outline)

  <text class="note" x={at.middle_x()} y={at.y + at.height + 15.0}>
    "{below.name} edge, {words.mm(outline.width)}"
  </text>
  <text class="note" transform="translate({at.x - 7.0} {at.middle_y()}) rotate(-90)">
    "{left.name} edge, {words.mm(outline.height)}"
  </text>
}

pub view FacePicker() {
  <div class="face-picker" role="group" aria-label="Face">
    for cushion in workshop.built.cushions {
      is_over = workshop.built.is_over_fragility(cushion)
      <button
        class="plain"
        aria-pressed={selection.face == cushion.face}
        on.click={selection.show_face(cushion.face)}
      >
        <svg class="thumbnail" viewBox="0 0 90 56" aria-hidden="true">
          <FaceMap cushion={cushion} fit={Frame(cushion.need.face, 90.0, 56.0, 2.0)}/>
        </svg>
        <span class.danger={cushion.is_flagged() or is_over}>
          {cushion.face.label}
          if cushion.is_flagged() {
            <Icon name={icons.flag}/><span class="sr-only">", flagged"</span>
          } else if is_over {
            <Icon name={icons.flag}/><span class="sr-only">", too much shock"</span>
          }
        </span>
      </button>
    }
  </div>
}
