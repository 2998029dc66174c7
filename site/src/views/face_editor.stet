// One face, on which untouchable areas are drawn and moved.
import ../drawing/frame { Frame }
import ../rules/block { Face }
import ../rules/cushioning
import ../rules/design { Object }
import ../rules/marking { Drag }
import ../rules/rect { Rect }
import ../words
import ../workshop
import ./faces { FaceMap }

const picture_size = 360.0
const margin = 20.0
const number_radius = 10.0

// A press that strays less than this many pixels is a click, and marks nothing.
const click_slack = 4.0

// The faces that meet the left and the bottom edges of this one's drawing.
table neighbours(face: Face) -> (Face, Face) {
  :front  => (:left, :bottom)
  :back   => (:right, :bottom)
  :left   => (:back, :bottom)
  :right  => (:front, :bottom)
  :top    => (:left, :front)
  :bottom => (:left, :back)
}

data Press { pointer: Int, is_mouse: Bool, x: F64, y: F64 }

fn dragged(take object: Object, drag: Drag?) -> Object {
  if drag is some(moving) { moving.apply(edit object) }
  object
}

pub view FaceEditor(face: Face) {
  var press: Press? = none
  var drag: Drag? = none

  // A finger scrolls the page, but for the one drag that this is switched on for.
  var draws_with_finger = false

  // The pads make way during a drag, but the design changes only when it ends.
  live object = dragged(workshop.plan.object, @drag)
  live cushion = cushioning.cushion(@object, workshop.plan.packing, face)
  live fit = Frame(@cushion.need.face, picture_size, picture_size, margin)

  fn begin(pointer: PointerEvent) {
    if pointer.button != 0 or @press is not none { return }
    if pointer.touch and not @draws_with_finger { return }
    is_mouse = not pointer.touch and not pointer.pen
    @press = Press { pointer: pointer.id, is_mouse, x: pointer.x, y: pointer.y }
  }

  fn follow(pointer: PointerEvent) {
    start = @press else return
    if pointer.id != start.pointer { return }
    if @drag is none and (pointer.x - start.x).hypot(pointer.y - start.y) < click_slack { return }
    zoom = picture_size / pointer.width
    (x, y) = (start.x * zoom, start.y * zoom)
    numbered = workshop.plan.object.zones_on(face).last_where(zone => {
      place = @fit.place(zone.rect())
      (x - place.middle_x()).hypot(y - place.middle_y()) <= number_radius
    })

    to = @fit.measure(pointer.x * zoom, pointer.y * zoom)
    @drag = Drag { face, from: @fit.measure(x, y), to, on_number: numbered?.id }
  }

  fn finish(pointer: PointerEvent) {
    if @press?.pointer != pointer.id { return }
    if @drag is some(done) {
      workshop.change(it => done.apply(edit it.object))
      end_drag()
    } else {
      @press = none
    }
  }

  fn end_drag() {
    if @press is some(ended) and not ended.is_mouse { @draws_with_finger = false }
    (@press, @drag) = (none, none)
  }

  <div>
    <label class="finger-switch screen-only">
      <input type="checkbox" role="switch" checked={edit @draws_with_finger}/>
      "Draw with a finger"
    </label>
    <svg
      class="face-editor"
      class.takes-finger={@draws_with_finger}
      viewBox="0 0 {picture_size} {picture_size}"
      role="img"
      aria-label="The {face.name} face"
      tabindex="-1"
      on.pointerdown={begin(event)}
      on.pointermove={follow(event)}
      on.pointerup={finish(event)}
      on.pointercancel={if @press?.pointer == event.id { end_drag() }}
      on.keydown.escape={end_drag()}
    >
      <FaceMap cushion={@cushion} fit={@fit}/>
      <EdgeLabels face={face} outline={@cushion.need.face} fit={@fit}/>
      for at, zone in @object.zones_on(face) {
        place = @fit.place(zone.rect())
        <g class="zone-number" transform="translate({place.middle_x()} {place.middle_y()})">
          <circle r={number_radius}/><text y="4.5">"{at + 1}"</text>
        </g>
      }
    </svg>
  </div>
}

pub view EdgeLabels(face: Face, outline: Rect, fit: Frame) {
  (left, below) = neighbours(face)
  at = fit.place(outline)

  <text class="note" x={at.middle_x()} y={at.y + at.height + 15.0}>
    "{below.name} edge, {words.mm(outline.width)}"
  </text>
  <text class="note" transform="translate({at.x - 7.0} {at.middle_y()}) rotate(-90)">
    "{left.name} edge, {words.mm(outline.height)}"
  </text>
}
