// One face, on which untouchable areas are drawn and moved.
import ../rules/block { Face }
import ../rules/design { Object }
import ../rules/marking { Drag }
import ../workshop
import ./marked_face { MarkedFace, picture_size }

pub view FaceEditor(face: Face) {
  // A view starts afresh when its key changes. That's what switches the finger off, and drops any
  // drag, when she goes to another face.
  <WithFingerSwitch key={face} face={face}/>
}

// A finger scrolls the page, but for the one drag that the switch is on for.
view WithFingerSwitch(face: Face) {
  var draws_with_finger = false

  <div>
    <label class="finger-switch screen-only">
      <input type="checkbox" role="switch" checked={edit @draws_with_finger}/>
      "Draw with a finger"
    </label>
    <DragSurface
      face={face}
      takes_finger={@draws_with_finger}
      on.drag_used={@draws_with_finger = false}
    />
  </div>
}

// A press that strays less than this many pixels is a click, and marks nothing.
const click_slack = 4.0

// Where a pointer went down, in pixels. Any other pointer is ignored until it's lifted.
data Press { pointer: Int, is_mouse: Bool, x: F64, y: F64 }

type Gesture = idle | pressed(Press) | dragging(Press, Drag)

fn Gesture.press(self) -> Press? {
  match self {
    :idle => none
    :pressed(start) | :dragging(start, _) => start
  }
}

fn Gesture.drag(self) -> Drag? {
  if self is :dragging(_, so_far) { so_far } else { none }
}

// The drag from a press to where its pointer is now.
fn drag_from(start: Press, pointer: PointerEvent, object: Object, face: Face) -> Drag {
  (fit, zoom) = (marked_face.fitted(object, face), picture_size / pointer.width)
  (x, y) = (start.x * zoom, start.y * zoom)
  Drag {
    face,
    from: fit.measure(x, y),
    to: fit.measure(pointer.x * zoom, pointer.y * zoom),
    on_number: marked_face.numbered_at(object.zones_on(face), fit, x, y),
  }
}

// The design changes only when a drag is let go. `on.drag_used` hears when a finger's or a pen's
// drag is let go or called off, but not of a tap.
view DragSurface(face: Face, takes_finger: Bool, on.drag_used) {
  var gesture = Gesture.idle

  live drag = @gesture.drag()

  fn begin(pointer: PointerEvent) {
    if pointer.button != 0 or @gesture is not :idle { return }
    if pointer.touch and not takes_finger { return }
    is_mouse = not pointer.touch and not pointer.pen
    @gesture = :pressed(Press { pointer: pointer.id, is_mouse, x: pointer.x, y: pointer.y })
  }

  fn follow(pointer: PointerEvent) {
    start = @gesture.press() else return
    if pointer.id != start.pointer { return }
    strayed = (pointer.x - start.x).hypot(pointer.y - start.y)
    if @gesture is :pressed(_) and strayed < click_slack { return }
    @gesture = :dragging(start, drag_from(start, pointer, workshop.plan.object, face))
  }

  fn finish(pointer: PointerEvent) {
    if @gesture.press()?.pointer != pointer.id { return }
    if @drag is some(done) {
      workshop.change(it => done.apply(edit it.object))
      end_drag()
    } else {
      @gesture = :idle
    }
  }

  fn end_drag() {
    if @gesture.press() is some(start) and not start.is_mouse { on.drag_used() }
    @gesture = :idle
  }

  <svg
    class="face-editor"
    class.takes-finger={takes_finger}
    viewBox="0 0 {picture_size} {picture_size}"
    role="img"
    aria-label="The {face.name} face"
    tabindex="-1"
    on.pointerdown={begin(event)}
    on.pointermove={follow(event)}
    on.pointerup={finish(event)}
    on.pointercancel={if @gesture.press()?.pointer == event.id { end_drag() }}
    on.keydown.escape={end_drag()}
  >
    <MarkedFace face={face} drag={@drag}/>
  </svg>
}
