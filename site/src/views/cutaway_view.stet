// The cutaway, which can be turned and opened.
import ../drawing/camera { Camera, Facing, Spot, picture_height, picture_width }
import ../drawing/cutaway { Dimension, Paint, Shape }
import ../rules/crate { Crate }
import ../rules/design { Sketch }
import ./sketches

pub view Cutaway(of: Crate) {
  // Where the camera stands, in degrees. The page calls it "Turn".
  var bearing = 32.0
  var opening = 88
  var is_dragging = false

  live facing = Facing.at(@bearing)
  live solids = cutaway.far_to_near(of, @facing)
  live eye = Camera(of.stack.outside, @bearing)

  fn swing_by(degrees: F64) {
    swung = @bearing + degrees
    @bearing = swung - 360.0 * (swung / 360.0).round()
  }

  <figure class="cutaway holds-{of.object.sketch.name}">
    <svg
      viewBox="0 0 {picture_width} {picture_height}"
      role="img"
      aria-label="A cutaway of the crate"
      on.pointerdown={@is_dragging = event.button == 0}
      on.pointermove={if @is_dragging { swing_by(-event.dx / 2.0) }}
      on.pointerup={@is_dragging = false}
      on.pointercancel={@is_dragging = false}
    >
      for at, shape in cutaway.shapes(of, @solids, @eye, @opening) key at {
        <Drawn shape={shape} sketch={of.object.sketch}/>
      }
      for line in cutaway.dimensions(of.stack.outside, @eye) { <DimensionLine line={line}/> }
    </svg>
    <div class="sliders">
      <label>"Cut open" <input type="range" min="0" max="100" value={edit @opening}/></label>
      <label>
        "Turn" <input type="range" min="-180" max="180" step="any" value={edit @bearing}/>
      </label>
    </div>
  </figure>
}

view Drawn(shape: Shape, sketch: Sketch) {
  match shape {
    :facet(paint, axis, corners) => <polygon
      class="facet paint-{paint_name(paint)} shade-{axis.name}"
      points={points(corners)}
    />
    :sketch(
      at, right, down,
    ) => <g transform="matrix({right.x - at.x} {right.y - at.y} {down.x - at.x} {down.y - at.y} {at.x} {at.y})">
      <sketches.Picture sketch={sketch}/>
    </g>
  }
}

fn paint_name(paint: Paint) -> Literal {
  match paint {
    :object => "object"
    :zone => "zone"
    :stock(stock) => stock.code()
  }
}

fn points(corners: [Spot]) -> Text {
  corners.map(it => "{it.x.to_fixed(1)},{it.y.to_fixed(1)}").join(" ")
}

view DimensionLine(line: Dimension) {
  (x, y) = ((line.from.x + line.to.x) / 2.0, (line.from.y + line.to.y) / 2.0)

  <g class="dimension">
    <line x1={line.from.x} y1={line.from.y} x2={line.to.x} y2={line.to.y}/>
    <circle cx={line.from.x} cy={line.from.y} r="2.5"/>
    <circle cx={line.to.x} cy={line.to.y} r="2.5"/>
    <rect x={x - 25.0} y={y - 8.0} width="50" height="22" rx="11"/>
    <text x={x} y={y + 8.0}>{line.mm.with_commas()}</text>
  </g>
}

// The hatching that marks an untouchable area in every drawing.
pub view Hatching() {
  <svg class="definitions" aria-hidden="true">
    <pattern
      id="hatching"
      width="8"
      height="8"
      patternUnits="userSpaceOnUse"
      patternTransform="rotate(45)"
    >
      <rect width="8" height="8" fill="#ffd9d055"/>
      <rect width="1.5" height="8" fill="#d63320aa"/>
    </pattern>
  </svg>
}
