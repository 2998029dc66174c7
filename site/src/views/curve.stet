// A foam's cushion curve, with the load on one face's pads marked on it.
import ../rules/cushioning { Cushion }
import ../rules/design { DropHeight, Fragility }
import ../rules/foam { Rating }
import ../words

const left = 36.0
const right = 352.0
const top = 22.0
const bottom = 176.0

// The load axis is logarithmic, and reaches this many times above and below the foam's best load.
const reach = 16.0

// The shock axis reaches this many times the foam's least shock. So the drop changes its figures,
// and not the curve's shape.
const headroom = 6.0

const ticks = [20, 50, 100, 200, 500, 1000, 2000, 5000, 10_000, 20_000, 50_000, 100_000, 200_000]

fn x_of(rating: Rating, pascals: F64) -> F64 {
  (left + right + (right - left) * (pascals / F64(rating.best)).ln() / reach.ln()) / 2.0
}

fn y_of(rating: Rating, shock: F64) -> F64 {
  bottom - (bottom - top) * shock / (F64(rating.shock) * headroom)
}

// Where a shock that's felt from this drop is drawn.
fn y_of_felt(rating: Rating, drop: DropHeight, felt: Int) -> F64 {
  y_of(rating, F64(felt) / foam.from_drop(1.0, drop))
}

fn curve_points(rating: Rating) -> Text {
  var points = List<Text>()
  for step in -60..=60 {
    pascals = F64(rating.best) * reach.pow(F64(step) / 60.0)
    y = y_of(rating, rating.shock_at(pascals))
    if y >= top {
      points.push("{x_of(rating, pascals).to_fixed(1)},{y.to_fixed(1)}")
    }
  }

  points.join(" ")
}

pub view Curve(cushion: Cushion, drop: DropHeight, fragility: Fragility?) {
  rating = cushion.need.rating
  (low, high) = (x_of(rating, F64(rating.low)), x_of(rating, F64(rating.high)))

  <svg
    class="curve"
    viewBox="0 0 360 212"
    role="img"
    aria-label="The cushion curve of {cushion.foam.label}"
  >
    <rect class="range" x={low} y={top} width={high - low} height={bottom - top}/>
    <text class="note" x={(left + low) / 2.0} y="14">"too much foam"</text>
    <text class="note" x={(low + high) / 2.0} y="14">"in range"</text>
    <text class="note" x={(high + right) / 2.0} y="14">"too little foam"</text>
    <Axes rating={rating} drop={drop}/>
    <polyline points={curve_points(rating)}/>
    if fragility is some(limit) { <Limit rating={rating} drop={drop} limit={limit}/> }
    <Marker
      class="lined"
      rating={rating}
      pascals={foam.load(cushion.need.weight, cushion.need.face.area())}
      label="Whole face"
      rise={-20.0}
    />
    if cushion.load() is some(pascals) {
      <Marker class="chosen" rating={rating} pascals={pascals} label="These pads" rise={12.0}/>
    }
  </svg>
}

view Axes(rating: Rating, drop: DropHeight) {
  <path class="axis" d="M{left} {top}V{bottom}H{right}"/>
  for pascals in ticks {
    x = x_of(rating, F64(pascals))
    if left <= x <= right {
      <text class="note" x={x} y={bottom + 15.0}>{words.short_kpa(pascals)}</text>
    }
  }
  for times in [1, 3, 5] {
    felt = foam.whole_g(foam.from_drop(F64(rating.shock * times), drop))
    <text class="note felt" x="16" y={y_of_felt(rating, drop, felt) + 4.0}>"{felt}G"</text>
  }
  <text class="note" x={(left + right) / 2.0} y="208">
    "Load in kPa, against shock from a {words.mm(drop)} drop"
  </text>
}

// A fragility that's off the chart is marked at its top.
view Limit(rating: Rating, drop: DropHeight, limit: Fragility) {
  exact = y_of_felt(rating, drop, limit)
  y = max(exact, top)

  <g class="limit">
    <line x1={left} y1={y} x2={right} y2={y}/>
    <text x={right} y={if y < top + 18.0 { y + 13.0 } else { y - 5.0 }}>
      "Can take {limit} G"
      if exact < top { ", off the chart" }
    </text>
  </g>
}

// A load that's off the chart is marked at its edge.
view Marker(rating: Rating, pascals: F64, label: Str, rise: F64, ...g) {
  x = x_of(rating, pascals).clamp(left, right)
  y = max(y_of(rating, rating.shock_at(pascals)), top)
  <g ...>
    <circle cx={x} cy={y} r="5.5"/>
    <text x={x.clamp(left + 36.0, right - 30.0)} y={y - rise}>{label}</text>
  </g>
}
