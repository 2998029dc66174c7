// A rectangle in any flat drawing.
import ../drawing/frame { Placed }

pub view Rectangle(at: Placed, ...rect) {
  <rect x={at.x} y={at.y} width={at.width} height={at.height} .../>
}
