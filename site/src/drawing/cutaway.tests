import ../examples
import ../rules/block { Face }
import ../rules/rect { Rect }

test "a part is painted after all that it hides, and the crate stays in the picture" {
  built = crate.build(examples.all[each(0..examples.all.size)])
  eye = Camera(built.stack.outside, each(-135.0, -45.0, 0.0, 45.0, 90.0, 135.0))
  solids = far_to_near(built, eye.facing)
  expect solids.size == built.parts.size + 1
  for at, solid in solids {
    expect not solids[..at].any(earlier => can_hide(earlier.block, solid.block))
  }

  for shape in shapes(built, solids, eye, 50) {
    :facet(_, _, corners) = shape else continue
    expect corners.all(
      it => 0.0 <= it.x <= camera.picture_width and 0.0 <= it.y <= camera.picture_height
    )
  }
}

test "seen from the right, the clock's loose veneer is at the upper left" {
  built = crate.build(examples.clock)
  drawn = object_shapes(built.object, Camera(built.stack.outside, 90.0))
  some(:facet(_, _, corners)) =
    drawn.first_where(it => it is :facet(:zone, :width, _)) else panic("it isn't drawn")
  expect corners.sum(it => it.x) / 4.0 < camera.picture_width / 2.0
  expect corners.all(it => it.y < camera.picture_height / 2.0)
}

// How far from the picture's left these shapes start and end, in millimetres.
fn breadth(drawn: [Shape], eye: Camera) -> (F64, F64) {
  corners = drawn.flat_map(it => if it is :facet(_, _, spots) { spots } else { [] })
  across = corners.map(it => it.x / eye.scale)
  (across.min() else panic("it isn't drawn"), across.max() else panic("it isn't drawn"))
}

test "seen square on, each side's pads are drawn as far across as its plan says" {
  (face, bearing) =
    each((Face.front, 0.0), (Face.right, 90.0), (Face.back, 180.0), (Face.left, -90.0))

  // An untouchable strip down the left keeps the layout from being its own mirror image.
  var plan = examples.clock
  plan.object.add_zone(face, Rect { x: 0, y: 0, width: 40, height: 640 })
  built = crate.build(plan)
  eye = Camera(built.stack.outside, bearing)
  (edge, _) = breadth(object_shapes(built.object, eye), eye)

  drawn = far_to_near(built, eye.facing)
    .filter(it => it.part?.layer == :pads and it.part?.face == face)
    .map(it => breadth(shapes(built, [it], eye, 100), eye))
    .map(((from, to)) => "{(from - edge).abs().to_fixed(0)} to {(to - edge).to_fixed(0)}")
  planned = built.cushion_on(face).pads().map(pad => "{pad.x} to {pad.right()}")
  expect planned.size == 4 and drawn.sorted() == planned.sorted()
}
