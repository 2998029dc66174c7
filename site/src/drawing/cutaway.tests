import ../examples

test "a part is painted after all that it hides, and the crate stays in the picture" {
  built = crate.build(examples.all[each(0..examples.all.size)])
  eye = Camera(built.stack.outside, each(-135.0, -45.0, 0.0, 45.0, 90.0, 135.0))
  solids = far_to_near(built, eye.facing)
  expect solids.size == built.parts.size + 1
  for at, solid in solids {
    expect not solids[..at].any(earlier => can_hide(earlier.block, solid.block))
  }

  for shape in shapes(built, solids, eye, 50) {
    :facet(_, _, corners) = shape else continue
    expect corners.all(
      it => 0.0 <= it.x <= camera.picture_width and 0.0 <= it.y <= camera.picture_height
    )
  }
}

test "seen from the right, the clock's loose veneer is at the upper left" {
  built = crate.build(examples.clock)
  drawn = object_shapes(built.object, Camera(built.stack.outside, 90.0))
  some(:facet(_, _, corners)) =
    drawn.first_where(it => it is :facet(:zone, :width, _)) else panic("it isn't drawn")
  expect corners.sum(it => it.x) / 4.0 < camera.picture_width / 2.0
  expect corners.all(it => it.y < camera.picture_height / 2.0)
}
