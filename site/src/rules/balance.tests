import ./fixtures { square }

const face = Rect { x: 0, y: 0, width: 400, height: 600 }

test "pads that are all on one side aren't steady" {
  expect is_steady(face, [square(0, 0, 50), square(350, 550, 50)])
  expect is_steady(face, [square(175, 275, 50)])
  expect not is_steady(face, [square(0, 0, 200), square(0, 400, 200)])
  expect not is_steady(face, [])
}

test "a pad that's off centre is loaded more at its inner edge" {
  // It's 10 mm to the right, so its edges differ from the average by 6 × 10 ÷ 120.
  pad = square(150, 240, 120)
  expect corner_loads(face, [pad]).map(it => it.to_fixed(2)) == ["1.50", "0.50", "1.50", "0.50"]
  expect of(face, [pad], 1.51) == :even and of(face, [pad], 1.49) == :uneven
}

test "the object lifts off a pad that's off centre by over a sixth of its width" {
  expect of(face, [square(140, 259, 120)], 9.0) == :even
  expect of(face, [square(140, 261, 120)], 9.0) == :uneven
}

test "pads that mirror each other are even, with no headroom at all" {
  expect of(face, [square(0, 0, 51), square(349, 549, 51)], 1.0) == :even
}
