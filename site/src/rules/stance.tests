fn face(width: Int, height: Int) -> Rect { Rect { x: 0, y: 0, width, height } }

fn pad(x: Int, y: Int) -> Rect { Rect { x, y, width: 50, height: 50 } }

test "exactly a quarter is wide enough" {
  expect not is_narrow(face(100, 100), [pad(25, 25)])
  expect is_narrow(face(101, 100), [pad(25, 25)]) and is_narrow(face(100, 100), [])
}

test "the string cuts across a corner that has no pad, and isn't pulled in to a pad inside it" {
  // It encloses 250 × 250 less two triangles of 200 × 200, which is a quarter of 300 × 300.
  pads = each([pad(0, 0), pad(100, 100), pad(200, 200)], [pad(200, 0), pad(0, 200), pad(100, 100)])
  expect not is_narrow(face(300, 300), pads) and is_narrow(face(300, 301), pads)

  // With one such triangle, it's a quarter of 400 × 425.
  tripod = [pad(60, 60), pad(0, 0), pad(200, 0), pad(0, 200)]
  expect not is_narrow(face(400, 425), tripod) and is_narrow(face(400, 426), tripod)
}
