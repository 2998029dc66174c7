fn corner(block: Block) -> (Int, Int, Int) { (block.x.from, block.y.from, block.z.from) }

test "a slab is placed as its face is seen from outside" {
  block = Block.sized(400, 300, 600)
  rect = Rect { x: 10, y: 20, width: 50, height: 60 }
  expect corner(block.slab(:front, rect, 5)) == (10, -5, 20)
  expect corner(block.slab(:back, rect, 5)) == (340, 300, 20)
  expect corner(block.slab(:left, rect, 5)) == (-5, 240, 20)
  expect corner(block.slab(:right, rect, 5)) == (400, 10, 20)
  expect corner(block.slab(:top, rect, 5)) == (10, 20, 600)
  expect corner(block.slab(:bottom, rect, 5)) == (10, 220, -5)
}

test "the front laps the ends, and the top laps both" {
  (front, end, top) = (420 * 600 * 10, 300 * 600 * 10, 420 * 320 * 10)
  volumes = Block.sized(400, 300, 600).walls(10).map(wall => wall.1.volume())
  expect volumes == [front, front, end, end, top, top]
}
