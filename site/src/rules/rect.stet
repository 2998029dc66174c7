// Rectangles on a flat face, in whole millimetres from its bottom left corner.

pub data Rect { x: Int, y: Int, width: Int, height: Int }

pub fn Rect.right(self) -> Int { @x + @width }

pub fn Rect.top(self) -> Int { @y + @height }

pub fn Rect.area(self) -> Int { @width * @height }

pub fn Rect.short_side(self) -> Int { min(@width, @height) }

// Whether it covers the square millimetre whose bottom left corner is at (x, y).
pub spec fn Rect.covers(self, x: Int, y: Int) -> Bool {
  @x <= x < @x + @width and @y <= y < @y + @height
}

// Whether it's wholly to one side of the other, or above or below it.
pub spec fn Rect.misses(self, other: Rect) -> Bool {
  @x + @width <= other.x
    or other.x + other.width <= @x
    or @y + @height <= other.y
    or other.y + other.height <= @y
}

pub spec fn Rect.is_inside(self, other: Rect) -> Bool {
  other.x <= @x
    and @x + @width <= other.x + other.width
    and other.y <= @y
    and @y + @height <= other.y + other.height
}

// Rectangles that only share an edge are clear of each other.
pub fn Rect.is_clear_of(self, other: Rect) -> Bool {
  claim result == @misses(other)
  claim if result {
    every x: Int {
      every y: Int { not (@covers(x, y) and other.covers(x, y)) }
    }
  }

  @right() <= other.x or other.right() <= @x or @top() <= other.y or other.top() <= @y
}

pub fn Rect.contains(self, other: Rect) -> Bool {
  claim result == other.is_inside(self)
  claim if result {
    every x: Int {
      every y: Int { @covers(x, y) or not other.covers(x, y) }
    }
  }

  // It's false only if a corner sticks out.
  claim result
    or not @covers(other.x, other.y)
    or not @covers(other.x + other.width - 1, other.y + other.height - 1)

  @x <= other.x and other.right() <= @right() and @y <= other.y and other.top() <= @top()
}

// The part that both rectangles cover, if there is one.
pub fn Rect.overlap(self, other: Rect) -> Rect? {
  (x, y) = (max(@x, other.x), max(@y, other.y))
  (width, height) = (min(@right(), other.right()) - x, min(@top(), other.top()) - y)
  if width <= 0 or height <= 0 { return none }
  Rect { x, y, width, height }
}

// The smallest rectangle that contains both.
pub fn Rect.spanning(self, other: Rect) -> Rect {
  (x, y) = (min(@x, other.x), min(@y, other.y))
  Rect { x, y, width: max(@right(), other.right()) - x, height: max(@top(), other.top()) - y }
}

// Pads that meet along a whole edge are cut as one. None of them may overlap.
pub fn add_joined(edit pads: List<Rect>, pad: Rect) {
  at = pads.find_where(other => other.spanning(pad).area() == other.area() + pad.area())
    else return pads.push(pad)
  joined = pads.remove(at).spanning(pad)
  add_joined(edit pads, joined)
}

test "rectangles that share only an edge don't overlap" {
  square = Rect { x: 0, y: 0, width: 10, height: 10 }
  beside = Rect { ..square, x: 10 }
  across = Rect { x: 9, y: 4, width: 5, height: 20 }
  expect square.is_clear_of(beside) and square.overlap(beside) is none
  expect not square.is_clear_of(across) and not square.contains(across)
  expect square.overlap(across) == Rect { x: 9, y: 4, width: 1, height: 6 }
}
