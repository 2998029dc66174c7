type Cell = Int where 0 <= it <= 7

test "a frame round a picture is found whole" {
  face = Rect { x: 0, y: 0, width: 1000, height: 800 }
  picture = Rect { x: 100, y: 100, width: 800, height: 600 }
  expect patches(face, [picture], 50).map(it => it.area()) == [100_000, 100_000, 60_000, 60_000]
  expect patches(face, [picture], 101).is_empty()
}

fn every_rect(size: Int, least_side: Int) -> List<Rect> {
  var spans = List<(Int, Int)>()
  for from in 0..size {
    for length in least_side..=size - from { spans.push((from, length)) }
  }

  spans.flat_map(((x, width)) => spans.map(((y, height)) => Rect { x, y, width, height }))
}

test "no clear rectangle is larger than the one that's found" (
  cells: List<(Cell, Cell, Cell, Cell)>,
) {
  obstacles = cells.map(((x, y, w, h)) => Rect { x, y, width: w / 2 + 1, height: h / 2 + 1 })
  clear = every_rect(8, 2).filter(it => obstacles.all(obstacle => it.overlap(obstacle) is none))
  found = largest_patch(Rect { x: 0, y: 0, width: 8, height: 8 }, obstacles, 2)
  expect found?.area() == clear.map(it => it.area()).max()
  if found is some(patch) { expect clear.has(patch) }
}

test "the reachable area counts each square that some pad could lie on, once" (
  cells: List<(Cell, Cell, Cell, Cell)>,
) {
  zones = cells.map(((x, y, w, h)) => Rect { x, y, width: w / 2 + 1, height: h / 2 + 1 })
  sites = every_rect(8, 2).filter(it => zones.all(zone => it.overlap(zone) is none))
  squares = every_rect(8, 1).filter(it => it.area() == 1)
  expect reachable_area(Rect { x: 0, y: 0, width: 8, height: 8 }, zones, 2)
    == squares.count(square => sites.any(site => site.contains(square)))
}
