import ./fixtures { plain_object }

fn dragged(drags: [Drag]) -> List<(Face, Int, Int, Int, Int)> {
  var object = plain_object(400, 300, 600, 10)
  for drag in drags { drag.apply(edit object) }
  object.zones.map(it => (it.face, Int(it.x), Int(it.y), Int(it.width), Int(it.height)))
}

const corner = Drag { face: :front, from: (0, 0), to: (100, 100) }

test "a drag marks an area whichever way it goes, up to the edge of its own face" {
  (from, to) = each(((250, 20), (350, 90)), ((350, 90), (250, 20)), ((250, 90), (350, 20)))
  expect dragged([Drag { face: :left, from, to }]) == [(:left, 250, 20, 50, 70)]
}

test "a drag along a line, or beside the face, marks nothing" {
  expect dragged([Drag { ..corner, to: (0, 100) }, Drag { ..corner, to: (-50, 100) }]).is_empty()
}

test "an area on another face isn't picked up" {
  expect dragged([corner, Drag { face: :back, from: (50, 50), to: (70, 80) }])
    == [(:front, 0, 0, 100, 100), (:back, 50, 50, 20, 30)]
}

test "where two areas overlap, the one on top is moved" {
  (over, pull) = (
    Drag { ..corner, from: (150, 150), to: (50, 50) },
    Drag { ..corner, from: (60, 60), to: (70, 90) },
  )
  expect dragged([corner, over, pull]) == [(:front, 0, 0, 100, 100), (:front, 60, 80, 100, 100)]
}
