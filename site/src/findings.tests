import ./rules/design { Door }
import ./rules/doors { Pose }

test "a door's finding tells of each thing that's wrong, and of nothing else" {
  spares = [-7, 0, 1, 49, 50]
  (spare_width, spare_height, pose) = (each(spares), each(spares), each(Pose.all))
  spare_depth = each(spares.map(it => some(it)) + [none])
  door = Door { id: 1, name: "Crypt", width: 900, height: 2100 }
  found = about_door(Passage { door, pose, spare_width, spare_height, spare_depth }, false)
  said = found.map(it => "{it.headline} {it.detail}") else ""

  least = min(min(spare_width, spare_height), spare_depth else Int.max_value())
  expect found is none or said.starts_with("Crypt: ")
  expect said.contains("7 mm too narrow") == (spare_width < 0)
  expect said.contains("7 mm too low") == (spare_height < 0)
  expect said.contains("7 mm too shallow") == (spare_depth == -7)
  expect said.contains("nothing to spare in width") == (spare_width == 0)
  expect said.contains("nothing to spare in height") == (spare_height == 0)
  expect said.contains("nothing to spare in depth") == (spare_depth == 0)
  expect said.contains("no room for hands") == (0 < least < 50)
  expect said.contains("only if tipped") == (least > 0 and pose.up != :height)

  // A figure is no use without the way round that it's for.
  expect said.contains(pose.label) == (pose.up != :height)
}

test "depth comes after width and height, in a tie and in a list of faults" {
  (spare_width, spare_height, spare_depth, expected) = each(
    (5, 5, 5, "5 mm to spare in width"),
    (6, 5, 5, "5 mm to spare in height"),
    (6, 6, 5, "5 mm to spare in depth"),
    (-1, 6, -3, "1 mm too narrow and 3 mm too shallow"),
    (-1, 0, -3, "1 mm too narrow, nothing to spare in height and 3 mm too shallow"),
  )
  door = Door { id: 1, name: "Lift", width: 900, height: 2100, depth: 900 }
  passage = Passage { door, pose: :end_first, spare_width, spare_height, spare_depth }
  expect words.clearance(passage) == expected
}
