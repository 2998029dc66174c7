import ./rules/design { Door }
import ./rules/doors { Pose }

test "a door's finding tells of each thing that's wrong, and of nothing else" {
  spares = [-7, 0, 1, 49, 50]
  (spare_width, spare_height, pose) = (each(spares), each(spares), each(Pose.all))
  door = Door { id: 1, name: "Crypt", width: 900, height: 2100 }
  found = about_door(Passage { door, pose, spare_width, spare_height }, false)
  said = found.map(it => "{it.headline} {it.detail}") else ""

  least = min(spare_width, spare_height)
  expect found is none or said.starts_with("Crypt: ")
  expect said.contains("7 mm too narrow") == (spare_width < 0)
  expect said.contains("7 mm too low") == (spare_height < 0)
  expect said.contains("nothing to spare in width") == (spare_width == 0)
  expect said.contains("nothing to spare in height") == (spare_height == 0)
  expect said.contains("no room for hands") == (0 < least < 50)
  expect said.contains("only if tipped") == (least > 0 and pose.up != :height)

  // A figure is no use without the way round that it's for.
  expect said.contains(pose.label) == (pose.up != :height)
}
