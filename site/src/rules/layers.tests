import ./fixtures { plain_object }

test "each layer is counted on both sides, but for the battens and skids" {
  object = plain_object(400, 300, 600, 10)

  // The pads, box, insulation and plywood come to 50 + 10 + 25 + 12 = 97 on each side.
  outside = stack(object, Packing {}).outside
  expect Axis.all.map(axis => outside.length(axis)) == [634, 534, 909]
}
