part of parts

// These parts are one layer's panels, and nothing else.
spec fn is_box(walls: [Part], layer: Layer, inner: Block, outer: Block) -> Bool {
  closes(walls, layer, inner, outer) and every part in walls {
    part.layer == layer and part.stock is :rigid(_) and part.block.is_between(inner, outer)
  }
}

spec fn is_timberwork(frame: [Part], stack: Stack) -> Bool {
  every part in frame {
    part.layer is :battens | :skids
      and part.stock is :rigid(_)
      and part.block.is_between(stack.shell, stack.outside)
  }
}

// All of it is outside the shell, within a batten's thickness of it, and none is below its base.
spec fn hugs(piece: Block, shell: Block) -> Bool {
  every point: Point {
    if piece.fills(point) {
      not shell.fills(point)
        and shell.x.from - batten_thickness <= point.x < shell.x.to + batten_thickness
        and shell.y.from - batten_thickness <= point.y < shell.y.to + batten_thickness
        and shell.z.from <= point.z < shell.z.to + batten_thickness
    }
  }
}

proof fn joining_keeps_closed(a: [Part], b: [Part], layer: Layer, inner: Block, outer: Block) {
  require (closes(a, layer, inner, outer) and every part in b { part.layer != layer })
    or (closes(b, layer, inner, outer) and every part in a { part.layer != layer })
  claim closes(a + b, layer, inner, outer)
}

proof fn layers_join(
  stack: Stack,
  packing: Packing,
  inner_box: [Part],
  insulation: [Part],
  shell: [Part],
  frame: [Part],
) {
  require stack.is_nested(packing) and is_timberwork(frame, stack)
  require is_box(inner_box, :inner_box, stack.pads, stack.inner_box)
  require is_box(insulation, :insulation, stack.inner_box, stack.insulation)
  require is_box(shell, :shell, stack.insulation, stack.shell)
  claim has_every_panel(inner_box + insulation + shell + frame, stack)
  claim every part in inner_box + insulation + shell + frame {
    part.block.is_between(stack.pads, stack.outside)
  }

  lining = inner_box + insulation
  joining_keeps_closed(lining, shell, :inner_box, stack.pads, stack.inner_box)
  joining_keeps_closed(lining, shell, :insulation, stack.inner_box, stack.insulation)
  joining_keeps_closed(lining, shell, :shell, stack.insulation, stack.shell)
}
