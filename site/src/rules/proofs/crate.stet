part of crate

spec fn is_harmless(piece: Block, object: Object, stack: Stack) -> Bool {
  piece.is_between(stack.object, stack.outside)
    and every zone in object.zones { spares(piece, stack.object, zone) }
}

proof fn pad_is_harmless(
  of: Cushion,
  at: Int,
  piece: Block,
  object: Object,
  packing: Packing,
  stack: Stack,
) {
  require stack.object == object.block()
    and stack.is_nested(packing)
    and of.protects(object, packing)
  require of.padding is :padded(pads)
    and 0 <= at < pads.size
    and piece.lies_on(stack.object, of.face, pads[at], packing.thickness_for(of.face).mm)
  claim is_harmless(piece, object, stack)

  :padded(all) = of.padding else return
  (pad, outline) = (all[at], stack.object.outline(of.face))

  // The pad is within its own face, so it can't reach another face's areas.
  prove outline.covers(pad.x, pad.y) or not pad.covers(pad.x, pad.y)
  prove not pad.covers(outline.width, pad.y) and not pad.covers(pad.x, outline.height)
}

proof fn joining_keeps_placed(of: Cushion, object: Block, a: [Part], b: [Part]) {
  claim if is_placed(of, object, a)
      and every part in b { part.layer != :pads or part.face != of.face } {
    is_placed(of, object, a + b)
  }

  claim if is_placed(of, object, b)
      and every part in a { part.layer != :pads or part.face != of.face } {
    is_placed(of, object, a + b)
  }
}
