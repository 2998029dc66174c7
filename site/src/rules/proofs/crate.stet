part of crate

spec fn is_harmless(piece: Block, object: Object, stack: Stack) -> Bool {
  piece.is_between(stack.object, stack.outside)
    and every zone in object.zones { spares(piece, stack.object, zone) }
}

proof fn pad_is_harmless(
  of: Cushion,
  at: Int,
  piece: Block,
  object: Object,
  packing: Packing,
  stack: Stack,
) {
  require stack.object == object.block()
    and stack.is_nested(packing)
    and of.protects(object, packing)
  require of.padding is :padded(pads)
    and 0 <= at < pads.size
    and piece.lies_on(stack.object, of.face, pads[at], packing.thickness_for(of.face).mm)
  claim is_harmless(piece, object, stack)

  :padded(all) = of.padding else return
  (pad, outline) = (all[at], stack.object.outline(of.face))

  // The pad is within its own face, so it can't reach another face's areas.
  prove outline.covers(pad.x, pad.y) or not pad.covers(pad.x, pad.y)
  prove not pad.covers(outline.width, pad.y) and not pad.covers(pad.x, outline.height)
}

proof fn joining_keeps_placed(of: Cushion, object: Block, a: [Part], b: [Part]) {
  claim if of.is_placed(object, a)
      and every part in b { part.layer != :pads or part.face != of.face } {
    of.is_placed(object, a + b)
  }

  claim if of.is_placed(object, b)
      and every part in a { part.layer != :pads or part.face != of.face } {
    of.is_placed(object, a + b)
  }
}

proof fn deserved_flag_is_fair(of: Cushion, object: Object, packing: Packing) {
  require of.is_for(object, packing)
  claim of.is_judged_fairly(object)

  :flagged(flag) = of.padding else return
  prove every pads: List<Rect> {
    if of.need.is_met_by(pads) {
      flag is :too_heavy(_) and pads.size > 1 and of.need.zones.size > 0
    }
  } by {
    padding.flag_is_needed(of.need, flag, pads)
  }
}

spec fn layer_micrograms(of: [Part], layer: Layer) -> Int {
  of.filter(part => part.layer == layer).sum(exact_micrograms)
}

proof fn layers_hold_every_part(of: [Part]) {
  require every part in of { part.layer != :object }
  claim of.sum(exact_micrograms)
    == layer_micrograms(of, :pads)
      + layer_micrograms(of, :inner_box)
      + layer_micrograms(of, :insulation)
      + layer_micrograms(of, :shell)
      + layer_micrograms(of, :battens)
      + layer_micrograms(of, :skids)
}
