// What the all-clear promises, and that Choose for me earns it. These are proved, and never run.
part of findings

// There's room for hands round a crate of this size, across the door and along the way through it.
spec fn has_floor_for(door: Door, across: Int, along: Int) -> Bool {
  across + 50 <= door.width and if door.depth is some(depth) { along + 50 <= depth }
}

// What the registrar takes from the all-clear, in terms of what she entered. The object rests on
// pads that span a quarter of each face, her drop gives no face more than the object can take, and
// the crate stands on its trolley through every door on the route.
pub proof fn all_clear_is_true(plan: Design) {
  claim if crate.build(plan) returns built and about(built) returns found and found.is_empty() {
    outside = built.stack.outside
    (width, depth) = (outside.length(:width), outside.length(:depth))
    (every face: Face {
      built.cushions[Int(face)].padding is :padded(pads)
        and stance.spans_a_quarter(plan.object.block().outline(face), pads)
        and built.cushions[Int(face)].shock(plan.route.drop) is some(felt)
        and if plan.object.fragility is some(limit) { felt <= limit }
    })
      and every door in plan.route.doors {
        (has_floor_for(door, width, depth) or has_floor_for(door, depth, width))
          and plan.route.trolley + outside.length(:height) + 50 <= door.height
      }
  }
}

// If any foams and thicknesses would earn the all-clear, Choose for me earns it, doors and all.
pub proof fn choice_earns_all_clear(plan: Design, by_hand: Packing) {
  require plan.object.fragility is not none and choosing.have_same_casing(by_hand, plan.packing)
  claim if crate.build(Design { ..plan, packing: by_hand }) returns theirs
      and about(theirs) returns found_by_hand
      and choosing.choose(plan) returns chosen
      and crate.build(Design { ..plan, packing: chosen }) returns ours
      and about(ours) returns found {
    found.is_empty() or not found_by_hand.is_empty()
  }

  limit = plan.object.fragility else return
  if crate.build(Design { ..plan, packing: by_hand }) returns theirs
      and choosing.choose(plan) returns chosen
      and crate.build(Design { ..plan, packing: chosen }) returns ours
      and is_all_clear(theirs) {
    choice_is_all_clear(plan, limit, by_hand, chosen, theirs, ours)
  }
}
