part of findings

// If a face has no finding with the pair that was chosen by hand, it has none with the best pair,
// which is no thicker.
proof fn best_pair_is_as_good(
  plan: Design,
  limit: Fragility,
  by_hand: Packing,
  chosen: Packing,
  theirs: Cushion,
  ours: Cushion,
) {
  require theirs.face == ours.face
  require theirs.follows_its_pair(plan.object, by_hand)
    and ours.follows_its_pair(plan.object, chosen)
  require choosing.is_preferred_pair(
    plan,
    limit,
    ours.face,
    (chosen.foam_for(ours.face), chosen.thickness_for(ours.face)),
  )
  require is_steady(theirs) and theirs.shock(plan.route.drop) is some(felt) and felt <= limit
  claim is_steady(ours) and ours.shock(plan.route.drop) is some(felt) and felt <= limit
  claim chosen.thickness_for(ours.face).mm <= by_hand.thickness_for(ours.face).mm

  face = ours.face
  prove choosing.trial(plan, face, by_hand.foam_for(face), by_hand.thickness_for(face)) returns _
  prove choosing.trial(plan, face, by_hand.foam_for(face), by_hand.thickness_for(face)) is some(it)
    and not it.has_warning
    and it.shock <= limit
  prove choosing.trial(plan, face, chosen.foam_for(face), chosen.thickness_for(face)) is some(it)
    and not it.has_warning
    and it.shock <= limit
}

// A crate that's no larger in any direction goes through a door at least as easily.
proof fn smaller_crate_passes(
  plan: Design,
  large: Block,
  small: Block,
  theirs: Passage,
  ours: Passage,
) {
  require every axis: Axis { small.length(axis) <= large.length(axis) }
  require theirs.door == ours.door and theirs.measures(large, plan.route.trolley)
  require ours.is_roomiest_way(small, plan.object.keeps_upright, plan.route.trolley)
  require theirs.pose.up == :height and theirs.spare() >= 50
  claim ours.pose.up == :height and ours.spare() >= 50
}

proof fn choice_is_all_clear(
  plan: Design,
  limit: Fragility,
  by_hand: Packing,
  chosen: Packing,
  theirs: Crate,
  ours: Crate,
) {
  require plan.object.fragility == limit and choosing.have_same_casing(by_hand, chosen)
  require every face: Face {
    choosing.is_preferred_pair(
      plan,
      limit,
      face,
      (chosen.foam_for(face), chosen.thickness_for(face)),
    )
  }

  require is_built_with(theirs, plan, by_hand) and is_built_with(ours, plan, chosen)
  require is_all_clear(theirs)
  claim is_all_clear(ours)

  prove every at, it in ours.cushions {
    is_steady(it)
      and is_within_fragility(it, ours)
      and chosen.thickness_for(it.face).mm <= by_hand.thickness_for(it.face).mm
  } by {
    best_pair_is_as_good(plan, limit, by_hand, chosen, theirs.cushions[at], it)
  }

  prove every face: Face {
    chosen.thickness_for(face).mm <= by_hand.thickness_for(face).mm
  } by {
    prove ours.cushions[Int(face)].face == face
  }

  prove every axis: Axis {
    ours.stack.outside.length(axis) <= theirs.stack.outside.length(axis)
  }

  prove every at, it in ours.passages { it.pose.up == :height and it.spare() >= 50 } by {
    smaller_crate_passes(plan, theirs.stack.outside, ours.stack.outside, theirs.passages[at], it)
  }
}

// What that proof needs to know of a crate that's built for this object and route.
spec fn is_built_with(built: Crate, plan: Design, packing: Packing) -> Bool {
  built.object == plan.object
    and built.drop == plan.route.drop
    and built.stack.object == plan.object.block()
    and built.stack.is_nested(packing)
    and (every it in built.cushions { it.follows_its_pair(plan.object, packing) })
    and built.passages.size == plan.route.doors.size
    and every at, it in built.passages {
      it.door == plan.route.doors[at]
        and it.measures(built.stack.outside, plan.route.trolley)
        and it.is_roomiest_way(built.stack.outside, plan.object.keeps_upright, plan.route.trolley)
    }
}
