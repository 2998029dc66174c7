part of padding

proof fn first_is_within_total(patches: [Rect], need: Need) {
  require room.are_sites(patches, need.face, need.zones, need.thickness)
  claim patches.size == 0
    or patches[0].width * patches[0].height <= patches.sum(it => it.width * it.height)

  prove every it in patches { it.width * it.height >= 0 }
}

proof fn range_is_wide(rating: Rating, weight: Grams, least: Int, most: Int) {
  require least == rating.least_area(weight) and most == rating.most_area(weight)
  claim least > 0 and 2 * least - 2 <= most
}

proof fn sites_meet_need(need: Need, pads: [Rect]) {
  require room.are_sites(pads, need.face, need.zones, need.thickness)
  require need.rating.carries(need.weight, pads.sum(pad => pad.width * pad.height))
  claim need.is_met_by(pads)
}
