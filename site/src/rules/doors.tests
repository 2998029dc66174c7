import ./design { Opening }

const tall = Block.sized(1200, 700, 2100)

fn door(width: Opening, height: Opening, id: u32 = 1) -> Door {
  Door { id, name: "", width, height }
}

test "a crate goes through with its narrow side across the door" {
  passage = pass(tall, true, 0, door(1500, 2200))
  expect (passage.pose, passage.spare_width, passage.spare_height) == (:end_first, 800, 100)
  expect pass(Block.sized(700, 1200, 2100), true, 0, door(900, 2200)).pose == :front_first
}

test "a low door blocks a keep-upright crate, and another is tipped" {
  blocked = pass(tall, true, 0, door(900, 2000))
  expect (blocked.verdict(), blocked.spare()) == (:blocked, -100)
  tipped = pass(tall, false, 0, door(900, 2000))
  expect (tipped.verdict(), tipped.pose, tipped.spare()) == (:tipped, :on_end_edgeways, 200)
  expect pass(tall, false, 0, door(1300, 800)).pose == :flat_lid_first
}

test "an exact fit is blocked, and under 50 mm is tight" {
  verdicts = [700, 701, 749, 750].map(width => pass(tall, true, 0, door(width, 2500)).verdict())
  expect verdicts == [:blocked, :tight, :tight, :clear]
}

test "the trolley takes headroom" { expect pass(tall, true, 150, door(900, 2200)).spare() == -50 }

test "the tightest door needn't be the narrowest, and a tie goes to the first" {
  route = Route { doors: [door(800, 2500), door(2000, 2130, id: 2), door(730, 3000, id: 3)] }
  expect tightest(travel(tall, true, route))?.door.id == 2
  expect tightest([]) is none
}

test "a door that makes the crate tip is tighter than one that it passes upright" {
  route = Route { doors: [door(800, 2500), door(3000, 2000, id: 2)] }
  expect tightest(travel(tall, false, route))?.door.id == 2
}

test "of two ways round with the same headroom, the one with more width is taken" {
  passage = pass(Block.sized(700, 1200, 2100), true, 0, door(1500, 2110))
  expect (passage.pose, passage.spare_width, passage.spare_height) == (:front_first, 800, 10)
}

test "the next worst figure settles a tie only at a door that blocks the crate" {
  // End first there's 600 to spare in width and 20 in depth, and front first 100 and 520.
  lift = Door { ..door(1300, 2110), depth: 1220 }
  expect pass(tall, true, 0, lift).pose == :end_first
  expect pass(tall, true, 10, lift).pose == :front_first
}

test "of two misses that tie on their next worst too, the one with more width is taken" {
  lift = Door { ..door(1300, 2000), depth: 1300 }
  expect pass(tall, true, 0, lift).pose == :end_first
  expect pass(Block.sized(700, 1200, 2100), true, 0, lift).pose == :front_first
}

test "a crate that may be tipped is reported the way up that misses by least" {
  // Several ways round it's 100 mm too narrow. Upright it's 100 mm too low as well.
  missed = pass(tall, false, 0, door(600, 2000))
  expect (missed.pose, missed.spare_width, missed.spare_height) == (:on_end_edgeways, -100, 800)
}

test "a crate needs room in width and in depth the same way round" {
  // End first it's narrow enough but too long, and front first it's short enough but too wide.
  missed = pass(tall, true, 0, Door { ..door(1100, 2500), depth: 1150 })
  expect (missed.verdict(), missed.pose, missed.spare()) == (:blocked, :end_first, -50)
}

test "a shallow lift blocks a keep-upright crate, and another is stood on its end" {
  (long, lift) = (Block.sized(1934, 534, 609), Door { ..door(1400, 2400), depth: 1500 })
  blocked = pass(long, true, 150, lift)
  expect (blocked.verdict(), blocked.pose, blocked.spare()) == (:blocked, :end_first, -434)
  tipped = pass(long, false, 150, lift)
  expect (tipped.verdict(), tipped.pose, tipped.spare()) == (:tipped, :on_end_edgeways, 316)

  // The trolley adds no length, even lid first.
  expect tipped.spare_depth == 1500 - 609
}

// The handlers go by these words, which no claim reads.
test "a way round is named for the side that's down, and the side that leads" {
  pose = each(Pose.all)
  stance = match pose.up {
    :height => "Upright"
    :width => "On its end"
    :depth => "On its back"
  }

  along = Axis.all.filter(axis => axis != pose.up and axis != pose.across)[0]
  leading = match along {
    :height => "lid"
    :width => "end"
    :depth => "front"
  }

  expect pose.label == "{stance}, {leading} first"
}
