// Takes a crate through the doors on its route. It always goes through square to the opening, and
// isn't turned once it's inside.
import ./block { Axis, Block }
import ./design { Door, Route }

// With less than this many millimetres to spare, there's no room for hands.
const comfortable_spare = 50

// Which of the crate's dimensions points up, which spans the doorway, and which is its direction of
// travel.
pub table Pose     | up: Axis | across: Axis | along: Axis | label: Str {
  end_first        | :height  | :depth       | :width      | "Upright, end first"
  front_first      | :height  | :width       | :depth      | "Upright, front first"
  on_end_edgeways  | :width   | :depth       | :height     | "On its end, lid first"
  on_end_broadside | :width   | :height      | :depth      | "On its end, front first"
  flat_lid_first   | :depth   | :width       | :height     | "On its back, lid first"
  flat_end_first   | :depth   | :height      | :width      | "On its back, end first"
}

pub fn Pose.is_tipped(self) -> Bool { @up != :height }

// How the crate meets one door. The spare room is negative where the crate is too large. There's
// a `spare_depth` only if the door has a depth.
pub data Passage { door: Door, pose: Pose, spare_width: Int, spare_height: Int, spare_depth: Int? }

pub fn Passage.spare(self) -> Int {
  claim result <= @spare_width and result <= @spare_height
  claim if @spare_depth is some(behind) { result <= behind }
  claim result == @spare_width or result == @spare_height or @spare_depth == result

  in_opening = min(@spare_width, @spare_height)
  if @spare_depth is some(behind) { min(in_opening, behind) } else { in_opening }
}

// A crate that's exactly the size of the opening would jam.
pub fn Passage.fits(self) -> Bool {
  claim result
    == (@spare_width >= 1
      and @spare_height >= 1
      and if @spare_depth is some(behind) { behind >= 1 })

  @spare() > 0
}

pub fn Passage.has_room_for_hands(self) -> Bool { @spare() >= comfortable_spare }

pub type Verdict = clear | tight | tipped | blocked

pub fn Passage.verdict(self) -> Verdict {
  if not @fits() { return :blocked }
  if @pose.is_tipped() { return :tipped }
  if @has_room_for_hands() { :clear } else { :tight }
}

// The crate's size along its direction of travel, which is neither up nor across.
spec fn length_along(crate: Block, up: Axis, across: Axis) -> Int {
  if up != :width and across != :width { return crate.length(:width) }
  if up != :depth and across != :depth { crate.length(:depth) } else { crate.length(:height) }
}

spec fn goes_through(crate: Block, trolley: Int, door: Door, up: Axis, across: Axis) -> Bool {
  up != across
    and crate.length(across) < door.width
    and crate.length(up) + trolley < door.height
    and if door.depth is some(depth) { length_along(crate, up, across) < depth }
}

// The millimetres to spare are what's left of the opening by this crate, on this trolley.
pub spec fn Passage.measures(self, crate: Block, trolley: Int) -> Bool {
  @pose.up != @pose.across
    and crate.length(@pose.across) + @spare_width == @door.width
    and trolley + crate.length(@pose.up) + @spare_height == @door.height
    and match @door.depth {
      none => @spare_depth is none
      some(depth) => @spare_depth is some(behind)
        and length_along(crate, @pose.up, @pose.across) + behind == depth
    }
}

// This way round is allowed, and no other that's allowed leaves more room. Tipping is allowed only
// for a crate that needn't be kept upright, at a door that it won't pass upright.
pub spec fn Passage.is_best(self, crate: Block, keeps_upright: Bool, trolley: Int) -> Bool {
  fits_upright = goes_through(crate, trolley, @door, :height, :width)
    or goes_through(crate, trolley, @door, :height, :depth)
  may_tip = not keeps_upright and not fits_upright
  (may_tip or @pose.up == :height) and every up: Axis {
    every across: Axis {
      if up != across and (may_tip or up == :height) {
        @door.width - crate.length(across) <= @spare()
          or @door.height - trolley - crate.length(up) <= @spare()
          or (@door.depth is some(depth) and depth - length_along(crate, up, across) <= @spare())
      }
    }
  }
}

// What's to spare this way round in width, in height and in any depth.
spec fn figures(
  crate: Block,
  trolley: Int,
  door: Door,
  up: Axis,
  across: Axis,
) -> (Int, Int, Int?) {
  (
    door.width - crate.length(across),
    door.height - trolley - crate.length(up),
    if door.depth is some(depth) { depth - length_along(crate, up, across) } else { none },
  )
}

spec fn worst(of: (Int, Int, Int?)) -> Int { min(min(of.0, of.1), of.2 else of.0) }

// What's left of three figures without the worst and the best, or else the better of two.
spec fn second_worst(of: (Int, Int, Int?)) -> Int {
  third = of.2 else return max(of.0, of.1)
  of.0 + of.1 + third - worst(of) - max(max(of.0, of.1), third)
}

// If the door blocks the crate, no allowed way round that's as good on its worst figure is better
// on its next worst. So a door is never blamed for several faults where such a way has just one.
pub spec fn Passage.is_nearest_miss(self, crate: Block, keeps_upright: Bool, trolley: Int) -> Bool {
  ours = (@spare_width, @spare_height, @spare_depth)
  @fits() or every up: Axis {
    every across: Axis {
      theirs = figures(crate, trolley, @door, up, across)
      if up != across and (up == :height or not keeps_upright) and worst(theirs) >= worst(ours) {
        second_worst(theirs) <= second_worst(ours)
      }
    }
  }
}

fn attempt(crate: Block, trolley: Int, door: Door, pose: Pose) -> Passage {
  spare_width = door.width - crate.length(pose.across)
  spare_height = door.height - trolley - crate.length(pose.up)
  spare_depth = door.depth.map(depth => depth - crate.length(pose.along))
  Passage { door, pose, spare_width, spare_height, spare_depth }
}

fn Passage.next_worst(self) -> Int {
  claim result == second_worst((@spare_width, @spare_height, @spare_depth))

  (less, more) = (min(@spare_width, @spare_height), max(@spare_width, @spare_height))
  if @spare_depth is some(behind) { behind.clamp(less, more) } else { more }
}

// The next worst figure counts only where the crate is blocked.
fn Passage.rank(self) -> (Int, Int, Int) {
  (@spare(), if @fits() { 0 } else { @next_worst() }, @spare_width)
}

fn roomier(take a: Passage, take b: Passage) -> Passage {
  if b.rank() > a.rank() { b } else { a }
}

// The best way through a door, or the nearest miss.
fn pass(crate: Block, keeps_upright: Bool, trolley: Int, door: Door) -> Passage {
  spec fits_upright = any across: Axis { goes_through(crate, trolley, door, :height, across) }
  spec fits_somehow = any up: Axis {
    any across: Axis { goes_through(crate, trolley, door, up, across) }
  }

  claim if keeps_upright or fits_upright { result.pose.up == :height }
  claim result.fits() == goes_through(crate, trolley, door, result.pose.up, result.pose.across)

  // A door is called blocked only if no way that's allowed gets the crate through.
  claim if not result.fits() { not fits_upright and (keeps_upright or not fits_somehow) }

  claim result.door == door and result.measures(crate, trolley)
  claim result.is_best(crate, keeps_upright, trolley)
  claim result.is_nearest_miss(crate, keeps_upright, trolley)

  upright =
    roomier(attempt(crate, trolley, door, :end_first), attempt(crate, trolley, door, :front_first))
  if keeps_upright or upright.fits() { return upright }

  on_end = roomier(
    attempt(crate, trolley, door, :on_end_edgeways),
    attempt(crate, trolley, door, :on_end_broadside),
  )
  flat = roomier(
    attempt(crate, trolley, door, :flat_lid_first),
    attempt(crate, trolley, door, :flat_end_first),
  )
  roomier(upright, roomier(on_end, flat))
}

pub fn travel(crate: Block, keeps_upright: Bool, route: Route) -> List<Passage> {
  claim result.size == route.doors.size
  claim every at, passage in result { passage.door == route.doors[at] }
  claim every passage in result {
    passage.measures(crate, route.trolley) and passage.is_best(crate, keeps_upright, route.trolley)
  }

  claim every passage in result { passage.is_nearest_miss(crate, keeps_upright, route.trolley) }
  claim if keeps_upright {
    every passage in result { passage.pose.up == :height }
  }

  route.doors.map(door => pass(crate, keeps_upright, route.trolley, door))
}

// A door that blocks the crate is tighter than one that makes it tip, and that's tighter than any
// that it passes upright, however much room the tipping leaves.
fn Passage.ease(self) -> Int {
  claim (result == 0) == not @fits()
  claim (result == 1) == (@fits() and @pose.up != :height)
  claim (result == 2) == (@fits() and @pose.up == :height)

  if not @fits() { 0 } else if @pose.is_tipped() { 1 } else { 2 }
}

// Of doors that tie, this is the one that the crate comes to first.
pub fn tightest(passages: [Passage]) -> Passage? {
  claim (result is none) == passages.is_empty()
  claim if result is some(found) {
    passages.has(found) and every other in passages {
      found.ease() < other.ease()
        or (found.ease() == other.ease() and found.spare() <= other.spare())
    }
  }

  claim if result is some(found) {
    any at, it in passages {
      it == found and every earlier in passages[..at] {
        earlier.ease() != found.ease() or earlier.spare() != found.spare()
      }
    }
  }

  // Someone who checks only this door isn't surprised by another.
  claim if result is some(found) and found.fits() {
    every other in passages {
      other.fits() and (found.pose.up != :height or other.pose.up == :height)
    }
  }

  passages.min_by(passage => (passage.ease(), passage.spare()))
}
