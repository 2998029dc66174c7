// Takes a crate through the doors on its route. It always goes through square to the opening, and
// isn't turned once it's inside.
import ./block { Axis, Block }
import ./design { Door, Route }

// With less than this many millimetres to spare, there's no room for hands.
const comfortable_spare = 50

// Which of the crate's dimensions points up, which spans the doorway, and which is its direction of
// travel.
pub table Pose     | up: Axis | across: Axis | along: Axis | label: Str {
  end_first        | :height  | :depth       | :width      | "Upright, end first"
  front_first      | :height  | :width       | :depth      | "Upright, front first"
  on_end_edgeways  | :width   | :depth       | :height     | "On its end, lid first"
  on_end_broadside | :width   | :height      | :depth      | "On its end, front first"
  flat_lid_first   | :depth   | :width       | :height     | "On its back, lid first"
  flat_end_first   | :depth   | :height      | :width      | "On its back, end first"
}

pub fn Pose.is_tipped(self) -> Bool { @up != :height }

// How the crate meets one door. The spare room is negative where the crate is too large. There's
// a `spare_depth` only if the door has a depth.
pub data Passage { door: Door, pose: Pose, spare_width: Int, spare_height: Int, spare_depth: Int? }

pub fn Passage.spare(self) -> Int {
  claim result <= @spare_width and result <= @spare_height
  claim if @spare_depth is some(behind) { result <= behind }
  claim result == @spare_width or result == @spare_height or @spare_depth == result

  in_opening = min(@spare_width, @spare_height)
  if @spare_depth is some(behind) { min(in_opening, behind) } else { in_opening }
}

// A crate that's exactly the size of the opening would jam.
pub fn Passage.fits(self) -> Bool {
  claim result
    == (@spare_width >= 1
      and @spare_height >= 1
      and if @spare_depth is some(behind) { behind >= 1 })

  @spare() > 0
}

pub fn Passage.has_room_for_hands(self) -> Bool { @spare() >= comfortable_spare }

pub type Verdict = clear | tight | tipped | blocked

pub fn Passage.verdict(self) -> Verdict {
  if not @fits() { return :blocked }
  if @pose.is_tipped() { return :tipped }
  if @has_room_for_hands() { :clear } else { :tight }
}

// What one way round leaves to spare, in millimetres. The claims go by this, and work it out
// separately from the code.
spec data Spare { width: Int, height: Int, depth: Int? }

// The crate travels along whichever of its dimensions is neither up nor across.
spec fn left_by(crate: Block, trolley: Int, door: Door, up: Axis, across: Axis) -> Spare {
  along: Axis = if up != :width and across != :width {
    :width
  } else if up != :depth and across != :depth {
    :depth
  } else {
    :height
  }

  Spare {
    width: door.width - crate.length(across),
    height: door.height - trolley - crate.length(up),
    depth: if door.depth is some(depth) { depth - crate.length(along) } else { none },
  }
}

spec fn Passage.as_spare(self) -> Spare {
  Spare { width: @spare_width, height: @spare_height, depth: @spare_depth }
}

spec fn Spare.worst(self) -> Int { min(min(@width, @height), @depth else @width) }

// What's left of three figures without the worst and the best, or else the better of two.
spec fn Spare.second_worst(self) -> Int {
  depth = @depth else return max(@width, @height)
  @width + @height + depth - @worst() - max(max(@width, @height), depth)
}

spec fn goes_through(crate: Block, trolley: Int, door: Door, up: Axis, across: Axis) -> Bool {
  up != across and left_by(crate, trolley, door, up, across).worst() > 0
}

// The millimetres to spare are what's left of the opening by this crate, on this trolley.
pub spec fn Passage.measures(self, crate: Block, trolley: Int) -> Bool {
  @pose.up != @pose.across and @as_spare() == left_by(crate, trolley, @door, @pose.up, @pose.across)
}

// Which way round is reported. It's one that's allowed, and no other that's allowed beats it.
// Tipping is a risk, so it's allowed only for a crate that needn't be kept upright, at a door that
// it won't pass upright.
pub spec fn Passage.is_roomiest_way(self, crate: Block, keeps_upright: Bool, trolley: Int) -> Bool {
  fits_upright = goes_through(crate, trolley, @door, :height, :width)
    or goes_through(crate, trolley, @door, :height, :depth)
  may_tip = not keeps_upright and not fits_upright
  (may_tip or @pose.up == :height) and every up: Axis {
    every across: Axis {
      if up != across and (may_tip or up == :height) {
        not left_by(crate, trolley, @door, up, across).beats(@as_spare())
      }
    }
  }
}

// The worst figure comes first, since that's where the crate would jam. If it's blocked, the next
// worst settles a tie, so that a door isn't blamed for two faults where another way has just one.
// Any other tie goes to the way with more width to spare.
spec fn Spare.beats(self, other: Spare) -> Bool {
  if @worst() != other.worst() { return @worst() > other.worst() }
  if @worst() <= 0 and @second_worst() != other.second_worst() {
    return @second_worst() > other.second_worst()
  }

  @width > other.width
}

// The roomiest way through a door, or the nearest miss.
fn pass(crate: Block, keeps_upright: Bool, trolley: Int, door: Door) -> Passage {
  spec fits_upright = any across: Axis { goes_through(crate, trolley, door, :height, across) }
  spec fits_somehow = any up: Axis {
    any across: Axis { goes_through(crate, trolley, door, up, across) }
  }

  claim if keeps_upright or fits_upright { result.pose.up == :height }
  claim result.fits() == goes_through(crate, trolley, door, result.pose.up, result.pose.across)

  // A door is called blocked only if no way that's allowed gets the crate through.
  claim if not result.fits() { not fits_upright and (keeps_upright or not fits_somehow) }

  claim result.door == door and result.measures(crate, trolley)
  claim result.is_roomiest_way(crate, keeps_upright, trolley)

  upright =
    roomier(attempt(crate, trolley, door, :end_first), attempt(crate, trolley, door, :front_first))
  if keeps_upright or upright.fits() { return upright }

  on_end = roomier(
    attempt(crate, trolley, door, :on_end_edgeways),
    attempt(crate, trolley, door, :on_end_broadside),
  )
  flat = roomier(
    attempt(crate, trolley, door, :flat_lid_first),
    attempt(crate, trolley, door, :flat_end_first),
  )
  roomier(upright, roomier(on_end, flat))
}

fn attempt(crate: Block, trolley: Int, door: Door, pose: Pose) -> Passage {
  claim result.door == door and result.pose == pose and result.measures(crate, trolley)

  spare_width = door.width - crate.length(pose.across)
  spare_height = door.height - trolley - crate.length(pose.up)
  spare_depth = door.depth.map(depth => depth - crate.length(pose.along))
  Passage { door, pose, spare_width, spare_height, spare_depth }
}

// Of two that tie, it's the first.
fn roomier(take a: Passage, take b: Passage) -> Passage {
  claim result == a or result == b
  claim every other: Spare {
    other.beats(result.as_spare()) == (other.beats(a.as_spare()) and other.beats(b.as_spare()))
  }

  if b.rank() > a.rank() { b } else { a }
}

// A way round that beats another has the higher rank.
fn Passage.rank(self) -> (Int, Int, Int) {
  (@spare(), if @fits() { 0 } else { @next_worst() }, @spare_width)
}

fn Passage.next_worst(self) -> Int {
  claim result == @as_spare().second_worst()

  (less, more) = (min(@spare_width, @spare_height), max(@spare_width, @spare_height))
  behind = @spare_depth else return more

  // The middle of the three figures is the depth if that's between the other two, and otherwise
  // whichever of them is nearer to it.
  behind.clamp(less, more)
}

pub fn travel(crate: Block, keeps_upright: Bool, route: Route) -> List<Passage> {
  claim result.size == route.doors.size
  claim every at, passage in result { passage.door == route.doors[at] }
  claim every passage in result {
    passage.measures(crate, route.trolley)
      and passage.is_roomiest_way(crate, keeps_upright, route.trolley)
  }

  claim if keeps_upright {
    every passage in result { passage.pose.up == :height }
  }

  route.doors.map(door => pass(crate, keeps_upright, route.trolley, door))
}

// A door that blocks the crate is tighter than one that makes it tip, and that's tighter than any
// that it passes upright, however much room the tipping leaves.
fn Passage.ease(self) -> Int {
  claim (result == 0) == not @fits()
  claim (result == 1) == (@fits() and @pose.up != :height)
  claim (result == 2) == (@fits() and @pose.up == :height)

  if not @fits() { 0 } else if @pose.is_tipped() { 1 } else { 2 }
}

// Of doors that tie, this is the one that the crate comes to first.
pub fn tightest(passages: [Passage]) -> Passage? {
  claim (result is none) == passages.is_empty()
  claim if result is some(found) {
    passages.has(found) and every other in passages {
      found.ease() < other.ease()
        or (found.ease() == other.ease() and found.spare() <= other.spare())
    }
  }

  claim if result is some(found) {
    any at, it in passages {
      it == found and every earlier in passages[..at] {
        earlier.ease() != found.ease() or earlier.spare() != found.spare()
      }
    }
  }

  // Someone who checks only this door isn't surprised by another.
  claim if result is some(found) and found.fits() {
    every other in passages {
      other.fits() and (found.pose.up != :height or other.pose.up == :height)
    }
  }

  passages.min_by(passage => (passage.ease(), passage.spare()))
}
