// Decides the pads for one face. Whichever face a crate is dropped on takes the object's whole
// weight, so each face's pads are sized for all of it.
import ./balance { Balance }
import ./foam { Grams, Rating }
import ./layouts
import ./rect { Rect }
import ./room
import ./stance

part proofs/padding

// What one face's pads have to do. `face` starts at (0, 0), and `zones` are its untouchable areas.
// A pad that's narrower than its `thickness` would buckle, so none may be.
pub data Need { face: Rect, zones: List<Rect>, weight: Grams, rating: Rating, thickness: Int }
  where thickness > 0

// Why a face can't be padded:
// - `no_patch`: there's nowhere for even the smallest pad.
// - `too_light`: even the smallest pad is too much foam.
// - `too_heavy`: the most foam that was found room for, in square millimetres, is too little.
pub type Flag = no_patch | too_light | too_heavy(room: Int)

pub type Padding = padded(List<Rect>) | flagged(Flag)

// What would come of covering a whole face with foam.
pub type Lining = sound | too_much | too_little | on_untouchable | too_narrow

pub fn total_area(pads: [Rect]) -> Int { pads.sum(pad => pad.width * pad.height) }

// No square millimetre is under both a pad and an untouchable area.
spec fn keeps_off(pads: [Rect], zones: [Rect]) -> Bool {
  every pad in pads {
    every zone in zones { share_nothing(pad, zone) }
  }
}

pub spec fn share_nothing(a: Rect, b: Rect) -> Bool {
  every x: Int {
    every y: Int { not (a.covers(x, y) and b.covers(x, y)) }
  }
}

// All of the pads' area bears on the face, and none of it is counted twice.
pub spec fn bears_fully(pads: [Rect], face: Rect) -> Bool {
  every at, pad in pads {
    (every x: Int {
      every y: Int { face.covers(x, y) or not pad.covers(x, y) }
    }) and every earlier in 0..at { share_nothing(pads[earlier], pad) }
  }
}

pub spec fn Need.is_met_by(self, pads: [Rect]) -> Bool {
  keeps_off(pads, @zones)
    and bears_fully(pads, @face)
    and @rating.carries(@weight, pads.sum(pad => pad.width * pad.height))
    and every pad in pads { pad.width >= @thickness and pad.height >= @thickness }
}

// Whether a pad could go here, whatever the load on it.
pub spec fn Need.has_site(self, rect: Rect) -> Bool {
  room.is_site(rect, @face, @zones, @thickness)
}

spec fn Need.is_filled_by(self, patches: [Rect]) -> Bool {
  room.leave_no_site(patches, @face, @zones, @thickness)
}

// The reason that's given is true. For `too_heavy`, that much foam is overloaded, no one pad could
// be larger, and it's what some layout has that fills the face. Another layout might have more.
pub spec fn Need.deserves(self, flag: Flag) -> Bool {
  match flag {
    :no_patch => every rect: Rect { not @has_site(rect) }
    :too_light => @weight * 9810 < @rating.low * (@thickness * @thickness)
    :too_heavy(area) => @weight * 9810 > @rating.high * area
      and (every rect: Rect { not @has_site(rect) or rect.width * rect.height <= area })
      and any patches: List<Rect> {
        @is_filled_by(patches) and patches.sum(it => it.width * it.height) == area
      }
  }
}

fn Need.accepts(self, pads: [Rect]) -> Bool {
  claim if result { @is_met_by(pads) }

  @rating.least_area(@weight) <= total_area(pads) <= @rating.most_area(@weight)
    and room.all_fit(pads, @face, @zones, @thickness)
}

pub fn Need.plan(self) -> Padding {
  claim if result is :padded(pads) { @is_met_by(pads) }
  claim if result is :flagged(flag) { @deserves(flag) }

  proposed = layouts.propose(@face, @zones, @thickness, @rating.best_area(@weight))
  sound = proposed.filter(pads => @accepts(pads))
  :padded(sound.min_by(pads => @drawbacks(pads)) else return @last_resort())
}

// Whether `plan` would pad the face. Its search is slow on a crowded one, so it's left to decide
// only what the room doesn't plainly settle.
pub fn Need.gets_pads(self) -> Bool {
  (least, most) = (@rating.least_area(@weight), @rating.most_area(@weight))
  if @thickness * @thickness > most { return false }
  if room.reachable_area(@face, @zones, @thickness) < least { return false }
  total_area(room.patches(@face, @zones, @thickness)) >= least or @plan() is :padded(_)
}

// A flag costs the registrar a layout that would have done only if the face is crowded: it has an
// untouchable area, it's short of room, and that layout has several pads.
pub proof fn flag_is_needed(need: Need, flag: Flag, pads: [Rect]) {
  require need.face.x == 0 and need.face.y == 0 and room.is_broad(need.face, 1)
  require every zone in need.zones { room.is_broad(zone, 1) }
  require need.deserves(flag) and need.is_met_by(pads)
  claim flag is :too_heavy(_) and need.zones.size > 0 and pads.size > 1

  prove every at, pad in pads { need.has_site(pad) } by { pad_has_site(need, pads, at) }
  prove pads.size > 0 and need.has_site(pads[0])
  prove every pad in pads { pad.width * pad.height >= need.thickness * need.thickness }
  prove pads.sum(pad => pad.width * pad.height) >= need.thickness * need.thickness

  pads_fit_in_face(pads, need.face)
}

pub fn Need.lining(self) -> Lining {
  claim if result == :sound { @is_met_by([@face]) }

  if @face.area() > @rating.most_area(@weight) { return :too_much }
  if @face.area() < @rating.least_area(@weight) { return :too_little }
  if not @zones.all(zone => zone.is_clear_of(@face)) { return :on_untouchable }
  if @face.short_side() < @thickness { :too_narrow } else { :sound }
}

// A sound layout has the right load on average, and may still put too much of it on one side.
pub fn Need.balance_on(self, pads: [Rect]) -> Balance {
  balance.of(@face, pads, F64(@rating.high) / foam.load(@weight, total_area(pads)))
}

// What's wrong with a sound layout, with the worst first. A lopsided one's stance doesn't count.
fn Need.drawbacks(self, pads: [Rect]) -> (Int, Bool, Bool, Bool) {
  sharing = @balance_on(pads)
  is_narrow = sharing == :even and stance.is_narrow(@face, pads)
  best = @rating.best_area(@weight)
  is_far_from_best = (total_area(pads) - best).abs() > best / 4
  (Int(sharing), is_narrow, pads.size == 1, is_far_from_best)
}

// The proposals aren't trusted to find a layout, so their failing is no reason for a flag. Where
// there's no true reason, this pads the face plainly.
fn Need.last_resort(self) -> Padding {
  claim if result is :padded(pads) { @is_met_by(pads) }
  claim if result is :flagged(flag) { @deserves(flag) }

  patches = room.fullest(@face, @zones, @thickness)
  (least, most) = (@rating.least_area(@weight), @rating.most_area(@weight))

  // These patches are the layout that `too_heavy` speaks of.
  prove @is_filled_by(patches)
  if patches.is_empty() { return :flagged(:no_patch) }
  if @thickness * @thickness > most { return :flagged(:too_light) }
  if total_area(patches) < least { return :flagged(:too_heavy(total_area(patches))) }

  proof range_is_wide(@rating, @weight, least, most)
  pads = just_enough(patches, @thickness, least)
  proof sites_meet_need(self, pads)
  :padded(pads)
}

// Whole patches, and then a corner of the next, that come to `area` or not much more.
fn just_enough(patches: [Rect], least_side: Int, area: Int) -> List<Rect> {
  proved require least_side > 0 and 0 < area <= patches.sum(it => it.width * it.height)
  proved require every patch in patches { room.is_broad(patch, least_side) }
  spec total = result.sum(pad => pad.width * pad.height)
  claim area <= total <= max(least_side * least_side, 2 * area - 2)
  claim result.size <= patches.size
  claim every at, pad in result {
    room.is_broad(pad, least_side) and pad.is_inside(patches[at])
  }

  var pads = List<Rect>(), laid = 0
  for at, patch in patches {
    // Every patch so far was taken whole.
    invariant pads == patches[..at] and laid == pads.sum(pad => pad.width * pad.height)
    invariant laid < area and (laid == 0 or laid >= least_side * least_side)

    if patch.area() >= area - laid {
      pads.push(trimmed(patch, least_side, area - laid))
      break
    }

    pads.push(patch)
    laid += patch.area()
  }

  pads
}

fn trimmed(patch: Rect, least_side: Int, area: Int) -> Rect {
  proved require least_side > 0 and room.is_broad(patch, least_side)
  proved require 0 < area <= patch.width * patch.height
  claim room.is_broad(result, least_side) and result.is_inside(patch)
  claim area <= result.width * result.height <= max(least_side * least_side, 2 * area - 2)

  width = area.ceil_div(least_side).clamp(least_side, patch.width)
  Rect { ..patch, width, height: max(area.ceil_div(width), least_side) }
}
