// Decides the pads for one face. Whichever face a crate is dropped on takes the object's whole
// weight, so each face's pads are sized for all of it.
import ./foam { Grams, Rating }
import ./layouts
import ./rect { Rect }
import ./room

// What one face's pads have to do. `face` starts at (0, 0), and `zones` are its untouchable areas.
// A pad that's narrower than its `thickness` would buckle, so none may be.
pub data Need { face: Rect, zones: List<Rect>, weight: Grams, rating: Rating, thickness: Int }

// Why a face can't be padded:
// - `no_patch`: there's nowhere for even the smallest pad.
// - `too_light`: even the smallest pad is too much foam.
// - `too_heavy`: the most foam that was found room for, in square millimetres, is too little.
pub type Flag = no_patch | too_light | too_heavy(room: Int)

pub type Padding = padded(List<Rect>) | flagged(Flag)

pub fn total_area(pads: [Rect]) -> Int { pads.sum(pad => pad.width * pad.height) }

// No square millimetre is under both a pad and an untouchable area.
spec fn keeps_off(pads: [Rect], zones: [Rect]) -> Bool {
  every pad in pads {
    every zone in zones { share_nothing(pad, zone) }
  }
}

pub spec fn share_nothing(a: Rect, b: Rect) -> Bool {
  every x: Int {
    every y: Int { not (a.covers(x, y) and b.covers(x, y)) }
  }
}

// All of the pads' area bears on the face, and none of it is counted twice.
pub spec fn bears_fully(pads: [Rect], face: Rect) -> Bool {
  every at, pad in pads {
    (every x: Int {
      every y: Int { face.covers(x, y) or not pad.covers(x, y) }
    }) and every earlier in 0..at { share_nothing(pads[earlier], pad) }
  }
}

pub spec fn Need.is_met_by(self, pads: [Rect]) -> Bool {
  keeps_off(pads, @zones)
    and bears_fully(pads, @face)
    and @rating.carries(@weight, pads.sum(pad => pad.width * pad.height))
    and every pad in pads { pad.width >= @thickness and pad.height >= @thickness }
}

fn Need.accepts(self, pads: [Rect]) -> Bool {
  claim if result { @is_met_by(pads) }

  for at, pad in pads {
    if pad.short_side() < @thickness or not @face.contains(pad) { return false }
    if not @zones.all(zone => pad.is_clear_of(zone)) { return false }
    if not pads[..at].all(earlier => earlier.is_clear_of(pad)) { return false }
  }

  @rating.least_area(@weight) <= total_area(pads) <= @rating.most_area(@weight)
}

pub fn Need.plan(self) -> Padding {
  claim if result is :padded(pads) { @is_met_by(pads) }

  proposed = layouts.propose(@face, @zones, @thickness, @rating.best_area(@weight))
  sound = proposed.filter(pads => @accepts(pads))
  :padded(sound.min_by(pads => @drawbacks(pads)) else return :flagged(@flag()))
}

// What's wrong with a sound layout, with the worst first.
fn Need.drawbacks(self, pads: [Rect]) -> (Bool, Bool, Bool) {
  best = @rating.best_area(@weight)
  is_far_from_best = (total_area(pads) - best).abs() > best / 4
  (not layouts.is_steady(@face, pads), pads.size == 1, is_far_from_best)
}

fn Need.flag(self) -> Flag {
  clear_area = total_area(room.patches(@face, @zones, @thickness))
  if clear_area == 0 { return :no_patch }
  if @thickness * @thickness > @rating.most_area(@weight) { return :too_light }
  :too_heavy(clear_area)
}
