// What the registrar should know about a crate before it's built.
import ./rules/block { Axis, Block, Face }
import ./rules/choosing
import ./rules/crate { Crate }
import ./rules/cushioning { Cushion }
import ./rules/design { Design, Door, Fragility, Object, Packing, Zone }
import ./rules/doors { Passage }
import ./rules/stance
import ./words

part all_clear, proofs/all_clear

pub type Severity = danger | warning

// Where a finding can be put right.
pub type Subject = pads(Face) | zones(Face) | route

pub data Finding { severity: Severity, subject: Subject, headline: Text, detail: Text }

spec fn is_steady(cushion: Cushion) -> Bool {
  cushion.padding is :padded(_) and not cushion.is_lopsided() and not cushion.has_narrow_stance()
}

spec fn is_spread(cushion: Cushion) -> Bool {
  cushion.padding is :padded(pads) and stance.spans_a_quarter(cushion.need.face, pads)
}

// A flagged face has no shock, so it's never within.
spec fn is_within_fragility(cushion: Cushion, of: Crate) -> Bool {
  cushion.shock(of.drop) is some(felt) and if of.object.fragility is some(limit) { felt <= limit }
}

spec fn is_in_danger(cushion: Cushion, of: Crate) -> Bool {
  cushion.padding is :flagged(_) or not is_within_fragility(cushion, of)
}

// Every face is padded, steady and within any fragility, every door is passed upright with room for
// hands, and every untouchable area is on its face.
spec fn is_all_clear(of: Crate) -> Bool {
  (every it in of.cushions { is_steady(it) and is_within_fragility(it, of) })
    and (every it in of.passages { it.pose.up == :height and it.spare() >= 50 })
    and every it in of.object.zones { of.object.block().outline(it.face).contains(it.rect()) }
}

spec fn dangers(found: [Finding], subject: Subject) -> Int {
  found.count(it => it.severity == :danger and it.subject == subject)
}

pub fn about(of: Crate) -> List<Finding> {
  // Each face that's flagged or over the fragility gives one danger, and so does each blocked door.
  // Nothing else does.
  claim every face: Face {
    dangers(result, :pads(face))
      == of.cushions.count(it => it.face == face and is_in_danger(it, of))
  }

  claim dangers(result, :route) == of.passages.count(it => not it.fits())
  claim every face: Face { dangers(result, :zones(face)) == 0 }

  // The page gives its all-clear when there are no findings.
  claim result.is_empty() == is_all_clear(of)
  claim if result.is_empty() {
    every it in of.cushions { is_spread(it) }
  }

  // The dangers come first.
  claim every at in 1..result.size {
    result[at - 1].severity == :danger or result[at].severity == :warning
  }

  on_pads = of.cushions.flat_map(cushion => about_face(cushion, of))
  on_doors = of.passages.filter_map(passage => about_door(passage, of.object.keeps_upright))
  on_zones = of.object.zones.filter_map(zone => about_zone(zone, of.object))
  prove every face: Face {
    dangers(on_pads, :pads(face))
      == of.cushions.count(it => it.face == face and is_in_danger(it, of))
  }

  prove on_pads.is_empty()
    == every it in of.cushions { is_steady(it) and is_within_fragility(it, of) }
  prove dangers(on_doors, :route) == of.passages.count(it => not it.fits())
  prove dangers(on_pads, :route) == 0
  prove every face: Face { dangers(on_pads, :zones(face)) == 0 }
  prove every subject: Subject { subject == :route or dangers(on_doors, subject) == 0 }
  prove every subject: Subject {
    dangers(on_pads + on_doors + on_zones, subject)
      == dangers(on_pads, subject) + dangers(on_doors, subject)
  }

  found = on_pads + on_doors + on_zones
  found.sorted_by(finding => Int(finding.severity))
}

// Too much shock comes first, and doesn't hide a warning about the pads.
pub fn about_face(cushion: Cushion, of: Crate) -> List<Finding> {
  claim result.is_empty() == (is_steady(cushion) and is_within_fragility(cushion, of))
  claim not result.is_empty() or is_spread(cushion)
  claim every subject: Subject {
    dangers(result, subject)
      == if subject == :pads(cushion.face) and is_in_danger(cushion, of) { 1 } else { 0 }
  }

  [about_shock(cushion, of), about_pads(cushion)].filter_map(it => it)
}

fn about_shock(cushion: Cushion, of: Crate) -> Finding? {
  claim (result is none) == (cushion.padding is :flagged(_) or is_within_fragility(cushion, of))
  claim if result is some(it) { it.subject == :pads(cushion.face) and it.severity == :danger }

  if not of.is_over_fragility(cushion) { return none }
  Finding {
    severity: :danger,
    subject: :pads(cushion.face),
    headline: "{cushion.face.label} would feel {try cushion.shock(of.drop)} G.",
    detail: "The object can take only {try of.object.fragility} G.",
  }
}

fn about_pads(cushion: Cushion) -> Finding? {
  claim (result is none) == is_steady(cushion)
  claim result is not none or is_spread(cushion)
  claim if result is some(it) {
    it.subject == :pads(cushion.face)
      and (it.severity == :danger) == (cushion.padding is :flagged(_))
  }

  subject = Subject.pads(cushion.face)
  if cushion.padding is :flagged(flag) {
    headline = "{cushion.face.label} can't be padded."
    return Finding {
      severity: :danger,
      subject,
      headline,
      detail: words.why_flagged(cushion, flag),
    }
  }

  (problem, detail) = match cushion.need.balance_on(cushion.pads()) {
    :one_sided =>
      ("are lopsided", "They're all to one side of the middle, so the object could rock off them.")
    :uneven =>
      ("are lopsided", "They share the weight unevenly, so the foam on one side could be crushed.")
    :even if cushion.has_narrow_stance() => (
      "have a narrow stance",
      "They span less than a quarter of the face, so the object could rock.",
    )
    :even => return none
  }

  Finding { severity: :warning, subject, headline: "{cushion.face.label} pads {problem}.", detail }
}

fn about_door(passage: Passage, keeps_upright: Bool) -> Finding? {
  claim (result is none) == (passage.pose.up == :height and passage.spare() >= 50)
  claim if result is some(it) {
    it.subject == :route and (it.severity == :danger) == not passage.fits()
  }

  (clearance, pose) = (words.clearance(passage), passage.pose.label)
  (severity, problem, detail) = match passage.verdict() {
    :clear => return none
    :tight => (Severity.warning, clearance, "There's no room for hands.")
    :tipped if passage.has_room_for_hands() =>
      (Severity.warning, "passes only if tipped", "{pose}.")
    :tipped => (
      Severity.warning,
      "passes only if tipped",
      "{pose}, with {clearance}. There's no room for hands.",
    )
    :blocked if keeps_upright =>
      (Severity.danger, clearance, "It won't pass upright, and mustn't be tipped.")
    :blocked if passage.pose.is_tipped() =>
      (Severity.danger, clearance, "It won't pass any way up. {pose}, it comes nearest.")
    :blocked => (Severity.danger, clearance, "It won't pass any way up.")
  }

  Finding { severity, subject: :route, headline: "{passage.door.title()}: {problem}.", detail }
}

// An area can be left hanging off its face by a slip of the keys, or when the object is made
// smaller.
fn about_zone(zone: Zone, object: Object) -> Finding? {
  claim (result is none) == object.block().outline(zone.face).contains(zone.rect())
  claim if result is some(it) { it.severity == :warning }

  if object.block().outline(zone.face).contains(zone.rect()) { return none }
  Finding {
    severity: :warning,
    subject: :zones(zone.face),
    headline: "{zone.title()} runs off the {zone.face.name} face.",
    detail: "Check its measurements.",
  }
}
