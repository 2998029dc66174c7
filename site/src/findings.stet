// What the registrar should know about a crate before it's built.
import ./rules/block { Face }
import ./rules/crate { Crate, Cushion }
import ./rules/design { Object, Zone }
import ./rules/doors { Passage }
import ./words

pub type Severity = danger | warning

// Where a finding can be put right.
pub type Subject = pads(Face) | zones(Face) | route

pub data Finding { severity: Severity, subject: Subject, headline: Text, detail: Text }

// The dangers come first.
pub fn about(of: Crate) -> List<Finding> {
  found = of.cushions.filter_map(about_pads)
    + of.passages.filter_map(passage => about_door(passage, of.object.keeps_upright))
    + of.object.zones.filter_map(zone => about_zone(zone, of.object))
  found.sorted_by(finding => Int(finding.severity))
}

pub fn about_pads(cushion: Cushion) -> Finding? {
  subject = Subject.pads(cushion.face)
  if cushion.padding is :flagged(flag) {
    headline = "{cushion.face.label} can't be padded."
    return Finding {
      severity: :danger,
      subject,
      headline,
      detail: words.why_flagged(cushion, flag),
    }
  }

  if not cushion.is_lopsided() { return none }
  detail = "They're all to one side of the middle, so the object could rock off them."
  Finding {
    severity: :warning,
    subject,
    headline: "{cushion.face.label} pads are lopsided.",
    detail,
  }
}

fn about_door(passage: Passage, keeps_upright: Bool) -> Finding? {
  (severity, problem, detail) = match passage.verdict() {
    :clear => return none
    :tight => (Severity.warning, words.clearance(passage), "There's no room for hands.")
    :tipped => (Severity.warning, "passes only if tipped", "{passage.pose.label}.")
    :blocked if keeps_upright =>
      (Severity.danger, words.clearance(passage), "It won't pass upright, and mustn't be tipped.")
    :blocked => (Severity.danger, words.clearance(passage), "It won't pass any way up.")
  }

  Finding { severity, subject: :route, headline: "{passage.door.title()}: {problem}.", detail }
}

// An area can be left hanging off its face by a slip of the keys, or when the object is made
// smaller.
fn about_zone(zone: Zone, object: Object) -> Finding? {
  if object.block().outline(zone.face).contains(zone.rect()) { return none }
  Finding {
    severity: :warning,
    subject: :zones(zone.face),
    headline: "{zone.title()} runs off the {zone.face.name} face.",
    detail: "Check its measurements.",
  }
}
