// How figures and findings are put into words.
import ./rules/block { Axis, Block, Face }
import ./rules/crate { Crate }
import ./rules/cushioning { Cushion }
import ./rules/design { Hundredths, Turn }
import ./rules/doors { Passage }
import ./rules/foam { Rating }
import ./rules/padding { Flag, Need }

pub fn mm(length: Int) -> Text { "{length.with_commas()} mm" }

pub fn by(lengths: [Int]) -> Text { lengths.map(it => it.with_commas()).join(" × ") }

pub fn size(of: Block) -> Text { by(Axis.all.map(axis => of.length(axis))) }

pub fn kg(weight: Hundredths) -> Text {
  "{(weight.units / 100).with_commas()}.{(weight.units % 100).zero_pad(2)} kg"
}

pub fn square_cm(square_mm: Int) -> Text { "{((square_mm + 50) / 100).with_commas()} cm²" }

// Two areas, in square millimetres if they'd otherwise read the same.
fn told_apart(a: Int, b: Int) -> (Text, Text) {
  if square_cm(a) != square_cm(b) { return (square_cm(a), square_cm(b)) }
  ("{a.with_commas()} mm²", "{b.with_commas()} mm²")
}

pub fn kpa(pascals: F64) -> Text { "{(pascals / 1000.0).to_fixed(2)} kPa" }

// A whole number of pascals, in kilopascals with no trailing zeros.
pub fn short_kpa(pascals: Int) -> Text {
  places = if pascals % 1000 == 0 { 0 } else if pascals % 100 == 0 { 1 } else { 2 }
  (F64(pascals) / 1000.0).to_fixed(places)
}

pub fn range(rating: Rating) -> Text { "{short_kpa(rating.low)}–{short_kpa(rating.high)} kPa" }

pub fn faces(of: [Face]) -> Text {
  named = Face.all.filter(face => of.has(face))
  match named {
    [_, _, _, _, _, _] => "all faces"
    [:front, :back, :left, :right] => "all four sides"
    else => named.map(face => face.name).join(", ")
  }
}

pub table how_packed(turn: Turn) -> Str? {
  :unturned    => none
  :top_right   => "Packed with its top to the right"
  :upside_down => "Packed upside down"
  :top_left    => "Packed with its top to the left"
}

// What a crate's findings rest on. It goes wherever they do.
pub fn basis(of: Crate) -> Text {
  "Drop height {mm(of.drop)}, trolley height {mm(of.trolley)}. "
    + "The foam figures are samples, and the crate's strength isn't checked."
}

// The least room that's left, or else each way in which the crate is stopped.
pub fn clearance(passage: Passage) -> Text {
  if passage.fits() {
    least = passage.spare()
    way = if least == passage.spare_width {
      "width"
    } else if least == passage.spare_height {
      "height"
    } else {
      "depth"
    }

    return "{mm(least)} to spare in {way}"
  }

  faults = [
    shortfall(passage.spare_width, "width", "narrow"),
    shortfall(passage.spare_height, "height", "low"),
    if passage.spare_depth is some(spare) { shortfall(spare, "depth", "shallow") } else { none },
  ].filter_map(it => it)
  match faults {
    [first, second, third] => "{first}, {second} and {third}"
    else => faults.join(" and ")
  }
}

fn shortfall(spare: Int, way: Str, fault: Str) -> Text? {
  if spare > 0 { return none }
  if spare == 0 { "nothing to spare in {way}" } else { "{mm(-spare)} too {fault}" }
}

pub fn why_flagged(cushion: Cushion, flag: Flag) -> Text {
  need = cushion.need
  reason = match flag {
    :no_patch => "No clear patch is {mm(need.thickness)} each way, and a narrower pad would buckle."
    :too_light =>
      "The object is too light to compress even the smallest pad of {cushion.foam.label}."
    :too_heavy(room) => {
      (wanted, found) = told_apart(need.rating.least_area(need.weight), room)
      "{cushion.foam.label} needs {wanted} to carry this weight, and room was found for only {found}."
    }
  }

  if cushion.works_thinner() { "{reason} Thinner pads can be smaller." } else { reason }
}

pub fn if_lined(need: Need) -> Text {
  verdict = match need.lining() {
    :sound => "in range"
    :too_much => "too much foam"
    :too_little => "still too little foam"
    :on_untouchable => "in range, but would cover what's untouchable"
    :too_narrow => "in range, but would buckle"
  }

  load = foam.load(need.weight, need.face.area())
  "Lining the whole face would load it at {kpa(load)}, which is {verdict}."
}

// What Choose for me came to. A flagged face isn't within the fragility, since it has no pads.
pub fn outcome(of: Crate, limit: Int) -> Text {
  missed = of.cushions.filter(it => it.is_flagged() or of.is_over_fragility(it)).map(it => it.face)
  if missed.is_empty() { return "Every face is now within {limit} G." }
  "Couldn't bring these faces within {limit} G: {missed.map(face => face.name).join(", ")}."
}

expect kg(1204.05) == "1,204.05 kg"
expect range(foam.rating(:polyether, :mm100)) == "0.35–1.8 kPa"
