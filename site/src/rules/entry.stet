// Reads what's typed or pasted into a field for a number. Nothing is dropped from it or converted,
// so a figure that has a unit is refused.
import ./design { Hundredths, Kilograms, Offset, max_weight, min_weight }

pub type Refusal = not_a_number | below(F64) | above(F64) | too_fine(places: Int) | off_every_face

// `places` is how many digits may follow the decimal mark.
data Limits { low: F64?, high: F64?, places: Int where 0 <= it <= 2 }

// Each of these readers returns none for a blank.
pub fn read_weight(typed: Str) -> Kilograms? {
  Kilograms(try read(typed, Limits { low: F64(min_weight), high: F64(max_weight), places: 2 }))
}

pub fn read_whole(typed: Str, low: Int? = none, high: Int? = none) -> Int? {
  limits = Limits { low: low.map(it => F64(it)), high: high.map(it => F64(it)), places: 0 }

  // Any decimals have been refused, so nothing is rounded here.
  (try read(typed, limits)).to_int(:down)
}

// Where an area starts. A turn can leave one before its face, but such a place can't be typed.
pub fn read_place(typed: Str) -> Offset? {
  Offset.of(try read_whole(typed)) else fail Refusal.off_every_face
}

fn read(typed: Str, limits: Limits) -> Hundredths? {
  text = narrowed(typed)
  if text.is_blank() { return none }
  (whole, decimals) = split(text.trim()) else fail Refusal.not_a_number
  spelled = "{whole}.{decimals}"
  number = spelled.to_float() else fail Refusal.not_a_number
  if limits.low is some(low) and number < low { fail Refusal.below(low) }
  if limits.high is some(high) and number > high { fail Refusal.above(high) }
  if decimals.size > limits.places { fail Refusal.too_fine(limits.places) }
  Hundredths.read(spelled) else fail Refusal.not_a_number
}

// Documents have spaces that don't break, and East Asian keyboards give wide digits and marks.
fn narrowed(typed: Str) -> Text {
  var text = ""
  for letter in typed.chars {
    text.push_char(match letter {
      '\u{a0}' | '\u{202f}' => ' '
      '\u{ff0b}'..='\u{ff19}' => Char(Int(letter) - 0xfee0)
      else => letter
    })
  }

  text
}

// The whole part, with its sign and without its grouping, and then the decimals. Some phones offer
// only a comma for the decimal mark, and one that has fewer than three digits after it is that.
fn split(text: Str) -> (Text, Text)? {
  is_comma_decimal = text.cut_last(',').1 is some(after) and 1 <= after.size <= 2
  (signed, decimals) = text.cut(if is_comma_decimal { ',' } else { '.' })
  if decimals is some(given) and not are_digits(given) { return none }
  digits = signed.strip_prefix("-") else signed.strip_prefix("+") else signed
  sign = if signed.starts_with("-") { "-" } else { "" }
  ("{sign}{try ungrouped(digits)}", decimals else "")
}

fn ungrouped(digits: Str) -> Text? {
  if are_digits(digits) { return digits }
  groups = digits.split(if digits.has(',') { ',' } else { ' ' }).list()
  is_in_thousands = groups.all(are_digits)
    and 1 <= groups[0].size <= 3
    and not groups[0].starts_with("0")
    and groups[1..].all(group => group.size == 3)
  if is_in_thousands { groups.join("") } else { none }
}

fn are_digits(text: Str) -> Bool { text.bytes.all(it => it.is_digit()) }
