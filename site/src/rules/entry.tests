const any_weight = Limits { low: none, high: none, places: 2 }
const lengths = Limits { low: 10.0, high: 5000.0, places: 0 }

test "a number reads back, grouped or not" (hundredths: i32) {
  (whole, part) = (Int(hundredths).abs() / 100, (Int(hundredths).abs() % 100).zero_pad(2))
  sign = if hundredths < 0 { "-" } else { "" }
  grouped = whole.with_commas()
  for text in ["{whole}.{part}", "{grouped}.{part}", "{grouped.replace(",", " ")},{part}"] {
    expect read(" {sign}{text} ", any_weight) == Hundredths.units(hundredths)
  }
}

test "a number with any other character in it is refused" (number: u32, at: u8, other: Char) {
  if other.is_space() or other is '0'..='9' | '+'..='.' { return }
  if other is '\u{a0}' | '\u{202f}' | '\u{ff0b}'..='\u{ff19}' { return }
  for text in ["{number}", "{Int(number).with_commas()}.5"] {
    cut = Int(at) % (text.size + 1)
    expect read("{text[..cut]}{other}{text[cut..]}", any_weight) fails Refusal.not_a_number
  }
}

test "marks that make no one number are refused" {
  text = each(
    ".",
    "-",
    "+-1",
    "1-2",
    "1.2.3",
    "1,2,0",
    "12 4",
    "1,2000",
    "1200,000",
    "0,700",
    "1,200,5",
    "1.200,5",
    "1,200 000",
    ",",
    "1,",
    "1e2",
    "1/2",
    "99999999999999999999",
  )
  expect read(text, any_weight) fails Refusal.not_a_number
}

test "a comma is a decimal mark only where it can't be grouping thousands" {
  expect read("13,6", any_weight) == 13.6 and read("1,20", any_weight) == 1.2
  expect read("1,200", any_weight) == 1200
}

test "wide digits and spaces that don't break are read" {
  expect read("\u{ff11}\u{ff13}\u{ff0e}\u{ff16}", any_weight) == 13.6
  expect read("1\u{202f}200\u{a0}", lengths) == 1200
}

test "nothing is rounded, and a point that may be grouping thousands isn't read" {
  expect read("150.5", lengths) fails Refusal.too_fine(0)
  expect read("1.234", any_weight) fails Refusal.too_fine(2)
  expect read("1.000", Limits { ..lengths, low: 0.0 }) fails Refusal.too_fine(0)
}

expect read(" ", lengths) is none
