// Reads hole positions, and measures them from the first hole.
//
// Positions stay exact until the first has been subtracted. As floats they would round differently
// at each place on the ruler, and its zero could then tip a close decision.

const decimal_places = 20  // This is enough for a float that another program printed in full.
const units_per_mm = 1e20
const max_units: i128 = 100_000_000_000_000_000_000_000_000_000_000  // 10^12 mm

// A point on the ruler, in units of 10^-20 mm.
pub type Position = i128 where -max_units <= it <= max_units

// How far a position is from the lowest, in the same units.
pub type Distance = i128 where it >= 0

pub data BadPosition { line_number: Int, word: Text }

pub fn BadPosition.message(self) -> LogLine {
  rule: LogLine = "a plain decimal such as 12.35, up to 10^12 and with at most 20 places"
  "line {@line_number}: {@word} isn't a position, which is {rule}"
}

// Reads millimeters in plain decimal notation, such as "12", "-0.35" or ".5".
pub fn parse_position(word: Str) -> Position? {
  unsigned = word.strip_prefix("-") else word.trim_prefix("+")
  (whole, after_point) = unsigned.cut('.')
  fraction = after_point else ""
  digits = "{whole}{fraction}"
  if digits.is_empty() or not digits.bytes.all(byte => byte.is_digit()) { return none }
  if fraction.size > decimal_places { return none }

  units = i128.parse(digits + "0".repeat(decimal_places - fraction.size)) catch _ { return none }
  Position.of(if word.starts_with("-") { -units } else { units })
}

// These end a line on the screen, as LF does, so they have to end a comment. CR LF comes before CR.
const line_ends: List<Text> = ["\r\n", "\r", "\u{b}", "\u{c}", "\u{2028}", "\u{2029}"]

fn with_plain_line_ends(text: Str) -> Text {
  var plain = copy text
  for line_end in line_ends { plain = plain.replace(line_end, "\n") }
  plain
}

// Positions are separated by white space, and `#` starts a comment. A comma is no separator, since
// "1,6" would then be read as two holes.
pub fn parse_positions(text: Str) -> List<Position> {
  var positions = List<Position>()
  for index, line in with_plain_line_ends(text.trim_prefix("\u{feff}")).lines() {
    (content, _) = line.cut('#')
    for word in content.words() {
      position = parse_position(word) else fail BadPosition { line_number: index + 1, word }
      positions.push(position)
    }
  }

  positions
}

// Writes millimeters, rounded to that many places. A float would lose a far position's last digits.
pub fn format_position(position: Position, places: Int) -> Text {
  require 1 <= places <= decimal_places

  var last_place: i128 = 1
  for _ in places..decimal_places { last_place *= 10 }
  rounded = position.div_round(last_place, :half_up) else panic("the divisor is positive")
  digits = "{rounded.abs()}".pad_start(places + 1, '0')
  point = digits.size - places
  sign = if rounded < 0 { "-" } else { "" }
  "{sign}{digits[..point]}.{digits[point..]}"
}

// Returns the point that `from_lowest` measures from. If there are none, any will do.
pub fn lowest(points: [i128]) -> i128 { points.min() else 0 }

// Measures positions, or some of their distances, from the lowest, and puts them in rising order.
pub fn from_lowest(points: [i128]) -> List<Distance> {
  claim result.size == points.size

  zero = lowest(points)
  points.map(point => Distance(point - zero)).sorted()
}

// Returns the distances in millimeters.
pub fn offsets(distances: [Distance]) -> List<F64> {
  claim result.size == distances.size

  distances.map(distance => F64(distance) / units_per_mm)
}

// Whether `shifted` holds the same holes as `positions`, read from another zero.
pub spec fn is_shifted(positions: [Position], shifted: [Position], shift: i128) -> Bool {
  shifted.size == positions.size
    and every i in 0..positions.size { shifted[i] == positions[i] + shift }
}

pub proof fn from_lowest_ignores_the_zero(positions: [Position], shifted: [Position], shift: i128) {
  require is_shifted(positions, shifted, shift)

  claim if from_lowest(positions) returns before {
    if from_lowest(shifted) returns after { identical(before, after) }
  }
}
