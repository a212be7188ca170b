// Coordinates as the user writes them. They're only ever held as whole numbers of steps, where a
// step is one unit of the last decimal place that's kept.
pub const max_places = 6
pub type Places = Int where 0 <= it <= max_places

// Sign aside, a coordinate is less than this.
pub const limit = 1_000_000_000_000

pub const max_steps = limit * 1_000_000
pub type Steps = Int where -max_steps <= it <= max_steps

pub table steps_per_unit(places: Places) -> Int {
  0 => 1
  1 => 10
  2 => 100
  3 => 1000
  4 => 10_000
  5 => 100_000
  6 => 1_000_000
}

pub fn is_in_range(steps: Int, places: Places) -> Bool {
  -limit * steps_per_unit(places) < steps < limit * steps_per_unit(places)
}

// `fraction` is the digits after the point, without any zeros at their end. Zero isn't negative.
pub type Number { is_negative: Bool, whole: Int where 0 <= it < limit, fraction: [u8] }
  claim every byte in @fraction { '0' <= byte <= '9' }
  claim @fraction.size == 0 or @fraction[@fraction.size - 1] != '0'

spec fn digit_at(fraction: [u8], place: Int) -> Int {
  if 0 <= place < fraction.size { Int(fraction[place]) - 0x30 } else { 0 }
}

spec fn millionths_of(is_negative: Bool, whole: Int, fraction: [u8]) -> Int {
  size = whole * 1_000_000
    + digit_at(fraction, 0) * 100_000
    + digit_at(fraction, 1) * 10_000
    + digit_at(fraction, 2) * 1000
    + digit_at(fraction, 3) * 100
    + digit_at(fraction, 4) * 10
    + digit_at(fraction, 5)
  if is_negative { -size } else { size }
}

// Whether the text is exactly this many millionths, with no digit left over.
pub spec fn spells(text: [u8], millionths: Int) -> Bool {
  has_sign = text.size > 0 and (text[0] == '-' or text[0] == '+')
  (whole, after_point) = (if has_sign { text[1..] } else { text }).cut('.')
  fraction = after_point else []
  millionths == millionths_of(has_sign and text[0] == '-', value_of_digits(whole, 10), fraction)
    and every place in 6..fraction.size { fraction[place] == '0' }
}

spec fn Number.millionths(self) -> Int { millionths_of(@is_negative, @whole, @fraction) }

pub spec fn Number.is_spelled_by(self, text: [u8]) -> Bool {
  @fraction.size > 6 or spells(text, @millionths())
}

// Takes an optional sign, digits, and optionally a point and more digits.
pub fn parse(text: [u8]) -> Number? {
  claim if result is some(found) { found.is_spelled_by(text) }

  has_minus = text.starts_with("-")
  unsigned = if has_minus or text.starts_with("+") { text[1..] } else { text }
  (before_point, after_point) = unsigned.cut('.')
  whole = try before_point.parse_digits(10)
  digits = after_point else "0".bytes
  if whole >= limit or digits.is_empty() or not digits.all(byte => byte.is_digit()) { return none }

  var size = digits.size
  while size > 0 and digits[size - 1] == '0' { size -= 1 }

  Number { is_negative: has_minus and (whole > 0 or size > 0), whole, fraction: digits[..size] }
}

spec fn leading_value(fraction: [u8], places: Int) -> Int {
  if places <= 0 {
    0
  } else {
    leading_value(fraction, places - 1) * 10 + digit_at(fraction, places - 1)
  }
}

// Returns the nearest steps below and above, which are the same if the number is a whole step.
pub fn Number.steps_around(self, places: Places) -> (Steps, Steps) {
  claim (result.0 == result.1) == (@fraction.size <= places)
  claim if result.0 == result.1 {
    result.0 * steps_per_unit(max_places - places) == @millionths()
  }

  var part = 0
  for place in 0..places {
    invariant part == leading_value(@fraction, place)

    part = part * 10 + if place < @fraction.size { Int(@fraction[place] - '0') } else { 0 }
  }

  inner = @whole * steps_per_unit(places) + part
  outer = if @fraction.size > places { inner + 1 } else { inner }
  if @is_negative { (-outer, -inner) } else { (inner, outer) }
}

pub fn Number.is_above(self, other: Number) -> Bool {
  if @is_negative != other.is_negative { return other.is_negative }
  if @is_negative { other.is_further_out(self) } else { @is_further_out(other) }
}

fn Number.is_further_out(self, other: Number) -> Bool {
  @whole > other.whole or (@whole == other.whole and @fraction > other.fraction)
}

// Has exactly that many places, and a digit before the point.
pub fn text_of(steps: Int, places: Places) -> Text {
  if places == 0 { return "{steps}" }
  (size, unit) = (steps.abs(), steps_per_unit(places))
  "{if steps < 0 { "-" } else { "" }}{size / unit}.{(size % unit).zero_pad(places)}"
}
