// Prints points as lines of "x y z value", by looking up four digits at a time.
import ./frame { Frame }
import ./number { Places, max_places, steps_per_unit }
import ./point { record_bytes }

// Three coordinates of 11 characters and a value of 10, each with a byte after it.
const plain_line_bytes = 47

// With decimals, a coordinate has a sign, 13 digits at most, a point and six places.
pub const max_line_bytes = 3 * 22 + 11

const batch_points = 512

const group_range = 10_000
type Group = Int where 0 <= it < group_range

// Each group's four digits, as little-endian bytes.
const padded = padded_table()

fn padded_table() -> [u32; group_range] {
  var groups = [u32(0); group_range]
  for group, edit digits in groups { digits = group.zero_pad(4).bytes.load_le32(0) }
  groups
}

// A group that begins a number has no zeros in front.
data Leading { digits: u32, size: u32 where it <= 4 }

const leading = leading_table()

fn leading_table() -> [Leading; group_range] {
  var groups = [Leading { digits: 0, size: 0 }; group_range]
  for group, edit entry in groups {
    text = "{group}"
    entry = Leading { digits: u32(text.bytes.load_le64_padded()), size: u32(text.size) }
  }

  groups
}

// Writes over the start of `text`, which grows if need be, and returns how many bytes the lines
// take. With a frame, the records are as an ordered file stores them.
pub fn print(records: [u8], frame: Frame?, edit text: List<u8>) -> Size {
  var size: Size = 0
  for batch in records.chunks(batch_points * record_bytes) {
    text.grow_to(size + batch.size / record_bytes * max_line_bytes, 0)
    size += match frame {
      some(known) => print_decimal_batch(batch, known, edit text[size..])
      none => print_batch(batch, edit text[size..])
    }
  }

  size
}

simd fn print_batch(records: [u8], edit text: [u8]) -> Size {
  require text.size >= records.size / record_bytes * plain_line_bytes

  var size: Size = 0
  for index in 0..records.size / record_bytes {
    each = point.load(records, index)
    edit line = text[size..size + plain_line_bytes]
    y_at = print_coordinate(each.x, edit line, 0)
    z_at = print_coordinate(each.y, edit line, y_at)
    value_at = print_coordinate(each.z, edit line, z_at)
    end = print_digits(each.value, edit line, value_at)
    line[end] = '\n'
    size += end + 1
  }

  size
}

// Each number of places has its own loop, in which every divisor is a constant.
fn print_decimal_batch(records: [u8], frame: Frame, edit text: [u8]) -> Size {
  match frame.places {
    0 => print_with_places<0>(records, frame, edit text)
    1 => print_with_places<1>(records, frame, edit text)
    2 => print_with_places<2>(records, frame, edit text)
    3 => print_with_places<3>(records, frame, edit text)
    4 => print_with_places<4>(records, frame, edit text)
    5 => print_with_places<5>(records, frame, edit text)
    6 => print_with_places<6>(records, frame, edit text)
  }
}

simd fn print_with_places<n>(records: [u8], frame: Frame, edit text: [u8]) -> Size {
  require text.size >= records.size / record_bytes * max_line_bytes

  (x_origin, y_origin, z_origin) = (frame.origin(0), frame.origin(1), frame.origin(2))
  var size: Size = 0
  for index in 0..records.size / record_bytes {
    each = point.load(records, index)
    edit line = text[size..size + max_line_bytes]
    y_at = print_decimal<n>(x_origin + each.x, edit line, 0)
    z_at = print_decimal<n>(y_origin + each.y, edit line, y_at)
    value_at = print_decimal<n>(z_origin + each.z, edit line, z_at)
    end = print_digits(each.value, edit line, value_at)
    line[end] = '\n'
    size += end + 1
  }

  size
}

// Each of these returns where it ended. What comes next goes over any bytes written past that.
inline fn print_decimal<n>(steps: Int, edit line: [u8], at: Size) -> Size {
  (magnitude, unit) = (u64(steps.abs()), u64(steps_per_unit(n)))
  (whole, fraction) = (magnitude / unit, u32(magnitude % unit))
  whole_at = if steps < 0 {
    line[at] = '-'
    at + 1
  } else {
    at
  }

  point_at = if u32.of(whole) is some(short) {
    print_digits(short, edit line, whole_at)
  } else {
    last_at = print_digits(u32(whole / group_range), edit line, whole_at)
    print_padded(Int(whole % group_range), edit line, last_at)
  }

  end = if n == 0 { point_at } else { print_fraction<n>(fraction, edit line, point_at) }
  line[end] = ' '
  end + 1
}

inline fn print_fraction<n>(fraction: u32, edit line: [u8], at: Size) -> Size {
  line[at] = '.'
  if n <= 4 {
    line.store_le32(at + 1, padded[Int(fraction)] >> (8 * (4 - max(n, 1))))
  } else {
    line.store_le32(at + 1, padded[Int(fraction / group_range)] >> (8 * (8 - n)))
    line.store_le32(at + n - 3, padded[Int(fraction % group_range)])
  }

  at + 1 + n
}

inline fn print_coordinate(coordinate: i32, edit line: [u8], at: Size) -> Size {
  end = if coordinate < 0 {
    line[at] = '-'
    print_digits(u32(-Int(coordinate)), edit line, at + 1)
  } else {
    print_digits(u32(coordinate), edit line, at)
  }

  line[end] = ' '
  end + 1
}

// The branches are easy to predict, since neighbors in the file are neighbors in space.
inline fn print_digits(number: u32, edit line: [u8], at: Size) -> Size {
  if number < group_range { return print_leading(Int(number), edit line, at) }

  upper = number / group_range
  last_at = if upper < group_range {
    print_leading(Int(upper), edit line, at)
  } else {
    middle_at = print_leading(Int(upper / group_range), edit line, at)
    print_padded(Int(upper % group_range), edit line, middle_at)
  }

  print_padded(Int(number - upper * group_range), edit line, last_at)
}

inline fn print_leading(group: Group, edit line: [u8], at: Size) -> Size {
  line.store_le32(at, leading[group].digits)
  at + leading[group].size
}

inline fn print_padded(group: Group, edit line: [u8], at: Size) -> Size {
  line.store_le32(at, padded[group])
  at + 4
}
