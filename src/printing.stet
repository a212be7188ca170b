// Prints points as lines of "x y z value", by looking up four digits at a time.
import ./point { record_bytes }

// Three coordinates of 11 characters and a value of 10, each with a byte after it.
pub const max_line_bytes = 47

const batch_points = 512

const group_range = 10_000
type Group = Int where 0 <= it < group_range

// Each group's four digits, as little-endian bytes.
const padded = padded_table()

fn padded_table() -> [u32; group_range] {
  var groups = [u32(0); group_range]
  for group, edit digits in groups { digits = group.zero_pad(4).bytes.load_le32(0) }
  groups
}

// A group that begins a number has no zeros in front.
data Leading { digits: u32, size: u32 where it <= 4 }

const leading = leading_table()

fn leading_table() -> [Leading; group_range] {
  var groups = [Leading { digits: 0, size: 0 }; group_range]
  for group, edit entry in groups {
    text = "{group}"
    entry = Leading { digits: u32(text.bytes.load_le64_padded()), size: u32(text.size) }
  }

  groups
}

// Writes over the start of `text`, which grows if need be, and returns how many bytes the lines
// take.
pub fn print(records: [u8], edit text: List<u8>) -> Size {
  var size: Size = 0
  for batch in records.chunks(batch_points * record_bytes) {
    text.grow_to(size + batch.size / record_bytes * max_line_bytes, 0)
    size += print_batch(batch, edit text[size..])
  }

  size
}

simd fn print_batch(records: [u8], edit text: [u8]) -> Size {
  require text.size >= records.size / record_bytes * max_line_bytes

  var size: Size = 0
  for index in 0..records.size / record_bytes {
    each = point.load(records, index)
    edit line = text[size..size + max_line_bytes]
    y_at = print_coordinate(each.x, edit line, 0)
    z_at = print_coordinate(each.y, edit line, y_at)
    value_at = print_coordinate(each.z, edit line, z_at)
    end = print_digits(each.value, edit line, value_at)
    line[end] = '\n'
    size += end + 1
  }

  size
}

// Each of these returns where it ended.
inline fn print_coordinate(coordinate: i32, edit line: [u8], at: Size) -> Size {
  end = if coordinate < 0 {
    line[at] = '-'
    print_digits(u32(-Int(coordinate)), edit line, at + 1)
  } else {
    print_digits(u32(coordinate), edit line, at)
  }

  line[end] = ' '
  end + 1
}

// The branches are easy to predict, since neighbors in the file are neighbors in space.
inline fn print_digits(number: u32, edit line: [u8], at: Size) -> Size {
  if number < group_range { return print_leading(Int(number), edit line, at) }

  upper = number / group_range
  last_at = if upper < group_range {
    print_leading(Int(upper), edit line, at)
  } else {
    middle_at = print_leading(Int(upper / group_range), edit line, at)
    print_padded(Int(upper % group_range), edit line, middle_at)
  }

  print_padded(Int(number - upper * group_range), edit line, last_at)
}

inline fn print_leading(group: Group, edit line: [u8], at: Size) -> Size {
  line.store_le32(at, leading[group].digits)
  at + leading[group].size
}

inline fn print_padded(group: Group, edit line: [u8], at: Size) -> Size {
  line.store_le32(at, padded[group])
  at + 4
}
