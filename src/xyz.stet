// Points as text, one on each line: x, y, z and an optional value, with spaces between them.
import masks
import ./point { Point, record_bytes }

pub table Mistake | message: Str {
  field_count     | "expected x, y, z and an optional value"
  coordinate      | "a coordinate has to be a whole number from -2147483648 to 2147483647"
  value           | "a value has to be a whole number from 0 to 4294967295"
}

// Returns none for a blank line.
pub fn parse(line: [u8]) -> Point? fails Mistake {
  var numbers: [Int?; 4] = [none, none, none, 0], count = 0
  for word in line.words() {
    if count == numbers.size { fail :field_count }
    numbers[count] = word.to_int()
    count += 1
  }

  if count == 0 { return none }
  if count < 3 { fail :field_count }
  Point {
    x: coordinate(numbers[0]) else fail :coordinate,
    y: coordinate(numbers[1]) else fail :coordinate,
    z: coordinate(numbers[2]) else fail :coordinate,
    value: value(numbers[3]) else fail :value,
  }
}

fn coordinate(number: Int?) -> i32? { i32.of(try number) }

fn value(number: Int?) -> u32? { u32.of(try number) }

// How far `parse_lines` got. If there's a mistake, it's in the last of the lines.
pub data Parsed { lines: Size = 0, points: Size = 0, mistake: Mistake? = none }

// Writes the lines' records over the start of `records`, which grows if need be.
pub fn parse_lines(text: [u8], edit records: List<u8>) -> Parsed {
  var parsed = Parsed {}, at: Size = 0
  while at < text.size {
    records.grow_to((parsed.points + batch_points) * record_bytes, 0)
    (size, count) = parse_usual_lines(text[at..], edit records[parsed.points * record_bytes..])
    at += size
    parsed.lines += count
    parsed.points += count
    if count > 0 { continue }

    (line, _) = text[at..].cut('\n')
    at += line.size + 1
    parsed.lines += 1
    found = parse(line) catch mistake { return Parsed { ..parsed, mistake } }
    if found is some(unusual) {
      unusual.store(edit records, parsed.points)
      parsed.points += 1
    }
  }

  parsed
}

const batch_points = 512

// A line is looked at through a window of 64 bytes, and a number's eight bytes may go beyond that.
const window_bytes = 64 + 16

// Parses lines for as long as there's room and they're usual, and returns their size and their
// count. A usual line is short, and has a valid point whose numbers have no plus sign and at most
// 16 digits. Any other is left for `parse` to judge.
simd fn parse_usual_lines(text: [u8], edit records: [u8]) -> (Size, Size) {
  var at: Size = 0, count: Size = 0
  while at + window_bytes <= text.size and (count + 1) * record_bytes <= records.size {
    window = text[at..at + window_bytes]
    newlines = masks.bitmask_x64(lane => window[lane] == '\n')
    spaces = masks.bitmask_x64(lane => {
      (window[lane] == ' ') | (window[lane] == '\t') | (window[lane] == '\r')
    })

    line = (newlines -% 1) & ~newlines
    digits = masks.bitmask_x64(lane => window[lane] -% '0' < 10) & line
    minuses = masks.bitmask_x64(lane => window[lane] == '-')
    signs = minuses & (digits >> 1) & ~(digits <<% 1)
    if newlines == 0 or line & ~(digits | spaces | signs) != 0 { break }

    var numbers = Numbers { edges: digits ^ (digits <<% 1), negative: signs <<% 1 }
    x = numbers.next_coordinate(window) else break
    y = numbers.next_coordinate(window) else break
    z = numbers.next_coordinate(window) else break
    last = if numbers.edges == 0 { 0 } else { numbers.next(window) else break }
    point_value = u32.of(last) else break
    if numbers.edges != 0 { break }

    Point { x, y, z, value: point_value }.store(edit records, count)
    count += 1
    at += masks.first_set_bit(newlines) + 1
  }

  (at, count)
}

// The numbers that are left in a line. `edges` has a bit at each one's first digit and after its
// last, and `negative` at each first digit that follows a minus sign.
data Numbers { edges: u64, negative: u64 }

inline fn Numbers.next_coordinate(edit self, window: [u8]) -> i32? { i32.of(try @next(window)) }

inline fn Numbers.next(edit self, window: [u8]) -> Int? {
  require window.size == window_bytes

  start = @next_edge()
  size = @next_edge() - start
  magnitude = if 1 <= size <= 8 {
    value_of_digits(window.load_le64(start), size)
  } else if 8 < size <= 16 {
    value_of_digits(window.load_le64(start), size - 8) * 100_000_000
      + value_of_digits(window.load_le64(start + size - 8), 8)
  } else {
    return none
  }

  if (@negative >> start) & 1 == 0 { magnitude } else { -magnitude }
}

inline fn Numbers.next_edge(edit self) -> Int {
  edge = masks.first_set_bit(@edges)
  @edges = masks.clear_first_set_bit(@edges)
  edge
}

// Reads the first `size` of eight bytes, by joining digits into pairs, then fours, then all eight.
inline fn value_of_digits(bytes: u64, size: Int) -> Int {
  require 1 <= size <= 8

  digits = (bytes <<% (64 - 8 * size)) & 0x0f0f_0f0f_0f0f_0f0f
  pairs = ((digits *% (10 * 0x100 + 1)) >> 8) & 0x00ff_00ff_00ff_00ff
  fours = ((pairs *% (100 * 0x1_0000 + 1)) >> 16) & 0x0000_ffff_0000_ffff
  Int((fours *% (10_000 * 0x1_0000_0000 + 1)) >> 32)
}
