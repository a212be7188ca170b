// Parses a batch of usual lines with vector instructions. A usual line is under 64 bytes, and is
// blank or a valid point whose numbers have at most 11 digits, or with decimals, 15 before the
// point and 14 after it. Others are for `xyz.parse` to judge.
//
// Each number is first copied to the end of a slot of its own. Then all the slots have one shape,
// and can be converted side by side.
part scanning_decimals

import masks
import cpu/simd512
import ./frame { Extent }
import ./number { Places, max_steps, steps_per_unit }
import ./point { record_bytes }

pub const max_points = 128

const slot_bytes = 16
const wide_slot_bytes = 2 * slot_bytes
const slots_per_point = 4
const window_bytes = 64
const lanes = 16

// Stands in for a missing value. A narrow slot takes its first half.
const zero_slot = "               0                "

pub type Scanner { slots: [u8; max_points * slots_per_point * wide_slot_bytes] }

pub fn Scanner.new() -> Scanner {
  Scanner { slots: [0; max_points * slots_per_point * wide_slot_bytes] }
}

// At least one line, and at most `max_points` that aren't blank. The counts only hold if it's
// usual, and the extent if it also has decimals.
pub data Batch {
  end: Size,
  is_usual: Bool = false,
  lines: Size = 0,
  points: Size = 0,
  extent: Extent = Extent {},
}

// Scans the lines from `start`, and writes their records if they're usual.
pub fn Scanner.scan(
  edit self,
  text: [u8],
  start: Size,
  places: Places?,
  edit records: [u8],
) -> Batch {
  require start < text.size, records.size >= max_points * record_bytes

  // A slot is filled from the bytes before a number's end, which a text's first lines don't have.
  first_end = min(start + text[start..].find_or_end('\n') + 1, text.size)
  if start < slot_bytes or first_end - start > window_bytes { return Batch { end: first_end } }

  // Allowing for commas would slow a text that has none, so the first line decides.
  has_commas = text[start..first_end].has(',')
  batch = if places is none {
    fill_slots<slot_bytes>(text, start, has_commas, edit @slots)
  } else {
    fill_slots<wide_slot_bytes>(text, start, has_commas, edit @slots)
  }

  if batch.end == start { return Batch { end: first_end } }
  if not has_only_numbers(text[start - 1..batch.end], has_commas, places is not none) {
    return batch
  }

  // The last row is filled up with its last line, which doesn't change the extent.
  line_bytes = slots_per_point * if places is none { slot_bytes } else { wide_slot_bytes }
  edit slots = @slots[..batch.points.round_up(lanes / slots_per_point) * line_bytes]
  for spare in batch.points * line_bytes..slots.size { slots[spare] = slots[spare - line_bytes] }
  if has_commas { blank_commas(edit slots) }
  if places is some(kept) {
    extent = convert_wide_slots<2>(slots, kept, edit records)
      else convert_wide_slots<4>(slots, kept, edit records)
      else return batch
    return Batch { ..batch, is_usual: true, extent }
  }

  is_usual = convert_slots<2>(slots, edit records) or convert_slots<3>(slots, edit records)
  Batch { ..batch, is_usual }
}

// Stops at a line that's long, near the text's end, or has a `#` or the wrong words, commas or
// tabs. A slot has n bytes, and only a wide one is for a number that may have a point.
simd fn fill_slots<n>(text: [u8], start: Size, has_commas: Bool, edit slots: [u8]) -> Batch {
  require start >= slot_bytes, slots.size >= max_points * slots_per_point * n

  reach = window_bytes + n - slot_bytes
  var at = start, blanks: Size = 0, points: Size = 0, feeds_ahead = u64(0)
  while at + reach <= text.size and points < max_points {
    window = text[at - slot_bytes..at + reach]
    feeds = masks.bitmask_x64(lane => window[slot_bytes + lane] == '\n')
    if feeds == 0 { break }

    // The window before usually shows where this line ends, so the next needn't wait for this one
    // to load. Going around again keeps this a branch, since a choice of values would wait for
    // both.
    if feeds_ahead == 0 {
      feeds_ahead = feeds
      continue
    }

    in_line = feeds ^ (feeds - 1)

    // A comment would make the whole batch unusual.
    if masks.bitmask_x64(lane => window[slot_bytes + lane] == '#') & in_line != 0 { break }

    var words = masks.bitmask_x64(lane => window[slot_bytes + lane] > ' ') & in_line
    var commas = u64(0)
    if has_commas {
      commas = masks.bitmask_x64(lane => window[slot_bytes + lane] == ',') & in_line
      words &= ~commas
      if commas != 0 and not has_a_word_in_each_field(words, (commas | feeds) & in_line) { break }
    }

    var ends = (words <<% 1) & ~words
    if n == wide_slot_bytes {
      // A whole part ends at its word's first point, and a word may only have one.
      dots = masks.bitmask_x64(lane => window[slot_bytes + lane] == '.') & in_line
      ends = skip_runs(words & ~(words <<% 1), words & ~dots)
      if dots & ~ends != 0 { break }
    }

    count = ends.count_ones()
    if count is 3 | 4 {
      edit line = slots.chunk(points, slots_per_point * n)
      fill_slot<n>(edit line.chunk(0, n), window, edit ends)
      fill_slot<n>(edit line.chunk(1, n), window, edit ends)
      if count == 4 {
        fill_slot<n>(edit line.chunk(2, n), window, edit ends)
        fill_slot<n>(edit line.chunk(3, n), window, edit ends)
      } else {
        // Only the last number's end is left. After three tabs, it's in a fourth column.
        tabs = masks.bitmask_x64(lane => window[slot_bytes + lane] == '\t')
        if commas == 0 and (tabs & (ends -% 1)).count_ones() >= 3 { break }
        fill_slot<n>(edit line.chunk(2, n), window, edit ends)
        line.chunk(3, n).copy_from(zero_slot[..n])
      }

      points += 1
    } else if count == 0 {
      blanks += 1
    } else {
      break
    }

    length = masks.first_set_bit(feeds_ahead)
    feeds_ahead = feeds >> 1 >> length
    at += length + 1
  }

  Batch { end: at, lines: points + blanks, points }
}

// `stops` has a bit for each comma and the line feed. Those have to be just what follows the words.
inline fn has_a_word_in_each_field(words: u64, stops: u64) -> Bool {
  skip_runs((words <<% 1) & ~words, ~(words | stops)) == stops
}

// Moves each bit that's at the start of a run to just after it, by carrying it through.
inline fn skip_runs(bits: u64, runs: u64) -> u64 { (bits +% runs) & ~runs }

// `ends` has a bit just after each whole part that's left in the line.
inline fn fill_slot<n>(edit slot: [u8], window: [u8], edit ends: u64) {
  end = masks.first_set_bit(ends)
  slot.copy_from(window[end..end + n])
  ends = masks.clear_first_set_bit(ends)
}

// Whether every word is digits after an optional sign, with any points between digits. The first
// and last bytes are line feeds.
simd fn has_only_numbers(text: [u8], has_commas: Bool, has_points: Bool) -> Bool {
  simd512.enable()

  // Each call is compiled for its own constants, so the loop only tests what it has to.
  match (has_commas, has_points) {
    (false, false) => check_bytes(text, false, false)
    (false, true) => check_bytes(text, false, true)
    (true, false) => check_bytes(text, true, false)
    (true, true) => check_bytes(text, true, true)
  }
}

inline fn check_bytes(text: [u8], has_commas: Bool, has_points: Bool) -> Bool {
  var faults = u8(0)
  for at in 1..text.size - 1 {
    (before, byte, after) = (text[at - 1], text[at], text[at + 1])
    is_blank = (byte == ' ') | (byte == '\n') | (byte == '\t') | (byte == '\r')
    is_gap = is_blank | (has_commas & (byte == ','))
    is_first = (before <= ' ') | (has_commas & (before == ','))
    is_sign = ((byte == '-') | (byte == '+')) & is_first & (after >= '0')
    is_point = has_points & (byte == '.') & (min(before, after) >= '0')
    faults |= if is_gap | is_sign | is_point | (byte -% '0' < 10) { 0 } else { 1 }
  }

  faults == 0
}

// A `Reading` would take a comma for a minus.
simd fn blank_commas(edit slots: [u8]) {
  simd512.enable()
  for edit byte in slots {
    byte = if byte == ',' { ' ' } else { byte }
  }
}

// The largest magnitudes for each of a point's fields.
const most_positive: [u32; slots_per_point] = [0x7fff_ffff, 0x7fff_ffff, 0x7fff_ffff, 0xffff_ffff]
const most_negative: [u32; slots_per_point] = [0x8000_0000, 0x8000_0000, 0x8000_0000, 0]

// Returns whether every number has fewer than 4n digits, and is in its field's range.
simd fn convert_slots<n>(slots: [u8], edit records: [u8]) -> Bool {
  require records.size >= slots.size / slot_bytes * 4

  simd512.enable()
  for row in 0..slots.size / (lanes * slot_bytes) {
    bytes = slots.chunk(row, lanes * slot_bytes)
    var groups = [u32(0); 4 * lanes], numbers = [u32(0); lanes], faults = [u32(0); lanes]
    for index in 0..4 * lanes { groups[index] = bytes.load_be32(4 * index) }
    for lane in 0..lanes {
      var reading = Reading {}
      low = reading.next_group(groups[4 * lane + 3])
      middle = reading.next_group(groups[4 * lane + 2])
      high = if n > 2 { reading.next_group(groups[4 * lane + 1]) } else { 0 }

      // Up to 42 hundred million, the sum can only wrap once, and is then less than `rest`.
      rest = middle * 10_000 + low
      magnitude = high *% 100_000_000 +% rest
      limit = if reading.minus != 0 { most_negative[lane % 4] } else { most_positive[lane % 4] }
      is_too_large = (high > 42) | (magnitude < rest) | (magnitude > limit)
      faults[lane] = if is_too_large { 1 } else { reading.live }
      numbers[lane] = if reading.minus != 0 { 0 -% magnitude } else { magnitude }
    }

    if masks.bitmask_x16(lane => faults[lane] != 0) != 0 { return false }
    edit converted = records.chunk(row, 4 * lanes)
    for lane in 0..lanes { converted.store_le32(4 * lane, numbers[lane]) }
  }

  true
}

// Digits that are being read away from where a whole part ends. `live` is all ones until its digits
// have ended, and then 0.
data Reading { live: u32 = 0xffff_ffff, minus: u32 = 0 }

// Returns the digits among four more bytes, of which the lowest is the nearest, and zeros after
// them. Of the bytes in a usual line, only digits have the bit 0x10, and only a minus has 0x20 and
// 0x04.
inline fn Reading.next_digits(edit self, bytes: u32) -> u32 {
  others = (~bytes >> 4) & 0x0101_0101
  stop = others & (0 -% others) & @live
  digits = bytes & 0x0f0f_0f0f & (stop -% 1) & @live
  @minus |= (bytes >> 5) & (bytes >> 2) & stop
  @live = if others == 0 { @live } else { 0 }
  digits
}

// Returns their value, for a whole part, which is read backward.
inline fn Reading.next_group(edit self, bytes: u32) -> u32 {
  pairs = ((@next_digits(bytes) *% (0x100 + 10)) >> 8) & 0x00ff_00ff
  (pairs *% (0x1_0000 + 100)) >> 16
}
