// Parses a batch of usual lines with vector instructions. A usual line is under 64 bytes, and is
// blank or a valid point whose numbers have at most 11 digits. Others are for `xyz.parse` to judge.
//
// Each number is first copied to the end of a slot of its own. Then all the slots have one shape,
// and can be converted side by side.
import masks
import cpu/simd512
import ./point { record_bytes }

pub const max_points = 128

const slot_bytes = 16
const slots_per_point = 4
const window_bytes = 64
const lanes = 16

// Stands in for a missing value.
const zero_slot = "               0"

pub type Scanner { slots: [u8; max_points * slots_per_point * slot_bytes] }

pub fn Scanner.new() -> Scanner {
  Scanner { slots: [0; max_points * slots_per_point * slot_bytes] }
}

// At least one line, and at most `max_points` that aren't blank. The counts only hold if it's
// usual.
pub data Batch { end: Size, is_usual: Bool = false, lines: Size = 0, points: Size = 0 }

// Scans the lines from `start`, and writes their records if they're usual.
pub fn Scanner.scan(edit self, text: [u8], start: Size, edit records: [u8]) -> Batch {
  require start < text.size, records.size >= max_points * record_bytes

  // A slot is filled from the bytes before a number's end, which a text's first lines don't have.
  batch = if start < slot_bytes {
    Batch { end: start }
  } else {
    fill_slots(text, start, edit @slots)
  }

  if batch.end == start {
    return Batch { end: min(start + text[start..].find_or_end('\n') + 1, text.size) }
  }

  used = batch.points * slots_per_point
  for spare in used..used.round_up(lanes) { @slots.chunk(spare, slot_bytes).copy_from(zero_slot) }
  slots = @slots[..used.round_up(lanes) * slot_bytes]
  is_usual = has_only_numbers(text[start - 1..batch.end])
    and (convert_slots<2>(slots, edit records) or convert_slots<3>(slots, edit records))
  Batch { ..batch, is_usual }
}

// Stops at a line that's long, near the text's end, or has the wrong number of words.
simd fn fill_slots(text: [u8], start: Size, edit slots: [u8]) -> Batch {
  require start >= slot_bytes, slots.size == max_points * slots_per_point * slot_bytes

  var at = start, blanks: Size = 0, points: Size = 0, feeds_ahead = u64(0)
  while at + window_bytes <= text.size and points < max_points {
    window = text[at - slot_bytes..at + window_bytes]
    feeds = masks.bitmask_x64(lane => window[slot_bytes + lane] == '\n')
    if feeds == 0 { break }

    // The window before usually shows where this line ends, so the next needn't wait for this one
    // to load. Going around again keeps this a branch, since a choice of values would wait for
    // both.
    if feeds_ahead == 0 {
      feeds_ahead = feeds
      continue
    }

    words = masks.bitmask_x64(lane => window[slot_bytes + lane] > ' ') & (feeds ^ (feeds - 1))
    var ends = (words <<% 1) & ~words
    count = ends.count_ones()
    if count is 3 | 4 {
      edit line = slots.chunk(points, slots_per_point * slot_bytes)
      fill_slot(edit line.chunk(0, slot_bytes), window, edit ends)
      fill_slot(edit line.chunk(1, slot_bytes), window, edit ends)
      fill_slot(edit line.chunk(2, slot_bytes), window, edit ends)
      if count == 4 {
        fill_slot(edit line.chunk(3, slot_bytes), window, edit ends)
      } else {
        line.chunk(3, slot_bytes).copy_from(zero_slot)
      }

      points += 1
    } else if count == 0 {
      blanks += 1
    } else {
      break
    }

    length = masks.first_set_bit(feeds_ahead)
    feeds_ahead = feeds >> 1 >> length
    at += length + 1
  }

  Batch { end: at, lines: points + blanks, points }
}

// `ends` has a bit just after each word that's left in the line.
inline fn fill_slot(edit slot: [u8], window: [u8], edit ends: u64) {
  end = masks.first_set_bit(ends)
  slot.copy_from(window[end..end + slot_bytes])
  ends = masks.clear_first_set_bit(ends)
}

// Whether every word is digits after an optional sign. The first and last bytes are line feeds.
simd fn has_only_numbers(text: [u8]) -> Bool {
  simd512.enable()
  var faults = u8(0)
  for at in 1..text.size - 1 {
    byte = text[at]
    is_gap = (byte == ' ') | (byte == '\n') | (byte == '\t') | (byte == '\r')
    is_sign = ((byte == '-') | (byte == '+')) & (text[at - 1] <= ' ') & (text[at + 1] >= '0')
    faults |= if is_gap | is_sign | (byte -% '0' < 10) { 0 } else { 1 }
  }

  faults == 0
}

// The largest magnitudes for each of a point's fields.
const most_positive: [u32; slots_per_point] = [0x7fff_ffff, 0x7fff_ffff, 0x7fff_ffff, 0xffff_ffff]
const most_negative: [u32; slots_per_point] = [0x8000_0000, 0x8000_0000, 0x8000_0000, 0]

// Returns whether every number has fewer than 4n digits, and is in its field's range.
simd fn convert_slots<n>(slots: [u8], edit records: [u8]) -> Bool {
  require records.size >= slots.size / slot_bytes * 4

  simd512.enable()
  for row in 0..slots.size / (lanes * slot_bytes) {
    bytes = slots.chunk(row, lanes * slot_bytes)
    var groups = [u32(0); 4 * lanes], numbers = [u32(0); lanes], faults = [u32(0); lanes]
    for index in 0..4 * lanes { groups[index] = bytes.load_be32(4 * index) }
    for lane in 0..lanes {
      var reading = Reading {}
      low = reading.next_group(groups[4 * lane + 3])
      middle = reading.next_group(groups[4 * lane + 2])
      high = if n > 2 { reading.next_group(groups[4 * lane + 1]) } else { 0 }

      // Up to 42 hundred million, the sum can only wrap once, and is then less than `rest`.
      rest = middle * 10_000 + low
      magnitude = high *% 100_000_000 +% rest
      limit = if reading.minus != 0 { most_negative[lane % 4] } else { most_positive[lane % 4] }
      is_too_large = (high > 42) | (magnitude < rest) | (magnitude > limit)
      faults[lane] = if is_too_large { 1 } else { reading.live }
      numbers[lane] = if reading.minus != 0 { 0 -% magnitude } else { magnitude }
    }

    if masks.bitmask_x16(lane => faults[lane] != 0) != 0 { return false }
    edit converted = records.chunk(row, 4 * lanes)
    for lane in 0..lanes { converted.store_le32(4 * lane, numbers[lane]) }
  }

  true
}

// A number that's being read backward. `live` is all ones until its digits have ended, and then 0.
data Reading { live: u32 = 0xffff_ffff, minus: u32 = 0 }

// Returns the value of the number's digits among four more bytes, of which the lowest is the last.
// Of the bytes in a usual line, only digits have the bit 0x10, and only a minus has 0x20 and 0x04.
inline fn Reading.next_group(edit self, bytes: u32) -> u32 {
  others = (~bytes >> 4) & 0x0101_0101
  stop = others & (0 -% others) & @live
  digits = bytes & 0x0f0f_0f0f & (stop -% 1) & @live
  @minus |= (bytes >> 5) & (bytes >> 2) & stop
  @live = if others == 0 { @live } else { 0 }

  pairs = ((digits *% (0x100 + 10)) >> 8) & 0x00ff_00ff
  (pairs *% (0x1_0000 + 100)) >> 16
}
