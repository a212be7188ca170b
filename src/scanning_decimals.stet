// Converts numbers with decimals. A wide slot has the 16 bytes on each side of the place where its
// number's whole part ends, so any point is the first byte of its second half.
part of scanning

// How to keep a fraction's first places, and scale the whole part to match, in each field.
data Scale {
  units: [u32; lanes],
  first_shift: Int where 0 <= it < 32,
  first_factor: u32,
  first_kept: u32,
  second_shift: Int where 0 <= it < 32,
  second_kept: u32,
}

// The first group of four bytes has the point and three places, and the second has the next four.
inline fn Scale.of(places: Places) -> Scale {
  (in_first, in_second) = (min(places, 3), max(places - 3, 0))
  var units = [u32(steps_per_unit(places)); lanes]
  for line in 0..lanes / slots_per_point { units[line * slots_per_point + 3] = 1 }
  Scale {
    units,
    first_shift: 8 * (3 - in_first),
    first_factor: u32(steps_per_unit(in_second)),
    first_kept: u32.max_value() >> (8 * (3 - in_first)),
    second_shift: 8 * (4 - max(in_second, 1)),
    second_kept: (u32(1) << (8 * in_second)) - 1,
  }
}

// Returns the points' extent, if each side of every point has fewer than 4n bytes, no number would
// have to be rounded, and each is in its field's range. A point counts as a byte of the fraction.
simd fn convert_wide_slots<n>(slots: [u8], places: Places, edit records: [u8]) -> Extent? {
  require records.size >= slots.size / wide_slot_bytes * 4

  simd512.enable()
  scale = Scale.of(places)
  var lows = [Int(max_steps); lanes], highs = [Int(-max_steps); lanes]
  for row in 0..slots.size / (lanes * wide_slot_bytes) {
    bytes = slots.chunk(row, lanes * wide_slot_bytes)
    var groups = [u32(0); 8 * lanes], faults = [u32(0); lanes], minuses = [u32(0); lanes]
    var highest_digits = [u32(0); lanes], wholes = [u32(0); lanes], parts = [u32(0); lanes]
    for index in 0..8 * lanes { groups[index] = bytes.load_le32(4 * index) }
    for lane in 0..lanes {
      var whole = Reading {}
      low = whole.next_group(groups[8 * lane + 3].swap_bytes())
      wholes[lane] = whole.next_group(groups[8 * lane + 2].swap_bytes()) * 10_000 + low
      var excess = u32(0)
      if n > 2 {
        highest_digits[lane] = whole.next_group(groups[8 * lane + 1].swap_bytes())
        excess |= whole.next_digits(groups[8 * lane].swap_bytes())
      }

      // The point is read as a zero.
      has_point = groups[8 * lane + 4] & 0xff == 0x2e
      var fraction = Reading { live: if has_point { 0xffff_ffff } else { 0 } }
      excess |= fraction.live & value_lanes[lane % 4]
      first = fraction.next_digits(groups[8 * lane + 4] ^ (0x2e ^ 0x30))
      second = fraction.next_digits(groups[8 * lane + 5])
      excess |= (first & ~scale.first_kept) | (second & ~scale.second_kept)
      if n > 2 {
        excess |= fraction.next_digits(groups[8 * lane + 6])
        excess |= fraction.next_digits(groups[8 * lane + 7])
      }

      parts[lane] = forward_value(first <<% scale.first_shift) *% scale.first_factor
        +% forward_value(second <<% scale.second_shift)
      minuses[lane] = whole.minus
      faults[lane] = excess | whole.live | fraction.live
    }

    if masks.bitmask_x16(lane => faults[lane] != 0) != 0 { return none }

    var numbers = [u32(0); lanes]
    for lane in 0..lanes {
      whole = Int(highest_digits[lane]) *% 100_000_000 +% Int(wholes[lane])
      magnitude = whole *% Int(scale.units[lane]) +% Int(parts[lane])
      steps = if minuses[lane] != 0 { 0 -% magnitude } else { magnitude }
      (lows[lane], highs[lane]) = (min(lows[lane], steps), max(highs[lane], steps))
      numbers[lane] = u32.wrap(steps)
    }

    edit converted = records.chunk(row, 4 * lanes)
    for lane in 0..lanes { converted.store_le32(4 * lane, numbers[lane]) }
  }

  extent_of_lanes(lows, highs)
}

const value_lanes: [u32; slots_per_point] = [0, 0, 0, 0xffff_ffff]

// Returns the value of four digits, of which the lowest byte is the first.
inline fn forward_value(digits: u32) -> u32 {
  pairs = ((digits *% (10 * 0x100 + 1)) >> 8) & 0x00ff_00ff
  (pairs *% (100 * 0x1_0000 + 1)) >> 16
}

// Returns none if a value is out of its range.
fn extent_of_lanes(lows: [Int; lanes], highs: [Int; lanes]) -> Extent? {
  var extent = Extent {}
  for at in 0..lanes by slots_per_point {
    if lows[at + 3] < 0 or highs[at + 3] > u32.max_value() { return none }
    extent = extent.union(Extent {
      lowest: [lows[at], lows[at + 1], lows[at + 2]],
      highest: [highs[at], highs[at + 1], highs[at + 2]],
    })
  }

  extent
}
