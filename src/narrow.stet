// Fits a chunk's keys in 8 bytes each, which halves what has to be spilled and sorted.
//
// It leaves out the leading bits that the whole chunk shares, and the high bits that no value uses.
import ./key { BitCount, Key, KeyRange, value_bits }

pub const narrow_bytes = 8

// How many bits the largest value takes.
pub type ValueWidth = Int where 0 <= it <= value_bits

// `shared` is the high half of the keys, without the bits that are kept.
pub type Narrowing { shared: u64, pub readonly value_width: ValueWidth }
  claim (@shared >> (value_bits - @value_width)) <<% (value_bits - @value_width) == @shared

pub fn fits(range: KeyRange, value_width: ValueWidth) -> Bool {
  range.differing_bits() - value_bits + value_width <= 8 * narrow_bytes
}

// Returns none if the keys don't fit.
pub fn Narrowing.of(range: KeyRange, value_width: ValueWidth) -> Narrowing? {
  claim (result is not none) == fits(range, value_width)
  claim every key: Key {
    if result is some(narrowing) and range.has(key) and has_width(key, value_width) {
      narrowing.covers(key)
    }
  } by {
    fitting_keys_share_their_top(range, value_width, key)
  }

  unused = value_bits - value_width
  shared = (range.first.high >> unused) <<% unused
  if fits(range, value_width) { Narrowing { shared, value_width } } else { none }
}

inline fn Narrowing.value_mask(self) -> u64 { (u64(1) << @value_width) - 1 }

pub inline fn Narrowing.narrow(self, key: Key) -> Key {
  position = (key.high <<% 32) | (key.low >> value_bits)
  Key { high: 0, low: (position <<% @value_width) | (key.low & @value_mask()) }
}

pub inline fn Narrowing.widen(self, narrow: Key) -> Key {
  position = narrow.low >> @value_width
  value = narrow.low & @value_mask()
  Key { high: @shared | (position >> 32), low: (position <<% value_bits) | value }
}

// Narrow keys lose nothing, and are in the same order as the keys that they stand for.
pub proof fn narrowing_keeps_keys(narrowing: Narrowing, a: Key, b: Key) {
  require narrowing.covers(a), narrowing.covers(b)
  claim narrowing.widen(narrowing.narrow(a)) == a by bits
  claim narrowing.narrow(a).is_before(narrowing.narrow(b)) == a.is_before(b) by bits
}

// Whether a key has the shared bits, and a value that's no wider than was allowed for.
pub spec fn Narrowing.covers(self, key: Key) -> Bool {
  unused = value_bits - @value_width
  (key.high >> unused) <<% unused == @shared and has_width(key, @value_width)
}

pub spec fn has_width(key: Key, value_width: ValueWidth) -> Bool {
  (key.low & 0xffff_ffff) >> value_width == 0
}

proof fn fitting_keys_share_their_top(range: KeyRange, value_width: ValueWidth, other: Key) {
  spec unused = value_bits - value_width
  claim if fits(range, value_width) and range.has(other) {
    other.high >> unused == range.first.high >> unused
  }

  if fits(range, value_width) and range.has(other) {
    key.keys_of_a_range_are_near(range, range.first, other)
    prove if range.first.differing_bits(other) <= 64 + unused {
      other.high >> unused == range.first.high >> unused
    } by bits
  }
}

// Two narrow keys' positions differ in as many bits as those of the keys that they stand for.
pub proof fn widening_keeps_distance(narrowing: Narrowing, a: Key, b: Key) {
  require a.high == 0, b.high == 0

  spec wide = narrowing.widen(a).differing_bits(narrowing.widen(b))
  claim max(wide - value_bits, 0) == max(a.differing_bits(b) - narrowing.value_width, 0) by {
    cases narrowing.value_width
    prove max(wide - value_bits, 0) == max(a.differing_bits(b) - narrowing.value_width, 0) by bits
  }
}
