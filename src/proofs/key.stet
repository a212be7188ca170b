// Keys differ in few bits when they share a long prefix, which turns facts about bits into
// arithmetic.
part of key

// A box has the keys that share its leading bits, and no others.
pub proof fn box_has_near_keys(center: Key, bits: BitCount, other: Key) {
  claim center.box(bits).has(other) == (center.differing_bits(other) <= bits) by bits
  claim center.differing_bits(other) == other.differing_bits(center) by bits
}

// What's left of a key without its lowest bits.
pub spec fn Key.prefix(self, bits: Int) -> Int {
  opaque

  require 0 <= bits <= 128

  @shifted(bits).number()
}

spec fn Key.shifted(self, bits: Int) -> Key {
  require 0 <= bits <= 128

  Key {
    high: if bits < 64 { @high >> bits } else { 0 },
    low: if bits < 128 { @bits_from(bits) } else { 0 },
  }
}

pub proof fn near_keys_share_a_prefix(a: Key, b: Key, bits: Int) {
  require 0 <= bits <= 128
  claim (a.differing_bits(b) <= bits) == (a.prefix(bits) == b.prefix(bits))

  prove (a.differing_bits(b) <= bits) == (a.shifted(bits) == b.shifted(bits)) by {
    cases bits
    prove (a.differing_bits(b) <= bits) == (a.shifted(bits) == b.shifted(bits)) by bits
  }
}

pub proof fn prefixes_keep_order(a: Key, b: Key, bits: Int) {
  require 0 <= bits <= 128, not b.is_before(a)
  claim a.prefix(bits) <= b.prefix(bits)

  prove every n in 0..=bits { a.prefix(n) <= b.prefix(n) } by {
    if n > 0 {
      prefixes_halve(a, n - 1)
      prefixes_halve(b, n - 1)
    } else {
      unfold a.prefix(n)
    }
  }
}

proof fn prefixes_halve(key: Key, bits: Int) {
  require 0 <= bits < 128
  claim key.prefix(bits + 1) == key.prefix(bits) / 2
}

proof fn digit_is_prefix(key: Key, digit: Digit) {
  require key.differing_bits(zero_key) <= digit.shift + digit.width
  claim digit.of(key) == key.prefix(digit.shift)

  prove key.shifted(digit.shift).high == 0 by bits
  prove key.shifted(digit.shift).low >> digit.width == 0 by bits
}

// Two keys of a range differ in no more bits than its ends do.
pub proof fn keys_of_a_range_are_near(range: KeyRange, a: Key, b: Key) {
  require range.has(a), range.has(b)
  claim a.differing_bits(b) <= range.differing_bits()

  spec bits = range.differing_bits()
  near_keys_share_a_prefix(range.first, range.last, bits)
  prefixes_keep_order(range.first, a, bits)
  prefixes_keep_order(a, range.last, bits)
  prefixes_keep_order(range.first, b, bits)
  prefixes_keep_order(b, range.last, bits)
  near_keys_share_a_prefix(a, b, bits)
}

pub proof fn boxes_nest(outer: Key, outer_bits: BitCount, inner: Key, inner_bits: BitCount) {
  require outer.box(outer_bits).has(inner), inner_bits <= outer_bits
  claim outer.box(outer_bits).contains(inner.box(inner_bits))

  spec box = inner.box(inner_bits)
  box_has_its_prefix(outer, outer_bits, inner)
  prove every end in [box.first, box.last] { outer.box(outer_bits).has(end) } by {
    box_has_near_keys(inner, inner_bits, end)
    near_keys_share_a_prefix(inner, end, outer_bits)
  }
}

proof fn box_has_its_prefix(center: Key, bits: BitCount, other: Key) {
  claim center.box(bits).has(other) == (center.prefix(bits) == other.prefix(bits))

  box_has_near_keys(center, bits, other)
  near_keys_share_a_prefix(center, other, bits)
}

// A range of several keys lies in two boxes that are side by side, and has an end in each.
pub proof fn a_range_has_two_halves(range: KeyRange, key: Key) {
  require range.first.is_before(range.last)

  spec bits = range.differing_bits() - 1
  spec lower = range.first.box(bits)
  spec upper = range.last.box(bits)
  claim lower.last.is_before(upper.first)
  claim if range.has(key) { lower.has(key) or upper.has(key) }

  near_keys_share_a_prefix(range.first, range.last, bits)
  near_keys_share_a_prefix(range.first, range.last, bits + 1)
  prefixes_halve(range.first, bits)
  prefixes_halve(range.last, bits)
  prefixes_keep_order(range.first, range.last, bits)
  box_has_its_prefix(range.first, bits, lower.last)
  box_has_its_prefix(range.last, bits, upper.first)
  if not lower.last.is_before(upper.first) { prefixes_keep_order(upper.first, lower.last, bits) }
  if range.has(key) {
    prefixes_keep_order(range.first, key, bits)
    prefixes_keep_order(key, range.last, bits)
  }
}

pub proof fn leading_digits_keep_order(a: Key, b: Key, digit: Digit, bits: BitCount) {
  require digit.shift + digit.width == bits, root(bits).has(b), not b.is_before(a)
  claim digit.of(a) <= digit.of(b)

  keys_of_a_range_are_near(root(bits), b, zero_key)
  digit_is_prefix(a, digit)
  prefixes_keep_order(a, b, digit.shift)
}

pub proof fn keys_of_a_part<n>(bytes: [u8], from: Int, to: Int) {
  require n is 8 | 16, 0 <= from <= to, to * n <= bytes.size
  claim keys_in<n>(bytes[from * n..to * n]) == keys_in<n>(bytes)[from..to]
}

proof fn or_keeps_the_highest_bit(bits: Key, a: Key, b: Key) {
  claim Key { high: bits.high | (a.high ^ b.high), low: bits.low | (a.low ^ b.low) }.differing_bits(
    zero_key
  ) == max(bits.differing_bits(zero_key), a.differing_bits(b))

  or_has_the_larger_width(bits.high, a.high ^ b.high)
  or_has_the_larger_width(bits.low, a.low ^ b.low)
}

proof fn or_has_the_larger_width(a: u64, b: u64) {
  claim (a | b).bit_width() == max(a.bit_width(), b.bit_width()) by bits
  claim ((a | b) ^ 0) == (a | b) and (a ^ 0) == a and ((a | b) == 0) == (a == 0 and b == 0) by bits
}

pub proof fn the_next_box_has_a_higher_prefix(key: Key, bits: BitCount, later: Key) {
  require key.box(bits).last.is_before(later)
  claim key.prefix(bits) < later.prefix(bits)

  prefixes_keep_order(key, later, bits)
  box_has_its_prefix(key, bits, later)
}

pub proof fn a_range_has_few_boxes(range: KeyRange, key: Key, bits: BitCount) {
  require range.has(key)

  spec top = max(range.differing_bits(), bits)
  claim key.prefix(bits) - range.first.prefix(bits) < 1 << (top - bits)

  keys_of_a_range_are_near(range, range.first, key)
  near_keys_share_a_prefix(range.first, key, top)
  prove every more in 0..=top - bits {
    key.prefix(top - more) - range.first.prefix(top - more) < 1 << more
  } by {
    if more > 0 {
      prefixes_halve(key, top - more)
      prove range.first.prefix(top - more) >= 0
    }
  }
}

proof fn equal_digits_cancel(a: Key, b: Key, digit: Digit) {
  require digit.of(a) == digit.of(b)
  claim digit.of(Key { high: a.high ^ b.high, low: a.low ^ b.low }) == 0 by bits
}

proof fn zero_digit_is_narrower(key: Key, digit: Digit) {
  spec zero = Key { high: 0, low: 0 }

  require key.differing_bits(zero) <= digit.shift + digit.width, digit.of(key) == 0

  claim key.differing_bits(zero) <= digit.shift by bits
}
