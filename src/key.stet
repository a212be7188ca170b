// A point as one 128-bit number, whose order is the Z-order (Morton order) of an octree.
//
// From the top, a key has one bit each of x, y and z for each halving of space, and then the 32
// bits of the value. So the points of a cube share their leading bits, and sorting puts them side
// by side. A key holds the whole point, so equal keys are identical points, and ties need no rule.
part proofs/key

import cpu/simd512

pub const key_bytes = 16
pub const value_bits = 32

pub type BitCount = Int where 0 <= it <= 128

pub data Key { high: u64, low: u64 }

pub const zero_key = Key { high: 0, low: 0 }

// A point whose coordinates are measured from the octree's lowest corner.
pub data Offset { x: u32, y: u32, z: u32, value: u32 }

pub inline fn Key.of(offset: Offset) -> Key {
  claim result.offset() == offset by bits

  coarse = interleave(offset.x >> 16, offset.y >> 16, offset.z >> 16)
  fine = interleave(offset.x, offset.y, offset.z)
  Key { high: (coarse <<% 16) | (fine >> 32), low: (fine <<% 32) | u64(offset.value) }
}

pub inline fn Key.offset(self) -> Offset {
  coarse = @high >> 16
  fine = (@high <<% 32) | (@low >> 32)
  Offset {
    x: (gather(coarse >> 2) <<% 16) | gather(fine >> 2),
    y: (gather(coarse >> 1) <<% 16) | gather(fine >> 1),
    z: (gather(coarse) <<% 16) | gather(fine),
    value: u32.wrap(@low),
  }
}

// Interleaves the low 16 bits of each number. z goes last because a cube's first point represents
// it, and on a seabed those are more evenly spaced if x and y decide which is first.
inline fn interleave(x: u32, y: u32, z: u32) -> u64 {
  (spread(x) <<% 2) | (spread(y) <<% 1) | spread(z)
}

// Moves each of the low 16 bits from position i to position 3i.
inline fn spread(number: u32) -> u64 {
  var bits = u64(number) & 0xffff
  bits = (bits | (bits <<% 16)) & 0x0000_ff00_00ff
  bits = (bits | (bits <<% 8)) & 0x00f0_0f00_f00f
  bits = (bits | (bits <<% 4)) & 0x0c30_c30c_30c3
  (bits | (bits <<% 2)) & 0x2492_4924_9249
}

// Undoes `spread`, and ignores the bits that it never sets.
inline fn gather(number: u64) -> u32 {
  var bits = number & 0x2492_4924_9249
  bits = (bits | (bits >> 2)) & 0x0c30_c30c_30c3
  bits = (bits | (bits >> 4)) & 0x00f0_0f00_f00f
  bits = (bits | (bits >> 8)) & 0x0000_ff00_00ff
  u32.wrap((bits | (bits >> 16)) & 0xffff)
}

// `&` and `|` avoid branches, which a sort would mispredict.
pub inline fn Key.is_before(self, other: Key) -> Bool {
  claim result == ((@high, @low) < (other.high, other.low))
  claim result == (@number() < other.number())

  (@high < other.high) | ((@high == other.high) & (@low < other.low))
}

// Returns how many bits are left after the leading bits that the two keys share.
pub inline fn Key.differing_bits(self, other: Key) -> BitCount {
  claim (result == 0) == (self == other)

  high = @high ^ other.high
  if high != 0 { 64 + high.bit_width() } else { (@low ^ other.low).bit_width() }
}

// The key as one number, which is how the proofs compare keys.
pub spec fn Key.number(self) -> Int { Int(@high) * (1 << 64) + Int(@low) }

pub fn Key.next(self) -> Key {
  claim result.number() == @number() + 1

  if @low == u64.max_value() {
    Key { high: @high + 1, low: 0 }
  } else {
    Key { ..self, low: @low + 1 }
  }
}

pub inline fn Key.previous(self) -> Key {
  claim result.number() == @number() - 1

  Key { high: @high - u64(@low == 0), low: @low -% 1 }
}

// The keys from `first` to `last`, including both.
pub data KeyRange { first: Key, last: Key }

pub inline fn KeyRange.has(self, key: Key) -> Bool {
  not (key.is_before(@first) | @last.is_before(key))
}

pub spec fn KeyRange.contains(self, other: KeyRange) -> Bool {
  @first.number() <= other.first.number() and other.last.number() <= @last.number()
}

pub fn KeyRange.differing_bits(self) -> BitCount { @first.differing_bits(@last) }

// Returns the keys that differ from this one in only their lowest `bits`, which are a box in space.
pub fn Key.box(self, bits: BitCount) -> KeyRange {
  claim result.has(self) and result.differing_bits() == bits by bits

  (high, low) = (ones(max(bits - 64, 0)), ones(min(bits, 64)))
  KeyRange {
    first: Key { high: @high & ~high, low: @low & ~low },
    last: Key { high: @high | high, low: @low | low },
  }
}

// All the keys that have no more than this many bits.
pub fn root(bits: BitCount) -> KeyRange {
  claim result.first == zero_key and result.differing_bits() == bits

  zero_key.box(bits)
}

pub spec fn is_sorted(keys: [Key]) -> Bool {
  every later in 0..keys.size {
    every earlier in 0..later { keys[earlier].number() <= keys[later].number() }
  }
}

inline fn ones(count: Int) -> u64 {
  require 0 <= count <= 64

  if count == 0 { 0 } else { u64.max_value() >> (64 - count) }
}

// Whether two points are in the same cube that's 2^scale units wide.
pub spec fn share_cube(a: Offset, b: Offset, scale: Int) -> Bool {
  Int(a.x) >> scale == Int(b.x) >> scale
    and Int(a.y) >> scale == Int(b.y) >> scale
    and Int(a.z) >> scale == Int(b.z) >> scale
}

pub proof fn cubes_are_leading_bits(a: Offset, b: Offset, scale: Int) {
  require 0 <= scale <= 32
  claim share_cube(a, b, scale)
    == (Key.of(a).differing_bits(Key.of(b)) <= value_bits + 3 * scale) by bits
}

// In key order, no point of another cube comes between two points of one cube.
pub proof fn cubes_are_contiguous(a: Offset, b: Offset, c: Offset, scale: Int) {
  require 0 <= scale <= 32
  require not Key.of(b).is_before(Key.of(a)), not Key.of(c).is_before(Key.of(b))
  claim if share_cube(a, c, scale) { share_cube(a, b, scale) }

  // Sharing a cube is sharing leading bits, and b shares at least as many with a as c does.
  cubes_are_leading_bits(a, b, scale)
  cubes_are_leading_bits(a, c, scale)
  keys_of_a_range_are_near(KeyRange { first: Key.of(a), last: Key.of(c) }, Key.of(a), Key.of(b))
}

inline fn Key.bits_from(self, shift: Int) -> u64 {
  require 0 <= shift < 128

  // The second case takes two shifts, since one of 64 bits isn't allowed.
  if shift >= 64 {
    @high >> (shift - 64)
  } else {
    ((@high <<% 1) <<% (63 - shift)) | (@low >> shift)
  }
}

pub const max_digit_bits = 21
pub type DigitWidth = Int where 1 <= it <= max_digit_bits

// A run of `width` bits in a key, above its lowest `shift` bits.
pub data Digit { shift: Int where 0 <= it < 128, width: DigitWidth }

// Returns the digit that best separates keys which differ in only their lowest `differing` bits.
pub fn Digit.leading(differing: BitCount, max_width: DigitWidth) -> Digit {
  require differing > 0
  claim result.shift + result.width == differing

  width = min(differing, max_width)
  Digit { shift: differing - width, width }
}

// The number of values that the digit can have.
pub inline fn Digit.range(self) -> Size { 1 << @width }

pub inline fn Digit.of(self, key: Key) -> Size {
  claim result < @range()

  Int(key.bits_from(@shift) & ((u64(1) << @width) - 1))
}

// Spill files hold keys of `n` bytes, in a form that's never kept beyond one run of the program. A
// key takes 16 bytes, or 8 if its high half is 0.
pub spec fn key_at<n>(bytes: [u8], index: Int) -> Key {
  require n is 8 | 16, 0 <= index, (index + 1) * n <= bytes.size

  Key {
    high: if n == 8 { 0 } else { bytes.load_le64(index * n + 8) },
    low: bytes.load_le64(index * n),
  }
}

// All the whole keys that the bytes hold.
pub spec fn keys_in<n>(bytes: [u8]) -> [Key] {
  opaque

  require n is 8 | 16
  claim result.size == bytes.size / n
  claim every index in 0..result.size { result[index] == key_at<n>(bytes, index) }

  range_list(0, bytes.size / n).map(index => key_at<n>(bytes, index))
}

pub inline fn load<n>(bytes: [u8], index: Size) -> Key {
  require n is 8 | 16, (index + 1) * n <= bytes.size
  claim result == keys_in<n>(bytes)[index]

  Key {
    high: if n == 8 { 0 } else { bytes.load_le64(index * n + 8) },
    low: bytes.load_le64(index * n),
  }
}

pub inline fn Key.store<n>(self, edit bytes: [u8], index: Size) {
  require n == 16 or (n == 8 and @high == 0), (index + 1) * n <= bytes.size
  claim keys_in<n>(bytes) == keys_in<n>(old bytes).with_item_at(index, self)

  bytes.store_le64(index * n, @low)
  if n == 16 { bytes.store_le64(index * n + 8, @high) }
}

// Returns a stored key without its lowest `shift` bits, as far as it fits.
pub inline fn bits_from<n>(bytes: [u8], index: Size, shift: Int) -> u64 {
  if n == 8 { load<n>(bytes, index).low >> shift } else { load<n>(bytes, index).bits_from(shift) }
}

pub inline fn Digit.of_stored<n>(self, bytes: [u8], index: Size) -> Size {
  claim result == @of(keys_in<n>(bytes)[index])

  Int(bits_from<n>(bytes, index, @shift) & ((u64(1) << @width) - 1))
}

// Returns how many bits are left after the leading bits that all the stored keys share.
pub simd fn differing_bits<n>(bytes: [u8]) -> BitCount {
  require bytes.size >= n

  spec keys = keys_in<n>(bytes)
  claim every key in keys { key.differing_bits(keys[0]) <= result }
  claim any key in keys { key.differing_bits(keys[0]) == result }

  simd512.enable()
  first = load<n>(bytes, 0)
  var high = u64(0), low = u64(0)
  for index in 0..bytes.size / n {
    key = load<n>(bytes, index)
    proof or_keeps_the_highest_bit(Key { high, low }, key, first)
    high |= key.high ^ first.high
    low |= key.low ^ first.low
  }

  Key { high, low }.differing_bits(zero_key)
}

// Keys with the same leading digit differ in fewer bits than before, so a sort can't split forever.
pub proof fn a_cell_is_narrower(a: Key, b: Key, grid: Digit) {
  require a.differing_bits(b) <= grid.shift + grid.width, grid.of(a) == grid.of(b)
  claim a.differing_bits(b) <= grid.shift

  spec apart = Key { high: a.high ^ b.high, low: a.low ^ b.low }
  equal_digits_cancel(a, b, grid)
  zero_digit_is_narrower(apart, grid)
}
