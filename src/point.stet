// Points, their 16-byte records, and boxes around them.
import masks
import cpu/simd512

pub const record_bytes = 16

// `value` is whatever the survey keeps with a point, such as its echo strength.
pub data Point { x: i32, y: i32, z: i32, value: u32 = 0 }

// A record is x, y, z and the value, each as four little-endian bytes.
pub spec fn point_at(records: [u8], index: Int) -> Point {
  require 0 <= index, (index + 1) * record_bytes <= records.size

  Point {
    x: i32.wrap(records.load_le32(index * record_bytes)),
    y: i32.wrap(records.load_le32(index * record_bytes + 4)),
    z: i32.wrap(records.load_le32(index * record_bytes + 8)),
    value: records.load_le32(index * record_bytes + 12),
  }
}

// The points of all the whole records.
pub spec fn points_in(records: [u8]) -> [Point] {
  opaque

  claim result.size == records.size / record_bytes
  claim every index in 0..result.size { result[index] == point_at(records, index) }

  range_list(0, records.size / record_bytes).map(index => point_at(records, index))
}

pub inline fn load(records: [u8], index: Size) -> Point {
  require (index + 1) * record_bytes <= records.size
  claim result == points_in(records)[index]

  at = index * record_bytes
  Point {
    x: i32.wrap(records.load_le32(at)),
    y: i32.wrap(records.load_le32(at + 4)),
    z: i32.wrap(records.load_le32(at + 8)),
    value: records.load_le32(at + 12),
  }
}

pub inline fn Point.store(self, edit records: [u8], index: Size) {
  require (index + 1) * record_bytes <= records.size
  claim points_in(records) == points_in(old records).with_item_at(index, self)

  at = index * record_bytes
  records.store_le32(at, u32.wrap(@x))
  records.store_le32(at + 4, u32.wrap(@y))
  records.store_le32(at + 8, u32.wrap(@z))
  records.store_le32(at + 12, @value)
}

pub fn Point.record(self) -> [u8; record_bytes] {
  claim load(result, 0) == self

  var record = [u8(0); record_bytes]
  @store(edit record, 0)
  record
}

// The coordinates from `low` to `high` on one axis, including both.
pub data Span { low: i32, high: i32 }

pub const whole_axis = Span { low: i32.min_value(), high: i32.max_value() }

pub inline fn Span.has(self, coordinate: i32) -> Bool { @low <= coordinate <= @high }

pub fn Span.overlaps(self, other: Span) -> Bool { max(@low, other.low) <= min(@high, other.high) }

inline fn Span.union(self, other: Span) -> Span {
  Span { low: min(@low, other.low), high: max(@high, other.high) }
}

// A box whose sides are parallel to the axes.
pub data Bounds { x: Span, y: Span, z: Span }

pub const no_span = Span { low: i32.max_value(), high: i32.min_value() }
pub const everywhere = Bounds { x: whole_axis, y: whole_axis, z: whole_axis }
pub const nowhere = Bounds { x: no_span, y: no_span, z: no_span }

pub inline fn Bounds.has(self, point: Point) -> Bool {
  @x.has(point.x) and @y.has(point.y) and @z.has(point.z)
}

pub fn Bounds.overlaps(self, other: Bounds) -> Bool {
  claim every point: Point {
    if @has(point) and other.has(point) { result }
  }

  @x.overlaps(other.x) and @y.overlaps(other.y) and @z.overlaps(other.z)
}

pub fn Bounds.contains(self, other: Bounds) -> Bool {
  claim every point: Point {
    if result and other.has(point) { @has(point) }
  }

  @union(other) == self
}

pub inline fn Bounds.union(self, other: Bounds) -> Bounds {
  claim every point: Point {
    if @has(point) or other.has(point) { result.has(point) }
  }

  Bounds { x: @x.union(other.x), y: @y.union(other.y), z: @z.union(other.z) }
}

// Returns the smallest box that holds all the points.
pub simd fn bounds_of(records: [u8]) -> Bounds {
  claim every index in 0..records.size / record_bytes { result.has(load(records, index)) }

  simd512.enable()

  // These are separate numbers, and not a Bounds, so that the loop is vectorized.
  var low_x = no_span.low, low_y = no_span.low, low_z = no_span.low
  var high_x = no_span.high, high_y = no_span.high, high_z = no_span.high
  for index in 0..records.size / record_bytes {
    Point { x, y, z, .. } = load(records, index)
    (low_x, low_y, low_z) = (min(low_x, x), min(low_y, y), min(low_z, z))
    (high_x, high_y, high_z) = (max(high_x, x), max(high_y, y), max(high_z, z))
  }

  Bounds {
    x: Span { low: low_x, high: high_x },
    y: Span { low: low_y, high: high_y },
    z: Span { low: low_z, high: high_z },
  }
}

const group_points = 8

// Moves the records that are in the box to the front, in order, and returns their size in bytes.
// Neighbors are nearly always on the same side of the box's edge, so they're tested in groups.
pub simd fn Bounds.keep_inside(self, edit records: [u8]) -> Size {
  spec given = points_in(old records)
  claim result % record_bytes == 0 and result <= records.size
  claim points_in(records[..result]) == given.filter(point => @has(point))

  lows = [@x.low, @y.low, @z.low, whole_axis.low]
  highs = [@x.high, @y.high, @z.high, whole_axis.high]
  var low = [i32(0); 32], high = [i32(0); 32]
  for lane in 0..32 { (low[lane], high[lane]) = (lows[lane % 4], highs[lane % 4]) }

  count = records.size / record_bytes
  var kept: Size = 0, done: Size = 0
  while done + group_points <= count {
    invariant @has_kept(given, points_in(records), done, kept)

    outside = @outside_mask(records, done, low, high)
    if outside == 0 {
      prove every index in done..done + group_points { @has(given[index]) }
      for pair in 0..group_points / 2 {
        spec from = done + 2 * pair
        spec to = kept + 2 * pair

        invariant @has_kept(given, points_in(records), from, to)

        copy_pair(edit records, done + 2 * pair, kept + 2 * pair)
      }

      kept += group_points
    } else if has_inside_point(outside) {
      for index in done..done + group_points {
        invariant @has_kept(given, points_in(records), index, kept)

        @keep_if_inside(edit records, index, edit kept)
      }
    } else {
      prove every index in done..done + group_points { not @has(given[index]) }
    }

    done += group_points
  }

  for index in done..count {
    invariant @has_kept(given, points_in(records), index, kept)

    @keep_if_inside(edit records, index, edit kept)
  }

  kept * record_bytes
}

// Whether those of the first `done` points that are inside are at the front, and the rest are
// still in their places.
spec fn Bounds.has_kept(self, given: [Point], now: [Point], done: Int, kept: Int) -> Bool {
  0 <= kept <= done <= given.size
    and given.size == now.size
    and now[..kept] == given[..done].filter(point => @has(point))
    and every index in done..given.size { now[index] == given[index] }
}

// Returns four bits for each point of a group, which are set for its coordinates that are outside.
inline fn Bounds.outside_mask(
  self,
  records: [u8],
  first: Size,
  low: [i32; 32],
  high: [i32; 32],
) -> u32 {
  proved require (first + group_points) * record_bytes <= records.size
  proved require every k in 0..group_points {
    @x == Span { low: low[4 * k], high: high[4 * k] }
      and @y == Span { low: low[4 * k + 1], high: high[4 * k + 1] }
      and @z == Span { low: low[4 * k + 2], high: high[4 * k + 2] }
  }

  claim every index in first..first + group_points {
    @has(points_in(records)[index]) == not is_outside(result, index - first)
  }

  masks.bitmask_x32(lane => {
    number = i32.wrap(records.load_le32(first * record_bytes + 4 * lane))
    (number < low[lane]) | (number > high[lane])
  })
}

spec fn is_outside(mask: u32, k: Int) -> Bool {
  has_bit32(mask, 4 * k) or has_bit32(mask, 4 * k + 1) or has_bit32(mask, 4 * k + 2)
}

inline fn has_inside_point(outside: u32) -> Bool {
  claim result or every k in 0..8 { is_outside(outside, k) } by bits

  ~(outside | (outside >> 1) | (outside >> 2)) & 0x1111_1111 != 0
}

inline fn copy_pair(edit records: [u8], from: Size, to: Size) {
  spec before = points_in(old records)
  require (from + 2) * record_bytes <= records.size, to <= from
  claim points_in(records)
    == before.with_item_at(to, before[from]).with_item_at(to + 1, before[from + 1])

  records.copy32(from * record_bytes, to * record_bytes)
}

inline fn Bounds.keep_if_inside(self, edit records: [u8], index: Size, edit kept: Size) {
  point = load(records, index)
  point.store(edit records, kept)
  kept += Int(@has(point))
}

// Returns a hash of the points that doesn't depend on their order. Adding those of two sets of
// points, with wrapping, gives that of both.
pub simd fn fingerprint_of(records: [u8]) -> u64 {
  simd512.enable()
  var sum = u64(0)
  for index in 0..records.size / record_bytes {
    at = index * record_bytes
    sum +%= mix(mix(records.load_le64(at) +% 0xbf58_476d_1ce4_e5b9) ^ records.load_le64(at + 8))
  }

  sum
}

// No two numbers give the same result, so a change to one half of one record is always noticed.
inline fn mix(number: u64) -> u64 {
  product = (number ^ (number >> 32)) *% 0x9e37_79b9_7f4a_7c15
  product ^ (product >> 29)
}

pub proof fn points_of_a_part(records: [u8], from: Int, to: Int) {
  require 0 <= from <= to, to * record_bytes <= records.size
  claim points_in(records[from * record_bytes..to * record_bytes]) == points_in(records)[from..to]
}
