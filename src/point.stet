// Points, their 16-byte records, and boxes around them.
import masks
import cpu/simd512

pub const record_bytes = 16

// `value` is whatever the survey keeps with a point, such as its echo strength.
pub data Point { x: i32, y: i32, z: i32, value: u32 = 0 }

// A record is x, y, z and the value, each as four little-endian bytes.
pub inline fn load(records: [u8], index: Size) -> Point {
  require (index + 1) * record_bytes <= records.size

  at = index * record_bytes
  Point {
    x: i32.wrap(records.load_le32(at)),
    y: i32.wrap(records.load_le32(at + 4)),
    z: i32.wrap(records.load_le32(at + 8)),
    value: records.load_le32(at + 12),
  }
}

pub inline fn Point.store(self, edit records: [u8], index: Size) {
  require (index + 1) * record_bytes <= records.size

  at = index * record_bytes
  records.store_le32(at, u32.wrap(@x))
  records.store_le32(at + 4, u32.wrap(@y))
  records.store_le32(at + 8, u32.wrap(@z))
  records.store_le32(at + 12, @value)
}

pub fn Point.record(self) -> [u8; record_bytes] {
  claim load(result, 0) == self

  var record = [u8(0); record_bytes]
  @store(edit record, 0)
  record
}

// The coordinates from `low` to `high` on one axis, including both.
pub data Span { low: i32, high: i32 }

pub Span is Shown {
  fn text(self) -> Text { "{@low}:{@high}" }
}

pub Span is FromText {
  misfit = "must be LOW:HIGH, two 32-bit whole numbers in order"

  fn read(text: Str) -> Span? {
    (low, high) = text.cut(':')
    span = Span { low: try i32.of(try low.to_int()), high: try i32.of(try (try high).to_int()) }
    if span.low <= span.high { span } else { none }
  }
}

pub const whole_axis = Span { low: i32.min_value(), high: i32.max_value() }

pub inline fn Span.has(self, coordinate: i32) -> Bool { @low <= coordinate <= @high }

pub fn Span.overlaps(self, other: Span) -> Bool { max(@low, other.low) <= min(@high, other.high) }

inline fn Span.union(self, other: Span) -> Span {
  Span { low: min(@low, other.low), high: max(@high, other.high) }
}

// A box whose sides are parallel to the axes.
pub data Bounds { x: Span, y: Span, z: Span }

const no_span = Span { low: i32.max_value(), high: i32.min_value() }
pub const everywhere = Bounds { x: whole_axis, y: whole_axis, z: whole_axis }
pub const nowhere = Bounds { x: no_span, y: no_span, z: no_span }

pub inline fn Bounds.has(self, point: Point) -> Bool {
  @x.has(point.x) and @y.has(point.y) and @z.has(point.z)
}

pub fn Bounds.overlaps(self, other: Bounds) -> Bool {
  claim every point: Point {
    if @has(point) and other.has(point) { result }
  }

  @x.overlaps(other.x) and @y.overlaps(other.y) and @z.overlaps(other.z)
}

pub inline fn Bounds.union(self, other: Bounds) -> Bounds {
  Bounds { x: @x.union(other.x), y: @y.union(other.y), z: @z.union(other.z) }
}

// Returns the smallest box that holds all the points.
pub simd fn bounds_of(records: [u8]) -> Bounds {
  claim every index in 0..records.size / record_bytes { result.has(load(records, index)) }

  simd512.enable()

  // These are plain numbers, and not a Bounds, so that the loop is vectorized.
  var low_x = no_span.low, low_y = no_span.low, low_z = no_span.low
  var high_x = no_span.high, high_y = no_span.high, high_z = no_span.high
  for index in 0..records.size / record_bytes {
    Point { x, y, z, .. } = load(records, index)
    (low_x, low_y, low_z) = (min(low_x, x), min(low_y, y), min(low_z, z))
    (high_x, high_y, high_z) = (max(high_x, x), max(high_y, y), max(high_z, z))
  }

  Bounds {
    x: Span { low: low_x, high: high_x },
    y: Span { low: low_y, high: high_y },
    z: Span { low: low_z, high: high_z },
  }
}

const group_points = 8

// Moves the records that are in the box to the front, in order, and returns their size in bytes.
// Neighbors are nearly always on the same side of the box's edge, so they're tested in groups.
pub simd fn Bounds.keep_inside(self, edit records: [u8]) -> Size {
  lows = [@x.low, @y.low, @z.low, whole_axis.low]
  highs = [@x.high, @y.high, @z.high, whole_axis.high]
  var low = [i32(0); 32], high = [i32(0); 32]
  for lane in 0..32 { (low[lane], high[lane]) = (lows[lane % 4], highs[lane % 4]) }

  count = records.size / record_bytes
  var kept: Size = 0, done: Size = 0
  while done + group_points <= count {
    outside = masks.bitmask_x32(lane => {
      number = i32.wrap(records.load_le32(done * record_bytes + 4 * lane))
      (number < low[lane]) | (number > high[lane])
    })

    if outside == 0 {
      for pair in 0..group_points by 2 {
        records.copy32((done + pair) * record_bytes, (kept + pair) * record_bytes)
      }

      kept += group_points
    } else if ~(outside | (outside >> 1) | (outside >> 2)) & 0x1111_1111 != 0 {
      for index in done..done + group_points { @keep_if_inside(edit records, index, edit kept) }
    }

    done += group_points
  }

  for index in done..count { @keep_if_inside(edit records, index, edit kept) }
  kept * record_bytes
}

inline fn Bounds.keep_if_inside(self, edit records: [u8], index: Size, edit kept: Size) {
  point = load(records, index)
  point.store(edit records, kept)
  kept += Int(@has(point))
}

// Returns a hash of the points that doesn't depend on their order. Adding those of two sets of
// points, with wrapping, gives that of both.
pub simd fn fingerprint_of(records: [u8]) -> u64 {
  simd512.enable()
  var sum = u64(0)
  for index in 0..records.size / record_bytes {
    at = index * record_bytes
    sum +%= mix(mix(records.load_le64(at) +% 0xbf58_476d_1ce4_e5b9) ^ records.load_le64(at + 8))
  }

  sum
}

// No two numbers give the same result, so a change to one half of one record is always noticed.
inline fn mix(number: u64) -> u64 {
  product = (number ^ (number >> 32)) *% 0x9e37_79b9_7f4a_7c15
  product ^ (product >> 29)
}
