// Where a cloud with decimals lies. Its coordinates can need 61 bits, and a record has 32 for each.
// Those are enough because the cloud is never more than 2^32 - 1 steps wide.
import cpu/simd512
import ./number { Places, Steps, max_steps }
import ./point { Bounds, Point, record_bytes }

// An x, a y and a z.
pub type Position = [Steps; 3]

// A point as it's written in a text.
pub data Sounding { position: Position, value: u32 = 0 }

// Keeps the low 32 bits of each coordinate, which are all that a plain one has.
pub fn Sounding.wrapped(self) -> Point {
  [x, y, z] = @position
  Point { x: i32.wrap(x), y: i32.wrap(y), z: i32.wrap(z), value: @value }
}

// The lowest and highest coordinates on each axis. By default it holds no points.
pub data Extent { lowest: Position = [max_steps; 3], highest: Position = [-max_steps; 3] }

pub fn Extent.of(position: Position) -> Extent { Extent { lowest: position, highest: position } }

pub fn Extent.union(self, other: Extent) -> Extent {
  var both = self
  for axis in 0..3 {
    both.lowest[axis] = min(@lowest[axis], other.lowest[axis])
    both.highest[axis] = max(@highest[axis], other.highest[axis])
  }

  both
}

// Whether 32 bits can tell all its coordinates apart.
pub fn Extent.fits(self) -> Bool {
  every axis in 0..3 { @highest[axis] - @lowest[axis] <= u32.max_value() }
}

// What a file has to remember to give its coordinates back. `lowest` is the cloud's lowest corner.
pub data Frame { places: Places, lowest: Position }

pub fn Frame.around(extent: Extent, places: Places) -> Frame {
  Frame { places, lowest: if extent == Extent {} { [0; 3] } else { extent.lowest } }
}

// An ordered file counts steps from this, which puts the lowest corner at the lowest 32-bit number.
// So the whole cloud fits, and what's stored doesn't depend on the order of its points.
pub inline fn Frame.origin(self, axis: Int) -> Int { @lowest[axis] - i32.min_value() }

// A plain file's coordinates are stored as they are.
pub const plain = Frame { places: 0, lowest: [i32.min_value(); 3] }

// Whether points that are stored within these bounds could have come from a text with this frame.
pub fn Frame.suits(self, bounds: Bounds) -> Bool {
  spans = [bounds.x, bounds.y, bounds.z]
  bounds == point.nowhere or every axis in 0..3 {
    spans[axis].low == i32.min_value()
      and number.is_in_range(@origin(axis) + spans[axis].high, @places)
  }
}

// Turns the records of a file of points into those of an ordered file.
pub fn Frame.to_stored(self, edit records: [u8]) {
  shift(edit records, i32.wrap(-@origin(0)), i32.wrap(-@origin(1)), i32.wrap(-@origin(2)))
}

// Does the opposite.
pub fn Frame.to_wrapped(self, edit records: [u8]) {
  shift(edit records, i32.wrap(@origin(0)), i32.wrap(@origin(1)), i32.wrap(@origin(2)))
}

simd fn shift(edit records: [u8], by_x: i32, by_y: i32, by_z: i32) {
  simd512.enable()
  for index in 0..records.size / record_bytes {
    Point { x, y, z, value } = point.load(records, index)
    Point { x: x +% by_x, y: y +% by_y, z: z +% by_z, value }.store(edit records, index)
  }
}

// Returns the frame of just some of the stored points, given their bounds.
pub fn Frame.of_part(self, bounds: Bounds) -> Frame {
  if bounds == point.nowhere { return Frame.around(Extent {}, @places) }
  Frame {
    places: @places,
    lowest: [@origin(0) + bounds.x.low, @origin(1) + bounds.y.low, @origin(2) + bounds.z.low],
  }
}

pub const frame_bytes = 1 + 3 * 8

pub fn Frame.encode(self) -> List<u8> {
  var bytes: List<u8> = [u8(@places)]
  for steps in @lowest { bytes.put_le64(u64.wrap(steps)) }
  bytes
}

// Returns none for a frame that no text could have given.
pub fn decode(bytes: [u8]) -> Frame? {
  require bytes.size >= frame_bytes

  var found = Frame { places: try Places.of(bytes[0]), lowest: [0; 3] }
  for axis in 0..3 {
    steps = Int.wrap(bytes.load_le64(1 + 8 * axis))
    if not number.is_in_range(steps, found.places) { return none }
    found.lowest[axis] = steps
  }

  found
}
