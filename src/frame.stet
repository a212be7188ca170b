// Where a cloud with decimals lies. Its coordinates can need 61 bits, and a record has 32 for each.
// Those are enough because the cloud is never more than 2^32 - 1 steps wide.
import ./number { Places, Steps, max_steps }
import ./point { Bounds, Point, record_bytes }

// An x, a y and a z.
pub type Position = [Steps; 3]

// A point as it's written in a text.
pub data Sounding { position: Position, value: u32 = 0 }

// Keeps the low 32 bits of each coordinate, which are all that it has in a plain file.
pub fn Sounding.wrapped(self) -> Point {
  [x, y, z] = @position
  Point { x: i32.wrap(x), y: i32.wrap(y), z: i32.wrap(z), value: @value }
}

// The lowest and highest coordinates on each axis. By default it holds no points.
pub data Extent { lowest: Position = [max_steps; 3], highest: Position = [-max_steps; 3] }

spec fn Extent.has(self, position: Position) -> Bool {
  every axis in 0..3 { @lowest[axis] <= position[axis] <= @highest[axis] }
}

pub fn Extent.of(position: Position) -> Extent { Extent { lowest: position, highest: position } }

pub fn Extent.union(self, other: Extent) -> Extent {
  claim every position: Position {
    if @has(position) or other.has(position) { result.has(position) }
  }

  var both = self
  for axis in 0..3 {
    both.lowest[axis] = min(@lowest[axis], other.lowest[axis])
    both.highest[axis] = max(@highest[axis], other.highest[axis])
  }

  both
}

// Whether 32 bits can tell all its coordinates apart.
pub fn Extent.fits(self) -> Bool {
  every axis in 0..3 { @highest[axis] - @lowest[axis] <= u32.max_value() }
}

// What a file has to remember to give its coordinates back. `lowest` is the cloud's lowest corner.
pub data Frame { places: Places, lowest: Position }

spec fn Frame.reaches(self, position: Position) -> Bool {
  every axis in 0..3 { 0 <= position[axis] - @lowest[axis] <= 4_294_967_295 }
}

spec fn Frame.gives_back(self, stored: Point, sounding: Sounding) -> Bool {
  @origin(0) + stored.x == sounding.position[0]
    and @origin(1) + stored.y == sounding.position[1]
    and @origin(2) + stored.z == sounding.position[2]
    and stored.value == sounding.value
}

pub fn Frame.around(extent: Extent, places: Places) -> Frame {
  claim every position: Position {
    if extent.fits() and extent.has(position) { result.reaches(position) }
  }

  Frame { places, lowest: if extent == Extent {} { [0; 3] } else { extent.lowest } }
}

// An ordered file counts steps from this, which puts the lowest corner at the lowest 32-bit number.
// So the whole cloud fits, and what's stored doesn't depend on the order of its points.
pub inline fn Frame.origin(self, axis: Int) -> Int { @lowest[axis] - i32.min_value() }

// A plain file's coordinates are stored as they are.
pub const plain = Frame { places: 0, lowest: [i32.min_value(); 3] }

// Whether points that are stored within these bounds could have come from a text with this frame.
pub fn Frame.suits(self, bounds: Bounds) -> Bool {
  spans = [bounds.x, bounds.y, bounds.z]
  bounds == point.nowhere or every axis in 0..3 {
    spans[axis].low == i32.min_value()
      and number.is_in_range(@origin(axis) + spans[axis].high, @places)
  }
}

// Turns the records of a file of points into those of an ordered file.
pub fn Frame.to_stored(self, edit records: [u8]) {
  // Though its record only had the low bits, no sounding comes back wrapped or shifted.
  claim every index, given in point.points_in(old records) {
    every sounding: Sounding {
      if given == sounding.wrapped() and @reaches(sounding.position) {
        @gives_back(point.points_in(records)[index], sounding)
      }
    }
  }

  shift(edit records, i32.wrap(-@origin(0)), i32.wrap(-@origin(1)), i32.wrap(-@origin(2)))
}

// Does the opposite.
pub fn Frame.to_wrapped(self, edit records: [u8]) {
  claim every index, stored in point.points_in(old records) {
    every sounding: Sounding {
      if @gives_back(stored, sounding) { point.points_in(records)[index] == sounding.wrapped() }
    }
  }

  shift(edit records, i32.wrap(@origin(0)), i32.wrap(@origin(1)), i32.wrap(@origin(2)))
}

simd fn shift(edit records: [u8], by_x: i32, by_y: i32, by_z: i32) {
  spec before = point.points_in(old records)
  claim every index, given in before {
    point.points_in(records)[index] == shifted(given, by_x, by_y, by_z)
  }

  for index in 0..records.size / record_bytes {
    invariant every at, given in before {
      point.points_in(records)[at]
        == if at < index { shifted(given, by_x, by_y, by_z) } else { given }
    }

    shifted(point.load(records, index), by_x, by_y, by_z).store(edit records, index)
  }
}

inline fn shifted(given: Point, by_x: i32, by_y: i32, by_z: i32) -> Point {
  Point { x: given.x +% by_x, y: given.y +% by_y, z: given.z +% by_z, value: given.value }
}

// Returns the frame of just some of the stored points, given their bounds.
pub fn Frame.of_part(self, bounds: Bounds) -> Frame {
  claim every stored: Point, sounding: Sounding {
    if bounds.has(stored) and @gives_back(stored, sounding) { result.reaches(sounding.position) }
  }

  if bounds == point.nowhere { return Frame.around(Extent {}, @places) }
  Frame {
    places: @places,
    lowest: [@origin(0) + bounds.x.low, @origin(1) + bounds.y.low, @origin(2) + bounds.z.low],
  }
}

pub const frame_bytes = 1 + 3 * 8

pub fn Frame.encode(self) -> List<u8> {
  var bytes: List<u8> = [u8(@places)]
  bytes.put_le64(u64.wrap(@lowest[0]))
  bytes.put_le64(u64.wrap(@lowest[1]))
  bytes.put_le64(u64.wrap(@lowest[2]))
  bytes
}

// Returns none for a frame that no text could have given.
pub fn Frame.decode(bytes: [u8]) -> Frame? {
  require bytes.size >= frame_bytes

  places = try Places.of(bytes[0])
  x = try load_steps(bytes, 1, places)
  y = try load_steps(bytes, 9, places)
  Frame { places, lowest: [x, y, try load_steps(bytes, 17, places)] }
}

fn load_steps(bytes: [u8], at: Size, places: Places) -> Steps? {
  steps = Int.wrap(bytes.load_le64(at))
  if number.is_in_range(steps, places) { steps } else { none }
}

pub proof fn a_frame_reads_back(frame: Frame) {
  require every steps in frame.lowest { number.is_in_range(steps, frame.places) }
  claim Frame.decode(frame.encode()) == frame
}
