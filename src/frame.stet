// Where a cloud with decimals lies. Its coordinates can need 61 bits, and a record has 32 for each.
// Those are enough because the cloud is never more than 2^32 - 1 steps wide.
import ./number { Steps, max_steps }
import ./point { Point }

// An x, a y and a z.
pub type Position = [Steps; 3]

// A point as it's written in a text.
pub data Sounding { position: Position, value: u32 = 0 }

// Keeps the low 32 bits of each coordinate, which are all that a plain one has.
pub fn Sounding.wrapped(self) -> Point {
  [x, y, z] = @position
  Point { x: i32.wrap(x), y: i32.wrap(y), z: i32.wrap(z), value: @value }
}

// The lowest and highest coordinates on each axis. By default it holds no points.
pub data Extent { lowest: Position = [max_steps; 3], highest: Position = [-max_steps; 3] }

pub fn Extent.of(position: Position) -> Extent { Extent { lowest: position, highest: position } }

pub fn Extent.union(self, other: Extent) -> Extent {
  var both = self
  for axis in 0..3 {
    both.lowest[axis] = min(@lowest[axis], other.lowest[axis])
    both.highest[axis] = max(@highest[axis], other.highest[axis])
  }

  both
}

// Whether 32 bits can tell all its coordinates apart.
pub fn Extent.fits(self) -> Bool {
  every axis in 0..3 { @highest[axis] - @lowest[axis] <= u32.max_value() }
}
