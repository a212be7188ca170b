// The cubes that space is split into, and which point represents each.
//
// Level 0 is one cube around the whole cloud. Each later level splits every cube into eight, down
// to cubes one unit wide at level `depth`. A cube's representative is its first point in Z-order.
// That's also the representative of one of its eight parts, so it's promoted from level to level,
// and is stored only at the coarsest. A point that repeats another's coordinates represents
// nothing, and goes in one last level.
import ./key { Key, Offset, value_bits }
import ./point { Bounds, Point, Span }

pub const max_depth = 32
pub const max_levels = max_depth + 2
pub const finest_level = max_levels - 1

pub type Depth = Int where 0 <= it <= max_depth
pub type Level = Int where 0 <= it < max_levels

// The root cube has its lowest corner at that of `bounds`, and is 2^depth units wide.
pub type Octree { pub readonly bounds: Bounds, pub readonly depth: Depth }
  claim widest_side(@bounds) < 1 << @depth

fn widest_side(bounds: Bounds) -> Int {
  max(max(side(bounds.x), side(bounds.y)), max(side(bounds.z), 0))
}

fn side(span: Span) -> Int { Int(span.high) - span.low }

pub fn Octree.around(bounds: Bounds) -> Octree {
  claim result.bounds == bounds

  Octree { bounds, depth: u64(widest_side(bounds)).bit_width() }
}

// The level of the points that repeat another's coordinates.
pub fn Octree.last_level(self) -> Level { @depth + 1 }

// The last level has no cubes of its own, so it counts as the one before.
pub fn Octree.cube_width(self, level: Level) -> Int { 1 << max(@depth - level, 0) }

// How many of a key's bits can be other than 0.
pub fn Octree.key_bits(self) -> key.BitCount { value_bits + 3 * @depth }

// A distance can be up to 2^32 - 1, so it's worked out modulo 2^32 and read as unsigned.
pub inline fn Octree.key_of(self, point: Point) -> Key {
  claim @point_of(result) == point

  Key.of(Offset {
    x: u32.wrap(point.x -% @bounds.x.low),
    y: u32.wrap(point.y -% @bounds.y.low),
    z: u32.wrap(point.z -% @bounds.z.low),
    value: point.value,
  })
}

pub inline fn Octree.point_of(self, key: Key) -> Point {
  offset = key.offset()
  Point {
    x: i32.wrap(offset.x) +% @bounds.x.low,
    y: i32.wrap(offset.y) +% @bounds.y.low,
    z: i32.wrap(offset.z) +% @bounds.z.low,
    value: offset.value,
  }
}

// Returns the level at which a point is stored, given the point before it in Z-order. That's the
// coarsest level at which the two are in different cubes, since it's then the first in its cube.
pub inline fn Octree.level_after(self, previous: Key, key: Key) -> Level {
  differing = previous.differing_bits(key)
  @last_level() - max(differing - value_bits + 2, 0) / 3
}

// Returns the part of the cloud's bounds that's in the cubes which the region reaches into. A
// cube's representative can be anywhere in it, so reading less could miss an occupied cube.
pub fn Octree.widen(self, region: Bounds, level: Level) -> Bounds {
  if not region.overlaps(@bounds) { return point.nowhere }

  width = @cube_width(level)
  Bounds {
    x: widen_span(region.x, @bounds.x, width),
    y: widen_span(region.y, @bounds.y, width),
    z: widen_span(region.z, @bounds.z, width),
  }
}

fn widen_span(wanted: Span, cloud: Span, width: Int) -> Span {
  require width > 0, wanted.overlaps(cloud)

  first_cube = (Int(max(wanted.low, cloud.low)) - cloud.low) / width
  last_cube = (Int(min(wanted.high, cloud.high)) - cloud.low) / width
  Span {
    low: i32(cloud.low + first_cube * width),
    high: i32(min(cloud.low + (last_cube + 1) * width - 1, cloud.high)),
  }
}
