// The cubes that space is split into, and which point represents each.
//
// Level 0 is one cube around the whole cloud. Each later level splits every cube into eight, down
// to cubes one unit wide at level `depth`. A cube's representative is its first point in Z-order.
// That's also the representative of one of its eight parts, so it's promoted from level to level,
// and is stored only at the coarsest. A point that repeats another's coordinates represents
// nothing, and goes in one last level.
part proofs/octree

import ./key { Key, Offset, value_bits }
import ./point { Bounds, Point, Span }

pub const max_depth = 32
pub const max_levels = max_depth + 2
pub const finest_level = max_levels - 1

pub type Depth = Int where 0 <= it <= max_depth
pub type Level = Int where 0 <= it < max_levels

// The root cube has its lowest corner at that of `bounds`, and is 2^depth units wide.
pub type Octree { pub readonly bounds: Bounds, pub readonly depth: Depth }
  claim widest_side(@bounds) < 1 << @depth

fn widest_side(bounds: Bounds) -> Int {
  max(max(side(bounds.x), side(bounds.y)), max(side(bounds.z), 0))
}

fn side(span: Span) -> Int { Int(span.high) - span.low }

pub fn Octree.around(bounds: Bounds) -> Octree {
  claim result.bounds == bounds

  Octree { bounds, depth: u64(widest_side(bounds)).bit_width() }
}

// The level of the points that repeat another's coordinates.
pub fn Octree.last_level(self) -> Level { @depth + 1 }

// The last level has no cubes of its own, so it counts as the one before.
pub fn Octree.cube_width(self, level: Level) -> Int { 1 << max(@depth - level, 0) }

// How many of a key's bits can be other than 0.
pub fn Octree.key_bits(self) -> key.BitCount { value_bits + 3 * @depth }

pub inline fn Octree.key_of(self, point: Point) -> Key {
  claim @point_of(result) == point

  Key.of(@offset_of(point))
}

// A distance can be up to 2^32 - 1, so it's worked out modulo 2^32 and read as unsigned.
inline fn Octree.offset_of(self, point: Point) -> Offset {
  Offset {
    x: u32.wrap(point.x -% @bounds.x.low),
    y: u32.wrap(point.y -% @bounds.y.low),
    z: u32.wrap(point.z -% @bounds.z.low),
    value: point.value,
  }
}

pub inline fn Octree.point_of(self, key: Key) -> Point {
  offset = key.offset()
  Point {
    x: i32.wrap(offset.x) +% @bounds.x.low,
    y: i32.wrap(offset.y) +% @bounds.y.low,
    z: i32.wrap(offset.z) +% @bounds.z.low,
    value: offset.value,
  }
}

// Returns the level at which a point is stored, given the point before it in Z-order. That's the
// coarsest level at which the two are in different cubes, since it's then the first in its cube.
pub inline fn Octree.level_after(self, previous: Key, key: Key) -> Level {
  claim result == @level_between(previous, key)

  @level_apart(previous.differing_bits(key) - value_bits)
}

// Returns the level of a point whose position differs from the one before in its lowest `bits`.
pub inline fn Octree.level_apart(self, bits: Int) -> Level {
  claim result == @level_for(bits)

  @last_level() - max(bits + 2, 0) / 3
}

// These say the same to a proof, which needs an answer even for keys outside the root cube.
pub spec fn Octree.level_between(self, previous: Key, key: Key) -> Int {
  @level_for(previous.differing_bits(key) - value_bits)
}

pub spec fn Octree.level_for(self, bits: Int) -> Int { max(@depth + 1 - max(bits + 2, 0) / 3, 0) }

// Which cube a coordinate is in along one axis, counting from the cloud's lowest.
spec fn cube_index(coordinate: Int, cloud: Span, width: Int) -> Int {
  if width > 0 { (coordinate - cloud.low) / width } else { 0 }
}

spec fn Octree.share_cube(self, a: Point, b: Point, level: Level) -> Bool {
  width = @cube_width(level)
  cube_index(a.x, @bounds.x, width) == cube_index(b.x, @bounds.x, width)
    and cube_index(a.y, @bounds.y, width) == cube_index(b.y, @bounds.y, width)
    and cube_index(a.z, @bounds.z, width) == cube_index(b.z, @bounds.z, width)
}

// A point is among those through a level exactly when it begins a new cube of that level.
pub proof fn each_new_cube_is_represented(
  tree: Octree,
  previous: Point,
  next: Point,
  level: Level,
) {
  require tree.bounds.has(previous), tree.bounds.has(next), level <= tree.depth
  claim (tree.level_after(tree.key_of(previous), tree.key_of(next)) <= level)
    == not tree.share_cube(previous, next, level)

  spec scale = tree.depth - level
  spec (from, to) = (tree.offset_of(previous), tree.offset_of(next))
  offsets_give_cubes(tree, previous, level)
  offsets_give_cubes(tree, next, level)
  prove key.share_cube(from, to, scale) == tree.share_cube(previous, next, level)
  key.cubes_are_leading_bits(from, to, scale)
}

// Take a whole cloud in key order, and give each point its level. Then the points through any level
// include exactly one from the cube of each point.
pub proof fn each_cube_has_one_point(tree: Octree, cloud: [Point], wanted: Point, level: Level) {
  require cloud.has(wanted), every each in cloud { tree.bounds.has(each) }
  require key.is_sorted(cloud.map(each => tree.key_of(each))), level <= tree.depth
  claim range_list(0, cloud.size).count(at => {
    0 <= at < cloud.size
      and tree.level_in(cloud, at) <= level
      and tree.share_cube(cloud[at], wanted, level)
  }) == 1

  spec bits = value_bits + 3 * (tree.depth - level)
  spec keys = cloud.map(each => tree.key_of(each))
  spec cubes = keys.map(each => each.prefix(bits))
  spec cube = tree.key_of(wanted).prefix(bits)
  prove every at in 1..cloud.size { cubes[at - 1] <= cubes[at] } by {
    key.prefixes_keep_order(keys[at - 1], keys[at], bits)
  }

  prove every at in 0..cloud.size {
    tree.share_cube(cloud[at], wanted, level) == (cubes[at] == cube)
  } by {
    a_cube_is_a_prefix(tree, cloud[at], wanted, level)
  }

  prove every at in 1..cloud.size {
    (tree.level_in(cloud, at) <= level) == (cubes[at - 1] != cubes[at])
  } by {
    key.near_keys_share_a_prefix(keys[at - 1], keys[at], bits)
  }

  a_value_begins_once(cubes, cube)
  count_same(
    range_list(0, cloud.size),
    at => 0 <= at < cloud.size
      and tree.level_in(cloud, at) <= level
      and tree.share_cube(cloud[at], wanted, level),
    at => begins(cubes, at, cube),
  )
}

spec fn Octree.level_in(self, cloud: [Point], at: Int) -> Int {
  require 0 <= at < cloud.size

  if at == 0 { 0 } else { @level_between(@key_of(cloud[at - 1]), @key_of(cloud[at])) }
}

// So a point that's within the bounds is never taken for one that has changed.
pub proof fn the_root_cube_holds_the_cloud(tree: Octree, point: Point) {
  require tree.bounds.has(point)
  claim key.root(tree.key_bits()).has(tree.key_of(point))

  spec corner = Offset { x: 0, y: 0, z: 0, value: 0 }
  offsets_give_cubes(tree, point, 0)
  key.cubes_are_leading_bits(corner, tree.offset_of(point), tree.depth)
  prove Key.of(corner) == key.zero_key by bits
  key.box_has_near_keys(key.zero_key, tree.key_bits(), tree.key_of(point))
}

// Returns the part of the cloud's bounds that's in the cubes which the region reaches into. A
// cube's representative can be anywhere in it, so reading less could miss an occupied cube.
pub fn Octree.widen(self, region: Bounds, level: Level) -> Bounds {
  // Whichever point represents the cube of a point in the region, it's included.
  claim every inside: Point, other: Point {
    if region.has(inside)
        and @bounds.has(inside)
        and @bounds.has(other)
        and @share_cube(inside, other, level) {
      result.has(other)
    }
  }

  // Nothing else is: whatever it includes shares a cube with the nearest point of the region.
  claim every other: Point {
    if result.has(other) {
      inside = nearest_in(region, other)
      region.has(inside)
        and @bounds.has(inside)
        and @bounds.has(other)
        and @share_cube(inside, other, level)
    }
  }

  // At full detail, the region is exact.
  claim every other: Point {
    if level >= @depth {
      result.has(other) == (region.has(other) and @bounds.has(other))
    }
  }

  if not region.overlaps(@bounds) { return point.nowhere }

  width = @cube_width(level)
  Bounds {
    x: widen_span(region.x, @bounds.x, width),
    y: widen_span(region.y, @bounds.y, width),
    z: widen_span(region.z, @bounds.z, width),
  }
}

spec fn nearest_in(region: Bounds, point: Point) -> Point {
  Point {
    x: max(region.x.low, min(point.x, region.x.high)),
    y: max(region.y.low, min(point.y, region.y.high)),
    z: max(region.z.low, min(point.z, region.z.high)),
  }
}

fn widen_span(wanted: Span, cloud: Span, width: Int) -> Span {
  require width > 0, wanted.overlaps(cloud)

  first_cube = (Int(max(wanted.low, cloud.low)) - cloud.low) / width
  last_cube = (Int(min(wanted.high, cloud.high)) - cloud.low) / width
  Span {
    low: i32(cloud.low + first_cube * width),
    high: i32(min(cloud.low + (last_cube + 1) * width - 1, cloud.high)),
  }
}
