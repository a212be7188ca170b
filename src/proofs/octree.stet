// Lemmas that tie the cubes of points to the leading bits of their keys.
part of octree

spec fn begins(values: [Int], at: Int, value: Int) -> Bool {
  0 <= at < values.size and values[at] == value and (at == 0 or values[at - 1] != value)
}

proof fn a_value_begins_once(values: [Int], value: Int) {
  require values.has(value), every at in 1..values.size { values[at - 1] <= values[at] }
  claim range_list(0, values.size).count(at => begins(values, at, value)) == 1

  if values.find(value) is some(first) {
    count_differs_at(range_list(0, values.size), first, at => begins(values, at, value), _ => false)
  }
}

proof fn a_cube_is_a_prefix(tree: Octree, a: Point, b: Point, level: Level) {
  require tree.bounds.has(a), tree.bounds.has(b), level <= tree.depth

  spec bits = value_bits + 3 * (tree.depth - level)
  claim tree.share_cube(a, b, level) == (tree.key_of(a).prefix(bits) == tree.key_of(b).prefix(bits))

  offsets_give_cubes(tree, a, level)
  offsets_give_cubes(tree, b, level)
  key.cubes_are_leading_bits(tree.offset_of(a), tree.offset_of(b), tree.depth - level)
  key.near_keys_share_a_prefix(tree.key_of(a), tree.key_of(b), bits)
}

proof fn offsets_give_cubes(tree: Octree, point: Point, level: Level) {
  require tree.bounds.has(point), level <= tree.depth

  spec offset = tree.offset_of(point)
  spec scale = tree.depth - level
  claim Int(offset.x) >> scale == cube_index(point.x, tree.bounds.x, tree.cube_width(level))
  claim Int(offset.y) >> scale == cube_index(point.y, tree.bounds.y, tree.cube_width(level))
  claim Int(offset.z) >> scale == cube_index(point.z, tree.bounds.z, tree.cube_width(level))
}
