import ./helpers { records_of }

fn tree_of(points: [Point]) -> Octree { Octree.around(point.bounds_of(records_of(points))) }

fn on_x_axis(x: i32) -> Point { Point { x, y: 0, z: 0 } }

test "the root is the smallest cube that's a power of two wide" {
  expect tree_of([]).depth == 0
  expect tree_of([on_x_axis(5)]).depth == 0
  expect tree_of([on_x_axis(5), on_x_axis(6)]).depth == 1
  expect tree_of([on_x_axis(-4), on_x_axis(3)]).depth == 3
  expect tree_of([on_x_axis(-4), on_x_axis(4)]).depth == 4
  expect tree_of([on_x_axis(i32.min_value()), on_x_axis(i32.max_value())]).depth == 32
}

test "a point's level is the first at which it leaves the previous point's cube" (
  previous: Point,
  next: Point,
  other: Point,
) {
  tree = tree_of([previous, next, other])
  level = tree.level_after(tree.key_of(previous), tree.key_of(next))
  for each_level in 0..=tree.depth {
    width = tree.cube_width(each_level)
    is_apart =
      helpers.cube_of(previous, tree.bounds, width) != helpers.cube_of(next, tree.bounds, width)
    expect is_apart == (level <= each_level)
  }

  expect level <= tree.last_level()
}

test "a point that repeats coordinates goes in the last level, whatever its value" {
  tree = tree_of([on_x_axis(0), on_x_axis(7)])
  repeat = Point { ..on_x_axis(7), value: each(0, 1, u32.max_value()) }
  expect tree.level_after(tree.key_of(on_x_axis(7)), tree.key_of(repeat)) == 4
}
