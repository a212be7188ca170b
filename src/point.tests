import ./helpers { records_of }

test "a record, worked by hand" {
  expect Point { x: 1, y: -2, z: 0x0304, value: 0x0506_0708 }.record()
    == [1, 0, 0, 0, 0xfe, 0xff, 0xff, 0xff, 4, 3, 0, 0, 8, 7, 6, 5]
}

test "the bounds touch the outermost points" (first: Point, others: List<Point>) {
  points = [first] + others
  bounds = bounds_of(records_of(points))
  expect bounds.x.low == points.map(p => p.x).min() and bounds.x.high == points.map(p => p.x).max()
  expect bounds.y.low == points.map(p => p.y).min() and bounds.y.high == points.map(p => p.y).max()
  expect bounds.z.low == points.map(p => p.z).min() and bounds.z.high == points.map(p => p.z).max()
}

test "boxes that are apart on any one axis don't overlap" {
  near = Span { low: 0, high: 4 }
  far = Span { low: 5, high: 9 }
  box = Bounds { x: near, y: near, z: near }
  expect box.overlaps(Bounds { ..box, x: Span { low: 4, high: 9 } })
  expect not box.overlaps(Bounds { ..box, x: far })
  expect not box.overlaps(Bounds { ..box, y: far })
  expect not box.overlaps(Bounds { ..box, z: far })
  expect not box.overlaps(nowhere)
}

test "a fingerprint ignores order, but notices a lost, repeated or changed point" (
  first: Point,
  others: List<Point>,
  replacement: Point,
) {
  whole = fingerprint_of(records_of([first] + others))
  expect fingerprint_of(records_of(others.reversed() + [first])) == whole
  expect fingerprint_of(records_of(others)) != whole
  expect fingerprint_of(records_of([first, first] + others)) != whole
  expect replacement == first or fingerprint_of(records_of([replacement] + others)) != whole
}

test "a box keeps the points inside it, whether they come in runs or singly" (
  runs: List<(Point, u8)>,
  corners: (Point, Point),
) {
  points = runs.flat_map(((each, length)) => List.filled(length % 20, each))
  box = bounds_of(records_of([corners.0, corners.1] + points.first_items(1)))
  var records = records_of(points)
  size = box.keep_inside(edit records)
  expect records[..size] == records_of(points.filter(each => box.has(each)))
}
