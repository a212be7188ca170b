import system { FakeDisk, FakeStdin }
import ./build
import ./chunks { Budget }
import ./clouds { Clusters, plain_cloud_of }
import ./helpers { cube_of, points_of, records_of }
import ./model
import ./pack
import ./point { Point, Span, everywhere }

with Fs, Disk, FileInfo, FileControl = FakeDisk.new(), Stdin = FakeStdin.new("")

fn build_from(points: [Point]) -> List<u8> {
  io.save("in", records_of(points))
  build.build("in", "out", count => Budget.of(1 << 30, 1, count), ".")
  io.read("out")
}

fn read_bytes(path: Path, region: Bounds, through: Level, form: Form) -> List<u8> {
  open(path).read(region, through, form, List<u8>(), (edit all, part) => all.extend(part))
}

fn read_points(path: Path, region: Bounds, through: Level) -> List<Point> {
  points_of(read_bytes(path, region, through, :records))
}

// A sloping seabed, with a point at each whole x and y.
fn slope(width: Int) -> List<Point> {
  List.filled_by(width * width, n => Point { x: i32(n / width), y: i32(n % width), z: i32(n / 99) })
}

test "reading through each level gives the model's points" (clusters: Clusters) {
  points = plain_cloud_of(clusters)
  _ = build_from(points)
  levels = model.levels_of(points)
  for level in 0..octree.max_levels {
    expect read_points("out", everywhere, level) == levels.first_items(level + 1).flatten()
  }
}

test "a region gives what's stored in the cubes that it reaches into, and no more" (
  clusters: Clusters,
  corner_picks: (u8, u8),
  level: Level,
) {
  points = plain_cloud_of(clusters)
  if points.is_empty() { return }
  _ = build_from(points)
  cloud = point.bounds_of(records_of(points))
  corners = [corner_picks.0, corner_picks.1].map(pick => points[Int(pick) % points.size])
  region = point.bounds_of(records_of(corners))

  width = max(model.root_of(points).width >> level, 1)
  (a, b) = (cube_of(corners[0], cloud, width), cube_of(corners[1], cloud, width))
  expected = model.levels_of(points).first_items(level + 1).flatten().filter(stored => {
    (x, y, z) = cube_of(stored, cloud, width)
    is_between(x, a.0, b.0) and is_between(y, a.1, b.1) and is_between(z, a.2, b.2)
  })

  found = read_points("out", region, level)
  expect found == expected

  // Wherever the region has seabed, the answer shows some.
  covered = Set.of(found.map(stored => cube_of(stored, cloud, width)))
  expect points.all(given => not region.has(given) or covered.has(cube_of(given, cloud, width)))
}

fn is_between(n: Int, a: Int, b: Int) -> Bool { min(a, b) <= n <= max(a, b) }

test "a region beside the cloud is empty, even inside the root cube" {
  _ = build_from(slope(5))
  expect read_points("out", Bounds { ..everywhere, x: Span { low: 5, high: 7 } }, 0) == []
}

test "a small region reads a small part of the file" {
  _ = build_from(slope(128))
  span = Span { low: 70, high: 73 }
  ordered = open("out")
  region = Bounds { ..everywhere, x: span, y: span }
  blocks_read = ordered.read(region, 8, :records, 0, (edit count, _) => { count += 1 })
  expect ordered.directory.size() > 128 and blocks_read <= 16
}

test "a prefix gives the levels that it has whole, and refuses the others" {
  points = slope(5)
  whole = build_from(points)
  levels = model.levels_of(points)
  points_at = whole.size - points.size * 16
  for size in points_at..=whole.size by 4 {
    io.save("prefix", whole[..size])
    for level in 0..levels.size {
      expected = levels[..level + 1].flatten()
      if points_at + expected.size * 16 <= size {
        expect read_points("prefix", everywhere, level) == expected
      } else {
        expect read_points("prefix", everywhere, level) fails Unreadable.cut_in_level(_)
      }
    }
  }

  io.save("prefix", whole[..points_at - 1])
  expect read_points("prefix", everywhere, 0) fails Fault.cut_in_directory
}

test "a change to any byte after the header is noticed, and so is an extra byte" {
  whole = build_from(slope(3))
  for at in layout.header_bytes..whole.size {
    var damaged = copy whole
    damaged[at] ^= 0x10
    io.save("damaged", damaged)
    if at < whole.size - 9 * 16 {
      expect read_points("damaged", everywhere, 3) fails Fault.bad_directory
    } else {
      expect read_points("damaged", everywhere, 3) fails Unreadable.bad_block(_)
    }
  }

  io.save("damaged", whole + [0])
  expect read_points("damaged", everywhere, 3) fails Fault.too_long
}

fn packed(text: [u8], places: Int) -> List<u8> {
  io.save("text", text)
  pack.pack(["text"], "in", places)
  io.read("in")
}

test "with decimals, a region's records are the file that its text would be packed into" {
  _ = packed(helpers.text_of(slope(9)).replace(" ", ".25 "), 2)
  build.build("in", "out", count => Budget.of(1 << 30, 1, count), ".")
  lowest = i32.min_value()
  y = each(point.whole_axis, point.no_span, Span { low: lowest + 150, high: lowest + 500 })
  (region, level) = (Bounds { ..everywhere, y }, each(0, 8, 33))
  expect read_bytes("out", region, level, :records)
    == packed(read_bytes("out", region, level, :text), 2)
}
