import system { FakeDisk }
import ./clouds { Clusters, cloud_of }
import ./helpers { points_of, records_of }
import ./layout
import ./model
import ./point { Point }

with Fs, Disk, FileInfo, FileControl = FakeDisk.new()

// A budget so small that a few dozen points need everything that billions do.
data TinyBudget {
  chunk_points: Int where 1 <= it <= 40,
  grid_bits: Int where 1 <= it <= 12,
  workers: Int where 1 <= it <= 4,
}

fn TinyBudget.budget(self) -> Budget {
  Budget { chunk_points: @chunk_points, grid_bits: @grid_bits, workers: @workers }
}

// Builds a file, and returns the points in each of its levels.
fn levels_from(points: [Point], budget: Budget) -> List<List<Point>> {
  io.save("in", records_of(points))
  build("in", "out", budget, ".")
  bytes = io.read("out")
  header = layout.decode_header(bytes)
  var found = List<List<Point>>(), start = header.points_at()
  for level in 0..=header.tree.last_level() {
    found.push(points_of(bytes[start..header.bytes_through(level)]))
    start = header.bytes_through(level)
  }

  expect start == bytes.size
  found
}

test "the levels are the model's, however little memory there is" (
  clusters: Clusters,
  tiny: TinyBudget,
) {
  points = cloud_of(clusters)
  expect levels_from(points, tiny.budget()) == model.levels_of(points)
}

// This looks only at what the spec promises, and not at how representatives are chosen.
test "no point is lost, no cube is missed or crowded, and no cube's points are scattered" (
  clusters: Clusters,
  tiny: TinyBudget,
) {
  points = cloud_of(clusters)
  found = levels_from(points, tiny.budget())
  expect found.flatten().map(p => (p.x, p.y, p.z, p.value)).sorted()
    == points.map(p => (p.x, p.y, p.z, p.value)).sorted()

  bounds = point.bounds_of(records_of(points))
  for level in 0..found.size - 1 {
    width = model.root_of(points).width >> level
    occupied = Set.of(points.map(p => helpers.cube_of(p, bounds, width)))
    shown = found[..level + 1].flatten().map(p => helpers.cube_of(p, bounds, width))
    expect Set.of(shown) == occupied and shown.size == occupied.size

    for detail in found[level..] {
      var cube_runs = detail.map(p => helpers.cube_of(p, bounds, width))
      cube_runs.dedup()
      expect Set.of(cube_runs).size == cube_runs.size
    }
  }
}
