import random
import sim
import system { FakeDisk, FakeStdin }
import ./clouds { Clusters, plain_cloud_of }
import ./helpers { old_output, points_of, records_of }
import ./layout
import ./model
import ./pack
import ./point { Point }

with Fs, Disk, FileInfo, FileControl = FakeDisk.new()

// A budget so small that a few dozen points need everything that billions do.
data TinyBudget {
  chunk_points: Int where 1 <= it <= 40,
  sample_spacing: Int where 1 <= it <= 8,
  grid_bits: Int where 1 <= it <= 12,
  max_cells: Int where 0 <= it <= 400,
  workers: Int where 1 <= it <= 4,
}

fn TinyBudget.budget(self) -> Budget {
  Budget {
    working_bytes: 1 << 20,
    chunk_points: @chunk_points,
    sample_spacing: @sample_spacing,
    grid_bits: @grid_bits,
    max_cells: @max_cells,
    workers: @workers,
  }
}

// Builds a file, and returns the points in each of its levels.
fn levels_from(points: [Point], budget: Budget) -> List<List<Point>> {
  io.save("in", records_of(points))
  build("in", "out", _ => budget, ".")
  bytes = io.read("out")
  header = layout.decode_header(bytes)
  var found = List<List<Point>>(), start = header.points_at()
  for level in 0..=header.tree.last_level() {
    found.push(points_of(bytes[start..header.bytes_through(level)]))
    start = header.bytes_through(level)
  }

  expect start == bytes.size
  found
}

test "the levels are the model's, however little memory there is" (
  clusters: Clusters,
  tiny: TinyBudget,
) {
  points = plain_cloud_of(clusters)
  expect levels_from(points, tiny.budget()) == model.levels_of(points)
}

// This looks only at what the spec promises, and not at how representatives are chosen.
test "no point is lost, no cube is missed or crowded, and no cube's points are scattered" (
  clusters: Clusters,
  tiny: TinyBudget,
) {
  points = plain_cloud_of(clusters)
  found = levels_from(points, tiny.budget())
  expect found.flatten().map(p => (p.x, p.y, p.z, p.value)).sorted()
    == points.map(p => (p.x, p.y, p.z, p.value)).sorted()

  bounds = point.bounds_of(records_of(points))
  for level in 0..found.size - 1 {
    width = model.root_of(points).width >> level
    occupied = Set.of(points.map(p => helpers.cube_of(p, bounds, width)))
    shown = found[..level + 1].flatten().map(p => helpers.cube_of(p, bounds, width))
    expect Set.of(shown) == occupied and shown.size == occupied.size

    for detail in found[level..] {
      var cube_runs = detail.map(p => helpers.cube_of(p, bounds, width))
      cube_runs.dedup()
      expect Set.of(cube_runs).size == cube_runs.size
    }
  }
}

const four_at_a_time = Budget {
  working_bytes: 1 << 20,
  chunk_points: 4,
  sample_spacing: 100,
  grid_bits: 12,
  workers: 2,
}

test "a pile of identical points is only counted" {
  pile = List.filled(20_000, Point { x: -3, y: 8, z: 5, value: 9 })
  expect levels_from(pile, four_at_a_time) == [pile[..1].list(), pile[1..].list()]
  expect temporary_files_made() == 0
}

fn temporary_files_made() -> Int { Disk.unlink.calls.size }

test "a pile whose values differ is put in order of value" {
  pile = List.filled_by(300, n => Point { x: 1, y: 1, z: 1, value: u32(n * 7919 % 100) })
  expect levels_from(pile, four_at_a_time) == model.levels_of(pile)
}

// Each round can only peel off a few strays, so this takes as many rounds as any input can.
test "a pile with a stray point at every distance still ends" {
  lowest = Point { x: i32.min_value(), y: i32.min_value(), z: i32.min_value() }
  var points = List.filled(50, lowest)
  for bit in 0..32 {
    moved = i32.min_value() ^ i32.wrap(1 << bit)
    points.extend([Point { ..lowest, x: moved }, Point { ..lowest, y: moved }])
    points.extend([Point { ..lowest, z: moved }, Point { ..lowest, value: u32(1) << bit }])
  }

  budget = Budget { ..four_at_a_time, grid_bits: each(1, 12) }
  expect levels_from(points, budget) == model.levels_of(points)
}

// Pings of 50 beams over a slope, with a few wild echoes, whose chunks have wide keys.
fn small_dive(value_range: Int) -> List<Point> {
  var rng = random.new(1)
  List.filled_by(5000, n => {
    z = if n % 499 == 0 { rng.below(1 << 30) } else { n / 7 + rng.below(30) }
    Point {
      x: i32(n % 50 * 40),
      y: i32(n / 50 * 20),
      z: i32(z),
      value: u32(rng.below(value_range)),
    }
  })
}

// This has long runs, full buffers and more chunks than buffers, which small clouds don't.
test "a dive's levels are the model's, whether it's in the order recorded or shuffled" {
  var points = small_dive(each(256, 1 << 32))
  if each(false, true) {
    var rng = random.new(2)
    rng.shuffle(edit points)
  }

  budget = Budget { ..four_at_a_time, chunk_points: each(60, 1500), sample_spacing: 3 }
  expect levels_from(points, budget) == model.levels_of(points)
}

test "a dive's levels are the model's when the fitted grid has too many cells" {
  points = small_dive(each(256, 1 << 32)) + List.filled(200, Point { x: 40, y: 20, z: 9 })
  budget = Budget { ..four_at_a_time, chunk_points: 60, sample_spacing: 3, max_cells: 20 }
  expect levels_from(points, budget) == model.levels_of(points)
}

// Returns why a file with these bytes isn't built, if it isn't.
fn refusal_of(bytes: [u8]) -> Problem? {
  io.save("in", bytes)
  io.save("out", old_output)
  build("in", "out", _ => four_at_a_time, ".") catch Refusal.input(0, problem) {
    expect io.read("out") == old_output
    return problem
  }

  none
}

// This asks pack what a text is, so it would notice if pack began to take other bytes.
test "no text that pack accepts is built into points" with Stdin = FakeStdin.new("") {
  line = each(
    "12 -3  45 +678\r\n",
    "\u{feff}12 -3  45 6\r\n",
    "# a note\n1 -2 3\n",
    "x,y,z,v\n1,-2,34\n",
  )
  at = each(0..point.record_bytes)
  for byte in 0..256 {
    var text = copy line.bytes
    text[at] = u8(byte)
    io.save("text", text)
    pack.pack(["text"], "/dev/null") catch e {
      match e {
        Refusal(:line(_, _, _)) => {}
        Refusal(:input(_, :may_be_points)) => expect refusal_of(text) is none
        else => fail e
      }

      continue
    }

    expect refusal_of(text) == :looks_like_text
  }
}

test "points that have only text bytes are refused, and one other byte is enough" {
  point = Point { x: 151_587_081, y: -16_843_010, z: 0x20b0_7f0d, value: 151_587_081 }
  expect refusal_of(records_of([point])) == :looks_like_text
  expect refusal_of(records_of([point, Point { ..point, y: each(point.y + 1, 2) }])) is none
}

test "no ordered file is built into points, and nor is a prefix that has its header" (
  clusters: Clusters,
) {
  expect refusal_of(records_of(plain_cloud_of(clusters))) is none
  ordered = io.read("out")
  prefix = ordered[..layout.header_bytes + Sim.below(ordered.size - layout.header_bytes)]
  expect refusal_of(ordered) == :already_ordered and refusal_of(prefix) == :already_ordered
}

test "a text is called a text, even if it would be too many points" {
  no_room = Budget { ..four_at_a_time, working_bytes: 1 }
  io.save("in", "1 2 3 4\n".repeat(each(2, 3)))
  expect build("in", "out", _ => no_room, ".") fails Refusal.input(0, :looks_like_text)
}
