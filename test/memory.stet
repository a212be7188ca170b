// Measures the peak memory of builds, on clouds that are piled up in the ways that cost the most,
// and of packing texts that have no end to a line.
//
// The lists that keep track of a cloud only grow large at billions of points. So besides the built
// program, this runs itself as a build that has the budget of the largest cloud allowed.
import error
import exec
import io
import settings
import system
import unix
import /src/build
import /src/chunks { Budget, Memory }
import /src/point { Point }

const this_script = "/proc/self/exe"

// This is enough to give each of four workers several chunks of the largest size.
const many_points = 2_500_000

type Shape =
  | even         // in no order, so that every chunk needs a buffer at once
  | one_spot     // only the values differ
  | strays       // clusters with a stray at every distance, which want more cells than points
  | some_strays  // just few enough of those to keep the fitted grid

// With this many, each of a cluster's points differs from its center in another even bit.
const cluster_points = 57

fn mix(number: u64) -> u64 {
  a = (number +% 1) *% 0x9e37_79b9_7f4a_7c15
  b = (a ^ (a >> 29)) *% 0xbf58_476d_1ce4_e5b9
  b ^ (b >> 32)
}

fn Shape.point(self, index: Int, count: Int) -> Point {
  clusters = count / cluster_points + 1
  (cluster, member) = (index % clusters, index / clusters)
  is_stray = self == :strays or (self == :some_strays and cluster % 5 == 0)
  first = mix(u64(if is_stray { cluster } else { count + index }))
  second = mix(first)
  var fields = [u32.wrap(first), u32.wrap(first >> 32), u32.wrap(second), u32.wrap(second >> 32)]
  if self == :one_spot { fields[..3].fill(7) }
  if is_stray {
    bit = 2 * member
    if bit < 32 {
      fields[3] ^= u32(1) << bit
    } else {
      fields[bit % 3] ^= u32(1) << ((bit - 32) / 3)
    }
  }

  // The first point puts the root cube's corner where the clusters line up with its planes.
  if index == 0 and self != :one_spot { fields[..3].fill(1 << 31) }
  Point { x: i32.wrap(fields[0]), y: i32.wrap(fields[1]), z: i32.wrap(fields[2]), value: fields[3] }
}

fn Shape.save(self, count: Int) {
  io.save_with(
    "points",
    add => for index in 0..count { add(@point(index, count).record()) },
    durable: false,
  )
}

// Returns the most points that a build with this many workers is allowed.
fn largest_cloud(memory: Memory, workers: Int) -> Size {
  var low: Size = 1 << 20, high: Size = 1 << 50
  while high - low > 1 {
    middle = (low + high) / 2
    budget = Budget.of(memory, workers, middle)
    if budget.workers == workers and budget.can_write(middle) {
      low = middle
    } else {
      high = middle
    }
  }

  low
}

// If it `is_scaled`, each point stands for all those between two samples. That gives the sample,
// the grid and the chunks of the largest cloud, and otherwise the chunks have that cloud's size.
fn build_as_largest(memory: Memory, workers: Int, is_scaled: Bool) {
  var budget = Budget.of(memory, workers, largest_cloud(memory, workers))
  if is_scaled {
    budget.join_points /= budget.sample_spacing
    budget.sample_spacing = 1
  }

  build.build("points", "ordered", _ => budget, ".")
}

fn expect_within(memory: Int, label: Str, command: Command, exit_code: Int = 0) {
  :started(child) = exec.start(command) else fail error.other("{label}: it didn't start")
  _ = Exec.wait_without_reaping(child)
  usage = Exec.resource_usage(child)
  if exec.wait_for_end(child) != :exited(exit_code) {
    fail error.other("{label}: it didn't exit with {exit_code}")
  }

  :ok(_, _, measured) = usage else fail error.other("{label}: its memory wasn't measured")

  // A peak isn't known if it's below this script's own, which is a few MB.
  :ok(_, _, own) =
    Process.resource_usage() else fail error.other("this script's memory wasn't measured")
  peak = measured else own
  Console.print("{label}: {peak >> 10} KB of {memory >> 10}")
  if peak > memory {
    fail error.other("{label}: {peak} bytes is more than {memory}")
  }
}

const pack_memory = 64 << 20

// Saves a text that's twice as large as the memory that pack is allowed.
fn save_text(start: Str, repeated: Str) {
  piece = repeated.repeat((1 << 16) / repeated.size)
  io.save_with("text", durable: false, add => {
    add(start)
    for _ in 0..2 * pack_memory / piece.size { add(piece) }
  })
}

// Whatever fills an endless line, and wherever it starts, it's refused without being loaded.
// Good lines with decimals take no more.
fn check_pack(program: system.Setting) {
  for filler in ["1 2 3\r", "\u{0}", " ", "0", "#"] {
    for good_lines in [0, 100_000] {
      save_text("1 2 3\n".repeat(good_lines), filler)
      label = "an endless line of byte {filler.bytes[filler.size - 1]} after {good_lines}"
      expect_within(pack_memory, label, "{program} pack text points", 1)

      // A text that's only checked is read in order, as a pipe is.
      expect_within(pack_memory, "{label}, in order", "{program} pack text /dev/null", 1)
    }
  }

  save_text("", "512251.09,6123490.21,-81.32,1970\n")
  expect_within(pack_memory, "decimals", "{program} pack --decimals 3 text text points")
  expect_within(16 << 20, "a build of those", "{program} build points ordered --memory 16M")
}

fn main() {
  if Env.args() is [memory, workers, scale] {
    bytes = Memory(memory.to_int() else panic("the memory is a number"))
    return build_as_largest(bytes, workers.to_int() else panic("so is this"), scale == "scaled")
  }

  if not io.exists(this_script) {
    skip_file = Env.get("SKIP_FILE") else fail error.other("this needs {this_script}")
    return io.save("{skip_file}", "it needs {this_script}")
  }

  program = settings.text("PROGRAM") else fail error.other("PROGRAM isn't set")
  check_pack(program)
  for shape in Shape.all {
    shape.save(many_points)
    for (memory, workers) in [(16 << 20, 1), (32 << 20, 2), (64 << 20, 4)] {
      expect_within(memory, "{shape.name}", "{program} build points ordered --memory {memory}")
      expect_within(
        memory,
        "{shape.name} in large chunks",
        "/proc/self/exe {memory} {workers} whole",
      )
    }
  }

  for (memory, workers) in [(16 << 20, 1), (64 << 20, 1), (64 << 20, 4), (128 << 20, 8)] {
    count = largest_cloud(Memory(memory), workers)
    for shape in [Shape.even, :strays, :some_strays] {
      shape.save(count / Budget.of(Memory(memory), workers, count).sample_spacing)
      expect_within(
        memory,
        "{count} points, {shape.name}",
        "/proc/self/exe {memory} {workers} scaled",
      )
    }
  }
}
