// Runs the built program on a made-up survey that's many times its memory, and checks the file
// without using any of the program's code. Set POINTS and MEMORY to try another size.
import arrays
import error
import exec
import io
import settings

// Wide enough to have coordinates of both signs, and to leave a prefix's cubes few enough to list.
const survey_width = 1 << 20
const checked_level = 12

data Sounding { x: Int, y: Int, z: Int, value: Int }

fn mix(number: u64) -> u64 {
  a = (number ^ (number >> 31)) *% 0x9e37_79b9_7f4a_7c15
  b = (a ^ (a >> 29)) *% 0xbf58_476d_1ce4_e5b9
  b ^ (b >> 32)
}

fn ridge(position: Int, period: Int) -> Int { (position % period - period / 2).abs() }

// The robot crosses a ridged seabed in 64 lanes. It also hovers over a wreck, has a stuck sonar
// that repeats one point, and records two wild echoes, which put the rest in a few coarse cells.
fn sounding(index: Int, count: Int) -> Sounding {
  noise = Int(mix(u64(index)) >> 1)
  value = noise >> 40
  if index < 2 {
    far = (index * 2 - 1) * 7 * survey_width
    return Sounding { x: far, y: far, z: far, value }
  }

  match index * 20 / count {
    7 => Sounding { x: 1000, y: -2000, z: -90_000, value: 5 }
    12 | 13 => Sounding { x: noise % 900, y: noise / 900 % 300, z: value % 200 - 90_000, value }
    else => {
      along = index * 64 * 1024 / count * 1024 + noise % 1024
      x = along % survey_width
      y = along / survey_width * (survey_width / 64) + noise / 1024 % (survey_width / 50)
      z = ridge(x, 300_000) / 9 + ridge(x + y, 70_000) / 5 + value % 32 - 100_000
      Sounding { x: x - survey_width / 2, y: y - survey_width / 2, z, value }
    }
  }
}

fn Sounding.hash(self) -> u64 {
  mix(mix(mix(mix(u64.wrap(@x)) +% u64.wrap(@y)) +% u64.wrap(@z)) +% u64.wrap(@value))
}

// The wild echoes make the root cube 2^24 wide, and fix its corner.
fn Sounding.offsets(self) -> [Int; 3] { arrays.map([@x, @y, @z], n => n + 7 * survey_width) }

fn Sounding.cube(self) -> [Int; 3] { arrays.map(@offsets(), n => n >> (24 - checked_level)) }

// In Z-order, the axis with the highest differing bit decides.
fn Sounding.is_after(self, other: Sounding) -> Bool {
  (mine, theirs) = (@offsets(), other.offsets())
  axis = [0, 1, 2].find_min_by(n => -(mine[n] ^ theirs[n]).bit_width()) else 0
  mine[axis] > theirs[axis]
}

fn main() {
  count = Env.get("POINTS")?.to_int() else 20_000_000
  memory = Env.get("MEMORY")?.to_int() else (64 << 20)
  program = settings.text("PROGRAM") else fail error.other("PROGRAM isn't set")

  var given_hash = u64(0), occupied = Set<[Int; 3]>()
  io.save_with(
    "points",
    add => for index in 0..count {
      given = sounding(index, count)
      given_hash +%= given.hash()
      _ = occupied.add(given.cube())
      var record = [u8(0); 16]
      for at, n in [given.x, given.y, given.z, given.value] {
        record.store_le32(4 * at, u32.wrap(n))
      }

      add(record)
    },
  )

  start = Clock.monotonic()
  _ = exec.output("{program} build points ordered --memory {memory}")
  Console.print("ordered {count} points in {Clock.monotonic() - start}")

  ordered = io.open("ordered")
  header = ordered.read_exact(0, 308) else fail error.other("there's no header")
  var reader = ordered.reader(at: ordered.size() - count * 16)
  var stored_hash = u64(0), shown = Set<[Int; 3]>()
  for level in 0..34 {
    var previous: Sounding? = none
    for _ in 0..Int(header.load_le64(32 + 8 * level)) {
      check(reader.fill(16) >= 16, "the levels have too many points")
      [x, y, z, value] =
        arrays.map([0, 4, 8, 12], at => Int(i32.wrap(reader.buffered().load_le32(at))))
      reader.skip(16)

      stored = Sounding { x, y, z, value }
      stored_hash +%= stored.hash()
      if level <= checked_level { check(shown.add(stored.cube()), "a cube has two points") }
      if previous is some(before) {
        check(not before.is_after(stored), "a level is out of order")
      }

      previous = stored
    }
  }

  check(stored_hash == given_hash, "the stored points aren't the given ones")
  check(shown == occupied, "an occupied cube has no point")
}

fn check(holds: Bool, problem: Str) {
  if not holds { fail error.other("{problem}") }
}
