// Sorts stored keys of `n` bytes, by a radix sort that starts from the most significant digit.
import masks
import cpu/simd512
import ./key { BitCount, Digit }

// A run this short is finished by comparing every pair of its keys, many pairs at a time.
const short_run = 128

// Neighboring runs are finished together while they come to no more than this.
const joined_run = 32

// A wider digit has more counts than the cache can keep.
const max_digit_width = 15

// Whole vectors are read from a run, so there has to be room for this many keys after the last.
pub const padding = short_run

// The keys from `start` up to `end`.
data Run { start: Size, end: Size }

inline fn Run.count(self) -> Int { @end - @start }

// Sorts the first `count` keys. `spare` is only scratch space.
pub fn sort<n>(edit keys: [u8], edit spare: [u8], count: u32) {
  require keys.size >= (Int(count) + padding) * n, spare.size >= (Int(count) + padding) * n

  if count == 0 { return }
  sort_roughly<n>(edit keys, edit spare, Run { start: 0, end: count }, ends_in_spare: false)
  insertion_sort<n>(edit keys[..Int(count) * n])
}

// Orders a run, except for neighbors that share a great many bits. Each round moves the keys to the
// other slice, so `ends_in_spare` says where the caller wants them.
fn sort_roughly<n>(edit keys: [u8], edit spare: [u8], run: Run, ends_in_spare: Bool) {
  (from, to) = (run.start * n, run.end * n)

  // Skipping the bits that all share means that a pile or a tight cluster costs one pass.
  differing = key.differing_bits<n>(keys[from..to])
  if differing == 0 {
    if ends_in_spare { spare[from..to].copy_from(keys[from..to]) }
    return
  }

  digit = Digit.leading(differing, min(run.count().bit_width(), max_digit_width))
  var waiting = Run { start: run.start, end: run.start }
  for end in scatter<n>(keys[from..to], digit, edit spare[from..to]) {
    part = Run { start: waiting.end, end: run.start + end }
    if waiting.count() + part.count() > joined_run {
      finish<n>(edit spare, edit keys, waiting, digit, not ends_in_spare)
      waiting.start = part.start
    }

    if part.count() > short_run {
      sort_roughly<n>(edit spare, edit keys, part, not ends_in_spare)
      waiting.start = part.end
    }

    waiting.end = part.end
  }

  finish<n>(edit spare, edit keys, waiting, digit, not ends_in_spare)
}

// Copies the keys in order of one digit, and returns where each run with the same digit ends.
simd fn scatter<n>(keys: [u8], digit: Digit, edit into: [u8]) -> List<u32> {
  var cursors = List.filled(max(digit.range(), 16), u32(0))
  for index in 0..keys.size / n { cursors[digit.of_stored<n>(keys, index)] += 1 }

  // A seabed passes through few of the cubes, so the empty ones are skipped 16 at a time.
  var ends = List<u32>(), total = u32(0)
  for row in 0..cursors.size / 16 {
    edit counts = cursors.chunk(row, 16)
    var occupied = u64(masks.bitmask_x16(lane => counts[lane] != 0))
    while occupied != 0 {
      total += replace(edit counts[masks.first_set_bit(occupied)], total)
      ends.push(total)
      occupied = masks.clear_first_set_bit(occupied)
    }
  }

  for index in 0..keys.size / n {
    edit cursor = cursors[digit.of_stored<n>(keys, index)]
    key.load<n>(keys, index).store<n>(edit into, cursor)
    cursor += 1
  }

  ends
}

// Orders a short run that's already in order of `digit`.
fn finish<n>(edit keys: [u8], edit spare: [u8], run: Run, digit: Digit, ends_in_spare: Bool) {
  if run.count() == 0 { return }

  apart = key.load<n>(keys, run.start).differing_bits(key.load<n>(keys, run.end - 1))
  shift = max(max(apart, digit.shift) - tag_bits, 0)
  edit given = keys[run.start * n..]
  edit ordered = spare[run.start * n..run.end * n]
  match run.count() {
    0..=16 => order_by_rank<n, 16>(given, shift, edit ordered)
    17..=32 => order_by_rank<n, 32>(given, shift, edit ordered)
    33..=64 => order_by_rank<n, 64>(given, shift, edit ordered)
    else => order_by_rank<n, short_run>(given, shift, edit ordered)
  }

  if not ends_in_spare { given[..ordered.size].copy_from(ordered) }
}

const index_bits = 7
const tag_bits = 31 - index_bits

// Fills `into` with as many of the keys, in order of the `tag_bits` bits above `shift`, by counting
// how many come before each. A key's index goes below those bits, so that no two get the same
// place.
simd fn order_by_rank<n, lanes>(keys: [u8], shift: Int, edit into: [u8]) {
  require into.size / n <= lanes, lanes * n <= keys.size, 0 <= shift < 8 * n

  simd512.enable()
  var tags = [i32(0); lanes], ranks = [u32(0); lanes]
  for lane in 0..lanes {
    tags[lane] = (i32.wrap(key.bits_from<n>(keys, lane, shift)) <<% index_bits) | i32(lane)
  }

  // These copies are the ones that are indexed, so that the rows can stay in registers.
  var stored_tags = [i32(0); lanes], places = [u32(0); lanes]
  for lane in 0..lanes { stored_tags[lane] = tags[lane] }
  for index in 0..into.size / n {
    tag = stored_tags[index]
    for lane in 0..lanes {
      ranks[lane] +%= if tag < tags[lane] { 1 } else { 0 }
    }
  }

  for lane in 0..lanes { places[lane] = ranks[lane] }
  for index in 0..into.size / n { key.load<n>(keys, index).store<n>(edit into, places[index]) }
}

// Nearly all the keys are in place by now, so it looks for the others 16 at a time.
simd fn insertion_sort<n>(edit keys: [u8]) {
  simd512.enable()
  var next: Size = 1
  while next + 16 <= keys.size / n {
    row = keys[(next - 1) * n..(next + 16) * n]
    if masks.bitmask_x16(lane => key.load<n>(row, lane + 1).is_before(key.load<n>(row, lane)))
        != 0 {
      for index in next..next + 16 { insert<n>(edit keys, index) }
    }

    next += 16
  }

  for index in next..keys.size / n { insert<n>(edit keys, index) }
}

inline fn insert<n>(edit keys: [u8], index: Size) {
  moving = key.load<n>(keys, index)
  var at = index
  while at > 0 and moving.is_before(key.load<n>(keys, at - 1)) {
    key.load<n>(keys, at - 1).store<n>(edit keys, at)
    at -= 1
  }

  moving.store<n>(edit keys, at)
}
