// Sorts stored keys of `n` bytes, by a radix sort that starts from the most significant digit.
part proofs/radix

import masks
import cpu/simd512
import ./dealing
import ./key { BitCount, Digit, Key, keys_in }

// A run this short is finished by comparing every pair of its keys, many pairs at a time.
const short_run = 128

// Neighboring runs are finished together while they come to no more than this.
const joined_run = 32

// A wider digit has more counts than the cache can keep.
const max_digit_width = 15

// Whole vectors are read from a run, so there has to be room for this many keys after the last.
pub const padding = short_run

// The keys from `start` up to `end`.
data Run { start: Size, end: Size }

inline fn Run.count(self) -> Int { @end - @start }

// Sorts the first `count` keys. `spare` is only scratch space.
pub fn sort<n>(edit keys: [u8], edit spare: [u8], count: u32) {
  require keys.size >= (Int(count) + padding) * n, spare.size >= (Int(count) + padding) * n
  claim key.is_sorted(keys_in<n>(keys)[..count])
  claim is_permutation(keys_in<n>(keys)[..count], keys_in<n>(old keys)[..count])
  claim terminates

  if count == 0 { return }
  sort_roughly<n>(edit keys, edit spare, Run { start: 0, end: count }, ends_in_spare: false)
  proof key.keys_of_a_part<n>(keys, 0, count)
  insertion_sort<n>(edit keys[..Int(count) * n])
  proof key.keys_of_a_part<n>(keys, 0, count)
}

// Orders a run, except for neighbors that share a great many bits. Each round moves the keys to the
// other slice, so `ends_in_spare` says where the caller wants them.
fn sort_roughly<n>(edit keys: [u8], edit spare: [u8], run: Run, ends_in_spare: Bool) {
  proved require run.start < run.end, run.end * n <= keys.size, run.end * n <= spare.size
  decreases run.end - run.start
  claim has_moved(
    both<n>(old keys, old spare),
    both<n>(keys, spare),
    run.start,
    run.end,
    ends_in_spare,
  )

  (from, to) = (run.start * n, run.end * n)

  // Skipping the bits that all share means that a pile or a tight cluster costs one pass.
  differing = key.differing_bits<n>(keys[from..to])
  proof key.keys_of_a_part<n>(keys, run.start, run.end)
  if differing == 0 {
    if ends_in_spare { spare[from..to].copy_from(keys[from..to]) }
    proof edits_a_run<n>(old spare, spare, run.start, run.end)
    return
  }

  digit = Digit.leading(differing, min(run.count().bit_width(), max_digit_width))
  proof digit_separates<n>(keys[from..to], digit)
  ends = scatter<n>(keys[from..to], digit, edit spare[from..to])
  proof edits_a_run<n>(old spare, spare, run.start, run.end)
  spec scattered = both<n>(spare, keys)
  prove is_permutation(scattered.keys[run.start..run.end], keys_in<n>(old keys)[run.start..run.end])

  var waiting = Run { start: run.start, end: run.start }
  for at, end in ends {
    invariant waiting.start <= waiting.end
      and waiting.end == run.start + if at == 0 { 0 } else { ends[at - 1] }
    invariant has_moved(
      scattered,
      both<n>(spare, keys),
      run.start,
      waiting.start,
      not ends_in_spare,
    )

    part = Run { start: waiting.end, end: run.start + end }
    if waiting.count() + part.count() > joined_run {
      finish<n>(edit spare, edit keys, waiting, digit, not ends_in_spare)
      waiting.start = part.start
    }

    if part.count() > short_run {
      sort_roughly<n>(edit spare, edit keys, part, not ends_in_spare)
      waiting.start = part.end
    }

    waiting.end = part.end
  }

  finish<n>(edit spare, edit keys, waiting, digit, not ends_in_spare)
}

// Copies the keys in order of one digit, and returns where each run with the same digit ends.
simd fn scatter<n>(keys: [u8], digit: Digit, edit into: [u8]) -> List<u32> {
  proved require n <= keys.size, into.size == keys.size
  claim is_permutation(keys_in<n>(into), keys_in<n>(keys))
  claim are_ends(result, keys.size / n)

  // If two keys have different digits, each run is shorter than the whole.
  claim if separates(digit, keys_in<n>(keys)) { are_shorter(result, keys.size / n) }

  spec given = keys_in<n>(keys)
  spec bins = range_list(0, given.size).map(at => Int(digit.of_stored<n>(keys, at)))
  var cursors = List.filled(max(digit.range(), 16), u32(0))
  for index in 0..keys.size / n {
    invariant every bin, count in cursors { count == bins[..index].count_of(bin) }

    cursors[digit.of_stored<n>(keys, index)] += 1
  }

  proof dealing.starts_are_sums(bins, cursors)
  prove if separates(digit, given) {
    every count in cursors { count < given.size }
  } by {
    prove every at in 0..given.size { bins[at] == digit.of(given[at]) }
    prove every bin in 0..cursors.size { bins.count_of(bin) < given.size }
  }

  ends = counts_to_starts(edit cursors)
  for index in 0..keys.size / n {
    invariant every bin, cursor in cursors {
      bins.count_of(bin) == 0 or cursor == dealing.start_of(bins, bin) + bins[..index].count_of(bin)
    }

    invariant dealing.is_dealt(given, bins, keys_in<n>(into), index)

    proof dealing.deals_one(given, bins, keys_in<n>(into), index)
    proof count_of_positive(bins, bins[index])
    edit cursor = cursors[digit.of_stored<n>(keys, index)]
    prove cursor == dealing.target_of(bins, index)
    key.load<n>(keys, index).store<n>(edit into, cursor)
    cursor += 1
  }

  proof dealing.dealing_loses_nothing(given, bins, keys_in<n>(into))
  ends
}

// Replaces each count that isn't 0 with the sum of those before it, and returns where those runs
// end.
inline fn counts_to_starts(edit cursors: [u32]) -> List<u32> {
  spec given = old cursors
  proved require cursors.size % 16 == 0
  claim every bin, count in given { count == 0 or cursors[bin] == given[..bin].sum() }
  claim are_ends(result, given.sum())
  claim if every count in given { count < given.sum() } { are_shorter(result, given.sum()) }

  // A seabed passes through few of the cubes, so the empty ones are skipped 16 at a time.
  var ends = List<u32>(), total = u32(0)
  for row in 0..cursors.size / 16 {
    invariant if every count in given { count < given.sum() } { are_shorter(ends, given.sum()) }

    edit counts = cursors.chunk(row, 16)
    var occupied = u64(masks.bitmask_x16(lane => counts[lane] != 0))
    spec var from = 0
    while occupied != 0 {
      invariant 0 <= from <= 16
        and total == given[..16 * row + from].sum()
        and are_ends(ends, total)
      invariant if every count in given { count < given.sum() } { are_shorter(ends, given.sum()) }
      invariant every lane in 0..64 {
        has_bit(occupied, lane) == (from <= lane < 16 and given[16 * row + lane] != 0)
      }

      invariant every lane in 0..16 {
        counts[lane]
          == if lane < from and given[16 * row + lane] != 0 {
            given[..16 * row + lane].sum()
          } else {
            given[16 * row + lane]
          }
      }

      spec lane = masks.first_set_bit(occupied)
      prove every bin in 16 * row + from..=16 * row + lane { given[..bin].sum() == total }
      total += replace(edit counts[masks.first_set_bit(occupied)], total)
      ends.push(total)
      occupied = masks.clear_first_set_bit(occupied)
      spec from = lane + 1
    }
  }

  ends
}

// Orders a short run that's already in order of `digit`.
fn finish<n>(edit keys: [u8], edit spare: [u8], run: Run, digit: Digit, ends_in_spare: Bool) {
  proved require run.start <= run.end, run.end * n <= keys.size, run.end * n <= spare.size
  claim has_moved(
    both<n>(old keys, old spare),
    both<n>(keys, spare),
    run.start,
    run.end,
    ends_in_spare,
  )

  if run.count() == 0 { return }

  apart = key.load<n>(keys, run.start).differing_bits(key.load<n>(keys, run.end - 1))
  shift = max(max(apart, digit.shift) - tag_bits, 0)
  (from, to) = (run.start * n, run.end * n)
  order_short_run<n>(keys[from..], shift, edit spare[from..to])
  proof {
    edits_a_run<n>(old spare, spare, run.start, run.end)
    key.keys_of_a_part<n>(keys[from..], 0, run.count())
  }

  if not ends_in_spare { keys[from..to].copy_from(spare[from..to]) }
  proof edits_a_run<n>(old keys, keys, run.start, run.end)
}

inline fn order_short_run<n>(keys: [u8], shift: Int, edit into: [u8]) {
  proved require n <= into.size <= keys.size
  claim is_permutation(keys_in<n>(into), keys_in<n>(keys)[..into.size / n])

  match into.size / n {
    0..=16 => order_by_rank<n, 16>(keys, shift, edit into)
    17..=32 => order_by_rank<n, 32>(keys, shift, edit into)
    33..=64 => order_by_rank<n, 64>(keys, shift, edit into)
    else => order_by_rank<n, short_run>(keys, shift, edit into)
  }
}

const index_bits = 7
const tag_bits = 31 - index_bits

// Fills `into` with as many of the keys, in order of the `tag_bits` bits above `shift`, by counting
// how many come before each. A key's index goes below those bits, so that no two get the same
// target.
simd fn order_by_rank<n, lanes>(keys: [u8], shift: Int, edit into: [u8]) {
  require into.size / n <= lanes, lanes * n <= keys.size, 0 <= shift < 8 * n
  proved require n <= into.size
  claim is_permutation(keys_in<n>(into), keys_in<n>(keys)[..into.size / n])

  simd512.enable()
  var tags = [i32(0); lanes], ranks = [u32(0); lanes]
  for lane in 0..lanes {
    invariant every done in 0..lane { tags[done] & 127 == done }

    tags[lane] = tag_of(key.bits_from<n>(keys, lane, shift), lane)
  }

  spec given = keys_in<n>(keys)[..into.size / n]
  spec bins = tags[..given.size].map(tag => Int(tag))

  // These copies are the ones that are indexed, so that the rows can stay in registers.
  var stored_tags = [i32(0); lanes], targets = [u32(0); lanes]
  for lane in 0..lanes { stored_tags[lane] = tags[lane] }
  for index in 0..into.size / n {
    invariant every lane in 0..lanes { ranks[lane] == dealing.start_of(bins[..index], tags[lane]) }

    tag = stored_tags[index]
    for lane in 0..lanes {
      ranks[lane] +%= if tag < tags[lane] { 1 } else { 0 }
    }
  }

  for lane in 0..lanes { targets[lane] = ranks[lane] }
  for index in 0..into.size / n {
    invariant dealing.is_dealt(given, bins, keys_in<n>(into), index)

    proof dealing.deals_one(given, bins, keys_in<n>(into), index)
    proof count_of_positive(bins[..index], bins[index])
    prove targets[index] == dealing.target_of(bins, index)
    key.load<n>(keys, index).store<n>(edit into, targets[index])
  }

  proof dealing.dealing_loses_nothing(given, bins, keys_in<n>(into))
}

inline fn tag_of(bits: u64, index: Int) -> i32 {
  require 0 <= index < 1 << index_bits
  claim result & 127 == index by bits

  (i32.wrap(bits) <<% index_bits) | i32(index)
}

// Nearly all the keys are in order by now, so it looks for the others 16 at a time.
simd fn insertion_sort<n>(edit keys: [u8]) {
  claim key.is_sorted(keys_in<n>(keys)) and is_permutation(keys_in<n>(keys), keys_in<n>(old keys))

  simd512.enable()
  spec given = keys_in<n>(keys)
  var next: Size = 1
  while next + 16 <= keys.size / n {
    invariant next >= 1
      and rises(keys_in<n>(keys), next)
      and is_permutation(keys_in<n>(keys), given)

    if not is_row_sorted<n>(keys, next) {
      for index in next..next + 16 {
        invariant rises(keys_in<n>(keys), index) and is_permutation(keys_in<n>(keys), given)

        insert<n>(edit keys, index)
      }
    }

    next += 16
  }

  for index in next..keys.size / n { insert<n>(edit keys, index) }
}

// Whether none of the 16 keys from `first` on comes before the one before it.
inline fn is_row_sorted<n>(keys: [u8], first: Size) -> Bool {
  proved require first >= 1, (first + 16) * n <= keys.size
  claim if result {
    every at in first..first + 16 {
      keys_in<n>(keys)[at - 1].number() <= keys_in<n>(keys)[at].number()
    }
  }

  row = keys[(first - 1) * n..(first + 16) * n]
  falling = masks.bitmask_x16(lane => key.load<n>(row, lane + 1).is_before(key.load<n>(row, lane)))

  falling == 0
}

inline fn insert<n>(edit keys: [u8], index: Size) {
  spec given = keys_in<n>(old keys)
  proved require index < given.size, rises(given, index)
  claim rises(keys_in<n>(keys), index + 1) and is_permutation(keys_in<n>(keys), given)

  moving = key.load<n>(keys, index)
  var at = index
  while at > 0 and moving.is_before(key.load<n>(keys, at - 1)) {
    invariant at <= index and (at == index or moving.number() < given[at].number())
    invariant every each in 0..given.size {
      keys_in<n>(keys)[each] == given[if at < each <= index { each - 1 } else { each }]
    }

    key.load<n>(keys, at - 1).store<n>(edit keys, at)
    at -= 1
  }

  moving.store<n>(edit keys, at)
  prove keys_in<n>(keys) == given[..at] + [moving] + given[at..index] + given[index + 1..]
  prove given == given[..at] + given[at..index] + [moving] + given[index + 1..]
}
