// Sorts each chunk, and writes it back to its location in order of level.
//
// The levels can't go straight to the output, since where one starts isn't known until the last
// chunk has been sorted.
part proofs/levels

import ./dealing
import ./key { Key, key_bytes, keys_in }
import ./narrow { ValueWidth, narrow_bytes }
import ./octree { Level, Octree, max_levels }
import ./radix
import ./relay { Page }
import ./spill { Form, Location, Spill }

// A chunk's first key stays first, and its others follow by level, in Z-order within each. The
// first one's level depends on the chunk before, so it's filled in later, and chunks can be sorted
// side by side.
pub type SortedChunk { first_level: Level = 0, level_starts: [u32; max_levels] = [1; max_levels] }

// A chunk's lowest and highest keys.
data Ends { first: Key, last: Key }

pub data Levels { tree: Octree, spill: Spill, sorted: List<SortedChunk> }

type Progress { sorted: List<SortedChunk> = [], last_key: Key? = none }

pub fn Levels.of(tree: Octree, take spill: Spill) -> Levels {
  largest = spill.chunks.map(padded_bytes).max() else 0
  var start = Progress {}
  start.sorted.reserve(spill.chunks.size)
  var progress = relay.run(
    spill.chunks,
    start,
    (location, edit scratch, edit _) => {
      scratch.reserve(2 * largest)
      sort_chunk(tree, spill, location, edit scratch)
    },
    (edit so_far, _, (chunk, ends)) => so_far.add(tree, chunk, ends),
  )

  Levels { tree, spill, sorted: take progress.sorted }
}

// Chunks have to be added in Z-order.
fn Progress.add(edit self, tree: Octree, chunk: SortedChunk, ends: Ends) {
  require @last_key is none or (@last_key is some(last) and last.is_before(ends.first))

  // The very first point represents the root cube.
  first_level = if @last_key is some(last) { tree.level_after(last, ends.first) } else { 0 }
  @sorted.push(SortedChunk { ..chunk, first_level })
  @last_key = ends.last
}

fn padded_bytes(location: Location) -> Size {
  (location.count + radix.padding) * location.form.point_bytes()
}

fn sort_chunk(
  tree: Octree,
  spill: Spill,
  location: Location,
  edit scratch: Page,
) -> (SortedChunk, Ends) {
  if location.form is :pile(only) { return (SortedChunk {}, Ends { first: only, last: only }) }

  file = spill.files[location.file]
  size = location.count * location.form.point_bytes()
  half = padded_bytes(location)
  scratch.read_more(file, location.at, size)
  scratch.resize(2 * half)
  result = scratch.room.edit_split(half, (edit keys, edit into) => {
    if location.form is :narrow(_) {
      sort_keys<narrow_bytes>(tree, location.form, edit keys, edit into, location.count)
    } else {
      sort_keys<key_bytes>(tree, location.form, edit keys, edit into, location.count)
    }
  })

  file.write_at(location.at, scratch.room[half..half + size])
  result
}

// Sorts the keys, and then copies them in order of level.
simd fn sort_keys<n>(
  tree: Octree,
  form: Form,
  edit keys: [u8],
  edit into: [u8],
  count: Size,
) -> (SortedChunk, Ends) {
  require count > 0, count * n <= keys.size
  proved require n == form.point_bytes()
  claim is_permutation(keys_in<n>(into)[..count], keys_in<n>(old keys)[..count])
  claim {
    sorted = keys_in<n>(keys)[..count]
    key.is_sorted(sorted)
      and is_permutation(sorted, keys_in<n>(old keys)[..count])
      and result.0.has_levels(tree, form, sorted, keys_in<n>(into)[..count])
      and result.1 == Ends { first: form.widen(sorted[0]), last: form.widen(sorted[count - 1]) }
  }

  radix.sort<n>(edit keys, edit into, u32(count))
  spec sorted = keys_in<n>(keys)[..count]
  spec bins = levels_of(tree, form, sorted)

  level_by_bits = level_table(tree, form.value_width())
  var levels = List.filled(count, u8(0)), counts = [u32(0); max_levels]
  for index in 1..count {
    invariant every done in 1..index { levels[done] == bins[done] }
    invariant every level, so_far in counts { so_far == bins[..index].count_of(level) }

    proof if form is :narrow(narrowing) {
      narrow.widening_keeps_distance(narrowing, sorted[index - 1], sorted[index])
    }

    level = level_by_bits[key.load<n>(keys, index - 1).differing_bits(key.load<n>(keys, index))]
    prove level == bins[index]
    levels[index] = level
    counts[level] += 1
  }

  proof first_key_is_alone(tree, form, sorted)
  var cursors = [u32(1); max_levels]
  for level in 1..max_levels {
    invariant every done in 0..level { cursors[done] == dealing.start_of(bins, done) }

    proof dealing.bins_lie_end_to_end(bins, level - 1, level)
    cursors[level] = cursors[level - 1] + counts[level - 1]
  }

  chunk = SortedChunk { level_starts: cursors }
  key.load<n>(keys, 0).store<n>(edit into, 0)
  for index in 1..count {
    invariant every level, cursor in cursors {
      cursor == dealing.start_of(bins, level) + bins[..index].count_of(level)
    }

    // The keys so far are where they belong, and the next overwrites none of them.
    invariant count * n <= into.size
      and dealing.is_dealt(sorted, bins, keys_in<n>(into)[..count], index)

    proof dealing.deals_one(sorted, bins, keys_in<n>(into)[..count], index)
    edit cursor = cursors[levels[index]]
    key.load<n>(keys, index).store<n>(edit into, cursor)
    cursor += 1
  }

  proof dealing.dealing_loses_nothing(sorted, bins, keys_in<n>(into)[..count])
  proof dealt_keys_have_levels(chunk, tree, form, sorted, keys_in<n>(into)[..count])
  (first, last) = (key.load<n>(keys, 0), key.load<n>(keys, count - 1))
  (chunk, Ends { first: form.widen(first), last: form.widen(last) })
}

// A level only depends on the highest bit in which two neighbors differ.
fn level_table(tree: Octree, value_width: ValueWidth) -> [u8; 129] {
  claim every bits, level in result { level == tree.level_for(bits - value_width) }

  var levels = [u8(0); 129]
  for bits in 0..=value_width + 3 * tree.depth {
    levels[bits] = u8(tree.level_apart(bits - value_width))
  }

  levels
}

// The level of each of a chunk's sorted keys, or -1 for the first, whose level isn't known here.
spec fn levels_of(tree: Octree, form: Form, sorted: [Key]) -> [Int] {
  opaque

  claim result.size == sorted.size and every at, level in result {
    level
      == if at == 0 {
        -1
      } else {
        tree.level_between(form.widen(sorted[at - 1]), form.widen(sorted[at]))
      }
  }

  claim every at, level in result { at == 0 or 0 <= level <= tree.last_level() }

  range_list(0, sorted.size).map(at => {
    if 0 < at < sorted.size {
      tree.level_between(form.widen(sorted[at - 1]), form.widen(sorted[at]))
    } else {
      -1
    }
  })
}

// Whether the first key is still first, and each level has just its own keys, still in order.
spec fn SortedChunk.has_levels(
  self,
  tree: Octree,
  form: Form,
  sorted: [Key],
  dealt: [Key],
) -> Bool {
  require 0 < sorted.size <= 1 << 48, sorted.size == dealt.size

  dealt[0] == sorted[0] and @level_starts[0] == 1 and every level in 0..=tree.last_level() {
    (start, end) = (@level_starts[level], @level_end(tree, level, dealt.size))
    start <= end <= dealt.size
      and dealt[start..end] == dealing.items_in(sorted, levels_of(tree, form, sorted), level)
  }
}

fn SortedChunk.level_end(self, tree: Octree, level: Level, count: Size) -> Size {
  if level < tree.last_level() { @level_starts[level + 1] } else { count }
}

// Some of a chunk's points, which are next to each other both there and in the output.
pub data Piece { chunk: Size, start: Size, end: Size }

pub fn Piece.count(self) -> Size { @end - @start }

pub fn Levels.pieces_per_level(self) -> Size { 2 * @sorted.size }

// Each chunk has two pieces of a level, which may be empty: its first point, and its others.
pub fn Levels.piece(self, level: Level, number: Size) -> Piece {
  require level <= @tree.last_level()

  chunk = number / 2
  sorted = @sorted[chunk]
  if number % 2 == 0 {
    return Piece { chunk, start: 0, end: Int(sorted.first_level == level) }
  }

  end = sorted.level_end(@tree, level, @spill.chunks[chunk].count)
  Piece { chunk, start: sorted.level_starts[level], end }
}
