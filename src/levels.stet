// Sorts each chunk, and writes it back to its place in order of level.
//
// The levels can't go straight to the output, since where one starts isn't known until the last
// chunk has been sorted.
import ./key { Key, key_bytes }
import ./narrow { narrow_bytes }
import ./octree { Level, Octree, max_levels }
import ./radix
import ./relay { Page }
import ./spill { Place, Spill }

// A chunk's first key stays first, and its others follow by level, in Z-order within each. The
// first one's level depends on the chunk before, so it's filled in later, and chunks can be sorted
// side by side.
pub type SortedChunk { first_level: Level = 0, level_starts: [u32; max_levels] = [1; max_levels] }

// A chunk's lowest and highest keys.
data Ends { first: Key, last: Key }

pub data Levels { tree: Octree, spill: Spill, sorted: List<SortedChunk> }

type Progress { sorted: List<SortedChunk> = [], last_key: Key? = none }

pub fn Levels.of(tree: Octree, take spill: Spill) -> Levels {
  largest = spill.chunks.map(padded_bytes).max() else 0
  var progress = relay.run(
    spill.chunks,
    Progress {},
    (place, edit scratch, edit _) => {
      scratch.reserve(2 * largest)
      sort_chunk(tree, spill, place, edit scratch)
    },
    (edit so_far, _, (chunk, ends)) => so_far.add(tree, chunk, ends),
  )

  Levels { tree, spill, sorted: take progress.sorted }
}

// Chunks have to be added in Z-order.
fn Progress.add(edit self, tree: Octree, chunk: SortedChunk, ends: Ends) {
  require @last_key is none or (@last_key is some(last) and last.is_before(ends.first))

  // The very first point represents the root cube.
  first_level = if @last_key is some(last) { tree.level_after(last, ends.first) } else { 0 }
  @sorted.push(SortedChunk { ..chunk, first_level })
  @last_key = ends.last
}

fn padded_bytes(place: Place) -> Size { (place.count + radix.padding) * place.form.point_bytes() }

fn sort_chunk(tree: Octree, spill: Spill, place: Place, edit scratch: Page) -> (SortedChunk, Ends) {
  if place.form is :pile(only) { return (SortedChunk {}, Ends { first: only, last: only }) }

  file = spill.files[place.file]
  size = place.count * place.form.point_bytes()
  half = padded_bytes(place)
  scratch.read_more(file, place.at, size)
  scratch.resize(2 * half)
  result = scratch.room.edit_split(half, (edit keys, edit into) => {
    if place.form is :narrow(narrowing) {
      sort_keys<narrow_bytes>(
        tree,
        edit keys,
        edit into,
        place.count,
        each => narrowing.widen(each),
      )
    } else {
      sort_keys<key_bytes>(tree, edit keys, edit into, place.count, each => each)
    }
  })

  file.write_at(place.at, scratch.room[half..half + size])
  result
}

// Sorts the keys, and then copies them in order of level.
simd fn sort_keys<n>(
  tree: Octree,
  edit keys: [u8],
  edit into: [u8],
  count: Size,
  widen: fn(Key) -> Key,
) -> (SortedChunk, Ends) {
  require count > 0, count * n <= keys.size

  radix.sort<n>(edit keys, edit into, u32(count))

  // A level only depends on the highest bit in which two neighbors differ.
  var level_by_bits = [u8(0); 129]
  root = key.zero_key.box(tree.key_bits())
  for bits in 0..=8 * n {
    apart = key.zero_key.box(bits)
    if not root.has(widen(apart.last)) { break }
    level_by_bits[bits] = u8(tree.level_after(widen(apart.first), widen(apart.last)))
  }

  var levels = List.filled(count, u8(0)), cursors = [u32(0); max_levels]
  for index in 1..count {
    level = level_by_bits[key.load<n>(keys, index - 1).differing_bits(key.load<n>(keys, index))]
    levels[index] = level
    cursors[level] += 1
  }

  var total = u32(1)
  for edit cursor in cursors { (cursor, total) = (total, total + cursor) }
  chunk = SortedChunk { level_starts: cursors }

  key.load<n>(keys, 0).store<n>(edit into, 0)
  for index in 1..count {
    edit cursor = cursors[levels[index]]
    key.load<n>(keys, index).store<n>(edit into, cursor)
    cursor += 1
  }

  (chunk, Ends { first: widen(key.load<n>(keys, 0)), last: widen(key.load<n>(keys, count - 1)) })
}

// Some of a chunk's points, which are next to each other both there and in the output.
pub data Piece { chunk: Size, start: Size, end: Size }

pub fn Piece.count(self) -> Size { @end - @start }

pub fn Levels.pieces_per_level(self) -> Size { 2 * @sorted.size }

// Each chunk has two pieces of a level, which may be empty: its first point, and its others.
pub fn Levels.piece(self, level: Level, number: Size) -> Piece {
  require level <= @tree.last_level()

  chunk = number / 2
  sorted = @sorted[chunk]
  if number % 2 == 0 {
    return Piece { chunk, start: 0, end: Int(sorted.first_level == level) }
  }

  end: Size = if level < @tree.last_level() {
    sorted.level_starts[level + 1]
  } else {
    @spill.chunks[chunk].count
  }

  Piece { chunk, start: sorted.level_starts[level], end }
}
