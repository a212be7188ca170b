// The coarse grid that points are counted on. Its cells are small where the cloud is dense.
//
// A grid of equal cells would be useless if one wild echo made the root cube huge, and would leave
// a wreck or a pile to be split again and again. So space is halved along the octree's own planes
// for as long as a sample of the points finds it crowded. In Z-order, each cell is a range of keys.
import ./key { BitCount, Digit, DigitWidth, Key, KeyRange, zero_key }

const max_index_bits = 16

pub type Grid {
  key_bits: BitCount,
  starts: List<Key>,  // each cell's first key, in order

  // For each value of a key's leading digit, the first cell that can have it, and then the last
  // cell.
  digit: Digit,
  index: List<u32>,
}

// Collects the places where cells start, which have to come in order.
type Cuts { key_bits: BitCount, starts: List<Key> = [zero_key] }

fn Cuts.around(edit self, cell: KeyRange) {
  if @starts.last() != cell.first { @starts.push(cell.first) }
  if cell.last != zero_key.box(@key_bits).last { @starts.push(cell.last.next()) }
}

fn Cuts.into_grid(take self) -> Grid {
  digit = Digit.leading(@key_bits, min(@starts.size.bit_width() + 3, max_index_bits))
  var index = List<u32>()
  for cell, start in @starts { index.grow_to(digit.of(start) + 1, u32(max(cell - 1, 0))) }
  index.grow_to(digit.range() + 1, u32(@starts.size - 1))
  Grid { key_bits: @key_bits, starts: take @starts, digit, index }
}

// Gives no cell more than `crowd` keys of the sorted sample, unless they're identical.
pub fn Grid.fitted(key_bits: BitCount, sample: [Key], crowd: Size) -> Grid {
  var cuts = Cuts { key_bits }
  if sample.size > 0 { cuts.halve(sample, key_bits, crowd) }
  cuts.into_grid()
}

// The sample is all in one box, whose keys differ in their lowest `bits`.
fn Cuts.halve(edit self, sample: [Key], bits: BitCount, crowd: Size) {
  if sample.size <= crowd { return @around(sample[0].box(bits)) }

  // Halvings that would leave one side empty are skipped, so a pile costs no more than any cell.
  differing = sample[0].differing_bits(sample[sample.size - 1])
  if differing == 0 { return @around(sample[0].box(0)) }

  middle = sample.partition_point(each => each.differing_bits(sample[0]) < differing)
  @halve(sample[..middle], differing - 1, crowd)
  @halve(sample[middle..], differing - 1, crowd)
}

// Returns a grid in which each of the ranges is a cell, or if it's overfull, many narrower cells.
// Those come to about 2^`bits` in all.
pub fn Grid.finer(self, ranges: [(KeyRange, Bool)], bits: DigitWidth) -> Grid {
  overfull = ranges.count(((_, is_overfull)) => is_overfull)
  width = max(bits - (overfull / 2).bit_width(), 1)
  var cuts = Cuts { key_bits: @key_bits }
  for (range, is_overfull) in ranges {
    cell_bits = max(range.differing_bits() - (if is_overfull { width } else { 0 }), 0)
    var first = range.first
    while first.box(cell_bits).last.is_before(range.last) {
      cuts.around(KeyRange { first, last: first.box(cell_bits).last })
      first = first.box(cell_bits).last.next()
    }

    cuts.around(KeyRange { first, last: range.last })
  }

  cuts.into_grid()
}

pub fn Grid.size(self) -> Size { @starts.size }

pub inline fn Grid.range_of(self, cell: Size) -> KeyRange {
  last = if cell + 1 < @starts.size {
    @starts[cell + 1].previous()
  } else {
    zero_key.box(@key_bits).last
  }

  KeyRange { first: @starts[cell], last }
}

pub fn Grid.range_between(self, first_cell: Size, end_cell: Size) -> KeyRange {
  KeyRange { first: @starts[first_cell], last: @range_of(end_cell - 1).last }
}

// The key has to be in the root cube.
pub inline fn Grid.cell_of(self, key: Key) -> Size {
  var cell: Size = @index[@digit.of(key)]
  var choices = Int(@index[@digit.of(key) + 1]) - cell + 1
  while choices > 1 {
    half = choices / 2
    cell += half * Int(not key.is_before(@starts[cell + half]))
    choices -= half
  }

  cell
}
