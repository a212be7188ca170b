// The coarse grid that points are counted on. Its cells are small where the cloud is dense.
//
// A grid of equal cells would be useless if one wild echo made the root cube huge, and would leave
// a wreck or a pile to be split again and again. So space is halved along the octree's own planes
// for as long as a sample of the points finds it crowded. In Z-order, each cell is a range of keys.
part proofs/grid

import ./key { BitCount, Digit, DigitWidth, Key, KeyRange, zero_key }

const max_index_bits = 16

pub type Grid {
  pub readonly key_bits: BitCount,
  starts: List<Key>,  // each cell's first key, in order

  // For each value of a key's leading digit, the first cell that can have it, and then the last
  // cell.
  digit: Digit,
  index: List<u32>,
}
  claim are_starts(@starts, @key_bits)
  claim @digit.shift + @digit.width == @key_bits and @index.size == @digit.range() + 1
  claim every value, cell in @index { is_first_for(@starts, @digit, value, cell) }

// Whether cells that start at these keys fill the root cube, and none is empty.
spec fn are_starts(starts: [Key], key_bits: BitCount) -> Bool {
  starts.size > 0
    and starts[0] == zero_key
    and key.root(key_bits).has(starts[starts.size - 1])
    and every later in 0..starts.size {
      every earlier in 0..later { starts[earlier].number() < starts[later].number() }
    }
}

// Whether this is the last cell that starts below a value of the digit, or the first if none does.
spec fn is_first_for(starts: [Key], digit: Digit, value: Int, cell: Int) -> Bool {
  0 <= cell < starts.size
    and (cell == 0 or digit.of(starts[cell]) < value)
    and (cell + 1 == starts.size or value <= digit.of(starts[cell + 1]))
}

// Collects the keys at which cells start.
type Cuts { key_bits: BitCount, starts: List<Key> = [zero_key] }
  claim are_starts(@starts, @key_bits)

// The keys before this one are in finished cells.
spec fn Cuts.reached(self) -> Int { @starts[@starts.size - 1].number() }

fn Cuts.around(edit self, cell: KeyRange) {
  proved require @reached() <= cell.first.number() <= cell.last.number()
  proved require key.root(@key_bits).has(cell.last)
  claim @reached() <= cell.last.number() + 1 and (old @starts).is_prefix_of(@starts)
  claim is_cut_out(@starts, @key_bits, cell, false)
  claim @starts.size <= old @starts.size + 1 + Int(old @reached() < cell.first.number())
  claim cell.last == key.root(@key_bits).last or @reached() == cell.last.number() + 1

  if @starts.last() != cell.first { @starts.push(cell.first) }
  if cell.last != key.root(@key_bits).last { @starts.push(cell.last.next()) }
}

fn Cuts.into_grid(take self) -> Grid {
  claim result.key_bits == @key_bits and result.starts == @starts

  digit = Digit.leading(@key_bits, min(@starts.size.bit_width() + 3, max_index_bits))
  var index = List<u32>()
  for cell, start in @starts {
    invariant every value, first in index { is_first_for(@starts, digit, value, first) }
    invariant index.size == if cell == 0 { 0 } else { digit.of(@starts[cell - 1]) + 1 }

    proof if cell > 0 {
      key.leading_digits_keep_order(@starts[cell - 1], start, digit, @key_bits)
    }

    index.grow_to(digit.of(start) + 1, u32(max(cell - 1, 0)))
  }

  index.grow_to(digit.range() + 1, u32(@starts.size - 1))
  Grid { key_bits: @key_bits, starts: take @starts, digit, index }
}

// Gives no cell more than `crowd` keys of the sample, unless they're identical.
pub fn Grid.fitted(key_bits: BitCount, sample: [Key], crowd: Size, max_cells: Size) -> Grid {
  require crowd > 0, sample.is_empty() or key.root(key_bits).has(sample[sample.size - 1])
  proved require key.is_sorted(sample)
  claim result.key_bits == key_bits
  claim result.size() <= max(max_cells, 2 * (sample.size / crowd) + 1)
  claim terminates

  var cuts = Cuts { key_bits }
  if sample.size > 0 {
    proof key.boxes_nest(zero_key, key_bits, sample[0], key_bits)
    cuts.halve(sample, key_bits, crowd, max_cells)
  }

  if cuts.starts.size > max_cells { cuts = Cuts.evenly(key_bits, sample, crowd) }
  cuts.into_grid()
}

// Halving takes more cells than there are samples if piles have strays at every distance. This
// gives every `crowd`th key a cell instead. Such cuts ignore the octree's planes, so fewer keys are
// narrow.
fn Cuts.evenly(key_bits: BitCount, sample: [Key], crowd: Size) -> Cuts {
  proved require crowd > 0, key.is_sorted(sample)
  proved require sample.is_empty() or key.root(key_bits).has(sample[sample.size - 1])
  claim result.key_bits == key_bits and result.starts.size <= 2 * (sample.size / crowd) + 1

  var cuts = Cuts { key_bits }
  for step in 0..sample.size / crowd {
    invariant cuts.reached() <= if step == 0 { 0 } else { sample[step * crowd - 1].number() + 1 }

    picked = sample[(step + 1) * crowd - 1]
    if step == 0 or picked != sample[step * crowd - 1] {
      cuts.around(KeyRange { first: picked, last: picked })
    }
  }

  cuts
}

// The sample is all in one box, whose keys differ in their lowest `bits`. It stops once there are
// more than `max_cells`.
fn Cuts.halve(edit self, sample: [Key], bits: BitCount, crowd: Size, max_cells: Size) {
  proved require sample.size > 0, key.is_sorted(sample)

  spec box = sample[0].box(bits)
  proved require box.has(sample[sample.size - 1])
  proved require @reached() <= box.first.number(), key.root(@key_bits).has(box.last)
  decreases bits
  claim @key_bits == old @key_bits and @reached() <= box.last.number() + 1
  claim @starts.size <= max(old @starts.size, max_cells + 2)

  if @starts.size > max_cells { return }
  if sample.size <= crowd { return @around(sample[0].box(bits)) }

  // Halvings that would leave one side empty are skipped, so a pile costs no more than any cell.
  differing = sample[0].differing_bits(sample[sample.size - 1])
  proof key.box_has_near_keys(sample[0], bits, sample[sample.size - 1])
  proof key.boxes_nest(sample[0], bits, sample[0], max(differing - 1, 0))
  if differing == 0 { return @around(sample[0].box(0)) }

  middle = sample.partition_point(each => each.differing_bits(sample[0]) < differing)
  proof halves_are_apart(sample, middle)
  proof key.boxes_nest(sample[0], bits, sample[middle], differing - 1)
  @halve(sample[..middle], differing - 1, crowd, max_cells)
  @halve(sample[middle..], differing - 1, crowd, max_cells)
}

// Returns a grid in which each of the ranges is a cell, or if it's overfull, many narrower cells.
// Those come to about 2^`bits` in all.
pub fn Grid.finer(self, ranges: [(KeyRange, Bool)], bits: DigitWidth) -> Grid {
  proved require are_in_order(ranges, @key_bits)
  claim result.key_bits == @key_bits and result.size() <= most_finer_cells(ranges.size, bits)
  claim every cell in 0..result.size() {
    every (range, is_overfull) in ranges { refines(result.range_of(cell), range, is_overfull) }
  }

  claim terminates

  overfull = ranges.count(((_, is_overfull)) => is_overfull)
  width = max(bits - (overfull / 2).bit_width(), 1)
  var cuts = Cuts { key_bits: @key_bits }
  for at, (range, is_overfull) in ranges {
    invariant cuts.starts.size
      <= 1 + 2 * at + ranges[..at].count(((_, is_split)) => is_split) * ((1 << width) - 1)
    invariant cuts.reached() <= if at == 0 { 0 } else { ranges[at - 1].0.last.number() + 1 }
    invariant every done in 0..at {
      is_cut_out(cuts.starts, @key_bits, ranges[done].0, ranges[done].1)
    }

    cuts.divide(range, max(range.differing_bits() - (if is_overfull { width } else { 0 }), 0))
  }

  proof shares_are_small(overfull, bits, width)
  grid = cuts.into_grid()
  prove every cell in 0..grid.size() {
    every (range, is_overfull) in ranges { refines(grid.range_of(cell), range, is_overfull) }
  } by {
    prove every at in 0..ranges.size {
      refines(grid.range_of(cell), ranges[at].0, ranges[at].1)
    } by {
      cuts_refine(grid, cell, ranges[at].0, ranges[at].1)
    }
  }

  grid
}

pub fn most_finer_cells(range_count: Int, bits: DigitWidth) -> Int {
  3 * range_count + (2 << bits) + 1
}

pub spec fn are_in_order(ranges: [(KeyRange, Bool)], key_bits: BitCount) -> Bool {
  every at, (range, _) in ranges {
    not range.last.is_before(range.first)
      and key.root(key_bits).has(range.last)
      and (at == 0 or ranges[at - 1].0.last.is_before(range.first))
  }
}

// A cell that reaches into the range is all inside it, and is narrower if the range is overfull.
pub spec fn refines(cell: KeyRange, range: KeyRange, is_overfull: Bool) -> Bool {
  cell.last.is_before(range.first)
    or range.last.is_before(cell.first)
    or range.contains(cell)
      and (not is_overfull
        or range.first == range.last
        or cell.differing_bits() < range.differing_bits())
}

// Cuts around each part of the range that's in one box of `cell_bits`.
fn Cuts.divide(edit self, range: KeyRange, cell_bits: BitCount) {
  proved require @reached() <= range.first.number() <= range.last.number()
  proved require key.root(@key_bits).has(range.last)
  claim @key_bits == old @key_bits and (old @starts).is_prefix_of(@starts)
  claim @reached() <= range.last.number() + 1
  claim @starts.size <= old @starts.size + 1 + (1 << max(range.differing_bits() - cell_bits, 0))
  claim is_cut_out(@starts, @key_bits, range, cell_bits < range.differing_bits())

  spec middle = middle_of(range)
  proof if range.first != range.last { key.a_range_has_two_halves(range, range.first) }
  var first = range.first
  while first.box(cell_bits).last.is_before(range.last) {
    invariant first == range.first or @reached() == first.number()
    invariant @starts.size
      <= old @starts.size
        + Int(first != range.first)
        + first.prefix(cell_bits)
        - range.first.prefix(cell_bits)
    invariant first == range.first or @starts.has(range.first)
    invariant if cell_bits < range.differing_bits() and middle.is_before(first) {
      ends_cell(@starts, @key_bits, middle)
    }

    decreases range.last.number() - first.number()

    proof if cell_bits < range.differing_bits() and not middle.is_before(first) {
      key.boxes_nest(range.first, range.differing_bits() - 1, first, cell_bits)
    }

    proof key.the_next_box_has_a_higher_prefix(first, cell_bits, first.box(cell_bits).last.next())
    @around(KeyRange { first, last: first.box(cell_bits).last })
    first = first.box(cell_bits).last.next()
  }

  proof if cell_bits < range.differing_bits() and not middle.is_before(first) {
    key.boxes_nest(range.first, range.differing_bits() - 1, first, cell_bits)
  }

  proof key.a_range_has_few_boxes(range, first, cell_bits)
  @around(KeyRange { first, last: range.last })
}

pub fn Grid.size(self) -> Size { @starts.size }

pub fn Grid.root(self) -> KeyRange { key.root(@key_bits) }

pub inline fn Grid.range_of(self, cell: Size) -> KeyRange {
  require cell < @size()
  claim not result.last.is_before(result.first) and @root().contains(result)

  last = if cell + 1 < @starts.size { @starts[cell + 1].previous() } else { @root().last }

  KeyRange { first: @starts[cell], last }
}

pub fn Grid.range_between(self, first_cell: Size, end_cell: Size) -> KeyRange {
  require first_cell < end_cell <= @size()
  claim result.first == @range_of(first_cell).first and result.last == @range_of(end_cell - 1).last
  claim not result.last.is_before(result.first)

  KeyRange { first: @starts[first_cell], last: @range_of(end_cell - 1).last }
}

pub inline fn Grid.cell_of(self, wanted: Key) -> Size {
  proved require @root().has(wanted)

  // Each key of the root cube is in exactly one cell, and this is it.
  claim result < @size()
  claim every cell in 0..@size() { @range_of(cell).has(wanted) == (cell == result) }

  var cell: Size = @index[@digit.of(wanted)]
  var choices = Int(@index[@digit.of(wanted) + 1]) - cell + 1
  proof if wanted.is_before(@starts[cell]) {
    key.leading_digits_keep_order(wanted, @starts[cell], @digit, @key_bits)
  }

  proof if cell + choices < @size() and not wanted.is_before(@starts[cell + choices]) {
    key.leading_digits_keep_order(@starts[cell + choices], wanted, @digit, @key_bits)
  }

  while choices > 1 {
    invariant not wanted.is_before(@starts[cell])
    invariant cell + choices == @size() or wanted.is_before(@starts[cell + choices])

    half = choices / 2
    cell += half * Int(not wanted.is_before(@starts[cell + half]))
    choices -= half
  }

  cell
}
