// Why the cuts come in order, and why the cells between them are narrower.
part of grid

// Each side of the middle is in a box of its own, that's half as large as one around both.
proof fn halves_are_apart(sample: [Key], middle: Int) {
  require 0 < middle < sample.size, key.is_sorted(sample)

  spec whole = KeyRange { first: sample[0], last: sample[sample.size - 1] }
  spec bits = whole.differing_bits() - 1

  require sample[middle - 1].differing_bits(sample[0]) <= bits
  require sample[middle].differing_bits(sample[0]) > bits

  claim sample[0].box(bits).has(sample[middle - 1]) and sample[middle].box(bits).has(whole.last)
  claim sample[0].box(bits).last.is_before(sample[middle].box(bits).first)

  key.box_has_near_keys(sample[0], bits, sample[middle - 1])
  key.box_has_near_keys(sample[0], bits, sample[middle])
  key.a_range_has_two_halves(whole, sample[middle])
  key.boxes_nest(whole.last, bits, sample[middle], bits)
  key.box_has_near_keys(whole.last, bits, sample[middle])
}

// The last key in the lower half of the smallest box around the range.
spec fn middle_of(range: KeyRange) -> Key {
  range.first.box(max(range.differing_bits() - 1, 0)).last
}

spec fn ends_cell(starts: [Key], key_bits: BitCount, last: Key) -> Bool {
  last == key.root(key_bits).last or any start in starts { start.number() == last.number() + 1 }
}

// Whether there's a cut at each end of the range, and in its middle too if it has to be halved.
spec fn is_cut_out(starts: [Key], key_bits: BitCount, range: KeyRange, is_halved: Bool) -> Bool {
  starts.has(range.first)
    and ends_cell(starts, key_bits, range.last)
    and (not is_halved
      or range.first == range.last
      or ends_cell(starts, key_bits, middle_of(range)))
}

proof fn cuts_refine(grid: Grid, cell: Size, range: KeyRange, is_overfull: Bool) {
  require cell < grid.size(), not range.last.is_before(range.first)
  require is_cut_out(grid.starts, grid.key_bits, range, is_overfull)
  claim refines(grid.range_of(cell), range, is_overfull)

  spec part = grid.range_of(cell)
  if is_overfull and range.first != range.last and range.contains(part) {
    spec bits = range.differing_bits() - 1
    key.a_range_has_two_halves(range, part.first)
    prove not middle_of(range).is_before(part.last) or middle_of(range).is_before(part.first)
    spec half = if middle_of(range).is_before(part.first) {
      range.last.box(bits)
    } else {
      range.first.box(bits)
    }

    key.keys_of_a_range_are_near(half, part.first, part.last)
  }
}

pub proof fn cells_are_in_order(grid: Grid, earlier: Size, later: Size) {
  require earlier < later < grid.size()
  claim grid.range_of(earlier).last.is_before(grid.range_of(later).first)
}

// The more ranges there are to split, the fewer cells each gets.
proof fn shares_are_small(overfull: Size, bits: DigitWidth, width: Int) {
  require width == max(bits - (overfull / 2).bit_width(), 1)
  claim overfull * ((1 << width) - 1) <= overfull + (2 << bits)

  if width > 1 {
    spec used = bits - width
    prove overfull <= 2 * (1 << used)
  }
}
