import ./clouds { Clusters, cloud_of }
import ./helpers { records_of }
import ./octree { Octree }
import ./point

// These clouds never need so many cells.
const plenty = 1000

// Returns the cloud's keys in order, and how many bits they have.
fn keys_of(clusters: Clusters) -> (List<Key>, BitCount) {
  points = cloud_of(clusters)
  tree = Octree.around(point.bounds_of(records_of(points)))
  (points.map(each => tree.key_of(each)).sorted_by(each => (each.high, each.low)), tree.key_bits())
}

fn Grid.ranges(self) -> List<KeyRange> { List.filled_by(@size(), cell => @range_of(cell)) }

// The cells fill the root cube in order, and each is found from both its ends.
fn Grid.expect_whole(self) {
  ranges = @ranges()
  expect ranges[0].first == zero_key
    and ranges[ranges.size - 1].last == zero_key.box(@key_bits).last
  for cell, range in ranges {
    expect not range.last.is_before(range.first)
    expect cell == 0 or ranges[cell - 1].last.next() == range.first
    expect @cell_of(range.first) == cell and @cell_of(range.last) == cell
  }
}

test "a cell is only crowded if it's a single key" (clusters: Clusters, spare: u8) {
  (keys, bits) = keys_of(clusters)
  crowd = 1 + Int(spare) % 8
  grid = Grid.fitted(bits, keys, crowd, each(plenty, 5, 0))
  grid.expect_whole()
  expect grid.size() <= 2 * keys.size + 1
  for group in keys.chunks_by(each => grid.cell_of(each)) {
    range = grid.range_of(grid.cell_of(group[0]))
    expect group.all(each => range.has(each))
    expect group.size <= crowd or range.first == range.last
  }
}

test "a finer grid narrows the overfull cells, and keeps the others" (
  clusters: Clusters,
  picks: u8,
) {
  (keys, bits) = keys_of(clusters)
  grid = Grid.fitted(bits, keys, 10, each(plenty, 0))
  var marked = List<(KeyRange, Bool)>()
  for cell, range in grid.ranges() {
    marked.push((range, range.first != range.last and (picks >> (cell % 8)) & 1 == 1))
  }

  finer = grid.finer(marked, each(1, 5))
  finer.expect_whole()
  for part in finer.ranges() {
    (whole, is_overfull) = marked[grid.cell_of(part.first)]
    expect whole.has(part.last)
    expect if is_overfull { part.differing_bits() < whole.differing_bits() } else { part == whole }
  }
}

test "a pile at either end of the largest cube gets a cell of its own" {
  pile = each(zero_key, zero_key.box(128).last)
  grid = Grid.fitted(128, [pile; 3], 2, each(plenty, 1))
  grid.expect_whole()
  expect grid.size() == 2 and grid.range_of(grid.cell_of(pile)) == pile.box(0)
}

test "a pile with a stray at every distance gets a simpler grid if it has too many cells" {
  keys = List.filled_by(64, bit => Key { high: 0, low: u64(1) << bit })
  expect Grid.fitted(64, keys, 8, plenty).size() == 57
  expect Grid.fitted(64, keys, 8, 56).size() == 17
}
