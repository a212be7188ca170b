test "sparse cells are joined, and an overfull one stands alone" {
  expect join_cells([0, 2, 0, 3, 1, 9, 0, 1, 0], 0, 5, _ => true) == [
    Chunk { first_cell: 1, end_cell: 4, count: 5 },
    Chunk { first_cell: 4, end_cell: 5, count: 1 },
    Chunk { first_cell: 5, end_cell: 6, count: 9 },
    Chunk { first_cell: 7, end_cell: 8, count: 1 },
  ]
  expect join_cells([0, 0], 0, 5, _ => true) == []
}

test "cells aren't joined into a chunk that isn't wanted" {
  joined = join_cells([1, 1, 1], 0, 5, chunk => chunk.end_cell != 2)
  expect joined.map(chunk => chunk.count) == [1, 2]
}

test "a small chunk is joined even if it isn't wanted" {
  expect join_cells([1, 1, 1, 1, 1], 2, 5, _ => false).map(chunk => chunk.count) == [2, 2, 1]
}

test "chunks are in order, hold their cells' points, and can't be joined further" (
  small_counts: List<u8>,
  capacity: u8,
) {
  counts = small_counts.map(count => Size(count))
  chunks = join_cells(counts, 0, capacity, _ => true)
  for at, chunk in chunks {
    expect chunk.count == counts[chunk.first_cell..chunk.end_cell].sum()
    if at > 0 {
      expect chunks[at - 1].end_cell <= chunk.first_cell
      expect chunks[at - 1].count + chunk.count > capacity
    }
  }
}

test "every amount of memory gives a budget" (memory: Memory, other_cores: u8, count: Size) {
  budget = Budget.of(memory, Int(other_cores) + 1, count)
  expect budget.chunk_points > 80_000
  expect 8 << budget.grid_bits <= budget.chunk_points * key_bytes
}

test "a small cloud gets chunks for every core, and a huge one gets larger chunks" {
  expect Budget.of(512 << 20, 4, 1 << 19).join_points == 1 << 15
  expect Budget.of(512 << 20, 4, 1 << 27).join_points == cached_points
  expect Budget.of(512 << 20, 4, 1 << 32).join_points == 1 << 20
}

test "a tiny cloud gets one core, and so does one that's huge for its memory" {
  expect [100, 100_000_000, 20_000_000_000].map(count => Budget.of(64 << 20, 4, count).workers)
    == [1, 4, 1]
}

test "a cloud that isn't refused fits at every stage" (
  memory: Memory,
  other_cores: u8,
  count: Size,
) {
  budget = Budget.of(memory, Int(other_cores) + 1, count)
  expect not budget.can_write(count)
    or budget.peak_bytes(count) <= memory - (4 << 20) * budget.workers
}

test "a billion points get a core for each 16M, and 16M takes about 850 million" {
  workers = each(2..=max_workers)
  expect Budget.of(workers * (16 << 20), max_workers, 1_000_000_000).workers == workers
  expect [848_000_000, 849_000_000].map(count => Budget.of(16 << 20, 4, count).can_write(count))
    == [true, false]
}
