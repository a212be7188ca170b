test "sparse cells are joined, and an overfull one stands alone" {
  expect join_cells([0, 2, 0, 3, 1, 9, 0, 1, 0], 5) == [
    Chunk { first_cell: 1, end_cell: 4, count: 5 },
    Chunk { first_cell: 4, end_cell: 5, count: 1 },
    Chunk { first_cell: 5, end_cell: 6, count: 9 },
    Chunk { first_cell: 7, end_cell: 8, count: 1 },
  ]
  expect join_cells([0, 0], 5) == []
}

test "chunks are in order, hold their cells' points, and can't be joined further" (
  small_counts: List<u8>,
  capacity: u8,
) {
  counts = small_counts.map(count => Size(count))
  chunks = join_cells(counts, capacity)
  for at, chunk in chunks {
    expect chunk.count == counts[chunk.first_cell..chunk.end_cell].sum()
    if at > 0 {
      expect chunks[at - 1].end_cell <= chunk.first_cell
      expect chunks[at - 1].count + chunk.count > capacity
    }
  }
}

test "every amount of memory gives a budget" (memory: Memory, other_cores: u8) {
  budget = Budget.of(memory, Int(other_cores) + 1)
  expect budget.chunk_points > 80_000
  expect 8 << budget.grid_bits <= budget.chunk_points * key_bytes
}

test "a run that's only just too large gets a small grid, and chunks for every core" {
  budget = Budget { working_bytes: 1 << 29, chunk_points: 1 << 20, grid_bits: 21, workers: 4 }
  expect budget.grid_bits_for(1 << 21) == 16 and budget.grid_bits_for(1 << 30) == 21
  expect budget.join_limit_for(1 << 21) == 1 << 17 and budget.join_limit_for(1 << 30) == 1 << 20
}
