// Counts the points in each cell of the grid, and joins the cells into chunks.
part proofs/census

import cores
import ./chunks { Budget, Chunk }
import ./grid { Grid }
import ./key { BitCount, Key, KeyRange }
import ./narrow { ValueWidth }
import ./octree { Octree }
import ./runs { Stripe }

// `shares` says for each stripe how many of its points are in each chunk.
pub type Census {
  pub readonly grid: Grid,
  pub readonly value_width: ValueWidth,
  pub readonly chunks: List<Chunk>,
  pub readonly shares: List<List<Size>>,
}
  claim chunks.are_in_order(@chunks, @grid.size())

// Splits overfull chunks and counts again, until each chunk fits in memory or is a pile of
// identical points. No point has been moved yet, so that only takes another read of the input.
pub fn Census.of(
  stripes: [Stripe],
  tree: Octree,
  take grid: Grid,
  value_width: ValueWidth,
  budget: Budget,
) -> Census {
  claim if succeeds {
    every chunk in result.chunks {
      chunk.count <= budget.chunk_points
        or result.range_of(chunk).first == result.range_of(chunk).last
    }
  }

  claim if succeeds { result.has_few_chunks(budget) }

  var census = Census.on(grid, value_width, stripes, tree, budget)
  while census.widest_overfull(budget) > 0 {
    decreases census.widest_overfull(budget)

    finer = census.split(stripes, tree, budget)

    // By the claim on `split`, the two can't have counted the same points.
    if finer.widest_overfull(budget) >= census.widest_overfull(budget) {
      fail stripes[0].file.error(:changed)
    }

    census = finer
  }

  census
}

// Counts again, on a grid in which the overfull chunks are split.
fn Census.split(self, stripes: [Stripe], tree: Octree, budget: Budget) -> Census {
  // Whatever the cloud, what's still overfull is narrower, so there are at most 128 rounds.
  claim if succeeds {
    every cloud: List<Key> {
      if @has_counted(cloud) and result.has_counted(cloud) {
        result.widest_overfull(budget) <= max(@widest_overfull(budget) - 1, 0)
      }
    }
  }

  claim if succeeds { result.has_few_chunks(budget) }

  finer =
    Census.on(@grid.finer(@ranges(budget), budget.grid_bits), @value_width, stripes, tree, budget)
  prove every cloud: List<Key> {
    if @has_counted(cloud) and finer.has_counted(cloud) {
      finer.widest_overfull(budget) <= max(@widest_overfull(budget) - 1, 0)
    }
  } by {
    prove every part in finer.chunks {
      if finer.is_overfull(part, budget) {
        finer.range_of(part).differing_bits() < @widest_overfull(budget)
      }
    } by {
      overfull_part_is_narrower(cloud, self, finer.grid.range_of(part.first_cell), budget)
    }
  }

  finer
}

// Whether it has no more chunks than the budget allowed for.
spec fn Census.has_few_chunks(self, budget: Budget) -> Bool {
  count = @chunks.sum(chunk => chunk.count)
  0 <= count <= 1 << 56 and @chunks.size <= budget.most_chunks(Size(count))
}

// Whether the chunks have all these keys, and their counts are right.
spec fn Census.has_counted(self, cloud: [Key]) -> Bool {
  (every each in cloud {
    any chunk in @chunks { @range_of(chunk).has(each) }
  }) and every chunk in @chunks { chunk.count == count_in(@range_of(chunk), cloud) }
}

spec fn count_in(range: KeyRange, cloud: [Key]) -> Int { cloud.count(each => range.has(each)) }

// Returns each chunk's range, and whether it's overfull.
fn Census.ranges(self, budget: Budget) -> List<(KeyRange, Bool)> {
  claim result.size == @chunks.size
  claim every at, chunk in @chunks {
    result[at] == (@range_of(chunk), @is_overfull(chunk, budget))
  }

  claim grid.are_in_order(result, @grid.key_bits)

  prove every at in 1..@chunks.size {
    @range_of(@chunks[at - 1]).last.is_before(@range_of(@chunks[at]).first)
  }

  @chunks.map(chunk => (@range_of(chunk), @is_overfull(chunk, budget)))
}

// Returns the most bits in which an overfull chunk's keys differ, or 0 if none is overfull.
fn Census.widest_overfull(self, budget: Budget) -> BitCount {
  claim never panics
  claim every chunk in @chunks {
    if @is_overfull(chunk, budget) { @range_of(chunk).differing_bits() <= result }
  }

  claim result == 0 or any chunk in @chunks {
    @is_overfull(chunk, budget) and @range_of(chunk).differing_bits() == result
  }

  var widest: BitCount = 0
  for chunk in @chunks {
    if @is_overfull(chunk, budget) { widest = max(widest, @range_of(chunk).differing_bits()) }
  }

  widest
}

pub fn Census.range_of(self, chunk: Chunk) -> KeyRange {
  @grid.range_between(chunk.first_cell, chunk.end_cell)
}

fn Census.is_overfull(self, chunk: Chunk, budget: Budget) -> Bool {
  chunk.count > budget.chunk_points and @range_of(chunk).differing_bits() > 0
}

fn Census.on(
  take grid: Grid,
  value_width: ValueWidth,
  stripes: [Stripe],
  tree: Octree,
  budget: Budget,
) -> Census {
  claim if succeeds {
    identical(result.grid, grid) and every chunk in result.chunks {
      chunk.count <= budget.chunk_points or chunk.end_cell == chunk.first_cell + 1
    }
  }

  claim if succeeds { result.has_few_chunks(budget) }

  stripe_counts = cores.map(stripes, stripe => count_cells(stripe, tree, value_width, grid))
  totals = List<Size>.filled_by(grid.size(), cell => stripe_counts.sum(counts => counts[cell]))

  // A chunk's keys are kept narrow, unless that would leave too many small chunks to keep track of.
  joined = chunks.join_cells(
    totals,
    budget.small_points(Size(totals.sum())),
    min(budget.join_points, budget.chunk_points),
    chunk => keeps_narrow(grid, chunk, value_width),
  )

  shares = stripe_counts.map(counts => {
    joined.map(chunk => Size(counts[chunk.first_cell..chunk.end_cell].sum()))
  })

  Census { grid, value_width, chunks: joined, shares }
}

// Whether a chunk has narrow keys, or is between cells that wouldn't have had them anyway.
fn keeps_narrow(grid: Grid, chunk: Chunk, value_width: ValueWidth) -> Bool {
  narrow.fits(grid.range_between(chunk.first_cell, chunk.end_cell), value_width)
    or not [chunk.first_cell, chunk.end_cell - 1].any(
      cell => narrow.fits(grid.range_of(cell), value_width)
    )
}

fn count_cells(stripe: Stripe, tree: Octree, value_width: ValueWidth, grid: Grid) -> List<Size> {
  var counts = List<Size>.filled(grid.size(), 0)
  stripe.each_run(tree, value_width, grid, (cell, run) => { counts[cell] += run.count() })
  counts
}
