// Counts the points in each cell of the grid, and joins the cells into chunks.
import cores
import ./chunks { Budget, Chunk }
import ./grid { Grid }
import ./key { KeyRange }
import ./narrow { ValueWidth }
import ./octree { Octree }
import ./runs { Stripe }

// `shares` says for each stripe how many of its points are in each chunk.
pub data Census {
  grid: Grid,
  value_width: ValueWidth,
  chunks: List<Chunk>,
  shares: List<List<Size>>,
}

// Splits overfull chunks and counts again, until each chunk fits in memory or is a pile of
// identical points. No point has been moved yet, so that only takes another read of the input.
pub fn Census.of(
  stripes: [Stripe],
  tree: Octree,
  take grid: Grid,
  value_width: ValueWidth,
  budget: Budget,
) -> Census {
  var census = Census.on(grid, value_width, stripes, tree, budget), widest = Int.max_value()
  loop {
    ranges = census.chunks.map(chunk => (census.range_of(chunk), census.is_overfull(chunk, budget)))
    overfull = ranges.filter(((_, is_overfull)) => is_overfull)
    left = overfull.map(((range, _)) => range.differing_bits()).max() else return census

    // Only a part of an overfull chunk can be overfull again, and its keys differ in fewer bits.
    if left >= widest { fail stripes[0].file.error(:changed) }
    widest = left
    census =
      Census.on(census.grid.finer(ranges, budget.grid_bits), value_width, stripes, tree, budget)
  }
}

pub fn Census.range_of(self, chunk: Chunk) -> KeyRange {
  @grid.range_between(chunk.first_cell, chunk.end_cell)
}

fn Census.is_overfull(self, chunk: Chunk, budget: Budget) -> Bool {
  chunk.count > budget.chunk_points and @range_of(chunk).differing_bits() > 0
}

fn Census.on(
  take grid: Grid,
  value_width: ValueWidth,
  stripes: [Stripe],
  tree: Octree,
  budget: Budget,
) -> Census {
  stripe_counts = cores.map(stripes, stripe => count_cells(stripe, tree, value_width, grid))
  totals = List<Size>.filled_by(grid.size(), cell => stripe_counts.sum(counts => counts[cell]))

  // A chunk's keys are kept narrow, unless that would leave too many small chunks to keep track of.
  small = totals.sum() / (2 * chunks.wanted_chunks)
  joined = chunks.join_cells(totals, min(budget.join_points, budget.chunk_points), chunk => {
    chunk.count <= small or keeps_narrow(grid, chunk, value_width)
  })

  shares = stripe_counts.map(counts => {
    joined.map(chunk => Size(counts[chunk.first_cell..chunk.end_cell].sum()))
  })

  Census { grid, value_width, chunks: joined, shares }
}

// Whether a chunk has narrow keys, or is between cells that wouldn't have had them anyway.
fn keeps_narrow(grid: Grid, chunk: Chunk, value_width: ValueWidth) -> Bool {
  narrow.fits(grid.range_between(chunk.first_cell, chunk.end_cell), value_width)
    or not [chunk.first_cell, chunk.end_cell - 1].any(
      cell => narrow.fits(grid.range_of(cell), value_width)
    )
}

fn count_cells(stripe: Stripe, tree: Octree, value_width: ValueWidth, grid: Grid) -> List<Size> {
  var counts = List<Size>.filled(grid.size(), 0)
  stripe.each_run(tree, value_width, grid, (cell, run) => { counts[cell] += run.count() })
  counts
}
