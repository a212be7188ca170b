// Counts the points in each cell of the grid, and joins the cells into chunks.
import cores
import ./chunks { Budget, Chunk }
import ./grid { Grid }
import ./key { KeyRange }
import ./octree { Octree }
import ./runs { Stripe }

// `shares` says for each stripe how many of its points are in each chunk.
pub data Census { grid: Grid, chunks: List<Chunk>, shares: List<List<Size>> }

// Splits overfull chunks and counts again, until each chunk fits in memory or is a pile of
// identical points. No point has been moved yet, so that only takes another read of the input.
pub fn Census.of(stripes: [Stripe], tree: Octree, take grid: Grid, budget: Budget) -> Census {
  var census = Census.on(grid, stripes, tree, budget), widest = Int.max_value()
  loop {
    ranges = census.chunks.map(chunk => (census.range_of(chunk), census.is_overfull(chunk, budget)))
    overfull = ranges.filter(((_, is_overfull)) => is_overfull)
    left = overfull.map(((range, _)) => range.differing_bits()).max() else return census

    // Only a part of an overfull chunk can be overfull again, and its keys differ in fewer bits.
    if left >= widest { fail stripes[0].file.error(:changed) }
    widest = left
    census = Census.on(census.grid.finer(ranges, budget.grid_bits), stripes, tree, budget)
  }
}

pub fn Census.range_of(self, chunk: Chunk) -> KeyRange {
  KeyRange {
    first: @grid.range_of(chunk.first_cell).first,
    last: @grid.range_of(chunk.end_cell - 1).last,
  }
}

fn Census.is_overfull(self, chunk: Chunk, budget: Budget) -> Bool {
  chunk.count > budget.chunk_points and @range_of(chunk).differing_bits() > 0
}

fn Census.on(take grid: Grid, stripes: [Stripe], tree: Octree, budget: Budget) -> Census {
  stripe_counts = cores.map(stripes, stripe => count_cells(stripe, tree, grid))
  totals = List<Size>.filled_by(grid.size(), cell => stripe_counts.sum(counts => counts[cell]))
  joined = chunks.join_cells(totals, min(budget.join_points, budget.chunk_points))
  shares = stripe_counts.map(counts => {
    joined.map(chunk => Size(counts[chunk.first_cell..chunk.end_cell].sum()))
  })

  Census { grid, chunks: joined, shares }
}

fn count_cells(stripe: Stripe, tree: Octree, grid: Grid) -> List<Size> {
  var counts = List<Size>.filled(grid.size(), 0)
  stripe.each_run(tree, grid, (cell, run) => { counts[cell] += run.count() })
  counts
}
