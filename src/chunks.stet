// Decides how much goes in memory at once, and which cells of a coarse grid go there together.
import ./key { DigitWidth, key_bytes, max_digit_bits }

// Fewer cells than this would take too many rounds to split a dense spot.
const min_grid_bits = 12

// It isn't worth handing another core fewer points than this.
const min_shared_points = 4096

// Each worker needs this much, so a small budget uses fewer cores. Half of it is set aside for the
// program's code, the batches being read, and freed memory that the allocator keeps.
const min_worker_bytes = 16 << 20
const reserved_worker_bytes = min_worker_bytes / 2

// A core holds two copies of the chunk that it's sorting, and may have three more waiting to be
// written. One more leaves the allocator some slack.
const chunks_per_worker = 6

// More would only make the chunks smaller, since the disk can't keep up with this many.
const max_workers = 8

pub type Memory = Int where it >= min_worker_bytes
pub type Workers = Int where 1 <= it <= max_workers

pub data Budget {
  working_bytes: Int,  // the memory that isn't set aside
  chunk_points: Int where it > 0,
  grid_bits: DigitWidth,  // the grid has 2^grid_bits cells
  workers: Workers,
}

pub fn Budget.of(memory: Memory, core_count: Int) -> Budget {
  require core_count > 0
  claim result.working_bytes + reserved_worker_bytes * result.workers == memory
  claim result.chunk_points * key_bytes * chunks_per_worker * result.workers <= result.working_bytes

  workers = min(min(core_count, max_workers), memory / min_worker_bytes)
  working_bytes = memory - reserved_worker_bytes * workers
  chunk_points = working_bytes / (key_bytes * chunks_per_worker) / workers

  // Each worker has a count for each cell, which this keeps smaller than a chunk.
  grid_bits = chunk_points.bit_width().clamp(min_grid_bits, max_digit_bits)
  Budget { working_bytes, chunk_points, grid_bits, workers }
}

// A small run gets a small grid, since clearing and adding up the cells would cost more than its
// points do.
pub fn Budget.grid_bits_for(self, count: Size) -> DigitWidth {
  min(@grid_bits, max(count.bit_width() - 6, min_grid_bits))
}

// Returns how many points to join into a chunk. A run that's only a little too large is still cut
// into enough chunks to keep every core busy.
pub fn Budget.join_limit_for(self, count: Size) -> Int {
  claim 0 < result <= @chunk_points

  min(@chunk_points, max(count / (4 * @workers), min_shared_points))
}

// The cells from `first_cell` up to `end_cell`, in Z-order, and how many points they hold.
pub data Chunk { first_cell: Size, end_cell: Size, count: Size }

// Joins neighboring cells for as long as they fit in `capacity`, given each cell's count.
pub fn join_cells(counts: [Size], capacity: Int) -> List<Chunk> {
  // The chunks have room for exactly the points that were counted.
  claim result.sum(chunk => chunk.count) == counts.sum()

  // A chunk is only too large if it's a single cell, so splitting it again narrows it down.
  claim every chunk in result {
    chunk.count > 0 and (chunk.count <= capacity or chunk.end_cell == chunk.first_cell + 1)
  }

  var chunks = List<Chunk>()
  for cell, count in counts {
    if count == 0 { continue }
    if edit chunks.last() is some(open) and open.count + count <= capacity {
      open.end_cell = cell + 1
      open.count += count
    } else {
      chunks.push(Chunk { first_cell: cell, end_cell: cell + 1, count })
    }
  }

  chunks
}
