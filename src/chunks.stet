// Decides how much goes in memory at once, and which cells of a coarse grid go there together.
import ./key { DigitWidth, key_bytes }
import ./layout
import ./point { record_bytes }

// A chunk of this many points is sorted within one core's cache, which is faster than any larger
// one.
const cached_points = 1 << 16

// A huge cloud gets larger chunks, since each takes some memory for its counts and buffers.
pub const wanted_chunks = 4096
const bytes_per_chunk = 512

// With fewer, a cell would often turn out to have twice the points that the sample suggested.
pub const samples_per_cell = 16

// A usual cloud has at most half as many cells as this allows.
const working_bytes_per_cell = 128

// It isn't worth handing another core fewer points than this.
const min_shared_points = 16_384

// Each worker needs this much, so a small budget uses fewer cores. Half of it is set aside for the
// program's code, the batches being read, and freed memory that the allocator keeps.
const min_worker_bytes = 16 << 20
const reserved_worker_bytes = min_worker_bytes / 2

// A core holds two copies of the chunk that it's sorting. The room for a third is for bookkeeping.
const chunks_per_worker = 3

// A block is in four lists, each of which may have grown to twice its size.
const bytes_per_block = 4 * 2 * 28

// More would only make the chunks smaller, since the disk can't keep up with this many.
const max_workers = 8

pub type Memory = Int where it >= min_worker_bytes
pub type Workers = Int where 1 <= it <= max_workers

pub data Budget {
  working_bytes: Int,  // the memory that isn't set aside
  chunk_points: Int where 0 < it <= u32.max_value(),  // a chunk with more is overfull
  join_points: Int = cached_points,  // cells aren't joined beyond this
  sample_spacing: Int where it > 0,  // the grid is fitted to one point in this many
  grid_bits: DigitWidth = 14,  // overfull chunks are split into about 2^grid_bits cells
  max_cells: Size = 1 << 16,  // a fitted grid with more is replaced by a plainer one
  workers: Workers,
}

pub fn Budget.of(memory: Memory, core_count: Int, count: Size) -> Budget {
  require core_count > 0
  claim result.working_bytes + reserved_worker_bytes * result.workers == memory
  claim result.chunk_points * key_bytes * chunks_per_worker * result.workers <= result.working_bytes

  most =
    min(min(core_count, max_workers), min(memory / min_worker_bytes, 1 + count / min_shared_points))

  // Fewer workers have larger chunks, and so fewer to keep track of.
  for workers in reverse 2..=most {
    budget = Budget.among(workers, memory, count)
    if count / budget.chunk_points <= budget.working_bytes / chunks_per_worker / bytes_per_chunk {
      return budget
    }
  }

  Budget.among(1, memory, count)
}

fn Budget.among(workers: Workers, memory: Memory, count: Size) -> Budget {
  require workers <= memory / min_worker_bytes

  working_bytes = memory - reserved_worker_bytes * workers
  chunk_points = min(working_bytes / (key_bytes * chunks_per_worker) / workers, u32.max_value())

  // A small cloud is still cut into enough chunks to keep every core busy.
  shared_points = (count / (4 * workers)).clamp(min_shared_points, cached_points)
  join_points = min(max(shared_points, count / wanted_chunks), chunk_points)
  sample_spacing = min(join_points, chunk_points / 2) / samples_per_cell
  max_cells = working_bytes / working_bytes_per_cell
  Budget { working_bytes, chunk_points, join_points, sample_spacing, max_cells, workers }
}

// A worker's buffers can take as much memory as the chunk that it will sort later.
pub fn Budget.buffer_bytes(self) -> Size { 2 * key_bytes * @chunk_points }

// Whether there's memory to write the output. It has about as many blocks as a block has points,
// and each worker may have four blocks waiting to be written.
pub fn Budget.can_write(self, count: Size) -> Bool {
  layout.points_per_block(count) * (4 * @workers * record_bytes + bytes_per_block) <= @working_bytes
}

// The cells from `first_cell` up to `end_cell`, in Z-order, and how many points they hold.
pub data Chunk { first_cell: Size, end_cell: Size, count: Size }

pub spec fn are_in_order(chunks: [Chunk], cell_count: Int) -> Bool {
  (every chunk in chunks { chunk.first_cell < chunk.end_cell <= cell_count })
    and every later in 0..chunks.size {
      every earlier in 0..later { chunks[earlier].end_cell <= chunks[later].first_cell }
    }
}

// Joins neighboring cells for as long as they fit in `capacity` and the result `is_wanted`, given
// each cell's count.
pub fn join_cells(counts: [Size], capacity: Int, is_wanted: fn(Chunk) -> Bool) -> List<Chunk> {
  // The chunks have room for exactly the points that were counted.
  claim result.sum(chunk => chunk.count) == counts.sum()

  // A chunk is only too large if it's a single cell, so splitting it again narrows it down.
  claim every chunk in result {
    chunk.count > 0 and (chunk.count <= capacity or chunk.end_cell == chunk.first_cell + 1)
  }

  // The chunks are in order and never overlap, and each has its own cells' points.
  claim are_in_order(result, counts.size)
  claim every chunk in result {
    chunk.count == counts[chunk.first_cell..chunk.end_cell].sum()
  }

  // So each occupied cell is in exactly one.
  claim every cell, count in counts {
    if count > 0 {
      result.count(chunk => chunk.first_cell <= cell < chunk.end_cell) == 1
    }
  }

  var chunks = List<Chunk>()
  for cell, count in counts {
    invariant are_in_order(chunks, cell)
    invariant every chunk in chunks {
      chunk.count == counts[chunk.first_cell..chunk.end_cell].sum()
    }

    invariant every empty in (chunks.last()?.end_cell else 0)..cell { counts[empty] == 0 }

    if count == 0 { continue }
    if edit chunks.last() is some(open)
        and open.count + count <= capacity
        and is_wanted(Chunk { ..open, end_cell: cell + 1, count: open.count + count }) {
      open.end_cell = cell + 1
      open.count += count
    } else {
      chunks.push(Chunk { first_cell: cell, end_cell: cell + 1, count })
    }
  }

  chunks
}
