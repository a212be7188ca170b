// Decides how much goes in memory at once, and which cells of a coarse grid go there together.
part proofs/chunks

import ./grid
import ./key { DigitWidth, key_bytes }
import ./layout
import ./point { record_bytes }

// A chunk of this many points is sorted within one core's cache, which is faster than any larger
// one.
const cached_points = 1 << 16

// A huge cloud gets larger chunks, since each takes some memory for its counts and buffers.
const wanted_chunks = 4096

// With fewer, a cell would often turn out to have twice the points that the sample suggested.
pub const samples_per_cell = 16

// Only a huge cloud that's full of strays wants more cells than this allows.
const working_bytes_per_cell = 128

// It isn't worth handing another core fewer points than this.
const min_shared_points = 16_384

// Each worker needs this much, so a small budget uses fewer cores. Half of it is set aside for the
// program's code, the batches being read, and freed memory that the allocator keeps.
const min_worker_bytes = 16 << 20
const reserved_worker_bytes = min_worker_bytes / 2

// The lists that even a small cloud may need can take this much of what's set aside.
const spare_bytes = 4 << 20

// A core holds two copies of the chunk that it's sorting. The room for a third is for bookkeeping.
const chunks_per_worker = 3

// A block is in four lists, each of which may have grown to twice its size.
const bytes_per_block = 4 * 2 * 28

// A chunk's location in its spill file, and where each of its levels starts.
const sorted_chunk_bytes = 48 + 140

// More would only make the chunks smaller, since the disk can't keep up with this many.
const max_workers = 8

pub type Memory = Int where it >= min_worker_bytes
pub type Workers = Int where 1 <= it <= max_workers

pub data Budget {
  working_bytes: Int,  // the memory that isn't set aside
  chunk_points: Int where 0 < it <= u32.max_value(),  // a chunk with more is overfull
  join_points: Size = cached_points,  // cells aren't joined beyond this
  sample_spacing: Int where it > 0,  // the grid is fitted to one point in this many
  grid_bits: DigitWidth = 14,  // overfull chunks are split into about 2^grid_bits cells
  max_cells: Size = 1 << 16,  // a fitted grid with more is replaced by a simpler one
  workers: Workers,
}

pub fn Budget.of(memory: Memory, core_count: Int, count: Size) -> Budget {
  require core_count > 0
  claim result.working_bytes + reserved_worker_bytes * result.workers == memory
  claim result.chunk_points * key_bytes * chunks_per_worker * result.workers <= result.working_bytes
  claim 0 < result.join_points <= result.chunk_points and result.workers <= core_count

  // Unless the cloud is refused, all that grows with it fits in the memory at every stage.
  claim if result.can_write(count) {
    result.peak_bytes(count) <= result.working_bytes + spare_bytes
      and result.peak_bytes(count) + (4 << 20) * result.workers <= memory
  }

  // A cloud is only refused if one worker couldn't write it either.
  claim result.can_write(count) or result.workers == 1

  most =
    min(min(core_count, max_workers), min(memory / min_worker_bytes, 1 + count / min_shared_points))

  // Fewer workers have larger chunks, and so fewer to keep track of.
  for workers in reverse 2..=most {
    budget = Budget.among(workers, memory, count)
    if budget.can_write(count) and budget.peak_bytes(count) <= budget.working_bytes + spare_bytes {
      return budget
    }
  }

  proof one_worker_fits(memory, count)
  Budget.among(1, memory, count)
}

fn Budget.among(workers: Workers, memory: Memory, count: Size) -> Budget {
  require workers <= memory / min_worker_bytes

  working_bytes = memory - reserved_worker_bytes * workers
  chunk_points = min(working_bytes / (key_bytes * chunks_per_worker) / workers, u32.max_value())

  // A small cloud is still cut into enough chunks to keep every core busy.
  shared_points = (count / (4 * workers)).clamp(min_shared_points, cached_points)
  join_points = min(max(shared_points, count / wanted_chunks), chunk_points)
  sample_spacing = min(join_points, chunk_points / 2) / samples_per_cell
  max_cells = working_bytes / working_bytes_per_cell
  Budget { working_bytes, chunk_points, join_points, sample_spacing, max_cells, workers }
}

// A worker's buffers can take as much memory as the chunk that it will sort later.
pub fn Budget.buffer_bytes(self) -> Size { 2 * key_bytes * @chunk_points }

// Whether there's memory to write the output. It has about as many blocks as a block has points,
// and each worker may have four blocks waiting to be written.
pub fn Budget.can_write(self, count: Size) -> Bool {
  layout.points_per_block(count) * (4 * @workers * record_bytes + bytes_per_block) <= @working_bytes
}

// The most memory that the lists and buffers of any one stage take, however the points are piled.
// An item's size is that of its record, and a list that's still growing may be there twice.
fn Budget.peak_bytes(self, count: Size) -> Int {
  samples = @most_samples(count)
  chunks = @most_chunks(count)
  cells = max(
    max(@max_cells + 2, 2 * (samples / samples_per_cell) + 1),
    grid.most_finer_cells(chunks, @grid_bits),
  )
  buffers = @buffer_bytes() * @workers

  // A cell has a start, in the old grid too while a chunk is split, and a total and each worker's
  // count. A chunk has a Chunk, a range and each worker's share while it's counted, a Place and
  // each worker's Outlet while it's spilled, and then a SortedChunk. A block has a Source and an
  // Entry.
  sampling = 3 * key_bytes * samples
  fitting = key_bytes * (samples + 2 * cells)
  counting = cells * (2 * key_bytes + 8 + 8 * @workers) + chunks * (128 + 16 * @workers)
  spilling = cells * (key_bytes + 4) + chunks * (72 + 48 * @workers) + buffers
  sorting = chunks * sorted_chunk_bytes + buffers + @chunk_points * @workers
  writing = chunks * sorted_chunk_bytes
    + layout.points_per_block(count) * (120 + 5 * record_bytes * @workers)
  max(max(max(sampling, fitting), max(counting, spilling)), max(sorting, writing))
}

// Each worker rounds its share of the sample up.
fn Budget.most_samples(self, count: Size) -> Int { count / @sample_spacing + @workers }

// Any two neighbors together have more points than this, or they'd have been joined.
pub fn Budget.small_points(self, count: Size) -> Int {
  min(count / (2 * wanted_chunks), min(@join_points, @chunk_points))
}

pub fn Budget.most_chunks(self, count: Size) -> Int { 2 * (count / (@small_points(count) + 1)) + 1 }

// The cells from `first_cell` up to `end_cell`, in Z-order, and how many points they hold.
pub data Chunk { first_cell: Size, end_cell: Size, count: Size }

pub spec fn are_in_order(chunks: [Chunk], cell_count: Int) -> Bool {
  (every chunk in chunks { chunk.first_cell < chunk.end_cell <= cell_count })
    and every later in 0..chunks.size {
      every earlier in 0..later { chunks[earlier].end_cell <= chunks[later].first_cell }
    }
}

// Joins neighboring cells for as long as they fit in `capacity`, and the result either `is_wanted`
// or has no more than `small` points, given each cell's count.
pub fn join_cells(
  counts: [Size],
  small: Int,
  capacity: Int,
  is_wanted: fn(Chunk) -> Bool,
) -> List<Chunk> {
  require 0 <= small <= capacity

  // The chunks have room for exactly the points that were counted.
  claim result.sum(chunk => chunk.count) == counts.sum()

  // A chunk is only too large if it's a single cell, so splitting it again narrows it down.
  claim every chunk in result {
    chunk.count > 0 and (chunk.count <= capacity or chunk.end_cell == chunk.first_cell + 1)
  }

  // The chunks are in order and never overlap, and each has its own cells' points.
  claim are_in_order(result, counts.size)
  claim every chunk in result {
    chunk.count == counts[chunk.first_cell..chunk.end_cell].sum()
  }

  // So each occupied cell is in exactly one.
  claim every cell, count in counts {
    if count > 0 {
      result.count(chunk => chunk.first_cell <= cell < chunk.end_cell) == 1
    }
  }

  // However the points are spread, there aren't many chunks to keep track of.
  claim result.size <= 2 * (counts.sum() / (small + 1)) + 1

  var chunks = List<Chunk>()
  for cell, count in counts {
    invariant are_in_order(chunks, cell)
    invariant every chunk in chunks {
      chunk.count == counts[chunk.first_cell..chunk.end_cell].sum()
    }

    invariant every empty in (chunks.last()?.end_cell else 0)..cell { counts[empty] == 0 }

    // This is why there are few chunks.
    invariant every at in 1..chunks.size { chunks[at - 1].count + chunks[at].count > small }

    if count == 0 { continue }
    if edit chunks.last() is some(open)
        and open.count + count <= capacity
        and (open.count + count <= small
          or is_wanted(Chunk { ..open, end_cell: cell + 1, count: open.count + count })) {
      open.end_cell = cell + 1
      open.count += count
    } else {
      chunks.push(Chunk { first_cell: cell, end_cell: cell + 1, count })
    }
  }

  proof pairs_are_large(chunks, small)
  chunks
}
