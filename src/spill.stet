// Splits a run that's too large for memory: counts its points on a grid, and distributes them
// among spill files so that each chunk's keys are together.
//
// Each worker takes one stripe of the run. The counts say exactly where its share of each chunk
// goes, so the workers never wait for each other.
import cores
import file_changes
import io
import ./chunks { Budget, Chunk }
import ./key { BitCount, Digit, key_bytes }
import ./runs { Run }

// Chunks share these files, so that a build stays far below the system's limit on open files.
const max_files = 8

// Larger writes are no faster.
const max_buffer_points = 4096

// Marks a cell that's in no chunk, because it was empty when the points were counted.
const no_chunk = u32.max_value()

// The files have no names, so the system frees them however the program ends.
pub type Spill { files: List<io.File>, places: List<Place> }

// Where a chunk is, in points.
data Place { file: Size, first: Size, count: Size }

// Returns the chunks in Z-order. In each file a chunk comes before the one that's ahead of it in
// this list, so `Run.discard` can free them in order.
pub fn Spill.chunks(self) -> List<Run> {
  @places.map(place => {
    Run { file: @files[place.file], form: :keys, first: place.first, count: place.count }
  })
}

// The run's keys have to be the same apart from their lowest `differing` bits.
pub fn split(run: Run, differing: BitCount, budget: Budget, folder: Path) -> Spill {
  require differing > 0

  grid = Digit.leading(differing, budget.grid_bits_for(run.count))
  stripes = run.stripes(budget.workers)
  (planned, shares) = plan(stripes, grid, budget.join_limit_for(run.count))
  spill = Spill {
    files: List.filled_by(min(planned.size, max_files), _ => file_changes.create_unnamed(folder)),
    places: place_chunks(planned),
  }

  var chunk_of_cell = List.filled(grid.range(), no_chunk)
  for index, chunk in planned {
    chunk_of_cell[chunk.first_cell..chunk.end_cell].fill(u32(index))
  }

  // A worker's buffers can take as much memory as the chunks that it will hold later.
  buffer_points = (budget.chunk_points / planned.size * 4).clamp(1, max_buffer_points)
  _ = cores.map(List.filled_by(stripes.size, index => index), stripe => {
    var outlets = Outlets.new(spill.places, shares, stripe, buffer_points)
    outlets.distribute(stripes[stripe], grid, chunk_of_cell, spill.files)
  })

  spill
}

// Returns the chunks, and for each stripe, how many of its points are in each chunk.
fn plan(stripes: [Run], grid: Digit, capacity: Int) -> (List<Chunk>, List<List<Size>>) {
  stripe_counts = cores.map(stripes, stripe => count_cells(stripe, grid))
  totals = List<Size>.filled_by(grid.range(), cell => stripe_counts.sum(counts => counts[cell]))
  planned = chunks.join_cells(totals, capacity)
  shares = stripe_counts.map(counts => {
    planned.map(chunk => Size(counts[chunk.first_cell..chunk.end_cell].sum()))
  })

  (planned, shares)
}

fn count_cells(run: Run, grid: Digit) -> List<Size> {
  var counts = List<Size>.filled(grid.range(), 0)
  run.each_batch(keys => for each in keys { counts[grid.of(each)] += 1 })
  counts
}

fn place_chunks(planned: [Chunk]) -> List<Place> {
  var places = List<Place>(), file_ends = [Size(0); max_files]
  for index, chunk in reverse planned {
    file = index % max_files
    places.push(Place { file, first: file_ends[file], count: chunk.count })
    file_ends[file] += chunk.count
  }

  places.reverse()
  places
}

// One worker's buffer for each chunk, and the part of that chunk which it has yet to write.
type Outlets {
  unwritten: List<Place>,
  buffered: List<Size>,
  buffers: List<u8>,
  buffer_points: Size,
}

fn Outlets.new(
  places: [Place],
  shares: [List<Size>],
  stripe: Size,
  buffer_points: Size,
) -> Outlets {
  unwritten = List.filled_by(places.size, chunk => Place {
    file: places[chunk].file,
    first: places[chunk].first + shares[..stripe].sum(earlier => earlier[chunk]),
    count: shares[stripe][chunk],
  })

  Outlets {
    unwritten,
    buffered: List.filled(places.size, 0),
    buffers: List.filled(places.size * buffer_points * key_bytes, 0),
    buffer_points,
  }
}

// The stripe has as many points as were counted, so if no chunk gets too many, each gets its share.
fn Outlets.distribute(edit self, stripe: Run, grid: Digit, chunk_of_cell: [u32], files: [io.File]) {
  stripe.each_batch(
    keys => for each in keys {
      chunk = Int(chunk_of_cell[grid.of(each)])
      if chunk == no_chunk { fail stripe.file.error(:changed) }
      each.store<16>(edit @buffers, chunk * @buffer_points + @buffered[chunk])
      @buffered[chunk] += 1
      if @buffered[chunk] == @buffer_points { @flush(chunk, stripe, files) }
    }
  )

  for chunk in 0..@buffered.size {
    if @buffered[chunk] > 0 { @flush(chunk, stripe, files) }
  }
}

fn Outlets.flush(edit self, chunk: Size, stripe: Run, files: [io.File]) {
  count = replace(edit @buffered[chunk], 0)
  edit place = @unwritten[chunk]
  if count > place.count { fail stripe.file.error(:changed) }

  buffer = @buffers.chunk(chunk, @buffer_points * key_bytes)
  files[place.file].write_at(place.first * key_bytes, buffer[..count * key_bytes])
  place.first += count
  place.count -= count
}
