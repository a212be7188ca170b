// Distributes the points among spill files, so that each chunk's keys are together.
//
// Each worker takes one stripe of the input. The census says exactly where its share of each chunk
// goes, so the workers never wait for each other.
import cores
import file_changes
import io
import ./census { Census }
import ./chunks { Budget }
import ./key { Key, KeyRange, key_bytes }
import ./narrow { Narrowing, ValueWidth, narrow_bytes }
import ./octree { Octree }
import ./runs { Run, Stripe }

// Chunks share these files, so that a build stays far below the system's limit on open files.
const max_files = 8

// Marks a cell that's in no chunk, because it was empty when the points were counted.
const no_chunk = u32.max_value()

// How a chunk's points are kept. Those of a pile are identical, so they only have to be counted.
pub type Form = wide | narrow(Narrowing) | pile(Key)

fn Form.of(range: KeyRange, value_width: ValueWidth) -> Form {
  claim every key: Key {
    if range.has(key) and narrow.has_width(key, value_width) { result.keeps(key) }
  }

  if range.first == range.last { return :pile(range.first) }
  if Narrowing.of(range, value_width) is some(narrowing) { :narrow(narrowing) } else { :wide }
}

// Whether a key that's kept in this form comes back unchanged.
spec fn Form.keeps(self, key: Key) -> Bool {
  match self {
    :wide => true
    :narrow(narrowing) => narrowing.covers(key)
    :pile(only) => key == only
  }
}

// Returns the key that a stored one stands for.
pub fn Form.widen(self, stored: Key) -> Key {
  if self is :narrow(narrowing) { narrowing.widen(stored) } else { stored }
}

// How many bits of a stored key are its value.
pub fn Form.value_width(self) -> ValueWidth {
  if self is :narrow(narrowing) { narrowing.value_width } else { key.value_bits }
}

pub fn Form.point_bytes(self) -> Size {
  match self {
    :wide => key_bytes
    :narrow(_) => narrow_bytes
    :pile(_) => 0
  }
}

// Where a chunk is. `at` is in bytes.
pub data Location { form: Form, file: Size, at: Size, count: Size }

// The files have no names, so the system frees them however the program ends.
pub data Spill { files: List<io.File>, chunks: List<Location> }

pub fn distribute(
  stripes: [Stripe],
  tree: Octree,
  census: Census,
  budget: Budget,
  folder: Path,
) -> Spill {
  spill = Spill.create(census, folder)
  var chunk_of_cell = List.filled(census.grid.size(), no_chunk)
  for index, chunk in census.chunks {
    chunk_of_cell[chunk.first_cell..chunk.end_cell].fill(u32(index))
  }

  _ = cores.map(List.filled_by(stripes.size, index => index), index => {
    stripe = stripes[index]
    var outlets = Outlets.new(spill.chunks, census.shares[..index + 1], budget.buffer_bytes())

    // The stripe has as many points as were counted, so if no chunk gets too many, each gets its
    // share.
    stripe.each_run(tree, census.value_width, census.grid, (cell, run) => {
      chunk = Int(chunk_of_cell[cell])
      if chunk == no_chunk or run.count() > outlets.outlets[chunk].points_left {
        fail stripe.file.error(:changed)
      }

      outlets.add(chunk, run, spill)
    })

    outlets.close_all(spill)
  })

  spill
}

fn Spill.create(census: Census, folder: Path) -> Spill {
  locations = locations_for(census)
  spilled = locations.count(location => location.form is not :pile(_))
  files = List.filled_by(min(spilled, max_files), _ => file_changes.create_unnamed(folder))
  Spill { files, chunks: locations }
}

// Hands the chunks to the files in turn.
fn locations_for(census: Census) -> List<Location> {
  claim result.size == census.chunks.size
  claim every at, location in result {
    chunk = census.chunks[at]
    location.count == chunk.count
      and location.form == Form.of(census.range_of(chunk), census.value_width)
  }

  // No chunk can overwrite another.
  claim every later in 0..result.size {
    every earlier in 0..later {
      result[earlier].file != result[later].file or result[earlier].end() <= result[later].at
    }
  }

  var locations = List<Location>(), file_sizes = [Size(0); max_files], spilled = 0
  for chunk in census.chunks {
    invariant every location in locations {
      location.file < max_files and location.end() <= file_sizes[location.file]
    }

    form = Form.of(census.range_of(chunk), census.value_width)
    file = spilled % max_files
    locations.push(Location { form, file, at: file_sizes[file], count: chunk.count })

    // Rounding up keeps a wide key from lying across the end of a buffer.
    file_sizes[file] += (chunk.count * form.point_bytes()).round_up(key_bytes)
    if form is not :pile(_) { spilled += 1 }
  }

  locations
}

spec fn Location.end(self) -> Int { @at + @count * @form.point_bytes() }

// A survey in the order recorded only touches a few chunks at a time. So there are a few large
// buffers at first, which are lent to chunks as they come up, and more only if that goes badly.
const first_buffers = 16
const large_buffer_bytes = 32 << 10
const small_buffer_bytes = 16 << 10

// One worker's buffers, and its way into each chunk.
type Outlets {
  outlets: List<Outlet>,
  max_bytes: Size,
  buffers: List<u8> = [],
  buffer_bytes: Size = large_buffer_bytes,
  borrowers: List<Size> = [],  // the chunk that has each buffer
  bytes_since_lending: Size = 0,
}

// The bytes from `start` to `end` of its buffer are waiting to be written at `at`.
data Outlet { at: Size, points_left: Size, buffer: u32? = none, start: u32 = 0, end: u32 = 0 }

// This worker's share is the last, and goes after the others.
fn Outlets.new(locations: [Location], shares: [List<Size>], max_bytes: Size) -> Outlets {
  outlets = List.filled_by(locations.size, chunk => {
    earlier = shares[..shares.size - 1].sum(share => share[chunk])
    Outlet {
      at: locations[chunk].at + earlier * locations[chunk].form.point_bytes(),
      points_left: shares[shares.size - 1][chunk],
    }
  })

  Outlets { outlets, max_bytes }
}

inline fn Outlets.add(edit self, chunk: Size, run: Run, spill: Spill) {
  @outlets[chunk].points_left -= run.count()
  form = spill.chunks[chunk].form
  if form is :pile(_) { return }

  var done: Size = 0
  while done < run.count() {
    buffer = @outlets[chunk].buffer else @lend(chunk, spill)
    edit room = @buffers.chunk(buffer, @buffer_bytes)[Int(@outlets[chunk].end)..]
    count = store_some(run.part(done, run.count()), form, edit room)
    done += count
    @outlets[chunk].end += u32(count * form.point_bytes())
    if @outlets[chunk].end == @buffer_bytes { @flush(buffer, spill) }
  }
}

// Stores as many of the keys as fit, and returns how many that is.
simd fn store_some(run: Run, form: Form, edit room: [u8]) -> Size {
  claim form is :pile(_) or result == min(run.count(), room.size / form.point_bytes())
  claim every index in 0..result {
    match form {
      :wide => key.keys_in<key_bytes>(room)[index] == run.key(index)
      :narrow(narrowing) => not narrowing.covers(run.key(index))
        or narrowing.widen(key.keys_in<narrow_bytes>(room)[index]) == run.key(index)
      :pile(_) => true
    }
  }

  if form is :narrow(narrowing) {
    count = min(run.count(), room.size / narrow_bytes)
    for index in 0..count {
      invariant every done in 0..index {
        not narrowing.covers(run.key(done))
          or narrowing.widen(key.keys_in<narrow_bytes>(room)[done]) == run.key(done)
      }

      proof if narrowing.covers(run.key(index)) {
        narrow.narrowing_keeps_keys(narrowing, run.key(index), run.key(index))
      }

      narrowing.narrow(run.key(index)).store<narrow_bytes>(edit room, index)
    }

    count
  } else {
    count = min(run.count(), room.size / key_bytes)
    for index in 0..count { run.key(index).store<key_bytes>(edit room, index) }
    count
  }
}

fn Outlets.lend(edit self, chunk: Size, spill: Spill) -> u32 {
  buffer_count = @buffers.size / @buffer_bytes
  if @borrowers.size == buffer_count {
    @close_all(spill)
    if replace(edit @bytes_since_lending, 0) <= @buffers.size / 4 {
      @make_buffers(min(max(2 * buffer_count, first_buffers), @outlets.size))
    }
  }

  // Starting partway makes a full buffer end at the end of a page, which the system writes faster.
  edit outlet = @outlets[chunk]
  buffer = u32(@borrowers.size)
  start = u32(outlet.at % @buffer_bytes)
  (outlet.buffer, outlet.start, outlet.end) = (buffer, start, start)
  @borrowers.push(chunk)
  buffer
}

fn Outlets.make_buffers(edit self, count: Size) {
  claim @buffers.size <= max(@max_bytes, count * key_bytes)

  wanted = if count <= first_buffers { large_buffer_bytes } else { small_buffer_bytes }
  @buffer_bytes = 1 << ((@max_bytes / count).clamp(key_bytes, wanted).bit_width() - 1)
  @buffers = []
  @buffers = List.filled(count * @buffer_bytes, 0)
}

fn Outlets.close_all(edit self, spill: Spill) {
  for buffer in 0..@borrowers.size {
    @flush(buffer, spill)
    @outlets[@borrowers[buffer]].buffer = none
  }

  @borrowers.clear()
}

fn Outlets.flush(edit self, buffer: Size, spill: Spill) {
  chunk = @borrowers[buffer]
  edit outlet = @outlets[chunk]
  bytes = @buffers.chunk(buffer, @buffer_bytes)[Int(outlet.start)..Int(outlet.end)]
  if bytes.size > 0 {
    spill.files[spill.chunks[chunk].file].write_at(outlet.at, bytes)
  }

  (outlet.at, outlet.start, outlet.end) = (outlet.at + bytes.size, 0, 0)
  @bytes_since_lending += bytes.size
}
