// Deals sorted chunks into a temporary file for each level, and joins those into the output.
//
// The levels can't go straight to the output, since where one starts isn't known until the last
// chunk has been sorted.
import cores
import file_changes
import io
import ./key { Key, key_bytes }
import ./layout { Entry, Header, PointCount }
import ./octree { Level, Octree, max_levels }
import ./output { Output }
import ./point { record_bytes }
import ./radix
import ./runs { Run }

// A chunk's keys, in Z-order within each level. The level of the first key depends on the chunk
// before, so it's kept apart, and chunks can be sorted side by side.
pub type SortedChunk {
  first: Key,
  last: Key,
  others: List<u8>,
  level_ends: [Size; max_levels],  // where each level's keys end in `others`, in keys
}

pub fn sort_chunk(tree: Octree, take keys: List<Key>) -> SortedChunk {
  require keys.size > 0

  var stored = List.filled((keys.size + radix.padding) * key_bytes, u8(0))
  var spare = List.filled(stored.size, u8(0))
  for index, each in keys { each.store<16>(edit stored, index) }
  radix.sort<16>(edit stored, edit spare, u32(keys.size))
  for index, edit each in keys { each = key.load<16>(stored, index) }

  var cursors = [Size(0); max_levels]
  for at in 1..keys.size { cursors[tree.level_after(keys[at - 1], keys[at])] += 1 }

  var total: Size = 0
  for edit cursor in cursors { (cursor, total) = (total, total + cursor) }

  var others = List.filled(total * key_bytes, u8(0))
  for at in 1..keys.size {
    edit cursor = cursors[tree.level_after(keys[at - 1], keys[at])]
    keys[at].store<16>(edit others, cursor)
    cursor += 1
  }

  SortedChunk { first: keys[0], last: keys[keys.size - 1], others, level_ends: cursors }
}

pub type Levels {
  pub readonly tree: Octree,
  files: List<io.File>,
  counts: [PointCount; max_levels] = [0; max_levels],
  last_key: Key? = none,
}

pub fn Levels.create(tree: Octree, spill_folder: Path) -> Levels {
  files = List.filled_by(tree.last_level() + 1, _ => file_changes.create_unnamed(spill_folder))
  Levels { tree, files }
}

// Chunks have to be added in Z-order.
pub fn Levels.add(edit self, chunk: SortedChunk) {
  require @last_key is none or (@last_key is some(last) and not chunk.first.is_before(last))

  // The very first point represents the root cube.
  first_level = if @last_key is some(last) { @tree.level_after(last, chunk.first) } else { 0 }
  var first = [u8(0); key_bytes]
  chunk.first.store<16>(edit first, 0)
  @append(first_level, first)

  var start: Size = 0
  for level, end in chunk.level_ends {
    if end > start {
      @append(level, chunk.others[start * key_bytes..end * key_bytes])
    }

    start = end
  }

  @last_key = chunk.last
}

fn Levels.append(edit self, level: Level, keys: [u8]) {
  @files[level].write_at(@counts[level] * key_bytes, keys)
  @counts[level] += keys.size / key_bytes
}

// A block is in four lists, each of which may have grown to twice its size.
const bookkeeping_bytes_per_block = 4 * 2 * 28

// The output so far, and what its directory will say.
pub data Written { file: Output, entries: List<Entry> = [], fingerprint: u64 = 0 }

type FinishedBlock { records: List<u8>, entry: Entry, fingerprint: u64 }

// Returns about the most memory that `write` takes. A file has about as many blocks as a block has
// points, and each worker may have four blocks waiting to be written.
pub fn memory_to_write(point_count: Size, workers: Int) -> Int {
  layout.points_per_block(point_count) * (4 * workers * record_bytes + bookkeeping_bytes_per_block)
}

// Writes the whole ordered file.
pub fn Levels.write(edit self, take into: Output) -> Written {
  header = Header { tree: @tree, counts: @counts }
  into.add(header.encode())
  into.add(List.filled(header.directory_bytes(), u8(0)))

  var written = Written { file: into }
  blocks = header.blocks()
  for level, file in @files {
    level_at = header.bytes_through(level) - header.counts[level] * record_bytes
    written = cores.fold(
      blocks.filter(block => block.level == level),
      :in_order,
      written,
      block => {
        first = (block.at - level_at) / record_bytes
        records = read_records(header.tree, Run { file, form: :keys, first, count: block.count })
        FinishedBlock {
          entry: Entry.of(records),
          fingerprint: point.fingerprint_of(records),
          records,
        }
      },
      (edit so_far, take block) => {
        so_far.file.add(block.records)
        so_far.entries.push(block.entry)
        so_far.fingerprint +%= block.fingerprint
      },
    )

    file.resize(0)  // The next level may need the disk space.
  }

  written.file.rewrite(layout.header_bytes, layout.encode_directory(written.entries))
  written
}

fn read_records(tree: Octree, run: Run) -> List<u8> {
  var records = List.filled(run.count * record_bytes, u8(0)), done = 0
  run.each_batch(keys => {
    convert_keys(tree, keys, edit records[done..done + keys.size * record_bytes])
    done += keys.size * record_bytes
  })

  records
}

simd fn convert_keys(tree: Octree, keys: [Key], edit records: [u8]) {
  require records.size == keys.size * record_bytes

  for index in 0..keys.size { tree.point_of(keys[index]).store(edit records, index) }
}
