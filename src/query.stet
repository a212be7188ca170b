// Reads an ordered file, or a prefix of one.
import cores
import io
import ./envelope { Footer }
import ./frame { Frame }
import ./layout { Block, Directory, Entry, Fault, Header, decimal_header_bytes }
import ./octree { Level }
import ./point { Bounds, record_bytes }
import ./printing
import ./relay

// Starting another core takes about as long as reading this many points in each form.
pub table Form | points_per_core: Int {
  records      | 100_000
  text         | 40_000
}

pub type Unreadable = cut_in_level(Level) | bad_block(at: Int)

pub Unreadable is Shown {
  fn text(self) -> Text {
    match self {
      :cut_in_level(level) => "it ends inside level {level}, so only coarser levels can be read"
      :bad_block(at) => "the block of points at byte {at} is damaged"
    }
  }
}

pub type OrderedFile {
  file: io.File,
  size: Size,
  pub readonly header: Header,
  directory: Directory,
  block_points: Size,
}

pub fn open(path: Path) -> OrderedFile {
  file = io.open(path)
  size = file.size()
  header = layout.decode_header(read_part(file, 0, min(size, decimal_header_bytes)))
  if size < header.points_at() { fail Fault.cut_in_directory }
  if size > header.bytes_through(octree.finest_level) { fail Fault.too_long }

  directory = layout.decode_directory(read_part(file, header.size(), header.directory_bytes()))
  block_points = layout.points_per_block(header.point_count())
  OrderedFile { file, size, header, directory, block_points }
}

// Reads bytes that were there when the file was opened.
fn read_part(file: io.File, at: Int, size: Int) -> List<u8> {
  file.read_exact(at, size) else fail file.error(:changed)
}

// Returns the coarsest level that isn't all there, if this is only a prefix of a file.
pub fn OrderedFile.first_incomplete_level(self) -> Level? {
  for level in 0..octree.max_levels {
    if @header.bytes_through(level) > @size { return level }
  }

  none
}

// Passes on the points of levels 0 to `through` that are in the cubes which the region reaches
// into, in the file's order. It reads only the blocks whose bounds overlap those cubes. The
// region is in stored coordinates. Records come as a file of points that `build` takes. With no
// region it passes on no bytes, not even that file's mark and footer.
pub fn OrderedFile.read<S: Owned>(
  self,
  region: Bounds?,
  through: Level,
  form: Form,
  take receiver: S,
  deliver: concurrent fn(edit S, [u8]) fails io.Error,
) -> S {
  if @first_incomplete_level() is some(level) and level <= through {
    fail Unreadable.cut_in_level(level)
  }

  wanted = @header.tree.widen(region else return receiver, through)
  blocks = @blocks_in(wanted, through)
  cores.at_most(1 + blocks.sum(((block, _)) => block.count) / form.points_per_core)
  if form == :records and @header.frame is some(frame) {
    return @read_with_envelope(blocks, wanted, frame, receiver, deliver)
  }

  relay.run(
    blocks,
    receiver,
    ((block, entry), edit scratch, edit page) => match form {
      :records => @load(block, entry, wanted, edit page)
      :text => {
        @load(block, entry, wanted, edit scratch)
        page.reserve(@block_points * printing.max_line_bytes)
        page.size = printing.print(scratch.bytes(), @header.frame, edit page.room)
      }
    },
    (edit so_far, bytes, _) => deliver(edit so_far, bytes),
  )
}

// The receiver, with the stored bounds and the number of the points that it's been given.
type Answer<S> { receiver: S, bounds: Bounds = point.nowhere, count: Size = 0 }

fn OrderedFile.read_with_envelope<S: Owned>(
  self,
  blocks: [(Block, Entry)],
  wanted: Bounds,
  frame: Frame,
  take receiver: S,
  deliver: concurrent fn(edit S, [u8]) fails io.Error,
) -> S {
  deliver(edit receiver, envelope.mark)
  var answer = relay.run(
    blocks,
    Answer { receiver },
    ((block, entry), _, edit page) => {
      @load(block, entry, wanted, edit page)
      is_whole = page.size == block.count * record_bytes
      bounds = if is_whole { entry.bounds } else { point.bounds_of(page.bytes()) }
      frame.to_wrapped(edit page.bytes())
      bounds
    },
    (edit so_far, records, bounds) => {
      deliver(edit so_far.receiver, records)
      so_far.bounds = so_far.bounds.union(bounds)
      so_far.count += records.size / record_bytes
    },
  )

  footer = Footer { frame: frame.of_part(answer.bounds), count: answer.count }
  deliver(edit answer.receiver, footer.encode())
  take answer.receiver
}

fn OrderedFile.blocks_in(self, wanted: Bounds, through: Level) -> List<(Block, Entry)> {
  var found = List<(Block, Entry)>()
  @header.each_block(through, (index, block) => {
    entry = @directory.entry(index)
    if entry.bounds.overlaps(wanted) { found.push((block, entry)) }
  })

  found
}

fn OrderedFile.load(self, block: Block, entry: Entry, wanted: Bounds, edit page: relay.Page) {
  page.reserve(@block_points * record_bytes)
  page.read_more(@file, block.at, block.count * record_bytes)
  edit records = page.bytes()
  if layout.checksum_of(records) != entry.checksum { fail Unreadable.bad_block(block.at) }

  is_all_wanted = wanted.contains(entry.bounds)
  page.size = if is_all_wanted { records.size } else { wanted.keep_inside(edit records) }
}
