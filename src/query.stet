// Reads an ordered file, or a prefix of one.
import io
import ./layout { Entry, Fault, Header, header_bytes }
import ./octree { Level }
import ./point { Bounds, record_bytes }

pub type Unreadable = cut_in_level(Level) | bad_block(at: Int)

pub Unreadable is Shown {
  fn text(self) -> Text {
    match self {
      :cut_in_level(level) => "it ends inside level {level}, so only coarser levels can be read"
      :bad_block(at) => "the block of points at byte {at} is damaged"
    }
  }
}

pub type OrderedFile {
  file: io.File,
  size: Size,
  pub readonly header: Header,
  directory: List<Entry>,
}

pub fn open(path: Path) -> OrderedFile {
  file = io.open(path)
  size = file.size()
  header = layout.decode_header(read_part(file, 0, min(size, header_bytes)))
  if size < header.points_at() { fail Fault.cut_in_directory }
  if size > header.bytes_through(octree.finest_level) { fail Fault.too_long }

  directory = layout.decode_directory(read_part(file, header_bytes, header.directory_bytes()))
  OrderedFile { file, size, header, directory }
}

// Reads bytes that were there when the file was opened.
fn read_part(file: io.File, at: Int, size: Int) -> List<u8> {
  file.read_exact(at, size) else fail file.error(:changed)
}

// Returns the coarsest level that isn't all there, if this is only a prefix of a file.
pub fn OrderedFile.first_incomplete_level(self) -> Level? {
  for level in 0..octree.max_levels {
    if @header.bytes_through(level) > @size { return level }
  }

  none
}

// Passes on the records of levels 0 to `through` that are in the cubes which the region reaches
// into. It reads only the blocks whose bounds overlap those cubes.
pub fn OrderedFile.read<E>(self, region: Bounds, through: Level, visit: fn([u8]) fails E) {
  if @first_incomplete_level() is some(level) and level <= through {
    fail Unreadable.cut_in_level(level)
  }

  wanted = @header.tree.widen(region, through)
  for index, block in @header.blocks() {
    entry = @directory[index]
    if block.level > through or not entry.bounds.overlaps(wanted) { continue }

    var records = read_part(@file, block.at, block.count * record_bytes)
    if layout.checksum_of(records) != entry.checksum { fail Unreadable.bad_block(block.at) }
    if wanted.union(entry.bounds) != wanted { keep_inside(edit records, wanted) }
    visit(records)
  }
}

fn keep_inside(edit records: List<u8>, wanted: Bounds) {
  var kept: Size = 0
  for index in 0..records.size / record_bytes {
    each_point = point.load(records, index)
    each_point.store(edit records, kept)
    kept += Int(wanted.has(each_point))
  }

  records.truncate(kept * record_bytes)
}
