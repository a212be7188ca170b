// The layout of an ordered file. Numbers are little-endian, and checksums are zlib's CRC-32.
//
//   header     8 bytes   "COARSE1\n", or "COARSE2\n" if it has decimals
//              24 bytes  the cloud's bounds: the lowest and highest x, then y, then z
//              34 x 8    how many points each level has
//              1 byte    only with decimals: the number of places
//              3 x 8     only with decimals: the lowest x, y and z in steps
//              4 bytes   the checksum of the header so far
//   directory  28 bytes for each block: its points' bounds, and the checksum of their records
//              4 bytes   the checksum of the directory so far
//   points     16 bytes each, by level, and in Z-order within a level
//
// With decimals, the bounds and the points hold their steps above the lowest, minus 2^31.
//
// Each level is cut into blocks of isqrt(points in the file) + 1 points, of which the last may be
// short. So the directory and the least that a query reads both grow only as the square root.
import crc
import ./frame { Frame, frame_bytes }
import ./octree { Level, Octree, max_levels }
import ./point { Bounds, Span, record_bytes }

const magic = "COARSE1\n"
const decimal_magic = "COARSE2\n"
const bounds_bytes = 24
pub const checksum_bytes = 4
const counts_at = 8 + bounds_bytes
const entry_bytes = bounds_bytes + checksum_bytes
const frame_at = counts_at + 8 * max_levels
pub const header_bytes = frame_at + checksum_bytes
pub const decimal_header_bytes = header_bytes + frame_bytes

// A file's size is a Size, so no file can hold more points than this.
pub type PointCount = Int where 0 <= it <= (1 << 56) / record_bytes

pub table Fault    | message: Str {
  wrong_format     | "it isn't an ordered point file"
  cut_in_header    | "it ends inside its header"
  bad_header       | "its header is damaged"
  cut_in_directory | "it ends inside its directory"
  bad_directory    | "its directory is damaged"
  too_long         | "it has more bytes than its header says"
}

pub data Header { tree: Octree, counts: [PointCount; max_levels], frame: Frame? = none }

// The location of a run of one level's points. `at` is its offset in the file.
pub data Block { level: Level, at: Int, count: Int }

// What the directory says about a block.
pub data Entry { bounds: Bounds, checksum: u32 }

pub fn Entry.of(records: [u8]) -> Entry {
  Entry { bounds: point.bounds_of(records), checksum: checksum_of(records) }
}

pub fn checksum_of(bytes: [u8]) -> u32 { crc.crc32(0, bytes) }

pub fn Header.points_through(self, level: Level) -> Int { @counts[..level + 1].sum() }

pub fn Header.point_count(self) -> Int { @points_through(octree.finest_level) }

pub fn points_per_block(point_count: Int) -> Int { point_count.isqrt() + 1 }

pub fn Header.directory_bytes(self) -> Int {
  block_points = points_per_block(@point_count())
  @counts.sum(count => count.ceil_div(block_points)) * entry_bytes + checksum_bytes
}

pub fn Header.size(self) -> Size {
  if @frame is none { header_bytes } else { decimal_header_bytes }
}

// The offset of the first point.
pub fn Header.points_at(self) -> Int { @size() + @directory_bytes() }

// How much of the file is needed to read through a level.
pub fn Header.bytes_through(self, level: Level) -> Int {
  @points_at() + @points_through(level) * record_bytes
}

// Passes on the blocks of levels 0 to `through`, each with its index in the directory.
pub inline fn Header.each_block(self, through: Level, visit: fn(Size, Block)) {
  block_points = points_per_block(@point_count())
  var index: Size = 0, at = @points_at()
  for level, level_count in @counts[..through + 1] {
    for done in 0..level_count by block_points {
      count = min(level_count - done, block_points)
      visit(index, Block { level, at, count })
      index += 1
      at += count * record_bytes
    }
  }
}

pub fn Header.encode(self) -> List<u8> {
  var bytes = copy (if @frame is none { magic } else { decimal_magic }).bytes
  put_bounds(edit bytes, @tree.bounds)
  for count in @counts { bytes.put_le64(u64(count)) }
  if @frame is some(frame) { bytes.extend(frame.encode()) }
  seal(bytes)
}

// Returns the size of the header that these bytes begin, going by its first eight.
fn header_size(bytes: [u8]) -> Size? {
  if bytes.starts_with(magic) { return header_bytes }
  if bytes.starts_with(decimal_magic) { decimal_header_bytes } else { none }
}

// Whether these bytes begin with a whole header whose checksum is right, whatever it says.
pub fn has_header(bytes: [u8]) -> Bool {
  header_size(bytes) is some(size) and bytes.size >= size and is_sealed(bytes[..size])
}

// `bytes` is the start of a file, which may be shorter than a header.
pub fn decode_header(bytes: [u8]) -> Header fails Fault {
  claim never panics

  size = header_size(bytes) else fail :wrong_format
  if bytes.size < size { fail :cut_in_header }
  if not is_sealed(bytes[..size]) { fail :bad_header }

  tree = Octree.around(load_bounds(bytes[magic.size..]))
  var counts = [PointCount(0); max_levels]
  for level in 0..max_levels {
    count = PointCount.of(bytes.load_le64(counts_at + 8 * level)) else fail :bad_header
    if level > tree.last_level() and count > 0 { fail :bad_header }
    counts[level] = count
  }

  if size == header_bytes { return Header { tree, counts } }

  frame = Frame.decode(bytes[frame_at..]) else fail :bad_header
  if not frame.suits(tree.bounds) { fail :bad_header }
  Header { tree, counts, frame }
}

pub fn encode_directory(entries: [Entry]) -> List<u8> {
  var bytes = List<u8>()
  for entry in entries {
    put_bounds(edit bytes, entry.bounds)
    bytes.put_le32(entry.checksum)
  }

  seal(bytes)
}

// A query only looks at each entry once, so they're left as bytes.
pub type Directory { bytes: List<u8> }

pub fn decode_directory(take bytes: List<u8>) -> Directory fails Fault {
  claim never panics

  if not is_sealed(bytes) { fail :bad_directory }
  Directory { bytes }
}

pub fn Directory.size(self) -> Size { @bytes.size / entry_bytes }

pub inline fn Directory.entry(self, index: Size) -> Entry {
  require index < @size()
  claim never panics

  entry = @bytes.chunk(index, entry_bytes)
  Entry { bounds: load_bounds(entry), checksum: entry.load_le32(bounds_bytes) }
}

// Adds a checksum to the end.
pub fn seal(take bytes: List<u8>) -> List<u8> {
  bytes.put_le32(checksum_of(bytes))
  bytes
}

pub fn is_sealed(bytes: [u8]) -> Bool {
  end = bytes.size - checksum_bytes
  end >= 0 and bytes.load_le32(end) == checksum_of(bytes[..end])
}

fn put_bounds(edit bytes: List<u8>, bounds: Bounds) {
  for span in [bounds.x, bounds.y, bounds.z] {
    bytes.put_le32(u32.wrap(span.low))
    bytes.put_le32(u32.wrap(span.high))
  }
}

fn load_bounds(bytes: [u8]) -> Bounds {
  require bytes.size >= bounds_bytes

  Bounds { x: load_span(bytes), y: load_span(bytes[8..]), z: load_span(bytes[16..]) }
}

fn load_span(bytes: [u8]) -> Span {
  require bytes.size >= 8

  Span { low: i32.wrap(bytes.load_le32(0)), high: i32.wrap(bytes.load_le32(4)) }
}
