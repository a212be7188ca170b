// A header for a cloud that's 4 units wide, which has levels 0 to 3.
fn header_with(level_counts: [PointCount]) -> Header {
  span = Span { low: -1, high: 2 }
  var counts = [PointCount(0); max_levels]
  counts[..level_counts.size].copy_from(level_counts)
  Header { tree: Octree.around(Bounds { x: span, y: span, z: span }), counts }
}

fn Header.blocks(self) -> List<Block> {
  var blocks = List<Block>()
  @each_block(octree.finest_level, (_, block) => blocks.push(block))
  blocks
}

test "blocks fill the file, and never span two levels" {
  // 16 points make blocks of 5, and the five blocks' directory ends at 308 + 5 * 28 + 4.
  header = header_with([1, 4, 0, 11])
  expect header.point_count() == 16
  expect header.blocks() == [
    Block { level: 0, at: 452, count: 1 },
    Block { level: 1, at: 468, count: 4 },
    Block { level: 3, at: 532, count: 5 },
    Block { level: 3, at: 612, count: 5 },
    Block { level: 3, at: 692, count: 1 },
  ]
  expect header.bytes_through(1) == 532
}

test "the directory of a terabyte of points is under 8 MB" {
  expect header_with([1, 7, 56, 1_000_000_000_000 / 16]).directory_bytes() < 8_000_000
}

test "a header reads back" (bounds: Bounds, first: PointCount, last: PointCount) {
  var header = Header { ..header_with([first]), tree: Octree.around(bounds) }
  header.counts[header.tree.last_level()] = last
  expect header.encode().size == header_bytes
  expect decode_header(header.encode()) == header
}

test "a directory reads back" (entries: List<Entry>) {
  directory = decode_directory(encode_directory(entries))
  expect List.filled_by(directory.size(), index => directory.entry(index)) == entries
}

test "a header with any bit flipped is refused" {
  for bit in 0..header_bytes * 8 {
    var bytes = header_with([1, 4]).encode()
    bytes[bit / 8] ^= u8(1) << (bit % 8)
    if bit < 64 {
      expect decode_header(bytes) fails :wrong_format
    } else {
      expect decode_header(bytes) fails :bad_header
    }
  }
}

test "a header with impossible counts is refused, even if its checksum is right" {
  expect decode_header(header_with([1, 0, 0, 0, 1]).encode()) fails :bad_header

  var bytes = header_with([1]).encode()
  bytes.truncate(header_bytes - checksum_bytes)
  bytes.store_le64(counts_at, u64.max_value())
  expect decode_header(seal(bytes)) fails :bad_header
}

test "a header or a directory that's cut short is refused" {
  expect decode_header([]) fails :wrong_format
  expect decode_header(header_with([1]).encode()[..header_bytes - 1]) fails :cut_in_header
  directory = encode_directory([Entry.of([7; 32])])
  expect decode_directory(directory[..each(0..32)]) fails :bad_directory
}

test "a header with decimals reads back, unless its bounds don't suit its frame" {
  span = Span { low: i32.min_value(), high: i32.min_value() + 3 }
  tree = Octree.around(Bounds { x: span, y: span, z: span })
  frame = Frame { places: 0, lowest: [0, -7, 999_999_999_996] }
  header = Header { ..header_with([1]), tree, frame }
  expect decode_header(header.encode()) == header

  beyond = Frame { ..frame, lowest: [0, -7, 999_999_999_997] }
  expect decode_header(Header { ..header, frame: beyond }.encode()) fails :bad_header
  expect decode_header(Header { ..header_with([1]), frame }.encode()) fails :bad_header
}
