// Writes the ordered file, by gathering each level's pieces from all the chunks.
import cpu/simd512
import ./frame { Frame }
import ./key { Key, Offset, key_bytes }
import ./layout { Entry, Header, PointCount }
import ./levels { Levels, Piece }
import ./narrow { narrow_bytes }
import ./octree { Level, Octree, max_levels }
import ./output { Output }
import ./point { record_bytes }
import ./relay { Page }

// The output, what its directory says, and the fingerprint of its points.
pub data Written { file: Output, entries: List<Entry> = [], fingerprint: u64 = 0 }

// A block of the output, which begins `skipped` points into a piece of its level.
data Source { level: Level, piece: Size, skipped: Size, count: Size }

pub fn write(levels: Levels, frame: Frame?, take file: Output) -> Written {
  header = header_of(levels, frame)
  file.add(header.encode())
  file.add(List.filled(header.directory_bytes(), u8(0)))
  block_bytes = layout.points_per_block(header.point_count()) * record_bytes
  var written = relay.run(
    sources_of(levels, header),
    Written { file },
    (source, edit scratch, edit records) => {
      scratch.reserve(block_bytes)
      records.reserve(block_bytes)
      read_block(levels, source, edit scratch, edit records)
      (Entry.of(records.bytes()), point.fingerprint_of(records.bytes()))
    },
    (edit so_far, records, (entry, fingerprint)) => {
      so_far.file.add(records)
      so_far.entries.push(entry)
      so_far.fingerprint +%= fingerprint
    },
  )

  written.file.rewrite(header.size(), layout.encode_directory(written.entries))
  written
}

fn header_of(levels: Levels, frame: Frame?) -> Header {
  var counts = [PointCount(0); max_levels]
  for level in 0..=levels.tree.last_level() {
    for number in 0..levels.pieces_per_level() {
      counts[level] += levels.piece(level, number).count()
    }
  }

  Header { tree: levels.tree, counts, frame }
}

fn sources_of(levels: Levels, header: Header) -> List<Source> {
  var sources = List<Source>()
  header.each_block(octree.finest_level, (_, block) => {
    var source = Source { level: block.level, piece: 0, skipped: 0, count: block.count }
    if sources.last() is some(before) and before.level == block.level {
      (source.piece, source.skipped) = (before.piece, before.skipped + before.count)
    }

    while source.skipped >= levels.piece(block.level, source.piece).count() {
      source.skipped -= levels.piece(block.level, source.piece).count()
      source.piece += 1
    }

    sources.push(source)
  })

  sources
}

fn read_block(levels: Levels, source: Source, edit scratch: Page, edit records: Page) {
  records.resize(source.count * record_bytes)
  var number = source.piece, done: Size = 0
  while done < source.count {
    var piece = levels.piece(source.level, number)
    if number == source.piece { piece.start += source.skipped }
    piece.end = min(piece.end, piece.start + source.count - done)
    if piece.count() > 0 {
      edit part = records.bytes()[done * record_bytes..(done + piece.count()) * record_bytes]
      read_piece(levels, piece, edit scratch, edit part)
    }

    done += piece.count()
    number += 1
  }
}

fn read_piece(levels: Levels, piece: Piece, edit scratch: Page, edit records: [u8]) {
  location = levels.spill.chunks[piece.chunk]
  if location.form is :pile(only) {
    for index in 0..piece.count() { levels.tree.point_of(only).store(edit records, index) }
    return
  }

  size = location.form.point_bytes()
  scratch.size = 0
  scratch.read_more(
    levels.spill.files[location.file],
    location.at + piece.start * size,
    piece.count() * size,
  )
  if location.form is :narrow(narrowing) {
    convert_keys<narrow_bytes>(
      levels.tree,
      scratch.bytes(),
      edit records,
      each => narrowing.widen(each),
    )
  } else {
    convert_keys<key_bytes>(levels.tree, scratch.bytes(), edit records, each => each)
  }
}

const lanes = 8

// This is `Octree.point_of`, for a row of keys at a time.
simd fn convert_keys<n>(tree: Octree, keys: [u8], edit records: [u8], widen: fn(Key) -> Key) {
  require records.size / record_bytes * n == keys.size
  claim every index, stored in key.keys_in<n>(keys) {
    point.points_in(records)[index] == tree.point_of(widen(stored))
  }

  simd512.enable()
  corner = corner_row(tree)
  count = records.size / record_bytes
  for row in 0..count / lanes {
    invariant every index in 0..row * lanes {
      point.points_in(records)[index] == tree.point_of(widen(key.keys_in<n>(keys)[index]))
    }

    spec (before, from, to) = (records, row * lanes, (row + 1) * lanes)
    convert_row<n>(
      tree,
      corner,
      keys.chunk(row, lanes * n),
      edit records.chunk(row, lanes * record_bytes),
      widen,
    )
    proof {
      key.keys_of_a_part<n>(keys, from, to)
      point.points_of_a_part(records, from, to)
      point.points_of_a_part(records, 0, from)
      point.points_of_a_part(before, 0, from)
      prove every index in from..to {
        point.points_in(records)[index] == tree.point_of(widen(key.keys_in<n>(keys)[index]))
      } by {
        prove point.points_in(records)[index]
          == point.points_in(records[from * 16..to * 16])[index - from]
        prove key.keys_in<n>(keys)[index] == key.keys_in<n>(keys[from * n..to * n])[index - from]
      }
    }
  }

  for index in count / lanes * lanes..count {
    invariant every done in 0..index {
      point.points_in(records)[done] == tree.point_of(widen(key.keys_in<n>(keys)[done]))
    }

    tree.point_of(widen(key.load<n>(keys, index))).store(edit records, index)
  }
}

// The record of the root cube's lowest corner, once for each lane.
inline fn corner_row(tree: Octree) -> [u32; 4 * lanes] {
  claim is_corner_row(tree, result)

  record = tree.point_of(key.zero_key).record()
  var corner = [u32(0); 4 * lanes]
  for field in 0..4 * lanes { corner[field] = record.load_le32(field % 4 * 4) }
  corner
}

spec fn is_corner_row(tree: Octree, corner: [u32; 4 * lanes]) -> Bool {
  every lane in 0..lanes {
    corner[4 * lane] == u32.wrap(tree.bounds.x.low)
      and corner[4 * lane + 1] == u32.wrap(tree.bounds.y.low)
      and corner[4 * lane + 2] == u32.wrap(tree.bounds.z.low)
      and corner[4 * lane + 3] == 0
  }
}

inline fn convert_row<n>(
  tree: Octree,
  corner: [u32; 4 * lanes],
  keys: [u8],
  edit records: [u8],
  widen: fn(Key) -> Key,
) {
  require keys.size == lanes * n, records.size == lanes * record_bytes
  proved require is_corner_row(tree, corner)
  claim every lane in 0..lanes {
    point.points_in(records)[lane] == tree.point_of(widen(key.keys_in<n>(keys)[lane]))
  }

  var firsts = [u64(0); lanes], seconds = [u64(0); lanes]
  for lane in 0..lanes {
    invariant every done in 0..lane {
      widen(key.keys_in<n>(keys)[done]).offset() == unpacked(firsts[done], seconds[done])
    }

    Offset { x, y, z, value } = widen(key.load<n>(keys, lane)).offset()
    firsts[lane] = u64(x) | (u64(y) << 32)
    seconds[lane] = u64(z) | (u64(value) << 32)
  }

  store_row(firsts, seconds, corner, edit records)
}

spec fn unpacked(first: u64, second: u64) -> Offset {
  Offset {
    x: u32.wrap(first),
    y: u32.wrap(first >> 32),
    z: u32.wrap(second),
    value: u32.wrap(second >> 32),
  }
}

// Stores the two halves of each offset side by side, and adds the corner to them.
inline fn store_row(
  firsts: [u64; lanes],
  seconds: [u64; lanes],
  corner: [u32; 4 * lanes],
  edit records: [u8],
) {
  require records.size == lanes * record_bytes
  claim every lane in 0..lanes {
    offset = unpacked(firsts[lane], seconds[lane])
    records.load_le32(16 * lane) == offset.x +% corner[4 * lane]
      and records.load_le32(16 * lane + 4) == offset.y +% corner[4 * lane + 1]
      and records.load_le32(16 * lane + 8) == offset.z +% corner[4 * lane + 2]
      and records.load_le32(16 * lane + 12) == offset.value +% corner[4 * lane + 3]
  }

  for half in 0..2 * lanes {
    invariant every done in 0..half {
      records.load_le64(8 * done)
        == if done % 2 == 0 { firsts[done / 2] } else { seconds[done / 2] }
    }

    records.store_le64(8 * half, if half % 2 == 0 { firsts[half / 2] } else { seconds[half / 2] })
  }

  spec before = records
  for field in 0..4 * lanes {
    invariant every done in 0..field {
      records.load_le32(4 * done) == before.load_le32(4 * done) +% corner[done]
    }

    invariant every left in field..4 * lanes {
      records.load_le32(4 * left) == before.load_le32(4 * left)
    }

    records.store_le32(4 * field, records.load_le32(4 * field) +% corner[field])
  }
}
