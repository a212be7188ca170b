// Writes the ordered file, by gathering each level's pieces from all the chunks.
import cpu/simd512
import ./key { Key, Offset, key_bytes }
import ./layout { Entry, Header, PointCount }
import ./levels { Levels, Piece }
import ./narrow { narrow_bytes }
import ./octree { Level, Octree, max_levels }
import ./output { Output }
import ./point { record_bytes }
import ./relay { Page }

// The output, what its directory says, and the fingerprint of its points.
pub data Written { file: Output, entries: List<Entry> = [], fingerprint: u64 = 0 }

// A block of the output, which begins `skipped` points into a piece of its level.
data Source { level: Level, piece: Size, skipped: Size, count: Size }

pub fn write(levels: Levels, take file: Output) -> Written {
  header = header_of(levels)
  file.add(header.encode())
  file.add(List.filled(header.directory_bytes(), u8(0)))
  block_bytes = layout.points_per_block(header.point_count()) * record_bytes
  var written = relay.run(
    sources_of(levels, header),
    Written { file },
    (source, edit scratch, edit records) => {
      scratch.reserve(block_bytes)
      records.reserve(block_bytes)
      read_block(levels, source, edit scratch, edit records)
      (Entry.of(records.bytes()), point.fingerprint_of(records.bytes()))
    },
    (edit so_far, records, (entry, fingerprint)) => {
      so_far.file.add(records)
      so_far.entries.push(entry)
      so_far.fingerprint +%= fingerprint
    },
  )

  written.file.rewrite(layout.header_bytes, layout.encode_directory(written.entries))
  written
}

fn header_of(levels: Levels) -> Header {
  var counts = [PointCount(0); max_levels]
  for level in 0..=levels.tree.last_level() {
    for number in 0..levels.pieces_per_level() {
      counts[level] += levels.piece(level, number).count()
    }
  }

  Header { tree: levels.tree, counts }
}

fn sources_of(levels: Levels, header: Header) -> List<Source> {
  var sources = List<Source>()
  header.each_block(octree.finest_level, (_, block) => {
    var source = Source { level: block.level, piece: 0, skipped: 0, count: block.count }
    if sources.last() is some(before) and before.level == block.level {
      (source.piece, source.skipped) = (before.piece, before.skipped + before.count)
    }

    while source.skipped >= levels.piece(block.level, source.piece).count() {
      source.skipped -= levels.piece(block.level, source.piece).count()
      source.piece += 1
    }

    sources.push(source)
  })

  sources
}

fn read_block(levels: Levels, source: Source, edit scratch: Page, edit records: Page) {
  records.resize(source.count * record_bytes)
  var number = source.piece, done: Size = 0
  while done < source.count {
    var piece = levels.piece(source.level, number)
    if number == source.piece { piece.start += source.skipped }
    piece.end = min(piece.end, piece.start + source.count - done)
    if piece.count() > 0 {
      edit part = records.bytes()[done * record_bytes..(done + piece.count()) * record_bytes]
      read_piece(levels, piece, edit scratch, edit part)
    }

    done += piece.count()
    number += 1
  }
}

fn read_piece(levels: Levels, piece: Piece, edit scratch: Page, edit records: [u8]) {
  place = levels.spill.chunks[piece.chunk]
  if place.form is :pile(only) {
    for index in 0..piece.count() { levels.tree.point_of(only).store(edit records, index) }
    return
  }

  size = place.form.point_bytes()
  scratch.size = 0
  scratch.read_more(
    levels.spill.files[place.file],
    place.at + piece.start * size,
    piece.count() * size,
  )
  if place.form is :narrow(narrowing) {
    convert_keys<narrow_bytes>(
      levels.tree,
      scratch.bytes(),
      edit records,
      each => narrowing.widen(each),
    )
  } else {
    convert_keys<key_bytes>(levels.tree, scratch.bytes(), edit records, each => each)
  }
}

const lanes = 8

// This is `Octree.point_of`, for a row of keys at a time.
simd fn convert_keys<n>(tree: Octree, keys: [u8], edit records: [u8], widen: fn(Key) -> Key) {
  require records.size / record_bytes * n == keys.size

  simd512.enable()
  corner_record = tree.point_of(key.zero_key).record()
  var corner = [u32(0); 4 * lanes]
  for field in 0..4 * lanes { corner[field] = corner_record.load_le32(field % 4 * 4) }

  count = records.size / record_bytes
  for row in 0..count / lanes {
    stored = keys.chunk(row, lanes * n)
    var firsts = [u64(0); lanes], seconds = [u64(0); lanes]
    for lane in 0..lanes {
      Offset { x, y, z, value } = widen(key.load<n>(stored, lane)).offset()
      firsts[lane] = u64(x) | (u64(y) << 32)
      seconds[lane] = u64(z) | (u64(value) << 32)
    }

    edit converted = records.chunk(row, lanes * record_bytes)
    for half in 0..2 * lanes {
      converted.store_le64(
        8 * half,
        if half % 2 == 0 { firsts[half / 2] } else { seconds[half / 2] },
      )
    }

    for field in 0..4 * lanes {
      converted.store_le32(4 * field, converted.load_le32(4 * field) +% corner[field])
    }
  }

  for index in count / lanes * lanes..count {
    tree.point_of(widen(key.load<n>(keys, index))).store(edit records, index)
  }
}
