import system { FakeDisk }
import ./octree { Octree, max_levels }
import ./point

with Fs, Disk, FileInfo, FileControl = FakeDisk.new()

fn file_of(bytes: [u8]) -> io.File {
  io.save("file", bytes)
  io.open("file")
}

test "a text isn't empty, and has only bytes from 9 to 13 and from 32 to 254" {
  for byte in 0..256 {
    expect has_only_text_bytes(file_of([u8(byte)])) == (9 <= byte <= 13 or 32 <= byte <= 254)
  }

  expect has_only_text_bytes(
    file_of(each("\u{feff}", "\u{feff}1", "1\u{feff}", "\u{feff}\u{feff}"))
  )
  expect has_only_text_bytes(file_of("\u{feff}".bytes[..2]))
  expect not has_only_text_bytes(file_of(each("", "\u{feff}\u{0}")))
}

test "one byte that isn't a text's is found, however late it comes" {
  text = "1".repeat(each(1, 2) * batch_bytes + each(-1, 0, 1))
  expect has_only_text_bytes(file_of(text))
  expect not has_only_text_bytes(file_of(concat([text, "\u{0}", each("", "1")])))
}

test "points are told from text without reading them all" {
  expect not has_only_text_bytes(file_of(List.filled(10 * batch_bytes, u8(0))))
  expect Disk.read_at_yielding.calls.size + Disk.read_at.calls.size <= 2
}

test "an ordered file needs its whole header, with no byte changed" {
  counts = [layout.PointCount(0); max_levels]
  header = layout.Header { tree: Octree.around(point.nowhere), counts }.encode()
  expect is_ordered(file_of(header))
  for at in 0..header.size {
    var changed = copy header
    changed[at] ^= 1
    expect not is_ordered(file_of(changed)) and not is_ordered(file_of(header[..at]))
  }
}

test "a right checksum doesn't make an ordered file without the first eight bytes" {
  var bytes = List.filled(layout.header_bytes - 4, u8(0))
  bytes.put_le32(layout.checksum_of(bytes))
  expect not is_ordered(file_of(bytes))
}
