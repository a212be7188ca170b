// Tells the two kinds of file that are easily mistaken for points, which have no header to go by.
import io
import ./layout
import ./xyz { byte_order_mark }

const text_bytes = ascii_set_where(byte => byte is 9..=13 | 32..=126)
const batch_bytes = 64 << 10

pub fn is_ordered(file: io.File) -> Bool {
  var start = [u8(0); layout.decimal_header_bytes]
  size = file.read_at(0, edit start)
  layout.has_header(start[..size])
}

spec fn mark_size(contents: [u8]) -> Int {
  if contents.size >= 3 and contents[..3] == [0xef, 0xbb, 0xbf] { 3 } else { 0 }
}

spec fn is_text_through(contents: [u8], end: Int) -> Bool {
  require end <= contents.size

  every at in mark_size(contents)..end { 9 <= contents[at] <= 13 or 32 <= contents[at] <= 126 }
}

// UTF-8 has no byte over 0xf4, and an export has no control characters but blanks and line ends.
spec fn may_be_in_export(byte: u8) -> Bool {
  byte <= 0xf4 and (byte >= ' ' or byte is '\t' | '\n' | '\r' | '\u{c}')
}

// Only the last byte may tell, but among real points one of the first few does.
pub fn is_text(file: io.File) -> Bool {
  claim never uses files except [files.read]
  claim every contents: List<u8> {
    if succeeds and io.holds(file.name, contents) {
      result == (contents.size > 0 and is_text_through(contents, contents.size))
    }
  }

  // Whatever it says and wherever it stops, an export in UTF-8 is a text.
  claim every contents: List<u8> {
    if succeeds and io.holds(file.name, contents) and contents.size > 0 {
      result or any byte in contents { not may_be_in_export(byte) }
    }
  }

  has_mark = file.read_exact(0, byte_order_mark.size) == byte_order_mark
  var batch = List.filled(batch_bytes, u8(0)), at = if has_mark { byte_order_mark.size } else { 0 }
  loop {
    invariant every contents: List<u8> {
      if io.holds(file.name, contents) {
        mark_size(contents) <= at <= contents.size and is_text_through(contents, at)
      }
    }

    size = file.read_at(at, edit batch)
    if batch[..size].skip(0, text_bytes) < size { return false }
    at += size
    if size < batch.size { return at > 0 }
  }
}
