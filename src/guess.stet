// Tells the two kinds of file that are easily mistaken for points, which have no header to go by.
import io
import ./layout

const batch_bytes = 64 << 10

pub fn is_ordered(file: io.File) -> Bool {
  var start = [u8(0); layout.decimal_header_bytes]
  size = file.read_at(0, edit start)
  layout.has_header(start[..size])
}

spec fn is_text_through(contents: [u8], end: Int) -> Bool {
  require end <= contents.size

  every at in 0..end { 9 <= contents[at] <= 13 or 32 <= contents[at] <= 254 }
}

// UTF-8 has no byte over 0xf4, and an export has no control characters but blanks and line ends.
spec fn may_be_in_export(byte: u8) -> Bool {
  byte <= 0xf4 and (byte >= ' ' or byte is '\t' | '\n' | '\r' | '\u{c}')
}

// Only the last byte may tell, but nearly every real point has one that does.
pub fn is_text(file: io.File) -> Bool {
  claim never uses files except [files.read]
  claim every contents: List<u8> {
    if succeeds and io.holds(file.name, contents) {
      result == (contents.size > 0 and is_text_through(contents, contents.size))
    }
  }

  // Whatever it says and wherever it stops, an export in UTF-8 is a text.
  claim every contents: List<u8> {
    if succeeds and io.holds(file.name, contents) and contents.size > 0 {
      result or any byte in contents { not may_be_in_export(byte) }
    }
  }

  var batch = List.filled(batch_bytes, u8(0)), at = 0
  loop {
    invariant every contents: List<u8> {
      if io.holds(file.name, contents) {
        0 <= at <= contents.size and is_text_through(contents, at)
      }
    }

    size = file.read_at(at, edit batch)

    // Counting is done by vector instructions, and stopping at the first isn't.
    if batch[..size].count(byte => byte is not 9..=13 | 32..=254) > 0 { return false }
    at += size
    if size < batch.size { return at > 0 }
  }
}
