// Turns lines of text into a file of point records.
import io
import ./point { record_bytes }
import ./xyz { Mistake, Parsed }

pub data BadLine { number: Size, mistake: Mistake }

const byte_order_mark: [u8; 3] = [0xef, 0xbb, 0xbf]

// Reads standard input if there's no `text_path`.
pub fn pack(text_path: Path?, points_path: Path) {
  io.save_with(points_path, add => pack_stream(io.reader_or_stdin(text_path), add))
}

fn pack_stream(take reader: io.Reader, add: fn([u8]) fails io.Error) {
  if reader.fill(byte_order_mark.size) > 0 and reader.buffered().starts_with(byte_order_mark) {
    reader.skip(byte_order_mark.size)
  }

  var records = List<u8>(), lines: Size = 0
  loop {
    size = fill_whole_lines(edit reader)
    if size == 0 { return }

    parsed = xyz.parse_lines(reader.buffered()[..size], edit records)
    count_lines(edit lines, parsed)
    add(records[..parsed.points * record_bytes])
    reader.skip(size)
  }
}

// Reads until a line or the input ends, and returns how many of the buffered bytes are whole lines.
fn fill_whole_lines(edit reader: io.Reader) -> Size {
  var searched: Size = 0
  while reader.fill(searched + 1) > searched {
    if reader.buffered()[searched..].find_last('\n') is some(at) { return searched + at + 1 }
    searched = reader.buffered().size
  }

  searched
}

fn count_lines(edit lines: Size, parsed: Parsed) {
  lines += parsed.lines
  if parsed.mistake is some(mistake) { fail BadLine { number: lines, mistake } }
}
