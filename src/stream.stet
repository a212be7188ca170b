// Parses a text in order, on one core, which is the only way to read a pipe.
import io
import ./point { record_bytes }
import ./tally { Tally }
import ./xyz { byte_order_mark }

// Passes on each batch of whole lines with their records, and returns the size of the text.
pub fn parse(
  take reader: io.Reader,
  edit tally: Tally,
  visit: fn([u8], [u8]) fails io.Error,
) -> Size {
  _ = reader.fill(byte_order_mark.size)
  reader.skip(xyz.first_line_at(reader.buffered()))

  var records = List<u8>()
  loop {
    size = fill_whole_lines(edit reader)
    if size == 0 { return reader.position() }

    lines = reader.buffered()[..size]
    parsed = xyz.parse_lines(lines, tally.places, tally.preceding(), edit records)
    packed = records[..parsed.points * record_bytes]
    tally.add(parsed, packed)
    visit(lines, packed)
    reader.skip(size)
  }
}

// Reads until a line or the input ends, and returns how many of the buffered bytes are whole lines.
// Of a line that's too long, it only reads enough to show that.
fn fill_whole_lines(edit reader: io.Reader) -> Size {
  var searched: Size = 0
  while searched <= xyz.max_line_bytes and reader.fill(searched + 1) > searched {
    if reader.buffered()[searched..].find_last('\n') is some(at) { return searched + at + 1 }
    searched = reader.buffered().size
  }

  searched
}
