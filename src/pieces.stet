// Packs a text that's in a regular file on all cores, by cutting it into pieces.
import io
import ./guess { Clues }
import ./number { Places }
import ./output { Output }
import ./point { record_bytes }
import ./relay { Page }
import ./tally { Tally }
import ./xyz { Parsed, Preceding, byte_order_mark }

// A piece of a file is small enough to stay in one core's cache.
pub const piece_bytes = 256 << 10

// How far past a piece to read at first, to find the end of its last line.
pub const overhang_bytes = 128

type Progress { packed: Output, tally: Tally, clues: Clues = Clues {} }

// `size` is the file's. Returns the clues from all of its lines.
pub fn pack(
  file: io.File,
  size: Size,
  piece_size: Size,
  edit tally: Tally,
  edit packed: Output,
) -> Clues {
  require piece_size > 0

  start = xyz.first_line_at(file.read_exact(0, byte_order_mark.size) else [])
  places = tally.places
  var finished = relay.run(
    List.filled_by((size - start).ceil_div(piece_size), index => start + index * piece_size),
    Progress { packed: packed.take(), tally },
    (from, edit text, edit records) => {
      piece = Piece { from, to: min(from + piece_size, size), is_first: from == start }
      (piece, piece.parse(file, size, places, Preceding {}, edit text, edit records))
    },
    (edit so_far, records, (piece, (parsed, clues))) => {
      // A piece is parsed before the earlier ones are known. So if it's too far from them, or its
      // heading comes too late, it has to be parsed again to find the first wrong line.
      if not parsed.can_follow(so_far.tally.preceding()) {
        var text = Page {}, unused = Page {}
        (again, _) =
          piece.parse(file, size, places, so_far.tally.preceding(), edit text, edit unused)
        so_far.tally.refuse_if_wrong(again)

        // The same bytes would have had a wrong line this time, so they weren't the same.
        fail file.error(:changed)
      }

      so_far.tally.add(parsed, records)
      so_far.clues.add(clues)
      so_far.packed.add(records)
    },
  )

  (tally, packed) = (finished.tally, take finished.packed)
  finished.clues
}

// A range of a file. It owns the line after each of its line feeds, even past its own end.
data Piece { from: Size, to: Size, is_first: Bool }

fn Piece.parse(
  self,
  file: io.File,
  file_size: Size,
  places: Places?,
  preceding: Preceding,
  edit text: Page,
  edit records: Page,
) -> (Parsed, Clues) {
  (first, end) = @read_lines(file, file_size, edit text)
  lines = text.bytes()[first..end]
  parsed = xyz.parse_lines(lines, places, preceding, edit records.room)
  records.size = parsed.points * record_bytes
  (parsed, Clues.of(lines, records.bytes()))
}

// Returns where the piece's lines start and end in `text`. Of a line that's too long, it only reads
// enough to show that.
fn Piece.read_lines(self, file: io.File, file_size: Size, edit text: Page) -> (Size, Size) {
  own = @to - @from
  text.read_more(file, @from, min(own + overhang_bytes, file_size - @from))
  first = if @is_first { 0 } else { (text.bytes()[..own].find('\n') else return (0, 0)) + 1 }
  loop {
    if text.bytes()[own..].find('\n') is some(at) { return (first, own + at + 1) }
    next = @from + text.size
    if next == file_size or text.size - own > xyz.max_line_bytes { return (first, text.size) }
    text.read_more(file, next, min(text.size, file_size - next))
  }
}
