// Tells the two kinds of file that are easily mistaken for plain points: texts and ordered files.
import io
import ./layout
import ./number { max_places }
import ./point { record_bytes }
import ./refusal { Refusal }
import ./stream
import ./tally { Tally }

const batch_bytes = 64 << 10

pub fn is_ordered(file: io.File) -> Bool {
  var start = [u8(0); layout.decimal_header_bytes]
  size = file.read_at(0, edit start)
  layout.has_header(start[..size])
}

// This is what protects an export: `pack` won't replace a file that looks like text, and `build`
// won't take one for points.
pub fn looks_like_text(file: io.File) -> Bool {
  claim if succeeds and not result {
    has_only_text_bytes returned false and can_be_packed returned false
  }

  claim if succeeds {
    result == (has_only_text_bytes returned true or can_be_packed returned true)
  }

  has_only_text_bytes(file) or can_be_packed(file)
}

spec fn is_text_through(contents: [u8], end: Int) -> Bool {
  require end <= contents.size

  every at in 0..end { 9 <= contents[at] <= 13 or 32 <= contents[at] <= 254 }
}

// UTF-8 has no byte over 0xf4, and an export has no control characters but blanks and line ends.
spec fn may_be_in_export(byte: u8) -> Bool {
  byte <= 0xf4 and (byte >= ' ' or byte is '\t' | '\n' | '\r' | '\u{c}')
}

// Only the last byte may tell, but nearly every real point has one that does.
fn has_only_text_bytes(file: io.File) -> Bool {
  claim never uses files except [files.read]
  claim every contents: List<u8> {
    if succeeds and io.holds(file.name, contents) {
      result == (contents.size > 0 and is_text_through(contents, contents.size))
    }
  }

  // Whatever it says and wherever it stops, an export in UTF-8 is a text.
  claim every contents: List<u8> {
    if succeeds and io.holds(file.name, contents) and contents.size > 0 {
      result or any byte in contents { not may_be_in_export(byte) }
    }
  }

  var batch = List.filled(batch_bytes, u8(0)), at = 0
  loop {
    invariant every contents: List<u8> {
      if io.holds(file.name, contents) {
        0 <= at <= contents.size and is_text_through(contents, at)
      }
    }

    size = file.read_at(at, edit batch)

    // Counting is done by vector instructions, and stopping at the first isn't.
    if batch[..size].count(byte => byte is not 9..=13 | 32..=254) > 0 { return false }
    at += size
    if size < batch.size { return at > 0 }
  }
}

// Whether a file that isn't empty can be packed, with some number of places. A line that's skipped
// can hold any bytes, so `has_only_text_bytes` doesn't find all of those.
fn can_be_packed(file: io.File) -> Bool {
  // A file that can't be read is never taken for one that can't be packed.
  claim if succeeds {
    io.Reader.fill never failed _ and io.File.read_exact never failed _
  }

  size = file.size()
  if size == 0 or file.read_exact(size - 1, 1) != "\n".bytes { return false }

  // Whole numbers also pack with zero places. The fewest that will do let points be furthest apart.
  for places in 0..=max_places {
    var tally = Tally { places }, clues = Clues {}
    parsed_size = stream.parse(file.reader(), edit tally, (lines, records) => {
      clues.add(Clues.of(lines, records))
    }) catch e {
      match e {
        Refusal(:line(_, _, :too_many_places)) => continue
        io.Error(failure) => fail failure
        else => return false
      }
    }

    return not clues.suggest_points(parsed_size)
  }

  false
}

// The rule has one exception. A few points whose last byte is a line feed can read as a heading or
// comments, and `build` has to take those. So `pack` refuses a text that may be such points, which
// it knows by these clues from its lines.
pub data Clues {
  has_soundings: Bool = false,
  has_binary: Bool = false,  // a byte 0 or 255, which nearly every point has
}

// `records` are what the lines were packed into. One sounding settles it, so usual lines aren't
// searched.
pub fn Clues.of(lines: [u8], records: [u8]) -> Clues {
  if records.size > 0 { return Clues { has_soundings: true } }
  Clues { has_binary: lines.has(0) or lines.has(255) }
}

pub fn Clues.add(edit self, more: Clues) {
  @has_soundings = @has_soundings or more.has_soundings
  @has_binary = @has_binary or more.has_binary
}

pub fn Clues.suggest_points(self, text_size: Size) -> Bool {
  @has_binary and not @has_soundings and text_size % record_bytes == 0
}
