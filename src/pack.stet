// Turns lines of text into a file of point records.
import io
import ./envelope { Footer }
import ./frame { Extent, Frame }
import ./guess
import ./number { Places, max_places }
import ./output { Output }
import ./point { record_bytes }
import ./refusal { Refusal }
import ./relay { Page }
import ./xyz { Preceding, Parsed, byte_order_mark }

// A piece of a file is small enough to stay in one core's cache.
const piece_bytes = 256 << 10

// How far past a piece to read at first, to find the end of its last line.
const overhang_bytes = 128

// A text with no path is standard input. With no `places`, the file of points is plain.
pub fn pack(text_paths: [Path?], points_path: Path, places: Places? = none) {
  // A failed read never passes for the end of the text.
  claim if succeeds {
    io.Reader.fill never failed _ and io.File.read_at never failed _
  }

  claim if succeeds { io.File.read_exact never failed _ }

  // Nothing is saved over a file that was found to be text.
  claim if succeeds {
    guess.is_text never returned true and would_take never returned true
  }

  old_output = io.stat(points_path)

  // An Output can't be /dev/null, which is a way to just check texts.
  if old_output is some(stat) and stat.kind != :file {
    return io.save_with(points_path, _ => check_texts(text_paths, places))
  }

  if old_output is some(stat) { refuse_if_among(text_paths, stat) }
  refuse_if_text(points_path)
  output.save(points_path, refuse_if_text, (take packed) => pack_texts(text_paths, places, packed))
}

fn check_texts(text_paths: [Path?], places: Places?) {
  claim if succeeds { io.Reader.fill never failed _ }

  _ = each_text(text_paths, places, (text_path, edit tally) => {
    pack_stream(io.reader_or_stdin(text_path), edit tally, _ => {})
  })
}

fn pack_texts(text_paths: [Path?], places: Places?, take packed: Output) -> Output {
  claim if succeeds {
    io.Reader.fill never failed _ and io.File.read_at never failed _
  }

  claim if succeeds { io.File.read_exact never failed _ }

  if places is not none { packed.add(envelope.mark) }
  all = each_text(text_paths, places, (text_path, edit tally) => {
    pack_text(text_path, edit tally, edit packed)
  })

  if all.footer() is some(footer) { packed.add(footer.encode()) }
  packed
}

fn each_text<E>(
  text_paths: [Path?],
  places: Places?,
  read: fn(Path?, edit Tally) fails E,
) -> Tally {
  var tally = Tally { places }
  for text_path in text_paths {
    read(text_path, edit tally)
    tally.end_text()
  }

  tally
}

fn refuse_if_among(text_paths: [Path?], old_output: io.Stat) {
  for text, text_path in text_paths {
    if stat_of(text_path) is some(stat) and stat.is_same_file(old_output) {
      fail Refusal.input(text, :is_output)
    }
  }
}

fn stat_of(text_path: Path?) -> io.Stat? {
  if text_path is some(path) { return io.stat(path) }
  if Stdin.stat_file() is :ok(stat) { stat } else { none }
}

fn refuse_if_text(path: Path) {
  if io.stat(path) is some(stat) and stat.kind == :file {
    file = io.open(path)
    if guess.is_text(file) or would_take(file) { fail Refusal.output(:may_be_export) }
  }
}

// Whether a file that isn't empty can be packed, with some number of places. A line that's skipped
// can hold any bytes, so `guess.is_text` doesn't find all of those.
pub fn would_take(file: io.File) -> Bool {
  // A file that can't be read is never taken for one that can't be packed.
  claim if succeeds {
    io.Reader.fill never failed _ and io.File.read_exact never failed _
  }

  size = file.size()
  if size == 0 or file.read_exact(size - 1, 1) != "\n".bytes { return false }

  // Whole numbers also pack with zero places. The fewest that will do let points be furthest apart.
  for places in 0..=max_places {
    var tally = Tally { places }
    pack_stream(file.reader(), edit tally, _ => {}) catch e {
      match e {
        Refusal(:line(_, _, :too_many_places)) => continue
        io.Error(failure) => fail failure
        else => return false
      }
    }

    return true
  }

  false
}

// What one text has had so far.
data Seen {
  lines: Size = 0,
  has_heading: Bool = false,
  has_points: Bool = false,
  has_binary: Bool = false,
}

// How far the texts have been read.
data Tally {
  places: Places?,
  text: Size = 0,
  seen: Seen = Seen {},  // in the current text
  points: Size = 0,
  extent: Extent = Extent {},
}

fn Tally.add(edit self, parsed: Parsed, records: [u8]) {
  if @places is none and @points == 0 and records.starts_with(envelope.mark) {
    fail Refusal.input(@text, :starts_with_mark)
  }

  @refuse_if_wrong(parsed)
  @seen = Seen {
    lines: @seen.lines + parsed.lines,
    has_heading: @seen.has_heading or parsed.has_heading,
    has_points: @seen.has_points or parsed.points > 0,
    has_binary: @seen.has_binary or parsed.has_binary,
  }

  @points += parsed.points
  @extent = @extent.union(parsed.extent)
}

// `parsed` is of the lines that come next.
fn Tally.refuse_if_wrong(self, parsed: Parsed) {
  if parsed.mistake is some(mistake) {
    fail Refusal.line(@text, @seen.lines + parsed.lines, mistake)
  }
}

fn Tally.preceding(self) -> Preceding {
  Preceding { extent: @extent, has_begun: @seen.has_heading or @seen.has_points }
}

// A few records whose last byte is a line feed can pass for a heading or a comment.
fn Tally.refuse_if_records(self, text_size: Size) {
  if @seen.has_binary and not @seen.has_points and text_size % record_bytes == 0 {
    fail Refusal.input(@text, :may_be_points)
  }
}

fn Tally.footer(self) -> Footer? {
  Footer { frame: Frame.around(@extent, try @places), count: @points }
}

fn Tally.end_text(edit self) { (@text, @seen) = (@text + 1, Seen {}) }

type Progress { packed: Output, tally: Tally }

fn pack_text(text_path: Path?, edit tally: Tally, edit packed: Output) {
  file = open_regular(text_path) else return pack_stream(
    io.reader_or_stdin(text_path),
    edit tally,
    records => packed.add(records),
  )

  file.fail_if_changed(() => {
    // Some files don't give their size, and seem to be empty until they're read.
    if file.size() == 0 {
      pack_stream(file.reader(), edit tally, records => packed.add(records))
    } else {
      pack_file(file, piece_bytes, edit tally, edit packed)
    }
  })
}

// Returns none for what has to be read in order, such as a pipe.
fn open_regular(text_path: Path?) -> io.File? {
  path = text_path else return io.open_stdin()
  if io.stat(path) is some(stat) and stat.kind == :file { io.open(path) } else { none }
}

fn pack_file(file: io.File, piece_size: Size, edit tally: Tally, edit packed: Output) {
  require piece_size > 0

  size = file.size()
  start = xyz.first_line_at(file.read_exact(0, byte_order_mark.size) else [])
  places = tally.places
  var finished = relay.run(
    List.filled_by((size - start).ceil_div(piece_size), index => start + index * piece_size),
    Progress { packed: packed.take(), tally },
    (from, edit text, edit records) => {
      piece = Piece { from, to: min(from + piece_size, size), is_first: from == start }
      (piece, piece.parse(file, size, places, Preceding {}, edit text, edit records))
    },
    (edit so_far, records, (piece, parsed)) => {
      // A piece is parsed before the earlier ones are known. So if it's too far from them, or its
      // heading comes too late, it has to be parsed again to find the first wrong line.
      if not parsed.can_follow(so_far.tally.preceding()) {
        var text = Page {}, unused = Page {}
        again = piece.parse(file, size, places, so_far.tally.preceding(), edit text, edit unused)
        so_far.tally.refuse_if_wrong(again)

        // The same bytes would have had a wrong line this time, so they weren't the same.
        fail file.error(:changed)
      }

      so_far.tally.add(parsed, records)
      so_far.packed.add(records)
    },
  )

  (tally, packed) = (finished.tally, take finished.packed)
  tally.refuse_if_records(size)
}

// A range of a file. It owns the line after each of its line feeds, even past its own end.
data Piece { from: Size, to: Size, is_first: Bool }

fn Piece.parse(
  self,
  file: io.File,
  file_size: Size,
  places: Places?,
  preceding: Preceding,
  edit text: Page,
  edit records: Page,
) -> Parsed {
  (first, end) = @read_lines(file, file_size, edit text)
  parsed = xyz.parse_lines(text.bytes()[first..end], places, preceding, edit records.room)
  records.size = parsed.points * record_bytes
  parsed
}

// Returns where the piece's lines start and end in `text`. Of a line that's too long, it only reads
// enough to show that.
fn Piece.read_lines(self, file: io.File, file_size: Size, edit text: Page) -> (Size, Size) {
  own = @to - @from
  text.read_more(file, @from, min(own + overhang_bytes, file_size - @from))
  first = if @is_first { 0 } else { (text.bytes()[..own].find('\n') else return (0, 0)) + 1 }
  loop {
    if text.bytes()[own..].find('\n') is some(at) { return (first, own + at + 1) }
    next = @from + text.size
    if next == file_size or text.size - own > xyz.max_line_bytes { return (first, text.size) }
    text.read_more(file, next, min(text.size, file_size - next))
  }
}

fn pack_stream(take reader: io.Reader, edit tally: Tally, add: fn([u8]) fails io.Error) {
  _ = reader.fill(byte_order_mark.size)
  reader.skip(xyz.first_line_at(reader.buffered()))

  var records = List<u8>()
  loop {
    size = fill_whole_lines(edit reader)
    if size == 0 { return tally.refuse_if_records(reader.position()) }

    parsed =
      xyz.parse_lines(reader.buffered()[..size], tally.places, tally.preceding(), edit records)
    packed = records[..parsed.points * record_bytes]
    tally.add(parsed, packed)
    add(packed)
    reader.skip(size)
  }
}

// Reads until a line or the input ends, and returns how many of the buffered bytes are whole lines.
// Of a line that's too long, it only reads enough to show that.
fn fill_whole_lines(edit reader: io.Reader) -> Size {
  var searched: Size = 0
  while searched <= xyz.max_line_bytes and reader.fill(searched + 1) > searched {
    if reader.buffered()[searched..].find_last('\n') is some(at) { return searched + at + 1 }
    searched = reader.buffered().size
  }

  searched
}
