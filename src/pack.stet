// Turns lines of text into a file of point records.
import io
import ./envelope
import ./guess { Clues }
import ./number { Places }
import ./output { Output }
import ./pieces
import ./refusal { Refusal }
import ./stream
import ./tally { Tally }

// A text with no path is standard input. With no `places`, the file of points is plain.
pub fn pack(text_paths: [Path?], points_path: Path, places: Places? = none) {
  // A failed read never passes for the end of the text.
  claim if succeeds {
    io.Reader.fill never failed _ and io.File.read_at never failed _
  }

  claim if succeeds { io.File.read_exact never failed _ }

  // Nothing is saved over a file that was found to be text.
  claim if succeeds { guess.looks_like_text never returned true }

  old_output = io.stat(points_path)

  // An Output can't be /dev/null, which is a way to just check texts.
  if old_output is some(stat) and stat.kind != :file {
    return io.save_with(points_path, _ => check_texts(text_paths, places))
  }

  if old_output is some(stat) { refuse_if_among(text_paths, stat) }
  refuse_if_text(points_path)
  output.save(points_path, refuse_if_text, (take packed) => pack_texts(text_paths, places, packed))
}

fn refuse_if_among(text_paths: [Path?], old_output: io.Stat) {
  for text, text_path in text_paths {
    if stat_of(text_path) is some(stat) and stat.is_same_file(old_output) {
      fail Refusal.input(text, :is_output)
    }
  }
}

fn stat_of(text_path: Path?) -> io.Stat? {
  if text_path is some(path) { return io.stat(path) }
  if Stdin.stat_file() is :ok(stat) { stat } else { none }
}

fn refuse_if_text(path: Path) {
  if io.stat(path) is some(stat) and stat.kind == :file and guess.looks_like_text(io.open(path)) {
    fail Refusal.output(:may_be_export)
  }
}

// With no output to fill, every text is read in order.
fn check_texts(text_paths: [Path?], places: Places?) {
  claim if succeeds { io.Reader.fill never failed _ }

  _ = each_text(text_paths, places, (text_path, edit tally) => {
    pack_stream(io.reader_or_stdin(text_path), edit tally, _ => {})
  })
}

fn pack_texts(text_paths: [Path?], places: Places?, take packed: Output) -> Output {
  claim if succeeds {
    io.Reader.fill never failed _ and io.File.read_at never failed _
  }

  claim if succeeds { io.File.read_exact never failed _ }

  if places is not none { packed.add(envelope.mark) }
  all = each_text(text_paths, places, (text_path, edit tally) => {
    pack_text(text_path, edit tally, edit packed)
  })

  if all.footer() is some(footer) { packed.add(footer.encode()) }
  packed
}

fn each_text<E>(
  text_paths: [Path?],
  places: Places?,
  read: fn(Path?, edit Tally) fails E,
) -> Tally {
  var tally = Tally { places }
  for text_path in text_paths {
    read(text_path, edit tally)
    tally.end_text()
  }

  tally
}

fn pack_text(text_path: Path?, edit tally: Tally, edit packed: Output) {
  file = open_regular(text_path) else return pack_stream(
    io.reader_or_stdin(text_path),
    edit tally,
    records => packed.add(records),
  )

  file.fail_if_changed(() => {
    // Some files don't give their size, and seem to be empty until they're read.
    if file.size() == 0 {
      pack_stream(file.reader(), edit tally, records => packed.add(records))
    } else {
      pack_file(file, pieces.piece_bytes, edit tally, edit packed)
    }
  })
}

// Returns none for what has to be read in order, such as a pipe.
fn open_regular(text_path: Path?) -> io.File? {
  path = text_path else return io.open_stdin()
  if io.stat(path) is some(stat) and stat.kind == :file { io.open(path) } else { none }
}

fn pack_stream(take reader: io.Reader, edit tally: Tally, add: fn([u8]) fails io.Error) {
  var clues = Clues {}
  size = stream.parse(reader, edit tally, (lines, records) => {
    clues.add(Clues.of(lines, records))
    add(records)
  })

  if clues.suggest_points(size) { fail Refusal.input(tally.text, :may_be_points) }
}

fn pack_file(file: io.File, piece_size: Size, edit tally: Tally, edit packed: Output) {
  size = file.size()
  clues = pieces.pack(file, size, piece_size, edit tally, edit packed)
  if clues.suggest_points(size) { fail Refusal.input(tally.text, :may_be_points) }
}
