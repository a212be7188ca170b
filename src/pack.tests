import sim
import system { FakeDisk, FakeStdin }
import ./helpers { goes_on_after_return, records_of, text_of }
import ./number
import ./pieces { overhang_bytes, piece_bytes }
import ./point { Point }
import ./xyz { Mistake, byte_order_mark }

with Fs, Disk, FileInfo, FileControl = FakeDisk.new(), Stdin = FakeStdin.new("")

fn model_pack() {
  text = io.read("text")
  lines = (text.strip_prefix(byte_order_mark) else text).split('\n').list()
  var others = 0
  io.save_with(
    "points",
    add => for index, line in lines {
      number = index + 1
      if number == lines.size and 0 < line.size <= 65_536 { fail Refusal.line(0, number, :unended) }

      if line.size > 65_536 { fail Refusal.line(0, number, :too_long) }
      word = line.words().first() else continue
      if word[0] == '#' {
        if goes_on_after_return(line) { fail Refusal.line(0, number, :carriage_return) }
        continue
      }

      others += 1
      if others == 1 and line.all(byte => byte is not '0'..='9') { continue }
      found = xyz.parse(line) catch mistake { fail Refusal.line(0, number, mistake) }
      if found is some(each) { add(each.wrapped().record()) }
    },
  )
}

type Outcome = packed(List<u8>) | refused(line: Size, Mistake) | may_be_points

fn outcome_of(work: fn() fails Refusal | io.Error) -> Outcome {
  work() catch Refusal(refusal) {
    match refusal {
      :line(0, number, mistake) => return :refused(number, mistake)
      :input(0, :may_be_points) => return :may_be_points
      else => fail refusal
    }
  }

  :packed(io.read("points"))
}

// Packs a text both in pieces and in order, which have to agree.
fn outcome_for(text: [u8], piece_size: Size, places: Places? = none) -> Outcome {
  io.save("text", text)
  var of_pieces = Tally { places }, of_stream = Tally { places }
  in_pieces = outcome_of(() => {
    output.save(
      "points",
      _ => {},
      (take packed) => {
        pack_file(io.open("text"), piece_size, edit of_pieces, edit packed)
        packed
      },
    )
  })

  expect in_pieces == outcome_of(() => {
    io.save_with("points", add => pack_stream(io.reader("text"), edit of_stream, add))
  })

  expect in_pieces is :refused(_, _) or of_pieces == of_stream
  in_pieces
}

fn expect_model_outcome(text: [u8], piece_size: Size) {
  expect outcome_for(text, piece_size) == outcome_of(model_pack)
}

type FewPoints = List<Point> where it.size <= 12

// This knows the points that the text was made from, so it needs no parser to say what's right.
test "a copy that stops at any byte gives the points of its whole lines, or is refused" (
  points: FewPoints,
  piece_size: u8,
) {
  mark = sim.one_of([List<u8>(), byte_order_mark.list()])
  whole = text_of(points).replace("\n", sim.one_of(["\n", "\r\n", " \n"]))
  copied = whole[..Sim.below(whole.size + 1)]
  ended = copied.count(byte => byte == '\n')
  outcome = outcome_for(concat([mark, copied]), 1 + Int(piece_size))
  if copied.is_empty() or copied.ends_with("\n") {
    expect outcome == :packed(records_of(points[..ended]))
  } else {
    expect outcome is :refused(number, _) and number == ended + 1
  }
}

test "wherever a text is cut, it packs as it does line by line" (lines: u8, piece_size: u8) {
  var text = sim.one_of([List<u8>(), byte_order_mark.list()])
  for n in 0..lines % 20 {
    padding = " ".repeat(sim.one_of([0, 0, 0, Sim.below(3 * overhang_bytes)]))
    sounding = "{n} -2 {padding}3 4"
    good = ["", sounding, sounding, "#{sounding}", "{padding}# a note"]
    text.extend(
      if Sim.below(30) == 0 { sim.one_of(["1 2", "#\r{sounding}"]) } else { sim.one_of(good) }
    )
    text.extend(sim.one_of(["\n", "\r\n"]))
  }

  text.extend(sim.one_of(["", "", "7 8 9", "7 8", " ", "\r", "#"]))
  expect_model_outcome(text, 1 + Int(piece_size))
}

// A piece by itself can't tell whether its first line is the text's first.
test "any four lines have a heading just where they do line by line, wherever the text is cut" {
  arrangement = each(0..4.pow(4))
  kinds = ["\n", "# 1 2 3\n", "x y z\n", "4 5 6\n"]
  text = List.filled_by(4, at => kinds[(arrangement >> (2 * at)) % 4]).join("")
  for piece_size in [1, 7, 13, 99] { expect_model_outcome(text, piece_size) }
}

test "a text's heading may come after many pieces, and many reads of a pipe" {
  notes = "# a note\n".repeat(piece_bytes / 4)
  expect outcome_for("{notes}x y z\n{notes}1 2 3\n", piece_bytes)
    == :packed(records_of([Point { x: 1, y: 2, z: 3 }]))
  expect outcome_for("{each("x y z", "1 2 3")}\n{notes}x y z\n", piece_bytes)
    == :refused(piece_bytes / 4 + 2, :coordinate)
}

test "a text may be points just if it has no sounding, a byte 0 or 255, and the size of points" {
  (before, after) = each(("#", ""), ("\u{feff}x", ""), ("1 2 3\n#", ""), ("#", "1 2 3\n"))
  (size, piece_size) = (each(32, 33), each(5, 99))
  for byte in 0..256 {
    if before.ends_with("x") and u8(byte).is_digit() { continue }  // That would be no heading.
    start = concat([before, [u8(byte)], "\n", after])
    text = concat([start, "#\n".pad_start(size - start.size)])
    expected: Outcome = if text.contains("1 2 3") {
      :packed(records_of([Point { x: 1, y: 2, z: 3 }]))
    } else if byte is 0 | 255 and size == 32 {
      :may_be_points
    } else {
      :packed([])
    }

    expect outcome_for(text, piece_size) == expected
  }
}

test "a byte-order mark is only dropped at the start" {
  expect_model_outcome(byte_order_mark, 1)
  last = each("4 5 6", "4 5 6\n")
  expect_model_outcome(concat([byte_order_mark, "1 2 3\n", byte_order_mark, last]), each(1..12))
}

test "a line is called too long just when it is, ended or not, wherever the text is cut" {
  size = xyz.max_line_bytes + each(-1, 0, 1, 200_000)
  (first, second) =
    each(("1 2 3\n", "4 5 6"), ("1 2 3\n", "#"), ("1 2 3\n", "#\r4"), ("# one\n", "x y z"))
  text = concat([first, second.pad_start(size), each("", "\n7 8 9\n")])
  expect_model_outcome(text, each(1000, xyz.max_line_bytes + 6, piece_bytes))
  expect (outcome_of(model_pack) == :refused(2, :too_long)) == (size > 65_536)
}

// A piece by itself may find no wrong line, or a later one.
test "the first line that's too far from any before it is named, wherever the text is cut" (
  piece_size: u8,
) {
  var text = "", given = List<Int>(), first_wrong: Int? = none
  for line in 1..=12 {
    given.push(7_000_000_000 + sim.one_of([0, 0, 1, -1, 2]) * (1 << 31) - Sim.below(2))
    is_broken = Sim.below(20) == 0
    text.add("0 {number.text_of(given[line - 1], 2)}{if is_broken { "" } else { " 0" }}\n")
    is_far = given.any(steps => (steps - given[line - 1]).abs() > 4_294_967_295)
    if first_wrong is none and (is_broken or is_far) { first_wrong = line }
  }

  match outcome_for(text, 1 + Int(piece_size), 2) {
    :refused(number, _) => expect number == first_wrong
    :packed(_) => expect first_wrong is none
    :may_be_points => panic("these lines have only text bytes")
  }
}
