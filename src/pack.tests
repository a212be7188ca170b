import sim
import system { FakeDisk, FakeStdin }
import ./helpers { records_of, text_of }
import ./point { Point }

with Fs, Disk, FileInfo, FileControl = FakeDisk.new(), Stdin = FakeStdin.new("")

fn plain_pack() {
  text = io.read("text")
  lines = (text.strip_prefix(byte_order_mark) else text).split('\n').list()
  io.save_with(
    "points",
    add => for index, line in lines {
      number = index + 1
      if number == lines.size and 0 < line.size <= 65_536 {
        fail BadLine { number, mistake: :unended }
      }

      found = xyz.parse(line) catch mistake { fail BadLine { number, mistake } }
      if found is some(each) { add(each.wrapped().record()) }
    },
  )
}

type Outcome = packed(List<u8>) | refused(BadLine)

fn outcome_of(work: fn() fails BadLine | io.Error) -> Outcome {
  work() catch BadLine(bad) { return :refused(bad) }
  :packed(io.read("points"))
}

// Packs a text both in pieces and in order, which have to agree.
fn outcome_for(text: [u8], piece_size: Size) -> Outcome {
  io.save("text", text)
  in_pieces = outcome_of(() => {
    output.save("points", (take packed) => {
      var progress = pack_file(io.open("text"), piece_size, Progress { packed, tally: Tally {} })
      take progress.packed
    })
  })

  var tally = Tally {}
  expect in_pieces == outcome_of(
    () => io.save_with("points", add => pack_stream(io.reader("text"), edit tally, add))
  )
  in_pieces
}

fn expect_plain_outcome(text: [u8], piece_size: Size) {
  expect outcome_for(text, piece_size) == outcome_of(plain_pack)
}

type FewPoints = List<Point> where it.size <= 12

// This knows the points that the text was made from, so it needs no parser to say what's right.
test "a copy that stops at any byte gives the points of its whole lines, or is refused" (
  points: FewPoints,
  piece_size: u8,
) {
  mark = sim.one_of([List<u8>(), byte_order_mark.list()])
  whole = text_of(points).replace("\n", sim.one_of(["\n", "\r\n", " \n"]))
  copied = whole[..Sim.below(whole.size + 1)]
  ended = copied.count(byte => byte == '\n')
  outcome = outcome_for(concat([mark, copied]), 1 + Int(piece_size))
  if copied.is_empty() or copied.ends_with("\n") {
    expect outcome == :packed(records_of(points[..ended]))
  } else {
    expect outcome is :refused(bad) and bad.number == ended + 1
  }
}

test "wherever a text is cut, it packs as it does line by line" (lines: u8, piece_size: u8) {
  var text = sim.one_of([List<u8>(), byte_order_mark.list()])
  for n in 0..lines % 20 {
    padding = " ".repeat(sim.one_of([0, 0, 0, Sim.below(3 * overhang_bytes)]))
    text.extend(if Sim.below(30) == 0 { "1 2" } else { sim.one_of(["", "{n} -2 {padding}3 4"]) })
    text.extend(sim.one_of(["\n", "\r\n"]))
  }

  text.extend(sim.one_of(["", "", "7 8 9", "7 8", " ", "\r"]))
  expect_plain_outcome(text, 1 + Int(piece_size))
}

test "a byte-order mark is only dropped at the start" {
  expect_plain_outcome(byte_order_mark, 1)
  last = each("4 5 6", "4 5 6\n")
  expect_plain_outcome(concat([byte_order_mark, "1 2 3\n", byte_order_mark, last]), each(1..12))
}

test "a line is called too long just when it is, ended or not, wherever the text is cut" {
  size = xyz.max_line_bytes + each(-1, 0, 1, 200_000)
  text = concat(["1 2 3\n", "4 5 6".pad_start(size), each("", "\n7 8 9\n")])
  expect_plain_outcome(text, each(1000, xyz.max_line_bytes + 6, piece_bytes))
  expect (outcome_of(plain_pack) == :refused(BadLine { number: 2, mistake: :too_long }))
    == (size > 65_536)
}
