// Soundings with decimals, through the real main on a simulated machine.
import random
import server/scenarios { CommandResult, read_file_bytes, run_command, write_file }
import ./clouds { Clusters, cloud_of }
import ./envelope { Footer }
import ./frame { Frame }
import ./helpers { old_output, points_of, records_of, text_of }
import ./machine { bytes_of, on_machine }
import ./messages { too_far }
import ./model
import ./number { Places }
import ./point { Point }

fn expect_failure(command: Str, message: Str, input: Str = "") {
  result = run_command(command, input: input)
  expect result.exit_code == 1 and result.stdout == "" and result.stderr.contains(message)
}

test "a file of points with decimals, worked by hand" with scenarios {
  on_machine(() => {
    text = "42949672.95,-0.01,3,7\n42949672.97 1 2\n"
    expect run_command("pack --decimals 2 - points", input: text) == CommandResult {}
    expect bytes_of("points") == concat([
      envelope.mark,
      records_of([Point { x: -1, y: -1, z: 300, value: 7 }, Point { x: 1, y: 100, z: 200 }]),
      Footer { frame: Frame { places: 2, lowest: [4_294_967_295, -1, 200] }, count: 2 }.encode(),
    ])
  })
}

test "pack refuses what it would have to round, and a wrong number of places" with scenarios {
  on_machine(() => {
    write_file("a.xyz", "1.25 2.5 -80\n")
    write_file("b.xyz", "1.2500 2.5 -80.000\n1.25 2.5 -80.125\n")
    expect_failure(
      "pack --decimals 2 a.xyz b.xyz points",
      "b.xyz: line 2: a coordinate has more decimal places",
    )
    expect run_command("pack --decimals {each("7", "-1", "2.0")} a.xyz points").exit_code == 2
    expect read_file_bytes("points") is none
  })
}

test "pack refuses the first line that's too far from those of any text" with scenarios {
  on_machine(() => {
    write_file("points", old_output)
    output = each("points", "/dev/null")
    text = "0 6123456.780 -80\n0 1828489.485 -80\n0 6123456.781 -80\n"
    expect_failure("pack --decimals 3 - {output}", "-: line 3: {too_far}", text)

    write_file("north", "0 6123456.781 -80\n")
    write_file("text", text)
    input = each("text", "-")
    expect_failure("pack --decimals 3 north {input} {output}", "{input}: line 2: {too_far}", text)
    expect bytes_of("points") == old_output
  })
}

test "a line that's too far from an earlier text is named before a later wrong one" with scenarios {
  on_machine(() => {
    write_file("north.csv", "0,6123456.781,-80\n")
    write_file("south.csv", "\u{feff}x,y,z\n0,1828489.486,-80\n0,1828489.485,-80\n0,oops,-80\n")
    expect_failure("pack --decimals 3 north.csv south.csv points", "south.csv: line 3: {too_far}")
  })
}

test "a plain file can hold the mark of a file with decimals, but can't begin with it"
    with scenarios {
  on_machine(() => {
    write_file("mark", text_of(points_of(envelope.mark)))
    expect_failure("pack - mark points", "mark: its first point would be taken for the mark", "\n")
    expect run_command("pack - mark points", input: "1 2 3\n") == CommandResult {}
    expect run_command("build points ordered") == CommandResult {}
    expect run_command("pack --decimals 0 mark points") == CommandResult {}
  })
}

// Packs and builds six soundings, each written in another way, into "points" and "ordered".
fn with_dive(scene: fn()) {
  on_machine(() => {
    write_file(
      "line1.csv",
      "\u{feff}512251.09,6123490.21,-81.32,1970\r\n512251.940 , 6123489.88 , -81.3 , 2673\r\n"
        + "512260,6123500.0050,-0.5\r\n",
    )
    piped = "\u{feff}512252.821 6123489.58 -81.34 2462\n\n+512251.09\t6123490.21\t-81.32\t7\n"
      + "512259.999 6123500 -0.000 5\n"
    expect run_command("pack --decimals 3 line1.csv - points", input: piped) == CommandResult {}
    expect run_command("build points ordered") == CommandResult {}
    scene()
  })
}

const dive_text = """
  512251.090 6123490.210 -81.320 7
  512260.000 6123500.005 -0.500 0
  512252.821 6123489.580 -81.340 2462
  512259.999 6123500.000 0.000 5
  512251.940 6123489.880 -81.300 2673
  512251.090 6123490.210 -81.320 1970

  """

test "read takes ranges and answers in the numbers that were packed" with scenarios {
  with_dive(() => {
    expect run_command("read ordered --text") == CommandResult { stdout: dive_text }
    expect run_command("read ordered -x 512251.0901:512259.99999 -z -81.3399:0 --text").stdout
      == "512259.999 6123500.000 0.000 5\n512251.940 6123489.880 -81.300 2673\n"

    // The first has no step, and the others are 2^32 steps from some of the points.
    expect run_command("read ordered -x 512251.0901:512251.0909 --level 0 {each("", "--text")}")
      == CommandResult {}
    expect run_command("read ordered --text -x {each("4807218:4807228", "-3782717:-3782707")}")
      == CommandResult {}
  })
}

test "a range with no step doesn't hide that a prefix lacks the level" with scenarios {
  with_dive(() => {
    whole = bytes_of("ordered")
    write_file("prefix", whole[..whole.size - 1])
    expect_failure("read prefix -x 512251.0901:512251.0909", "prefix: it ends inside level 18")
  })
}

test "info answers in the numbers that were packed" with scenarios {
  with_dive(() => {
    lines = run_command("info ordered").stdout.lines().map(line => line.words().list().join(" "))
    expect lines[0]
      == "6 points in x 512251.090:512260.000, y 6123489.580:6123500.005, z -81.340:0.000"
    expect lines[2].starts_with("0 131.072 1 1 ") and lines[19].starts_with("17 0.001 0 5 ")
    expect lines[20] == "18 repeats 1 6 {bytes_of("ordered").size}"
  })
}

fn expect_unbuilt(bytes: [u8], message: Str) {
  write_file("wrong", bytes)
  expect_failure("build wrong unbuilt", message)
  expect read_file_bytes("unbuilt") is none
}

const partial = "whole number of 16-byte points"

// Only the last byte of the mark is one that a text can't have.
test "build refuses a file with decimals that's cut after any byte" with scenarios {
  with_dive(() => {
    whole = bytes_of("points")
    for size in 1..whole.size {
      expect_unbuilt(whole[..size], if size < 16 { "looks like text" } else { "cut short" })
    }
  })
}

test "build refuses a file with decimals that's joined to anything" with scenarios {
  with_dive(() => {
    whole = bytes_of("points")
    for size in 1..=whole.size {
      expect_unbuilt(concat([whole, whole[..size]]), "joined to its end")
      expect_unbuilt(concat([whole, whole.last_items(size)]), "joined to its end")
    }

    plain = records_of([Point { x: 1, y: 2, z: 3 }])
    expect_unbuilt(concat([whole, plain]), "joined to its end")
    expect_unbuilt(concat([plain, whole]), "has something joined to it")
    expect_unbuilt(concat([plain, whole, plain]), partial)
  })
}

test "build refuses a file with decimals whose mark, footer or lowest corner is damaged"
    with scenarios {
  with_dive(() => {
    whole = bytes_of("points")
    for at in 0..whole.size {
      var damaged = copy whole
      damaged[at] ^= 1

      // Points have no checksum, but the fourth has the lowest y, which the footer knows.
      if at < 16 or at >= 16 + 6 * 16 or at == 16 + 3 * 16 + 7 {
        expect_unbuilt(damaged, "damaged")
      }
    }
  })
}

test "an ordered file with decimals isn't built again, and its header's damage is reported"
    with scenarios {
  with_dive(() => {
    whole = bytes_of("ordered")
    expect_unbuilt(whole, "already ordered")
    for at in 0..333 {
      var damaged = copy whole
      damaged[at] ^= 3  // This also turns the 2 of the format's name into a plain file's 1.
      write_file("damaged", damaged)
      message = if at < 8 and at != 6 { "isn't an ordered" } else { "its header is damaged" }
      expect_failure("{if at % 2 == 0 { "read" } else { "info" }} damaged", message)
    }

    write_file("damaged", whole[..332])
    expect_failure("read damaged", "it ends inside its header")
  })
}

// Writes a number by moving a point among its digits, and so shares nothing with the program.
fn written(steps: Int, places: Int) -> Text {
  digits = steps.abs().zero_pad(places + 1)
  (whole, fraction) = (digits[..digits.size - places], digits[digits.size - places..])
  "{if steps < 0 { "-" } else { "" }}{whole}{if places > 0 { "." } else { "" }}{fraction}"
}

// A plain cloud's points, moved by `offset` steps along x, and the other way along y.
fn moved_text(points: [Point], offset: Int, places: Int) -> Text {
  points
    .map(each => {
      [offset + each.x, Int(each.y) - offset, Int(each.z)]
          .map(steps => written(steps, places))
          .join(" ")
        + " {each.value}\n"
    })
    .join("")
}

fn expect_built(texts: Str, places: Int, ordered: Str, input: Str = "") {
  expect run_command("pack --decimals {places} {texts} points", input: input) == CommandResult {}
  expect run_command("build points {ordered}") == CommandResult {}
}

test "wherever a cloud lies, it reads back as the model orders it in whole steps" (
  clusters: Clusters,
  places: Places,
  seed: u16,
) with scenarios {
  var rng = random.new(seed), points = cloud_of(clusters)
  furthest = 10.pow(12 + places) - (1 << 31) - 1
  offset = [0, 1 << 31, furthest, -furthest, rng.below(furthest)][rng.below(5)]
  levels = model.levels_of(points)
  on_machine(() => {
    expect_built("-", places, "ordered", moved_text(points, offset, places))
    level = rng.below(levels.size)
    expect run_command("read ordered --text --level {level}").stdout
      == moved_text(levels[..level + 1].flatten(), offset, places)

    // A range from one point to another, whose start is written with one more place.
    if points.size > 0 {
      ends = List.filled_by(2, _ => points[rng.below(points.size)].x).sorted()
      (low, high) = (written(offset + ends[0], places), written(offset + ends[1], places))
      extra = if places == 0 { ".0" } else { "0" }
      inside = levels.flatten().filter(each => ends[0] <= each.x <= ends[1])
      expect run_command("read ordered --text -x {low}{extra}:{high}").stdout
        == moved_text(inside, offset, places)
    }

    // The same points in another order, and in two texts, make the same file.
    rng.shuffle(edit points)
    half = rng.below(points.size + 1)
    write_file("text", moved_text(points[..half], offset, places))
    expect_built("text -", places, "again", moved_text(points[half..], offset, places))
    expect bytes_of("again") == bytes_of("ordered")
  })
}

test "the furthest coordinates come back, from the widest cloud" with scenarios {
  on_machine(() => {
    places = each(0, 6)
    (top, width) = (10.pow(12 + places) - 1, 4_294_967_295)
    text = "{written(top - width, places)} {written(-top, places)} {written(-1, places)} 0\n"
      + "{written(top, places)} {written(width - top, places)} {written(width - 1, places)} 1\n"
    expect_built("-", places, "ordered", text)
    expect run_command("read ordered --text") == CommandResult { stdout: text }
  })
}
