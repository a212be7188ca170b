import sim
import ./helpers { goes_on_after_return, records_of, text_of }
import ./point { Point }

test "text reads back as the same points" (points: List<Point>) {
  expect text_of(points).lines().filter_map(line => parse(line)?.wrapped()) == points
}

test "the value is optional, and spacing is free" {
  expect parse(" 1\t-2  +3 ") == Sounding { position: [1, -2, 3], value: 0 }
  expect parse(each("", " \t")) is none
}

test "a number that would have to be changed is refused" {
  expect parse(each("1.5 2 3", "1 2147483648 3", "1 2 -2147483649", "x y z")) fails :coordinate
  expect parse("1 2 3 {each("-1", "4294967296", "0.5")}") fails :value
  expect parse(each("1", "1 2", "1 2 3 4 5")) fails :field_count
}

test "a line with a comma is split only at commas" {
  expect parse(each("1,-2,3", " 1 ,\t-2 , +3,0\r")) == Sounding { position: [1, -2, 3] }
  expect parse(each("12,5 7 80", "1,2,3,4,5")) fails :field_count
  expect parse("1 2,3,4") fails :coordinate
  expect parse(each(",", "1,2,3,", "1,2,3,4,\r", ",1,2,3", "1, ,2,3")) fails :empty_field
}

test "three numbers with no comma are wrong just if three or more tabs come before the last" {
  places = each(none, Places(2))
  for arrangement in 0..4.pow(4) {
    tabs = List.filled_by(4, at => (arrangement >> (2 * at)) % 4)
    gaps = tabs.map(count => [" ", "\t", "\t \t", "\t\t\t\r"][count])
    line = "{gaps[0]}1{gaps[1]}2{gaps[2]}3{gaps[3]}"
    if tabs[..3].sum() >= 3 {
      expect parse(line, places) fails :empty_field
    } else {
      expect parse(line, places) == parse("1 2 3", places)
    }

    with_commas = "{gaps[0]}1,{gaps[1]}2,{gaps[2]}3{gaps[3]}"
    expect parse(with_commas, places) == parse("1 2 3", places)
    expect parse("{line}4", places) == parse("1 2 3 4", places)
    for text in [line, with_commas, "{line}4"] { expect_model_result(text, places) }
  }
}

test "an empty column is reported before what's wrong with a number, but hides no other mistake" {
  expect parse("1.25\t2\t\t{each("3", "4294967295")}", each(none, Places(1))) fails :empty_field
  expect parse("1\t2\t\t{each("x", "3.", "-")}") fails :coordinate
  expect parse("1\t\t\t2") fails :field_count
  expect classify("x\ty\t\tz", none, false) == :heading
}

test "with decimals, a coordinate is an exact number of steps, and a value is still whole" {
  expect parse("512251.09,-0.5,+7.000000000,1970", 3)
    == Sounding { position: [512_251_090, -500, 7000], value: 1970 }
  expect parse(each("1.0001 2 3", "1 2 -3.00000000000000000001"), 3) fails :too_many_places
  expect parse("1 2 3.5", 0) fails :too_many_places
  expect parse(each("1. 2 3", "1 .2 3", "1 2 -1000000000000"), 3) fails :decimal
  expect parse("1 2 3 {each("4.0", "-1", "4294967296")}", 3) fails :value
  expect parse("1.0 2 3") fails :coordinate
}

test "a comment begins with #, after any blanks, and may hold any other bytes" {
  blanks = each("", " ", "\t \r\u{c}")
  rest = each("", " Dive 12, UTM zone 33N", "1 2 3", " 1,2,3,4\r", "#", "81°N\u{0}", "\r \t\r\u{c}")
  expect classify("{blanks}#{rest}", each(none, Places(2)), each(true, false)) == :comment
}

test "a comment is wrong if anything but blanks follows a carriage return in it" {
  line =
    "{each("", " \r")}#{each("", " Dive")}\r{each("", " \r")}{each("1,2,3", "x", "#", "\u{b}")}"
  expect classify(
    "{line}{each("", "\r")}",
    each(none, Places(2)),
    each(true, false),
  ) fails :carriage_return
}

test "a # later in a line starts no comment" {
  expect classify("1 2 3 # wreck", none, false) fails :field_count
  expect classify(each("1 2 3 #", "1 2 3 4#", "1,2,3,#"), none, false) fails :value
  expect classify(",# 1", none, false) fails :empty_field
}

fn mistake_in(later_line: [u8]) -> Mistake? {
  _ = classify(later_line, none, true) catch mistake { return mistake }
  none
}

test "a line with no digit is a heading, but only before the text has begun" {
  (line, mistake) = each(
    ("Easting,Northing,Depth,Intensity\r", Mistake.coordinate),
    ("y x depth (m) # names", :field_count),
    (",,", :empty_field),
    ("Höhe m² /:", :coordinate),
  )

  expect classify(line, none, false) == :heading
  expect mistake_in(line) == mistake
}

test "a line with any digit is never a heading, and nor is a blank one" {
  expect classify("x,y,z{each(0..=9)}", none, false) fails :coordinate
  expect classify("1 2 3", none, false) == :sounding(Sounding { position: [1, 2, 3] })
  expect classify(each("", " \t\r\u{c}"), none, false) == :blank
}

test "coordinates may be 4294967295 steps apart, on any axis and wherever they lie" {
  (axis, start, sign) = (each(0..3), each(0, -999_000_000_000_000, 6_123_456_780), each(1, -1))
  var text = "", records = List<u8>()
  for distance in [5, 4_294_967_295, 0, 4_294_967_296, 7] {
    fields = List.filled_by(3, at => if at == axis { start + sign * distance } else { 0 })
    text.add("{fields.map(steps => number.text_of(steps, 3)).join(" ")}\n")
  }

  parsed = parse_lines(text, 3, Preceding {}, edit records)
  expect (parsed.lines, parsed.points, parsed.mistake) == (4, 3, :too_far_apart)
}

fn model_parse_lines(text: [u8], places: Places?) -> (Parsed, List<u8>) {
  feeds = text.count(byte => byte == '\n')
  var points = List<Point>(), lines = 0, extent = Extent {}, mistake: Mistake? = none
  var others = 0, has_heading = false
  for line in text.lines() {
    lines += 1
    if lines > feeds {
      mistake = :unended
      break
    }

    word = line.words().first() else continue
    is_comment = word[0] == '#'
    if not is_comment { others += 1 }
    if is_comment and goes_on_after_return(line) {
      mistake = :carriage_return
      break
    }

    if is_comment or (others == 1 and line.all(byte => byte is not '0'..='9')) {
      has_heading = has_heading or not is_comment
      continue
    }

    found = parse(line, places) catch e {
      mistake = e
      break
    }

    sounding = found else continue
    if places is not none { extent = extent.union(Extent.of(sounding.position)) }
    if not extent.fits() {
      mistake = :too_far_apart
      break
    }

    points.push(sounding.wrapped())
  }

  (Parsed { lines, points: points.size, has_heading, extent, mistake }, records_of(points))
}

// The lines around the text keep it away from the ends, where every line goes to the scalar
// parser.
fn expect_model_result(text: [u8], places: Places? = none) {
  surrounded = concat(["1 2 3\n".repeat(4), text, "\n", "1 2 3\n".repeat(15)])
  among_commas = concat(["1,2,3\n".repeat(4), text, "\n", "1,2,3\n".repeat(15)])
  for whole in [copy text, concat([text, "\n"]), surrounded, among_commas] {
    var records = List<u8>()
    parsed = parse_lines(whole, places, Preceding {}, edit records)
    records.truncate(parsed.points * record_bytes)
    expect (parsed, records) == model_parse_lines(whole, places)
  }
}

const odd_words = [
  "", "0", "-0", "+7", "007", "-", "--1", "1-", "1-2", "-+1", "1.5", "1e3", "x", "12345678",
  "-123456789", "2147483647", "2147483648", "-2147483648", "-2147483649", "4294967295",
  "4294967296", "4299999999", "4300000000", "-4294967295", "00000000001", "-00000000001",
  "1000000000001", "+", "+-1", "0000000000000001", "00000000000000001", "9999999999999999",
  "18446744073709551617", "#", "#1", "1#", "#\r",
]

test "an odd word in any field is judged as the scalar parser does" {
  for word in odd_words {
    for field in 0..5 {
      var words: List<Text> = ["1", "-22", "333", "4444", ""]
      words[field] = word
      expect_model_result(words.join(" "))
      expect_model_result(words.join(",").trim_suffix(","))
    }
  }
}

test "no odd word gets an empty column past either parser" {
  places = each(none, Places(0), Places(6))
  for word in odd_words.list() + odd_decimals.list() {
    line = "1\t2\t\t{word}"
    expect parse(line, places) fails _
    expect_model_result(line, places)
  }
}

test "any byte in any place is judged as the scalar parser does" {
  usual = each("12 -3  45 6", "12,-3 ,45,6")
  for at in 0..usual.size {
    for byte in 0..256 {
      var line = copy usual.bytes
      line[at] = u8(byte)
      expect_model_result(line)
    }
  }
}

test "any arrangement of words and commas is judged as the scalar parser does" {
  for arrangement in 0..4.pow(5) {
    gaps = List.filled_by(5, at => [" ", ",", " , ", ", ,"][(arrangement >> (2 * at)) % 4])
    expect_model_result("{gaps[0]}1{gaps[1]}2{gaps[2]}3{gaps[3]}")
    expect_model_result("{gaps[0]}1{gaps[1]}2{gaps[2]}3{gaps[3]}4{gaps[4]}")
  }
}

test "generated lines are judged as the scalar parser does" (lines: u8) {
  var text = ""
  for _ in 0..lines % 12 {
    for _ in 0..sim.one_of([0, 3, 3, 3, 4, 4, 4, 4, Sim.below(7)]) {
      number = "{sim.one_of(["", "", "", "-"])}{Sim.below(10.pow(Sim.below(10)))}"
      text.add(sim.one_of([" ", " ", "\t", "\r", " ".repeat(1 + Sim.below(40))]))
      text.add(if Sim.below(20) == 0 { sim.one_of(odd_words) } else { number })
    }

    text.add(sim.one_of(["\n", "\r\n", " \n"]))
  }

  expect_model_result(text)
}

// This knows which column each number came from, so it needs no parser to say what's right. The
// first line is for the scalar parser, and a later one for the vector one, with or without commas.
test "a number among four tab-separated columns stays in its column, or its line is refused" (
  columns: [u8?; 4],
  places: Places?,
) {
  if columns.all(column => column is none) { return }
  fields = columns.map(column => {
    written = if column is some(given) { "{given}" } else { "" }
    "{" ".repeat(Sim.below(3))}{written}{" ".repeat(Sim.below(3))}"
  })

  (usual, before) = each(("0 0 0\n", 0), ("0 0 0\n", 4), ("0,0,0\n", 4))
  text = "{usual.repeat(before)}{fields.join("\t")}{each("\n", "\r\n")}{usual.repeat(15)}"
  var records = List<u8>()
  parsed = parse_lines(text, places, Preceding {}, edit records)
  if columns is [some(x), some(y), some(z), echo] {
    unit = i32(number.steps_per_unit(places else 0))
    expect parsed.mistake is none
    expect point.load(records, before)
      == Point { x: unit * x, y: unit * y, z: unit * z, value: echo else 0 }
  } else {
    expect parsed.mistake is not none and (parsed.lines, parsed.points) == (before + 1, before)
  }
}

test "the records grow from batch to batch" {
  expect_model_result("1 2 3 4\n".pad_start(each(0, 64, 65)).repeat(2 * scanning.max_points + 1))
}

const odd_decimals = [
  ".", "1.", ".5", "-.5", "1..5", "1.5.", "1.2.3", "1.-5", "1-.5", "-0.0", "-0.5", "+0.05", "5.0",
  "1.234", "1.2345", "1.23456", "1.234567", "1.2345678", "1.2000000", "1.20000001",
  "1.2000000000001", "1.20000000000000", "1.20000000000001", "1.200000000000000",
  "1.200000000000001", "1.2000000000000001", "9999999.9", "-10000000.1", "4294.967296",
  "999999999999.999999", "-999999999999", "1000000000000", "000999999999999.5",
  "1000000000000001.5",
]

// Most of these are too far from the lines around them, so this also surrounds each with itself.
test "with decimals, an odd word in any field is judged as the scalar parser does" {
  (places, gap) = (Places(each(0..=6)), each(" ", ","))
  for word in odd_words.list() + odd_decimals.list() {
    for field in 0..4 {
      var words: List<Text> = ["1", "-22.0", "333", "4444"]
      words[field] = word
      expect_model_result(words.join(gap), places)
      expect_model_result("{words.join(gap)}\n".repeat(9), places)
    }
  }
}

test "with decimals, any byte in any place is judged as the scalar parser does" {
  usual = each("1.2 -3.40 5 67", "1.2,-3.40,5 ,6")
  for at in 0..usual.size {
    for byte in 0..256 {
      var line = copy usual.bytes
      line[at] = u8(byte)
      expect_model_result(line, 1)
    }
  }
}

// Each field stays near a center of its own, so that the lines are seldom too far apart.
test "with decimals, generated lines are judged as the scalar parser does" (
  places: Places,
  lines: u8,
) {
  centers = List.filled_by(3, _ => sim.one_of([1, -1]) * Sim.below(10.pow(Sim.below(13 + places))))
  gaps = sim.one_of([[" ", "\t", "  "], [",", ", ", " ,"]])
  var text = ""
  for _ in 0..lines {
    for center in centers {
      written = number.text_of(center + Sim.below(1 << Sim.below(33)), places)
      shortened = if places > 0 { written.without_trailing_zeros() } else { written }
      text.add(
        if Sim.below(500) == 0 {
          sim.one_of(odd_decimals)
        } else {
          sim.one_of([written, shortened])
        }
      )
      text.add(sim.one_of(gaps))
    }

    text.add("{Sim.below(1 << Sim.below(33))}{sim.one_of(["\n", "\r\n", "\n\n"])}")
  }

  expect_model_result(text, places)
}
