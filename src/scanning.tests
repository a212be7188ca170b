// xyz.tests compares whole texts with the scalar parser. This checks that vectors are used.
import ./helpers { records_of, text_of }
import ./point { Point }

fn expect_usual(lines: [u8], points: [Point], places: Places? = none, next: Str = "") {
  text = concat(["\n".repeat(slot_bytes), lines, next, " ".repeat(window_bytes + slot_bytes)])
  var records = [u8(0); max_points * record_bytes], scanner = Scanner.new()
  batch = scanner.scan(text, slot_bytes, places, edit records)
  expect batch.is_usual and batch.end == slot_bytes + lines.size
  expect records[..batch.points * record_bytes] == records_of(points)
}

test "printed points are usual, and read back" (first: Point, others: List<Point>) {
  points = [first] + others.first_items(max_points - 1)
  expect_usual(text_of(points), points)
}

test "tabs, plus signs, missing values, blank lines and Windows's line endings are usual" {
  expect_usual(" +1\t-2  003\r\n\r\n", [Point { x: 1, y: -2, z: 3 }])
}

test "many tabs are usual, if they leave no column empty" {
  line = each("1\t2\t3\t\t\t\n", "\t1\t\t2\t\t3\t\t0\n", "\t1,\t2,\t3\n")
  expect_usual(line.repeat(2), List.filled(2, Point { x: 1, y: 2, z: 3 }), each(none, Places(0)))
}

test "commas are usual, with or without blanks" {
  expect_usual("1,-2 , +3,4\r\n", [Point { x: 1, y: -2, z: 3, value: 4 }])
}

test "the lines before a comment are usual, even if it's shaped like a point" {
  next = each("#4 5 6\n", " # turn at 14:05\n")
  expect_usual("1 2 3\n", [Point { x: 1, y: 2, z: 3 }], each(none, Places(0)), next)
}

test "decimals are usual, with any number of places, and zeros after those" {
  places = Places(each(0..=6))
  zeros = each("", "00000000")
  gap = each(" ", ",")
  for fraction in 0..=places {
    written = if fraction == 0 { "" } else { ".{"123456"[..fraction]}{zeros}" }
    part = 123_456 / 10.pow(6 - fraction) * 10.pow(places - fraction)
    unit = 10.pow(places)
    (x, y) = (i32.wrap(-999_999_999_999 * unit - part), i32.wrap(7 * unit + part))
    expect_usual(
      ["-999999999999{written}", "+7{written}", "-0", "4294967295\r\n"].join(gap),
      [Point { x, y, z: 0, value: 4_294_967_295 }],
      places,
    )
  }
}
