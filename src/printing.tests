import ./helpers { records_of }
import ./point { Point }

fn plain_text(points: [Point]) -> Text {
  var text = ""
  for each in points { text.add("{each.x} {each.y} {each.z} {each.value}\n") }
  text
}

fn expect_plain_text(points: [Point]) { expect helpers.text_of(points) == plain_text(points).bytes }

test "any points print as they do by interpolation" (points: List<Point>) {
  expect_plain_text(points)
}

test "numbers of every length print whole, with the zeros inside them" {
  for zeros in 0..=9 {
    for number in [10.pow(zeros) - 1, 10.pow(zeros), 10.pow(zeros) + 1] {
      expect_plain_text([Point { x: i32(number), y: i32(-number), z: 7, value: u32(number) }])
    }
  }
}

test "the longest lines fit" {
  lowest = i32.min_value()
  expect_plain_text([Point { x: lowest, y: lowest, z: lowest, value: u32.max_value() }; 2])
}

test "lines run on from one batch to the next" {
  expect_plain_text(List.filled_by(batch_points + 3, n => Point {
    x: i32(n * n),
    y: i32(-n),
    z: 0,
  }))
}
