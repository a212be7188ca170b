import ./helpers { records_of }
import ./point { Point }

fn model_text(points: [Point]) -> Text {
  var text = ""
  for each in points { text.add("{each.x} {each.y} {each.z} {each.value}\n") }
  text
}

fn expect_model_text(points: [Point]) { expect helpers.text_of(points) == model_text(points).bytes }

test "any points print as they do by interpolation" (points: List<Point>) {
  expect_model_text(points)
}

test "numbers of every length print whole, with the zeros inside them" {
  for zeros in 0..=9 {
    for number in [10.pow(zeros) - 1, 10.pow(zeros), 10.pow(zeros) + 1] {
      expect_model_text([Point { x: i32(number), y: i32(-number), z: 7, value: u32(number) }])
    }
  }
}

test "the longest lines fit" {
  lowest = i32.min_value()
  expect_model_text([Point { x: lowest, y: lowest, z: lowest, value: u32.max_value() }; 2])
}

test "lines run on from one batch to the next" {
  expect_model_text(List.filled_by(batch_points + 3, n => Point {
    x: i32(n * n),
    y: i32(-n),
    z: 0,
  }))
}

fn expect_decimal_text(points: [Point], frame: Frame) {
  var text = ""
  for each in points {
    for axis, stored in [each.x, each.y, each.z] {
      text.add("{number.text_of(frame.lowest[axis] + (1 << 31) + stored, frame.places)} ")
    }

    text.add("{each.value}\n")
  }

  expect helpers.text_of(points, frame) == text.bytes
}

test "points in any frame print as they do one number at a time" (
  points: List<Point>,
  any_frame: Frame,
) {
  var frame = any_frame
  for edit steps in frame.lowest { steps %= number.limit * steps_per_unit(frame.places) }
  expect_decimal_text(points, frame)
}

test "numbers of every length print whole, with any number of places" {
  places = Places(each(0..=6))
  for zeros in 0..=12 + places {
    frame = Frame { places, lowest: [10.pow(zeros) - 1, 1 - 10.pow(zeros), -1] }
    near = List.filled_by(3, n => i32.min_value() + i32(n)) + [i32.max_value()]
    expect_decimal_text(near.map(n => Point { x: n, y: n, z: n, value: u32.max_value() }), frame)
  }
}
