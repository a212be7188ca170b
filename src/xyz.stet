// Points as text, one on each line: x, y, z and an optional value, with spaces between them.
import ./point { Point }

pub table Mistake | message: Str {
  field_count     | "expected x, y, z and an optional value"
  coordinate      | "a coordinate has to be a whole number from -2147483648 to 2147483647"
  value           | "a value has to be a whole number from 0 to 4294967295"
}

// Returns none for a blank line.
pub fn parse(line: [u8]) -> Point? fails Mistake {
  var numbers: [Int?; 4] = [none, none, none, 0], count = 0
  for word in line.words() {
    if count == numbers.size { fail :field_count }
    numbers[count] = word.to_int()
    count += 1
  }

  if count == 0 { return none }
  if count < 3 { fail :field_count }
  Point {
    x: coordinate(numbers[0]) else fail :coordinate,
    y: coordinate(numbers[1]) else fail :coordinate,
    z: coordinate(numbers[2]) else fail :coordinate,
    value: value(numbers[3]) else fail :value,
  }
}

fn coordinate(number: Int?) -> i32? { i32.of(try number) }

fn value(number: Int?) -> u32? { u32.of(try number) }
