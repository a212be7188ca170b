import ./helpers { text_of }

test "text reads back as the same points" (points: List<Point>) {
  expect text_of(points).lines().filter_map(line => parse(line)) == points
}

test "the value is optional, and spacing is free" {
  expect parse(" 1\t-2  +3 ") == Point { x: 1, y: -2, z: 3, value: 0 }
  expect parse(each("", " \t")) is none
}

test "a number that would have to be changed is refused" {
  expect parse(each("1.5 2 3", "1 2147483648 3", "1 2 -2147483649", "x y z")) fails :coordinate
  expect parse("1 2 3 {each("-1", "4294967296", "0.5")}") fails :value
  expect parse(each("1", "1 2", "1 2 3 4 5", "1,2,3")) fails :field_count
}
