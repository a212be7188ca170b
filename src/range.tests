fn span_of(text: Str, places: Places, origin: Int = 0) -> Span? {
  Range.read(text)?.span(places, origin)
}

test "each end moves inward to a whole step" {
  expect span_of("-1.5:2.5", 0) == Span { low: -1, high: 2 }
  expect span_of("1.0000000001:2.9999999999", 2) == Span { low: 101, high: 299 }
  expect span_of("-2.9999999999:-1.0000000001", 6) == Span { low: -2_999_999, high: -1_000_001 }
  expect span_of("0:-0", 3, origin: 7) == Span { low: -7, high: -7 }
}

test "a range may have no step, but its ends have to be in order as they're written" {
  expect span_of(each("1.2:1.8", "-0.5:-0.5", "1.00000001:1.00000002"), 0) == no_span
  expect span_of(each("1.8:1.2", "1.00000002:1.00000001", "1", "1:", ":1", "1:2:3"), 0) is none
}

test "a range beyond what a file can hold doesn't reach its edge" {
  expect span_of(each("2147483648:999999999999", "-4294967296:-2147483649"), 0) == no_span
  expect span_of("-999999999999:999999999999", each(0, 6)) == whole_axis
}

test "a range with no step gives no region, but one beyond the file gives an empty one" {
  expect region_of([none, Range.read("1.2:1.8"), none], none) is none
  expect region_of([Range.read("2147483648:2147483649"), none, Range.read("1:2")], none)
    == Bounds { x: no_span, y: whole_axis, z: Span { low: 1, high: 2 } }
}
