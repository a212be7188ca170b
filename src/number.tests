fn steps_of(text: Str, places: Places) -> (Steps, Steps)? { parse(text)?.steps_around(places) }

test "a number is an optional sign, digits, and optionally a point and more digits" {
  expect steps_of(each("1.5", "+1.50", "{"0".repeat(30)}1.5{"0".repeat(30)}"), 2) == (150, 150)
  expect steps_of(each("0", "-0", "-0.000"), 3) == (0, 0)
  expect steps_of("-999999999999.999999", 6) == (1 - max_steps, 1 - max_steps)
  for text in [
    "", "-", ".", ".5", "5.", "-.5", "1.2.3", "1.-2", "1.+2", "--1", "+-1", "1e3", "1.5e3", " 1",
    "1_000", "nan", "1000000000000", "-1000000000000.0", "18446744073709551617",
  ] {
    expect parse(text) is none
  }
}

test "a number between two steps gives both, however slightly it misses one" {
  expect steps_of("1.251", 2) == (125, 126)
  expect steps_of("-1.251", 2) == (-126, -125)
  expect steps_of("-0.{"0".repeat(30)}1", 0) == (-1, 0)
  expect steps_of("999999999999.9999991", 6) == (max_steps - 1, max_steps)
}

test "numbers are compared by all their places" {
  rising = [
    "-10", "-9.5", "-9.05", "-9", "-0.00000002", "-0.00000001", "0", "0.000000009", "0.00000001",
    "0.000000011", "0.5", "2", "10",
  ].filter_map(text => parse(text))
  for at, first in rising {
    for other_at, second in rising { expect first.is_above(second) == (at > other_at) }
  }

  expect rising.size == 13 and parse("-0.0") == parse("0")
}

test "steps print with exactly their places" {
  expect [text_of(-50, 2), text_of(0, 3), text_of(-7, 0), text_of(1_000_001, 6)]
    == ["-0.50", "0.000", "-7", "1.000001"]
}

test "printed steps read back" (any_steps: Steps, places: Places) {
  steps = any_steps % (limit * steps_per_unit(places))
  expect steps_of(text_of(steps, places), places) == (steps, steps)
}
