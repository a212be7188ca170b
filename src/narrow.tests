test "keys that fit come back the same, and keep their order" (a: Key, b: Key, width: ValueWidth) {
  range = a.box(each(0..=128))
  narrowing = Narrowing.of(range, width) else {
    expect range.differing_bits() - value_bits + width > 64
    return
  }

  mask = ~u64(0xffff_ffff) | ((u64(1) << width) - 1)
  first = Key { ..a, low: a.low & mask }
  second = Key { high: range.first.high | (b.high & range.last.high), low: b.low & mask }
  expect narrowing.widen(narrowing.narrow(first)) == first
  expect narrowing.widen(narrowing.narrow(second)) == second
  expect narrowing.narrow(first).is_before(narrowing.narrow(second)) == first.is_before(second)
}
