import ./helpers { stored }

// Bit 0 is the lowest.
fn Key.bit(self, position: Int) -> Int {
  if position >= 128 { return 0 }
  Int((if position >= 64 { @high >> (position - 64) } else { @low >> position }) & 1)
}

test "a key has the bits that the layout says" (offset: Offset) {
  key = Key.of(offset)
  for i in 0..32 {
    expect key.bit(i) == Int((offset.value >> i) & 1)
    expect key.bit(32 + 3 * i) == Int((offset.z >> i) & 1)
    expect key.bit(33 + 3 * i) == Int((offset.y >> i) & 1)
    expect key.bit(34 + 3 * i) == Int((offset.x >> i) & 1)
  }
}

test "a digit is its bits, wherever it lies" (key: Key, width: DigitWidth) {
  for shift in 0..128 {
    var expected = 0
    for i in 0..width { expected += key.bit(shift + i) << i }
    expect Digit { shift, width }.of(key) == expected
  }
}

test "the differing bits end at the highest one that differs" (first: Key, keys: List<Key>) {
  var expected = 0
  for position in 0..128 {
    if keys.any(key => key.bit(position) != first.bit(position)) { expected = position + 1 }
  }

  expect differing_bits<16>(stored<16>([first] + keys)) == expected
}
