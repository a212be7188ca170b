// The terms and lemmas for proving that the sort orders its keys, and loses none.
part of radix

// What the two slices hold.
spec data Both { keys: List<Key>, spare: List<Key> }

spec fn both<n>(keys: [u8], spare: [u8]) -> Both {
  require n is 8 | 16

  Both { keys: keys_in<n>(keys), spare: keys_in<n>(spare) }
}

// Whether the keys from `start` up to `end` have only been reordered, and nothing outside has
// changed.
spec fn has_moved(before: Both, after: Both, start: Int, end: Int, ends_in_spare: Bool) -> Bool {
  0 <= start <= end <= min(before.keys.size, before.spare.size)
    and is_same_outside(before.keys, after.keys, start, end)
    and is_same_outside(before.spare, after.spare, start, end)
    and is_permutation(
      (if ends_in_spare { after.spare } else { after.keys })[start..end],
      before.keys[start..end],
    )
}

spec fn is_same_outside(before: [Key], after: [Key], start: Int, end: Int) -> Bool {
  before.size == after.size
    and every at in 0..before.size { start <= at < end or after[at] == before[at] }
}

proof fn moves_join(
  first: Both,
  second: Both,
  third: Both,
  start: Int,
  middle: Int,
  end: Int,
  ends_in_spare: Bool,
) {
  require has_moved(first, second, start, middle, ends_in_spare)
  require has_moved(second, third, middle, end, ends_in_spare)

  about has_moved(first, second, start, middle, ends_in_spare),
    has_moved(second, third, middle, end, ends_in_spare)
  claim has_moved(first, third, start, end, ends_in_spare)

  spec (half, whole) = if ends_in_spare {
    (second.spare, third.spare)
  } else {
    (second.keys, third.keys)
  }

  prove whole[start..end] == half[start..middle] + whole[middle..end]
  prove first.keys[start..end] == first.keys[start..middle] + second.keys[middle..end]
}

// An edit to the bytes of some keys leaves the other keys alone.
proof fn edits_a_run<n>(before: [u8], after: [u8], start: Int, end: Int) {
  require n is 8 | 16, 0 <= start <= end, end * n <= before.size, after.size == before.size
  require after[..start * n] == before[..start * n], after[end * n..] == before[end * n..]
  claim is_same_outside(keys_in<n>(before), keys_in<n>(after), start, end)
  claim keys_in<n>(before[start * n..end * n]) == keys_in<n>(before)[start..end]
  claim keys_in<n>(after[start * n..end * n]) == keys_in<n>(after)[start..end]

  key.keys_of_a_part<n>(before, 0, start)
  key.keys_of_a_part<n>(after, 0, start)
}

// Whether these rise to `total`.
spec fn are_ends(ends: [u32], total: Int) -> Bool {
  (ends.last() else 0) == total
    and every at, end in ends { end <= total and (at == 0 or ends[at - 1] <= end) }
}

// Whether the keys before `end` are in order.
spec fn rises(keys: [Key], end: Int) -> Bool {
  every at in 1..min(end, keys.size) { keys[at - 1].number() <= keys[at].number() }
}

// Whether each run between these ends has fewer keys than `total`.
spec fn are_shorter(ends: [u32], total: Int) -> Bool {
  every at, end in ends {
    end - (if at == 0 { 0 } else { ends[at - 1] }) < total
  }
}

spec fn separates(digit: Digit, keys: [Key]) -> Bool {
  any each in keys { digit.of(each) != digit.of(keys[0]) }
}

proof fn digit_separates<n>(bytes: [u8], digit: Digit) {
  require n is 8 | 16, n <= bytes.size, key.differing_bits<n>(bytes) == digit.shift + digit.width
  claim separates(digit, keys_in<n>(bytes))

  spec keys = keys_in<n>(bytes)
  if keys.first_where(each => each.differing_bits(keys[0]) == digit.shift + digit.width)
      is some(far) {
    if digit.of(far) == digit.of(keys[0]) { key.a_cell_is_narrower(far, keys[0], digit) }
  }
}
