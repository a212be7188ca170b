import random
import ./helpers { stored }
import ./key { Key }

fn expect_sorts(keys: [Key]) {
  expect_sorts_as<16>(keys)
  expect_sorts_as<8>(keys.map(each => Key { high: 0, low: each.high }))
}

fn expect_sorts_as<n>(keys: [Key]) {
  var sorted = stored<n>(keys) + [0; padding * n], spare = List.filled(sorted.size, u8(0))
  sort<n>(edit sorted, edit spare, u32(keys.size))
  expect sorted[..keys.size * n] == stored<n>(keys.sorted_by(each => (each.high, each.low)))
}

test "any short list is sorted" (keys: List<Key>) { expect_sorts(keys) }

// Masks with few bits make ties and shared prefixes, which take the sort through many rounds.
test "long lists are sorted, whichever bits vary" (high_mask: u64, low_mask: u64, seed: u8) {
  var rng = random.new(seed)
  size = 1 + rng.below(1500)
  expect_sorts(List.filled_by(size, _ => {
    noise = u64.wrap(rng.below(Int.max_value())) *% 0x9e37_79b9_7f4a_7c15
    Key { high: (noise >> rng.below(64)) & high_mask, low: noise.rotate_left(32) & low_mask }
  }))
}

test "piles that each differ from the next in one lower bit" {
  var keys = List<Key>()
  for _ in 0..=short_run {
    for bit in 0..64 {
      keys.push(Key { high: u64(1) << bit, low: 0 })
      keys.push(Key { high: 0, low: u64(1) << bit })
    }
  }

  expect_sorts(keys)
}
