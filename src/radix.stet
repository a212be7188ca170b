// Sorts keys in memory, by a radix sort that starts from the most significant digit.
import ./key { Digit, Key }

// A run this short is left for the insertion sort at the end.
const short_run = 24

// A wider digit scatters to more places than the cache can keep open.
const max_digit_width = 12

pub fn sort(edit keys: [Key]) {
  if keys.size > short_run {
    var spare = List.filled(keys.size, Key { high: 0, low: 0 })
    sort_roughly(edit keys, edit spare, ends_in_spare: false)
  }

  insertion_sort(edit keys)
}

// Orders the keys except within short runs. Each round moves them to the other slice, so
// `ends_in_spare` says where the caller wants them.
fn sort_roughly(edit keys: [Key], edit spare: [Key], ends_in_spare: Bool) {
  require keys.size == spare.size, keys.size > 0

  // Skipping the bits that all share means that a pile or a tight cluster costs one pass.
  differing = key.differing_bits(keys[0], keys)
  if differing == 0 {
    if ends_in_spare { spare.copy_from(keys) }
    return
  }

  digit = Digit.leading(differing, min(keys.size.bit_width(), max_digit_width))
  var start: Size = 0
  for end in scatter(keys, digit, edit spare) {
    if end - start > short_run {
      sort_roughly(edit spare[start..end], edit keys[start..end], not ends_in_spare)
    } else if not ends_in_spare {
      keys[start..end].copy_from(spare[start..end])
    }

    start = end
  }
}

// Copies the keys in order of one digit, and returns where each value of that digit ends.
fn scatter(keys: [Key], digit: Digit, edit into: [Key]) -> List<Size> {
  var cursors = List<Size>.filled(digit.range(), 0)
  for each in keys { cursors[digit.of(each)] += 1 }

  var total: Size = 0
  for edit cursor in cursors { (cursor, total) = (total, total + cursor) }

  for each in keys {
    edit cursor = cursors[digit.of(each)]
    into[cursor] = each
    cursor += 1
  }

  cursors
}

fn insertion_sort(edit keys: [Key]) {
  for next in 1..keys.size {
    moving = keys[next]
    var at = next
    while at > 0 and moving.is_before(keys[at - 1]) {
      keys[at] = keys[at - 1]
      at -= 1
    }

    keys[at] = moving
  }
}
