// The first pass over the input, which finds what the grid has to fit.
import cores
import random
import ./key { Key, key_bytes }
import ./narrow { ValueWidth }
import ./octree { Octree }
import ./point { Bounds, record_bytes }
import ./radix
import ./runs { Stripe }

pub data Survey {
  bounds: Bounds = point.nowhere,
  fingerprint: u64 = 0,
  value_width: ValueWidth = 0,
  sample: List<u8> = [],  // the records of some of the points
}

// Samples one point in each `spacing`.
pub fn Survey.of(stripes: [Stripe], spacing: Int) -> Survey {
  var whole = Survey {}
  for part in take cores.map(stripes, stripe => Survey.of_stripe(stripe, spacing)) {
    whole.bounds = whole.bounds.union(part.bounds)
    whole.fingerprint +%= part.fingerprint
    whole.value_width = max(whole.value_width, part.value_width)
    whole.sample.extend(part.sample)
  }

  whole
}

fn Survey.of_stripe(stripe: Stripe, spacing: Int) -> Survey {
  require spacing > 0

  // Even steps could pick the same beam of every ping.
  var rng = random.new(stripe.first), found = Survey {}
  var picked = rng.below(spacing), done = 0
  stripe.each_batch(records => {
    found.bounds = found.bounds.union(point.bounds_of(records))
    found.fingerprint +%= point.fingerprint_of(records)
    found.value_width = max(found.value_width, value_width_of(records))
    while picked < done + records.size / record_bytes {
      found.sample.extend(records.chunk(picked - done, record_bytes))
      picked = (picked / spacing + 1) * spacing + rng.below(spacing)
    }

    done += records.size / record_bytes
  })

  found
}

simd fn value_width_of(records: [u8]) -> ValueWidth {
  var used = u64(0)
  for index in 0..records.size / record_bytes {
    used |= records.load_le64(index * record_bytes + 8)
  }

  (used >> 32).bit_width()
}

// Takes the sample out, and returns its keys in order.
pub fn Survey.take_sample(edit self, tree: Octree) -> List<Key> {
  claim key.is_sorted(result)

  var stored = replace(edit @sample, [])
  count = stored.size / record_bytes
  for index in 0..count {
    tree.key_of(point.load(stored, index)).store<key_bytes>(edit stored, index)
  }

  stored.grow_by(radix.padding * key_bytes, 0)
  var spare = List.filled(stored.size, u8(0))
  radix.sort<key_bytes>(edit stored, edit spare, u32(count))
  List.filled_by(count, index => key.load<key_bytes>(stored, index))
}
