// Reads a run of points on disk in small batches, whether it's in the input or in a spill file.
import cores
import io
import ./key { BitCount, Key, key_bytes }
import ./octree { Octree }
import ./point { record_bytes }

// A batch is small enough to stay in the processor's cache while it's converted and used.
const batch_points = 8192

// The input has records, and spill files have keys. Both take 16 bytes for a point.
pub type Form = records(Octree) | keys

// `first` and `count` are in points.
pub data Run { file: read io.File, form: Form, first: Size, count: Size }

// Passes on the bytes of `count` points. It fails if the file no longer has them all.
pub fn read_batches<E>(file: io.File, first: Size, count: Size, visit: fn([u8]) fails E) {
  var buffer = List.filled(min(count, batch_points) * record_bytes, u8(0))
  for done in 0..count by batch_points {
    size = min(count - done, batch_points) * record_bytes
    if file.read_at((first + done) * record_bytes, edit buffer[..size]) < size {
      fail file.error(:changed)
    }

    visit(buffer[..size])
  }
}

pub fn Run.each_batch<E>(self, visit: fn([Key]) fails E) {
  var keys = List.filled(min(@count, batch_points), Key { high: 0, low: 0 })
  read_batches(@file, @first, @count, bytes => {
    edit batch = keys[..bytes.size / key_bytes]
    match @form {
      :keys => for index, edit each in batch { each = key.load<16>(bytes, index) }
      :records(tree) => {
        if not tree.bounds.has_all(bytes) { fail @file.error(:changed) }
        convert_records(tree, bytes, edit batch)
      }
    }

    visit(batch)
  })
}

pub fn Run.read_all(self) -> List<Key> {
  var keys = List<Key>()
  keys.reserve(@count)
  @each_batch(batch => keys.extend(batch))
  keys
}

// Returns how many bits are left after the leading bits that all the run's keys share.
pub fn Run.differing_bits(self, workers: Int) -> BitCount {
  require @count > 0

  first = Run { ..self, count: 1 }.read_all()[0]
  cores.fold(
    @stripes(workers),
    :in_order,
    BitCount(0),
    stripe => {
      var differing: BitCount = 0
      stripe.each_batch(
        keys => for each in keys { differing = max(differing, first.differing_bits(each)) }
      )
      differing
    },
    (edit most, take differing) => { most = max(most, differing) },
  )
}

// Cuts the run into parts of nearly equal size.
pub fn Run.stripes(self, parts: Int) -> List<Run> {
  stripes_of(@count, parts)
    .map(((skipped, count)) => Run { ..self, first: @first + skipped, count })
}

// Returns where each part starts, and its size.
pub fn stripes_of(count: Size, parts: Int) -> List<(Size, Size)> {
  List.filled_by(parts, part => {
    start = count * part / parts
    (start, count * (part + 1) / parts - start)
  })
}

// Frees the disk space of a run that's at the end of a spill file. The input is left alone.
pub fn Run.discard(self) {
  if @form is :keys { @file.resize(@first * key_bytes) }
}

simd fn convert_records(tree: Octree, records: [u8], edit keys: [Key]) {
  require records.size == keys.size * record_bytes

  for index in 0..keys.size { keys[index] = tree.key_of(point.load(records, index)) }
}
