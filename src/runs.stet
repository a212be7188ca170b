// Reads the input in small batches, as runs of points that are in one cell of the grid.
//
// A sonar records neighbors one after another, so a run is usually dozens of points long, and only
// its first has to be looked up.
import io
import masks
import cpu/simd512
import ./envelope
import ./frame { Frame }
import ./grid { Grid }
import ./key { Key, KeyRange }
import ./narrow { ValueWidth }
import ./octree { Octree }
import ./point { record_bytes }

// A batch is small enough to stay in the processor's cache while it's converted and used.
const batch_points = 4096
const lanes = 16

// One core's part of the input. `first` and `count` are in points. Only a file with decimals has a
// frame.
pub data Stripe { file: read io.File, frame: Frame?, first: Size, count: Size }

// Cuts a file into parts of nearly equal size.
pub fn stripes_of(
  file: read io.File,
  count: Size,
  parts: Int,
  frame: Frame? = none,
) -> List<Stripe> {
  List.filled_by(parts, part => {
    first = count * part / parts
    Stripe { file, frame, first, count: count * (part + 1) / parts - first }
  })
}

// Passes on the records as an ordered file stores them, a batch at a time. It fails if the file no
// longer has them all.
pub fn Stripe.each_batch<E>(self, visit: fn([u8]) fails E) {
  var buffer = List.filled(min(@count, batch_points) * record_bytes, u8(0))
  start = if @frame is none { 0 } else { envelope.mark.size }
  for done in 0..@count by batch_points {
    size = min(@count - done, batch_points) * record_bytes
    if @file.read_at(start + (@first + done) * record_bytes, edit buffer[..size]) < size {
      fail @file.error(:changed)
    }

    if @frame is some(frame) { frame.to_stored(edit buffer[..size]) }
    visit(buffer[..size])
  }
}

// Keys, with their halves kept apart to suit vector instructions.
pub data Run { highs: [u64], lows: [u64] } where highs.size == lows.size

pub inline fn Run.count(self) -> Size { @lows.size }

pub inline fn Run.key(self, index: Size) -> Key { Key { high: @highs[index], low: @lows[index] } }

pub inline fn Run.part(self, start: Size, end: Size) -> Run {
  Run { highs: @highs[start..end], lows: @lows[start..end] }
}

// Passes on each run with its cell. It fails at a point that the tree or the width has no room for.
pub inline fn Stripe.each_run<E>(
  self,
  tree: Octree,
  value_width: ValueWidth,
  grid: Grid,
  visit: fn(Size, Run) fails E,
) {
  root = grid.root()
  var highs = List.filled(min(@count, batch_points), u64(0)), lows = List.filled(highs.size, u64(0))
  @each_batch(records => {
    count = records.size / record_bytes
    widest = convert_records(tree, records, edit highs[..count], edit lows[..count])
    if widest > value_width { fail @file.error(:changed) }

    batch = Run { highs: highs[..count], lows: lows[..count] }
    var start: Size = 0
    while start < count {
      if not root.has(batch.key(start)) { fail @file.error(:changed) }

      (cell, end) = batch.run_at(start, grid)
      visit(cell, batch.part(start, end))
      start = end
    }
  })
}

// Returns the cell of the key at `start`, and where the run of keys in that cell ends.
inline fn Run.run_at(self, start: Size, grid: Grid) -> (Size, Size) {
  proved require start < @count(), grid.root().has(@key(start))
  claim result.0 < grid.size() and start < result.1 <= @count()
  claim every index in start..result.1 { grid.range_of(result.0).has(@key(index)) }

  cell = grid.cell_of(@key(start))
  range = grid.range_of(cell)
  var end = start + 1
  if end < @count() and range.has(@key(end)) { end = @skip_range(end, range) }
  (cell, end)
}

// Returns the index of the first key from `start` on that's outside the range, or else the count.
simd fn Run.skip_range(self, start: Size, range: KeyRange) -> Size {
  require start <= @count()
  claim start <= result <= @count()
  claim every index in start..result { range.has(@key(index)) }

  simd512.enable()
  var at = start
  while at + lanes <= @count() {
    row = @part(at, at + lanes)
    outside = masks.bitmask_x16(lane => not range.has(row.key(lane)))
    if outside != 0 { return at + outside.trailing_zeros() }
    at += lanes
  }

  while at < @count() and range.has(@key(at)) { at += 1 }
  at
}

// Returns the width of the largest value.
simd fn convert_records(
  tree: Octree,
  records: [u8],
  edit highs: [u64],
  edit lows: [u64],
) -> ValueWidth {
  require records.size == lows.size * record_bytes, highs.size == lows.size
  claim every index, given in point.points_in(records) {
    Key { high: highs[index], low: lows[index] } == tree.key_of(given)
  }

  claim every low in lows { narrow.has_width(Key { high: 0, low }, result) }

  simd512.enable()
  var used = u64(0)
  for index in 0..lows.size {
    invariant every done in 0..index { lows[done] & ~used == 0 }

    Key { high, low } = tree.key_of(point.load(records, index))
    (highs[index], lows[index]) = (high, low)
    used |= low
  }

  prove every low in lows {
    narrow.has_width(Key { high: 0, low }, u32.wrap(used).bit_width())
  } by {
    prove if low & ~used == 0 { (low & 0xffff_ffff) >> u32.wrap(used).bit_width() == 0 } by bits
  }

  u32.wrap(used).bit_width()
}
