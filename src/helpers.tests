// Helpers that several modules' tests share.
import ./frame { Frame }
import ./key { Key }
import ./layout
import ./octree { Octree }
import ./point { Bounds, Point }
import ./printing

// Stands for an earlier output. It's an ordered file's header, so either command will replace it.
pub const old_output = layout.Header {
  tree: Octree.around(point.nowhere),
  counts: [layout.PointCount(0); octree.max_levels],
}.encode()

pub fn records_of(points: [Point]) -> List<u8> { points.flat_map(each => each.record().list()) }

// Returns which cube of this width the point is in, counting from the lowest corner of `bounds`.
pub fn cube_of(point: Point, bounds: Bounds, width: Int) -> (Int, Int, Int) {
  (
    (Int(point.x) - bounds.x.low).floor_div(width),
    (Int(point.y) - bounds.y.low).floor_div(width),
    (Int(point.z) - bounds.z.low).floor_div(width),
  )
}

pub fn points_of(records: [u8]) -> List<Point> {
  List.filled_by(records.size / point.record_bytes, index => point.load(records, index))
}

pub fn text_of(points: [Point], frame: Frame? = none) -> List<u8> {
  var text = List<u8>()
  size = printing.print(records_of(points), frame, edit text)
  text.truncate(size)
  text
}

pub fn stored<n>(keys: [Key]) -> List<u8> {
  var bytes = List.filled(keys.size * n, u8(0))
  for index, each in keys { each.store<n>(edit bytes, index) }
  bytes
}

// Whether anything but blanks follows a carriage return that's after the `#`.
pub fn goes_on_after_return(comment: [u8]) -> Bool {
  note = comment.cut('#').1 else panic("a comment has a #")
  after_return = note.cut('\r').1 else return false
  after_return.any(byte => byte is not ' ' | '\t' | '\r' | '\u{c}')
}
