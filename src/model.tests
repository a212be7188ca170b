// The spec, carried out in the slow and obvious way. It shares only the Point type with the
// program.
import ./point { Point }

// A cube, by its lowest corner.
pub data Cube { x: Int, y: Int, z: Int, width: Int }

pub fn Cube.has(self, point: Point) -> Bool {
  0 <= point.x - @x < @width and 0 <= point.y - @y < @width and 0 <= point.z - @z < @width
}

pub fn root_of(points: [Point]) -> Cube {
  var root = Cube {
    x: points.map(point => point.x).min() else 0,
    y: points.map(point => point.y).min() else 0,
    z: points.map(point => point.z).min() else 0,
    width: 1,
  }

  while not points.all(point => root.has(point)) { root.width *= 2 }
  root
}

fn Cube.eighths(self) -> List<Cube> {
  width = @width / 2
  List.filled_by(8, n => {
    Cube { x: @x + n / 4 * width, y: @y + n / 2 % 2 * width, z: @z + n % 2 * width, width }
  })
}

// Returns the points of each level, including the last one for repeats.
pub fn levels_of(points: [Point]) -> List<List<Point>> {
  root = root_of(points)
  var levels = List.filled(root.width.bit_width() + 1, List<Point>())
  if points.size > 0 {
    representative = split(root, points, 0, edit levels)
    levels[0].push(representative)
  }

  levels
}

// Stores all of a cube's points in finer levels except for one, which it promotes by returning it.
fn split(cube: Cube, points: [Point], level: Int, edit levels: List<List<Point>>) -> Point {
  var candidates = List<Point>()
  if cube.width == 1 {
    candidates = points.sorted_by(point => point.value)
  } else {
    for eighth in cube.eighths() {
      inside = points.filter(point => eighth.has(point))
      if inside.size > 0 {
        candidates.push(split(eighth, inside, level + 1, edit levels))
      }
    }
  }

  levels[level + 1].extend(candidates[1..])
  candidates[0]
}
