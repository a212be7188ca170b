// Generated clouds. Points that are simply random never share a small cube, so these are clustered.
import random
import ./helpers { records_of }
import ./point { Point }

// `scale` is the number of bits by which a coordinate may differ from the center's.
pub data Cluster {
  center: Point,
  scale: Int where 0 <= it <= 32,
  size: Int where 1 <= it <= 30,
  values_vary: Bool,
  value_bits: Int where 0 <= it <= 32,
}

pub type Clusters = List<Cluster> where it.size <= 6

pub fn cloud_of(clusters: [Cluster]) -> List<Point> {
  var rng = random.new(clusters.size), points = List<Point>()
  for cluster in clusters {
    for _ in 0..cluster.size {
      value = if cluster.values_vary { rng.below(1 << 32) } else { Int(cluster.center.value) }
      points.push(Point {
        x: cluster.center.x ^ i32.wrap(rng.below(1 << cluster.scale)),
        y: cluster.center.y ^ i32.wrap(rng.below(1 << cluster.scale)),
        z: cluster.center.z ^ i32.wrap(rng.below(1 << cluster.scale)),
        value: u32(value % (1 << cluster.value_bits)),
      })
    }
  }

  rng.shuffle(edit points)
  points
}

// `build` refuses a plain file that has only text bytes, so such a cloud gets one small value.
pub fn plain_cloud_of(clusters: [Cluster]) -> List<Point> {
  var points = cloud_of(clusters)
  if points.size > 0 and records_of(points).all(byte => byte is 9..=13 | 32..=254) {
    points[0].value %= 1 << 24
  }

  points
}
