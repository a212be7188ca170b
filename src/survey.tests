import io
import system { FakeDisk }
import ./clouds { Clusters, cloud_of }
import ./helpers { points_of, records_of }
import ./point { Point }

with Fs, Disk, FileInfo, FileControl = FakeDisk.new()

// The budget counts on the sample's size, and the grid on its being within the bounds.
fn expect_survey(points: [Point], spacing: Int, workers: Int) {
  io.save("in", records_of(points))
  file = io.open("in")
  survey = Survey.of(runs.stripes_of(file, points.size, workers), spacing)
  sample = points_of(survey.sample)
  expect (sample.size - points.size / spacing).abs() <= workers
  expect Set.of(points).has_all(Set.of(sample))
  expect survey.bounds == point.bounds_of(records_of(points))
  expect survey.value_width == (points.map(each => each.value).max() else 0).bit_width()
}

test "a survey finds the bounds and the widest value, and samples one point in each spacing" (
  clusters: Clusters,
  spacing: u8,
) {
  expect_survey(cloud_of(clusters), 1 + spacing % 20, each(1, 3))
}

test "a survey of several batches finds the bounds and the widest value, and samples evenly" {
  line = List.filled_by(9000, n => Point { x: i32(n), y: i32(-n), z: 0, value: u32(9000 - n) })
  expect_survey(line, each(7, 5000), each(1, 2))
}
