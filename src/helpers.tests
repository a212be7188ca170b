// Helpers that several modules' tests share.
import ./point { Point }

pub fn records_of(points: [Point]) -> List<u8> { points.flat_map(each => each.record().list()) }
