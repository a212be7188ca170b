// A range of coordinates on one axis, as it's given to `read`.
import ./frame { Frame, plain }
import ./number { Places, Steps, max_places, steps_per_unit }
import ./point { Bounds, Span, no_span, whole_axis }

// It's read before the file says what a step is, so its ends are kept in millionths. They've
// already been moved inward to those, and so may have crossed.
pub data Range { low: Steps, high: Steps }

pub Range is Shown {
  fn text(self) -> Text {
    "{number.text_of(@low, max_places)}:{number.text_of(@high, max_places)}"
  }
}

pub Range is FromText {
  misfit = "must be LOW:HIGH, two coordinates in order, such as -81.5:0"

  fn read(text: Str) -> Range? {
    (first, second) = text.cut(':')
    (low, high) = (try number.parse(first), try number.parse(try second))
    if low.is_above(high) { return none }
    Range { low: low.steps_around(max_places).1, high: high.steps_around(max_places).0 }
  }
}

// Returns the first and the last step in the range. If it has none, the first is the greater.
fn Range.steps(self, places: Places) -> (Steps, Steps) {
  step = steps_per_unit(max_places - places)
  (@low.ceil_div(step), @high.floor_div(step))
}

fn Range.has_a_step(self, places: Places) -> Bool {
  (first, last) = @steps(places)
  first <= last
}

// Returns the stored coordinates that are in the range, if each counts steps from `origin`.
fn Range.span(self, places: Places, origin: Int) -> Span {
  claim every stored: i32 {
    result.has(stored) == (@low <= (origin + stored) * steps_per_unit(max_places - places) <= @high)
  }

  (first, last) = @steps(places)
  (low, high) = (max(first - origin, whole_axis.low), min(last - origin, whole_axis.high))
  if low <= high { Span { low: i32(low), high: i32(high) } } else { no_span }
}

// Returns the stored coordinates that the ranges for x, y and z take in. An axis with no range is
// taken whole. If a range has no step there's no region at all, which isn't the same as one that
// holds no points.
pub fn region_of(ranges: [Range?; 3], file_frame: Frame?) -> Bounds? {
  frame = file_frame else plain
  var spans = [whole_axis; 3]
  for axis, given in ranges {
    range = given else continue
    if not range.has_a_step(frame.places) { return none }
    spans[axis] = range.span(frame.places, frame.origin(axis))
  }

  Bounds { x: spans[0], y: spans[1], z: spans[2] }
}
