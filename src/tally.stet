// Keeps count of what `pack` has read, and refuses the first line that's wrong.
import ./envelope { Footer }
import ./frame { Extent, Frame }
import ./number { Places }
import ./refusal { Refusal }
import ./xyz { Parsed, Preceding }

// What one text has had so far.
pub data Seen { lines: Size = 0, has_heading: Bool = false, has_points: Bool = false }

// How far the texts have been read.
pub data Tally {
  places: Places?,
  text: Size = 0,
  seen: Seen = Seen {},  // in the current text
  points: Size = 0,
  extent: Extent = Extent {},
}

pub fn Tally.add(edit self, parsed: Parsed, records: [u8]) {
  if @places is none and @points == 0 and records.starts_with(envelope.mark) {
    fail Refusal.input(@text, :starts_with_mark)
  }

  @refuse_if_wrong(parsed)
  @seen = Seen {
    lines: @seen.lines + parsed.lines,
    has_heading: @seen.has_heading or parsed.has_heading,
    has_points: @seen.has_points or parsed.points > 0,
  }

  @points += parsed.points
  @extent = @extent.union(parsed.extent)
}

// `parsed` is of the lines that come next.
pub fn Tally.refuse_if_wrong(self, parsed: Parsed) {
  if parsed.mistake is some(mistake) {
    fail Refusal.line(@text, @seen.lines + parsed.lines, mistake)
  }
}

pub fn Tally.preceding(self) -> Preceding {
  Preceding { extent: @extent, has_begun: @seen.has_heading or @seen.has_points }
}

pub fn Tally.footer(self) -> Footer? {
  Footer { frame: Frame.around(@extent, try @places), count: @points }
}

pub fn Tally.end_text(edit self) { (@text, @seen) = (@text + 1, Seen {}) }
