// Points as text, one on each line: x, y, z and an optional value, with blanks or commas between.
// A text may also have comments, which begin with `#`, and a heading before its points.
//
// This is the scalar parser, which judges one line at a time. It gets the lines that the vector
// parser in scanning.stet finds unusual. The tests compare the two, so keep them apart.
import ./frame { Extent, Sounding }
import ./number { Places, Steps }
import ./point { record_bytes }
import ./scanning { Scanner }

pub const byte_order_mark: [u8; 3] = [0xef, 0xbb, 0xbf]

// Returns where a text's first line begins, given the text's first few bytes. A byte-order mark is
// skipped at the start, and is part of its line anywhere else.
pub fn first_line_at(start: [u8]) -> Size {
  if start.starts_with(byte_order_mark) { byte_order_mark.size } else { 0 }
}

// A point takes under 80 bytes. This keeps a file with no line feeds from being loaded whole.
pub const max_line_bytes = 64 << 10

pub table Mistake | message: Str {
  too_long        | "there's no line feed within 65,536 bytes"
  unended         | "it has no line feed, so the text may have been cut short"
  field_count     | "expected x, y, z and an optional value"
  empty_field     | "a field is empty"
  coordinate      | "a coordinate has to be a whole number from -2147483648 to 2147483647"
  decimal         | "a coordinate has to be a number such as -81.32, and under 1000000000000"
  too_many_places | "a coordinate has more decimal places than --decimals keeps"
  too_far_apart   | "it and an earlier point are too far apart, at over 4294967295 steps on one axis"
  value           | "a value has to be a whole number from 0 to 4294967295"
  carriage_return | "a comment has more after a carriage return, but only a line feed ends a line"
}

// A line's fields so far. A missing value is 0.
data Fields { texts: [[u8]; 4] = ["", "", "", "0"], count: Size = 0 }

inline fn Fields.add(edit self, take field: [u8]) fails Mistake {
  if field.is_empty() { fail :empty_field }
  if @count == @texts.size { fail :field_count }
  @texts[@count] = field
  @count += 1
}

inline fn Fields.of(line: [u8]) -> Fields fails Mistake {
  claim never (fails :too_long)
  claim if succeeds { (result.count == 0) == is_blank(line) }
  claim if succeeds and result.count > 0 { line.trim_start().starts_with(result.texts[0]) }

  var fields = Fields {}
  if line.has(',') {
    for field in line.split(',') {
      invariant if fields.count == 0 {
        _rest.remaining() == line.parts(',')
      } else {
        line.trim_start().starts_with(fields.texts[0])
      }

      fields.add(field.trim())
    }
  } else {
    for word in line.words() {
      invariant if fields.count == 0 {
        _rest.remaining() == line.word_list()
      } else {
        not is_blank(line) and line.trim_start().starts_with(fields.texts[0])
      }

      fields.add(word)
    }
  }

  fields
}

pub type Line = sounding(Sounding) | blank | comment | heading

spec fn starts_with_number(bytes: [u8]) -> Bool {
  first = if bytes.size > 0 and bytes[0] is '-' | '+' { 1 } else { 0 }
  first < bytes.size and '0' <= bytes[first] <= '9'
}

spec fn has_digit(line: [u8]) -> Bool {
  any byte in line { '0' <= byte <= '9' }
}

spec fn is_blank(bytes: [u8]) -> Bool {
  every byte in bytes { byte is ' ' | '\t' | '\n' | '\r' | '\u{c}' }
}

spec fn is_comment(line: [u8]) -> Bool {
  any at in 0..line.size { line[at] == '#' and is_blank(line[..at]) }
}

spec fn has_inner_return(line: [u8]) -> Bool {
  any at in 0..line.size {
    line[at] == '\r' and not is_blank(line[..at]) and not is_blank(line[at..])
  }
}

// Only a line that isn't a point is tried as anything else, so points don't pay for that.
pub inline fn classify(line: [u8], places: Places?, has_begun: Bool) -> Line fails Mistake {
  // A point is never skipped or changed.
  claim if parse(line, places) succeeds and parse(line, places) is some(point) {
    succeeds and result == :sounding(point)
  }

  // No point comes from a comment, or from a line that could be a heading.
  claim if succeeds and result is :sounding(_) { has_digit(line) and not is_comment(line) }

  // Nothing that's skipped hides a sounding behind a carriage return, which may have ended a line.
  claim if succeeds and result is not :sounding(_) {
    every at in 0..line.size {
      if line[at] == '\r' and has_digit(line[at..]) { is_blank(line[..at]) }
    }
  }

  // Just the lines that the rules name are skipped.
  claim (succeeds and result is :comment)
    == (line.size <= 65_536 and is_comment(line) and not has_inner_return(line))
  claim (succeeds and result is :blank) == (line.size <= 65_536 and is_blank(line))
  claim (succeeds and result is :heading)
    == (line.size <= 65_536
      and not (has_begun or has_digit(line) or is_blank(line) or is_comment(line)))

  found = parse(line, places) catch mistake {
    if mistake == :too_long { fail mistake }
    if line.trim_start().starts_with("#") {
      if line.trim().has('\r') { fail :carriage_return }
      return :comment
    }

    if not has_begun and not line.any(byte => byte.is_digit()) { return :heading }
    fail mistake
  }

  if found is some(sounding) { :sounding(sounding) } else { :blank }
}

// Returns none for a blank line. With no `places`, coordinates are a plain file's 32-bit numbers.
pub inline fn parse(line: [u8], places: Places? = none) -> Sounding? fails Mistake {
  claim (fails :too_long) == (line.size > 65_536)
  claim if succeeds { (result is none) == is_blank(line) }
  claim if succeeds and result is not none { starts_with_number(line.trim_start()) }

  if line.size > max_line_bytes { fail :too_long }

  fields = Fields.of(line)
  if fields.count == 0 { return none }
  if fields.count < 3 { fail :field_count }
  [x, y, z, last] = fields.texts
  if fields.count == 3 and ends_in_fourth_column(line) and [x, y, z].all(is_number) {
    fail :empty_field
  }

  Sounding {
    position: [coordinate(x, places), coordinate(y, places), coordinate(z, places)],
    value: value(last) else fail :value,
  }
}

// Tabs are blanks, but an export may also use them for columns, and leave one of those empty.
fn ends_in_fourth_column(line: [u8]) -> Bool {
  line.trim_end().count(byte => byte == '\t') >= 3 and not line.has(',')
}

fn is_number(field: [u8]) -> Bool { number.parse(field) is not none }

inline fn coordinate(field: [u8], places: Places?) -> Steps fails Mistake {
  // A coordinate is never rounded.
  claim if succeeds and places is some(kept) {
    number.spells(field, result * number.steps_per_unit(number.max_places - kept))
  }

  claim if succeeds { starts_with_number(field) }

  kept = places else return Int(plain_coordinate(field) else fail :coordinate)
  (below, above) = (number.parse(field) else fail :decimal).steps_around(kept)
  if below != above { fail :too_many_places }
  below
}

fn plain_coordinate(field: [u8]) -> i32? { i32.of(try field.to_int()) }

fn value(field: [u8]) -> u32? { u32.of(try field.to_int()) }

// What the lines before some others leave behind. A text has begun once it has a heading or a
// point.
pub data Preceding { extent: Extent = Extent {}, has_begun: Bool = false }

// How far `parse_lines` got. If there's a mistake, it's in the last of the lines. The extent is
// only kept for decimals. It includes a point that's too far from the others.
pub data Parsed {
  lines: Size = 0,
  points: Size = 0,
  has_heading: Bool = false,
  extent: Extent = Extent {},
  mistake: Mistake? = none,
}

// Whether lines that were parsed by themselves can come after these others.
pub fn Parsed.can_follow(self, preceding: Preceding) -> Bool {
  preceding.extent.union(@extent).fits() and not (preceding.has_begun and @has_heading)
}

// Writes the lines' records over the start of `records`, which grows if need be.
pub fn parse_lines(
  text: [u8],
  places: Places?,
  preceding: Preceding,
  edit records: List<u8>,
) -> Parsed {
  // A text that stops inside a line never passes for whole.
  claim if result.mistake is none { text.is_empty() or text[text.size - 1] == '\n' }

  // Nor do points that are too far apart.
  claim if result.mistake is none and preceding.extent.fits() { result.extent.fits() }

  // No heading is skipped in a text that has begun.
  claim if preceding.has_begun { not result.has_heading }

  ended = if text.find_last('\n') is some(at) { at + 1 } else { 0 }
  var parsed = parse_ended_lines(text[..ended], places, preceding, edit records)
  if parsed.mistake is none and ended < text.size {
    parsed.lines += 1
    parsed.mistake = if text.size - ended > max_line_bytes { :too_long } else { :unended }
  }

  parsed
}

fn parse_ended_lines(
  text: [u8],
  places: Places?,
  preceding: Preceding,
  edit records: List<u8>,
) -> Parsed {
  var parsed = Parsed { extent: preceding.extent }, scanner = Scanner.new(), at: Size = 0
  while at < text.size and parsed.mistake is none {
    records.grow_to((parsed.points + scanning.max_points) * record_bytes, 0)
    batch = scanner.scan(text, at, places, edit records[parsed.points * record_bytes..])
    if batch.is_usual and parsed.extent.union(batch.extent).fits() {
      parsed.extent = parsed.extent.union(batch.extent)
      parsed.lines += batch.lines
      parsed.points += batch.points
    } else {
      parsed.add_scalar_lines(text[at..batch.end], places, preceding.has_begun, edit records)
    }

    at = batch.end
  }

  parsed
}

inline fn Parsed.add_scalar_lines(
  edit self,
  lines: [u8],
  places: Places?,
  had_begun: Bool,
  edit records: [u8],
) {
  for line in (lines.strip_suffix("\n") else lines).split('\n') {
    @lines += 1
    kind = classify(line, places, had_begun or @has_heading or @points > 0) catch mistake {
      @mistake = mistake
      return
    }

    :sounding(sounding) = kind else {
      if kind is :heading { @has_heading = true }
      continue
    }

    if places is not none {
      @extent = @extent.union(Extent.of(sounding.position))
      if not @extent.fits() {
        @mistake = :too_far_apart
        return
      }
    }

    sounding.wrapped().store(edit records, @points)
    @points += 1
  }
}
