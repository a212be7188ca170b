// The messages that several tests expect. They're spelled out, and not taken from the program, so
// that a change to its wording fails a test.

pub const is_output = "the output would replace it"
pub const keeps_text = "it looks like text, so `pack` won't replace it"
pub const not_ordered = "it's not an ordered file, so `build` won't replace it"

pub const needs_pack = "it looks like text, so use `pack` first to turn it into points"
pub const already_ordered = "it's already ordered, and `read` gives its points"
pub const may_be_points = "it looks like points, and not a text"

pub const unended = "it has no line feed, so the text may have been cut short"
pub const field_count = "expected x, y, z and an optional value"
pub const empty_field = "a field is empty"

pub const too_far =
  "it and an earlier point are too far apart, at over 4294967295 steps on one axis"
