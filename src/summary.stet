// What the info command prints.
import ./frame { Frame, plain }
import ./layout { Header }
import ./number
import ./octree { Level }
import ./point { Span }

pub fn describe(header: Header, first_incomplete: Level?) -> Text {
  tree = header.tree
  if header.point_count() == 0 { return "0 points" }

  frame = header.frame else plain
  x = span_text(tree.bounds.x, frame, 0)
  y = span_text(tree.bounds.y, frame, 1)
  z = span_text(tree.bounds.z, frame, 2)
  var lines: List<Text> = [
    "{header.point_count().with_noun("point", "points")} in x {x}, y {y}, z {z}",
    row("level", "cube width", "new points", "points so far", "prefix bytes"),
  ]

  for level in 0..=tree.last_level() {
    width = number.text_of(tree.cube_width(level), frame.places)
    lines.push(
      row(
        "{level}",
        if level == tree.last_level() { "repeats" } else { width },
        "{header.counts[level]}",
        "{header.points_through(level)}",
        "{header.bytes_through(level)}",
      )
    )
  }

  if first_incomplete is some(level) {
    lines.push("This is only a prefix of the file, which ends inside level {level}.")
  }

  lines.join("\n")
}

fn span_text(span: Span, frame: Frame, axis: Int) -> Text {
  low = number.text_of(frame.origin(axis) + span.low, frame.places)
  "{low}:{number.text_of(frame.origin(axis) + span.high, frame.places)}"
}

fn row(level: Str, width: Str, added: Str, total: Str, bytes: Str) -> Text {
  "{level.pad_start(5)} {width.pad_start(11)} {added.pad_start(13)}"
    + " {total.pad_start(14)} {bytes.pad_start(15)}"
}
