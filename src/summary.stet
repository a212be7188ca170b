// What the info command prints.
import ./layout { Header }
import ./octree { Level }

pub fn describe(header: Header, first_incomplete: Level?) -> Text {
  tree = header.tree
  if header.point_count() == 0 { return "0 points" }

  var lines: List<Text> = [
    "{header.point_count().with_noun("point", "points")}"
      + " in x {tree.bounds.x}, y {tree.bounds.y}, z {tree.bounds.z}",
    row("level", "cube width", "new points", "points so far", "prefix bytes"),
  ]

  for level in 0..=tree.last_level() {
    lines.push(
      row(
        "{level}",
        if level == tree.last_level() { "repeats" } else { "{tree.cube_width(level)}" },
        "{header.counts[level]}",
        "{header.points_through(level)}",
        "{header.bytes_through(level)}",
      )
    )
  }

  if first_incomplete is some(level) {
    lines.push("This is only a prefix of the file, which ends inside level {level}.")
  }

  lines.join("\n")
}

fn row(level: Str, width: Str, added: Str, total: Str, bytes: Str) -> Text {
  "{level.pad_start(5)} {width.pad_start(11)} {added.pad_start(13)}"
    + " {total.pad_start(14)} {bytes.pad_start(15)}"
}
