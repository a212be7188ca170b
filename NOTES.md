# Notes

## Rules that must always hold
1. Every point that I put in is stored exactly once, with its value unchanged. Each coordinate comes
   back as exactly the number that I wrote, or `pack` refuses it. Nothing is ever rounded, wrapped or
   shifted.
2. Reading through a level gives me a point from every occupied cube of that level, and only one,
   so no part of the overview is missing or crowded.
3. Within a level, the points of any cube are next to each other in the file.
4. Reading a region gives me all that's stored for it at that detail, and nothing from elsewhere.
5. A build ends, and keeps to the memory that I gave it, however the points are piled up.
6. A `build` or a `pack` that fails or is killed leaves my input and my earlier output as they were.
   The exception is a failure of the last sync, of the output's folder, or a kill just before it,
   which leaves the whole new output.
7. A damaged or incomplete file is reported, and never passed off as a whole answer, and `pack` never
   stores a point from a line that didn't end. The exceptions are damage among packed points, a plain
   file that's cut between points, and a text that's cut just after a line feed. README.md has the
   other limits that I've accepted.
8. A good sounding is never skipped or changed, and no point ever comes from a comment or a heading.
9. An empty field among four tab-separated columns never moves my echo strength into a coordinate. So
   three numbers with no comma, and three or more tabs before the last, aren't a good sounding.
10. My texts are never replaced by `pack` or built into false points. That holds for any text that
    `pack` accepts, and for any export in UTF-8 with no control characters but blanks and line ends,
    even a cut or wrong one, so long as a byte is left. Nor does `pack` replace a text that it's given.
11. `build` never replaces a file that's neither empty nor ordered, and never builds an undamaged
    ordered file into false points.

## Other rules that a user would notice
### Texts and `pack`
- A coordinate's point needs a digit on each side, so `.5` and `5.` are wrong, and so is `1e3`.
  Without `--decimals` a coordinate has no point, even in `5.0`. A value never has one, and is 0 if
  it's missing.
- Blanks are spaces, tabs, carriage returns and form feeds, so a line can end in CR LF. A text can mix
  lines with commas and lines with blanks. A comma at the end of a line makes an empty field.
- Three numbers with too many tabs get `a field is empty`, even if one has too many places or doesn't
  fit in 32 bits. If a word isn't a number under 1,000,000,000,000, the message is about a coordinate.
- A `#` later in a line is wrong. So is a comment in which anything but blanks follows a carriage
  return, since that could hide soundings. If it's also unended or too long, it's reported as that.
- Any first line with no digit is a heading, even `,,,` or `nan nan nan`. One with a digit isn't, even
  `x,y,z,beam1`. Texts that are joined by `cat` are one text, and so can only have one heading.
- Comments and headings count in line numbers, and can be in any encoding that keeps ASCII as it is.
- Each text can begin with a byte-order mark. An empty text, or a mark alone, packs no points.
- Any bytes after the last line feed, even spaces, are a line with no line feed, unless there are
  enough to be too long.
- A line is `too far apart` if it is from all the lines before it, in its own text and earlier ones.
- A text that's named twice is packed twice. Giving `-` twice is a wrong argument.
- Packing to /dev/null only checks the texts, on one core, and may not notice one that changes.
- `pack` uses all cores for each regular file, and one for a pipe.

### `build`
- It needs a regular file that's a whole number of points, which may be none, or a whole file of
  points with decimals whose lowest coordinates are those that its footer gives.
- The output depends only on which points were given, and not on their order, the memory or the cores.
- The root cube starts at the cloud's lowest corner, and is the smallest power of two wide that
  holds it. So a level's cube width differs from file to file, and wild echoes add coarse levels.
- A cube's representative is its first point in Z-order, which is toward its lowest corner. Among
  points with the same coordinates, the lowest value comes first.
- It uses one core for each 16M, up to eight, or fewer for a cloud that's tiny, or huge for that
  memory. It only takes as much of the memory as makes it faster.
- A cloud that's empty, or all one identical point, needs no temporary files, so `--spill` isn't tried.

### `read` and `info`
- A range includes both its ends, which can be any coordinates under 1,000,000,000,000 with any number
  of places, even for a plain file. Each moves inward to a whole step. The part of a region that's
  outside the cloud's bounds is ignored, and at full detail a region isn't widened.
- If a range has no step in it, `read` prints no bytes, at any level. Any other region with no points
  gives an empty file with the same decimals.
- Giving `-x`, `-y` or `-z` twice is a wrong argument. Any other option, of any command, takes its last
  value.
- A `--level` beyond the file's last, up to 33, reads everything.
- A prefix that ends inside a level is even to within one level: part of the survey already has the
  next level's detail, and the rest doesn't yet. On a seabed that part is about four times as dense.
- `read` refuses a level that a prefix doesn't have whole, before it prints anything. It only finds a
  damaged block when it gets there, so what it printed before exiting with 1 is incomplete.
- `read` uses all cores for a large answer.
- `info` checks the header, the directory and the file's size, and not the points. To check those,
  `read` the whole file.

### Inputs and outputs
- `build` and `pack` first report an output that's one of their inputs, and then any other that they
  won't replace, before they read any input. They fail if they can't read that file, though `build`
  needn't read an empty one.
- Both look at the output again once the new one is written and synced. Only a file that's put there
  in the moment between that look and the rename is replaced unseen.
- Both fail if an input file changes while it's being read, even if it only grows. For a pipe, or a
  standard input that has been partly read, `pack` can't check that, or that the output isn't the input.
- `build` says that an input is ordered or is text before it judges its size. A header whose checksum
  is right counts as one, in an input or an output, even if `read` would find its counts impossible.
- A file that `pack` could take with any `--decimals` looks like text. So does a byte-order mark alone,
  and the first part of the mark of a file with decimals.
- Ctrl-C leaves no file behind. A kill, a power cut or a disk error may leave a hidden, unfinished
  copy of the output beside it, or an empty temporary file, which can be deleted.
