# Notes

## Open questions about the spec
None.

## Rules that must always hold
1. Every point that I put in is stored exactly once, with its value unchanged. Each coordinate comes
   back as exactly the number that I wrote, or `pack` refuses it. Nothing is ever rounded, wrapped or
   shifted.
2. Reading through a level gives me a point from every occupied cube of that level, and only one,
   so no part of the overview is missing or crowded.
3. Within a level, the points of any cube are next to each other in the file.
4. Reading a region gives me all that's stored for it at that detail, and nothing from elsewhere.
5. A build ends, and keeps to the memory that I gave it, however the points are piled up.
6. A `build` or a `pack` that fails or is killed leaves my input and my earlier output as they were.
   The exception is a failure of the last sync, of the output's folder, or a kill just before it,
   which leaves the whole new output.
7. A damaged or incomplete file is reported, and never passed off as a whole answer, and `pack` never
   stores a point from a line that didn't end. The exceptions are damage among packed points, a plain
   file that's cut between points, and a text that's cut just after a line feed. README.md has the
   other limits that I've accepted.
8. A good sounding is never skipped or changed, and no point ever comes from a comment or a heading.
9. An empty field among four tab-separated columns never moves my echo strength into a coordinate. So
   three numbers with no comma, and three or more tabs before the last, aren't a good sounding.
10. My texts are never replaced by `pack` or built into false points. That holds for any text that
    `pack` accepts, and for any export in UTF-8 with no control characters but blanks and line ends,
    even a cut or wrong one, so long as a byte is left. Nor does `pack` replace a text that it's given.
11. `build` never replaces a file that's neither empty nor ordered, and never builds an undamaged
    ordered file into false points.

## Other rules that a user would notice
- A coordinate's point needs a digit on each side, so `.5` and `5.` are wrong, and so is `1e3`.
  Without `--decimals` a coordinate has no point, even in `5.0`, and a value never has one.
- Each line is split by its own commas or blanks, so a text can mix the two. A comma at the end of a
  line makes an empty field, which is wrong.
- Three numbers with too many tabs get `a field is empty`, even if one has too many places or doesn't
  fit in 32 bits. If a word isn't a number under 1,000,000,000,000, the message is about a coordinate.
- A comment or a heading can be in any encoding that keeps ASCII as it is. The blanks before a `#` are
  those that separate fields: spaces, tabs, carriage returns and form feeds.
- Any first line with no digit is a heading, even `,,,` or `nan nan nan`. One with a digit isn't, even
  `x,y,z,beam1`. Texts that are joined by `cat` are one text, and so can only have one heading.
- A file that `pack` could take, with any `--decimals`, looks like text even if a comment or its
  heading has a byte 0 or 255. So does the first part of the mark of a file with decimals.
- A line is `too far apart` if it is from all the lines before it, in its own text and earlier ones.
- A text that's named twice is packed twice. Giving `-` twice is a wrong argument.
- `pack` says that the output is one of its texts before it says that it looks like text, and both
  before it reads a line.
- `build` and `pack` look at the output again once the new one is written and synced. Only a file
  that's put there in the moment between that look and the rename is replaced unseen.
- A prefix that ends inside a level is even to within one level: part of the survey already has the
  next level's detail, and the rest doesn't yet. On a seabed that part is about four times as dense.
- The output depends only on which points were given, and not on their order, the memory or the cores.
- The root cube starts at the cloud's lowest corner, and is the smallest power of two wide that
  holds it. So a level's cube width differs from file to file, and wild echoes add coarse levels.
- A cube's representative is its first point in Z-order, which is toward its lowest corner. Among
  points with the same coordinates, the lowest value comes first.
- A range includes both its ends. The part of a region that's outside the cloud's bounds is ignored.
  At full detail a region is exact, and isn't widened.
- A range's ends can be any coordinates under 1,000,000,000,000, even for a plain file. A range with
  no step in it reaches no cube, at any level, and `read` prints no bytes. Any other region with no
  points gives an empty file with the same decimals.
- Any option but `-x`, `-y` and `-z` can be repeated, and its last value is used.
- A `--level` beyond the file's last, up to 33, reads everything.
- `read` refuses a level that a prefix doesn't have whole, before it prints anything. It only finds a
  damaged block when it gets there, so what it printed before exiting with 1 is incomplete.
- `info` checks the header, the directory and the file's size, and not the points. To check those,
  `read` the whole file.
- `--memory` is at least 16M. A build uses one core for each 16M, up to eight, or fewer for a cloud
  that's tiny, or huge for that memory. It only takes as much of the memory as makes it faster.
- A cloud whose directory wouldn't fit is refused at the start, which at 16M is one of about 850
  million points.
- `read` uses all cores for a large answer, and `pack` for each regular file. A pipe is packed on one.
- A cloud that's empty, or all one identical point, needs no temporary files, so `--spill` isn't tried.
- `build` needs a regular file that's a whole number of points, which may be none, or a whole file
  of points with decimals.
- `build` reports an output that would replace its input first, and then one that isn't ordered. It
  says that an input is ordered or is text before it judges its size. A byte-order mark alone is text,
  and an empty file isn't. A header whose checksum is right counts as one, in an input or an output,
  even if `read` would find its counts impossible.
- `build` and `pack` fail if their input file changes while it's being read, even if it only grows.
  Neither will replace its input file. `pack` can't check either of those for a pipe, or for a
  standard input that has been partly read, though it still won't replace what looks like text.
- `pack` and `build` fail if they can't read the file that they would replace, since that might be a
  text. `build` needn't read an empty one.
- `build` refuses a file with decimals whose lowest coordinates aren't those that it remembers.
- `pack` skips blank lines, takes a missing value as 0, and writes nothing if any line is wrong.
  Lines end in LF or CR LF, and one of more than 65,536 bytes is wrong. A comment that's unended or
  too long is reported as that, even if it also has more after a carriage return.
- `pack` reports the first wrong line. Any bytes after the last line feed, even spaces, are a line
  with no line feed, unless there are enough to be too long. An empty text, or a byte-order mark
  alone, packs no points.
- Ctrl-C leaves no file behind. A kill, a power cut or a disk error may leave a hidden, unfinished
  copy of the output beside it, or an empty temporary file, which can be deleted.
