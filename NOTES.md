# Notes

## Open questions about the spec
- **What should happen if the disk fails at the very last step, the sync of the output's folder?**
  By then the whole new output has replaced the old, but a power cut could still undo that. `pack`
  and `build` exit with 1, which is an exception to rule 6. Exiting with 0 would promise an output
  that may not last, and putting the old one back would need the same failing disk. A kill just
  after the replacement leaves the whole new output too.

## Rules that must always hold
1. Every point that I put in is stored exactly once, with its coordinates and value unchanged.
2. Reading through a level gives me a point from every occupied cube of that level, and only one,
   so no part of the overview is missing or crowded.
3. Within a level, the points of any cube are next to each other in the file.
4. Reading a region gives me all that's stored for it at that detail, and nothing from elsewhere.
5. A build ends, and keeps to the memory that I gave it, however the points are piled up.
6. A `build` or a `pack` that fails or is killed leaves my input and my earlier output as they were.
7. A damaged or incomplete file is reported, and never passed off as a whole answer.
8. `pack` never stores a point from a line that didn't end.
9. Neither a text that `pack` accepts nor an undamaged ordered file is ever built into false points.

## Other rules that a user would notice
- Floats aren't accepted as coordinates, since rounding them to a grid would change them.
- A prefix that ends inside a level is even to within one level: part of the survey already has the
  next level's detail, and the rest doesn't yet. On a seabed that part is about four times as dense.
- The output depends only on which points were given, and not on their order, the memory or the cores.
- The root cube starts at the cloud's lowest corner, and is the smallest power of two wide that
  holds it. So a level's cube width differs from file to file, and wild echoes add coarse levels.
- A cube's representative is its first point in Z-order, which is toward its lowest corner. Among
  points with the same coordinates, the lowest value comes first.
- A range includes both its ends. The part of a region that's outside the cloud's bounds is ignored.
  At full detail a region is exact, and isn't widened.
- A `--level` beyond the file's last, up to 33, reads everything.
- `read` refuses a level that a prefix doesn't have whole, before it prints anything. It only finds a
  damaged block when it gets there, so what it printed before exiting with 1 is incomplete.
- `info` checks the header, the directory and the file's size, and not the points. To check those,
  `read` the whole file.
- `--memory` is at least 16M. A build uses one core for each 16M, up to eight, or fewer for a cloud
  that's tiny, or huge for that memory. It only takes as much of the memory as makes it faster.
- A cloud whose directory wouldn't fit is refused at the start, which at 16M is one of about 850
  million points.
- `read` uses all cores for a large answer, and `pack` for a regular file. A pipe is packed on one.
- A cloud that's empty, or all one identical point, needs no temporary files, so `--spill` isn't tried.
- `build` needs a regular file that's a whole number of points, which may be none.
- `build` reports an output that would replace its input first, and says that an input is ordered or
  is text before it judges its size. A byte-order mark alone is text, and an empty file isn't. A
  header whose checksum is right counts as one, even if `read` would find its counts impossible.
- `build` and `pack` fail if their input file changes while it's being read, even if it only grows.
  Neither will replace its input file. `pack` can't check either of those for a pipe, or for a
  standard input that has been partly read.
- `pack` skips blank lines, takes a missing value as 0, and writes nothing if any line is wrong.
  Lines end in LF or CR LF, and one of more than 65,536 bytes is wrong.
- `pack` reports the first wrong line. Any bytes after the last line feed, even spaces, are a line
  with no line feed, unless there are enough to be too long. An empty text, or a byte-order mark
  alone, packs no points.
- Ctrl-C leaves no file behind. A kill, a power cut or a disk error may leave a hidden, unfinished
  copy of the output beside it, or an empty temporary file, which can be deleted.
