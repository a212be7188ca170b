# Reviews

## 2027-01-08, of d07e6d8
**No bug found.**

### What I tried
The comparisons were with models that I wrote for this review, and none found a mismatch.
- `pack` on 22,000 generated dives, from files and pipes, comparing the output's bytes or the wrong
  line's number. They had comments, headings, byte-order marks, every `--decimals`, the limits on
  numbers and on a line's length, and stray bytes, also where a file is divided among cores.
- `build` on 1,200 clouds of up to 4 million points, with piles, strays, ties and wild echoes.
- `read` on 25,000 regions and levels, as text and as points. It also refused each of 3,000 ordered
  files once it was cut, doubled or had a bit changed.
- Nine awkward clouds of 60 million points, which gave the same points with 16M, 32M, 64M and 512M,
  and kept within each. With 16M, 848 million shuffled points took 179 s and 13.9M, and 849 million
  were refused.
- Links, pipes, devices and odd names as files, 5,000 texts at once, and a comment on every other line.
- Inputs that were changed, replaced or cut while in use, two builds to one output, `read` piped into
  `pack` over its own file, `nohup`, and 900 signals to a pipeline that ended in `pack`.

### Gaps for the owner to decide
None of these breaks a rule as README.md gives it, but each can hurt, and each exits with 0 and no
warning. The worst is first.

1. **One `°` in a comment takes away a cut export's protection.** If the output's name is forgotten,
   `pack` destroys the last text:

       printf '# Heading 270°\nx,y,z\n1.5,2,-81\n' > l1.csv
       printf '# Heading 270°\nx,y,z\n4.5,5,-8' > l2.csv
       coarse pack --decimals 1 l?.csv    # l2.csv is now l1.csv's points

   And `build` makes false points of such a text, if its size is a multiple of 16:

       printf '# Heading 270°\nx,y,z\n4.5,5,6\n7.5,8,-81.25\n9,9,-' > cut.csv
       coarse build cut.csv cut.ordered   # 3 points, such as 746138744 775162490 741682229

   One wrong line anywhere does the same as the cut, and in plain ASCII both are refused. You accepted
   that `pack` needn't spare a file that it couldn't pack, but exports now keep their notes, which is
   where such letters are. Should a text that's nearly all good lines be protected?
2. **Damage among packed points becomes a false sounding.** Pack `1.25 2 3` and `4.25 5 6` with
   `--decimals 2`, and set the byte at offset 34 to 0x7f. `build` takes the file, and `read` gives an x
   of 83234.97. NOTES.md's rule 7 says that a damaged file is reported, and README.md excepts this.
3. **`build` replaces a text that's named as its output.** `coarse build dive.points line1.csv` loses
   the export, where `pack` would refuse. No rule covers it.
4. **A small export whose lines end in CR alone can pack as nothing.** `pack` refuses
   `# Dive\rx,y,z\r1,2,3\r4,5,6\r` for having no line feed. After README.md's `echo >>`, it's all one
   comment, and gives no points. A text of over 64 KB is still refused.
5. **Other wrong files are built into false points** if their size is a multiple of 16. I saw it with a
   text in UTF-16, the first 160 bytes of an ordered file, and the text `# Mont\xff 1234567\n`, which
   is NOTES.md's open question.

## 2027-01-08, of d05586f
**No bug found.** This review looked where the one above didn't, and its gaps still stand.

### What I tried
- The release build, and one with `--no-avx512`, which is what most laptops will run. They agreed with
  my own model on 30,000 texts, half of them wrong. With the plain build they also agreed on 1,970
  builds, using 1 to 64 cores and 16M to 100G, and kept within that memory.
- Counts past 2^32: a pile of 4,294,968,296 repeats (69 GB, built in 146 s and 20M, and
  read back), and a wrong line whose number is 4,294,967,301.
- 1,589 failed, interrupted or short system calls, one to a run, in the built `pack`, `build` and
  `read`, including each sync in the background. Every run gave the right answer or reported a
  failure. A failure left the earlier output as it was, apart from rule 6's exception.
- Ctrl-C once and twice throughout a build, and during a sync that took 70 s. None left a file behind.
  Also stopping and continuing, and limits on a file's size and on open files.
- Standard input and output that were closed, nonblocking, slow or sockets, and input from a terminal,
  including one that hung up. Also a deleted current folder, and extreme values for the options.
- The program as it was before the tuning, before decimals and before comments. On one cloud of
  200,000 plain points, each wrote the same bytes as today's.

### Gaps for the owner to decide
As above, none breaks a rule as README.md gives it. The worst is first.

6. **An empty field between tabs shifts the columns, and makes a false sounding.** Here a beam has no
   depth, so its echo strength is stored as one, with exit code 0 and no warning:

       printf 'x\ty\tz\techo\n512251.94\t6123489.88\t\t2673\n' > line.tsv
       coarse pack --decimals 2 line.tsv p && coarse build p o && coarse read o --text
       # 512251.94 6123489.88 2673.00 0

   With commas, the same line is refused with `a field is empty`. Tabs are only blanks, and rule 12
   keeps this line a point. Should a line of three numbers with two tabs in a row be refused?
7. **A plain file of points that's cut at a disk block is built as if it were whole,** since a block is
   a multiple of 16 bytes. Pack 1,000 points without `--decimals`, and keep the first 4,096 bytes.
   `build` gives 256 points and exits with 0. Rule 7 says that an incomplete file is reported, and
   README.md only excepts this by implication. Packing with `--decimals 0` avoids it.
8. **`build` replaces another dive's points if the output's name is forgotten.** With two such files,
   `coarse build dive?.points` exits with 0, and the second one's points are gone. This is like gap 3,
   but a file with decimals could be known by its mark.
9. **A repeated range drops the earlier one.** `read o -x 1:2 -x 5:6` prints only 5:6 and exits with 0,
   so someone who wanted both strips sees nothing in the first.
10. **A damaged first dive still replaces the joined points.** In README.md's way to add a dive, `read`
    stops at a damaged block after a whole line, so `pack` saves what came and exits with 0. I got 474
    of 1,000 points. `read` does report it, and `pipefail` stops the build, but the earlier
    `both.points` is gone.

## What the owner decided
Gaps 1, 3, 4, 6, 8 and 9 have been fixed. Gaps 2, 5, 7 and 10 are accepted as limits, which README.md
gives.
