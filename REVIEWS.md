# Reviews

## 2027-01-08, of d07e6d8
**No bug found.**

### What I tried
The comparisons were with models that I wrote for this review, and none found a mismatch.
- `pack` on 22,000 generated dives, from files and pipes, comparing the output's bytes or the wrong
  line's number. They had comments, headings, byte-order marks, every `--decimals`, the limits on
  numbers and on a line's length, and stray bytes, also where a file is divided among cores.
- `build` on 1,200 clouds of up to 4 million points, with piles, strays, ties and wild echoes.
- `read` on 25,000 regions and levels, as text and as points. It also refused each of 3,000 ordered
  files once it was cut, doubled or had a bit changed.
- Nine awkward clouds of 60 million points, which gave the same points with 16M, 32M, 64M and 512M,
  and kept within each. With 16M, 848 million shuffled points took 179 s and 13.9M, and 849 million
  were refused.
- Links, pipes, devices and odd names as files, 5,000 texts at once, and a comment on every other line.
- Inputs that were changed, replaced or cut while in use, two builds to one output, `read` piped into
  `pack` over its own file, `nohup`, and 900 signals to a pipeline that ended in `pack`.

### Gaps for the owner to decide
None of these breaks a rule as README.md gives it, but each can hurt, and each exits with 0 and no
warning. The worst is first.

1. **One `°` in a comment takes away a cut export's protection.** If the output's name is forgotten,
   `pack` destroys the last text:

       printf '# Heading 270°\nx,y,z\n1.5,2,-81\n' > l1.csv
       printf '# Heading 270°\nx,y,z\n4.5,5,-8' > l2.csv
       coarse pack --decimals 1 l?.csv    # l2.csv is now l1.csv's points

   And `build` makes false points of such a text, if its size is a multiple of 16:

       printf '# Heading 270°\nx,y,z\n4.5,5,6\n7.5,8,-81.25\n9,9,-' > cut.csv
       coarse build cut.csv cut.ordered   # 3 points, such as 746138744 775162490 741682229

   One wrong line anywhere does the same as the cut, and in plain ASCII both are refused. You accepted
   that `pack` needn't spare a file that it couldn't pack, but exports now keep their notes, which is
   where such letters are. Should a text that's nearly all good lines be protected?
2. **Damage among packed points becomes a false sounding.** Pack `1.25 2 3` and `4.25 5 6` with
   `--decimals 2`, and set the byte at offset 34 to 0x7f. `build` takes the file, and `read` gives an x
   of 83234.97. NOTES.md's rule 7 says that a damaged file is reported, and README.md excepts this.
3. **`build` replaces a text that's named as its output.** `coarse build dive.points line1.csv` loses
   the export, where `pack` would refuse. No rule covers it.
4. **A small export whose lines end in CR alone can pack as nothing.** `pack` refuses
   `# Dive\rx,y,z\r1,2,3\r4,5,6\r` for having no line feed. After README.md's `echo >>`, it's all one
   comment, and gives no points. A text of over 64 KB is still refused.
5. **Other wrong files are built into false points** if their size is a multiple of 16. I saw it with a
   text in UTF-16, the first 160 bytes of an ordered file, and the text `# Mont\xff 1234567\n`, which
   is NOTES.md's open question.
