# Reviews

## 2027-01-07, at 88b0cfb
**No bug found.** The cases below follow NOTES.md, but could mislead someone, so they're for the owner.

### Tried, with the built program
- About 27,000 random trees on a real disk, with and without `--skip`, series and a width. A separate
  script checked the budget, the width and the total, the names in fully spelled ranges, that such ranges
  of folders are as alike or similar as they say, and that series lower no count of warnings.
- Awkward names for the top and for `--skip`: commas, dashes, `*`, newlines and bytes that aren't UTF-8.
- A locked or deleted current folder, a locked folder above the top, a terminal with no size, a full disk.
- 23,000 runs while entries were swapped for files, folders and links to outside. None failed or got out.
- /usr/share, /usr/include, /etc, /dev, /sys and this project, read by eye.
- 200,000 names in a folder (UUIDs, 21 numbers each, every other number), a ring of 30,000 linked folders,
  and 3,000 levels, at `-n 5` and `-n 1000000`. The slowest took about 5 seconds.
- Not tried: a folder that's mounted inside itself, and network or case-blind disks.

### For the owner to decide, worst first
1. **Odd, locked or skipped folders can silence the warning for a missing one.** Make `sub-001` to
   `sub-120` without `sub-050`, each with consent.pdf and scan.dcm. It says `gap: skips 050`. Remove
   consent.pdf from 007, 033, 077 and 090, and that warning is gone at any budget. The label is
   `sub-{001..006,008..032, +54 more, 091..120}/ ×115`, so the braces don't show the gap either.
   Likewise `run01` to `run20` without `run12` has a gap, but none with `--skip run07`, or if run07 is
   locked. Should the n in "5n² names" be only the numbers that are really missing?
2. **`--skip` can hide an odd one out** (the open question in NOTES.md). Give `sub-01` to `sub-30` each a
   consent.pdf and `code/__pycache__/`, and remove sub-17's consent.pdf. It's flagged. With
   `--skip __pycache__` there's no warning, and one folded row becomes thirty.
3. **`--skip` can also make an ordinary folder odd.** Take eight different projects with a .git each, a
   ninth called `new` with just new.c, and three empty folders. Nothing is flagged. With `--skip .git`,
   `new/` is an `odd one out beside 3 like old/`. Should the eight still count against that crowd?
4. **Types with two digits pass as numbers** (Limits in README.md). `cam1/clip1.h264` to `cam8/clip8.h264`
   and `cam9/clip9.h265` are `cam{1..9}/ ×9~`, and .h265 appears nowhere. Rule 4 says that folders which
   differ in a file's type are never alike.
5. **A series can hide missing days and months** (Limits). Logs for days 01 to 28 of each month, without
   June or without March 10 to 12, are one line with no warning. Likewise a folder with 10 files isn't
   flagged among 29 similar ones with 21 to 50, though the note does say `10 to 50 files`.
6. **Rule 14 and README.md promise more than the detailed rule.** With 3 files in each of `a1` to `a3`, 4
   in `a4`, and 5 to 24 in `b1` to `b20`, all named f0, f1 and so on, a4 is odd beside 3 of 24 similar
   siblings. The three quarters are only of the folders that are named like it.
7. **A file can be called a gap while its name is on the next line.** If `f07.dat` is a link among the
   files `f01.dat` to `f20.dat`, it says `gap: skips 07`.
8. **Smaller ones.** A link to /nowhere/x isn't called broken, and a loop that leaves the top and comes
   back isn't flagged (Limits). A name with no-break spaces can pass for a warning (Limits). At `-w 80`,
   the top line can lose `1 folder skipped`, as the ticket allows. `f00` to `f100` is written
   `f{00..100}`, which bash would read as starting at f000.
