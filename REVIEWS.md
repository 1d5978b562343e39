# Reviews

## 2027-01-07, at 88b0cfb
**No bug found.** The cases below follow NOTES.md, but could mislead someone, so they're for the owner.

### Tried, with the built program
- About 27,000 random trees on a real disk, with and without `--skip`, series and a width. A separate
  script checked the budget, the width and the total, the names in fully spelled ranges, that such ranges
  of folders are as alike or similar as they say, and that series lower no count of warnings.
- Awkward names for the top and for `--skip`: commas, dashes, `*`, newlines and bytes that aren't UTF-8.
- A locked or deleted current folder, a locked folder above the top, a terminal with no size, a full disk.
- 23,000 runs while entries were swapped for files, folders and links to outside. None failed or got out.
- /usr/share, /usr/include, /etc, /dev, /sys and this project, read by eye.
- 200,000 names in a folder (UUIDs, 21 numbers each, every other number), a ring of 30,000 linked folders,
  and 3,000 levels, at `-n 5` and `-n 1000000`. The slowest took about 5 seconds.
- Not tried: a folder that's mounted inside itself, and network or case-blind disks.

### For the owner to decide, worst first
1. **Odd, locked or skipped folders can silence the warning for a missing one.** Make `sub-001` to
   `sub-120` without `sub-050`, each with consent.pdf and scan.dcm. It says `gap: skips 050`. Remove
   consent.pdf from 007, 033, 077 and 090, and that warning is gone at any budget. The label is
   `sub-{001..006,008..032, +54 more, 091..120}/ ×115`, so the braces don't show the gap either.
   Likewise `run01` to `run20` without `run12` has a gap, but none with `--skip run07`, or if run07 is
   locked. Should the n in "5n² names" be only the numbers that are really missing?
2. **`--skip` can hide an odd one out** (the open question in NOTES.md). Give `sub-01` to `sub-30` each a
   consent.pdf and `code/__pycache__/`, and remove sub-17's consent.pdf. It's flagged. With
   `--skip __pycache__` there's no warning, and one folded row becomes thirty.
3. **`--skip` can also make an ordinary folder odd.** Take eight different projects with a .git each, a
   ninth called `new` with just new.c, and three empty folders. Nothing is flagged. With `--skip .git`,
   `new/` is an `odd one out beside 3 like old/`. Should the eight still count against that crowd?
4. **Types with two digits pass as numbers** (Limits in README.md). `cam1/clip1.h264` to `cam8/clip8.h264`
   and `cam9/clip9.h265` are `cam{1..9}/ ×9~`, and .h265 appears nowhere. Rule 4 says that folders which
   differ in a file's type are never alike.
5. **A series can hide missing days and months** (Limits). Logs for days 01 to 28 of each month, without
   June or without March 10 to 12, are one line with no warning. Likewise a folder with 10 files isn't
   flagged among 29 similar ones with 21 to 50, though the note does say `10 to 50 files`.
6. **Rule 14 and README.md promise more than the detailed rule.** With 3 files in each of `a1` to `a3`, 4
   in `a4`, and 5 to 24 in `b1` to `b20`, all named f0, f1 and so on, a4 is odd beside 3 of 24 similar
   siblings. The three quarters are only of the folders that are named like it.
7. **A file can be called a gap while its name is on the next line.** If `f07.dat` is a link among the
   files `f01.dat` to `f20.dat`, it says `gap: skips 07`.
8. **Smaller ones.** A link to /nowhere/x isn't called broken, and a loop that leaves the top and comes
   back isn't flagged (Limits). A name with no-break spaces can pass for a warning (Limits). At `-w 80`,
   the top line can lose `1 folder skipped`, as the ticket allows. `f00` to `f100` is written
   `f{00..100}`, which bash would read as starting at f000.

## 2027-01-07, at 6b7a752
**No bug found.** This looked where the review above didn't. Its eight cases are still open, and these are new.

### Tried, with the built program
- Failing disks, by injecting errors into system calls: a listing that fails at once or partway, and a
  failed stat or readlink. Each was flagged or tried again, apart from a listing that says "no such file",
  which is taken for a removed folder. Also a disk that gives no kinds in its listings, and a kernel
  without openat2.
- Signals during a scan, a two-minute suspension, a reader that stalls as long, closed standard streams,
  and 300 levels with as few as 5 open files allowed. None gave a short outline without saying so.
- The reasons given for odd folders. On 7,500 random crowds with one or two changed members, a separate
  script checked about 8,300 of "lacks", "adds" and "has" against the trees. None was false.
- 7,383 runs with names in 23 scripts and forms, such as Chinese, decomposed Korean and emoji, at widths
  from 3 to 109. No line was too wide by the C library's measure.
- Dates at the ends of their range, a sparse file of 9.2 EB, and tops such as `link/../x` and `old (deleted)`.
- 10,000 odd ones out, 30,000 gaps, and 58 odd folders beside one of 500,000 files. None took 4 seconds.
- Python's and Go's libraries and a Postgres data folder, read by eye.
- Still not tried: a real mount loop, and real network or case-blind disks.

### For the owner to decide, worst first
1. **One alike folder with another name hides the range, its gap and that name.** Make `sub-01` to `sub-30`
   without `sub-17`, each with consent.pdf and scan.dcm. It says `gap: skips 17`. Copy one to `template`,
   or add `sub-17_WITHDRAWN`, and even at `-n 1000` it's `{sub-01,sub-02,sub-03, +27 more}/ ×30`, with no
   warning. Add `control-1` to `control-3` instead, and "sub" is nowhere on the page. Should alike folders
   be split into ranges by their names, when there are lines to spare?
2. **The largest thing on a drive can be impossible to find.** Give `cam01` to `cam30` each a log.txt and a
   video.mkv of 1 MB, and make cam17's log.txt 900 GB. At `-n 1000` there are four lines. The row has the
   bytes, but cam17 is never named, and the example's log.txt is 1.0 MB. Nor is an empty video.mkv noticed.
   NOTES.md says that sizes never count for folding, but SPEC.md wants lines spent on what's largest.
3. **A link to a folder above the top isn't always called a loop,** though Limits in README.md says that
   it's checked. Let /data be a link to /mnt/data, and /data/proj/up a link to /data. `bigtree /data/proj`
   doesn't flag it, but does flag a link to /mnt/data. Rule 7 allows that, so README.md promises too much.
4. **A change far above the scan can drop a folder's remaining entries.** This was with 300 levels, while
   the scan was paused over 64 below the folder. Adding one file to it lost 708 of 1,801 entries, with the
   warning `1 unreadable entry`. Renaming it lost as many with no warning (Limits: not a snapshot).
5. **Sizes can be far more than the disk holds.** Seven hard-linked snapshots of a 10 MB file are 70.0 MB,
   and a sparse file counts in full. That follows NOTES.md, but README.md doesn't say so.
6. **Smaller ones.** A `…` line names nothing, as in `… 7 more`, if its most interesting name is over 44
   columns, however wide the page. Two were only simulated. Without /proc, as in a rescue chroot, a folder
   that exists is refused with `no such file or folder`. On a disk that gives all folders one inode number,
   each is called a loop and left unread.
