# bigtree

Prints an outline of any folder that fits in a given number of lines. It folds numbered files into
ranges and dated ones into series, shows sibling folders with the same structure as one example with a
count, and spends the lines on whatever is largest or most unusual. It runs on Linux, and only reads.

```
$ bigtree -n 15 drive
     1            drive/  [! in all: 1 loop, 2 odd ones out, 1 gap]  (holds 249 folders and 26,528 files, 59.2 GB)
     1     900 B  ├─ README.txt
     3            ├─ backup/2019/laptop/  (holds 2 files, 40.0 GB)
     1   40.0 GB  │  ├─ disk.img
     1            │  └─ everything  [! loop]  (link to ../..)
    10   24.0 kB  ├─ code/src/main/java/  (holds 6 files, all .java)
     1            ├─ photos/  (holds 2,400 files, 7.2 GB)
 2,399    7.2 GB  │  ├─ IMG_{0001..1206,1208..2400}.jpg  [! gap: skips 1207]  (2,399 files)
     1   80.0 kB  │  └─ invoice.exe  [! odd one out among 2,399 .jpg files]
     1            └─ study/  (holds 240 folders and 24,119 files, 12.0 GB)
23,955   11.8 GB     ├─ sub-{001..076,078..120}/ ×119~  (alike but for numbers, showing sub-001/, each holds 1 folder and 201 files)
     1   40.0 kB     │  ├─ consent.pdf
     1               │  └─ scans/  (holds 200 files, 100.0 MB)
   200  100.0 MB     │     └─ sub-001_slice{001..200}.dcm  (200 files)
   202  100.0 MB     └─ sub-077/  [! odd one out beside 119 like sub-001/: lacks consent.pdf]  (holds 1 folder and 200 files, all .dcm)
```

## Running it
Build it with `stet release -o out/bigtree`.

    out/bigtree                     # the current folder, to fit the terminal, or in 60 lines
    out/bigtree -n 30 /usr          # at most 30 lines
    out/bigtree -n 30 -w 100 /usr   # each of at most 100 columns, though a count is never cut
    out/bigtree --no-series /usr    # with no series, and no odd ones out beside similar folders
    out/bigtree --skip .git --skip node_modules   # without opening any folder of those names

`--skip` takes the exact name of a folder, and skips each one below the top, at any depth. There are no
wildcards, case matters, and a file or a link with that name is listed as usual. Slashes at the end are
ignored, but an empty name or a path is refused. Write `--skip=-x` for a name that starts with a dash.

It exits with 0 if it printed an outline, whatever was in it, with 2 for a wrong option or a top
folder that can't be read, and with 3 if the output was lost, or 141 if its pipe was closed. A million
entries took about 4 seconds and 270 MB, once the disk's cache had them. A million dated names in one
folder took about 10 seconds and 600 MB.

## Reading it
- **The first column** is how many entries the line stands for, apart from those on the lines below
  it. So it adds up to every entry seen, including the top. The second is the same for bytes. Those are
  the lengths of regular files, in powers of 1,000, and not the space that they take on the disk. A sparse
  file counts in full, and so does each hard link to a file.
- **`f{01..16,18}.png`** is a range, and every name that it spells out exists. `+40 more` inside the
  braces counts names that there's no room to spell.
- **`×119`** marks alike folders. They have the same names, kinds and link targets all the way down,
  numbers included, though sizes, times, owners and contents may differ. With **`×119~`** they only match once numbers are ignored. The digit in a file's
  type, such as .mp3, isn't a number, and always matches. The lines below show one of the folders.
  Those that are named the same but for numbers get a row of their own, so `template/` is listed apart
  from `sub-{01..30}/`.
- **`app-2023-{#}-{#}.log`** is a series: four or more rows of one kind and type, named the same but for
  numbers. Each number that isn't written the same in every name is `{#}`, and the note gives the first
  and last name. If the names make one range, that's the label instead. A row stays out of a series if
  it has a warning of its own, or over half of the entries.
- **`sub-{01..59}/ 59 similar`** is a series of folders. They hold the same sorts of things all the way
  down, but may differ in numbers and in how many of each. The note gives the least and most that they
  hold, as in `each holds 1 folder and 150 to 200 files`. The lines below show one of them.
- **`900.0 GB in cam17/`** at the end of a note names an outsized entry. It holds over half of the row's
  bytes, and over four times the median there. It's no oddity. The lines below a row of folders show its
  outsized one, or its first if it has none.
- **`.git/  (skipped)`** is a folder that `--skip` left unopened. It's one entry with no bytes, and no
  oddity. The totals leave out what it holds, so the top line's note ends as in `2 folders skipped`.
- **`…`** starts a line for the rest of a folder.
- **`[! …]`** marks a loop, a locked folder, an unreadable entry, an odd one out, a gap in a range, a
  broken link or a special file. Those without a line of their own are counted, with the path of one.
- **`gap: skips 17`** means that nothing in that folder has the range's name with that number, of any kind
  or in any padding.
- A folder can be the odd one out beside alike or similar ones, as in `lacks consent.pdf`, or because it
  holds far more or less than they do, as in `holds 5 entries, usually 177`. Alike folders only set
  the standard if they're at least three quarters of the similar folders that are being counted. Those may
  be all the siblings, or just the ones that are named the same but for numbers.
- A warning that doesn't fit its line is shortened, and the note is left out. These steps are taken in
  order until it fits, and the name gets any room that's left:
  1. "in all: ", the path, and phrases such as "beside 4 like sub1/" or "among 29 .txt files" are dropped.
  2. Counts say just "locked", "unreadable", "odd", "broken" and "special".
  3. All but loops, locked folders and odd ones out are summed: `[! 1 loop, 1 locked, 2 odd, 7 other]`.
  4. On the top line, the name is cut further, down to `…`.
  5. The warning is cut.
- Braces, backslashes, `…`, control characters and bytes that aren't UTF-8 are escaped in names, and a
  space that starts a name or a link's target is written `\x20`. In a list, whatever could make one name
  read as several is escaped too, as in `Smith\, John`.

## How sure it is
The program first scans the folder, and the proofs about the outline start from what the scan found.
That this is what's on the disk is only tested.

Proved:
- **The budget.** The outline never has more lines than `-n` asks for. Without `-n` it keeps to a budget
  too, but taking that from the terminal's size is only tested.
- **The counts.** The numbers at the start of the printed lines add up to the entries that were
  scanned, at any width. That each line has its own right share is only tested.
- **Names can't break a line.** Whatever the files are called or links point at, the printed text has
  none of ASCII's control codes, apart from the newline that ends each line. An escaped name never starts
  with a space.
- **Ranges.** Every name that a range stands for is in the folder, and there are as many as were folded
  into it. Its label is written from just those numbers.
- **Alike folders.** Any two in a `×` row were read in full, and their entries match one to one, all the
  way down. Without a `~`, or where the note says just "alike", even their numbers match. That such
  folders do get folded is only tested.
- **Similar folders.** Any two folders in a series were read in full, and each entry of either has a match
  in the other, all the way down. A series of files is never called similar.
- **A series' names.** Its entries are all in the folder, and so are the first and last in its note. If its
  label isn't a range, each name fits it, with digits for each `{#}`. That fit is checked on every run.
- **Outsized entries.** The one that a note names is in that row, and the size beside it is its own total.
  Adding up those totals, and picking the right entry, are only tested.
- **Skipping.** Below the top, the scan never asks to enter anything whose name it was told to skip, and a
  skipped folder has no entries to show or count. That the names are those from `--skip`, and that nothing
  there is really opened, is only tested.
- **Looking.** The scan changes no file, and working out where a link leads always ends.

For alike and similar folders, two entries match if they're of one kind, and have the same name and link
target apart from numbers. The digit in a type such as .mp3 isn't a number, so it never matches .mp4. But
.h264 can match .h265 (see Limits). That a broken or looping link never matches a working one is only tested.

For ranges, series, alike folders and outsized entries the proofs stop at a row's label and note.
These are only tested:
- Putting those on the right line, under the right folder, and cutting them to a width.
- The names listed for alike folders that aren't a range, and how a label with `{#}` is written out.
- That an escaped name reads back as the real one, and that a leading space is escaped wherever it's shown.

Checked on every run, which stops with an error sooner than print a wrong page:
- Folding kept the number of entries, and each line counts at least one. The proof of the counts relies
  on this.
- No line has one of the other characters that can steer a terminal, such as a change of direction.
- The program only reads, and only inside the folder that it's given or the current one.

Only tested:
- Finding loops, locked folders, odd ones out and other oddities, and telling of each on every page.
- That no folder is called odd beside alike ones that are under three quarters of the counted folders that
  are similar to them, or beside a crowd that doesn't outnumber the folders that weren't read in full.
- That a number is never called a gap while an entry beside the range has that name.
- Which alike folders share a row, which of a row's folders is shown, and that no warning is lost either way.
- That a series never hides a warning, and that `--no-series` prints the outline without them.
- How a skipped folder is shown and counted on the top line, that it's no odd one out and leaves no gap, that
  links into it aren't checked, and that `--skip` changes nothing if no folder has the name.
- Which rows become a series, and that its first and last are so in order of name.
- Counting what each folder of a series holds. Picking the least and most of those counts is proved.
- Shortening warnings. In 80 columns or more, with fewer than 10,000 oddities, the top line gives the
  number of loops, of locked folders and of odd ones out, and its counts cover every oddity.
- That the scan follows no link, and doesn't enter a folder that's mounted inside itself.
- Sizes, the other notes, why a folder is odd, choosing what to show and its order, and that the program
  finishes without an error.

The tests read generated outlines back, and compare each line's names, count, size and warnings with a
plain model, both with series and without. Those trees have every kind of entry and awkward names, and
are also cut to a width. Other tests fail each call to a simulated disk, compare totals with `find` and
links with the kernel, have the kernel report which folders are opened, and try real locked folders, even
as root. A folder that's mounted inside itself is only tried in simulation.

## Limits
- Where the quantities vary anyway, a folder that's a few files short isn't flagged. It has to lack some
  sort of entry altogether, or hold under a quarter of the usual number. With `--no-series`, even those
  aren't flagged there.
- Numbered folders only leave a row of alike ones if there are three or more, and they're at least a quarter
  of it. What's left isn't split again. Unless that makes one range, its row names just the first three,
  and has no gap. Nor has a row whose names differ in several numbers, as `s1-run1` and `s2-run2` do.
- Only an entry with over half of its row's bytes is outsized. So two huge files of one size in a range both
  go unnamed, and nothing is said of an entry that's far too small. An outsized entry is only named if its row
  has a line of its own, and only in the note, which is the first thing to go on a narrow page.
- A range with n numbers missing is only flagged if it has at least 5n² names, and over half of the numbers
  from its least to its greatest. So it has no gap if half or more are on other rows, and none is noticed
  before its first name or after its last. Any entry with the name fills a number, even a broken link. A
  range that's odd even with `--no-series` gets no gap.
- A label with `{#}` doesn't say which names exist, and has no gap. So a day that's missing from a series
  of logs is only flagged if its month's own range is, and a missing month isn't. `--no-series` shows the
  ranges.
- A link that leaves the folder is shown but not checked, unless it points at a folder above the top by
  that folder's real path, or by `..`. It's known to stay inside if it spells the top's real path, or the path that you gave. So if /data is
  itself a link, `bigtree /data` checks links to /data/…, but `cd /data; bigtree` doesn't.
- Nothing is known of what's in a skipped folder. So a link that leads inside one is shown but not checked,
  and a folder that holds one, at any depth, is never alike, similar or an odd one out. With `--skip .git`,
  clones of one project each get a row of their own.
- Alike or similar folders only set the standard if they outnumber those that weren't read in full, among
  all the siblings or among those named the same but for numbers. So with many skipped or locked folders
  beside it, a real odd one out can go unflagged, unless it holds far more or less than usual. With fewer,
  `--skip` can still change which folders are odd.
- When folders are compared, an extension is only taken for a type if it has a letter and exactly one
  digit, as mp3, h5 and cr2 do. Digits in others, as in `film.r00` and `log.1`, are numbers. So .h264 and
  .h265 can pass as alike but for numbers or as similar, or share a series, while .part1 and .part2
  can't. In ranges, folders' names and link targets, every digit is part of a number, so `a.mp{3..5}` is
  a range.
- /proc shows as locked, since the runtime won't open it.
- The scan isn't a snapshot. What's added, moved or removed meanwhile may be missed.
- Extreme nesting is slow: 10,000 levels took about 20 seconds, nearly all in the runtime's check of
  what the program may read.
- Other blank characters, such as a no-break space, aren't escaped. So a name that's made with them can
  still look like a warning on its own line. The top line doesn't count it.
