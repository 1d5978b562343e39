# bigtree

bigtree shows you the shape of a folder on one page, however many files it holds. It's meant for when
you're handed an unfamiliar drive, and don't want to scroll through a million names.

It folds numbered files into ranges, and shows folders with the same structure as one example with a count.
It spends its lines on whatever is largest or most unusual, and warns you of loops, locked folders, missing
numbers and the odd one out. It runs on Linux, and it only reads.

## Try it
You need the Stet toolchain to build it. Run this in the project's folder:

    stet release -o out/bigtree

These commands for bash make a small folder, and outline it in at most 13 lines:

```bash
mkdir -p demo/backup demo/photos demo/study/sub-{01..30}
truncate -s 40MB demo/backup/disk.img
ln -s .. demo/backup/everything
touch demo/photos/IMG_{0001..0500}.jpg demo/photos/invoice.exe
touch demo/study/sub-{01..30}/{consent.pdf,scan.dcm}
rm demo/photos/IMG_0207.jpg demo/study/sub-17/consent.pdf
out/bigtree -n 13 demo
```

The last one prints this, with its longer lines cut short if your terminal is narrow:

```text
  1           demo/  [! in all: 1 loop, 2 odd ones out, 1 gap]  (holds 33 folders and 561 files, 40.0 MB)
  1           ├─ backup/  (holds 2 files, 40.0 MB)
  1  40.0 MB  │  ├─ disk.img
  1           │  └─ everything  [! loop]  (link to ..)
  1           ├─ photos/  (holds 500 files)
499           │  ├─ IMG_{0001..0206,0208..0500}.jpg  [! gap: skips 0207]  (499 files)
  1           │  └─ invoice.exe  [! odd one out among 499 .jpg files]
  1           └─ study/  (holds 30 folders and 59 files)
 85              ├─ sub-{01..16,18..30}/ ×29  (alike, showing sub-01/, each holds 2 files)
  1              │  ├─ consent.pdf
  1              │  └─ scan.dcm
  1              └─ sub-17/  [! odd one out beside 29 like sub-01/: lacks consent.pdf]  (holds 1 file)
  1                 └─ scan.dcm
```

The first column says how many entries each line stands for, and the second how many bytes. The 499 photos
take one line, and 29 of the study's folders are shown by one example. Each `[! …]` is a warning. Try `-n 3`,
and the same oddities are still counted. When you've finished, `rm -r demo` removes the folder.

## Running it
    out/bigtree                     # Outline the current folder, to fit the terminal, or else in 60 lines.
    out/bigtree -n 30 /usr          # Print at most 30 lines.
    out/bigtree -n 30 -w 100 /usr   # Cut each line to 100 columns.
    out/bigtree --no-series /usr    # Fold no series, and find no odd ones out beside similar folders.
    out/bigtree --skip .git --skip node_modules   # Leave every folder with one of those names unopened.

`--skip` takes the exact name of a folder, and skips each one below the top, at any depth. There are no
wildcards, case matters, and a file or a link with that name is listed as usual. Slashes at the end are
ignored, but an empty name or a path is refused. Write `--skip=-x` for a name that starts with a dash.

The program exits with 0 if it printed an outline, whatever was in it. It exits with 2 for a wrong option or
a top folder that can't be read, with 3 if the output was lost, and with 141 if its pipe was closed.

A million entries took about 4 seconds and 270 MB, once the disk's cache had them. A million dated names in
one folder took about 10 seconds and 600 MB.

## Reading the outline
- **The first column** is how many entries the line stands for, apart from those on the lines below it. So
  it adds up to every entry seen, including the top folder.
- **The second column** is the same for bytes. Those are the lengths of regular files, in powers of 1,000, and
  not the space that they take on the disk. A sparse file counts in full, and so does each hard link to a file.
- **`f{01..16,18}.png`** is a range, and every name that it spells out exists. `+40 more` inside the
  braces counts names that there's no room to spell.
- **`×119`** marks alike folders, and the lines below show one of them. They have the same names, kinds and
  link targets all the way down, though sizes, times, owners and contents may differ. With **`×119~`** they
  only match once the numbers in their names are ignored.
- **`app-2023-{#}-{#}.log`** is a series. It stands for four or more rows of one kind and type that are named
  the same but for numbers. Each number that isn't written the same in every name is `{#}`, and the note gives
  the first and last name. If the names make one range, that's the label instead. A row stays out of a series
  if it has a warning of its own, or over half of the entries.
- **`sub-{01..59}/ 59 similar`** is a series of folders, and the lines below show one of them. They hold the
  same sorts of things all the way down, but may differ in numbers and in how many of each. The note gives the
  least and most that they hold, as in `each holds 1 folder and 150 to 200 files`.
- **`900.0 GB in cam17/`** at the end of a note names an outsized entry. It holds over half of the row's
  bytes, and over four times the median there. It isn't an oddity. The lines below a row of folders show its
  outsized one, or its first if it has none.
- **`.git/  (skipped)`** is a folder that `--skip` left unopened. It's one entry with no bytes, and isn't an
  oddity. The totals leave out what it holds, so the top line's note ends as in `2 folders skipped`.
- **`…`** starts a line that stands for the rest of a folder.
- **`[! …]`** warns of a loop, a locked folder, an unreadable entry, an odd one out, a gap in a range, a
  broken link or a special file. Those without a line of their own are counted, with the path of one.
- **`gap: skips 17`** means that nothing in that folder has the range's name with that number, of any kind
  or in any padding.
- **`odd one out`** marks a stray type of file, or a folder that differs from the crowd beside it. The warning
  says how a folder differs, as in `lacks consent.pdf` or `holds 5 entries, usually 177`.

## What is proved, and what is only tested
Stet's compiler proves some of the program's promises for every input, and tests try the others on examples.
`stet prove` checks the proofs, and `stet test --scripts` runs the tests.

In short, it's proved that the outline keeps to its budget, that its counts add up, that a range names no file
that isn't there, and that folders are only called alike or similar if they are. Finding the oddities, adding
up sizes and choosing what to show are only tested. The proofs about the outline start from what the scan
found, and it's only tested that this is what's on the disk.

### Proved
- **The budget.** The outline never has more lines than `-n` asks for. Without `-n` it keeps to a budget
  too, but taking that from the terminal's size is only tested.
- **The counts.** The numbers at the start of the printed lines add up to the entries that were
  scanned, at any width. That each line has its own right share is only tested.
- **Names can't break a line.** Whatever the files are called or links point at, the printed text has
  none of ASCII's control codes, apart from the newline that ends each line. An escaped name never starts
  with a space.
- **Ranges.** Every name that a range stands for is in the folder, and there are as many as were folded
  into it. Its label is written from just those numbers.
- **Alike folders.** Any two in a `×` row were read in full, and their entries match one to one, all the
  way down. Without a `~`, or where the note says just "alike", even their numbers match. That such
  folders do get folded is only tested.
- **Similar folders.** Any two folders in a series were read in full, and each entry of either has a match
  in the other, all the way down. A series of files is never called similar.
- **Series.** A series' entries are all in the folder, and so are the first and last in its note. If its
  label isn't a range, each name fits it, with digits for each `{#}`. That fit is checked on every run.
- **Outsized entries.** The one that a note names is in that row, and the size beside it is its own total.
  Adding up those totals, and picking the right entry, are only tested.
- **Skipping.** Below the top, the scan never asks to enter anything whose name it was told to skip, and a
  skipped folder has no entries to show or count. That the names are those from `--skip`, and that nothing
  there is really opened, is only tested.
- **Looking.** The scan changes no file, and working out where a link leads always ends.

For alike and similar folders, two entries match if they're of one kind, and have the same name and link
target apart from numbers. The digit in a type such as .mp3 isn't a number, so it never matches .mp4. But
.h264 can match .h265 (see Limits). That a broken or looping link never matches a working one is only tested.

### Checked on every run
The program stops with an error sooner than break one of these rules.
- Folding keeps the number of entries, and each line counts at least one. The proof of the counts relies
  on this.
- No line has one of the other characters that can steer a terminal, such as a change of direction.
- The program only reads, and only inside the folder that it's given or the current one.

### Only tested
- Each label and note is put on the right line, under the right folder, and is cut properly to a width. The
  proofs about ranges, series, alike folders and outsized entries stop at a row's label and note.
- The right names are listed for alike folders that aren't a range, and a label with `{#}` is written out
  correctly.
- An escaped name reads back as the real one, and a leading space is escaped wherever it's shown.
- Loops, locked folders, odd ones out and other oddities are found, and every page tells of each.
- No folder is called odd beside alike ones that are under three quarters of the counted folders that are
  similar to them, or beside a crowd that doesn't outnumber the counted folders that weren't read in full.
- A number is never called a gap while an entry beside the range has that name.
- The right alike folders share a row, the right one of them is shown, and no warning is lost either way.
- The right rows become a series, and its first and last are so in order of name. A series never hides a
  warning, and `--no-series` prints the outline without any.
- What each folder of a series holds is counted correctly. Picking the least and most of those counts is proved.
- A skipped folder is shown as such and counted on the top line, isn't an odd one out and leaves no gap. Links
  into it aren't checked, and `--skip` changes nothing if no folder has the name.
- Warnings are shortened by the steps below. In 80 columns or more, with fewer than 10,000 oddities, the top
  line gives the number of loops, of locked folders and of odd ones out, and its counts cover every oddity.
- The scan follows no link, and doesn't enter a folder that's mounted inside itself.
- The sizes, the other notes and the reasons for odd folders are right, and so are the choice and order of
  the lines.
- The program finishes without an error.

The tests read generated outlines back, and compare each line's names, count, size and warnings with a
plain model, both with series and without. Those trees have every kind of entry and awkward names, and
are also cut to a width. Other tests fail each call to a simulated disk, compare totals with `find` and
links with the kernel, have the kernel report which folders are opened, and try real locked folders, even
as root. A folder that's mounted inside itself is only tried in simulation.

## The fine print
NOTES.md has the exact rules for folding, for odd ones out and for gaps.

### Narrow pages
A line's count is never cut. A warning that doesn't fit its line is shortened, and the note is left out.
These steps are taken in order until it fits, and the name gets any room that's left:
1. "in all: ", the path, and phrases such as "beside 4 like sub1/" or "among 29 .txt files" are dropped.
2. Counts say just "locked", "unreadable", "odd", "broken" and "special".
3. All but loops, locked folders and odd ones out are summed: `[! 1 loop, 1 locked, 2 odd, 7 other]`.
4. On the top line, the name is cut further, down to `…`.
5. The warning is cut.

### Awkward names
Braces, backslashes, `…`, control characters and bytes that aren't UTF-8 are escaped in names, and a space
that starts a name or a link's target is written `\x20`. In a list, whatever could make one name read as
several is escaped too, as in `Smith\, John`.

Other blank characters, such as a no-break space, aren't escaped. So a name that's made with them can still
look like a warning on its own line. The top line doesn't count it.

### Limits
- Alike folders only make another one odd if they're at least three quarters of the similar folders that are
  being counted. Those may be all the siblings, or just the ones that are named the same but for numbers. So
  `a4` can be odd beside `a1` to `a3`, however many similar folders have other names.
- Where the quantities vary anyway, a folder that's a few files short isn't flagged. It has to lack some
  sort of entry altogether, or hold far less than usual. With `--no-series`, even those aren't flagged there.
- With many skipped or locked folders beside it, a real odd one out can go unflagged, unless it holds far more
  or less than usual. Even with a few, `--skip` can change which folders are odd.
- Numbered folders are usually listed apart from alike ones with other names, as `sub-{01..30}/` is from
  `template/`, but not if they're only a few of them. A row of alike folders that isn't one range names just
  the first three, and has no gap. Nor has a row whose names differ in several numbers, as `s1-run1` and
  `s2-run2` do.
- Two huge files of one size in a range both go unnamed, since neither has over half of its bytes. Nothing is
  said of an entry that's far too small. An outsized entry is only named if its row has a line of its own, and
  only in the note, which is the first thing to go on a narrow page.
- A gap is only flagged in a range that's nearly whole, and none is noticed before its first name or after
  its last. Any entry with the name fills a number, even a broken link.
- A label with `{#}` doesn't say which names exist, and has no gap. So a day that's missing from a series
  of logs is only flagged if its month's own range is, and a missing month isn't. `--no-series` shows the
  ranges.
- A link that leaves the folder is shown but not checked. A link is known to stay inside if it spells the
  top's real path, or the path that you gave. So if /data is itself a link, `bigtree /data` checks links to
  /data/…, but `cd /data; bigtree` doesn't.
- A link to a folder above the top is a loop, but it's only checked if it spells that folder's real path, or
  gets there by `..`. So if /data is a link to /mnt/data, `bigtree /data/proj` flags a link to /mnt/data, but
  not one to /data.
- Nothing is known of what's in a skipped folder. So a link that leads inside one is shown but not checked,
  and a folder that holds one, at any depth, is never alike, similar or an odd one out. With `--skip .git`,
  clones of one project each get a row of their own.
- When folders are compared, an extension is only taken for a type if it has a letter and exactly one
  digit, as mp3, h5 and cr2 do. Digits in others, as in `film.r00` and `log.1`, are numbers. So .h264 and
  .h265 can pass as alike but for numbers or as similar, or share a series, while .part1 and .part2
  can't. In ranges, folders' names and link targets, every digit is part of a number, so `a.mp{3..5}` is
  a range.
- /proc shows as locked, since the runtime won't open it.
- The scan isn't a snapshot. What's added, moved or removed meanwhile may be missed.
- Extreme nesting is slow: 10,000 levels took about 20 seconds, nearly all in the runtime's check of
  what the program may read.
