# Notes

## Open questions about the spec
None.

## Rules that must always hold
1. The outline never has more lines than I asked for, whatever the files are called.
2. The counts down the left add up to every entry that was seen. None is lost or counted twice.
3. Every name that a range spells out is really there.
4. Folders are only called alike if they match all the way down. One that couldn't be read in full
   is like no other. Nor are folders that differ in a file's type, as with .mp3 and .mp4, ever alike.
5. However small the page is, it tells me of each loop, locked folder and odd one out, if only by
   counting it. Only a line that's cut to a width may lose the end of its warning.
6. Looking changes nothing, follows no link, and can't be sent round in circles.
7. The program doesn't look outside the folder, even to judge a link. So it misses a loop that goes out
   and comes back.
8. A line's count is never cut. On a page that's narrower than a count, the counts are printed whole,
   with nothing else. Only then is a line wider than I asked for.
9. In 80 columns or more, with fewer than 10,000 oddities, the top line gives the number of loops, of
   locked folders and of odd ones out, and its counts cover every oddity.
10. Folders with a bare `×119` match exactly, numbers included. Others have `×119~` wherever their count
    is written, and a cut takes the count and its mark together.
11. A series never hides a warning. Whatever is flagged with `--no-series` is still flagged without it,
    if only in a count.
12. Folders are only called similar if they are, all the way down, and the least and most that they're
    said to hold are true.
13. A series' label fits every name that it counts, and its first and last are really there.
14. No folder is called odd beside alike folders that are under three quarters of those similar to them.
15. Nothing inside a skipped folder is ever read, shown or counted.
16. If no folder is skipped, `--skip` makes no difference to the outline.
17. An entry that a note names as outsized is in that row, and really holds those bytes.
18. The counts add up, and no warning is lost, whichever folder is shown.
19. A number is never called a gap while an entry with that name is beside the range.

## Other rules
- Names count as structure, apart from the numbers in them, so `sub-01/sub-01.log` and
  `sub-02/sub-02.log` can fold. Sizes, times, owners and the bytes in files never count.
- An extension follows the last dot of a name, unless that starts the name, so `.mp3` alone has none.
  The letter that makes one a type has to be from a to z, in either case. Anything but a folder has a type,
  even a link or a pipe. A link's target has none.
- In what's "largest", entries and bytes weigh equally.
- The top folder is an entry, so the total is the number of paths that `find` prints.
- A range needs three names of one kind that differ in just one number. If names have several numbers,
  the one that folds the most varies. A number above 2^63 - 1 isn't folded.
- Two folders are enough to be alike. If over half of a group are exact copies, the rest are shown apart.
- Where alike folders would share a row, any three or more that are named the same but for numbers get
  their own, if they're at least a quarter of the shared one. The rest still share. This is done once, after
  odd ones out are found, and before gaps and series. Each part of an odd row stays odd.
- Two folders are similar if both were read in full, and each entry of either has a counterpart in the
  other. That has the same kind and type, the same name and link target but for numbers, and, if it's a
  folder, is similar too. Entries may share one. Broken, looping and other links are three kinds.
- A loop is a link to a folder that contains it, a link that leads back to itself through other
  folders' links, a chain of over 40 links (Linux's limit), or a folder that's mounted inside itself.
- n folders are odd ones out beside at least 3n² alike siblings, counting either all the siblings or
  those named the same but for numbers. In the second case they get a row of their own, whatever else
  they match. The crowd is the largest group of those counted, or the first by name if there's a tie.
  It has to be at least three quarters of the counted folders that are similar to it, its own included.
  It also has to outnumber the counted folders that weren't read in full. If it fails either test, that
  count finds no odd ones out, and no other group is tried.
- Unless `--no-series` is given, more folders are then found to be odd, in this order. "Like" names the
  first of the crowd. Folders that are already odd keep their first warning, and still count in the crowd,
  in the n and in the median.
  1. The 3n² rule is applied again, with similar folders as the crowd. A tie goes to the first by name
     among those counted here too.
  2. Among similar siblings that are named the same but for numbers, n that hold under a quarter of the
     median number of entries, or over four times it, are odd beside at least 3n² others. They get a row
     of their own too. Of two middle counts, the lower is the median. Folders that weren't read in full
     make no difference here.
- n files are odd ones out beside at least 20n² files of one other extension.
  If one name in a range is odd, as in `a.mp{3..5}`, they all count as odd.
- A number between a range's least and greatest is missing only if no entry beside it, of any kind, has the
  range's name with that number, however padded. So `run{1..6,8..30}` has no gap beside any `run007`.
  A range with n missing is flagged if it has at least 5n² names, and has over half of the numbers from its
  least to its greatest. The warning names only the missing ones, but the braces still show every skip.
  A missing number is padded like the one before it in the range, or the widest such.
- A range that's odd even with `--no-series` gets no gap. One that's only odd without it gets both warnings.
- Last, unless `--no-series` is given, a folder's rows are gathered if they have no warning of their own,
  and their entries are all of one kind and type, named the same but for numbers and, if folders, similar.
  A row with over half of those entries stays as it is. Four or more that are left become a series, which
  is placed by its first name. If its names make one range, its gaps are flagged as for any range.
  So `c{1..2,4..6}f1` has no gap beside `c3f{1..9}`.
- A row's interest is its share of the entries, of the bytes, of each kind of oddity, and of the tree's
  branching, divided by its depth. The most interesting row gets the next line. What's in the first
  folder of a series weighs as if each of the others held the same.
- In a range, a series or a row of alike folders, an entry is outsized if it holds over half of the row's
  bytes, and over four times the median of their bytes. The row's note then ends by naming it, escaped as in
  a list. An outsized folder is shown in place of the first, and its bytes weigh once for its row, not once
  per folder. It's no oddity, and changes neither how rows fold nor the reason that an odd row gives.
- An odd folder's warning compares each subfolder with the usual one's of that name, or else with the one
  in the same place among those named like it. If a name is there as another kind, it gives both kinds.
- Beside similar folders, the warning names only what has no counterpart. If that's a subfolder with none
  left to face it, the odd folder's is compared with the first that's named like it, and the usual one's
  is just named, as in "lacks scan3/".
- Lines are in order of name, read from the left, with a2 before a10 and a number before any other
  character. A folder that holds only a folder shares its line, unless that one is skipped or an oddity.
- "Files" in a folder's note means everything but folders.
- Bytes are the lengths of regular files, in powers of 1,000. A hard-linked file counts once per name.
- Hidden files are included, and other mounted disks are entered. Only the top may be named by a link.
- In a folder that can be listed but not entered, each name counts as an unreadable entry. If that's the
  top folder, it's refused, like any top that can't be read.
- A skipped folder wasn't read in full, and nor was any folder above it. So they aren't alike or similar to
  any other, and are neither odd ones out nor part of a crowd. Each still fills its number in its siblings'
  range, as an odd `run007` does. Folders that hold a skipped one don't fold even if all the rest of them
  matches, since nobody knows that they match.
- A folder that's skipped gets no warning, even if it's locked or mounted inside itself. A name that can't
  be examined isn't known to be a folder, so it's an unreadable entry, and isn't skipped.
- A link isn't checked once its way names something in a skipped folder. One that only names the folder
  itself is, so `.git/..` is a loop.
- On a terminal the page is one row less than its height, and lines are cut to its width. Notes go
  first, then names, down to a third of the room after the branches, then warnings, by the steps in
  README.md. A number is never cut in two, and "59 similar" is kept or cut as a whole.
- Each of those steps builds on the last, even where "1 other" is longer than "1 gap". A range's own
  "3 broken links" is a count, and stays ahead of any "gap: skips 7". A lone "broken link" isn't one.
