# Notes

## Open questions about the spec
None.

## Rules that must always hold
1. The outline never has more lines than I asked for, whatever the files are called.
2. The counts down the left add up to every entry that was seen, whichever folder of a row is shown. None
   is lost or counted twice. A count is never cut, so a page that's narrower than a count has the counts
   whole, with nothing else. Only then is a line wider than I asked for.
3. Every name that a range spells out is really there, and so are the first and last of a series. A series'
   label fits every name that it counts.
4. Folders are only called alike if they match all the way down. One that couldn't be read in full is like
   no other. Nor are folders ever alike if they differ in an extension with a letter and just one digit,
   as with .mp3 and .mp4. In other extensions the digits are numbers, so .h264 and .h265 can pass as alike.
5. Folders with a bare `×119` match exactly, numbers included. Others have `×119~` wherever their count
   is written, and a cut takes the count and its mark together.
6. Folders are only called similar if they are, all the way down, and the least and most that they're
   said to hold are true.
7. No warning is lost, however small the page is and whichever folder is shown. The page tells me of each
   loop, locked folder and odd one out, if only by counting it, and of whatever it flags with `--no-series`.
   Only a line that's cut to a width may lose the end of its warning. Even then, in 80 columns or more and
   with fewer than 10,000 oddities, the top line gives the number of loops, of locked folders and of odd
   ones out, and its counts cover every oddity.
8. No folder is called odd beside alike folders that are under three quarters of the counted folders that
   are similar to them. Those counted are all the siblings, or just those named the same but for numbers.
9. A number is never called a gap while an entry with that name is beside the range.
10. An entry that a note names as outsized is in that row, and really holds those bytes.
11. Looking changes nothing, follows no link, and can't be sent round in circles. It never goes outside the
    folder, even to judge a link, so it misses a loop that goes out and comes back.
12. Nothing inside a skipped folder is ever read, shown or counted.

## Other rules
These are the ones that README.md doesn't give.

### Scanning
- Hidden files are included, and other mounted disks are entered. Only the top may be named by a link.
- In a folder that can be listed but not entered, each name counts as an unreadable entry. If that's the
  top folder, it's refused, like any top that can't be read.
- A loop is a link to a folder that contains it, a link that leads back to itself through other
  folders' links, a chain of over 40 links (Linux's limit), or a folder that's mounted inside itself.
- A folder that's skipped gets no warning, even if it's locked or mounted inside itself. A name that can't
  be examined isn't known to be a folder, so it's an unreadable entry, and isn't skipped.
- A link that only names a skipped folder on its way is checked, so `.git/..` is a loop.
- A skipped folder wasn't read in full, and nor was any folder above it.

### Folding
- A range needs three names of one kind that differ in just one number. If names have several numbers,
  the one that folds the most varies. A number above 2^63 - 1 isn't folded.
- An extension follows the last dot of a name, unless that starts the name, so `.mp3` alone has none.
  The letter that makes one a type has to be from a to z, in either case. Anything but a folder has a type,
  even a link or a pipe.
- Two folders are enough to be alike. If over half of a group are exact copies, the rest are shown apart.
- Two folders are similar if both were read in full, and each entry of either has a counterpart in the
  other. That has the same kind and type, the same name and link target but for numbers, and, if it's a
  folder, is similar too. Entries may share one. Broken, looping and other links are three kinds.
- Where alike folders would share a row, any three or more that are named the same but for numbers get
  their own, if they're at least a quarter of the shared one. The rest still share. This is done once, after
  odd ones out are found, and before gaps and series. Each part of an odd row stays odd.
- Series are folded last. The half of the entries that keeps a row out of one is taken of all the rows that
  could be in it. A series is placed by its first name.

### Odd ones out
Folders are judged by these rules in order, and `--no-series` stops after the first. A folder that's already
odd keeps its first warning, and still counts in the crowd, in the n and in the median.
1. n folders are odd beside a crowd of at least 3n² alike siblings. The folders counted are first those
   named the same but for numbers, and then all the siblings. One that's odd in the first count gets a row
   of its own, whatever else it matches. The crowd is the largest group of those counted, or the first by
   name if there's a tie. It has to be at least three quarters of the counted folders that are similar to
   it, its own included. It also has to outnumber the counted folders that weren't read in full, which are
   never odd or in a crowd. If it fails either test, that count finds nothing, and no other group is tried.
2. The same rule is applied again, with similar folders as the crowd.
3. Among similar siblings that are named the same but for numbers, n that hold under a quarter of the
   median number of entries, or over four times it, are odd beside at least 3n² others. They get a row of
   their own too. Folders that weren't read in full make no difference here.

n files are odd ones out beside at least 20n² files of one other extension. If one name in a range is odd,
as in `a.mp{3..5}`, they all count as odd.

An odd row's warning describes its first folder, even if another is shown, and "like" names the first of
the crowd.
- It compares each subfolder with the usual one's of that name, or else with the one in the same place
  among those named like it. If a name is there as another kind, it gives both kinds.
- Beside similar folders, it names only what has no counterpart. If that's a subfolder with none left to
  face it, the odd folder's is compared with the first that's named like it, and the usual one's is just
  named, as in "lacks scan3/".

### Gaps
- A range that's odd even with `--no-series` gets no gap. One that's only odd without it gets both warnings.
- Any other range with n numbers missing is flagged if it has over half of the numbers from its least to its
  greatest, and at least 5n² names. That goes for a series whose names make one range, too.
- The warning names only the missing numbers, but the braces leave out every one that the range doesn't
  have. A missing number is padded like the one before it in the range, or the widest such.

### The page
- A row's interest is its share of the entries, of the bytes, of each kind of oddity, and of the tree's
  branching, divided by its depth. Entries and bytes weigh equally. The most interesting row gets the next
  line. What's in the folder that a row shows weighs as if each of the others held the same, but an outsized
  folder's bytes weigh just once.
- Of two middle values, the lower is the median, both for odd folders and for outsized entries.
- Lines are in order of name, read from the left, with a2 before a10 and a number before any other
  character. A folder that holds only a folder shares its line, unless that one is skipped or an oddity.
- "Files" in a folder's note means everything but folders.
- An outsized entry's name is escaped as in a list.
- On a terminal the page is one row less than its height. In a line that's too wide, the note goes first,
  then the name, down to a third of the room after the branches, and then the warning is shortened. A number
  is never cut in two, and "59 similar" is kept or cut as a whole.
- Each step that shortens a warning builds on the last, even where "1 other" is longer than "1 gap". A
  range's own "3 broken links" is a count, and stays ahead of any "gap: skips 7". A lone "broken link" isn't
  one.
