# Notes

## Open questions about the spec
- **Do names count as structure?** We say yes, apart from the numbers in them, so that
  `sub-01/sub-01.log` and `sub-02/sub-02.log` can fold. The line then says "alike but for numbers".
  Sizes, times, owners and the bytes in files never count.
- **Does "largest" mean entries or bytes?** We weigh both equally.
- **Is the top folder an entry?** We count it, so the total is the number of paths that `find` prints.

## Rules that must always hold
1. The outline never has more lines than I asked for, whatever the files are called.
2. The counts down the left add up to every entry that was seen. None is lost or counted twice.
3. Every name that a range spells out is really there.
4. Folders are only called alike if they match all the way down. One that couldn't be read in full
   is like no other.
5. However small the page is, it tells me of each loop, locked folder and odd one out, if only by
   counting it.
6. Looking changes nothing, follows no link, and can't be sent round in circles.
