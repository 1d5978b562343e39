// What a line's warning says, where there's room for it. cutting.tests has how it's shortened.
import ./helpers { drawing }

test "loops, locked folders and the like are marked" {
  expect drawing(["a/!", "back -> .", "gone -> none", "p1|", "p2|", "p3|"]) == """
    1  top/  [! in all: 1 loop, 1 locked folder, 1 broken link, 3 special files]  (holds 1 folder and 5 files)
    1  ├─ a/  [! locked folder]  (access is denied)
    1  ├─ back  [! loop]  (link to .)
    1  ├─ gone  [! broken link]  (link to none)
    3  └─ p\{1..3}  [! 3 special files]  (3 pipes)
    """
}

test "an oddity that has no line is counted, with the way to it" {
  paths: List<Text> = ["a/b/back -> ..", "a/c/!", "d/e/!"]
  expect drawing(paths, 1).contains("top/  [! 1 loop, 2 locked folders, as at a/b/back]")
  expect drawing(paths, 2).contains("… a/, d/  [! 1 loop, 2 locked folders, as at a/b/back]")
  expect drawing(paths, 3).contains("d/  [! 1 locked folder: e/]")
}

test "the line of alike folders counts the oddities of those that aren't shown" {
  expect drawing(["a/back -> .", "b/back -> ."]).contains("×2  [! 1 loop: b/back]")
}
