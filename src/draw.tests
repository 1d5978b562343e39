import server/scenarios
import ./helpers { drawing, numbered }
import ./main { check_command }

test "a tree that fits is drawn in full" {
  expect drawing(["a/b/x = 1500", "a/b/y", "a/empty/", "link -> a/b", "z/new\nline"]) == """
    1          top/  (holds 4 folders and 4 files, 1.5 kB)
    1          ├─ a/  (holds 2 folders and 2 files, 1.5 kB)
    1          │  ├─ b/  (holds 2 files, 1.5 kB)
    1  1.5 kB  │  │  ├─ x
    1          │  │  └─ y
    1          │  └─ empty/  (empty)
    1          ├─ link  (link to a/b)
    1          └─ z/  (holds 1 file)
    1             └─ new\\x0aline
    """
}

test "rows that don't fit are lumped together" {
  expect drawing(["big/x", "big/y", "c", "d/", "e".repeat(50)], 3) == """
    1  top/  (holds 2 folders and 4 files)
    3  ├─ big/  (holds 2 files)
    3  └─ … c, d/ and 1 more  (1 folder and 2 files)
    """
}

test "lines are in order of name, by each number in turn" {
  paths: List<Text> = ["01-intro", "02-basics", "03-advanced", "v1.9", "v1.10", "v2.0"]
  expect drawing(paths.reversed()).lines()[1..].map(line => line.cut_text("─ ").1 else "").join(" ")
    == paths.join(" ")
}

test "a number goes before any letter, and a row is placed by its first name" with scenarios {
  paths: List<Text> = [
    "d/code/src/main/App.java", "d/code/src/main/Util.java", "d/v2", "d/v10", "d/7up",
    "d/Smith, John/x", "d/Doe/x",
  ]
  check_command("d", paths, """
    1  d/  (holds 5 folders and 7 files)
    1  ├─ 7up
    3  ├─ \{Doe,Smith\\, John}/ ×2  (alike, showing Doe/, each holds 1 file)
    1  │  └─ x
    3  ├─ code/src/main/  (holds 2 files)
    1  │  ├─ App.java
    1  │  └─ Util.java
    1  ├─ v2
    1  └─ v10
    """)
}

test "a closed folder's line names the usual type of file in it" {
  photos = numbered(5, n => "a/{n}.JPG")
  expect drawing(photos, 1).ends_with("and 5 files, all .jpg)")
  expect drawing(photos + numbered(4, n => "{n}.txt"), 1).ends_with("and 9 files, mostly .jpg)")
  expect drawing(photos + numbered(5, n => "{n}.txt"), 1).ends_with("and 10 files)")
}
