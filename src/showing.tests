// Outsized entries, and which folders a row's line shows.
import server/scenarios
import ./helpers { drawing, growing, holding, numbered }
import ./main { check_command }
import ./model/builders { enlarge }
import ./model/generators { crowded_tree, random_tree, varied_tree }
import ./model/oddities { judged }
import ./model/page_checks { check_outline }
import ./model/reader
import ./survey { Survey }

test "an outsized file has over half of the bytes, and over four times the median" with scenarios {
  paths = ["a1", "a3", "a4", "b1", "b3", "b4", "c1", "c2", "c4", "c5", "c6"].map(
    name => "d/{name}.log = 10"
  ) + ["d/a2.log = 41", "d/b2.log = 40", "d/c3.log = 50"]
  check_command("d", paths, """
    1         d/  (holds 14 files, 241 B)
    4   71 B  ├─ a\{1..4}.log  (4 files, 41 B in a2.log)
    4   70 B  ├─ b\{1..4}.log  (4 files)
    6  100 B  └─ c\{1..6}.log  (6 files)
    """)
}

test "the median of two folders' bytes is the smaller, and they may be past any Int" {
  expect drawing(["a/x = 1", "b/x = 5"]).contains("showing b/, each holds 1 file, 5 B in b/)")
  expect drawing(["a/x = 1", "b/x = 4"]).contains("showing a/, each holds 1 file)")
  expect drawing(["a/x = 1", "a/y", "b/x = {Int.max_value()}", "b/y = {Int.max_value()}"])
    .contains(", > 9.2 EB in b/)")
}

test "an outsized entry ends the note, and is escaped as in a list" {
  paths = numbered(3, n => "a, {n}/f.c = {if n == 2 { 9000 } else { 1 }}")
    + numbered(3, n => "a, {n}/g.c")
  expect drawing(paths, 2).ends_with(`(alike, each holds 2 files, all .c, 9.0 kB in a\, 2/)`)
  expect drawing(numbered(4, n => "{n}-{n} = {if n == 3 { 1 } else { 0 }}"))
    .ends_with("(4 files, first 1-1, last 4-4, 1 B in 3-3)")
}

test "a file that dwarfs all the rest is named with its size, wherever it is" (
  seed: u64,
  choice: u16,
) {
  var top = each(random_tree(seed), varied_tree(seed), crowded_tree(seed))
  files = top.total(node => if node.kind is :file { 1 } else { 0 })
  var position = Int(choice) % max(files, 1)
  name = enlarge(edit top, edit position, 10.pow(18)) else return
  finds_series = each(false, true)
  text = check_outline(judged(top, finds_series), Survey(top.to_tree(), finds_series), 100_000)
  expect reader.read_page(text).any(line => {
    is_alone = line.size == "1.0 EB" and reader.unescaped(line.label) == name
    is_alone or line.outsized() == ("1.0 EB", name)
  })
}

test "an outsized folder is named, and is the one that's shown" with scenarios {
  paths = numbered(5, n => "c/cam{n}/video.mkv = 10")
    + [1, 2, 3, 4, 5].map(n => "c/cam{n}/log.txt = {if n == 4 { 800 } else { 10 }}")
  check_command(each("c", "--no-series c"), paths, """
     1         c/  (holds 5 folders and 10 files, 890 B)
    13   80 B  └─ cam\{1..5}/ ×5  (alike, showing cam4/, each holds 2 files, 810 B in cam4/)
     1  800 B     ├─ log.txt
     1   10 B     └─ video.mkv
    """)
}

test "a series shows its outsized folder" with scenarios {
  paths = holding([3, 4, 5, 6], "r/run@/out#.csv")
    .map(path => "{path} = {if path.contains("run3") { 100 } else { 5 }}")
  check_command("r", paths, """
     1         r/  (holds 4 folders and 18 files, 565 B)
    17   65 B  └─ run\{1..4}/ 4 similar  (showing run3/, each holds 3 to 6 files, 500 B in run3/)
     5  500 B     └─ out\{1..5}.csv  (5 files)
    """)
}

test "the warnings of the first folder are counted when another is shown" {
  paths = growing("sub", [3, 4, 6]) + ["sub5/f1 = 9", "sub5/f2", "sub3/f5", "sub3/f6"]
  expect drawing(paths).contains(`4 similar  [! 1 gap: sub3/f{1..3,5..6}]  (showing sub5/`)
  expect drawing(["a/back -> .", "a/x", "b/back -> .", "b/x = 1"])
    .contains("×2  [! 1 loop: a/back]")
}

test "an odd row's reason is about its first folder, even if an outsized one is shown"
    with scenarios {
  paths =
    numbered(14, n => "d/run{n.zero_pad(2)}/log") + ["d/run13/core13 = 1", "d/run14/core14 = 9"]
  check_command("d", paths, """
     1       d/  [! in all: 2 odd ones out]  (holds 14 folders and 16 files, 10 B)
    23       ├─ run\{01..12}/ ×12  (alike, showing run01/, each holds 1 file)
     1       │  └─ log
     4  1 B  └─ \{run13,run14}/ ×2~  [! odd ones out beside 12 like run01/: adds core13]  (alike but for numbers, showing run14/, each holds 2 files, 9 B in run14/)
     1  9 B     ├─ core14
     1          └─ log
    """)
}

test "folders that only hold one folder share a line, unless it's locked" {
  expect drawing(["a/b/c/x", "d/e/f/!"]) == """
    1  top/  [! in all: 1 locked folder]  (holds 6 folders and 1 file)
    3  ├─ a/b/c/  (holds 1 file)
    1  │  └─ x
    2  └─ d/e/  (holds 1 folder)
    1     └─ f/  [! locked folder]  (access is denied)
    """
}
