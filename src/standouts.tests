// The odd ones out, in the order of their rules in NOTES.md.
import server/scenarios
import ./helpers { drawing, growing, holding, numbered }
import ./main { check_command }
import ./model/builders { merge }
import ./model/nodes { Node }
import ./model/page_checks { check_outlines }

// Rule 1: beside alike folders.

test "a folder that's unlike its siblings is the odd one out" {
  text = drawing(numbered(5, n => "run{n}/log") + ["run3/core"])
  expect text.contains("run3/  [! odd one out beside 4 like run1/: adds core]")
  expect text.contains(`run{1..2,4..5}/ ×4  (alike`)
}

test "a folder with another type of file is the odd one out" with scenarios {
  paths = [1, 2, 3, 4].map(n => "s/sub{n}/s{n}.mp3") + ["s/sub5/s5.mp4"]
  check_command("-n 3 s", paths, """
    1  s/  [! in all: 1 odd one out]  (holds 5 folders and 5 files)
    8  ├─ sub\{1..4}/ ×4~  (alike but for numbers, each holds 1 file)
    2  └─ sub5/  [! odd one out beside 4 like sub1/: adds s5.mp4, lacks s#.mp3]  (holds 1 file)
    """)
}

test "a folder that's numbered differently from exact copies is the odd one out" with scenarios {
  paths = numbered(3, n => "d/cd{n}/track1.wav") + ["d/cd4/track2.wav"]
  check_command("d", paths, """
    1  d/  [! in all: 1 odd one out]  (holds 4 folders and 4 files)
    5  ├─ cd\{1..3}/ ×3  (alike, showing cd1/, each holds 1 file)
    1  │  └─ track1.wav
    1  └─ cd4/  [! odd one out beside 3 like cd1/: numbered differently]  (holds 1 file)
    1     └─ track2.wav
    """)
}

test "a folder is odd in its own family, even if the other siblings are all different" {
  text = drawing(numbered(4, n => "run{n}/log") + ["run3/core", "doc/a", "src/b", "lib/c"])
  expect text.contains("run3/  [! odd one out") and text.contains("in all: 1 odd one out]")
}

test "a folder is odd even if it, or its family, happens to match an unrelated folder" {
  others: List<Text> = ["doc/a", "src/b", each("logs/", "archive/log")]
  text = drawing(["run1/log", "run2/log", "run3/", "run4/log"] + others)
  expect text.contains("run3/  [! odd one out beside 3 like run1/: lacks log]")
  expect text.contains("in all: 1 odd one out]")
}

test "of two alike crowds that tie, an odd folder is compared with the first by name" {
  folders = numbered(6, n => "run{n}/{if n <= 3 { "x" } else { "y" }}") + ["run7/z"]
  expect drawing(folders + ["archive/y"]).contains("run7/  [! odd one out beside 3 like run1/")

  // The folder a is set apart from the copies in c, so it doesn't put them first.
  ties = numbered(12, n => "b{n}/y") + numbered(12, n => "c{n}/x1")
  expect drawing(ties + ["a/x2", "z/"]).contains("z/  [! odd one out beside 12 like b1/")
}

// Rule 1: a crowd is three quarters of the similar folders, and outnumbers the unread ones.

test "alike folders are a crowd if they're just three quarters of the similar ones" with scenarios {
  paths = holding(List.filled(9, 3) + [5, 5, 4], "r/run@/out#.csv", digits: 2)
  check_command("r", paths, """
     1  r/  [! in all: 1 odd one out]  (holds 12 folders and 41 files)
    33  ├─ run\{01..09}/ ×9  (alike, showing run01/, each holds 3 files)
     3  │  └─ out\{1..3}.csv  (3 files)
     7  ├─ \{run10,run11}/ ×2  (alike, showing run10/, each holds 5 files)
     5  │  └─ out\{1..5}.csv  (5 files)
     1  └─ run12/  [! odd one out beside 9 like run01/: has 4 of out#.csv and not 3]  (holds 4 files)
     4     └─ out\{1..4}.csv  (4 files)
    """)
}

test "alike folders are no crowd if they're just under three quarters of the similar ones"
    with scenarios {
  paths = holding(List.filled(8, 3) + [5, 5, 4], "r/run@/out#.csv", digits: 2)
  check_command("-n 1 r", paths, "50  r/  (holds 11 folders and 38 files, all .csv)")
}

test "days that happen to hold as many photos are no crowd" with scenarios {
  paths = holding([4, 6, 4, 7, 5, 6, 4, 7], "p/@/IMG_#.jpg", digits: 2)
  check_command("-n 2 p", paths, """
     1  p/  (holds 8 folders and 43 files)
    51  └─ \{01..08}/ 8 similar  (each holds 4 to 7 files, all .jpg)
    """)
}

test "days that happen to hold as many photos are no crowd with --no-series either" with scenarios {
  paths = holding([4, 6, 4, 7, 5, 6, 4, 7], "p/@/IMG_#.jpg", digits: 2)
  check_command("--no-series -n 1 p", paths, "52  p/  (holds 8 folders and 43 files, all .jpg)")
}

test "February isn't odd in a year of daily logs" with scenarios {
  var paths = List<Text>()
  for at, days in [31, 28, 31, 30, 31, 30, 31, 31, 30, 31, 30, 31] {
    for day in 1..=days {
      paths.push("y/{(at + 1).zero_pad(2)}/day{day.zero_pad(2)}.log")
    }
  }

  check_command("y", paths, """
      1  y/  (holds 12 folders and 365 files)
    193  ├─ \{01,03, +4 more, 12}/ ×7  (alike, showing 01/, each holds 31 files)
     31  │  └─ day\{01..31}.log  (31 files)
      1  ├─ 02/  (holds 28 files)
     28  │  └─ day\{01..28}.log  (28 files)
     94  └─ \{04,06,09,11}/ ×4  (alike, showing 04/, each holds 30 files)
     30     └─ day\{01..30}.log  (30 files)
    """)
}

test "folders that aren't similar to a crowd don't count against it" with scenarios {
  paths = ["a/x", "b/x", "c/x", "d/y", "e/y", "f/y", "z/w"].map(path => "t/{path}.txt")
  check_command("t", paths, """
    1  t/  [! in all: 1 odd one out]  (holds 7 folders and 7 files)
    5  ├─ \{a,b,c}/ ×3  (alike, showing a/, each holds 1 file)
    1  │  └─ x.txt
    5  ├─ \{d,e,f}/ ×3  (alike, showing d/, each holds 1 file)
    1  │  └─ y.txt
    1  └─ z/  [! odd one out beside 3 like a/: adds w.txt, lacks x.txt]  (holds 1 file)
    1     └─ w.txt
    """)
}

test "a crowd is weighed against the similar folders among the siblings that are counted" {
  // The subs are a crowd in their family, though not among all the siblings.
  expect drawing(holding([2, 2, 2, 3]) + growing("x", [4, 5]))
    .contains("sub4/  [! odd one out beside 3 like sub1/: has 3 of f# and not 2]")

  // With the x's they're a crowd among all the siblings, though not in their family.
  paths = holding([2, 2, 2, 3, 3, 3, 4]) + numbered(9, n => "x{n}/f1") + numbered(9, n => "x{n}/f2")
  expect drawing(paths)
    .contains("sub7/  [! odd one out beside 12 like sub1/: has 4 of f# and not 2]")
}

test "if the largest group is no crowd, no other is tried" {
  paths = holding([1, 1, 1, 1, 2, 2]) + ["x/log", "y/log", "z/log", "odd/"]
  expect not drawing(paths, finds_series: false).contains("[!")

  // sub1 to sub3 tie with sub6 to sub8 and come first, so sub9 is only odd among all the siblings.
  tied = holding([1, 1, 1, 2, 2]) + [6, 7, 8].map(n => "sub{n}/log") + ["sub9/", "archive/log"]
  expect drawing(tied).contains("sub9/  [! odd one out beside 4 like archive/")
}

test "a crowd has to outnumber the folders that weren't read in full" {
  unread = each("-", "!", "git/-", "a/b/!", "a?")
  paths = each(numbered(3, n => "sub{n}/f1"), growing("sub", [1, 2, 3])) + ["sub4/core"]
  expect drawing(paths + ["sub5/{unread}", "sub6/{unread}"]).contains("sub4/  [! odd one out")
  expect not drawing(paths + [5, 6, 7].map(n => "sub{n}/{unread}")).contains("odd one")

  // Those with other names only count among all the siblings.
  others = numbered(3, n => "x{n}/{unread}")
  expect drawing(paths + others).contains("sub4/  [! odd one out")
  expect not drawing(paths.map(path => path.replace("sub4", "new")) + others).contains("odd one")
}

test "skipping doesn't make an ordinary folder odd" with scenarios {
  paths = ["a", "b", "c"].flat_map(name => ["p/{name}/.git/HEAD", "p/{name}/{name}.c"])
    + ["p/new/new.c", "p/old/todo", "p/tmp/todo", "p/x/todo"]
  check_command(
    "-n 1 --skip .git {each("p", "--no-series p")}",
    paths,
    "18  p/  (holds 10 folders and 7 files, mostly .c, 3 folders skipped)",
  )
}

// Rule 2: beside similar folders.

test "a folder is odd beside similar ones, and only without series does that go unnoticed" {
  paths = growing("sub", [2, 3, 4, 5]) + ["sub4/core"]
  expect drawing(paths).contains("sub4/  [! odd one out beside 3 like sub2/: adds core]")
  expect not drawing(paths, finds_series: false).contains("[!")
}

test "a folder that lacks what similar ones have is the odd one out" with scenarios {
  paths =
    holding([3, 4, 5, 6, 7], "s/sub@/scans/slice#.dcm") + numbered(4, n => "s/sub{n}/consent.pdf")
  check_command("-n 3 s", paths, """
     1  s/  [! in all: 1 odd one out]  (holds 10 folders and 29 files)
    30  ├─ sub\{1..4}/ 4 similar  (each holds 1 folder and 4 to 7 files, mostly .dcm)
     9  └─ sub5/  [! odd one out beside 4 like sub1/: lacks consent.pdf]  (holds 1 folder and 7 files, all .dcm)
    """)
}

test "a folder that's odd beside the similar ones in its family gets a row of its own" {
  text = drawing(growing("sub", [2, 3, 4]) + ["sub5/", "logs/", "doc/a"])
  expect text.contains("─ sub5/  [! odd one out beside 3 like sub2/: lacks f#]")
  expect text.contains("─ logs/  (empty)")
}

test "a folder that's odd beside alike ones keeps that warning" {
  paths = numbered(3, n => "sub{n}/f1") + ["sub4/f1", "sub4/f2", "sub4/core"] + growing("x", [3, 4])
  expect drawing(paths)
    .contains("sub4/  [! odd one out beside 3 like sub1/: adds core, has 2 of f# and not 1]")
}

// The last of its ten subjects has no consent form.
fn study() -> List<Text> {
  holding([4, 6, 4, 7, 6, 4, 7, 8, 8, 5], "s/sub@/slice#.dcm", digits: 2)
    + numbered(9, n => "s/sub0{n}/consent.pdf")
}

test "a subject that lacks a form isn't also told of its slices" with scenarios {
  check_command("-n 3 s", study(), """
     1  s/  [! in all: 1 odd one out]  (holds 10 folders and 68 files)
    72  ├─ sub\{01..09}/ 9 similar  (each holds 5 to 9 files, mostly .dcm)
     6  └─ sub10/  [! odd one out beside 9 like sub01/: lacks consent.pdf]  (holds 5 files, all .dcm)
    """)
}

test "a subject that lacks a form isn't flagged with --no-series, if the others are only similar"
    with scenarios {
  check_command(
    "--no-series -n 1 s",
    study(),
    "79  s/  (holds 10 folders and 68 files, mostly .dcm)",
  )
}

test "a tie between similar crowds goes to the first by name among those counted" with scenarios {
  paths = ["d/archive/y1", "d/run7/z"]
    + holding([1, 2, 3], "d/run@/x#")
    + holding([0, 0, 0, 1, 2, 3], "d/run@/y#")
  check_command("d", paths, """
    1  d/  [! in all: 1 odd one out]  (holds 8 folders and 14 files)
    3  ├─ \{archive,run4}/ ×2  (alike, showing archive/, each holds 1 file)
    1  │  └─ y1
    1  ├─ run1/  (holds 1 file)
    1  │  └─ x1
    1  ├─ run2/  (holds 2 files)
    1  │  ├─ x1
    1  │  └─ x2
    1  ├─ run3/  (holds 3 files)
    3  │  └─ x\{1..3}  (3 files)
    1  ├─ run5/  (holds 2 files)
    1  │  ├─ y1
    1  │  └─ y2
    1  ├─ run6/  (holds 3 files)
    3  │  └─ y\{1..3}  (3 files)
    1  └─ run7/  [! odd one out beside 3 like run1/: adds z, lacks x#]  (holds 1 file)
    1     └─ z
    """)
}

// Drawn trees seldom have this. Two groups of similar folders tie, and a stray is similar to one.
test "a tie between similar crowds is settled among the folders that are counted" {
  var top = Node { name: "top", kind: :folder }
  for (stem, numbers) in [("x", each([1, 2, 3], [1, 5, 6])), ("y", [4, 7, 8])] {
    for at, number in numbers {
      for file in 0..=at {
        merge(edit top, ["n{number}"], Node { name: "{stem}{file}", kind: :file })
      }
    }
  }

  merge(edit top, [each("a", "n0", "z")], Node { name: each("x1", "y1"), kind: :file })
  merge(edit top, [each("n9", "odd")], Node { name: "z", kind: :file })
  expect check_outlines(top, [1000]).contains("odd one out beside")
}

// Rule 3: holding far more or less than usual.

test "a folder is odd if it holds under a quarter of the median, or over four times it" {
  expect drawing(holding([1, 5, 6, 7]))
    .contains("sub1/  [! odd one out beside 3 like sub2/: holds 1 entry, usually 5]")
  expect drawing(holding([1, 2, 3, 9]))
    .contains("sub4/  [! odd one out beside 3 like sub1/: holds 9 entries, usually 2]")
  expect not drawing(holding(each([1, 4, 6, 7], [1, 2, 3, 8]))).contains("[!")
}

test "a folder that holds far fewer entries than similar ones is the odd one out" with scenarios {
  paths = holding([2, 8, 9, 10, 11], "r/run@/out#.csv")
  check_command("-n 3 r", paths, """
     1  r/  [! in all: 1 odd one out]  (holds 5 folders and 40 files)
     3  ├─ run1/  [! odd one out beside 4 like run2/: holds 2 entries, usually 9]  (holds 2 files)
    42  └─ run\{2..5}/ 4 similar  (each holds 8 to 11 files, all .csv)
    """)
}

test "folders that hold far more or less than usual are only odd if they're few" {
  usual = List.filled_by(12, at => 10 + at)
  expect drawing(holding(usual + [2, 90]), 1).contains("[! 2 odd ones out, as at sub13/]")
  expect drawing(holding(usual + [2, 2]), 1000).contains(
    `{sub13,sub14}/ ×2  [! odd ones out beside 12 like sub1/: holds 2 entries, usually 14]`
  )
  expect not drawing(holding(usual[1..] + [2, 90])).contains("[!")
  expect not drawing(holding([1, 8, 9])).contains("[!")
}

test "sizes are only compared among folders that are named the same but for numbers" {
  text = drawing(holding([1, 5, 6, 7]) + ["other/f1"])
  expect text.contains("─ sub1/  [! odd one out beside 3")
    and text.contains("─ other/  (holds 1 file)")
}

test "beside alike folders that are no crowd, a folder is judged by how much it holds" {
  expect drawing(holding([8, 8, 8, 9, 9, 1]))
    .contains("sub6/  [! odd one out beside 5 like sub1/: holds 1 entry, usually 8]")
}

test "unread folders make no difference to one that holds far more or less than usual" {
  expect drawing(holding([1, 5, 6, 7]) + numbered(9, n => "sub1{n}/-"))
    .contains("sub1/  [! odd one out beside 3 like sub2/: holds 1 entry, usually 5]")
}

// Files of another type.

test "a stray type of file is the odd one out, but only in a big crowd" {
  expect drawing(numbered(20, n => "{n}.jpg") + ["x.exe"])
    .contains("x.exe  [! odd one out among 20 .jpg files]")
  expect not drawing(numbered(19, n => "{n}.jpg") + ["x.exe"]).contains("[!")
}

test "a range whose number is in its extension isn't all of one type" {
  expect not drawing(numbered(20, n => "film.r{n}") + ["film.rar"]).contains("[!")
  expect drawing(numbered(79, n => "{n}.mp3") + ["a.mp3", "a.mp4", "a.mp5"])
    .contains(`a.mp{3..5}  [! odd ones out among 80 .mp3 files]`)
}
