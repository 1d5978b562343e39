// Which rows become a series, and how one is shown.
import server/scenarios
import ./draw
import ./folding
import ./helpers { drawing, growing, holding, numbered }
import ./main { check_command }
import ./model/generators { crowded_tree, random_tree, varied_tree }
import ./model/nodes { Node }
import ./model/reader
import ./tree { FolderId }

// Which rows become a series.

fn dated_logs() -> List<Text> {
  [1, 2, 3, 4].flat_map(month => [1, 2, 3, 4, 5].map(day => "logs/app-2023-0{month}-0{day}.log"))
}

test "dated names fold into a series" with scenarios {
  check_command("logs", dated_logs(), """
     1  logs/  (holds 20 files)
    20  └─ app-2023-\{#}-\{#}.log  (20 files, first app-2023-01-01.log, last app-2023-04-05.log)
    """)
}

test "with --no-series, dated names stay in their ranges" with scenarios {
  check_command("--no-series logs", dated_logs(), """
    1  logs/  (holds 20 files)
    5  ├─ app-2023-01-\{01..05}.log  (5 files)
    5  ├─ app-2023-02-\{01..05}.log  (5 files)
    5  ├─ app-2023-03-\{01..05}.log  (5 files)
    5  └─ app-2023-04-\{01..05}.log  (5 files)
    """)
}

test "a series needs four rows, apart from one that has over half of the entries" {
  expect not drawing(numbered(3, n => "{n}-{n}")).contains("#")
  expect drawing(numbered(4, n => "{n}-{n}")).ends_with(`─ {#}-{#}  (4 files, first 1-1, last 4-4)`)
  expect drawing(numbered(4, n => "{n}-{n}") + numbered(4, n => "9-1{n}"))
    .ends_with(`─ {#}-{#}  (8 files, first 1-1, last 9-14)`)
  expect drawing(numbered(4, n => "{n}-{n}") + numbered(5, n => "9-1{n}"))
    .contains(`─ 9-{11..15}  (5 files)`)
  expect not drawing(numbered(3, n => "{n}-{n}") + numbered(4, n => "9-1{n}")).contains("#")
}

test "alike folders that are over half of a series stay as they are" with scenarios {
  paths = holding([3, 3, 3, 3, 3, 4, 5, 6, 7], "r/run@/out#.csv")
  check_command("-n 3 r", paths, """
     1  r/  (holds 9 folders and 37 files)
    20  ├─ run\{1..5}/ ×5  (alike, each holds 3 files, all .csv)
    26  └─ run\{6..9}/ 4 similar  (each holds 4 to 7 files, all .csv)
    """)
}

test "a series is all of one kind and type" {
  others: List<Text> = ["5-5.mp4", "6-6.mp3 -> /x", "7-7.mp3/", "8-8.mp3", "8-8.mp4", "8-8.mp5"]
  expect drawing(numbered(4, n => "{n}-{n}.mp3") + others)
    .contains(`─ {#}-{#}.mp3  (4 files, first 1-1.mp3, last 4-4.mp3)`)
  expect drawing(numbered(4, n => "{n}-{n} -> /{"x".repeat(n)}"))
    .ends_with("(4 links, first 1-1, last 4-4)")
  expect not drawing(numbered(4, n => "{n}-{n}{each("|", "?", " -> none", " -> .")}")).contains("#")
}

test "a range with a gap stays out of a series" with scenarios {
  paths = List
    .filled_by(30, at => "t/tile_{8 + at / 6}_{at % 6}.png")
    .filter(path => path != "t/tile_10_3.png")
  check_command("t", paths, """
     1  t/  [! in all: 1 gap]  (holds 29 files)
    24  ├─ tile_\{#}_\{#}.png  (24 files, first tile_8_0.png, last tile_12_5.png)
     5  └─ tile_10_\{0..2,4..5}.png  [! gap: skips 3]  (5 files)
    """)
}

test "folders that differ in quantity are a series, whose gap is flagged" with scenarios {
  paths = holding([5, 3, 8, 0, 4, 7, 6], "s/sub@/slice#.dcm")
    + [1, 2, 3, 5, 6, 7].map(n => "s/sub{n}/consent.pdf")
  check_command("s", paths, """
     1  s/  [! in all: 1 gap]  (holds 6 folders and 39 files)
    39  └─ sub\{1..3,5..7}/ 6 similar  [! gap: skips 4]  (showing sub1/, each holds 4 to 9 files)
     1     ├─ consent.pdf
     5     └─ slice\{1..5}.dcm  (5 files)
    """)
}

test "folders that weren't read in full are in no series" {
  paths = growing("sub", [2, 3, 4, 5]) + numbered(4, n => "sub{n + 1}/{each("x/!", "x?")}")
  expect not drawing(paths).contains("similar")
}

test "a range that has left a shared row can join a series" {
  paths = numbered(3, n => "sub{n}/f1")
    + ["template/f1"]
    + growing("sub", [4])
    + ["sub5/f1", "sub5/f2"]
    + numbered(3, n => "sub6/f{n}")
  expect drawing(paths).contains(`─ sub{1..6}/ 6 similar`)
}

// How a series is shown.

test "a series is placed by its first name, which isn't always the first that a range spells" {
  paths: List<Text> = ["1-7", "1-8", "1-01", "2-2", "3-3", "4-4", "1-5 -> /x"]
  expect drawing(paths).lines()[1].ends_with(`─ {#}-{#}  (6 files, first 1-01, last 4-4)`)
}

test "a series' first and last are escaped as in a list, and a lumped line has its label" {
  paths = numbered(4, n => "{n}, {n} more")
  expect drawing(paths)
    .ends_with(`─ {#}, {#} more  (4 files, first 1\, 1\x20more, last 4\, 4\x20more)`)
  expect drawing(paths + ["x"], 2).ends_with(`─ … {#}\, {#}\x20more, x  (5 files)`)
}

test "a series of folders is written by its label in a lumped line and in a path" {
  paths = growing("d/sub", [3, 4, 6, 7, 8]) + ["d/x"]
  expect drawing(paths, 1).contains(`[! 1 gap: d/sub{3..4,6..8}/ 5 similar]`)
  expect drawing(paths, 3)
    .contains(`─ … sub{3..4,6..8}/ 5 similar, x  [! 1 gap: sub{3..4,6..8}/ 5 similar]`)
}

test "a series of dated folders counts the oddities in them" with scenarios {
  paths = [("2023-01-05", 3), ("2023-02-11", 4), ("2023-02-19", 6), ("2024-07-01", 7)]
    .flat_map(((day, count)) => numbered(count, n => "p/{day}/IMG_{n}.jpg"))
    .filter(path => path != "p/2023-02-19/IMG_3.jpg")
  check_command("-n 2 p", paths, """
     1  p/  [! in all: 1 gap]  (holds 4 folders and 19 files)
    23  └─ \{#}-\{#}-\{#}/ 4 similar  [! 1 gap: 2023-02-19/IMG_\{1..2,4..6}.jpg]  (first 2023-01-05/, last 2024-07-01/, each holds 3 to 7 files, all .jpg)
    """)
}

test "an open series counts what its other folders hold, with their bytes and oddities" {
  paths = growing("1-", [2, 3])
    + growing("2-", [4, 5])
    + ["2-5/f6 = 700", "1-2/f3 = 5", "1-3/f4", "2-4/f6"]
  expect drawing(paths + ["2-5/f7"]) == """
     1         top/  [! in all: 1 gap]  (holds 4 folders and 19 files, 705 B)
    16    5 B  └─ \{#}-\{#}/ 4 similar  [! 1 gap: 2-4/f\{1..4,6}]  (first 1-2/, last 2-5/, showing 2-5/, each holds 3 to 7 files, 700 B in 2-5/)
     7  700 B     └─ f\{1..7}  (7 files, 700 B in f6)
    """
}

// Each d1 holds the next series. Two of its siblings are small and two are large, so none is odd.
test "series can be nested so deeply that their counts multiply past any Int" {
  var paths: List<Text> = ["{"d1/".repeat(30)}f1"]
  for depth in 0..30 {
    for at, count in [2, 3, 200, 201] {
      folder = "{"d1/".repeat(depth)}d{at + 2}/{"d1/".repeat(29 - depth)}"
      paths.append(numbered(count, n => "{folder}f{n}"))
    }
  }

  expect drawing(paths).count("5 similar") == 30
}

// The rest compares outlines with series and without. It doesn't use the model's rules, in case
// they're wrong.

// Returns each warning of the top line's, with its count.
fn told_at_top(survey: Survey, budget: Int) -> Map<Text, Int> {
  told = reader.read_page(draw.outline_text(survey, budget, none))[0].told(1)
  if told.in_all.is_empty() { told.own } else { told.in_all }
}

fn check_nothing_is_hidden(top: Node, budget: Int) {
  (plain, folded) = (Survey(top.to_tree(), finds_series: false), Survey(top.to_tree()))
  told = told_at_top(folded, budget)
  for oddity, count in told_at_top(plain, budget) { expect (told.get(oddity) else 0) >= count }

  // What's flagged keeps its row, and the same warning.
  for at in 0..plain.tree.folders.size {
    rows = folding.rows_of(folded, FolderId.at(folded.tree.folders, at))
    for row in folding.rows_of(plain, FolderId.at(plain.tree.folders, at)) {
      if not row.has_warning(plain.tree) { continue }
      same = rows.first_where(each => each.members == row.members) else panic("a row is gone")
      expect same.gaps == row.gaps and (row.standout is none or same.standout == row.standout)
    }
  }
}

test "a series never hides a warning" (seed: u64, extra_lines: u8) {
  check_nothing_is_hidden(varied_tree(seed), 1 + Int(extra_lines) % 20)
  check_nothing_is_hidden(random_tree(seed), 1 + Int(extra_lines) % 20)
  check_nothing_is_hidden(crowded_tree(seed), 1 + Int(extra_lines) % 20)
}
