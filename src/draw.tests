import ./helpers { drawing, growing, numbered, tree_of }
import ./model/reader
import ./tree { Tree }

test "a tree that fits is drawn in full" {
  expect drawing(["a/b/x = 1500", "a/b/y", "a/empty/", "link -> a/b", "z/new\nline"]) == """
    1          top/  (holds 4 folders and 4 files, 1.5 kB)
    1          ├─ a/  (holds 2 folders and 2 files, 1.5 kB)
    1          │  ├─ b/  (holds 2 files, 1.5 kB)
    1  1.5 kB  │  │  ├─ x
    1          │  │  └─ y
    1          │  └─ empty/  (empty)
    1          ├─ link  (link to a/b)
    1          └─ z/  (holds 1 file)
    1             └─ new\\x0aline
    """
}

test "rows that don't fit are lumped together" {
  expect drawing(["big/x", "big/y", "c", "d/", "e".repeat(50)], 3) == """
    1  top/  (holds 2 folders and 4 files)
    3  ├─ big/  (holds 2 files)
    3  └─ … c, d/ and 1 more  (1 folder and 2 files)
    """
}

test "lines are in order of name, by each number in turn" {
  paths: List<Text> = ["01-intro", "02-basics", "03-advanced", "v1.9", "v1.10", "v2.0"]
  expect drawing(paths.reversed()).lines()[1..].map(line => line.cut_text("─ ").1 else "").join(" ")
    == paths.join(" ")
}

test "loops, locked folders and the like are marked" {
  expect drawing(["a/!", "back -> .", "gone -> none", "p1|", "p2|", "p3|"]) == """
    1  top/  [! in all: 1 loop, 1 locked folder, 1 broken link, 3 special files]  (holds 1 folder and 5 files)
    1  ├─ a/  [! locked folder]  (access is denied)
    1  ├─ back  [! loop]  (link to .)
    1  ├─ gone  [! broken link]  (link to none)
    3  └─ p\{1..3}  [! 3 special files]  (3 pipes)
    """
}

test "an oddity that has no line is counted, with the way to it" {
  paths: List<Text> = ["a/b/back -> ..", "a/c/!", "d/e/!"]
  expect drawing(paths, 1).contains("top/  [! 1 loop, 2 locked folders, as at a/b/back]")
  expect drawing(paths, 2).contains("… a/, d/  [! 1 loop, 2 locked folders, as at a/b/back]")
  expect drawing(paths, 3).contains("d/  [! 1 locked folder: e/]")
}

test "the line of alike folders counts the oddities of those that aren't shown" {
  expect drawing(["a/back -> .", "b/back -> ."]).contains("×2  [! 1 loop: b/back]")
}

test "a closed folder's line names the usual type of file in it" {
  photos = numbered(5, n => "a/{n}.JPG")
  expect drawing(photos, 1).ends_with("and 5 files, all .jpg)")
  expect drawing(photos + numbered(4, n => "{n}.txt"), 1).ends_with("and 9 files, mostly .jpg)")
  expect drawing(photos + numbered(5, n => "{n}.txt"), 1).ends_with("and 10 files)")
}

test "a narrow page gives up notes and names before alerts" {
  expect drawing(["{"long".repeat(10)} -> ."], width: 30).lines()[1]
    == "1  └─ longlonglongl…  [! loop]"
}

// Makes a tree with this many of each kind of oddity, in the order of `reader.oddities`. Its size
// is as wide as any.
fn with_oddities(counts: [Int]) -> List<Text> {
  samples: List<List<Text>> = [
    ["back -> ."],
    ["locked/!"],
    ["unreadable?"],
    ["a/", "b/", "c/", "odd/x"],
    ["f1", "f2", "f4", "f5", "f6"],
    ["broken -> none"],
    ["pipe|"],
  ]
  var paths: List<Text> = ["big = 999900000000"]
  for kind, sample in samples {
    for n in 0..counts[kind] { paths.append(sample.map(path => "k{kind}/{n}/{path}")) }
  }

  paths
}

fn check_top_line(counts: [Int], widths: [Width]) {
  survey = Survey(Tree { ..tree_of(with_oddities(counts)), name: "/media/{"long".repeat(20)}" })
  for budget in [1, 5] {
    for width in widths {
      line = outline_text(survey, budget, width).lines()[0]
      alert = line.cut_text("  [! ").1?.cut(']') else panic("there's no warning")
      told =
        alert.0.trim_prefix("in all: ").cut(':').0.cut_text(", as at ").0.split_text(", ").list()
      expect alert.1 is not none and unicode.display_width(line) <= width
      for (kind, count) in [
        (" loop", counts[0]),
        (" locked", counts[1]),
        (" odd", counts[3]),
        (" ", counts.sum()),
      ] {
        expect told.filter(each => each.contains(kind)).sum(each => reader.number(each.cut(' ').0))
          == count
      }
    }
  }
}

test "in 80 columns or more, the top line counts every oddity" (picks: [u8; 7], extra: u8) {
  counts = picks.map(pick => [1, 0, 2, 12][pick % 4])
  if counts.sum() > 0 { check_top_line(counts, [80, 80 + Int(extra)]) }
}

test "it does so with 9,999 oddities, whose counts are as wide as they can be" {
  check_top_line([2000, 2000, 1000, 1000, 1000, 1000, 1999], [80])
}

test "a warning is shortened a step at a time, and the top's name gives way last" {
  (width, line) = each(
    (
      110,
      "top/  [! 1 loop, 1 locked folder, 1 unreadable entry, 2 odd ones out, 4 gaps, 2 special files]",
    ),
    (90, "top/  [! 1 loop, 1 locked, 1 unreadable, 2 odd, 4 gaps, 2 special]"),
    (56, "top/  [! 1 loop, 1 locked, 2 odd, 7 other]"),
    (55, "to…  [! 1 loop, 1 locked, 2 odd, 7 other]"),
    (53, "…  [! 1 loop, 1 locked, 2 odd, 7 other]"),
    (52, "…  [! 1 loop, 1 locked, 2 odd, 7 othe…"),
  )
  expect drawing(with_oddities([1, 1, 1, 2, 4, 0, 2]), 2, width).lines()[0]
    == " 1            {line}"
}

test "a number is never cut in two" {
  expect drawing(numbered(195, n => "frame{n}"), width: 20).lines()[1] == `195  └─ frame{…`
}

test "a cut never parts a count from its mark" {
  survey = Survey(tree_of(numbered(1200, n => "run{n}/log{n}") + ["z"]))
  text = outline_text(survey, each(2, 3), each(1..60))
  expect text.contains("×1") == text.contains("×1,200~")
}

test "a count is kept, however narrow the page is" {
  paths = numbered(1200, n => "f{n}")
  expect drawing(paths, width: each(1..=6)) == "    1\n1,200"
  expect drawing(paths, width: 7) == "    1  \n1,200 …"  // The top has no room for a label.
}

test "no line is wider than the page, so none wraps on a terminal" {
  width = each(1..70)
  text =
    drawing(["日本語の長い名前/もっと/back -> ..", "a/b = 1500", "a/c/!", "e\u{301}"], width: width)
  expect text.lines().all(line => unicode.display_width(line) <= width)
}

test "a folder's name can't pass for a range" {
  expect drawing(["1..9/", "x/"]).contains(`{1\.\.9,x}/ ×2`)
}

test "a name can't pass for the rest of a folder, or for several names among them" {
  expect drawing(["… a and 5 more"]).ends_with(`└─ \… a and 5 more`)
  expect drawing(["Smith, John", "y and 9 more"], 2)
    .ends_with(`└─ … Smith\, John, y and 9\x20more  (2 files)`)
  expect drawing(numbered(5, n => "a, {2 * n}") + ["b"], 2)
    .ends_with(`└─ … a\, {2,4, +2 more, 10}, b  (6 files)`)
}

// Each of these puts the text @ in one of the places where the outline quotes the disk.
fn quoting_trees() -> List<List<Text>> {
  runs = numbered(4, n => "run{n}/log")
  [
    ["@"],
    ["a/@/b/c"],
    ["link -> @"],
    numbered(3, n => "@{n}"),
    numbered(3, n => "{n}@"),
    numbered(3, n => "{n}@/x"),
    numbered(4, n => "@{n}-{n}"),
    numbered(4, n => "{n}@{n}"),
    ["@/x", "b/x"],
    ["@/@ -> .", "b/@ -> .", "c/d/@/!"],
    numbered(20, n => "{n}.@") + ["x.exe"],
    numbered(4, n => "@{n}/log") + ["@3/@"],
    runs + numbered(3, n => "run{n}/@"),
    runs + numbered(4, n => "run{n}/@/") + ["run3/@/link -> a"],
    numbered(4, n => "run{n}/@/link -> {if n == 3 { "a" } else { "b" }}"),
  ]
}

test "whatever is quoted from the disk is escaped, wherever it's shown" {
  (raw, shown) = each([("\n", `\x0a`), ("\u{1b}[m", `\x1b[m`), ("\u{9b}", `\xc2\x9b`)])
  paths = each(quoting_trees()).map(path => path.replace("@", raw))
  for budget in 1..=8 {
    lines = drawing(paths, budget).split('\n').list()
    expect lines.size <= budget
    expect lines.all(line => line.char_list().all(char => not char.is_unsafe_to_print()))
  }

  expect drawing(paths).contains(shown)
}

test "nothing that's quoted from the disk can start a warning, a note or a count" {
  fake = each("[! fake]", "(fake)", "×99")
  name = " ".repeat(each(1..=3)) + fake
  paths = each(quoting_trees()).map(path => path.replace("@", name))
  for budget in 1..=8 {
    text = drawing(paths, budget)
    expect not text.contains("  {fake}") and not text.contains("/ {fake}")
  }
}

test "a space after a range's number doesn't start a name" {
  expect drawing(numbered(3, n => "{n} a.txt")).contains(`─ {1..3} a.txt  (`)
}

test "a cut never parts a count from the word similar" {
  numbers = List.filled_by(13, at => 10 + at).filter(n => n != 15)
  survey = Survey(tree_of(growing("s", numbers) + ["z"]))
  budget = each(1, 2, 3, 9)
  for width in 1..90 {
    text = outline_text(survey, budget, width)
    expect text.count("/ 1") == text.count(" similar")
  }
}

test "the count goes with the word, and a name that only looks like one is cut as ever" {
  paths = growing("sub", [2, 3, 4, 5])
  expect drawing(paths, 2, 27).ends_with(`─ sub{2..5}/ 4 similar`)
  expect drawing(paths, 2, each(19..=26)).ends_with(`─ sub{2..5}/ …`)
  survey = Survey(Tree { name: "a/ 4 similar" })
  expect outline_text(survey, 1, 12) == "1  a/ 4 sim…\n"
}
