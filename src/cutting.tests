// How lines are cut to a width.
import unicode
import server/scenarios
import ./draw { Width }
import ./helpers { drawing, growing, numbered, tree_of }
import ./main { check_command }
import ./model/cut_checks { check_cut }
import ./model/generators { random_tree, varied_tree }
import ./model/reader
import ./survey { Survey }
import ./tree { Tree }

// Counts and names.

test "no line is wider than the page, so none wraps on a terminal" {
  width = each(1..70)
  text =
    drawing(["日本語の長い名前/もっと/back -> ..", "a/b = 1500", "a/c/!", "e\u{301}"], width: width)
  expect text.lines().all(line => unicode.display_width(line) <= width)
}

test "a count is kept, however narrow the page is" {
  paths = numbered(1200, n => "f{n}")
  expect drawing(paths, width: each(1..=6)) == "    1\n1,200"
  expect drawing(paths, width: 7) == "    1  \n1,200 …"  // The top has no room for a label.
}

test "on a page that's narrower than a count, only the counts are printed" with scenarios {
  paths = numbered(120, n => "d/f{n}")
  check_command("-w 2 d", paths, """
      1
    120
    """)
}

test "a number is never cut in two" {
  expect drawing(numbered(195, n => "frame{n}"), width: 20).lines()[1] == `195  └─ frame{…`
}

test "a cut never parts a count from its mark" {
  survey = Survey(tree_of(numbered(1200, n => "run{n}/log{n}") + ["z"]))
  text = draw.outline_text(survey, each(2, 3), each(1..60))
  expect text.contains("×1") == text.contains("×1,200~")
}

test "a cut never parts a count from the word similar" {
  numbers = List.filled_by(13, at => 10 + at).filter(n => n != 15)
  survey = Survey(tree_of(growing("s", numbers) + ["z"]))
  budget = each(1, 2, 3, 9)
  for width in 1..90 {
    text = draw.outline_text(survey, budget, width)
    expect text.count("/ 1") == text.count(" similar")
  }
}

test "a cut drops a series' count with its word, but not from a name that only looks like one" {
  paths = growing("sub", [2, 3, 4, 5])
  expect drawing(paths, 2, 27).ends_with(`─ sub{2..5}/ 4 similar`)
  expect drawing(paths, 2, each(19..=26)).ends_with(`─ sub{2..5}/ …`)
  survey = Survey(Tree { name: "a/ 4 similar" })
  expect draw.outline_text(survey, 1, 12) == "1  a/ 4 sim…\n"
}

// Warnings.

test "a narrow page gives up notes and names before warnings" {
  expect drawing(["{"long".repeat(10)} -> ."], width: 30).lines()[1]
    == "1  └─ longlonglongl…  [! loop]"
}

test "the top line's warning is shortened sooner than cut" with scenarios {
  paths = numbered(30, n => if n == 17 { "d/x.exe" } else { "d/f{n.zero_pad(2)}.txt" })
  (width, warning) = each((40, "1 odd one out, 1 gap"), (30, "1 odd, 1 gap"))
  check_command("-n 1 -w {width} d", paths, "31  d/  [! {warning}]")
}

test "an odd folder keeps its reason on a narrow page" with scenarios {
  paths = numbered(5, n => "s/sub{n}/scan.dcm") + numbered(4, n => "s/sub{n}/consent.pdf")
  check_command("-n 3 -w 66 s", paths, """
     1  s/  [! in all: 1 odd one out]  (holds 5 folders and 9 files)
    12  ├─ sub\{1..4}/ ×4  (alike, each holds 2 files)
     2  └─ sub5/  [! odd one out: lacks consent.pdf]
    """)
}

// Makes a tree with this many of each kind of oddity, in the order of `reader.oddities`. Its size
// is as wide as any.
fn with_oddities(counts: [Int]) -> List<Text> {
  samples: List<List<Text>> = [
    ["back -> ."],
    ["locked/!"],
    ["unreadable?"],
    ["a/", "b/", "c/", "odd/x"],
    ["f1", "f2", "f4", "f5", "f6"],
    ["broken -> none"],
    ["pipe|"],
  ]
  var paths: List<Text> = ["big = 999900000000"]
  for kind, sample in samples {
    for n in 0..counts[kind] { paths.append(sample.map(path => "k{kind}/{n}/{path}")) }
  }

  paths
}

test "a warning is shortened a step at a time, and the top's name gives way last" {
  (width, line) = each(
    (
      110,
      "top/  [! 1 loop, 1 locked folder, 1 unreadable entry, 2 odd ones out, 4 gaps, 2 special files]",
    ),
    (90, "top/  [! 1 loop, 1 locked, 1 unreadable, 2 odd, 4 gaps, 2 special]"),
    (56, "top/  [! 1 loop, 1 locked, 2 odd, 7 other]"),
    (55, "to…  [! 1 loop, 1 locked, 2 odd, 7 other]"),
    (53, "…  [! 1 loop, 1 locked, 2 odd, 7 other]"),
    (52, "…  [! 1 loop, 1 locked, 2 odd, 7 othe…"),
  )
  expect drawing(with_oddities([1, 1, 1, 2, 4, 0, 2]), 2, width).lines()[0]
    == " 1            {line}"
}

fn check_top_line(counts: [Int], widths: [Width]) {
  survey = Survey(Tree { ..tree_of(with_oddities(counts)), name: "/media/{"long".repeat(20)}" })
  for budget in [1, 5] {
    for width in widths {
      line = draw.outline_text(survey, budget, width).lines()[0]
      warning = line.cut_text("  [! ").1?.cut(']') else panic("there's no warning")
      told =
        warning.0.trim_prefix("in all: ").cut(':').0.cut_text(", as at ").0.split_text(", ").list()
      expect warning.1 is not none and unicode.display_width(line) <= width
      for (kind, count) in [
        (" loop", counts[0]),
        (" locked", counts[1]),
        (" odd", counts[3]),
        (" ", counts.sum()),
      ] {
        expect told.filter(each => each.contains(kind)).sum(each => reader.number(each.cut(' ').0))
          == count
      }
    }
  }
}

test "in 80 columns or more, the top line counts every oddity" (picks: [u8; 7], extra: u8) {
  counts = picks.map(pick => [1, 0, 2, 12][pick % 4])
  if counts.sum() > 0 { check_top_line(counts, [80, 80 + Int(extra)]) }
}

test "in 80 columns, the top line counts 9,999 oddities, whose counts are as wide as can be" {
  check_top_line([2000, 2000, 1000, 1000, 1000, 1000, 1999], [80])
}

// Drawn trees.

test "cutting to a width loses no count, and makes up no number" (seed: u64, extra_columns: u8) {
  check_cut(random_tree(seed), 1 + Int(seed % 30), 1 + Int(extra_columns) % 120)
}

test "cutting a series loses no count, and makes up no number" (seed: u64, extra_columns: u8) {
  check_cut(varied_tree(seed), 1 + Int(seed % 30), 1 + Int(extra_columns) % 120)
}

test "cutting a fixed sample loses no count and makes up no number, at any width" {
  set_time_limit(120s)
  for seed in 0..1200 {
    check_cut(random_tree(u64(seed)), 1 + seed % 29, 1 + seed % 120)
  }
}
