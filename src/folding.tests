// Which entries share a row, apart from series.
import server/scenarios
import ./draw
import ./helpers { drawing, growing, numbered }
import ./main { check_command }
import ./model/builders { merge }
import ./model/nodes { Kind, Node }
import ./model/page_checks { check_outlines }
import ./model/reader

test "numbered entries fold into a range, but only with their own kind" {
  expect drawing(["f1", "f2", "f3 -> f1", "f4", "f5", "g10", "g9", `h{1..3}`]) == """
    1  top/  (holds 8 files)
    4  ├─ f\{1..2,4..5}  (4 files)
    1  ├─ f3  (link to f1)
    1  ├─ g9
    1  ├─ g10
    1  └─ h\\\{1..3\\}
    """
}

// Alike folders.

test "alike folders are shown as one example, and their line counts the others" {
  paths = [1, 2, 3, 5].flat_map(n => ["run{n}/run{n}.log = 10", "run{n}/notes"])
  expect drawing(paths) == """
     1        top/  (holds 4 folders and 8 files, 40 B)
    10  30 B  └─ run\{1..3,5}/ ×4~  (alike but for numbers, showing run1/, each holds 2 files)
     1           ├─ notes
     1  10 B     └─ run1.log
    """
}

test "alike folders needn't be numbered" {
  expect drawing(["a,b/", "c/", "d/", "e/", "p/x", "q/x"], 3) == """
    1  top/  (holds 6 folders and 2 files)
    4  ├─ \{a\\,b,c,d, +1 more}/ ×4  (alike, each empty)
    4  └─ \{p,q}/ ×2  (alike, each holds 1 file)
    """
}

test "folders that are alike but for numbers are marked, even on a lumped line" with scenarios {
  paths = [1, 2, 3].map(n => "v/a{n}/log{n}") + [1, 2, 3, 4].map(n => "v/b{n}/x")
  check_command("-n 2 v", paths, """
     1  v/  (holds 7 folders and 7 files)
    14  └─ … b\{1..4}/ ×4, a\{1..3}/ ×3~  (7 folders and 7 files)
    """)
}

test "an extension with two digits still has a number in it" with scenarios {
  check_command("v", [1, 2, 3].map(n => "v/cd{n}/film.r0{n - 1}"), """
    1  v/  (holds 3 folders and 3 files)
    5  └─ cd\{1..3}/ ×3~  (alike but for numbers, showing cd1/, each holds 1 file)
    1     └─ film.r00
    """)
}

// The two folders only differ in the digits that go in place of each #.
test "a digit only parts two folders if it's in a file's type" {
  template = each(
    "s#.mp#",
    "s#.#z",
    "s#.M#A",
    "s#.tar.bz#",
    "s#.r0#",
    "s#.#",
    "s#.~#~",
    "s.#g#",
    "s#.h#.gz",
    "s#mp#",
    ".mp#",
    "s#.h#.",
  )
  kind = each(Kind.file, Kind.folder, Kind.link, Kind.pipe)
  (first, second) = each(("1", "4"), ("2", "3"), ("1", "33"))
  (start, end) = template.cut_last('#')
  var top = Node { name: "top", kind: :folder }
  for (folder, one, other) in [("a", "1", "3"), ("b", first, second)] {
    name = "{start.replace("#", one)}{other}{end else ""}"
    merge(edit top, [folder], Node {
      name,
      kind,
      target: if kind is :link { "/{one}.h{one}" } else { "" },
    })
  }

  expect check_outlines(top, [10]).contains("×2") == (top.alike_groups().size == 1)
}

// Numbered folders that leave a row of alike ones.

test "an alike folder with another name hides neither the range nor its gap" with scenarios {
  folders = numbered(30, n => if n == 17 { "template" } else { "sub-{n.zero_pad(2)}" })
  paths = folders.flat_map(folder => ["s/{folder}/consent.pdf", "s/{folder}/scan.dcm"])
  check_command(each("s", "--no-series s"), paths, """
     1  s/  [! in all: 1 gap]  (holds 30 folders and 60 files)
    85  ├─ sub-\{01..16,18..30}/ ×29  [! gap: skips 17]  (alike, showing sub-01/, each holds 2 files)
     1  │  ├─ consent.pdf
     1  │  └─ scan.dcm
     1  └─ template/  (holds 2 files)
     1     ├─ consent.pdf
     1     └─ scan.dcm
    """)
}

test "numbered folders need a quarter of a shared row to leave it, and that's tried once"
    with scenarios {
  paths = ["e", "f"].flat_map(
    folder => numbered(3, n => "d/{folder}/a{n}/x") + numbered(6, n => "d/{folder}/b{n}/x")
  ) + ["e/p", "e/q", "e/r", "f/p", "f/q", "f/r", "f/s"].map(folder => "d/{folder}/x")
  check_command("--no-series d", paths, """
     1  d/  (holds 27 folders and 25 files)
     1  ├─ e/  (holds 12 folders and 12 files)
     5  │  ├─ a\{1..3}/ ×3  (alike, showing a1/, each holds 1 file)
     1  │  │  └─ x
    11  │  ├─ b\{1..6}/ ×6  (alike, showing b1/, each holds 1 file)
     1  │  │  └─ x
     5  │  └─ \{p,q,r}/ ×3  (alike, showing p/, each holds 1 file)
     1  │     └─ x
     1  └─ f/  (holds 13 folders and 13 files)
    13     ├─ \{a1,a2,a3, +4 more}/ ×7  (alike, showing a1/, each holds 1 file)
     1     │  └─ x
    11     └─ b\{1..6}/ ×6  (alike, showing b1/, each holds 1 file)
     1        └─ x
    """)
}

test "each part of an odd row stays odd" {
  odd = numbered(3, n => "a{n}/") + ["z/"]
  for crowd in [numbered(48, n => "sub{n}/f1"), growing("sub", List.filled_by(48, at => 20 + at))] {
    text = drawing(crowd + odd, 4)
    expect text.contains(`─ a{1..3}/ ×3  [! odd ones out beside 48 like sub`)
    expect text.contains("─ z/  [! odd one out beside 48 like sub")
    expect text.contains("in all: 4 odd ones out]")
  }
}

test "odd folders that are a range get a row apart from the other odd ones" with scenarios {
  paths = numbered(48, n => "d/sub{n.zero_pad(2)}/f") + numbered(3, n => "d/a{n}/g") + ["d/z/g"]
  check_command("d", paths, """
     1  d/  [! in all: 4 odd ones out]  (holds 52 folders and 52 files)
     5  ├─ a\{1..3}/ ×3  [! odd ones out beside 48 like sub01/: adds g, lacks f]  (alike, showing a1/, each holds 1 file)
     1  │  └─ g
    95  ├─ sub\{01..48}/ ×48  (alike, showing sub01/, each holds 1 file)
     1  │  └─ f
     1  └─ z/  [! odd one out beside 48 like sub01/: adds g, lacks f]  (holds 1 file)
     1     └─ g
    """)
}

// The others have up to eight patterns of name, and outnumber the range by up to three to one.
test "alike folders with other names change nothing that's said of a range" (
  size: u8,
  lost: u8,
  others: List<u8>,
) {
  var top = Node { name: "top", kind: :folder }
  file = Node { name: "x", kind: :file }
  for number in 1..=4 + size % 12 {
    if number != lost % 16 { merge(edit top, ["sub-{number}"], file) }
  }

  alone = reader.read_page(draw.outline_text(Survey(top.to_tree()), 1000, none))[1]
  for at, other in others.first_items(3 * top.children.size) {
    name = ["a#", "z#", "sub#", "sub-#_old", "#", "b#", "sub-#-1", "t".repeat(at + 1)][other % 8]
    merge(edit top, [name.replace("#", "{at}")], file)
  }

  said = "─ {alone.label}  {if alone.warning.is_empty() { alone.note } else { alone.warning }}"
  expect check_outlines(top, [1000]).count(said) == 2
}
