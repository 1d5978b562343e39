// Which ranges are flagged for a gap, and which numbers are called missing.
import server/scenarios
import ./helpers { drawing, growing, numbered }
import ./main { check_command }
import ./model/builders { merge }
import ./model/nodes { Kind, Node }
import ./model/page_checks { check_outlines }
import ./model/reader

// Which ranges can have a gap.

test "a gap is flagged in a range that's nearly whole, but not in a sparse one" {
  expect drawing(numbered(9, n => "f{n}") + ["f11"]).contains(`f{1..9,11}  [! gap: skips 10]`)
  expect not drawing(numbered(9, n => "f{2 * n}")).contains("[!")
}

test "a range only has a gap if it has over half of its numbers" {
  paths = [1, 2, 3, 4].map(n => "f{n}") + [6, 7, 8].map(n => "f{n}/")
  expect drawing(paths + ["f9"]).contains(`f{1..4,9}  [! gap: skips 5]`)
  expect not drawing(paths + ["f9/", "f10"]).contains("gap")

  // A number that it has in two paddings is still one number.
  expect not drawing(paths + ["f9/", "f10", "f01"]).contains("gap")
}

test "a range that's odd beside similar folders keeps its gap" {
  paths = growing("sub", List.filled_by(75, at => 30 + at)) + [1, 2, 4, 5, 6].map(n => "sub{n}/")
  text = drawing(paths, 1000)
  expect text.contains(
    `sub{1..2,4..6}/ ×5  [! odd ones out beside 75 like sub30/: lacks f#; gap: skips 3]`
  )
  expect text.contains("in all: 5 odd ones out, 1 gap]")
}

test "a series of files can be a range, whose gaps other rows can fill" {
  paths = [1, 2, 4, 5, 6].map(n => "c{n}f1")
  expect drawing(paths + numbered(9, n => "c3f{n}")).contains(`─ c{1..2,4..6}f1  (5 files)`)
  expect drawing(paths + numbered(9, n => "c3f1{n}"))
    .contains(`─ c{1..2,4..6}f1  [! gap: skips 3]  (5 files)`)
}

test "a series that's one range is flagged for a gap, and the top line counts it once"
    with scenarios {
  paths = [1, 2, 4, 5, 6].map(n => "d/c{n}f1") + numbered(9, n => "d/c3f1{n}")
  check_command("d", paths, """
    1  d/  [! in all: 1 gap]  (holds 14 files)
    5  ├─ c\{1..2,4..6}f1  [! gap: skips 3]  (5 files)
    9  └─ c3f\{11..19}  (9 files)
    """)
}

// Which numbers are missing.

test "a missing folder is a gap, but one that's just on another row isn't" {
  folders = numbered(30, n => "run{n}/log").filter(path => path != "run7/log")
  expect drawing(folders).contains(`run{1..6,8..30}/ ×29  [! gap: skips 7]`)
  expect drawing(folders, 1).contains(`[! 1 gap: run{1..6,8..30}/ ×29]`)
  expect drawing(folders + ["run3/core"]).contains(`run{1..2,4..6,8..30}/ ×28  [! gap: skips 7]`)
  expect not drawing(folders + ["run7/core"]).contains("gap")
}

test "a range with several numbers missing names the first, even beside an odd file"
    with scenarios {
  paths = numbered(22, n => "p/IMG_{n.zero_pad(2)}.jpg")
      .filter(path => path is not "p/IMG_05.jpg" | "p/IMG_09.jpg")
    + ["p/setup.exe"]
  check_command("p", paths, """
     1  p/  [! in all: 1 odd one out, 1 gap]  (holds 21 files)
    20  ├─ IMG_\{01..04,06..08,10..22}.jpg  [! gap: skips 05 and 1 more]  (20 files)
     1  └─ setup.exe  [! odd one out among 20 .jpg files]
    """)
}

test "a folder on another row fills a gap in any padding, but only if the rest of its name matches" {
  folders = numbered(30, n => "s1run{n}/log").filter(path => path != "s1run7/log")
  expect not drawing(folders + ["s1run007/core"]).contains("gap")
  expect not drawing(folders + ["s1run006/log", "s1run7/core"]).contains("gap")
  expect drawing(folders + ["s01run7/core"]).contains("gap: skips 7")
}

test "a name with other padding doesn't hide a gap" with scenarios {
  paths = numbered(50, n => if n == 25 { "g/f007" } else { "g/f{n}" })
  check_command("g", paths, """
     1  g/  [! in all: 1 gap]  (holds 50 files)
    50  └─ f\{1..24,26..50,007}  [! gap: skips 25]  (50 files)
    """)
}

test "a name that's there is no gap, whatever its kind and padding" {
  files = numbered(20, n => "f{n}.dat").filter(path => path != "f7.dat")
  expect drawing(files).contains("gap: skips 7")
  expect not drawing(files + ["f{each("7", "007")}.dat{each(" -> f1.dat", "/", "/!", "|", "?")}"])
    .contains("gap")
}

test "a name that's there as a folder is no gap in a range of files" with scenarios {
  paths =
    numbered(20, n => "d/f{n.zero_pad(2)}.dat").map(path => path.replace("07.dat", "07.dat/part"))
  check_command("d", paths, """
     1  d/  (holds 1 folder and 20 files)
    19  ├─ f\{01..06,08..20}.dat  (19 files)
     1  └─ f07.dat/  (holds 1 file)
     1     └─ part
    """)
}

test "an odd, locked or skipped folder doesn't silence a real gap" {
  folders = numbered(20, n => "run{n}/log").filter(path => path is not "run7/log" | "run12/log")
  expect drawing(folders + ["run7{each("/core", "/!", "/-", "", " -> run1")}"])
    .contains(`run{1..6,8..11,13..20}/ ×18  [! gap: skips 12]`)
}

test "a skipped folder doesn't silence a real gap" with scenarios {
  paths = numbered(20, n => "d/run{n.zero_pad(2)}/x.dat").filter(path => path != "d/run12/x.dat")
  check_command("--skip run07 d", paths, """
     1  d/  [! in all: 1 gap]  (holds 19 folders and 18 files, 1 folder skipped)
    35  ├─ run\{01..06,08..11,13..20}/ ×18  [! gap: skips 12]  (alike, showing run01/, each holds 1 file)
     1  │  └─ x.dat
     1  └─ run07/  (skipped)
    """)
}

// Starts from f1 to f24, less `lost`. Each stray has a number up to 26 and a padding, and if it's a
// folder, it may be unlike the rest.
test "gaps are found among names of any padding" (
  lost: [u8; 2],
  strays: List<(u8, u8, Bool)>,
  are_folders: Bool,
) {
  kind: Kind = if are_folders { :folder } else { :file }
  var top = Node { name: "top", kind: :folder }
  for number in 1..=24 {
    if lost.all(each => each % 27 != number) {
      merge(edit top, [], Node { name: "f{number}", kind })
    }
  }

  for (number, width, is_unlike) in strays {
    name = "f{Int(number % 27).zero_pad(width % 5)}"
    merge(edit top, [], Node { name, kind })
    if are_folders and is_unlike { merge(edit top, [name], Node { name: "x", kind: :file }) }
  }

  _ = check_outlines(top, [1000])
}

// Starts from f1 to f24, less `lost`. Up to nine of them are then replaced by something that's left
// out of the range, in any padding. This doesn't use the model's rule for gaps.
test "the number that's lost is the only gap, whatever takes the place of others" (
  lost: u8,
  changes: List<(u8, u8, Kind)>,
  are_folders: Bool,
) {
  kind: Kind = if are_folders { :folder } else { :file }
  var nodes = List.filled_by(24, at => Node { name: "f{at + 1}.dat", kind })
  for (at, width, other) in changes.first_items(9) {
    // The ends stay, so that the lost number is always between them.
    number = 2 + Int(at) % 22
    nodes[number - 1] = Node {
      name: "f{number.zero_pad(width % 4)}.dat",
      kind: if other is :file and not are_folders { :link } else { other },
    }
  }

  for edit node in nodes {
    if node.kind is :link | :broken_link | :looping_link { node.target = "f1.dat" }
    if node.kind is :folder and node.name.starts_with("f0") {
      node.children = [Node { name: "x", kind: :file }]
    }
  }

  gap = 2 + Int(lost) % 23
  if gap < 24 { _ = nodes.remove(gap - 1) }
  pages = check_outlines(Node { name: "top", kind: :folder, children: nodes }, [1000])
  told = pages.split_text("gap: skips ").list()[1..].map(rest => reader.number(rest.cut(']').0))
  expect if gap < 24 {
    told.size >= 2 and told.all(number => number == gap)
  } else {
    told.is_empty()
  }
}

// The steps, on one range.

fn range_of(family: Str) -> Range {
  ranges.covering(family.words().list()) else panic("it's one range")
}

// `others` are the names beside the range.
fn gaps_of(family: Str, others: Str = "") -> Gaps? {
  range = range_of(family)
  missing_from([range], others.words().map(name => Entry { name, kind: :file }))[0]
}

test "a range is nearly whole if it has over half of its numbers, but not all" {
  for family in ["1 3 5", "1 2 4", "1 2 3 7"] { expect is_nearly_whole(range_of(family)) }

  for family in ["1 2 3", "1 3 6", "1 01 001 4", "0 1 {Int.max_value()}"] {
    expect not is_nearly_whole(range_of(family))
  }
}

expect absent_count(range_of("1 2 3")) == 0
expect absent_count(range_of("1 3 02")) == 0

test "a range's gaps are the numbers that are absent from it, and that aren't elsewhere" {
  family = "a01 a02 a05 a07"
  expect absent_count(range_of(family)) == 3
  expect gaps_of(family) == Gaps { count: 3, first: "03" }
  expect gaps_of(family, "a03") == Gaps { count: 2, first: "04" }
  expect gaps_of(family, "a3 a004 a{"0".repeat(30)}6") is none
}

test "only the range's own number may be padded differently" {
  family = "1-1-1 1-2-1 1-4-1"
  expect gaps_of(family, "01-3-1 1-3-01 1-3 1-3-1x 3-1-1 1-{"3".repeat(30)}-1") is not none
  expect gaps_of(family, "1-03-1") is none
}

test "a missing number is padded like the one before it, or the widest such" {
  (family, first) =
    each(("1 2 4 001", "3"), ("1 02 4", "03"), ("2 0002 02 4", "0003"), ("1 2 004", "3"))
  expect gaps_of(family) == Gaps { count: 1, first }
}

test "gaps are counted up to the end of an Int" {
  range = range_of("0 9223372036854775807 09223372036854775807")
  expect absent_count(range) == Int.max_value() - 1
}
