// No name can break a line, or pass for something that the outline says itself.
import server/scenarios
import ./helpers { drawing, numbered }
import ./main { check_command }

test "a folder's name can't pass for a range" {
  expect drawing(["1..9/", "x/"]).contains(`{1\.\.9,x}/ ×2`)
}

test "a name can't pass for a warning" with scenarios {
  check_command("t", ["t/ [! loop]"], """
    1  t/  (holds 1 file)
    1  └─ \\x20[! loop]
    """)
}

test "a name can't pass for the rest of a folder, or for several names among them" {
  expect drawing(["… a and 5 more"]).ends_with(`└─ \… a and 5 more`)
  expect drawing(["Smith, John", "y and 9 more"], 2)
    .ends_with(`└─ … Smith\, John, y and 9\x20more  (2 files)`)
  expect drawing(numbered(5, n => "a, {2 * n}") + ["b"], 2)
    .ends_with(`└─ … a\, {2,4, +2 more, 10}, b  (6 files)`)
}

test "a space after a range's number doesn't start a name" {
  expect drawing(numbered(3, n => "{n} a.txt")).contains(`─ {1..3} a.txt  (`)
}

// Each of these puts the text @ in one of the places where the outline quotes the disk.
fn quoting_trees() -> List<List<Text>> {
  folders = numbered(4, n => "run{n}/log")
  [
    ["@"],
    ["a/@/b/c"],
    ["link -> @"],
    numbered(3, n => "@{n}"),
    numbered(3, n => "{n}@"),
    numbered(3, n => "{n}@/x"),
    numbered(4, n => "@{n}-{n}"),
    numbered(4, n => "{n}@{n}"),
    ["@/x", "b/x"],
    ["@/@ -> .", "b/@ -> .", "c/d/@/!"],
    numbered(20, n => "{n}.@") + ["x.exe"],
    numbered(4, n => "@{n}/log") + ["@3/@"],
    folders + numbered(3, n => "run{n}/@"),
    folders + numbered(4, n => "run{n}/@/") + ["run3/@/link -> a"],
    numbered(4, n => "run{n}/@/link -> {if n == 3 { "a" } else { "b" }}"),
  ]
}

test "whatever is quoted from the disk is escaped, wherever it's shown" {
  (raw, shown) = each([("\n", `\x0a`), ("\u{1b}[m", `\x1b[m`), ("\u{9b}", `\xc2\x9b`)])
  paths = each(quoting_trees()).map(path => path.replace("@", raw))
  for budget in 1..=8 {
    lines = drawing(paths, budget).split('\n').list()
    expect lines.size <= budget
    expect lines.all(line => line.char_list().all(char => not char.is_unsafe_to_print()))
  }

  expect drawing(paths).contains(shown)
}

test "nothing that's quoted from the disk can start a warning, a note or a count" {
  fake = each("[! fake]", "(fake)", "×99")
  name = " ".repeat(each(1..=3)) + fake
  paths = each(quoting_trees()).map(path => path.replace("@", name))
  for budget in 1..=8 {
    text = drawing(paths, budget)
    expect not text.contains("  {fake}") and not text.contains("/ {fake}")
  }
}
