// These tests run the real main on a simulated machine. Those of each rule are in that rule's
// file, and use the helpers here.
import server/scenarios { CommandResult, run_command, write_file }
import ./helpers { holding, numbered }

pub fn with_tool(scene: fn()) {
  scenarios.run(main, autostart: false, files: [("top/a/one", "1"), ("top/two", "22")], scene)
}

test "the outline of a folder is printed, in as many lines as are asked for" with scenarios {
  with_tool(() => {
    expect run_command("top").stdout.lines().size == 4
    expect run_command("top/ -n 1")
      == CommandResult { stdout: "4  3 B  top/  (holds 1 folder and 2 files)\n" }
    expect run_command("--lines 1").stdout.contains("  ./")
  })
}

test "lines are only cut to a width on a terminal, or on request" with scenarios {
  with_tool(() => {
    expect run_command("top -n 1 -w 16").stdout == "4  3 B  top/\n"
    write_file("top/{"x".repeat(250)}", "")
    expect not run_command("top").stdout.contains("…")
    expect run_command("top", has_terminal: true).stdout.contains("x…")
  })
}

test "a budget has to be a number from 1 up" with scenarios {
  with_tool(() => {
    result = run_command("top --lines={each("0", "-3", "many", "99999999999999999999")}")
    expect result.exit_code == 2 and result.stdout == "" and result.stderr.contains("--lines")
  })
}

test "a folder that can't be read is an error" with scenarios {
  with_tool(() => {
    expect run_command("x")
      == CommandResult { exit_code: 2, stderr: "bigtree: \"x\": no such file or folder\n" }
  })
}

// Checks all that a command prints, on a disk that has these files. They're empty, unless a size
// follows, as in "a/file = 100".
pub fn check_command(arguments: Str, paths: [Text], outline: Str) {
  scenarios.run(main, autostart: false, () => {
    for description in paths {
      (path, size) = description.cut_text(" = ")
      write_file(path, "x".repeat(size?.to_int() else 0))
    }

    expect run_command(arguments) == CommandResult { stdout: "{outline}\n" }
  })
}

test "the top line's warning is shortened sooner than cut" with scenarios {
  paths = numbered(30, n => if n == 17 { "d/x.exe" } else { "d/f{n.zero_pad(2)}.txt" })
  (width, alert) = each((40, "1 odd one out, 1 gap"), (30, "1 odd, 1 gap"))
  check_command("-n 1 -w {width} d", paths, "31  d/  [! {alert}]")
}

test "an odd folder keeps its reason on a narrow page" with scenarios {
  paths = numbered(5, n => "s/sub{n}/scan.dcm") + numbered(4, n => "s/sub{n}/consent.pdf")
  check_command("-n 3 -w 66 s", paths, """
     1  s/  [! in all: 1 odd one out]  (holds 5 folders and 9 files)
    12  ├─ sub\{1..4}/ ×4  (alike, each holds 2 files)
     2  └─ sub5/  [! odd one out: lacks consent.pdf]
    """)
}

test "folders that are alike but for numbers are marked, even on a lumped line" with scenarios {
  paths = [1, 2, 3].map(n => "v/a{n}/log{n}") + [1, 2, 3, 4].map(n => "v/b{n}/x")
  check_command("-n 2 v", paths, """
     1  v/  (holds 7 folders and 7 files)
    14  └─ … b\{1..4}/ ×4, a\{1..3}/ ×3~  (7 folders and 7 files)
    """)
}

test "an extension with two digits still has a number in it" with scenarios {
  check_command("v", [1, 2, 3].map(n => "v/cd{n}/film.r0{n - 1}"), """
    1  v/  (holds 3 folders and 3 files)
    5  └─ cd\{1..3}/ ×3~  (alike but for numbers, showing cd1/, each holds 1 file)
    1     └─ film.r00
    """)
}

test "a name can't pass for a warning" with scenarios {
  check_command("t", ["t/ [! loop]"], """
    1  t/  (holds 1 file)
    1  └─ \\x20[! loop]
    """)
}

test "a skipped folder is one entry" with scenarios {
  paths: List<Text> = [
    "proj/.git/HEAD", "proj/.git/objects/ab/cdef", "proj/README.md", "proj/src/main.c",
    "proj/src/util.c",
  ]
  check_command("--skip .git proj", paths, """
    1  proj/  (holds 2 folders and 3 files, 1 folder skipped)
    1  ├─ .git/  (skipped)
    1  ├─ README.md
    1  └─ src/  (holds 2 files)
    1     ├─ main.c
    1     └─ util.c
    """)
}

fn web_project() -> List<Text> {
  [
    "proj/.git/HEAD", "proj/.git/refs/heads/main", "proj/notes.txt", "proj/web/app.js",
    "proj/web/node_modules/a/index.js", "proj/web/node_modules/a/node_modules/b/index.js",
  ]
}

test "several names are skipped at any depth, with or without a slash" with scenarios {
  check_command("--skip .git/ --skip node_modules proj", web_project(), """
    1  proj/  (holds 3 folders and 2 files, 2 folders skipped)
    1  ├─ .git/  (skipped)
    1  ├─ notes.txt
    1  └─ web/  (holds 1 folder and 1 file)
    1     ├─ app.js
    1     └─ node_modules/  (skipped)
    """)
}

test "a name may be given twice, and a page of one line still counts what's skipped"
    with scenarios {
  check_command(
    "-n 1 --no-series --skip node_modules --skip .git --skip node_modules proj",
    web_project(),
    "6  proj/  (holds 3 folders and 2 files, 2 folders skipped)",
  )
}

test "only folders below the top with exactly that name are skipped" with scenarios {
  paths: List<Text> = ["build/build", "build/Build/a.txt", "build/builds/b.c"]
  check_command("--skip build --skip b* build", paths, """
    1  build/  (holds 2 folders and 3 files)
    1  ├─ Build/  (holds 1 file)
    1  │  └─ a.txt
    1  ├─ build
    1  └─ builds/  (holds 1 file)
    1     └─ b.c
    """)
}

test "a skipped folder never shares its parent's line" with scenarios {
  paths: List<Text> = ["d/app/cache/1.tmp", "d/app/cache/2.tmp", "d/r.txt"]
  check_command("--skip cache d", paths, """
    1  d/  (holds 2 folders and 1 file, 1 folder skipped)
    1  ├─ app/  (holds 1 folder)
    1  │  └─ cache/  (skipped)
    1  └─ r.txt
    """)
}

test "a skipped folder leaves no gap, and isn't odd" with scenarios {
  paths = numbered(12, n => "d/run{n}/out.csv")
  check_command("--skip run7 d", paths, """
     1  d/  (holds 12 folders and 11 files, 1 folder skipped)
    21  ├─ run\{1..6,8..12}/ ×11  (alike, showing run1/, each holds 1 file)
     1  │  └─ out.csv
     1  └─ run7/  (skipped)
    """)
}

test "a name to skip can't be empty or a path" with scenarios {
  with_tool(() => {
    result =
      run_command("--skip a --skip '{each("src/gen", "", "/", "//", "/a", "./a", "a/b/")}' top")
    expect result.exit_code == 2 and result.stdout == "" and result.stderr.contains("--skip")
  })
}

test "it can end in any number of slashes, and needs no folder after it" with scenarios {
  with_tool(() => {
    expect run_command("--skip a///").stdout.contains("─ a/  (skipped)\n")
    expect run_command("--help").stdout.contains("--skip NAME")
  })
}

test "an alike folder with another name hides neither the range nor its gap" with scenarios {
  folders = numbered(30, n => if n == 17 { "template" } else { "sub-{n.zero_pad(2)}" })
  paths = folders.flat_map(folder => ["s/{folder}/consent.pdf", "s/{folder}/scan.dcm"])
  check_command(each("s", "--no-series s"), paths, """
     1  s/  [! in all: 1 gap]  (holds 30 folders and 60 files)
    85  ├─ sub-\{01..16,18..30}/ ×29  [! gap: skips 17]  (alike, showing sub-01/, each holds 2 files)
     1  │  ├─ consent.pdf
     1  │  └─ scan.dcm
     1  └─ template/  (holds 2 files)
     1     ├─ consent.pdf
     1     └─ scan.dcm
    """)
}

test "numbered folders need a quarter of a shared row to leave it, and that's tried once"
    with scenarios {
  paths = ["e", "f"].flat_map(
    folder => numbered(3, n => "d/{folder}/a{n}/x") + numbered(6, n => "d/{folder}/b{n}/x")
  ) + ["e/p", "e/q", "e/r", "f/p", "f/q", "f/r", "f/s"].map(folder => "d/{folder}/x")
  check_command("--no-series d", paths, """
     1  d/  (holds 27 folders and 25 files)
     1  ├─ e/  (holds 12 folders and 12 files)
     5  │  ├─ a\{1..3}/ ×3  (alike, showing a1/, each holds 1 file)
     1  │  │  └─ x
    11  │  ├─ b\{1..6}/ ×6  (alike, showing b1/, each holds 1 file)
     1  │  │  └─ x
     5  │  └─ \{p,q,r}/ ×3  (alike, showing p/, each holds 1 file)
     1  │     └─ x
     1  └─ f/  (holds 13 folders and 13 files)
    13     ├─ \{a1,a2,a3, +4 more}/ ×7  (alike, showing a1/, each holds 1 file)
     1     │  └─ x
    11     └─ b\{1..6}/ ×6  (alike, showing b1/, each holds 1 file)
     1        └─ x
    """)
}

test "an outsized folder is named, and is the one that's shown" with scenarios {
  paths = numbered(5, n => "c/cam{n}/video.mkv = 10")
    + [1, 2, 3, 4, 5].map(n => "c/cam{n}/log.txt = {if n == 4 { 800 } else { 10 }}")
  check_command(each("c", "--no-series c"), paths, """
     1         c/  (holds 5 folders and 10 files, 890 B)
    13   80 B  └─ cam\{1..5}/ ×5  (alike, showing cam4/, each holds 2 files, 810 B in cam4/)
     1  800 B     ├─ log.txt
     1   10 B     └─ video.mkv
    """)
}

test "an outsized file has over half of the bytes, and over four times the median" with scenarios {
  paths = ["a1", "a3", "a4", "b1", "b3", "b4", "c1", "c2", "c4", "c5", "c6"].map(
    name => "d/{name}.log = 10"
  ) + ["d/a2.log = 41", "d/b2.log = 40", "d/c3.log = 50"]
  check_command("d", paths, """
    1         d/  (holds 14 files, 241 B)
    4   71 B  ├─ a\{1..4}.log  (4 files, 41 B in a2.log)
    4   70 B  ├─ b\{1..4}.log  (4 files)
    6  100 B  └─ c\{1..6}.log  (6 files)
    """)
}

test "a series shows its outsized folder too" with scenarios {
  paths = holding([3, 4, 5, 6], "r/run@/out#.csv")
    .map(path => "{path} = {if path.contains("run3") { 100 } else { 5 }}")
  check_command("r", paths, """
     1         r/  (holds 4 folders and 18 files, 565 B)
    17   65 B  └─ run\{1..4}/ 4 similar  (showing run3/, each holds 3 to 6 files, 500 B in run3/)
     5  500 B     └─ out\{1..5}.csv  (5 files)
    """)
}
