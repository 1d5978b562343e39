// What --skip does to an outline. scan.tests checks that the folders stay unopened, and links.tests
// what becomes of links into them.
import server/scenarios { run_command }
import ./helpers { drawing, growing, numbered }
import ./main { check_command, with_tool }

// Which folders are skipped.

fn web_project() -> List<Text> {
  [
    "proj/.git/HEAD", "proj/.git/refs/heads/main", "proj/notes.txt", "proj/web/app.js",
    "proj/web/node_modules/a/index.js", "proj/web/node_modules/a/node_modules/b/index.js",
  ]
}

test "several names are skipped at any depth, with or without a slash" with scenarios {
  check_command("--skip .git/ --skip node_modules proj", web_project(), """
    1  proj/  (holds 3 folders and 2 files, 2 folders skipped)
    1  ├─ .git/  (skipped)
    1  ├─ notes.txt
    1  └─ web/  (holds 1 folder and 1 file)
    1     ├─ app.js
    1     └─ node_modules/  (skipped)
    """)
}

test "a name may be given twice, and a page of one line still counts what's skipped"
    with scenarios {
  check_command(
    "-n 1 --no-series --skip node_modules --skip .git --skip node_modules proj",
    web_project(),
    "6  proj/  (holds 3 folders and 2 files, 2 folders skipped)",
  )
}

test "only folders below the top with exactly that name are skipped" with scenarios {
  paths: List<Text> = ["build/build", "build/Build/a.txt", "build/builds/b.c"]
  check_command("--skip build --skip b* build", paths, """
    1  build/  (holds 2 folders and 3 files)
    1  ├─ Build/  (holds 1 file)
    1  │  └─ a.txt
    1  ├─ build
    1  └─ builds/  (holds 1 file)
    1     └─ b.c
    """)
}

test "a name to skip can't be empty or a path" with scenarios {
  with_tool(() => {
    result =
      run_command("--skip a --skip '{each("src/gen", "", "/", "//", "/a", "./a", "a/b/")}' top")
    expect result.exit_code == 2 and result.stdout == "" and result.stderr.contains("--skip")
  })
}

test "a name to skip can end in any number of slashes, and needs no folder after it"
    with scenarios {
  with_tool(() => {
    expect run_command("--skip a///").stdout.contains("─ a/  (skipped)\n")
    expect run_command("--help").stdout.contains("--skip NAME")
  })
}

// How they are shown.

test "a skipped folder is one entry" with scenarios {
  paths: List<Text> = [
    "proj/.git/HEAD", "proj/.git/objects/ab/cdef", "proj/README.md", "proj/src/main.c",
    "proj/src/util.c",
  ]
  check_command("--skip .git proj", paths, """
    1  proj/  (holds 2 folders and 3 files, 1 folder skipped)
    1  ├─ .git/  (skipped)
    1  ├─ README.md
    1  └─ src/  (holds 2 files)
    1     ├─ main.c
    1     └─ util.c
    """)
}

test "a skipped folder has a line of its own, and the top line counts it last" {
  paths = numbered(5, n => "f{n}.c = 1") + ["a/b/cache/-", "git/-"]
  expect drawing(paths) == """
    1       top/  (holds 4 folders and 5 files, 5 B, 2 folders skipped)
    2       ├─ a/b/  (holds 1 folder)
    1       │  └─ cache/  (skipped)
    5  5 B  ├─ f\{1..5}.c  (5 files)
    1       └─ git/  (skipped)
    """
  expect drawing(paths, 1)
    == "10  5 B  top/  (holds 4 folders and 5 files, all .c, 2 folders skipped)"
}

test "a skipped folder never shares its parent's line" with scenarios {
  paths: List<Text> = ["d/app/cache/1.tmp", "d/app/cache/2.tmp", "d/r.txt"]
  check_command("--skip cache d", paths, """
    1  d/  (holds 2 folders and 1 file, 1 folder skipped)
    1  ├─ app/  (holds 1 folder)
    1  │  └─ cache/  (skipped)
    1  └─ r.txt
    """)
}

test "the count of skipped folders is cut like any note" {
  paths = numbered(1200, n => "d{n}/-")
  expect drawing(paths, 1) == "1,201  top/  (holds 1,200 folders, 1,200 folders skipped)"
  expect drawing(paths, 1, each(36..=41)) == "1,201  top/  (holds 1,200 folders, …"
}

// What they do to their siblings.

test "skipped folders aren't alike or similar, and nor are folders that hold one" {
  paths = each(
    numbered(5, n => "sub{n}/-"),
    numbered(5, n => "sub{n}/git/-"),
    growing("sub", [1, 2, 3, 4, 5]) + numbered(5, n => "sub{n}/deep/git/-"),
  )
  text = drawing(paths)
  expect not text.contains("×") and not text.contains("similar") and not text.contains("[!")
}

test "a skipped folder leaves no gap, and isn't odd" with scenarios {
  paths = numbered(12, n => "d/run{n}/out.csv")
  check_command("--skip run7 d", paths, """
     1  d/  (holds 12 folders and 11 files, 1 folder skipped)
    21  ├─ run\{1..6,8..12}/ ×11  (alike, showing run1/, each holds 1 file)
     1  │  └─ out.csv
     1  └─ run7/  (skipped)
    """)
}

test "a folder that's skipped, or holds one that is, isn't odd and leaves no gap" {
  others = [3, 4, 5, 7, 8, 9]
  paths = each(others.map(n => "sub{n}/f1"), growing("sub", others))
  expect drawing(paths).contains("[! gap: skips 6]")
  expect not drawing(paths + [each("sub6/-", "sub6/git/-")]).contains("[!")
}

test "a skipped folder hides no warning about its siblings" {
  folders = numbered(30, n => "run{n}/log").filter(path => path is not "run7/log" | "run9/log")
  expect drawing(folders + ["run7/-"]).contains("×28  [! gap: skips 9]")
  expect drawing(folders + ["run7/-", "run9/"])
    .contains("run9/  [! odd one out beside 28 like run1/")
}
