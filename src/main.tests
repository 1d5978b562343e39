// These tests run the real main on a simulated machine. Those of each rule are in that rule's
// file, and use the helpers here.
import server/scenarios { CommandResult, run_command, write_file }
import ./helpers { numbered }

pub fn with_tool(scene: fn()) {
  scenarios.run(main, autostart: false, files: [("top/a/one", "1"), ("top/two", "22")], scene)
}

test "the outline of a folder is printed, in as many lines as are asked for" with scenarios {
  with_tool(() => {
    expect run_command("top").stdout.lines().size == 4
    expect run_command("top/ -n 1")
      == CommandResult { stdout: "4  3 B  top/  (holds 1 folder and 2 files)\n" }
    expect run_command("--lines 1").stdout.contains("  ./")
  })
}

test "lines are only cut to a width on a terminal, or on request" with scenarios {
  with_tool(() => {
    expect run_command("top -n 1 -w 16").stdout == "4  3 B  top/\n"
    write_file("top/{"x".repeat(250)}", "")
    expect not run_command("top").stdout.contains("…")
    expect run_command("top", has_terminal: true).stdout.contains("x…")
  })
}

test "a budget has to be a number from 1 up" with scenarios {
  with_tool(() => {
    result = run_command("top --lines={each("0", "-3", "many", "99999999999999999999")}")
    expect result.exit_code == 2 and result.stdout == "" and result.stderr.contains("--lines")
  })
}

test "a folder that can't be read is an error" with scenarios {
  with_tool(() => {
    expect run_command("x")
      == CommandResult { exit_code: 2, stderr: "bigtree: \"x\": no such file or folder\n" }
  })
}

// Checks all that a command prints, on a disk that has these files. They're empty, unless a size
// follows, as in "a/file = 100".
pub fn check_command(arguments: Str, paths: [Text], outline: Str) {
  scenarios.run(main, autostart: false, () => {
    for description in paths {
      (path, size) = description.cut_text(" = ")
      write_file(path, "x".repeat(size?.to_int() else 0))
    }

    expect run_command(arguments) == CommandResult { stdout: "{outline}\n" }
  })
}

test "the top line's warning is shortened sooner than cut" with scenarios {
  paths = numbered(30, n => if n == 17 { "d/x.exe" } else { "d/f{n.zero_pad(2)}.txt" })
  (width, alert) = each((40, "1 odd one out, 1 gap"), (30, "1 odd, 1 gap"))
  check_command("-n 1 -w {width} d", paths, "31  d/  [! {alert}]")
}

test "an odd folder keeps its reason on a narrow page" with scenarios {
  paths = numbered(5, n => "s/sub{n}/scan.dcm") + numbered(4, n => "s/sub{n}/consent.pdf")
  check_command("-n 3 -w 66 s", paths, """
     1  s/  [! in all: 1 odd one out]  (holds 5 folders and 9 files)
    12  ├─ sub\{1..4}/ ×4  (alike, each holds 2 files)
     2  └─ sub5/  [! odd one out: lacks consent.pdf]
    """)
}

test "a name can't pass for a warning" with scenarios {
  check_command("t", ["t/ [! loop]"], """
    1  t/  (holds 1 file)
    1  └─ \\x20[! loop]
    """)
}

test "a skipped folder is one entry" with scenarios {
  paths: List<Text> = [
    "proj/.git/HEAD", "proj/.git/objects/ab/cdef", "proj/README.md", "proj/src/main.c",
    "proj/src/util.c",
  ]
  check_command("--skip .git proj", paths, """
    1  proj/  (holds 2 folders and 3 files, 1 folder skipped)
    1  ├─ .git/  (skipped)
    1  ├─ README.md
    1  └─ src/  (holds 2 files)
    1     ├─ main.c
    1     └─ util.c
    """)
}

fn web_project() -> List<Text> {
  [
    "proj/.git/HEAD", "proj/.git/refs/heads/main", "proj/notes.txt", "proj/web/app.js",
    "proj/web/node_modules/a/index.js", "proj/web/node_modules/a/node_modules/b/index.js",
  ]
}

test "several names are skipped at any depth, with or without a slash" with scenarios {
  check_command("--skip .git/ --skip node_modules proj", web_project(), """
    1  proj/  (holds 3 folders and 2 files, 2 folders skipped)
    1  ├─ .git/  (skipped)
    1  ├─ notes.txt
    1  └─ web/  (holds 1 folder and 1 file)
    1     ├─ app.js
    1     └─ node_modules/  (skipped)
    """)
}

test "a name may be given twice, and a page of one line still counts what's skipped"
    with scenarios {
  check_command(
    "-n 1 --no-series --skip node_modules --skip .git --skip node_modules proj",
    web_project(),
    "6  proj/  (holds 3 folders and 2 files, 2 folders skipped)",
  )
}

test "only folders below the top with exactly that name are skipped" with scenarios {
  paths: List<Text> = ["build/build", "build/Build/a.txt", "build/builds/b.c"]
  check_command("--skip build --skip b* build", paths, """
    1  build/  (holds 2 folders and 3 files)
    1  ├─ Build/  (holds 1 file)
    1  │  └─ a.txt
    1  ├─ build
    1  └─ builds/  (holds 1 file)
    1     └─ b.c
    """)
}

test "a skipped folder never shares its parent's line" with scenarios {
  paths: List<Text> = ["d/app/cache/1.tmp", "d/app/cache/2.tmp", "d/r.txt"]
  check_command("--skip cache d", paths, """
    1  d/  (holds 2 folders and 1 file, 1 folder skipped)
    1  ├─ app/  (holds 1 folder)
    1  │  └─ cache/  (skipped)
    1  └─ r.txt
    """)
}

test "a skipped folder leaves no gap, and isn't odd" with scenarios {
  paths = numbered(12, n => "d/run{n}/out.csv")
  check_command("--skip run7 d", paths, """
     1  d/  (holds 12 folders and 11 files, 1 folder skipped)
    21  ├─ run\{1..6,8..12}/ ×11  (alike, showing run1/, each holds 1 file)
     1  │  └─ out.csv
     1  └─ run7/  (skipped)
    """)
}

test "a name to skip can't be empty or a path" with scenarios {
  with_tool(() => {
    result =
      run_command("--skip a --skip '{each("src/gen", "", "/", "//", "/a", "./a", "a/b/")}' top")
    expect result.exit_code == 2 and result.stdout == "" and result.stderr.contains("--skip")
  })
}

test "it can end in any number of slashes, and needs no folder after it" with scenarios {
  with_tool(() => {
    expect run_command("--skip a///").stdout.contains("─ a/  (skipped)\n")
    expect run_command("--help").stdout.contains("--skip NAME")
  })
}
