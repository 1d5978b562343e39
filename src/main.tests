// These tests run the real main on a simulated machine. Those of each rule are in that rule's
// file, and use the helpers here.
import server/scenarios { CommandResult, run_command, write_file }

pub fn with_tool(scene: fn()) {
  scenarios.run(main, autostart: false, files: [("top/a/one", "1"), ("top/two", "22")], scene)
}

test "the outline of a folder is printed, in as many lines as are asked for" with scenarios {
  with_tool(() => {
    expect run_command("top").stdout.lines().size == 4
    expect run_command("top/ -n 1")
      == CommandResult { stdout: "4  3 B  top/  (holds 1 folder and 2 files)\n" }
    expect run_command("--lines 1").stdout.contains("  ./")
  })
}

test "lines are only cut to a width on a terminal, or on request" with scenarios {
  with_tool(() => {
    expect run_command("top -n 1 -w 16").stdout == "4  3 B  top/\n"
    write_file("top/{"x".repeat(250)}", "")
    expect not run_command("top").stdout.contains("…")
    expect run_command("top", has_terminal: true).stdout.contains("x…")
  })
}

test "a budget has to be a number from 1 up" with scenarios {
  with_tool(() => {
    result = run_command("top --lines={each("0", "-3", "many", "99999999999999999999")}")
    expect result.exit_code == 2 and result.stdout == "" and result.stderr.contains("--lines")
  })
}

test "a folder that can't be read is an error" with scenarios {
  with_tool(() => {
    expect run_command("x")
      == CommandResult { exit_code: 2, stderr: "bigtree: \"x\": no such file or folder\n" }
  })
}

// Checks all that a command prints, on a disk that has these files. They're empty, unless a size
// follows, as in "a/file = 100".
pub fn check_command(arguments: Str, paths: [Text], outline: Str) {
  scenarios.run(main, autostart: false, () => {
    for description in paths {
      (path, size) = description.cut_text(" = ")
      write_file(path, "x".repeat(size?.to_int() else 0))
    }

    expect run_command(arguments) == CommandResult { stdout: "{outline}\n" }
  })
}
