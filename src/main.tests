// These tests run the real main on a simulated machine.
import server/scenarios { CommandResult, run_command }

fn with_tool(scene: fn()) {
  scenarios.run(main, autostart: false, files: [("top/a/one", "1"), ("top/two", "22")], scene)
}

test "the entries are counted" with scenarios {
  with_tool(() => {
    expect run_command("top") == CommandResult { stdout: "4 entries\n" }
  })
}

test "a folder that can't be read is an error" with scenarios {
  with_tool(() => {
    expect run_command("x")
      == CommandResult { exit_code: 2, stderr: "bigtree: \"x\": no such file or folder\n" }
  })
}
