// These tests run the real main on a simulated machine.
import server/scenarios { CommandResult, run_command }

fn with_tool(scene: fn()) {
  scenarios.run(main, autostart: false, files: [("level", "ab\nb.\n")], scene)
}

fn refusal(message: Str) -> CommandResult {
  CommandResult { exit_code: 2, stderr: "dyemap: {message}\n" }
}

test "a level is read from a file or from standard input" with scenarios {
  with_tool(() => {
    expect run_command("level")
      == CommandResult { stdout: "map:      3 cells in 3 regions\ngreedy:   1 move\n          b\n" }
    expect run_command("", input: "ab\nb.\n") == run_command("level")
  })
}

test "bad input is refused" with scenarios {
  with_tool(() => {
    expect run_command("x") == refusal("\"x\": no such file or folder")
    expect run_command("", input: "") == refusal("the map has no colored cells")
    expect run_command("", input: "ab\na") == refusal("line 2: this row isn't as long as the first")
    expect run_command("", input: "a.b") == refusal("holes cut off the cell at row 1, column 3")
  })
}
