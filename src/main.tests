// These tests run the real main on a simulated machine.
import server/scenarios { CommandResult, run_command }

fn with_tool(scene: fn()) {
  scenarios.run(main, autostart: false, files: [("family", "Ann\n  Bo\n  Cy\n")], scene)
}

test "an outline is read from a file or from standard input" with scenarios {
  with_tool(() => {
    expect run_command("family") == CommandResult { stdout: "3 names\n" }
    expect run_command("-", input: "Ann") == CommandResult { stdout: "1 name\n" }
  })
}

test "a bad outline exits with 1, and a missing one with 2" with scenarios {
  with_tool(() => {
    expect run_command("-", input: "")
      == CommandResult { exit_code: 1, stderr: "mobile: the outline has no names\n" }
    expect run_command("-", input: "Ann\n|1900")
      == CommandResult { exit_code: 1, stderr: "mobile: line 2: there's a caption but no name\n" }
    expect run_command("x")
      == CommandResult { exit_code: 2, stderr: "mobile: \"x\": no such file or folder\n" }
  })
}
