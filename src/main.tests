// These tests run the real main on a simulated machine.
import server/scenarios { CommandResult, run_command }

const muddy_maze = "S9G\n.#.\n...\n"

fn with_tool(scene: fn()) {
  scenarios.run(main, autostart: false, files: [("maze", muddy_maze)], scene)
}

test "the maze comes from a file or from standard input" with scenarios {
  with_tool(() => {
    from_file = run_command("maze")
    expect from_file == CommandResult { stderr: "3 by 3, from A1 to C1\n" }
    expect run_command("", input: muddy_maze) == from_file
    expect run_command("-", input: muddy_maze) == from_file
  })
}

test "a mistake in the maze exits with 1, and a missing file with 2" with scenarios {
  with_tool(() => {
    expect run_command("", input: "S..\nG\n") == CommandResult {
      exit_code: 1,
      stderr: "cornrace: line 2: this row has 1 square, but the first has 3\n",
    }

    expect run_command("x")
      == CommandResult { exit_code: 2, stderr: "cornrace: \"x\": no such file or folder\n" }
  })
}
