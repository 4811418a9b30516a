// These tests run the real main on a simulated machine.
import file_details
import server/scenarios { CommandResult, main_host, read_file, run_command, write_file }
import ./samples
import ./svg { Shape }
import ./viewer

const muddy_maze = "S9G\n.#.\n...\n"
const muddy_summary = """
  Breadth-first: cost 10, 2 steps, 0 bites, after 4 ticks
  Dijkstra:      cost 6, 6 steps, 0 bites, after 7 ticks
  A*:            cost 6, 6 steps, 0 bites, after 7 ticks
  They first disagree at tick 2: Breadth-first takes B1, Dijkstra takes A2, A* takes A2.

  """

fn with_tool(scene: fn()) {
  scenarios.run(main, autostart: false, files: [("maze", muddy_maze)], scene)
}

test "the maze comes from a file or from standard input" with scenarios {
  with_tool(() => {
    from_file = run_command("maze")
    expect (from_file.exit_code, from_file.stderr) == (0, muddy_summary)
    expect from_file.stdout.starts_with("<svg ") and from_file.stdout.ends_with("</svg>\n")
    expect run_command("", input: muddy_maze) == from_file
    expect run_command("-", input: muddy_maze) == from_file
  })
}

test "a mistake in the maze exits with 1, and a missing file with 2" with scenarios {
  with_tool(() => {
    expect run_command("", input: "S..\nG\n") == CommandResult {
      exit_code: 1,
      stderr: "cornrace: line 2: this row has 1 square, but the first has 3\n",
    }

    expect run_command("x")
      == CommandResult { exit_code: 2, stderr: "cornrace: \"x\": no such file or folder\n" }
  })
}

test "an unreachable goal is an answer, and a bite can change it" with scenarios {
  with_tool(() => {
    starved = run_command("", input: "S#G")
    expect starved.exit_code == 0 and starved.stderr.count("unreachable, after 1 tick\n") == 3
    expect starved.stderr.ends_with("The searches never disagree.\n")
    expect run_command("--bites 1", input: "S#G").stderr.count("cost 2, 2 steps, 1 bite,") == 3
    expect run_command("--bites -1", input: "S#G").exit_code == 2
  })
}

test "--out saves what would have been printed" with scenarios {
  with_tool(() => {
    expect run_command("maze -o race.svg") == CommandResult { stderr: muddy_summary }
    expect read_file("race.svg") == run_command("maze").stdout
    expect run_command("maze -o nowhere/race.svg").exit_code == 3
  })
}

fn without_times(all: [Shape]) -> List<Shape> { all.map(shape => Shape { ..shape, change: none }) }

// These are among the hard lessons, whose pictures the other tests read frame by frame.
test "each example prints its summary, and saves that same race" with scenarios {
  example = each(samples.examples())
  with_tool(() => {
    write_file("maze", example.lesson.text)
    expect run_command("maze --bites {example.lesson.bites} --out race.svg")
      == CommandResult { stderr: "{example.summary}\n" }
    saved = svg.shapes(read_file("race.svg") else panic("it was saved"))
    expect svg.only(saved, "desc").text == example.summary
    expect without_times(saved) == without_times(viewer.drawn(example.lesson))
  })
}

test "the maze is never overwritten" with scenarios {
  with_tool(() => {
    expect run_command("maze -o ./maze")
      == CommandResult { exit_code: 2, stderr: "cornrace: --out would overwrite a maze\n" }
    expect read_file("maze") == muddy_maze
  })
}

test "a maze that's piped in isn't overwritten" with scenarios {
  with_tool(() => {
    expect run_command("-o maze", input: muddy_maze)
      == CommandResult { exit_code: 2, stderr: "cornrace: --out would overwrite a maze\n" }
    expect read_file("maze") == muddy_maze
  })
}

// The simulated disk enforces a file's mode, even when the tests run as root.
fn set_mode(path: Path, mode: Int) {
  main_host().edit_disk(disk => {
    with Fs, Disk, FileInfo, FileControl = edit disk { file_details.chmod(path, mode) }
  })
}

test "a file that may be written but not read is left alone" with scenarios {
  with_tool(() => {
    write_file("other", "G#\n~S\n")
    set_mode("other", 0o200)
    expect run_command("maze --out other") == CommandResult {
      exit_code: 3,
      stderr: "cornrace: couldn't write the picture: \"other\": access is denied\n",
    }

    set_mode("other", 0o600)
    expect read_file("other") == "G#\n~S\n"
  })
}

test "--tick and --pause set the pace" with scenarios {
  with_tool(() => {
    expect run_command("maze").stdout.contains("begin='400ms' end='6800ms'")
    expect run_command("maze --tick 1s --pause 2m").stdout.contains("begin='1000ms' end='122000ms'")
    for wrong in ["--tick 0s", "--tick 2h", "--pause -1s", "--pause 2h"] {
      expect run_command("maze {wrong}").exit_code == 2
    }
  })
}

test "--at saves a still or a stretch, and the summary covers the whole race" with scenarios {
  farm = samples.examples()[5]
  (at, first, last) = each(("2", 2, 2), ("25-40", 25, 40))
  with_tool(() => {
    write_file("maze", farm.lesson.text)
    expect run_command("maze --bites 2 --at {at} --out part.svg")
      == CommandResult { stderr: "{farm.summary}\n" }
    saved = svg.shapes(read_file("part.svg") else panic("it was saved"))
    expect svg.texts(saved, "clock")
      == List.filled_by(last - first + 1, index => "Tick {first + index} of 114")
    expect svg.texts(saved, "banner").size == if first == 2 { 1 } else { 0 }
  })
}

test "a wrong --at exits with 2, and nothing is written" with scenarios {
  with_tool(() => {
    write_file("maze", samples.farm)
    for past in ["100-115", "115", "115-end", "99999999999999999999 --out part.svg"] {
      expect run_command("maze --bites 2 --at {past}") == CommandResult {
        exit_code: 2,
        stderr: "cornrace: --at goes past the race's last tick, which is 114\n",
      }
    }

    for wrong in ["0", "5-4", "end-5", "5-", "-5", "last"] {
      refused = run_command("maze --at {wrong} --out part.svg")
      expect (refused.exit_code, refused.stdout) == (2, "") and refused.stderr.contains("--at")
    }

    expect read_file("part.svg") is none
  })
}

test "--tick and --pause set a stretch's pace, and do nothing to a still" with scenarios {
  with_tool(() => {
    pace = "--tick 1s --pause 2m"
    expect run_command("maze --at 2-3 {pace}").stdout.contains("begin='0ms' end='121000ms'")
    expect run_command("maze --at 2 {pace}") == run_command("maze --at 2-2")
    expect run_command("maze --at 1-end {pace}") == run_command("maze {pace}")
  })
}
