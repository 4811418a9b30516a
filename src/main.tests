// These tests run the real main on a simulated machine. So do trace.tests, which has worked answer
// keys, and output.tests, which is about saving and overwriting.
import server/scenarios { CommandResult, read_file, run_command, write_file }
import ./samples
import ./svg { Shape }
import ./viewer

pub const muddy_maze: Text = samples.muddy_race.lesson.text
pub const muddy_summary: Text = "{samples.muddy_race.summary}\n"

pub fn with_tool(scene: fn()) {
  scenarios.run(main, autostart: false, files: [("maze", muddy_maze)], scene)
}

// Reading the maze.

test "the maze comes from a file or from standard input" with scenarios {
  with_tool(() => {
    from_file = run_command("maze")
    expect (from_file.exit_code, from_file.stderr) == (0, muddy_summary)
    expect from_file.stdout.starts_with("<svg ") and from_file.stdout.ends_with("</svg>\n")
    expect run_command("", input: muddy_maze) == from_file
    expect run_command("-", input: muddy_maze) == from_file
  })
}

test "a mistake in the maze exits with 1, and a missing file with 2" with scenarios {
  with_tool(() => {
    expect run_command("", input: "S..\nG\n") == CommandResult {
      exit_code: 1,
      stderr: "cornrace: line 2: this row has 1 square, but the first has 3\n",
    }

    expect run_command("x")
      == CommandResult { exit_code: 2, stderr: "cornrace: \"x\": no such file or folder\n" }
  })
}

test "the letter O isn't a boardwalk" with scenarios {
  with_tool(() => {
    expect run_command("", input: "SOG\n") == CommandResult {
      exit_code: 1,
      stderr: "cornrace: line 1, column 2: expected S, G, #, ., ~ or 0 to 9\n",
    }
  })
}

test "blank lines, trailing spaces and a Windows editor's marks change nothing" with scenarios {
  key = """
    End
      Breadth-first: A1, B1, C1
      Dijkstra: A1, A2, B2, C2, C1
      A*: A1, A2, B2, C2, C1

    """

  with_tool(() => {
    ran = run_command("- --trace --at end-end", input: "\u{FEFF}\r\nS9G  \r\n\r\n...\r\n\r\n")
    expect (ran.exit_code, ran.stdout) == (0, key)
    expect ran.stderr.contains("Dijkstra:      cost 4, 4 steps, 0 bites, after 5 ticks")
  })
}

test "a ruler of digits is a row" with scenarios {
  with_tool(() => {
    ran = run_command("--trace --at end", input: "0123\nS#.G\n.#..\n")
    expect ran.stdout == """
      End
        Breadth-first: A2, A1, B1, C1, D1, D2
        Dijkstra: A2, A1, B1, C1, C2, D2
        A*: A2, A1, B1, C1, C2, D2

      """
    expect ran.exit_code == 0
    expect ran.stderr.contains("Dijkstra:      cost 5, 5 steps, 0 bites, after 7 ticks")
  })
}

// The results.

fn without_times(all: [Shape]) -> List<Shape> { all.map(shape => Shape { ..shape, change: none }) }

// These are among the hard lessons, whose pictures the other tests read frame by frame.
test "each example prints its summary, and saves that same race" with scenarios {
  example = each(samples.examples())
  with_tool(() => {
    write_file("maze", example.lesson.text)
    expect run_command("maze --bites {example.lesson.bites} --out race.svg")
      == CommandResult { stderr: "{example.summary}\n" }
    saved = svg.shapes(read_file("race.svg") else panic("it was saved"))
    expect svg.only(saved, "desc").text == example.summary
    expect without_times(saved) == without_times(viewer.drawn(example.lesson))
  })
}

test "an unreachable goal is an answer, and a bite can change it" with scenarios {
  with_tool(() => {
    starved = run_command("", input: "S#G")
    expect starved.exit_code == 0 and starved.stderr.count("unreachable, after 1 tick\n") == 3
    expect starved.stderr.ends_with("The searches never disagree.\n")
    expect run_command("--bites 1", input: "S#G").stderr.count("cost 2, 2 steps, 1 bite,") == 3
    expect run_command("--bites -1", input: "S#G").exit_code == 2
  })
}

// Boardwalks.

test "a boardwalk costs nothing and no bite, but is a step and a tick" with scenarios {
  bitten = "A1, B1, C1 with 1 bite, D1 with 1 bite, E1 with 1 bite"
  with_tool(() => {
    for (text, bites, route, result) in [
      ("S0~0G\n", 0, "A1, B1, C1, D1, E1", "cost 6, 4 steps, 0 bites, after 5 ticks"),
      ("S0#0G\n", 1, bitten, "cost 2, 4 steps, 1 bite, after 5 ticks"),
      ("S0#0G\n", 0, "unreachable", "unreachable, after 2 ticks"),
    ] {
      expect run_command("--bites {bites} --trace --at end", input: text) == CommandResult {
        stdout: "End\n  Breadth-first: {route}\n  Dijkstra: {route}\n  A*: {route}\n",
        stderr: """
          Breadth-first: {result}
          Dijkstra:      {result}
          A*:            {result}
          The searches never disagree.

          """,
      }
    }
  })
}

test "counting steps misses a long way round that's nearly free" with scenarios {
  key = """
    End
      Breadth-first: A1, B1, C1
      Dijkstra: A1, A2, B2, C2, C1
      A*: A1, A2, B2, C2, C1

    """

  with_tool(() => {
    ran = run_command("--trace --at end", input: "S9G\n000\n")
    expect (ran.exit_code, ran.stdout) == (0, key)
    expect ran.stderr.contains("Dijkstra:      cost 1, 4 steps, 0 bites, after 5 ticks")
  })
}

test "the saved picture has planks labeled 0, and explains them" with scenarios {
  with_tool(() => {
    ran = run_command("--out race.svg", input: "S00G\n")
    expect (ran.exit_code, ran.stdout) == (0, "")
    expect ran.stderr.contains("Dijkstra:      cost 1, 3 steps, 0 bites, after 4 ticks")

    // B1 and C1, where squares are 48 pixels wide.
    saved = svg.shapes(read_file("race.svg") else panic("it was saved"))
    for (part, sprite) in [("field", "#boardwalk"), ("costs", "#cost0")] {
      expect svg.of_kind(svg.in_part(saved, part), sprite).map(shape => (shape.x, shape.y))
        == [(48, 0), (96, 0)]
    }

    expect svg.texts(svg.in_part(saved, "cost0"), "mud") == ["0"]
    expect svg.texts(saved, "text").has("boardwalk: costs nothing")
  })
}

// Stills and stretches.

test "--at saves a still or a stretch, and the summary covers the whole race" with scenarios {
  (at, first, last) = each(("2", 2, 2), ("25-40", 25, 40))
  with_tool(() => {
    write_file("maze", samples.farm)
    expect run_command("maze --bites 2 --at {at} --out part.svg")
      == CommandResult { stderr: "{samples.farm_race.summary}\n" }
    saved = svg.shapes(read_file("part.svg") else panic("it was saved"))
    expect svg.texts(saved, "clock")
      == List.filled_by(last - first + 1, index => "Tick {first + index} of 114")
    expect svg.texts(saved, "banner").size == if first == 2 { 1 } else { 0 }
  })
}

test "a wrong --at exits with 2, and nothing is written" with scenarios {
  with_tool(() => {
    write_file("maze", samples.farm)
    for past in ["100-115", "115", "115-end --trace", "99999999999999999999 --out part.svg"] {
      expect run_command("maze --bites 2 --at {past}") == CommandResult {
        exit_code: 2,
        stderr: "cornrace: --at goes past the race's last tick, which is 114\n",
      }
    }

    for wrong in ["0", "5-4", "end-5", "5-", "-5", "last"] {
      refused = run_command("maze --at {wrong} --out part.svg")
      expect (refused.exit_code, refused.stdout) == (2, "") and refused.stderr.contains("--at")
    }

    expect read_file("part.svg") is none
  })
}

// The pace.

test "--tick and --pause set the pace" with scenarios {
  with_tool(() => {
    expect run_command("maze").stdout.contains("begin='400ms' end='6800ms'")
    expect run_command("maze --tick 1s --pause 2m").stdout.contains("begin='1000ms' end='122000ms'")
    for wrong in ["--tick 0s", "--tick 2h", "--pause -1s", "--pause 2h"] {
      expect run_command("maze {wrong}").exit_code == 2
    }
  })
}

test "the player's stride is less than a tick, and it watches until the last moment"
    with scenarios {
  (options, stride, end) =
    each(("", 266, 8800), ("--tick 3s --at 3-5", 2000, 6000), ("--tick 1ms", 66, 6007))
  with_tool(() => {
    player = svg.player(run_command("maze {options}").stdout)
    expect svg.of_kind(player, "player").map(part => part.tag.cut(' ').0[..]) == ["style", "script"]
    group = svg.only(player, "cornrace")
    expect (group.number("data-stride-ms"), group.number("data-end-ms")) == (stride, end)
  })
}

test "--tick and --pause set a stretch's pace, and do nothing to a still" with scenarios {
  with_tool(() => {
    pace = "--tick 1s --pause 2m"
    expect run_command("maze --at 2-3 {pace}").stdout.contains("begin='0ms' end='121000ms'")
    expect run_command("maze --at 2 {pace}") == run_command("maze --at 2-2")
    expect run_command("maze --at 1-end {pace}") == run_command("maze {pace}")
  })
}
