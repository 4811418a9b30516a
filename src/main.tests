// These tests run the real main on a simulated machine.
import file_details
import random
import sim
import server/scenarios {
  CommandResult, main_host, read_file, read_file_bytes, run_command, write_file,
}
import ./samples
import ./svg { Shape }
import ./viewer

const muddy_maze = "S9G\n.#.\n...\n"
const muddy_summary = """
  Breadth-first: cost 10, 2 steps, 0 bites, after 4 ticks
  Dijkstra:      cost 6, 6 steps, 0 bites, after 7 ticks
  A*:            cost 6, 6 steps, 0 bites, after 7 ticks
  They first disagree at tick 2: Breadth-first takes B1, Dijkstra takes A2, A* takes A2.

  """

fn with_tool(scene: fn()) {
  scenarios.run(main, autostart: false, files: [("maze", muddy_maze)], scene)
}

test "the maze comes from a file or from standard input" with scenarios {
  with_tool(() => {
    from_file = run_command("maze")
    expect (from_file.exit_code, from_file.stderr) == (0, muddy_summary)
    expect from_file.stdout.starts_with("<svg ") and from_file.stdout.ends_with("</svg>\n")
    expect run_command("", input: muddy_maze) == from_file
    expect run_command("-", input: muddy_maze) == from_file
  })
}

test "a mistake in the maze exits with 1, and a missing file with 2" with scenarios {
  with_tool(() => {
    expect run_command("", input: "S..\nG\n") == CommandResult {
      exit_code: 1,
      stderr: "cornrace: line 2: this row has 1 square, but the first has 3\n",
    }

    expect run_command("x")
      == CommandResult { exit_code: 2, stderr: "cornrace: \"x\": no such file or folder\n" }
  })
}

test "an unreachable goal is an answer, and a bite can change it" with scenarios {
  with_tool(() => {
    starved = run_command("", input: "S#G")
    expect starved.exit_code == 0 and starved.stderr.count("unreachable, after 1 tick\n") == 3
    expect starved.stderr.ends_with("The searches never disagree.\n")
    expect run_command("--bites 1", input: "S#G").stderr.count("cost 2, 2 steps, 1 bite,") == 3
    expect run_command("--bites -1", input: "S#G").exit_code == 2
  })
}

test "--out saves what would have been printed" with scenarios {
  with_tool(() => {
    expect run_command("maze -o race.svg") == CommandResult { stderr: muddy_summary }
    expect read_file("race.svg") == run_command("maze").stdout
    expect run_command("maze -o nowhere/race.svg").exit_code == 3
  })
}

fn without_times(all: [Shape]) -> List<Shape> {
  all.filter(shape => shape.kind != "cornrace").map(shape => Shape { ..shape, change: none })
}

// These are among the hard lessons, whose pictures the other tests read frame by frame.
test "each example prints its summary, and saves that same race" with scenarios {
  example = each(samples.examples())
  with_tool(() => {
    write_file("maze", example.lesson.text)
    expect run_command("maze --bites {example.lesson.bites} --out race.svg")
      == CommandResult { stderr: "{example.summary}\n" }
    saved = svg.shapes(read_file("race.svg") else panic("it was saved"))
    expect svg.only(saved, "desc").text == example.summary
    expect without_times(saved) == without_times(viewer.drawn(example.lesson))
  })
}

test "the maze is never overwritten" with scenarios {
  with_tool(() => {
    expect run_command("maze -o ./maze")
      == CommandResult { exit_code: 2, stderr: "cornrace: --out would overwrite a maze\n" }
    expect read_file("maze") == muddy_maze
  })
}

test "a maze that's piped in isn't overwritten" with scenarios {
  with_tool(() => {
    expect run_command("-o maze", input: muddy_maze)
      == CommandResult { exit_code: 2, stderr: "cornrace: --out would overwrite a maze\n" }
    expect read_file("maze") == muddy_maze
  })
}

// The simulated disk enforces a file's mode, even when the tests run as root.
fn set_mode(path: Path, mode: Int) {
  main_host().edit_disk(disk => {
    with Fs, Disk, FileInfo, FileControl = edit disk { file_details.chmod(path, mode) }
  })
}

test "a file that may be written but not read is left alone" with scenarios {
  with_tool(() => {
    write_file("other", "G#\n~S\n")
    set_mode("other", 0o200)
    expect run_command("maze --out other") == CommandResult {
      exit_code: 3,
      stderr: "cornrace: couldn't write the picture: \"other\": access is denied\n",
    }

    set_mode("other", 0o600)
    expect read_file("other") == "G#\n~S\n"
  })
}

test "--tick and --pause set the pace" with scenarios {
  with_tool(() => {
    expect run_command("maze").stdout.contains("begin='400ms' end='6800ms'")
    expect run_command("maze --tick 1s --pause 2m").stdout.contains("begin='1000ms' end='122000ms'")
    for wrong in ["--tick 0s", "--tick 2h", "--pause -1s", "--pause 2h"] {
      expect run_command("maze {wrong}").exit_code == 2
    }
  })
}

test "the player's stride is less than a tick, and it watches until the last moment"
    with scenarios {
  (options, stride, end) =
    each(("", 266, 8800), ("--tick 3s --at 3-5", 2000, 6000), ("--tick 1ms", 66, 6007))
  with_tool(() => {
    group = svg.only(svg.shapes(run_command("maze {options}").stdout), "cornrace")
    expect (group.number("data-stride-ms"), group.number("data-end-ms")) == (stride, end)
  })
}

test "--at saves a still or a stretch, and the summary covers the whole race" with scenarios {
  farm = samples.examples()[5]
  (at, first, last) = each(("2", 2, 2), ("25-40", 25, 40))
  with_tool(() => {
    write_file("maze", farm.lesson.text)
    expect run_command("maze --bites 2 --at {at} --out part.svg")
      == CommandResult { stderr: "{farm.summary}\n" }
    saved = svg.shapes(read_file("part.svg") else panic("it was saved"))
    expect svg.texts(saved, "clock")
      == List.filled_by(last - first + 1, index => "Tick {first + index} of 114")
    expect svg.texts(saved, "banner").size == if first == 2 { 1 } else { 0 }
  })
}

test "a wrong --at exits with 2, and nothing is written" with scenarios {
  with_tool(() => {
    write_file("maze", samples.farm)
    for past in ["100-115", "115", "115-end --trace", "99999999999999999999 --out part.svg"] {
      expect run_command("maze --bites 2 --at {past}") == CommandResult {
        exit_code: 2,
        stderr: "cornrace: --at goes past the race's last tick, which is 114\n",
      }
    }

    for wrong in ["0", "5-4", "end-5", "5-", "-5", "last"] {
      refused = run_command("maze --at {wrong} --out part.svg")
      expect (refused.exit_code, refused.stdout) == (2, "") and refused.stderr.contains("--at")
    }

    expect read_file("part.svg") is none
  })
}

test "--tick and --pause set a stretch's pace, and do nothing to a still" with scenarios {
  with_tool(() => {
    pace = "--tick 1s --pause 2m"
    expect run_command("maze --at 2-3 {pace}").stdout.contains("begin='0ms' end='121000ms'")
    expect run_command("maze --at 2 {pace}") == run_command("maze --at 2-2")
    expect run_command("maze --at 1-end {pace}") == run_command("maze {pace}")
  })
}

test "the whole key has each search's ticks in the lanes' order, and then the routes"
    with scenarios {
  key = """
    Tick 1, Breadth-first
      waiting: B1 at 0
      takes B1: nothing else is waiting
      B2 with 1 bite at 1 joins
      A1 at 1 joins
    Tick 1, Dijkstra
      waiting: B1 at 0
      takes B1: nothing else is waiting
      B2 with 1 bite at 1 joins
      A1 at 1 joins
    Tick 1, A*
      waiting: B1 at 0 + 2 = 2
      takes B1: nothing else is waiting
      B2 with 1 bite at 1 + 1 = 2 joins
      A1 at 1 + 1 = 2 joins
    Tick 2, Breadth-first
      waiting: B2 with 1 bite at 1, A1 at 1
      takes B2 with 1 bite before A1: it joined the list first
      A2 with 1 bite at 2 joins
    Tick 2, Dijkstra
      waiting: A1 at 1, B2 with 1 bite at 1
      takes A1 before B2 with 1 bite: tied at 1, but fewer bites
      A2 at 2 joins
    Tick 2, A*
      waiting: A1 at 1 + 1 = 2, B2 with 1 bite at 1 + 1 = 2
      takes A1 before B2 with 1 bite: tied at 2, but fewer bites
      A2 at 2 + 0 = 2 joins
    Tick 3, Breadth-first
      waiting: A1 at 1, A2 with 1 bite at 2
      takes A1 before A2 with 1 bite: it joined the list first
      A2 at 2 joins
    Tick 3, Dijkstra
      waiting: B2 with 1 bite at 1, A2 at 2
      takes B2 with 1 bite before A2: 1 beats 2
      A2 with 1 bite at 2 is no better than A2 at 2
    Tick 3, A*
      waiting: A2 at 2 + 0 = 2, B2 with 1 bite at 1 + 1 = 2
      takes A2 before B2 with 1 bite: tied at 2, but fewer bites
    Tick 4, Breadth-first
      waiting: A2 with 1 bite at 2, A2 at 2
      takes A2 with 1 bite before A2: it joined the list first
    Tick 4, Dijkstra
      waiting: A2 at 2
      takes A2: nothing else is waiting
    End
      Breadth-first: B1, B2 with 1 bite, A2 with 1 bite
      Dijkstra: B1, A1, A2
      A*: B1, A1, A2

    """

  summary = """
    Breadth-first: cost 2, 2 steps, 1 bite, after 4 ticks
    Dijkstra:      cost 2, 2 steps, 0 bites, after 4 ticks
    A*:            cost 2, 2 steps, 0 bites, after 3 ticks
    They first disagree at tick 2: Breadth-first takes B2 with 1 bite, Dijkstra takes A1, A* takes A1.

    """

  with_tool(() => {
    write_file("maze", ".S\nG#\n")
    expect run_command("maze --bites 1 --trace") == CommandResult { stdout: key, stderr: summary }
  })
}

test "the key says why a neighbor didn't join, and which way was replaced" with scenarios {
  key = """
    Tick 3, Breadth-first
      waiting: C1 at 1, C2 at 2
      takes C1 before C2: it joined the list first
      C2 at 2 is no better than C2 at 2
      B1 is corn, and no bite is left
    Tick 3, Dijkstra
      waiting: C2 at 2, C1 at 3
      takes C2 before C1: 2 beats 3
      B2 at 7 joins
      C1 at 5 is no better than C1 at 3
    Tick 3, A*
      waiting: D2 at 1 + 4 = 5, C2 at 4 + 3 = 7
      takes D2 before C2: 5 beats 7
      C2 at 2 + 3 = 5 replaces C2 at 4 + 3 = 7
    Tick 4, Breadth-first
      waiting: C2 at 2
      takes C2: nothing else is waiting
      B2 at 3 joins
      C1 at 3 is no better than C1 at 1
    Tick 4, Dijkstra
      waiting: C1 at 3, B2 at 7
      takes C1 before B2: 3 beats 7
      C2 at 4 is no better than C2 at 2
      B1 is corn, and no bite is left
    Tick 4, A*
      waiting: C2 at 2 + 3 = 5
      takes C2: nothing else is waiting
      B2 at 7 + 2 = 9 joins
      C1 at 5 + 2 = 7 is no better than C1 at 3 + 2 = 5
    Tick 5, Breadth-first
      waiting: B2 at 3
      takes B2: nothing else is waiting
      A2 is corn, and no bite is left
      B1 is corn, and no bite is left
    Tick 5, Dijkstra
      waiting: B2 at 7
      takes B2: nothing else is waiting
      A2 is corn, and no bite is left
      B1 is corn, and no bite is left
    Tick 5, A*
      waiting: B2 at 7 + 2 = 9
      takes B2: nothing else is waiting
      A2 is corn, and no bite is left
      B1 is corn, and no bite is left
    End
      Breadth-first: unreachable
      Dijkstra: unreachable
      A*: unreachable

    """

  summary = """
    Breadth-first: unreachable, after 5 ticks
    Dijkstra:      unreachable, after 5 ticks
    A*:            unreachable, after 5 ticks
    They first disagree at tick 2: Breadth-first takes D2, Dijkstra takes D2, A* takes C1.

    """

  with_tool(() => {
    write_file("maze", "G#3S\n#~..\n")
    expect run_command("maze --bites 0 --trace --at 3-end")
      == CommandResult { stdout: key, stderr: summary }
  })
}

test "at the paused tick, the key gives the pause's reasons" with scenarios {
  key = """
    Tick 2, Breadth-first
      waiting: C2 at 1, A2 at 1, B1 at 1
      takes C2 before A2: it joined the list first
      C1 at 2 joins
    Tick 2, Dijkstra
      waiting: A2 at 1, B1 at 1, C2 at 3
      takes A2 before C2: 1 beats 3
    Tick 2, A*
      waiting: A2 at 1 + 0 = 1, B1 at 1 + 2 = 3, C2 at 3 + 2 = 5
      takes A2 before C2: 1 beats 5

    """

  summary = """
    Breadth-first: cost 1, 1 step, 0 bites, after 3 ticks
    Dijkstra:      cost 1, 1 step, 0 bites, after 2 ticks
    A*:            cost 1, 1 step, 0 bites, after 2 ticks
    They first disagree at tick 2: Breadth-first takes C2, Dijkstra takes A2, A* takes A2.

    """

  with_tool(() => {
    write_file("maze", "#..\nGS3\n")
    expect run_command("maze --bites 2 --trace --at 2")
      == CommandResult { stdout: key, stderr: summary }
  })
}

test "the key has the whole of a long list, in the middle of a race" with scenarios {
  key = """
    Tick 29, Breadth-first
      waiting: D5 with 1 bite at 5, D1 with 2 bites at 5, C6 at 5, D1 with 1 bite at 5, G3 with 1 bite at 6, F4 with 2 bites at 6, F2 with 2 bites at 6, F4 with 1 bite at 6, E5 at 6, F2 with 1 bite at 6, E1 at 6
      takes D5 with 1 bite before D1 with 2 bites: it joined the list first
      E5 with 1 bite at 6 is no better than E5 at 6
      D6 with 2 bites at 6 joins
      C5 with 1 bite at 6 is no better than C5 at 4
    Tick 29, Dijkstra
      waiting: E6 with 1 bite at 7, E2 with 1 bite at 7, F1 with 1 bite at 7, C3 with 1 bite at 8, E5 with 1 bite at 8, D3 with 2 bites at 9, C3 at 10, D4 with 2 bites at 10, E3 with 2 bites at 10, C4 at 11, D3 with 1 bite at 11, E4 with 2 bites at 11, D4 with 1 bite at 12
      takes E6 with 1 bite before E2 with 1 bite: tied at 7, but it joined first
      F6 with 1 bite at 8 joins
      E5 with 1 bite at 8 is no better than E5 with 1 bite at 8
    Tick 29, A*
      waiting: L2 with 2 bites at 14 + 0 = 14, G2 with 2 bites at 9 + 5 = 14, F2 with 2 bites at 8 + 6 = 14, E1 with 2 bites at 6 + 8 = 14, B3 at 5 + 11 = 16, A5 at 2 + 14 = 16, H3 with 1 bite at 11 + 5 = 16, J3 with 2 bites at 13 + 3 = 16, B5 with 2 bites at 3 + 13 = 16, C3 with 1 bite at 8 + 10 = 18, C4 with 1 bite at 7 + 11 = 18, E3 with 2 bites at 10 + 8 = 18, D3 with 2 bites at 9 + 9 = 18, C3 at 10 + 10 = 20, E3 with 1 bite at 12 + 8 = 20, D3 with 1 bite at 11 + 9 = 20
      takes L2 with 2 bites before G2 with 2 bites: tied at 14, but nearer the goal
    Tick 30, Breadth-first
      waiting: D1 with 2 bites at 5, C6 at 5, D1 with 1 bite at 5, G3 with 1 bite at 6, F4 with 2 bites at 6, F2 with 2 bites at 6, F4 with 1 bite at 6, E5 at 6, F2 with 1 bite at 6, E1 at 6, D6 with 2 bites at 6
      takes D1 with 2 bites before C6: it joined the list first
      E1 with 2 bites at 6 is no better than E1 at 6
      C1 with 2 bites at 6 is no better than C1 at 4
    Tick 30, Dijkstra
      waiting: E2 with 1 bite at 7, F1 with 1 bite at 7, C3 with 1 bite at 8, E5 with 1 bite at 8, F6 with 1 bite at 8, D3 with 2 bites at 9, C3 at 10, D4 with 2 bites at 10, E3 with 2 bites at 10, C4 at 11, D3 with 1 bite at 11, E4 with 2 bites at 11, D4 with 1 bite at 12
      takes E2 with 1 bite before F1 with 1 bite: tied at 7, but it joined first
      F2 with 2 bites at 8 joins
      E3 with 1 bite at 12 joins
      E1 with 1 bite at 8 is no better than E1 with 1 bite at 6

    """

  summary = """
    Breadth-first: cost 30, 14 steps, 2 bites, after 114 ticks
    Dijkstra:      cost 14, 14 steps, 2 bites, after 73 ticks
    A*:            cost 14, 14 steps, 2 bites, after 29 ticks
    They first disagree at tick 2: Breadth-first takes B3, Dijkstra takes A4, A* takes A2.

    """

  with_tool(() => {
    write_file("maze", samples.farm)
    expect run_command("maze --bites 2 --trace --at 29-30")
      == CommandResult { stdout: key, stderr: summary }
  })
}

test "the key goes where the picture would, and never onto a maze" with scenarios {
  with_tool(() => {
    expect run_command("maze --trace -o key.txt") == CommandResult { stderr: muddy_summary }
    expect read_file("key.txt") == run_command("maze --trace --tick 1s --pause 2m").stdout
    expect run_command("maze --trace -o nowhere/key.txt") == CommandResult {
      exit_code: 3,
      stderr: "cornrace: couldn't write the answer key: \"nowhere/key.txt\": no such file or folder\n",
    }

    write_file("maze", ".S\nG#\n")
    expect run_command("maze --bites 1 --trace --out maze")
      == CommandResult { exit_code: 2, stderr: "cornrace: --out would overwrite a maze\n" }
    expect read_file("maze") == ".S\nG#\n"
  })
}

test "an earlier key or picture is replaced, unless the maze is in it too" with scenarios {
  with_tool(() => {
    earlier = run_command(each("maze --trace", "maze")).stdout
    write_file("out", earlier)
    expect run_command("maze --trace --at end -o out").exit_code == 0
    expect read_file("out") == run_command("maze --trace --at end").stdout

    // The maze lies across the end of a chunk, whichever power of two that is.
    for power in 12..=20 {
      lesson = earlier.first_bytes(4000).pad_end((1 << power) - 5) + muddy_maze + earlier
      write_file("out", lesson)
      expect run_command("maze --trace -o out")
        == CommandResult { exit_code: 2, stderr: "cornrace: --out would overwrite a maze\n" }
      expect read_file("out") == lesson
    }
  })
}

test "a boardwalk costs nothing and no bite, but is a step and a tick" with scenarios {
  bitten = "A1, B1, C1 with 1 bite, D1 with 1 bite, E1 with 1 bite"
  with_tool(() => {
    for (text, bites, route, result) in [
      ("S0~0G\n", 0, "A1, B1, C1, D1, E1", "cost 6, 4 steps, 0 bites, after 5 ticks"),
      ("S0#0G\n", 1, bitten, "cost 2, 4 steps, 1 bite, after 5 ticks"),
      ("S0#0G\n", 0, "unreachable", "unreachable, after 2 ticks"),
    ] {
      expect run_command("--bites {bites} --trace --at end", input: text) == CommandResult {
        stdout: "End\n  Breadth-first: {route}\n  Dijkstra: {route}\n  A*: {route}\n",
        stderr: """
          Breadth-first: {result}
          Dijkstra:      {result}
          A*:            {result}
          The searches never disagree.

          """,
      }
    }
  })
}

test "counting steps misses a long way round that's nearly free" with scenarios {
  key = """
    End
      Breadth-first: A1, B1, C1
      Dijkstra: A1, A2, B2, C2, C1
      A*: A1, A2, B2, C2, C1

    """

  with_tool(() => {
    ran = run_command("--trace --at end", input: "S9G\n000\n")
    expect (ran.exit_code, ran.stdout) == (0, key)
    expect ran.stderr.contains("Dijkstra:      cost 1, 4 steps, 0 bites, after 5 ticks")
  })
}

test "the saved picture has planks labeled 0, and explains them" with scenarios {
  with_tool(() => {
    ran = run_command("--out race.svg", input: "S00G\n")
    expect (ran.exit_code, ran.stdout) == (0, "")
    expect ran.stderr.contains("Dijkstra:      cost 1, 3 steps, 0 bites, after 4 ticks")

    // B1 and C1, where squares are 48 pixels wide.
    saved = svg.shapes(read_file("race.svg") else panic("it was saved"))
    for (part, sprite) in [("field", "#boardwalk"), ("costs", "#cost0")] {
      expect svg.of_kind(svg.in_part(saved, part), sprite).map(shape => (shape.x, shape.y))
        == [(48, 0), (96, 0)]
    }

    expect svg.texts(svg.in_part(saved, "cost0"), "mud") == ["0"]
    expect svg.texts(saved, "text").has("boardwalk: costs nothing")
  })
}

test "the letter O isn't a boardwalk" with scenarios {
  with_tool(() => {
    expect run_command("", input: "SOG\n") == CommandResult {
      exit_code: 1,
      stderr: "cornrace: line 1, column 2: expected S, G, #, ., ~ or 0 to 9\n",
    }
  })
}

test "a maze with a boardwalk is never overwritten" with scenarios {
  with_tool(() => {
    write_file("other.txt", "S0G\n")
    expect run_command("--out other.txt", input: "S.G\n")
      == CommandResult { exit_code: 2, stderr: "cornrace: --out would overwrite a maze\n" }
    expect read_file("other.txt") == "S0G\n"
  })
}

test "with no boardwalk, A* counts every step that's left" with scenarios {
  key = """
    Tick 2, Breadth-first
      waiting: B1 at 1, A2 at 1
      takes B1 before A2: it joined the list first
      C1 at 2 joins
      B2 at 2 joins
    Tick 2, Dijkstra
      waiting: A2 at 1, B1 at 5
      takes A2 before B1: 1 beats 5
      B2 at 2 joins
    Tick 2, A*
      waiting: A2 at 1 + 3 = 4, B1 at 5 + 1 = 6
      takes A2 before B1: 4 beats 6
      B2 at 2 + 2 = 4 joins

    """

  with_tool(() => {
    ran = run_command("--trace --at 2", input: "S~G\n...\n")
    expect (ran.exit_code, ran.stdout) == (0, key)
    expect ran.stderr.contains("Dijkstra:      cost 4, 4 steps, 0 bites, after 5 ticks")
  })
}

const refusal = CommandResult { exit_code: 2, stderr: "cornrace: --out would overwrite a maze\n" }
const empty_picture = "<svg xmlns=\"http://www.w3.org/2000/svg\"></svg>\n"

test "a lesson that begins with a picture is left alone" with scenarios {
  lesson = "{empty_picture}<pre>\nS.#\n..G\n</pre>\n"
  with_tool(() => {
    write_file("lesson.html", lesson)
    expect run_command("--out lesson.html {each("", "--trace")}", input: "S.#\n..G\n") == refusal
    expect read_file("lesson.html") == lesson
  })
}

test "an earlier picture is replaced, even one of the same maze" with scenarios {
  text = each("S.#\n..G\n", "SG", "GS")
  with_tool(() => {
    picture = run_command("", input: text)
    write_file("old.svg", each(empty_picture, picture.stdout[..]))
    expect run_command("--out old.svg", input: text) == CommandResult { stderr: picture.stderr }
    expect read_file("old.svg") == picture.stdout
  })
}

test "a ruler of digits is a row" with scenarios {
  with_tool(() => {
    ran = run_command("--trace --at end", input: "0123\nS#.G\n.#..\n")
    expect ran.stdout == """
      End
        Breadth-first: A2, A1, B1, C1, D1, D2
        Dijkstra: A2, A1, B1, C1, C2, D2
        A*: A2, A1, B1, C1, C2, D2

      """
    expect ran.exit_code == 0
    expect ran.stderr.contains("Dijkstra:      cost 5, 5 steps, 0 bites, after 7 ticks")
  })
}

test "a file is left alone if it has the maze's text in it, and only then, however it begins" (
  seed: u32,
  noise: List<u8>,
) with scenarios {
  var rng = random.new(seed)
  text = samples.random_lesson(seed).text
  options = "--out out --at 1 {each("", "--trace")}"
  with_tool(() => {
    // The program's own outputs are among the beginnings, whole and cut short.
    picture = run_command("--at 1", input: text).stdout
    key = run_command("--trace", input: text).stdout
    for start in [picture.bytes, key.bytes, text.bytes[1..], noise] {
      before = start.first_items([rng.below(9), start.size][rng.below(2)])
      lesson = concat([before, text, noise])
      write_file("out", lesson)
      expect run_command(options, input: text) == refusal
      expect read_file_bytes("out") == lesson

      // No maze has a question mark.
      other = concat([before, "?", text.replace("G", "?")])
      write_file("out", other)
      expect run_command(options, input: text).exit_code
        == if before.contains(text) { 2 } else { 0 }
    }
  })
}

// The files beside the maze and the output.
fn other_files() -> List<List<u8>> {
  var found = List<List<u8>>()
  main_host().edit_disk(disk => {
    for name, contents in disk.files {
      if name is not "maze" | "out" { found.push(contents) }
    }
  })

  found
}

test "a maze is left alone whenever it's saved, but for the instant before the rename"
    with scenarios {
  command = each("maze", "maze --trace")
  earlier: Str? = each(none, "Some notes\n", empty_picture)
  saved = each("S.G", "{empty_picture}{muddy_maze}")
  with_tool(() => {
    output = run_command(command).stdout
    var outcomes = ""
    for operation in 1..=100 {
      main_host().edit_disk(disk => { _ = disk.files.swap_remove("out") })
      if earlier is some(text) { write_file("out", text) }
      (ran, interruption) = sim.pause_at_file_operation(
        operation,
        1m,
        () => run_command("{command} --out out"),
        _ => {
          found = (read_file("out"), other_files())
          write_file("out", saved)
          found
        },
      )

      (replaced, beside) = interruption else break
      expect other_files().is_empty()
      if ran == refusal {
        expect read_file("out") == saved
        outcomes.add("refused ")
      } else if replaced == output {
        expect ran.exit_code == 0 and read_file("out") == saved
        outcomes.add("after ")
      } else {
        // Nothing was left to write.
        expect ran.exit_code == 0 and beside == [copy output.bytes]
        outcomes.add("lost ")
      }
    }

    // The instant has two operations: a sync with nothing left to do, and the rename.
    expect outcomes.contains("refused lost lost after") and outcomes.count("lost") == 2
  })
}

test "a byte-order mark isn't part of the maze's text" with scenarios {
  with_tool(() => {
    write_file("maze", concat([[0xEF, 0xBB, 0xBF], muddy_maze]))
    write_file("lesson", "Lesson one\n{muddy_maze}")
    expect run_command("maze --out lesson") == refusal
    expect read_file("lesson") == "Lesson one\n{muddy_maze}"
  })
}
