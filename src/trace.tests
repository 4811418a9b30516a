// Answer keys that are written out in full, as the command prints them. answer_key.tests compares
// many more with a plain search's.
import server/scenarios { CommandResult, run_command, write_file }
import ./main { with_tool }
import ./samples

test "the whole key has each search's ticks in the lanes' order, and then the routes"
    with scenarios {
  key = """
    Tick 1, Breadth-first
      waiting: B1 at 0
      takes B1: nothing else is waiting
      B2 with 1 bite at 1 joins
      A1 at 1 joins
    Tick 1, Dijkstra
      waiting: B1 at 0
      takes B1: nothing else is waiting
      B2 with 1 bite at 1 joins
      A1 at 1 joins
    Tick 1, A*
      waiting: B1 at 0 + 2 = 2
      takes B1: nothing else is waiting
      B2 with 1 bite at 1 + 1 = 2 joins
      A1 at 1 + 1 = 2 joins
    Tick 2, Breadth-first
      waiting: B2 with 1 bite at 1, A1 at 1
      takes B2 with 1 bite before A1: it joined the list first
      A2 with 1 bite at 2 joins
    Tick 2, Dijkstra
      waiting: A1 at 1, B2 with 1 bite at 1
      takes A1 before B2 with 1 bite: tied at 1, but fewer bites
      A2 at 2 joins
    Tick 2, A*
      waiting: A1 at 1 + 1 = 2, B2 with 1 bite at 1 + 1 = 2
      takes A1 before B2 with 1 bite: tied at 2, but fewer bites
      A2 at 2 + 0 = 2 joins
    Tick 3, Breadth-first
      waiting: A1 at 1, A2 with 1 bite at 2
      takes A1 before A2 with 1 bite: it joined the list first
      A2 at 2 joins
    Tick 3, Dijkstra
      waiting: B2 with 1 bite at 1, A2 at 2
      takes B2 with 1 bite before A2: 1 beats 2
      A2 with 1 bite at 2 is no better than A2 at 2
    Tick 3, A*
      waiting: A2 at 2 + 0 = 2, B2 with 1 bite at 1 + 1 = 2
      takes A2 before B2 with 1 bite: tied at 2, but fewer bites
    Tick 4, Breadth-first
      waiting: A2 with 1 bite at 2, A2 at 2
      takes A2 with 1 bite before A2: it joined the list first
    Tick 4, Dijkstra
      waiting: A2 at 2
      takes A2: nothing else is waiting
    End
      Breadth-first: B1, B2 with 1 bite, A2 with 1 bite
      Dijkstra: B1, A1, A2
      A*: B1, A1, A2

    """

  with_tool(() => {
    write_file("maze", samples.tied_race.lesson.text)
    expect run_command("maze --bites 1 --trace")
      == CommandResult { stdout: key, stderr: "{samples.tied_race.summary}\n" }
  })
}

test "the key says why a neighbor didn't join, and which way was replaced" with scenarios {
  key = """
    Tick 3, Breadth-first
      waiting: C1 at 1, C2 at 2
      takes C1 before C2: it joined the list first
      C2 at 2 is no better than C2 at 2
      B1 is corn, and no bite is left
    Tick 3, Dijkstra
      waiting: C2 at 2, C1 at 3
      takes C2 before C1: 2 beats 3
      B2 at 7 joins
      C1 at 5 is no better than C1 at 3
    Tick 3, A*
      waiting: D2 at 1 + 4 = 5, C2 at 4 + 3 = 7
      takes D2 before C2: 5 beats 7
      C2 at 2 + 3 = 5 replaces C2 at 4 + 3 = 7
    Tick 4, Breadth-first
      waiting: C2 at 2
      takes C2: nothing else is waiting
      B2 at 3 joins
      C1 at 3 is no better than C1 at 1
    Tick 4, Dijkstra
      waiting: C1 at 3, B2 at 7
      takes C1 before B2: 3 beats 7
      C2 at 4 is no better than C2 at 2
      B1 is corn, and no bite is left
    Tick 4, A*
      waiting: C2 at 2 + 3 = 5
      takes C2: nothing else is waiting
      B2 at 7 + 2 = 9 joins
      C1 at 5 + 2 = 7 is no better than C1 at 3 + 2 = 5
    Tick 5, Breadth-first
      waiting: B2 at 3
      takes B2: nothing else is waiting
      A2 is corn, and no bite is left
      B1 is corn, and no bite is left
    Tick 5, Dijkstra
      waiting: B2 at 7
      takes B2: nothing else is waiting
      A2 is corn, and no bite is left
      B1 is corn, and no bite is left
    Tick 5, A*
      waiting: B2 at 7 + 2 = 9
      takes B2: nothing else is waiting
      A2 is corn, and no bite is left
      B1 is corn, and no bite is left
    End
      Breadth-first: unreachable
      Dijkstra: unreachable
      A*: unreachable

    """

  summary = """
    Breadth-first: unreachable, after 5 ticks
    Dijkstra:      unreachable, after 5 ticks
    A*:            unreachable, after 5 ticks
    They first disagree at tick 2: Breadth-first takes D2, Dijkstra takes D2, A* takes C1.

    """

  with_tool(() => {
    write_file("maze", "G#3S\n#~..\n")
    expect run_command("maze --bites 0 --trace --at 3-end")
      == CommandResult { stdout: key, stderr: summary }
  })
}

test "the key ends as unreachable when the bites run out, whatever the pace" with scenarios {
  key = """
    Tick 1, Breadth-first
      waiting: A1 at 0
      takes A1: nothing else is waiting
      B1 with 1 bite at 1 joins
    Tick 1, Dijkstra
      waiting: A1 at 0
      takes A1: nothing else is waiting
      B1 with 1 bite at 1 joins
    Tick 1, A*
      waiting: A1 at 0 + 3 = 3
      takes A1: nothing else is waiting
      B1 with 1 bite at 1 + 2 = 3 joins
    Tick 2, Breadth-first
      waiting: B1 with 1 bite at 1
      takes B1 with 1 bite: nothing else is waiting
      C1 is corn, and no bite is left
    Tick 2, Dijkstra
      waiting: B1 with 1 bite at 1
      takes B1 with 1 bite: nothing else is waiting
      C1 is corn, and no bite is left
    Tick 2, A*
      waiting: B1 with 1 bite at 1 + 2 = 3
      takes B1 with 1 bite: nothing else is waiting
      C1 is corn, and no bite is left
    End
      Breadth-first: unreachable
      Dijkstra: unreachable
      A*: unreachable

    """

  with_tool(() => {
    ran = run_command("-b 1 --trace --tick 1s --pause 0s", input: "S##G\n")
    expect (ran.exit_code, ran.stdout) == (0, key)
    expect ran.stderr.contains("The searches never disagree.")
  })
}

test "at the paused tick, the key gives the pause's reasons" with scenarios {
  key = """
    Tick 2, Breadth-first
      waiting: C2 at 1, A2 at 1, B1 at 1
      takes C2 before A2: it joined the list first
      C1 at 2 joins
    Tick 2, Dijkstra
      waiting: A2 at 1, B1 at 1, C2 at 3
      takes A2 before C2: 1 beats 3
    Tick 2, A*
      waiting: A2 at 1 + 0 = 1, B1 at 1 + 2 = 3, C2 at 3 + 2 = 5
      takes A2 before C2: 1 beats 5

    """

  summary = """
    Breadth-first: cost 1, 1 step, 0 bites, after 3 ticks
    Dijkstra:      cost 1, 1 step, 0 bites, after 2 ticks
    A*:            cost 1, 1 step, 0 bites, after 2 ticks
    They first disagree at tick 2: Breadth-first takes C2, Dijkstra takes A2, A* takes A2.

    """

  with_tool(() => {
    write_file("maze", "#..\nGS3\n")
    expect run_command("maze --bites 2 --trace --at 2")
      == CommandResult { stdout: key, stderr: summary }
  })
}

test "the key has the whole of a long list, in the middle of a race" with scenarios {
  key = """
    Tick 29, Breadth-first
      waiting: D5 with 1 bite at 5, D1 with 2 bites at 5, C6 at 5, D1 with 1 bite at 5, G3 with 1 bite at 6, F4 with 2 bites at 6, F2 with 2 bites at 6, F4 with 1 bite at 6, E5 at 6, F2 with 1 bite at 6, E1 at 6
      takes D5 with 1 bite before D1 with 2 bites: it joined the list first
      E5 with 1 bite at 6 is no better than E5 at 6
      D6 with 2 bites at 6 joins
      C5 with 1 bite at 6 is no better than C5 at 4
    Tick 29, Dijkstra
      waiting: E6 with 1 bite at 7, E2 with 1 bite at 7, F1 with 1 bite at 7, C3 with 1 bite at 8, E5 with 1 bite at 8, D3 with 2 bites at 9, C3 at 10, D4 with 2 bites at 10, E3 with 2 bites at 10, C4 at 11, D3 with 1 bite at 11, E4 with 2 bites at 11, D4 with 1 bite at 12
      takes E6 with 1 bite before E2 with 1 bite: tied at 7, but it joined first
      F6 with 1 bite at 8 joins
      E5 with 1 bite at 8 is no better than E5 with 1 bite at 8
    Tick 29, A*
      waiting: L2 with 2 bites at 14 + 0 = 14, G2 with 2 bites at 9 + 5 = 14, F2 with 2 bites at 8 + 6 = 14, E1 with 2 bites at 6 + 8 = 14, B3 at 5 + 11 = 16, A5 at 2 + 14 = 16, H3 with 1 bite at 11 + 5 = 16, J3 with 2 bites at 13 + 3 = 16, B5 with 2 bites at 3 + 13 = 16, C3 with 1 bite at 8 + 10 = 18, C4 with 1 bite at 7 + 11 = 18, E3 with 2 bites at 10 + 8 = 18, D3 with 2 bites at 9 + 9 = 18, C3 at 10 + 10 = 20, E3 with 1 bite at 12 + 8 = 20, D3 with 1 bite at 11 + 9 = 20
      takes L2 with 2 bites before G2 with 2 bites: tied at 14, but nearer the goal
    Tick 30, Breadth-first
      waiting: D1 with 2 bites at 5, C6 at 5, D1 with 1 bite at 5, G3 with 1 bite at 6, F4 with 2 bites at 6, F2 with 2 bites at 6, F4 with 1 bite at 6, E5 at 6, F2 with 1 bite at 6, E1 at 6, D6 with 2 bites at 6
      takes D1 with 2 bites before C6: it joined the list first
      E1 with 2 bites at 6 is no better than E1 at 6
      C1 with 2 bites at 6 is no better than C1 at 4
    Tick 30, Dijkstra
      waiting: E2 with 1 bite at 7, F1 with 1 bite at 7, C3 with 1 bite at 8, E5 with 1 bite at 8, F6 with 1 bite at 8, D3 with 2 bites at 9, C3 at 10, D4 with 2 bites at 10, E3 with 2 bites at 10, C4 at 11, D3 with 1 bite at 11, E4 with 2 bites at 11, D4 with 1 bite at 12
      takes E2 with 1 bite before F1 with 1 bite: tied at 7, but it joined first
      F2 with 2 bites at 8 joins
      E3 with 1 bite at 12 joins
      E1 with 1 bite at 8 is no better than E1 with 1 bite at 6

    """

  with_tool(() => {
    write_file("maze", samples.farm)
    expect run_command("maze --bites 2 --trace --at 29-30")
      == CommandResult { stdout: key, stderr: "{samples.farm_race.summary}\n" }
  })
}

test "with a boardwalk, A* counts only the steps that can't be free" with scenarios {
  key = """
    Tick 2, Breadth-first
      waiting: B1 at 1, A2 at 1
      takes B1 before A2: it joined the list first
      C1 at 2 joins
      B2 is corn, and no bite is left
    Tick 2, Dijkstra
      waiting: A2 at 0, B1 at 1
      takes A2 before B1: 0 beats 1
      B2 is corn, and no bite is left
      A3 at 0 joins
    Tick 2, A*
      waiting: A2 at 0 + 1 = 1, B1 at 1 + 1 = 2
      takes A2 before B1: 1 beats 2
      B2 is corn, and no bite is left
      A3 at 0 + 1 = 1 joins
    Tick 3, Breadth-first
      waiting: A2 at 1, C1 at 2
      takes A2 before C1: it joined the list first
      B2 is corn, and no bite is left
      A3 at 2 joins
    Tick 3, Dijkstra
      waiting: A3 at 0, B1 at 1
      takes A3 before B1: 0 beats 1
      B3 at 0 joins
    Tick 3, A*
      waiting: A3 at 0 + 1 = 1, B1 at 1 + 1 = 2
      takes A3 before B1: 1 beats 2
      B3 at 0 + 1 = 1 joins

    """

  with_tool(() => {
    ran = run_command("--trace --at 02-03", input: "S..G\n0##0\n0000\n")
    expect (ran.exit_code, ran.stdout) == (0, key)
    expect ran.stderr.contains("A*:            cost 1, 7 steps, 0 bites, after 8 ticks")
  })
}

test "with no boardwalk, A* counts every step that's left" with scenarios {
  key = """
    Tick 2, Breadth-first
      waiting: B1 at 1, A2 at 1
      takes B1 before A2: it joined the list first
      C1 at 2 joins
      B2 at 2 joins
    Tick 2, Dijkstra
      waiting: A2 at 1, B1 at 5
      takes A2 before B1: 1 beats 5
      B2 at 2 joins
    Tick 2, A*
      waiting: A2 at 1 + 3 = 4, B1 at 5 + 1 = 6
      takes A2 before B1: 4 beats 6
      B2 at 2 + 2 = 4 joins

    """

  with_tool(() => {
    ran = run_command("--trace --at 2", input: "S~G\n...\n")
    expect (ran.exit_code, ran.stdout) == (0, key)
    expect ran.stderr.contains("Dijkstra:      cost 4, 4 steps, 0 bites, after 5 ticks")
  })
}
