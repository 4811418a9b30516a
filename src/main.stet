// The command line: everything that reads or writes is here.
import cli
import io
import system
import ./maze { Maze }
import ./picture
import ./race
import ./timeline { PauseTime, TickTime }
import ./wording

// Races breadth-first, Dijkstra and A* searches through a corn maze, and animates them in an SVG.
//
// A maze has a line for each row: S is the start, G the goal, # corn, . a path that costs 1,
// ~ mud that costs 5, and 2 to 9 mud that costs that much.
data Options {
  maze: cli.FileOrDash?,   // the maze, or else standard input
  bites: Size = 0,         // how many walls a cow may eat through
  out: cli.File?,          // where to save the SVG, instead of printing it
  tick: TickTime = 400ms,  // how long each tick is shown
  pause: PauseTime = 6s,   // how much longer the first disagreement is shown
}

Options is cli.Cli {
  maze as "MAZE", bites as "-b --bites N", out as "-o --out FILE"
}

type Failure { exit_code: u8, message: Text }

fn read_maze(path: Path?) -> Maze {
  text = io.reader_or_stdin(path).read_all() catch e {
    fail Failure { exit_code: 2, message: "{e}" }
  }

  maze.parse(text) catch mistake { fail Failure { exit_code: 1, message: mistake.message() } }
}

fn refuse_to_overwrite(maze_path: Path?, out_path: Path?) {
  (some(input), some(output)) = (maze_path, out_path) else return
  is_same = io.is_same_file(input, output) catch e { fail Failure { exit_code: 2, message: "{e}" } }
  if is_same {
    fail Failure { exit_code: 2, message: "--out would overwrite the maze" }
  }
}

fn run(options: Options) {
  field = read_maze(options.maze?.path())
  refuse_to_overwrite(options.maze?.path(), options.out?.path())
  finished = race.run(field, options.bites)
  io.save_or_print(options.out?.path(), add => {
    picture.draw(finished, options.tick, options.pause, piece => add(piece.text()))
  }) catch e {
    fail Failure { exit_code: 3, message: "couldn't write the picture: {e}" }
  }

  io.print_error(wording.summary(finished))
}

fn main() -> u8 {
  options = cli.read<Options>("cornrace") catch e { return cli.report(e) }
  run(options) catch failure {
    return io.report(failure.exit_code, "cornrace: {system.unquoted_line(failure.message)}")
  }

  0
}
