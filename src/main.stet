// The command line: everything that reads or writes is here.
import cli
import io
import system
import ./maze { Maze }
import ./race
import ./wording

// Races breadth-first, Dijkstra and A* searches through a corn maze.
//
// A maze has a line for each row: S is the start, G the goal, # corn, . a path that costs 1,
// ~ mud that costs 5, and 2 to 9 mud that costs that much.
data Options {
  maze: cli.FileOrDash?,  // the maze, or else standard input
  bites: Size = 0,        // how many walls a cow may eat through
}

Options is cli.Cli { maze as "MAZE", bites as "-b --bites N" }

type Failure { exit_code: u8, message: Text }

fn read_maze(path: Path?) -> Maze {
  text = io.reader_or_stdin(path).read_all() catch e {
    fail Failure { exit_code: 2, message: "{e}" }
  }

  maze.parse(text) catch mistake { fail Failure { exit_code: 1, message: mistake.message() } }
}

fn run(options: Options) {
  field = read_maze(options.maze?.path())
  io.print_error(wording.summary(race.run(field, options.bites)))
}

fn main() -> u8 {
  options = cli.read<Options>("cornrace") catch e { return cli.report(e) }
  run(options) catch failure {
    return io.report(failure.exit_code, "cornrace: {system.unquoted_line(failure.message)}")
  }

  0
}
