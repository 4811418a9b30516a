// The command line: everything that reads or writes is here.
import cli
import io
import system
import ./maze
import ./picture
import ./race
import ./timeline { PauseTime, TickTime }
import ./wording

// Races breadth-first, Dijkstra and A* searches through a corn maze, and animates them in an SVG.
//
// A maze has a line for each row: S is the start, G the goal, # corn, . a path that costs 1,
// ~ mud that costs 5, and 2 to 9 mud that costs that much.
data Options {
  maze: cli.FileOrDash?,   // the maze, or else standard input
  bites: Size = 0,         // how many walls a cow may eat through
  out: cli.File?,          // where to save the SVG, instead of printing it
  tick: TickTime = 400ms,  // how long each tick is shown
  pause: PauseTime = 6s,   // how much longer the first disagreement is shown
}

Options is cli.Cli {
  maze as "MAZE", bites as "-b --bites N", out as "-o --out FILE"
}

// The picture is the only file that's written, and only after its path has passed the check.
claim before io.save_or_print(path, _) { refuse_to_overwrite(out: path) returned _ }
claim never uses files except [files.read, io.save_or_print]

type Failure { exit_code: u8, message: Text }

// Returns the maze's text, and the file that it came from, unless that was a pipe or a terminal.
fn read_input(path: Path?) -> (List<u8>, io.Stat?) {
  if path is some(named) { return (io.reader(named).read_all(), io.stat(named)) }
  if io.open_stdin() is some(redirected) { return (redirected.read_all(), redirected.stat()) }

  // A file also comes as a stream if part of it has been read, or it's open for writing too.
  text = io.read_stdin()
  source = io.stat("/dev/stdin")
  (text, if source?.kind == :file { source } else { none })
}

fn refuse_to_overwrite(source: io.Stat?, out: Path?) {
  (some(input), some(path)) = (source, out) else return
  output = io.stat(path) catch e { fail write_failure(e) }
  if output is some(existing) and existing.is_same_file(input) {
    fail Failure { exit_code: 2, message: "--out would overwrite the maze" }
  }
}

fn write_failure(e: io.Error) -> Failure {
  Failure { exit_code: 3, message: "couldn't write the picture: {e}" }
}

fn run(options: Options) {
  (text, source) = read_input(options.maze?.path()) catch e {
    fail Failure { exit_code: 2, message: "{e}" }
  }

  field = maze.parse(text) catch mistake {
    fail Failure { exit_code: 1, message: mistake.message() }
  }

  refuse_to_overwrite(source, options.out?.path())
  finished = race.run(field, options.bites)
  io.save_or_print(options.out?.path(), add => {
    picture.draw(finished, options.tick, options.pause, piece => add(piece.text()))
  }) catch e {
    fail write_failure(e)
  }

  io.print_error(wording.summary(finished))
}

fn main() -> u8 {
  options = cli.read<Options>("cornrace") catch e { return cli.report(e) }
  run(options) catch failure {
    return io.report(failure.exit_code, "cornrace: {system.unquoted_line(failure.message)}")
  }

  0
}
