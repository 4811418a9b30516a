// The command: its options, its steps and its exit codes.
import cli
import file_changes { Writer }
import io
import system
import ./answer_key
import ./maze { Maze }
import ./moments { Pick, Span }
import ./output { Output }
import ./overwrite { refuse_to_overwrite }
import ./picture
import ./race { Race }
import ./timeline { PauseTime, TickTime }
import ./wording

// Races breadth-first, Dijkstra and A* searches through a corn maze, and animates them in an SVG.
//
// A maze has a line for each row: S is the start, G the goal, # corn, . a path that costs 1,
// ~ mud that costs 5, 2 to 9 mud that costs that much, and 0 a boardwalk that costs nothing.
data Options {
  maze: cli.FileOrDash?,          // the maze, or else standard input
  bites: Size = 0,                // how many walls a cow may eat through
  out: cli.File?,                 // where to save the SVG or the answer key, instead of printing it
  at: Pick = moments.whole_race,  // one tick, end, or a stretch such as 40-60 or 40-end
  trace: Bool,                    // give the answer key as text, instead of the picture
  tick: TickTime = 400ms,         // how long each tick is shown
  pause: PauseTime = 6s,          // how much longer the first disagreement is shown
}

Options is cli.Cli {
  maze as "MAZE", bites as "-b --bites N", out as "-o --out FILE", at as "--at WHEN"
}

type PastTheEnd { last_tick: Int }

fn main() -> u8 {
  claim io.save_or_print.calls.size <= 1 and file_changes.save_by_writer.calls.size <= 1
  claim before io.save_or_print(_, _) { not file_changes.save_by_writer returned _ }

  options = cli.read<Options>("cornrace") catch e { return cli.report(e) }
  run(options) catch e {
    return match e {
      io.Error(unreadable_maze) => report(2, "{unreadable_maze}")
      maze.Mistake(mistake) => report(1, mistake.message())
      PastTheEnd(it) => report(2, "--at goes past the race's last tick, which is {it.last_tick}")
      overwrite.Refusal(refusal) => report(2, refusal.message)
      output.WriteFailure(failure) => report(3, failure.message)
    }
  }

  0
}

fn report(exit_code: u8, message: Str) -> u8 {
  io.report(exit_code, "cornrace: {system.unquoted_line(message)}")
}

fn run(options: Options) {
  text = io.reader_or_stdin(options.maze?.path()).read_all()
  field = maze.parse(text)
  finished = if options.trace {
    write_answer_key(options, field, text)
  } else {
    write_picture(options, field, text)
  }

  io.print_error(wording.summary(finished))
}

fn write_picture(options: Options, field: Maze, text: [u8]) -> Race {
  out = Output("picture", options.out?.path(), text)
  finished = race.run(field, options.bites)
  span = picked_span(options.at, finished)
  out.write(add => {
    picture.draw(finished, span, options.tick, options.pause, piece => add(piece.text()))
  })

  finished
}

fn write_answer_key(options: Options, field: Maze, text: [u8]) -> Race {
  out = Output("answer key", options.out?.path(), text)
  finished = race.run(field, options.bites, bookmark_tick: options.at.first_tick())
  span = picked_span(options.at, finished)
  out.write(add => answer_key.write(finished, span, piece => add(piece)))
  finished
}

fn picked_span(at: Pick, finished: Race) -> Span {
  at.in_race(finished.last_tick()) else fail PastTheEnd { last_tick: finished.last_tick() }
}

// The claims below cover the whole program, which is why they're here and not in output.stet.

// A file is written only by saving, and only after its path has passed the check.
claim before io.save_or_print(path, _) { refuse_to_overwrite(out: path) returned _ }
claim before file_changes.save_by_writer(path, _, _) { refuse_to_overwrite(out: path) returned _ }

// All of a save's bytes come before its sync, and so before its last check.
claim before Writer.add(_, _) { Writer.sync never called }

claim never uses files except [
  files.read,
  io.save_or_print,
  file_changes.save_by_writer,
  Writer.add,
  Writer.sync,
]
