// The command line: everything that reads or writes is here.
import cli
import file_changes { Writer }
import file_details
import io
import system
import ./answer_key
import ./maze
import ./moments { Pick }
import ./picture
import ./race
import ./timeline { PauseTime, TickTime }
import ./wording

// Races breadth-first, Dijkstra and A* searches through a corn maze, and animates them in an SVG.
//
// A maze has a line for each row: S is the start, G the goal, # corn, . a path that costs 1,
// ~ mud that costs 5, 2 to 9 mud that costs that much, and 0 a boardwalk that costs nothing.
data Options {
  maze: cli.FileOrDash?,          // the maze, or else standard input
  bites: Size = 0,                // how many walls a cow may eat through
  out: cli.File?,                 // where to save the SVG or the answer key, instead of printing it
  at: Pick = moments.whole_race,  // one tick, end, or a stretch such as 40-60 or 40-end
  trace: Bool,                    // give the answer key as text, instead of the picture
  tick: TickTime = 400ms,         // how long each tick is shown
  pause: PauseTime = 6s,          // how much longer the first disagreement is shown
}

Options is cli.Cli {
  maze as "MAZE", bites as "-b --bites N", out as "-o --out FILE", at as "--at WHEN"
}

// A file is written only by saving, and only after its path has passed the check.
claim before io.save_or_print(path, _) { refuse_to_overwrite(out: path) returned _ }
claim before file_changes.save_by_writer(path, _, _) { refuse_to_overwrite(out: path) returned _ }

// All of a save's bytes come before its sync, and so before its last check.
claim before Writer.add(_, _) { Writer.sync never called }

claim never uses files except [
  files.read,
  io.save_or_print,
  file_changes.save_by_writer,
  Writer.add,
  Writer.sync,
]

type Failure { exit_code: u8, message: Text }

// A pipe hides which file fed it, so this goes by what the output's file holds.
fn refuse_to_overwrite(given: [u8], out: Path?, product: Str) {
  path: Path = out else "/dev/stdout"
  is_at_risk = holds_a_maze_now(path, given) catch e { fail write_failure(e, product) }
  if is_at_risk {
    culprit = if out is none { "printing" } else { "--out" }
    fail Failure { exit_code: 2, message: "{culprit} would overwrite a maze" }
  }
}

// A large file takes a while to read, so it's read again if it changes meanwhile.
fn holds_a_maze_now(path: Path, given: [u8]) -> Bool {
  loop {
    existing = io.stat(path) else return false
    if existing.kind != :file or existing.size == 0 { return false }

    is_at_risk = holds_a_maze(path, given) catch e {
      if io.stat(path) == existing { fail e }
      continue
    }

    if is_at_risk or io.stat(path) == existing { return is_at_risk }
  }
}

// Whether the file is a maze, or has the given one among other text, such as a title.
fn holds_a_maze(path: Path, given: [u8]) -> Bool {
  // An earlier picture or answer key may be too large to read whole, and no maze begins as they do.
  file = io.open(path)
  if file.read_exact(0, 5) is some(start) and (start == "<svg ".bytes or start == "Tick ".bytes) {
    return file_contains(file, maze.bare_text(given))
  }

  contents = file.read_all()
  _ = maze.parse(contents) catch _ { return contents.contains(maze.bare_text(given)) }
  true
}

fn file_contains(file: io.File, wanted: [u8]) -> Bool {
  var recent = List<u8>(), is_found = false
  file.read_with(chunk => {
    // What's wanted may have begun in an earlier chunk.
    recent = concat([recent.last_items(wanted.size), chunk])
    if recent.contains(wanted) { is_found = true }
  })

  is_found
}

fn write_failure(e: io.Error, product: Str) -> Failure {
  Failure { exit_code: 3, message: "couldn't write the {product}: {e}" }
}

// Replaces the file, unless it has become a maze by the time that the output is on the disk.
// Returns false for what can't be replaced, such as a pipe, a terminal or a standard stream.
fn replace_file(
  given: [u8],
  path: Path,
  product: Str,
  fill: fn(fn([u8]) fails io.Error) fails io.Error,
) -> Bool {
  if is_link_to_a_stream(path) { return false }

  var has_begun = false
  file_changes.save_by_writer(path, (edit writer) => {
    claim if succeeds { Writer.sync returned _ }
    claim if succeeds {
      after Writer.sync returned _ { refuse_to_overwrite(out: path) returned _ }
    }

    has_begun = true
    fill(piece => writer.add(piece))
    writer.sync()  // This can take seconds, so it mustn't come between the check and the rename.
    refuse_to_overwrite(given, path, product)
  }) catch io.Error(e) {
    if has_begun or e.reason is not :invalid | :not_file | :denied { fail e }
    return false
  }

  true
}

// A save would refuse one too, but with a warning. What can't be read as a link is left to the
// save.
fn is_link_to_a_stream(path: Path) -> Bool {
  target = file_details.link_target(path) catch _ { return false }
  target.starts_with("/dev/std") or target.starts_with("/dev/fd/")
}

fn write_output(
  given: [u8],
  out: Path?,
  product: Str,
  fill: fn(fn([u8]) fails io.Error) fails io.Error,
) {
  if out is some(path) and replace_file(given, path, product, fill) { return }

  // What's printed can't be taken back, so this is the last chance to check.
  refuse_to_overwrite(given, out, product)
  io.save_or_print(out, fill)
}

fn run(options: Options) {
  text = io.reader_or_stdin(options.maze?.path()).read_all() catch e {
    fail Failure { exit_code: 2, message: "{e}" }
  }

  field = maze.parse(text) catch mistake {
    fail Failure { exit_code: 1, message: mistake.message() }
  }

  product = if options.trace { "answer key" } else { "picture" }
  refuse_to_overwrite(text, options.out?.path(), product)
  bookmark_tick = if options.trace { options.at.first_tick() } else { none }
  finished = race.run(field, options.bites, bookmark_tick)
  span = options.at.in_race(finished.last_tick()) else fail Failure {
    exit_code: 2,
    message: "--at goes past the race's last tick, which is {finished.last_tick()}",
  }

  write_output(text, options.out?.path(), product, add => {
    if options.trace {
      answer_key.write(finished, span, piece => add(piece))
    } else {
      picture.draw(finished, span, options.tick, options.pause, piece => add(piece.text()))
    }
  }) catch io.Error(e) {
    fail write_failure(e, product)
  }

  io.print_error(wording.summary(finished))
}

fn main() -> u8 {
  claim io.save_or_print.calls.size <= 1 and file_changes.save_by_writer.calls.size <= 1
  claim before io.save_or_print(_, _) { not file_changes.save_by_writer returned _ }

  options = cli.read<Options>("cornrace") catch e { return cli.report(e) }
  run(options) catch failure {
    return io.report(failure.exit_code, "cornrace: {system.unquoted_line(failure.message)}")
  }

  0
}
