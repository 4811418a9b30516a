// The rule on overwriting. A file is protected if it's a maze, or if it has the given maze's text
// in it, as a lesson may. A pipe hides which file fed it, so this goes by what a file holds.
import io
import ./answer_key
import ./maze
import ./picture

pub data Refusal { message: Text }

// Fails if the output's file is protected, or can't be read. With no `out`, it's the file that
// standard output goes to.
pub fn refuse_to_overwrite(out: Path?, maze_text: [u8]) {
  if is_protected(out else "/dev/stdout", maze_text) {
    culprit = if out is none { "printing" } else { "--out" }
    fail Refusal { message: "{culprit} would overwrite a maze" }
  }
}

// A large file takes a while to read, so it's read again if it changes meanwhile.
fn is_protected(path: Path, maze_text: [u8]) -> Bool {
  loop {
    existing = io.stat(path) else return false
    if existing.kind != :file or existing.size == 0 { return false }

    is_found = is_a_maze_or_quotes(io.open(path), maze_text) catch e {
      if io.stat(path) == existing { fail e }
      continue
    }

    if is_found or io.stat(path) == existing { return is_found }
  }
}

fn is_a_maze_or_quotes(file: io.File, maze_text: [u8]) -> Bool {
  wanted = maze.bare_text(maze_text)

  // An earlier picture or answer key may be too large to read whole, and no maze begins as they do.
  if begins_with(file, picture.beginning) or begins_with(file, answer_key.beginning) {
    return contains(file, wanted)
  }

  contents = file.read_all()
  _ = maze.parse(contents) catch _ { return contents.contains(wanted) }
  true
}

fn begins_with(file: io.File, beginning: Str) -> Bool {
  file.read_exact(0, beginning.size) is some(start) and start == beginning.bytes
}

fn contains(file: io.File, wanted: [u8]) -> Bool {
  var recent = List<u8>(), is_found = false
  file.read_with(chunk => {
    // What's wanted may have begun in an earlier chunk.
    recent = concat([recent.last_items(wanted.size), chunk])
    if recent.contains(wanted) { is_found = true }
  })

  is_found
}
