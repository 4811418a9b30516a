// Saves or prints the picture or the answer key. No other module changes a file.
import file_changes { Writer }
import file_details
import io
import system { FsError }
import ./overwrite { refuse_to_overwrite }

pub type Output {
  product: Str,  // What a message calls it.
  path: Path?,   // It's printed if there's none.
  maze_text: [u8],
}

pub data WriteFailure { message: Text }

// Checks the file at once, so that nobody waits for a race only to be refused.
pub fn Output.new(product: Str, path: Path?, maze_text: [u8]) -> Output {
  output = Output { product, path, maze_text }
  refuse_to_overwrite(path, maze_text) catch io.Error(e) { fail output.failure(e) }
  output
}

// Checks the file again, as late as it can, since a maze may have been saved there meanwhile.
pub fn Output.write(self, fill: fn(fn([u8]) fails io.Error) fails io.Error) {
  match @path {
    some(path) if not is_link_to_a_stream(path) => @save(path, fill)
    else => @stream(fill)
  } catch io.Error(e) {
    fail @failure(e)
  }
}

fn Output.failure(self, e: io.Error) -> WriteFailure {
  WriteFailure { message: "couldn't write the {@product}: {e}" }
}

// Replaces the file all at once. If the path turns out to be a stream, it's written as one.
fn Output.save(self, path: Path, fill: fn(fn([u8]) fails io.Error) fails io.Error) {
  var has_begun = false
  file_changes.save_by_writer(path, (edit writer) => {
    claim if succeeds { Writer.sync returned _ }
    claim if succeeds {
      after Writer.sync returned _ { refuse_to_overwrite(out: path) returned _ }
    }

    has_begun = true
    fill(piece => writer.add(piece))
    writer.sync()  // This can take seconds, so it mustn't come between the check and the rename.
    refuse_to_overwrite(path, @maze_text)
  }) catch io.Error(e) {
    // A save turns a stream down before it begins. After that, the same reasons are real failures.
    if has_begun or not may_mean_a_stream(e.reason) { fail e }
    @stream(fill)
  }
}

fn Output.stream(self, fill: fn(fn([u8]) fails io.Error) fails io.Error) {
  // What's printed can't be taken back, so this is the last chance to check.
  refuse_to_overwrite(@path, @maze_text)
  io.save_or_print(@path, fill)
}

// The reasons for which a save turns down a stream. A file that really may not be replaced is
// :denied too, and then io.save_or_print fails in the same way.
table may_mean_a_stream(reason: FsError) -> Bool {
  :invalid  => true  // A terminal, or anything else in /dev.
  :not_file => true  // A named pipe.
  :denied   => true  // A link that leads to a standard stream, such as /proc/self/fd/1.
  else      => false
}

// A save would turn one down too, but with a warning. What can't be read as a link is left to the
// save.
fn is_link_to_a_stream(path: Path) -> Bool {
  target = file_details.link_target(path) catch _ { return false }
  target.starts_with("/dev/std") or target.starts_with("/dev/fd/")
}
