// Where the command's output goes, and what it never overwrites, on a simulated machine.
import file_details
import random
import sim
import server/scenarios {
  CommandResult, main_host, read_file, read_file_bytes, run_command, write_file,
}
import ./answer_key
import ./main { muddy_maze, muddy_summary, with_tool }
import ./picture
import ./samples

const refusal = CommandResult { exit_code: 2, stderr: "cornrace: --out would overwrite a maze\n" }
const empty_picture = "<svg xmlns=\"http://www.w3.org/2000/svg\"></svg>\n"

// The files beside the maze and the output.
fn other_files() -> List<List<u8>> {
  var found = List<List<u8>>()
  main_host().edit_disk(disk => {
    for name, contents in disk.files {
      if name is not "maze" | "out" { found.push(contents) }
    }
  })

  found
}

// Saving.

test "--out saves what would have been printed" with scenarios {
  with_tool(() => {
    expect run_command("maze -o race.svg") == CommandResult { stderr: muddy_summary }
    expect read_file("race.svg") == run_command("maze").stdout
    expect run_command("maze -o nowhere/race.svg").exit_code == 3
  })
}

test "the key goes where the picture would" with scenarios {
  with_tool(() => {
    expect run_command("maze --trace -o key.txt") == CommandResult { stderr: muddy_summary }
    expect read_file("key.txt") == run_command("maze --trace --tick 1s --pause 2m").stdout
    expect run_command("maze --trace -o nowhere/key.txt") == CommandResult {
      exit_code: 3,
      stderr: "cornrace: couldn't write the answer key: \"nowhere/key.txt\": no such file or folder\n",
    }
  })
}

test "a run that fails says why, and writes no file" with scenarios {
  (options, text, exit_code, message) = each(
    ("--out race.svg", "S..\n\n.G\n", 1, "line 3: this row has 2 squares, but the first has 3"),
    ("--out race.svg", "S.G\n.S.\n", 1, "line 2: there's already a start (S)"),
    ("--at 3-2 --out race.svg", "S.G\n", 2, "--at"),
    ("--tick 0s --out race.svg", "S.G\n", 2, "must be from 1ms to 1h"),
    ("--trace --out nowhere/key.txt", "S.G\n", 3, "couldn't write the answer key"),
  )
  with_tool(() => {
    ran = run_command(options, input: text)
    expect (Int(ran.exit_code), ran.stdout) == (exit_code, "") and ran.stderr.contains(message)
    expect other_files().is_empty()
  })
}

test "an earlier picture or key is replaced, even one of the same maze" with scenarios {
  text = each(muddy_maze[..], "S.#\n..G\n", "SG", "GS")
  command = each("", "maze --trace --at end")
  with_tool(() => {
    write_file("maze", text)
    printed = run_command(command, input: text)
    for earlier in [empty_picture, run_command("maze").stdout, run_command("maze --trace").stdout] {
      write_file("out", earlier)
      expect run_command("{command} -o out", input: text)
        == CommandResult { stderr: printed.stderr }
      expect read_file("out") == printed.stdout
    }
  })
}

// Otherwise a large one would be read whole before it's replaced.
test "a picture and a key begin as the check for a maze expects" with scenarios {
  at = each("1-end", "2")
  with_tool(() => {
    expect run_command("maze --at {at}").stdout.starts_with(picture.beginning)
    expect run_command("maze --at {at} --trace").stdout.starts_with(answer_key.beginning)
  })
}

// A file that is a maze, or might be.

test "the maze is never overwritten" with scenarios {
  with_tool(() => {
    expect run_command("maze -o ./maze") == refusal
    expect read_file("maze") == muddy_maze
  })
}

test "the key never goes onto a maze" with scenarios {
  with_tool(() => {
    write_file("maze", ".S\nG#\n")
    expect run_command("maze --bites 1 --trace --out maze") == refusal
    expect read_file("maze") == ".S\nG#\n"
  })
}

test "a maze that's piped in isn't overwritten" with scenarios {
  with_tool(() => {
    expect run_command("-o maze", input: muddy_maze) == refusal
    expect read_file("maze") == muddy_maze
  })
}

test "a maze with a boardwalk is never overwritten" with scenarios {
  with_tool(() => {
    write_file("other.txt", "S0G\n")
    expect run_command("--out other.txt", input: "S.G\n") == refusal
    expect read_file("other.txt") == "S0G\n"
  })
}

// The simulated disk enforces a file's mode, even when the tests run as root.
fn set_mode(path: Path, mode: Int) {
  main_host().edit_disk(disk => {
    with Fs, Disk, FileInfo, FileControl = edit disk { file_details.chmod(path, mode) }
  })
}

test "a file that may be written but not read is left alone" with scenarios {
  with_tool(() => {
    write_file("other", "G#\n~S\n")
    set_mode("other", 0o200)
    expect run_command("maze --out other") == CommandResult {
      exit_code: 3,
      stderr: "cornrace: couldn't write the picture: \"other\": access is denied\n",
    }

    set_mode("other", 0o600)
    expect read_file("other") == "G#\n~S\n"
  })
}

// A file that has the maze's text in it.

test "a lesson that begins with a picture is left alone" with scenarios {
  lesson = "{empty_picture}<pre>\nS.#\n..G\n</pre>\n"
  with_tool(() => {
    write_file("lesson.html", lesson)
    expect run_command("--out lesson.html {each("", "--trace")}", input: "S.#\n..G\n") == refusal
    expect read_file("lesson.html") == lesson
  })
}

test "the maze's text is found deep inside an earlier key or picture" with scenarios {
  with_tool(() => {
    earlier = run_command(each("maze --trace", "maze")).stdout

    // The maze lies across the end of a chunk, whichever power of two that is.
    for power in 12..=20 {
      lesson = earlier.first_bytes(4000).pad_end((1 << power) - 5) + muddy_maze + earlier
      write_file("out", lesson)
      expect run_command("maze --trace -o out") == refusal
      expect read_file("out") == lesson
    }
  })
}

test "a byte-order mark isn't part of the maze's text" with scenarios {
  with_tool(() => {
    write_file("maze", concat([[0xEF, 0xBB, 0xBF], muddy_maze]))
    write_file("lesson", "Lesson one\n{muddy_maze}")
    expect run_command("maze --out lesson") == refusal
    expect read_file("lesson") == "Lesson one\n{muddy_maze}"
  })
}

test "a file is left alone if it has the maze's text in it, and only then, however it begins" (
  seed: u32,
  noise: List<u8>,
) with scenarios {
  var rng = random.new(seed)
  text = samples.random_lesson(seed).text
  options = "--out out --at 1 {each("", "--trace")}"
  with_tool(() => {
    // The program's own outputs are among the beginnings, whole and cut short.
    still = run_command("--at 1", input: text).stdout
    key = run_command("--trace", input: text).stdout
    for start in [still.bytes, key.bytes, text.bytes[1..], noise] {
      before = start.first_items([rng.below(9), start.size][rng.below(2)])
      lesson = concat([before, text, noise])
      write_file("out", lesson)
      expect run_command(options, input: text) == refusal
      expect read_file_bytes("out") == lesson

      // No maze has a question mark.
      other = concat([before, "?", text.replace("G", "?")])
      write_file("out", other)
      expect run_command(options, input: text).exit_code
        == if before.contains(text) { 2 } else { 0 }
    }
  })
}

// A maze that's saved during the run.

test "a maze is left alone whenever it's saved, but for the instant before the rename"
    with scenarios {
  command = each("maze", "maze --trace")
  earlier: Str? = each(none, "Some notes\n", empty_picture)
  saved = each("S.G", "{empty_picture}{muddy_maze}")
  with_tool(() => {
    output = run_command(command).stdout
    var outcomes = ""
    for operation in 1..=100 {
      main_host().edit_disk(disk => { _ = disk.files.swap_remove("out") })
      if earlier is some(text) { write_file("out", text) }
      (ran, interruption) = sim.pause_at_file_operation(
        operation,
        1m,
        () => run_command("{command} --out out"),
        _ => {
          found = (read_file("out"), other_files())
          write_file("out", saved)
          found
        },
      )

      (replaced, beside) = interruption else break
      expect other_files().is_empty()
      if ran == refusal {
        expect read_file("out") == saved
        outcomes.add("refused ")
      } else if replaced == output {
        expect ran.exit_code == 0 and read_file("out") == saved
        outcomes.add("after ")
      } else {
        // Nothing was left to write.
        expect ran.exit_code == 0 and beside == [copy output.bytes]
        outcomes.add("lost ")
      }
    }

    // The instant has two operations: a sync with nothing left to do, and the rename.
    expect outcomes.contains("refused lost lost after") and outcomes.count("lost") == 2
  })
}
