#!/usr/bin/env python3
"""Crosses each way to pass a maze in with each place to send its picture or its answer key. A maze
is never harmed, and they go anywhere else."""
import os, pty, subprocess, sys, tempfile
from pathlib import Path
from helpers import program

MAZE = b"S9G\n.#.\n...\n"
PICTURE = program.run(MAZE.decode()).stdout
KEY = program.run(MAZE.decode(), "--trace").stdout

# Each has what the file called maze holds, and a command that reads it.
WAYS_IN = [
    (MAZE, "cornrace maze"),
    (MAZE, "cornrace < maze"),
    (MAZE, "cornrace - < maze"),
    (MAZE, "cornrace <> maze"),
    (MAZE, "cornrace /dev/stdin < maze"),
    (MAZE, "cornrace /dev/fd/3 3< maze"),
    (MAZE, "cat maze | cornrace"),
    (MAZE, "cat maze | cornrace /dev/fd/3 3<&0"),
    (MAZE, "mkfifo pipe; cat maze > pipe & cornrace pipe"),
    (MAZE.replace(b"9", b"~"), "tr '~' 9 < maze | cornrace"),
    (b"Lesson one\n" + MAZE, "exec < maze; read -r _; cornrace"),
    (b"<Lesson one>\n" + MAZE, "tail -n +2 maze | cornrace"),
    (b"Tick by tick\n" + MAZE, "tail -n +2 maze | cornrace"),
]

ONTO_A_MAZE = [
    "-o maze", "-o link", "-o hard_link", "-o other_maze",
    ">> maze", "1<> maze", "-o /dev/stdout >> maze", ">> other_maze",
]

# Each has what the file called out holds before, if it exists, and after.
ELSEWHERE = [
    ("-o out", None, PICTURE),
    ("-o out", b"", PICTURE),
    ("-o out", b"Some notes\n", PICTURE),
    ("-o out", b"SOG\n", PICTURE),
    ("-o out", PICTURE + b"\n", PICTURE),
    ("> out", PICTURE + b"\n", PICTURE),
    (">> out", b"Some notes\n", b"Some notes\n" + PICTURE),
    ("-o /dev/stdout >> out", PICTURE, PICTURE + PICTURE),
    ("-o /dev/fd/1 > out", None, PICTURE),
    ("-o /dev/fd/4 4> out", None, PICTURE),
    ("-o /dev/fd/4 4>&1 | cat > out", None, PICTURE),
    ("-o /proc/self/fd/1 > out", None, PICTURE),
    ("-o /dev/null", None, None),
    ("| cat > out", None, PICTURE),
    ("-o out", KEY, PICTURE),
    ("--trace -o out", PICTURE, KEY),
    ("--trace >> out", KEY, KEY + KEY),
]

problems = []


def check(command, maze, exit_code, before=None, after=None):
    with tempfile.TemporaryDirectory(dir=".") as name:
        folder = Path(name)
        mazes = {"maze": maze, "other_maze": b"G#\r\n~S\r\n"}
        for file, text in mazes.items():
            (folder / file).write_bytes(text)
        os.symlink("maze", folder / "link")
        os.link(folder / "maze", folder / "hard_link")
        out = folder / "out"
        if before is not None:
            out.write_bytes(before)

        run = subprocess.run(
            program.in_shell(command),
            cwd=folder, stdin=subprocess.DEVNULL, capture_output=True, text=True, timeout=30,
        )
        mazes["hard_link"] = maze
        if any((folder / file).read_bytes() != text for file, text in mazes.items()):
            problems.append(f"{command}: a maze was changed")
        elif run.returncode != exit_code or ("would overwrite" in run.stderr) != (exit_code == 2):
            problems.append(f"{command}: exited with {run.returncode}: {run.stderr}")
        elif (out.read_bytes() if out.exists() else None) != after:
            problems.append(f"{command}: out has the wrong contents")


def check_terminal(command):
    """A maze that's typed is in no file, so its picture can go to the same terminal."""
    keyboard, terminal = pty.openpty()
    os.write(keyboard, MAZE + b"\x04")
    run = subprocess.Popen(program.in_shell(command), stdin=terminal, stdout=terminal, stderr=terminal)
    os.close(terminal)
    screen = b""
    try:
        while chunk := os.read(keyboard, 65536):
            screen += chunk
    except OSError:  # That's how Linux says that the program has closed the terminal.
        pass
    if run.wait() != 0 or PICTURE not in screen.replace(b"\r\n", b"\n"):
        problems.append(f"{command} on a terminal: {screen[-100:]}")


for maze, way_in in WAYS_IN:
    for way_out in ONTO_A_MAZE:
        check(f"{way_in} {way_out}", maze, 2)
        check(f"{way_in} --trace {way_out}", maze, 2)
    for way_out, before, after in ELSEWHERE:
        check(f"{way_in} {way_out}", maze, 0, before, after)

# A handout can't be made by printing after the maze, but can in README.md's way.
check("(cat maze; cornrace maze --trace) > out", MAZE, 2, None, MAZE)
check("cornrace maze --trace | cat maze - > out", MAZE, 0, None, MAZE + KEY)

# A link to standard output is written to without a warning.
check('ln -s /dev/stdout screen; cornrace maze -o screen > out 2> err; test "$(wc -l < err)" = 4', MAZE, 0, None, PICTURE)

for way_in in "cornrace", "cornrace /dev/stdin":
    for way_out in "", "-o /dev/stdout":
        check_terminal(f"{way_in} {way_out}")

sys.exit("\n".join(problems) or None)
