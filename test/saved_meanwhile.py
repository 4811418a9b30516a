#!/usr/bin/env python3
"""A maze that's saved under the output's name, while a large race is run or written, is left alone."""
import os, subprocess, tempfile, time
from pathlib import Path
from helpers.mazes import large_maze
from helpers.program import in_shell

Path("big").write_text(large_maze(200, "..#~0"))


def check(options, culprit, is_due):
    folder = Path(tempfile.mkdtemp(dir="."))
    run = subprocess.Popen(
        in_shell(f"cornrace ../big {options}"), cwd=folder, stderr=subprocess.PIPE, text=True
    )
    start = time.time()
    while not is_due(folder, time.time() - start):
        assert run.poll() is None, f"{options}: it ended too soon"
        time.sleep(0.002)
    (folder / "new.txt").write_text("S.G")
    error = run.communicate(timeout=120)[1]
    assert (run.returncode, error) == (2, f"cornrace: {culprit} would overwrite a maze\n"), error
    assert os.listdir(folder) == ["new.txt"] and (folder / "new.txt").read_text() == "S.G", options


def is_racing(_, seconds):
    return seconds > 0.3


def is_writing(folder, _):
    return os.listdir(folder)


check("--bites 4 --at 2 --out new.txt", "--out", is_racing)
check("--bites 4 --at 2 >> new.txt", "printing", is_racing)
check("--bites 1 --out new.txt", "--out", is_writing)
check("--bites 1 --trace --at 1-20000 --out new.txt", "--out", is_writing)
