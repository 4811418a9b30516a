#!/usr/bin/env python3
"""A maze with no boardwalk gives the same picture, answer key and summary, byte for byte, as it did
before there were boardwalks. The digests were taken from that build."""
import hashlib, os, subprocess, sys

FARM = "...#....#...\n.#.#.##.#.#G\nS~~~~#..#.#.\n.#~~~#.~~.#.\n.#.#.#.~~##.\n...#...#....\n"
RACES = [
    (FARM, "--bites 2", "825e5518f0b08b4d"),
    (FARM, "--bites 2 --at 2", "aa6cd0205f88ca76"),
    (FARM, "--bites 2 --at 25-40", "c3d35c25e213b515"),
    (FARM, "--bites 2 --trace", "3a257902961b395e"),
    ("S12345\nG~9876\n", "", "0bb306e9f9a3b4ee"),
    ("S12345\nG~9876\n", "--trace", "bf903c63cd8e3bd0"),
    ("S.#.#.\n.9#.#G\n", "--bites 1", "cf5b803556ba21f3"),
    ("S.#.#.\n.9#.#G\n", "--bites 1 --trace", "a375e0bf3d456cfe"),
]

problems = []
for maze, options, expected in RACES:
    run = subprocess.run(
        [os.environ["PROGRAM"], *options.split()], input=maze.encode(), capture_output=True, check=True
    )
    digest = hashlib.sha256(run.stdout + run.stderr).hexdigest()[:16]
    if digest != expected:
        problems.append(f"{maze!r} {options}: expected {expected}, but got {digest}")

sys.exit("\n".join(problems) or None)
