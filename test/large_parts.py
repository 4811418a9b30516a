#!/usr/bin/env python3
"""On 200 by 200 squares with 3 bites, a still and ten ticks of the key take no longer than the
whole animation. Each of the key's long lists follows from the one before, and matches the still."""
import os, re
from helpers.mazes import large_maze
from helpers.program import run

MAZE = large_maze(200, "......###~~9")


def seconds(options=""):
    """Runs the command, with its output going to the file out, or nowhere if it's the animation."""
    with open("out" if options else os.devnull, "w") as out:
        before = os.times()
        run(MAZE, f"--bites 3 {options}", stdout=out)
        after = os.times()
    return after.children_user + after.children_system - before.children_user - before.children_system


def quick_output(options):
    """The machine may be busy for a while, so this has three tries."""
    assert any(seconds() >= seconds(options) for _ in range(3)), f"{options} is too slow"
    with open("out") as out:
        return out.read()


# This is late in the race, where running the searches a second time would be too slow.
key = quick_output("--trace --at 130000-130009")
still = quick_output("--at 130000")

counts = []
for title in "Breadth-first", "Dijkstra", "A*":
    blocks = re.findall(rf"Tick \d+, {re.escape(title)}\n  waiting: (.*)\n((?:  .*\n)*)", key)
    assert len(blocks) == 10, title
    counts.append(f"{len(blocks[0][0].split(', ')):,}")
    for (waiting, lines), (following, _) in zip(blocks, blocks[1:]):
        replaced = re.findall(r" replaces (.*)", lines)
        kept = [entry for entry in waiting.split(", ")[1:] if entry not in replaced]
        joined = re.findall(r"  (.*) (?:joins|replaces)", lines)
        assert sorted(following.split(", ")) == sorted(kept + joined), title

assert re.findall(r">([\d,]+) squares<", still) == counts, counts
