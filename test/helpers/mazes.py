"""Mazes that several scripts use."""
import random
from pathlib import Path

FARM = (Path(__file__).resolve().parents[2] / "mazes" / "farm.txt").read_text()


def large_maze(side, symbols):
    """A square of these symbols, the same each time, with the start and goal in opposite corners."""
    choose = random.Random(1).choice
    rows = [[choose(symbols) for _ in range(side)] for _ in range(side)]
    rows[0][0], rows[-1][-1] = "S", "G"
    return "\n".join(map("".join, rows))
