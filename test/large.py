#!/usr/bin/env python3
"""Races through mazes far larger than a lesson needs, with and without boardwalks, and checks the
results against a textbook search of every pair of square and bites."""
import heapq, re, subprocess
from helpers.mazes import large_maze
from helpers.program import run

SIDE, BITES = 100, 3


def least(rows, prices):
    """The least distance to the goal, and the fewest bites that it can be had with."""
    waiting, seen = [(0, 0, 0, 0)], set()
    while True:
        distance, bites, row, column = heapq.heappop(waiting)
        if bites > BITES or (row, column, bites) in seen:
            continue
        if rows[row][column] == "G":
            return distance, bites
        seen.add((row, column, bites))
        for r, c in (row + 1, column), (row - 1, column), (row, column + 1), (row, column - 1):
            if 0 <= r < SIDE and 0 <= c < SIDE:
                symbol = rows[r][c]
                step = (distance + prices.get(symbol, 1), bites + (symbol == "#"), r, c)
                heapq.heappush(waiting, step)


def check(symbols):
    maze = large_maze(SIDE, symbols)
    rows = maze.split()
    summary = run(maze, f"--bites {BITES}", stdout=subprocess.DEVNULL, timeout=60).stderr.decode()
    breadth_first, dijkstra, a_star = (
        [int(number) for number in found]
        for found in re.findall(r"cost (\d+), (\d+) steps, (\d+) bites?", summary)
    )
    assert breadth_first[1] == least(rows, {})[0], summary
    cheapest = least(rows, {"~": 5, "9": 9, "0": 0})
    assert (dijkstra[0], dijkstra[2]) == (a_star[0], a_star[2]) == cheapest, summary
    assert max(breadth_first[2], dijkstra[2], a_star[2]) <= BITES, summary


check("......###~~9")
check("......###~~9" * 20 + "0")
check("...###~9000000")
