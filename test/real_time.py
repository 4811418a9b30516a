#!/usr/bin/env python3
"""Lets races play in Chromium, and compares the frames that it paints with stills, pixel for pixel."""
from chromium import Browser, Race, saved

# The size that README.md recommends, and the largest that it promises to play.
CLASSROOM = """
S.~#...##..~.#..#.~~
...~.............~.#
.~~..##~.~#..~~....#
...##...#.....#~....
~#.~..~....~.#~~#~..
..~.......##.....~##
~.~#...#..#......#..
......~..#~...#.##..
~#..#...#..~~.~.~#..
.~.~~..~~#....#...#.
..~~...~#..#~~.~#.~.
#..~.##~...~#~~....G
"""
LARGEST = """
S.~#...##..~.#..#.~~...~......
.......~.#.~~..##~.~#..~~....#
...##...#.....#~....~#.~..~...
.~.#~~#~....~.......##.....~##
~.~#...#..#......#........~..#
~...#.##..~#..#...#..~~.~.~#..
.~.~~..~~#....#...#...~~...~#.
.#~~.~#.~.#..~.##~...~#~~.....
~#~.##.....~.~..#~.#..~..~....
#.~.~~....#..~.....~~~..#~.##.
.....~.##~....~~............#.
#.~..#.~.#~~...~.~.~..~~~~##..
.##..~~..~.....#.......~..#...
.#.##......~~.#...~.#~.#~.##.~
~~.....#.##...#.~~#.~~.#~##.~~
.~....~~.#....#....##~......##
~~..~#....~.#.~#~............#
#.#.....~~.~.~.#~..#......~.#~
#.####.##~#~#~#..#~..~....#..#
..~#.##..~..~...#.##~.#...#~..
~#~.~#..##.#.~.~##....#.#.##..
......~..#~~#.~.#......~...#..
~~.#~...~.~#.~..#....~~..~....
.###~#.#~#..~..#......~.#####.
~.~~~..~..~.....#~...~...#..#~
~......#~..#.~#~#.~~........~#
....#...~...~.~~~~~~~...~###.~
#..~...#.~..#......#...~#.~..~
#.~.~~.#.~##~~..##...~#..~...#
...~#~.....~~.#.....~.#~#...~G
"""

with Browser() as browser:
    for maze in CLASSROOM, LARGEST:
        race = Race(browser, maze, "--bites 3", range(1, 9))
        race.check(race.play(saved(race.draw())), paused_tick=3, pause=6)
