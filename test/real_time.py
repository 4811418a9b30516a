#!/usr/bin/env python3
"""Lets races play in Chromium, and compares the frames that it paints with stills, pixel for pixel."""
from helpers.chromium import Browser, Race, saved

# The size that README.md recommends, and the largest that it promises to play.
CLASSROOM = """
S.~#...##..~.#..#.~~
...~.............~.#
.~~..##~.~#..~~....#
...##...#.....#~....
~#.~..~....~.#~~#~..
..~.......##.....~##
~.~#...#..#......#..
......~..#~...#.##..
~#..#...#..~~.~.~#..
.~.~~..~~#....#...#.
..~~...~#..#~~.~#.~.
#..~.##~...~#~~....G
"""
LARGEST = """
S.~#...##..~.#..#.~~...~......
.......~.#.~~..##~.~#..~~....#
...##...#.....#~....~#.~..~...
.~.#~~#~....~.......##.....~##
~.~#...#..#......#........~..#
~...#.##..~#..#...#..~~.~.~#..
.~.~~..~~#....#...#...~~...~#.
.#~~.~#.~.#..~.##~...~#~~.....
~#~.##.....~.~..#~.#..~..~....
#.~.~~....#..~.....~~~..#~.##.
.....~.##~....~~............#.
#.~..#.~.#~~...~.~.~..~~~~##..
.##..~~..~.....#.......~..#...
.#.##......~~.#...~.#~.#~.##.~
~~.....#.##...#.~~#.~~.#~##.~~
.~....~~.#....#....##~......##
~~..~#....~.#.~#~............#
#.#.....~~.~.~.#~..#......~.#~
#.####.##~#~#~#..#~..~....#..#
..~#.##..~..~...#.##~.#...#~..
~#~.~#..##.#.~.~##....#.#.##..
......~..#~~#.~.#......~...#..
~~.#~...~.~#.~..#....~~..~....
.###~#.#~#..~..#......~.#####.
~.~~~..~..~.....#~...~...#..#~
~......#~..#.~#~#.~~........~#
....#...~...~.~~~~~~~...~###.~
#..~...#.~..#......#...~#.~..~
#.~.~~.#.~##~~..##...~#..~...#
...~#~.....~~.#.....~.#~#...~G
"""

def in_an_image(picture):
    return saved(f'<img src="{saved(picture)}" height="600">', ".html")


with Browser() as browser:
    for maze in CLASSROOM, LARGEST:
        race = Race(browser, maze, "--bites 3", range(1, 9))
        race.check(race.play(saved(race.draw())), paused_tick=3, pause=6)

    # No script runs in an image, so nothing waits for a slow browser. Long ticks make up for that.
    race = Race(browser, "S9G\n...\n", "--tick 1s --pause 2s", range(1, 5), page=in_an_image)
    race.check(race.play(in_an_image(race.draw())), paused_tick=2, pause=2)
