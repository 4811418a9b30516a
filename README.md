# cornrace

cornrace helps an instructor teach route finding, by setting three cows loose in a corn maze. One
searches breadth-first, one by Dijkstra's method and one by A*. The maze has muddy squares that cost
more to cross, and each cow may eat through a few of its walls.

The command writes an animated SVG of the race, which plays in a web browser. Each search has a
lane, with its waiting list and a map for each number of bites used, which is called a layer. At
each tick, every cow takes one square from her list. The race pauses at the first choice where the
cows disagree, and says why each chose as she did.

## Drawing a race

Build the command, and race through the sample maze with two bites for each cow:

    stet build -o out/cornrace
    out/cornrace mazes/farm.txt --bites 2 --out out/farm.svg

It prints the results to standard error:

    Breadth-first: cost 30, 14 steps, 2 bites, after 114 ticks
    Dijkstra:      cost 14, 14 steps, 2 bites, after 73 ticks
    A*:            cost 14, 14 steps, 2 bites, after 29 ticks
    They first disagree at tick 2: Breadth-first takes B3, Dijkstra takes A4, A* takes A2.

Open out/farm.svg in a browser. It plays once and stays on the result, so reload it to play it
again. If you name no files, the command reads the maze from standard input and prints the SVG.

| Option | Meaning | Default |
|-|-|-|
| `-b`, `--bites N` | how many walls a cow may eat through | 0 |
| `-o`, `--out FILE` | where to save the SVG or the answer key | print it |
| `--at WHEN` | the moment or the stretch to show, such as `40`, `end`, `40-60` or `40-end` | `1-end` |
| `--trace` | give the answer key instead of the picture | |
| `--tick TIME` | how long each tick is shown, from 1ms to 1h | 400ms |
| `--pause TIME` | how much longer the first disagreement is shown, up to 1h | 6s |

| Exit code | Meaning |
|-|-|
| 0 | The race was run, even if the goal is unreachable. |
| 1 | The maze has a mistake. |
| 2 | An option is wrong, `--at` is past the last tick, the maze can't be read, or the output would overwrite a maze. |
| 3 | The picture or the answer key can't be written. |
| 141 | The pipe that it was printing to closed early. |

## Writing a maze

A maze is a rectangle of text, like mazes/farm.txt below. Every line that isn't blank is a row, even
a ruler of digits. Cows step right, down, left or up, and never off the edge, so it needs no border.

    ...#....#...
    .#.#.##.#.#G
    S~~~~#..#.#.
    .#~~~#.~~.#.
    .#.#.#.~~##.
    ...#...#....

| Symbol | Square | Cost to step onto it |
|-|-|-|
| `S`, `G` | the start and the goal, one of each | 1 |
| `.` or `1` | path | 1 |
| `0` | boardwalk | 0 |
| `~` | mud | 5 |
| `2` to `9` | mud | that number |
| `#` | corn | 1, and a bite |

## How the cows choose

Each waiting square has a rank. Breadth-first ranks by steps, so she ignores mud and boardwalks. Her
list is a plain queue, and she may eat corn that saves no steps. Dijkstra ranks by the cost so far,
and A* adds an estimate of the cost that's left. Among equal ranks, those two take the square with
the fewest bites used, so they eat no corn that they could walk around at the same cost.

A*'s estimate is the rows plus the columns between a square and the goal. So that it's never too
high, she takes off 1 for each smaller distance from the goal at which the maze has a boardwalk.

## Stills, stretches and the answer key

    out/cornrace mazes/farm.txt --bites 2 --at 2 --out out/slide.svg
    out/cornrace mazes/farm.txt --bites 2 --at 25-40 --out out/replay.svg
    out/cornrace mazes/farm.txt --bites 2 --at 3 --trace

A moment is a tick's number, or `end` for the finished race. One moment gives a still for a slide,
with no animation or hidden parts. A stretch includes both its ends. It starts at once with what
earlier ticks left, pauses only if it includes the first disagreement, and stays on its last moment.
The results always cover the whole race, and `--tick` and `--pause` affect only animations.

The answer key has a block like this for each unfinished search at each tick:

    Tick 3, Breadth-first
      waiting: A4 at 1, A2 at 1, C3 at 2, B4 with 1 bite at 2, B2 with 1 bite at 2
      takes A4 before A2: it joined the list first
      B4 with 1 bite at 2 is no better than B4 with 1 bite at 2
      A5 at 2 joins

`waiting` is her whole list, with each square's rank. `takes` compares her square with the next in
line, or at the paused tick gives the pause's reason. Unless she took the goal, each neighbor but
the one that she came from then gets a line. It joins, or replaces a longer way in its layer, or is
corn when no bite is left, or is no better than the shortest known way with as few bites or fewer.
The moment `end` gives each search's route, or says `unreachable`.

## Limits

**Size.** Mazes of up to about 20 by 12 squares read best, though there's no limit.
- With 3 bites, 30 by 30 squares make an SVG of 11 MB, which takes Chromium about 7 seconds to open,
  or an answer key of 17 MB. At 200 by 200, the whole key is 15 GB, so pick a stretch of it.
- Many bites on a huge maze take minutes, with nothing printed meanwhile, and can use up the memory.

**Playing.** Opened by itself, an animation is blank until it has loaded, which takes longer the
larger it is. It then starts without a click, and shows every tick and the whole pause. A small
script in it holds the race back whenever the browser falls behind or the tab is out of sight. Some
upload sites strip or refuse scripts. A still has none.
- With a `--tick` under 100ms, ticks can be skipped.
- As an `<img>`, or where scripts are blocked, the race plays but nothing holds it back. A large one
  can then lose its first ticks and most of its pause, so open it by itself or show a short stretch.
- Where scripts are blocked, the last moment can show just before the page finishes loading.
- A viewer that can't animate shows the last moment.

**Pasting.** A picture's text can be pasted into a web page, beside any other pictures or a copy of
itself. They all start when the page has loaded. A pasted picture's styles, such as `.title` and
`.note`, also apply to the page around it.

**Overwriting.** The command never writes to a file that's a maze, or that has the given maze's text
in it, byte for byte. It checks before the race, and again just before it replaces the file or
starts to print. `--out` replaces any other file, even a draft maze with a typo.
- It can't protect a maze that's saved in the instant after the last check, or that's saved to
  standard output's file once printing has begun.
- Nor can it protect a file that becomes a maze only when a pipe rewrites it, or a maze that the
  shell empties before the command starts, as with `> maze`.
- An interrupted save leaves the old file as it was, but may leave a hidden one beside it, whose
  name ends in `.saving~`.
- Printing after a maze in the same file is refused. To make a handout, let `cat` do the writing:

      out/cornrace mazes/farm.txt --trace | cat mazes/farm.txt - > out/handout.txt

## What's proved, and what's only tested

`stet prove` checks the proofs, and `stet test --scripts` runs the tests in src/ and test/.

These are proved of the searches, for every maze and number of bites:
- Every search ends without a panic, and takes no square twice in one layer.
- At each tick a search takes exactly one square, with the lowest rank on its list, and the rest go
  on waiting. It takes nothing after the goal.
- A square joins a layer's list only by a shorter way than every way to it that's waiting or has
  been taken with as few bites or fewer. When Dijkstra takes a square, every walk to it with fewer
  bites costs more.
- A route leads from the start to the goal through neighboring squares, visits none twice, and uses
  no more bites than allowed. Its cost and bites are those of the squares that it steps onto.
- No allowed route is cheaper than Dijkstra's or A*'s, or as cheap with fewer bites. None has fewer
  steps than breadth-first's.
- A search ends without a route exactly when there's no allowed route.
- A*'s estimate is the one that's described above.

These are proved of the rest, apart from numbers that overflow 64 bits, where the command panics:
- A maze that's accepted is a rectangle, with the ground, the start and the goal that its symbols
  stand for.
- The pause is at the first tick where the searches' choices differ, and there's none only if they
  never do. All the other ticks last equally long.
- A stretch's clock starts at 0. In a still or a stretch, a shape is due to be shown exactly when
  it's due in the whole race, and nothing is due to change after the last moment.
- The layout has room for just the layers that were recorded. No two squares of a lane overlap, and
  each is inside its lane and clear of the waiting list.
- Before it's put into words, what the answer key finds about each neighbor is true, covers just the
  neighbors described above, and accounts for the cow's next list.
- A run saves or prints once at most, and checks the file first. A save checks again once the output
  is on the disk.

Nothing is proved of how a race is written out, as SVG or as words. These are only tested:
- The pictures, answer keys and results are read back and compared with a separate, plain search, on
  generated mazes of up to 8 by 7 squares and some harder ones. That covers the order of ties, the
  recorded lists and the reasons for a cow's choice too.
- Chromium plays races in real time, on up to 30 by 30 squares with 3 bites, and paints pictures
  that share a page. Its pixels show that no route or ring hides a label. No other browser or slide
  program is tried, and the colors and the sprites' art are only checked for accidental changes.
- The tests check the options, which texts are accepted as mazes, and that the check before writing
  recognizes a maze or its text.
- On 200 by 200 squares, a still or ten ticks of the key take no longer than the whole animation.

The ranges of the options, and the indexes and arithmetic of reading and drawing, are checked at run
time.
