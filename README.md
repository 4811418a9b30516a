# cornrace

Sets three cows loose in a corn maze, to teach route finding. One searches breadth-first, one by
Dijkstra's method and one by A*. The command writes an animated SVG of the race, which plays in a
web browser. Each search has a lane, with its waiting list and a map for each number of bites used.
The race pauses at the first choice where the cows disagree, and says why each chose as she did.
It can also give a still of one tick, a stretch of the race, or an answer key as text.

Dijkstra and A* take the lowest rank, and among equal ranks the square with the fewest bites used,
so their routes eat no corn that they could walk around at the same cost. Breadth-first stays a
plain queue, as it's taught, so she may still eat corn that saves no steps.

## Running it

    stet build -o out/cornrace
    out/cornrace mazes/farm.txt --bites 2 --out out/farm.svg

Open out/farm.svg in a browser. It plays once and stays on the result, so reload it to play it
again. The results also go to standard error:

    Breadth-first: cost 30, 14 steps, 2 bites, after 114 ticks
    Dijkstra:      cost 14, 14 steps, 2 bites, after 73 ticks
    A*:            cost 14, 14 steps, 2 bites, after 29 ticks
    They first disagree at tick 2: Breadth-first takes B3, Dijkstra takes A4, A* takes A2.

With no files named, it reads standard input and prints the SVG. This goal is unreachable:

    printf 'S.#.#.\n.9#.#G\n' | out/cornrace --bites 1 --tick 1s > out/stuck.svg

| Option | Meaning | Default |
|-|-|-|
| `-b`, `--bites N` | how many walls a cow may eat through | 0 |
| `-o`, `--out FILE` | where to save the SVG or the answer key | print it |
| `--at WHEN` | the moment or the stretch to show, such as `40`, `end`, `40-60` or `40-end` | `1-end` |
| `--trace` | give the answer key instead of the picture | |
| `--tick TIME` | how long each tick is shown, from 1ms to 1h | 400ms |
| `--pause TIME` | how much longer the first disagreement is shown, up to 1h | 6s |

It exits with 0 when it has drawn a race, even to an unreachable goal, with 1 for a mistake in the
maze, with 2 for a wrong option, a tick past the race's last, an unreadable maze or output that
would overwrite a maze, and with 3 if it can't write the picture or the answer key. A pipe that
closes early ends it quietly, with 141.

## Stills, stretches and the answer key

    out/cornrace mazes/farm.txt --bites 2 --at 2 --out out/slide.svg
    out/cornrace mazes/farm.txt --bites 2 --at 25-40 --out out/replay.svg
    out/cornrace mazes/farm.txt --bites 2 --at 3 --trace

A moment is a tick's number, or `end` for the finished race. One moment gives a still, with no
animation or hidden parts, for a slide. A stretch includes both its ends. It starts at once with
what earlier ticks left, pauses only if it includes the first disagreement, and stays on its last
moment. The summary always covers the whole race, and `--tick` and `--pause` affect only animations.

The answer key has a block for each unfinished search at each tick:

    Tick 3, Breadth-first
      waiting: A4 at 1, A2 at 1, C3 at 2, B4 with 1 bite at 2, B2 with 1 bite at 2
      takes A4 before A2: it joined the list first
      B4 with 1 bite at 2 is no better than B4 with 1 bite at 2
      A5 at 2 joins

`waiting` is her whole list, with each square's rank. `takes` compares her square with the next in
line, or at the paused tick gives the pause's reason. Unless she took the goal, each neighbor but
the one that she came from then gets a line. It joins, or replaces a longer way that was waiting in
its layer, or is corn when no bite is left, or is no better than the shortest known way with as few
bites or fewer. The moment `end` gives each search's route, or says `unreachable`.

Whole lists make a long key: 30 by 30 squares with 3 bites made 17 MB, and 200 by 200 made 15 GB in
a minute and a half. At that size, a still or ten ticks of the key took under 3 seconds, and the
whole animation about 4.

## What's never overwritten

Neither a picture nor an answer key is written to a file that's a maze, or that has the given maze's
text in it, byte for byte. The command exits with 2, and leaves the file as it was. It looks before
the race, and again just before it replaces the file or starts to print. That can't cover:
- a maze that's saved in the instant between the last look and the replacing, which is after all
  the output is on the disk
- a maze that's saved to the file that standard output goes to, once the printing has begun
- a file that becomes a maze only when a pipe rewrites it
- a maze that the shell empties before the command starts, as with `> maze`

`--out` replaces any other file, even a draft maze with a typo. A save that's interrupted leaves the
old file as it was, but may leave a hidden one beside it, whose name ends in `.saving~`.

Printing after a maze in the same file is refused, as in `(cat maze; cornrace maze --trace) > both`.
To make a handout of a maze and its key, let `cat` do the writing:

    out/cornrace mazes/farm.txt --trace | cat mazes/farm.txt - > out/handout.txt

## Writing a maze

A maze is a rectangle of text, with a line for each row. Cows step right, down, left or up, and
never off the edge, so it needs no border. Every line that isn't blank is a row, even a ruler of
digits.

    ...#....#...
    .#.#.##.#.#G
    S~~~~#..#.#.
    .#~~~#.~~.#.
    .#.#.#.~~##.
    ...#...#....

| Symbol | Square | Cost to step onto it |
|-|-|-|
| `S`, `G` | the start and the goal, one of each | 1 |
| `.` or `1` | path | 1 |
| `0` | boardwalk | 0 |
| `~` | mud | 5 |
| `2` to `9` | mud | that number |
| `#` | corn | 1, and a bite |

A boardwalk is still a step and a tick, and breadth-first ignores it as she ignores mud. So here she
goes straight, at a cost of 3, while the others go the long way round for 1:

    S..G
    0##0
    0000

A* mustn't overestimate what's left, so she counts only the steps that no boardwalk could make free.
From a square that's 5 steps from the goal, a cow has to step onto squares that are 4, 3, 2, 1 and 0
steps from it. A* counts 1 for each of those distances at which the maze has no boardwalk. The more
distances have one, the more she searches like Dijkstra.

Mazes of up to about 20 by 12 squares read best. There's no limit, but the SVG grows by some 4 KB a
tick: 30 by 30 squares with 3 bites made 11 MB, which took Chromium about 7 seconds to open. Far
beyond that, the searches slow down too: 120 by 120 squares with 99 bites took about 20 seconds.
Many bites on a huge maze take minutes, and nothing is printed meanwhile.

## Playing a picture

Opened by itself, an animation or a stretch is blank until it has loaded. It then starts without a
click, and shows every tick in order and the whole pause. A small script in the picture holds the
race back whenever the browser falls behind, so a slow machine plays it more slowly, and a tab
that's out of sight waits. A viewer that can't animate shows the last moment. The limits are:
- That's tested in Chromium, at the default speed, on up to 30 by 30 squares with 3 bites. Larger
  races are held back in the same way, but take ever longer to open.
- With a `--tick` under 100ms, ticks can be skipped.
- As an `<img>` in a page, or where scripts are blocked, the race still plays, but nothing holds it
  back. A large one can then lose its first ticks: as an image, 30 by 30 lost tick 2 and most of its
  pause. For a class, open it by itself, or show a short stretch.
- Where scripts are blocked, the last moment can show between the end of the picture's text and the
  end of loading. That's an instant for a file by itself, but can be longer in a slow page.

A picture's text can also be pasted into a web page. It looks and plays as it does by itself,
whatever other pictures are there, and even if it's there twice. They all start when the page has
loaded.

## What's proved, and what's tested

Proved of the searches, for every maze and number of bites:
- Every search ends, and can't panic, though a huge maze can still use up the memory. It takes no
  square twice in one layer, so it has at most one tick for each square of each allowed layer.
- At each tick a search takes exactly one square, with the lowest rank on its waiting list. The
  rest go on waiting. It takes nothing after the goal.
- A square joins a layer's list only if the new way to it is shorter than every known way with as
  few bites or fewer. A way is known if it's waiting or has been taken.
- A route leads from the start to the goal through neighboring squares, visits none twice, and uses
  no more bites than allowed. Its bites are the corn squares on it. Its cost is the sum for the
  squares that it steps onto, so the start isn't counted, and each boardwalk counts as 0.
- No allowed route is cheaper than Dijkstra's or A*'s, so their costs are equal. None has fewer
  steps than breadth-first's.
- Of the cheapest allowed routes, none uses fewer bites than Dijkstra's or A*'s, so their bites are
  equal too.
- When Dijkstra takes a square in a layer, every walk to it with fewer bites costs more.
- A search ends without a route exactly when there's no allowed route.
- A*'s estimate is the one that's described above. With no boardwalk, it's all the steps left.

Proved of what the answer key finds about neighbors, before that's put into words:
- Unless the cow took the goal, it explains each neighbor of her square but the one that she came
  from, and no other square.
- What it finds about a neighbor is true:
  - A way that joins the list, or replaces another, is shorter than every known way with as few
    bites or fewer. What it replaces was waiting in the same layer.
  - Corn is refused only when no bite is left.
  - A way that's "no better" is at least as long as the one that it's compared with. That one is the
    shortest known way with as few bites or fewer, and of those the one with the fewest bites.
- Her next list is the last one, less the square taken and those replaced, plus those that joined or
  replaced them.

Proved of the maze, the clock and the layout:
- A maze that's accepted is a rectangle. Each square has the ground that its symbol stands for, and
  the start and the goal are at an `S` and a `G`. Which texts are accepted is only tested.
- The pause is at the first tick where the searches' choices differ, and there's none only if they
  never do. All the other ticks last equally long.
- A stretch's clock starts at 0. At each moment of a still or a stretch, a shape is due to be shown
  exactly when it's due in the whole race. Nothing is due to change after a stretch's last moment,
  or at all in a still.
- The layout has room for each layer up to the highest in the recorded waiting lists, and no more.
  No two squares of a lane overlap, and each is inside its lane and clear of the waiting list.

The proofs of the clock and the layout leave out numbers that overflow 64 bits, where the command
would panic.

Nothing is proved of how all this is written out, as SVG or as words. Nor is the reason that's
given for a cow's choice. These are only tested:
- **The picture and the printed results.** The tests read the SVG back without the code that drew
  it, on generated mazes of up to 8 by 7 squares and 9 bites, and on some harder ones.
  - The drawn maze and its labels are compared with the given text (src/maps.tests).
  - Maps, lists and lanes don't overlap, with up to 31 layers (src/layout.tests).
  - Each drawn route is walked over the text, and has the cost, steps and bites that its card and
    the summary give (src/routes.tests).
  - Each frame's lists, ranks, cows, tracks, clock and pause match a plain search's
    (src/frames.tests).
  - Each frame of a still or a stretch has the same shapes as the whole animation's, in the same
    order (src/timeline.tests).
  - One race is played in Chromium. At the end of four more, its pixels show that no route or arc
    touches a label, and at three pauses that the ring doesn't (test/labels.py). Colors, the
    sprites' art, other browsers and slide programs aren't checked.
- **Playing in real time.** The frames that Chromium paints are compared with stills: the first
  eight ticks of 20 by 12 and 30 by 30 squares, a small race as an `<img>` (test/real_time.py), and
  three random races to their ends, while the browser is stalled (test/stalls.py). Nothing is
  painted before the first moment, even of a picture that arrives in pieces (test/opening.py).
- **Pictures that share a page.** Each finds its own sprites, on generated pages
  (src/picture.tests). Two pages are painted in Chromium (test/pasted.py).
- **The answer key's words and order, its `takes` lines, and that it tells the picture's race,**
  against the same plain search (src/answer_key.tests).
- **That a maze with no boardwalk gives the same output as before there were any,** in eight runs
  on three mazes. Keys and summaries have the same bytes, and pictures the same shapes at the same
  times (test/digests.py).
- **That a still or ten ticks of the key take no longer than the animation,** on one maze of 200 by
  200 squares with 3 bites (test/large_parts.py).
- **The order of ties, the reasons at the pause, and the lists that are recorded at each tick,**
  against that plain search (src/model.tests).
- **The options, and refusing to overwrite a maze.** It's proved only that a run saves or prints
  once at most, that it checks the file first, and that a save checks again once the output is on
  the disk. It's tested that the check recognizes a maze (test/overwrite.py), finds the maze's text
  after any beginning, leaves an unreadable file alone, and notices a maze that's saved before any
  of a run's file operations but the last instant's (src/main.tests, test/saved_meanwhile.py).

Checked at run time: the ranges of the options, and the indexes and arithmetic of reading and
drawing.
