# Notes

## Open questions about the spec
- **Does eating corn cost anything but a bite?** The spec doesn't say. Here it costs 1, like a step
  on a path.
- **Is a square searched again in every layer?** Here it joins a layer's waiting list only if that
  beats every way to it that the search knows at that moment with as few bites or fewer. It stays
  there even if a way that's as short, with fewer bites, turns up later. So a layer can show squares
  where its extra bite doesn't help: on mazes/farm.txt with 2 bites, at tick 23, breadth-first takes
  B6 with 2 bites while B6 waits with 1 and with 0, all at 4 steps. A textbook that searches every
  pair of square and bites finds the same costs.
- **Should a cow save a bite when that costs her nothing?** Here bites break no ties, so she may eat
  a wall that she could walk around at the same cost. With one bite, on the rows `.S` and `G#`, all
  three eat B2 and pass over A1. Preferring fewer bites would stop that, but breadth-first's list
  would no longer be a plain queue.
- **Who has to disagree?** The race pauses once, at the first tick where the three searches don't
  all take the same square in the same layer. It doesn't pause again when the other two part.
- **Should `--out` replace a file that's neither a picture nor a maze?** Here it does, as most
  commands would. So `tr x '#' < draft | cornrace -o draft` loses the draft. It could replace only
  pictures instead.

## Rules that must always hold
1. Each tick shows exactly one square taken from each unfinished search's waiting list.
2. Dijkstra and A* finish with equal route costs, and no allowed route is cheaper. No allowed route
   has fewer steps than breadth-first's.
3. A route can really be walked from the start to the goal, costs what the picture says, and never
   uses more bites than allowed. It visits no square twice, so no cow eats one wall twice.
4. The goal is shown as unreachable if no allowed route reaches it, and only then.
5. The race pauses at the first choice where the searches disagree, and nowhere else.
6. The picture is never written to a file that's a valid maze, or that has the given maze's text in
   it, by `--out` or through standard output. That holds however the maze came in.
7. Every search ends, and takes no square twice in one layer.
8. A square joins a layer's list only by a shorter way than each that's already known with as few
   bites or fewer.

## Other rules
- A tick shows the moment of choice. The squares that a cow finds join her list at the next tick.
- A search finishes when it takes the goal, in any layer, or when its list runs out. Its route and
  result appear a tick later.
- Neighbors are tried in the order right, down, left, up.
- A*'s estimate is the rows plus the columns between a square and the goal.
- A tie goes to the square that joined the list first, except that A* first prefers the lower
  estimate.
- When a shorter way is found to a square that's waiting in the same layer, it replaces the old one.
- A list shows its first eight squares and counts the rest. The maps show all of them.
- A waiting square shows its rank on the map, unless the square is too small for a 7-pixel font.
- Layers are drawn up to the highest in which any search had a square waiting, which may be lower
  than the bites allowed. A corn square belongs to the layer that counts its bite.
- If the searches never disagree, there's no pause.
- A viewer that can't animate shows the end of the race.
- Blank lines, spaces at the end of a line and a byte-order mark are ignored in a maze.
- The picture can replace any other file, and one that begins with `<svg ` counts as a picture. If
  the file can't be read, so that it might be a maze, it's left alone and the exit code is 3.
- `--tick` and `--pause` are rounded down to whole milliseconds.
