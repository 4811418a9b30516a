# Notes

## Open questions about the spec
None.

## Rules that must always hold
1. Each tick shows exactly one square taken from each unfinished search's waiting list.
2. Dijkstra and A* finish with equal route costs, and no allowed route is cheaper. No allowed route
   has fewer steps than breadth-first's.
3. A route can really be walked from the start to the goal, costs what the picture says, and never
   uses more bites than allowed. It visits no square twice, so no cow eats one wall twice.
4. The goal is shown as unreachable if no allowed route reaches it, and only then.
5. The race pauses at the first choice where the searches disagree, and nowhere else.
6. Neither the picture nor the answer key is ever written to a file that's a valid maze, or that has
   the given maze's text in it, by `--out` or through standard output. That holds however the maze
   came in, however the file begins, and even if it was saved during the run. README.md gives the
   instants that can't be covered.
7. Every search ends, and takes no square twice in one layer.
8. A square joins a layer's list only by a shorter way than each that's already known with as few
   bites or fewer.
9. Of all the cheapest allowed routes, Dijkstra and A* each finish with one that uses the fewest
   bites. So their bites are equal, as their costs are.
10. Dijkstra never takes a square in a layer if she reaches it as cheaply in a lower one.
11. The reason that's given at the pause is what really decided between those two squares.
12. A still or a stretch shows at each moment exactly what the whole animation shows then.
13. The answer key tells the same race as the picture, and its reasons are true.
14. Each list in the answer key is that search's previous one, less the square taken and those
    replaced, plus those that joined or replaced them.
15. The cost given for a route is the sum of what its squares cost, with each boardwalk counted as 0.
16. A maze with no boardwalk gives exactly the same answer key and summary as it did before there
    were boardwalks, and its picture draws the same at each moment.
17. Played in real time, a race shows each tick in order, and the whole pause. README.md gives the
    limits.
18. An animation that's opened by itself shows nothing of a later moment before its first.
19. A picture shows its own maze and race, whatever other pictures share its page.

## Other rules
- Eating corn costs 1, like a step on a path, and a bite.
- A tick shows the moment of choice. The squares that a cow finds join her list at the next tick.
- A search finishes when it takes the goal, in any layer, or when its list runs out. Its route and
  result appear a tick later.
- Neighbors are tried in the order right, down, left, up.
- A boardwalk costs 0 and no bite, but is still one step and one tick. Breadth-first ignores it as
  she ignores mud.
- A*'s estimate is the steps left, which are the rows plus the columns between a square and the
  goal, less those that a boardwalk could make free: one for each smaller distance from the goal at
  which the maze has a boardwalk. Counting those too would break rules 2 and 7. On a maze with a
  boardwalk, the rule beside her name says so.
- Among equal ranks, Dijkstra and A* take the square with the fewest bites used. After that A*
  prefers the lower estimate, and then both prefer the square that joined first. Their lists show
  this order. Breadth-first's list is a plain queue.
- A square joins a layer's list if that beats every way to it that's known at that moment with as
  few bites or fewer. It stays there even if a way that's as short, with fewer bites, turns up later.
- When a shorter way is found to a square that's waiting in the same layer, it replaces the old one.
- In the picture, a list shows its first eight squares and counts the rest. The maps show all of
  them.
- A waiting square shows its rank on the map, unless the square is too small for a 7-pixel font.
- Layers are drawn up to the highest in which any search had a square waiting, which may be lower
  than the bites allowed. A corn square belongs to the layer that counts its bite.
- There's one pause, at the first tick where the three searches don't all take the same square in
  the same layer. If they never disagree, there's none.
- At the pause, a cow's square is compared with another cow's choice if that's in view on her list,
  and otherwise with the next in line. If bites decide, her reason ends in "but fewer bites".
- A route and its dotted arcs hide no label: not the S, a map's title, a column's letter, a row's
  number, a rank, or the cost of mud or a boardwalk.
- The pause's ring hides neither the S nor a neighbor's rank.
- While the goal waits, it's still a barn, and shows its rank as any waiting square does.
- The picture's legend explains the route, and the dotted arc that leads to the next layer at each
  bite. It says `boardwalk: costs nothing` only if the maze has one.
- A boardwalk is drawn in every layer as planks, labeled 0.
- A viewer that can't animate shows the last moment that was picked, which is the end of the race
  unless `--at` says otherwise.
- A stretch that ends at the paused tick stays on the banner and the reasons.
- In `--at`, `end-end` is the moment `end`, and a tick may have leading zeros. The number after the
  last tick is past the race, and isn't another name for `end`.
- In the answer key, a neighbor that's off the edge gets no line. The start counts as a known way to
  its square, at a distance of 0.
- Blank lines, spaces at the end of a line and a byte-order mark are ignored in a maze.
- The picture or the answer key can replace any file that rule 6 doesn't protect, whatever it holds.
  If the file can't be read, so that it might be a maze, it's left alone and the exit code is 3. One
  that changes while it's read is read again, until it holds still.
- `--tick` and `--pause` are rounded down to whole milliseconds.
