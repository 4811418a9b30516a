# Notes

## Open questions about the spec
None.

## Rules that must always hold
1. Each tick shows exactly one square taken from each unfinished search's waiting list. Every search
   ends, and takes no square twice in one layer.
2. Dijkstra and A* each finish with a cheapest allowed route, and of those with one that uses the
   fewest bites. So their costs are equal, and so are their bites. No allowed route has fewer steps
   than breadth-first's.
3. A route can really be walked from the start to the goal, and never uses more bites than allowed.
   It visits no square twice, so no cow eats one wall twice. The cost that's given for it is the sum
   of what its squares cost, with each boardwalk counted as 0.
4. The goal is shown as unreachable if no allowed route reaches it, and only then.
5. A square joins a layer's list only by a shorter way than each that's already known with as few
   bites or fewer. Dijkstra never takes a square in a layer if she reaches it as cheaply in a lower
   one.
6. The race pauses at the first choice where the searches disagree, and nowhere else. The reason
   that's given there is what really decided between those two squares.
7. A still or a stretch shows at each moment exactly what the whole animation shows then.
8. The answer key tells the same race as the picture, and its reasons are true. Each of its lists is
   that search's previous one, less the square taken and those replaced, plus those that joined or
   replaced them.
9. Neither the picture nor the answer key is ever written to a file that's a valid maze, or that has
   the given maze's text in it, by `--out` or through standard output. That holds however the maze
   came in, however the file begins, and even if it was saved during the run. README.md gives the
   instants that can't be covered.
10. An animation that's opened by itself shows nothing of a later moment before its first. Played in
    real time, it shows each tick in order, and the whole pause. README.md gives the limits.
11. A picture shows its own maze and race, and plays as it does by itself, whatever other pictures
    share its page.

## Other rules
The searches:
- Neighbors are tried in the order right, down, left, up.
- Where ranks and bites both tie, A* prefers the lower estimate. After that, she and Dijkstra prefer
  the square that joined first. Their lists show this order.
- A square joins a layer's list whenever rule 5 lets it, and replaces any longer way to it that's
  waiting in that layer. It stays even if a way that's as short, with fewer bites, turns up later.
- A boardwalk costs nothing, but is still one step and one tick.
- A corn square belongs to the layer that counts its bite.
- A search finishes when it takes the goal, in any layer, or when its list runs out. Its route and
  result appear a tick later.

The pause:
- The searches disagree when they don't all take the same square in the same layer.
- A cow's square is compared with another cow's choice if that's in view on her list, and otherwise
  with the next in line. If bites decide, her reason ends in "but fewer bites".
- A stretch that ends at the paused tick stays on the banner and the reasons.

The picture:
- A tick shows the moment of choice. The squares that a cow finds join her list at the next tick.
- A list shows its first eight squares and counts the rest. The maps show all of them.
- A waiting square shows its rank on the map, unless the square is too small for a 7-pixel font.
  While the goal waits, it's still a barn, and shows its rank in the same way.
- Layers are drawn up to the highest in which any search had a square waiting, which may be lower
  than the bites allowed.
- A route and its dotted arcs hide no label: not the S, a map's title, a column's letter, a row's
  number, a rank, or the cost of mud or a boardwalk. The pause's ring hides neither the S nor a
  neighbor's rank.
- The legend explains the route, and the dotted arc that leads to the next layer at each bite.
- A boardwalk is drawn in every layer as planks, labeled 0. Only if the maze has one does the legend
  say `boardwalk: costs nothing`, and the rule beside A*'s name mention it.

The answer key:
- A neighbor that's off the edge gets no line.
- The start counts as a known way to its square, at a distance of 0.

Options and files:
- In `--at`, `end-end` is the moment `end`, and a tick may have leading zeros. The number after the
  last tick is past the race, and isn't another name for `end`.
- `--tick` and `--pause` are rounded down to whole milliseconds.
- Spaces at the end of a line and a byte-order mark are ignored in a maze.
- If the output's file can't be read, so that it might be a maze, it's left alone and the exit code
  is 3. One that changes while it's read is read again, until it holds still.
