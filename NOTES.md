# Notes

## Open questions about the spec
- **Does eating corn cost anything but a bite?** The spec doesn't say. Here it costs 1, like a step
  on a path.
- **Is a square searched again in every layer?** Here it joins a layer's waiting list only if that
  beats every way to it that the search knows with as few bites or fewer. So no cow eats one wall
  twice, and a layer shows just where its extra bite helps. A textbook that searches every pair of
  square and bites finds the same costs, in more ticks.
- **Who has to disagree?** The race pauses once, at the first tick where the three searches don't
  all take the same square in the same layer. It doesn't pause again when the other two part.

## Rules that must always hold
1. Each tick shows exactly one square taken from each unfinished search's waiting list.
2. Dijkstra and A* finish with equal route costs, and no allowed route is cheaper. No allowed route
   has fewer steps than breadth-first's.
3. A route can really be walked from the start to the goal, costs what the picture says, and never
   uses more bites than allowed.
4. The goal is shown as unreachable if no allowed route reaches it, and only then.
5. The race pauses at the first choice where the searches disagree, and nowhere else.
6. The maze's file is never overwritten.

## Other rules
