# cornrace

Races breadth-first, Dijkstra and A* searches through a corn maze.
