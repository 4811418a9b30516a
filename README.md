# cornrace

Races breadth-first, Dijkstra and A* searches through a corn maze. So far it draws only the finish.
