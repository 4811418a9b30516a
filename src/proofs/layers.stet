// Why Dijkstra takes a square in a layer only if its bites buy something. A step onto a square
// costs the same from every side, so a way that's as cheap with fewer bites is found first, and
// keeps the other from joining the list.
part of search

// Dijkstra knows no way to this entry's square that's as cheap in a lower layer.
spec fn needs_its_bites(method: Method, shortest: Map<Place, Int>, entry: Entry) -> Bool {
  method is not :dijkstra
    or not has_match(shortest, entry.place.square, entry.place.bites - 1, entry.distance)
}

pub proof fn next_is_worth_its_bites(search: Search) {
  require not search.is_finished()

  claim if search.method is :dijkstra { is_worth_its_bites(search.maze, search.waiting[0]) }

  (maze, next) = (search.maze, search.waiting[0])
  if search.method is :dijkstra {
    prove every steps: List<Square> {
      if is_walk(maze, steps)
          and end_of(maze, steps) == next.place.square
          and bites_of(maze, steps) < next.place.bites {
        cost_of(maze, steps) > next.distance
      }
    } by {
      if cost_of(maze, steps) <= next.distance {
        short_walks_were_taken(search, next.distance, next.place.bites, steps)
      }
    }
  }
}
