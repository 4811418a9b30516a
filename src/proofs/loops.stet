// Why no route comes back to a square. Bites and distance only grow along a route, so a second
// visit couldn't have beaten the first.
part of search

// `entry` beats all that had been taken when it was found.
spec fn was_better(taken: [Entry], entry: Entry) -> Bool {
  previous = entry.came_from else return true
  every i in 0..taken.size {
    if i <= previous
        and taken[i].place.square == entry.place.square
        and taken[i].place.bites <= entry.place.bites {
      entry.distance < taken[i].distance
    }
  }
}

proof fn way_was_taken(maze: Maze, method: Method, taken: [Entry], at: Int, square: Square) {
  require is_trail(maze, method, taken), 0 <= at < taken.size
  require square == maze.start or way_to(taken, at).has(square)
  decreases at

  claim any i in 0..=at {
    taken[i].place.square == square
      and taken[i].place.bites <= taken[at].place.bites
      and taken[i].distance <= taken[at].distance
  }

  if taken[at].place.square != square and taken[at].came_from is some(previous) {
    way_was_taken(maze, method, taken, previous, square)
  }
}

proof fn way_has_no_loop(maze: Maze, method: Method, taken: [Entry], at: Int) {
  require is_trail(maze, method, taken), 0 <= at < taken.size
  require every entry in taken { was_better(taken, entry) }
  decreases at

  claim has_no_loop(maze, way_to(taken, at))

  if taken[at].came_from is some(previous) {
    way_has_no_loop(maze, method, taken, previous)
    square = taken[at].place.square
    if square == maze.start or way_to(taken, previous).has(square) {
      way_was_taken(maze, method, taken, previous, square)
    }
  }
}
