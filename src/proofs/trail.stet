// Why a search's route is a real one: each entry is one allowed step on from one that was taken.
part of search

spec fn weight(maze: Maze, method: Method, square: Square) -> Int {
  if method is :breadth_first { 1 } else { price(maze, square) }
}

spec fn bites_at(maze: Maze, square: Square) -> Int {
  if is_corn(maze, square) { 1 } else { 0 }
}

spec fn is_step(maze: Maze, method: Method, from: Entry, to: Entry) -> Bool {
  touches(from.place.square, to.place.square)
    and maze.ground(to.place.square) is not none
    and to.place.bites == from.place.bites + bites_at(maze, to.place.square)
    and to.distance == from.distance + weight(maze, method, to.place.square)
}

// Whether `entry` is the start, or follows from one of the first `count` entries that were taken.
spec fn follows(maze: Maze, method: Method, taken: [Entry], count: Int, entry: Entry) -> Bool {
  if entry.came_from is some(previous) {
    previous < count and previous < taken.size and is_step(maze, method, taken[previous], entry)
  } else {
    entry.place.square == maze.start and entry.place.bites == 0 and entry.distance == 0
  }
}

spec fn is_trail(maze: Maze, method: Method, taken: [Entry]) -> Bool {
  every i in 0..taken.size { follows(maze, method, taken, i, taken[i]) }
}

spec fn way_to(taken: [Entry], at: Int) -> [Square] {
  decreases max(at, 0)

  entry = taken.get(at) else return []
  previous = entry.came_from else return []
  if previous >= at { return [] }
  way_to(taken, previous) + [entry.place.square]
}

proof fn trail_is_walk(maze: Maze, method: Method, taken: [Entry], at: Int) {
  require is_trail(maze, method, taken), 0 <= at < taken.size
  decreases at

  claim is_walk(maze, way_to(taken, at))
  claim end_of(maze, way_to(taken, at)) == taken[at].place.square
  claim bites_of(maze, way_to(taken, at)) == taken[at].place.bites
  claim length_of(maze, method, way_to(taken, at)) == taken[at].distance

  if taken[at].came_from is some(previous) { trail_is_walk(maze, method, taken, previous) }
}
