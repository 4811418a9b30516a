// What counts as a route, written from the spec and apart from the searches. Only claims use these.
// A walk is listed as the squares that a cow steps onto after leaving the start.
import ./maze { Maze, Square }

pub spec fn touches(a: Square, b: Square) -> Bool {
  (a.row == b.row and (a.column - b.column).abs() == 1)
    or (a.column == b.column and (a.row - b.row).abs() == 1)
}

pub spec fn end_of(maze: Maze, steps: [Square]) -> Square { steps.last() else maze.start }

pub spec fn is_walk(maze: Maze, steps: [Square]) -> Bool {
  last = steps.last() else return true
  before = steps[..steps.size - 1]
  is_walk(maze, before) and touches(end_of(maze, before), last) and maze.ground(last) is not none
}

pub spec fn price(maze: Maze, square: Square) -> Int {
  match maze.ground(square) {
    some(:boardwalk) => 0
    some(:mud(cost)) => cost
    else => 1
  }
}

pub spec fn is_corn(maze: Maze, square: Square) -> Bool { maze.ground(square) is some(:corn) }

pub spec fn cost_of(maze: Maze, steps: [Square]) -> Int { steps.sum(square => price(maze, square)) }

pub spec fn bites_of(maze: Maze, steps: [Square]) -> Int {
  steps.count(square => is_corn(maze, square))
}

pub spec fn is_route(maze: Maze, bites_allowed: Int, steps: [Square]) -> Bool {
  is_walk(maze, steps)
    and end_of(maze, steps) == maze.goal
    and bites_of(maze, steps) <= bites_allowed
}

pub spec fn has_no_loop(maze: Maze, steps: [Square]) -> Bool {
  steps.all_distinct(square => square) and not steps.has(maze.start)
}
