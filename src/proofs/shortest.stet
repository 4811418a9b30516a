// Why no route is missed. Follow any allowed walk from the start: each part of it is matched by an
// entry that was taken, until one is matched by an entry that's still waiting. That entry's rank is
// no more than the whole walk's length, and the search took the goal ahead of it. Nor has it more
// bites than the walk, so the same argument shows that no bite is wasted.
part of search

spec fn least_left(maze: Maze, method: Method, square: Square) -> Int {
  if method is not :a_star { return 0 }
  maze.least_costs.get(steps_between(square, maze.goal)) else 0
}

spec fn rank_of(entry: Entry) -> Int { entry.distance + entry.estimate }

// Compares ranks, and then bites. With a `bite_bound` of 0, only the rank counts.
spec fn is_below(rank: Int, bites: Int, bound: Int, bite_bound: Int) -> Bool {
  rank < bound or (rank == bound and bites < bite_bound)
}

spec fn may_precede(method: Method, first: Entry, second: Entry) -> Bool {
  rank_of(first) < rank_of(second)
    or (rank_of(first) == rank_of(second)
      and (method is :breadth_first or first.place.bites <= second.place.bites))
}

spec fn is_in_order(method: Method, waiting: [Entry]) -> Bool {
  every i in 0..waiting.size {
    every j in i..waiting.size { may_precede(method, waiting[i], waiting[j]) }
  }
}

spec fn has_match(shortest: Map<Place, Int>, square: Square, bites: Int, distance: Int) -> Bool {
  any place, known in shortest {
    place.square == square and place.bites <= bites and known <= distance
  }
}

spec fn is_no_worse(later: Map<Place, Int>, earlier: Map<Place, Int>) -> Bool {
  every place, known in earlier { later.get(place) is some(now) and now <= known }
}

spec fn lists(entries: [Entry], place: Place, distance: Int) -> Bool {
  any entry in entries { entry.place == place and entry.distance == distance }
}

spec fn is_listed(shortest: Map<Place, Int>, waiting: [Entry], taken: [Entry]) -> Bool {
  every place, known in shortest { lists(waiting, place, known) or lists(taken, place, known) }
}

// The step from `entry` to `square` isn't allowed, or the search knows a way that's as good.
spec fn has_tried(
  maze: Maze,
  method: Method,
  allowed: Int,
  shortest: Map<Place, Int>,
  entry: Entry,
  square: Square,
) -> Bool {
  bites = entry.place.bites + bites_at(maze, square)
  maze.ground(square) is none
    or bites > allowed
    or has_match(shortest, square, bites, entry.distance + weight(maze, method, square))
}

spec fn is_explored(
  maze: Maze,
  method: Method,
  allowed: Int,
  shortest: Map<Place, Int>,
  entry: Entry,
) -> Bool {
  every square: Square {
    if touches(entry.place.square, square) {
      has_tried(maze, method, allowed, shortest, entry, square)
    }
  }
}

// No entry that's waiting, and none that reached the goal, is below the bounds.
spec fn is_done_below(search: Search, bound: Int, bite_bound: Int) -> Bool {
  (every entry in search.waiting {
    not is_below(rank_of(entry), entry.place.bites, bound, bite_bound)
  })
    and (every entry in search.taken {
      if entry.place.square == search.maze.goal {
        not is_below(entry.distance, entry.place.bites, bound, bite_bound)
      }
    })
}

proof fn short_walks_were_taken(search: Search, bound: Int, bite_bound: Int, steps: [Square]) {
  require is_done_below(search, bound, bite_bound)
  require is_walk(search.maze, steps), bites_of(search.maze, steps) <= search.bites_allowed
  require is_below(
    length_of(search.maze, search.method, steps)
      + least_left(search.maze, search.method, end_of(search.maze, steps)),
    bites_of(search.maze, steps),
    bound,
    bite_bound,
  )
  decreases steps.size

  claim any entry in search.taken {
    entry.place.square == end_of(search.maze, steps)
      and entry.place.bites <= bites_of(search.maze, steps)
      and entry.distance <= length_of(search.maze, search.method, steps)
  }

  (maze, method) = (search.maze, search.method)
  if steps.last() is some(last) {
    before = steps[..steps.size - 1]

    // This is why A* is right: no step lowers the estimate by more than it costs.
    prove least_left(maze, method, end_of(maze, before))
      <= least_left(maze, method, last) + weight(maze, method, last)
    short_walks_were_taken(search, bound, bite_bound, before)
    if search.taken.first_where(
      entry => entry.place.square == end_of(maze, before)
        and entry.place.bites <= bites_of(maze, before)
        and entry.distance <= length_of(maze, method, before)
    ) is some(entry) {
      prove has_tried(maze, method, search.bites_allowed, search.shortest, entry, last)
    }
  }
}

// The goal can't be reached in less than `bound`, or in just that with fewer bites than
// `bite_bound`.
proof fn no_shorter_route(search: Search, bound: Int, bite_bound: Int, steps: [Square]) {
  require is_done_below(search, bound, bite_bound),
    is_route(search.maze, search.bites_allowed, steps)

  (length, bites) = (length_of(search.maze, search.method, steps), bites_of(search.maze, steps))
  claim not is_below(length, bites, bound, bite_bound)

  if is_below(length, bites, bound, bite_bound) {
    short_walks_were_taken(search, bound, bite_bound, steps)
  }
}
