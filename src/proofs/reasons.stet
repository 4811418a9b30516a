// What it takes for an attempt to be true, in terms of the ways that are waiting or were taken.
part of search

// `entry` is one step on from the square that's about to be taken, and within the bites allowed.
spec fn is_offered(search: Search, entry: Entry) -> Bool {
  is_step(search.maze, search.method, search.waiting[0], entry)
    and entry.place.bites <= search.bites_allowed
    and entry.estimate == least_left(search.maze, search.method, entry.place.square)
    and entry.came_from == search.taken.size
}

// None of these ways to its square with at most `bites` is shorter than `known`, or as short with
// fewer bites.
spec fn is_least(known: KnownWay, bites: Int, ways: [Entry]) -> Bool {
  every way in ways {
    if way.place.square == known.place.square and way.place.bites <= bites {
      not is_below(way.distance, way.place.bites, known.distance, known.place.bites)
    }
  }
}

spec fn is_true(search: Search, attempt: Attempt) -> Bool {
  (waiting, taken) = (search.waiting, search.taken)
  if waiting.size == 0 { return false }
  match attempt {
    :no_bite_left(square) =>
      is_corn(search.maze, square) and waiting[0].place.bites == search.bites_allowed
    :joins(entry) => is_offered(search, entry)
      and beats(entry, waiting)
      and beats(entry, taken)
      and not is_waiting(waiting, entry.place)
    :replaces(entry, longer) => is_offered(search, entry)
      and beats(entry, waiting)
      and beats(entry, taken)
      and waiting.has(longer)
      and longer.place == entry.place
    :is_no_better(entry, known) => is_offered(search, entry)
      and known.place.square == entry.place.square
      and known.place.bites <= entry.place.bites
      and known.distance <= entry.distance
      and (lists(waiting, known.place, known.distance) or lists(taken, known.place, known.distance))
      and is_least(known, entry.place.bites, waiting)
      and is_least(known, entry.place.bites, taken)
  }
}

spec fn square_of(attempt: Attempt) -> Square {
  match attempt {
    :no_bite_left(square) => square
    :joins(entry) | :replaces(entry, _) | :is_no_better(entry, _) => entry.place.square
  }
}

spec fn added_by(attempt: Attempt) -> Entry? {
  if attempt is :joins(entry) | :replaces(entry, _) { entry } else { none }
}

spec fn removed_by(attempt: Attempt) -> Entry? {
  if attempt is :replaces(_, longer) { longer } else { none }
}

// Every neighbor in the maze has an attempt, except the one that the cow came from.
spec fn covers_the_neighbors(search: Search, attempts: [Attempt]) -> Bool {
  entry = search.waiting.first() else return false
  every square: Square {
    (any attempt in attempts { square_of(attempt) == square })
      == (entry.place.square != search.maze.goal
        and touches(entry.place.square, square)
        and search.maze.has(square)
        and not (entry.came_from is some(previous)
          and search.taken.get(previous)?.place.square == square))
  }
}

// After a tick, the search knows a way that's as good as each step it could take. If none was known
// before, that way has just joined.
proof fn a_better_way_joins(before: Search, after: Search, joined: [Entry], entry: Entry) {
  require before.waiting.size > 0, before.waiting[0].place.square != before.maze.goal
  require identical(after.maze, before.maze), after.method == before.method
  require after.bites_allowed == before.bites_allowed
  require after.taken == before.taken + [before.waiting[0]]
  require every other in after.waiting { before.waiting[1..].has(other) or joined.has(other) }
  require is_offered(before, entry), beats(entry, before.waiting), beats(entry, before.taken)

  claim any other in joined { other.place.square == entry.place.square }

  (maze, method, square) = (after.maze, after.method, entry.place.square)
  last = after.taken[before.taken.size]
  prove has_tried(maze, method, after.bites_allowed, after.shortest, last, square)
}
