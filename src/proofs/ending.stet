// Why a search ends. Ranks never fall from one tick to the next, so a place that has been taken is
// never found by a shorter way, and never waits again. And there are only so many places.
part of search

// `shortest` has each of these entries' places, at its distance or less.
spec fn are_recorded(shortest: Map<Place, Int>, entries: [Entry]) -> Bool {
  every entry in entries {
    shortest.get(entry.place) is some(known) and known <= entry.distance
  }
}

spec fn has_no_repeats(entries: [Entry]) -> Bool { entries.all_distinct(entry => entry.place) }

spec fn rank_fits(entry: Entry) -> Bool { 0 <= rank_of(entry) <= Int.max_value() }

// Each place in the maze has its own number, which is below `place_count`.
spec fn number_of(maze: Maze, place: Place) -> Int {
  (place.bites * maze.height() + place.square.row) * maze.width() + place.square.column
}

proof fn places_run_out(maze: Maze, bites_allowed: Size, taken: [Entry]) {
  require has_no_repeats(taken)
  require every entry in taken {
    maze.has(entry.place.square) and entry.place.bites <= bites_allowed
  }

  claim taken.size <= place_count(maze, bites_allowed)

  pigeonhole_in_range(
    taken,
    entry => number_of(maze, entry.place),
    0,
    place_count(maze, bites_allowed),
  )
}
