// Why a search ends. Ranks never fall from one tick to the next, so a place that has been taken is
// never found by a shorter way, and never waits again. And there are only so many places.
part of search

// `shortest` has each of these entries' places, at its distance or less.
spec fn are_recorded(shortest: Map<Place, Int>, entries: [Entry]) -> Bool {
  every entry in entries {
    shortest.get(entry.place) is some(known) and known <= entry.distance
  }
}

spec fn has_no_repeats(entries: [Entry]) -> Bool { entries.all_distinct(entry => entry.place) }

spec fn rank_fits(entry: Entry) -> Bool { 0 <= rank_of(entry) <= Int.max_value() }

spec fn number_of(maze: Maze, place: Place) -> Int {
  (place.bites * maze.height() + place.square.row) * maze.width() + place.square.column
}

proof fn digits_are_unique(base: Int, a: Int, a_digit: Int, b: Int, b_digit: Int) {
  require 0 <= a_digit < base, 0 <= b_digit < base

  claim if a * base + a_digit == b * base + b_digit { a == b and a_digit == b_digit }
}

proof fn numbers_are_unique(maze: Maze, a: Place, b: Place) {
  require maze.has(a.square), maze.has(b.square), a != b

  claim number_of(maze, a) != number_of(maze, b)

  (height, width) = (maze.height(), maze.width())
  digits_are_unique(height, a.bites, a.square.row, b.bites, b.square.row)
  digits_are_unique(
    width,
    a.bites * height + a.square.row,
    a.square.column,
    b.bites * height + b.square.row,
    b.square.column,
  )
}

proof fn number_is_in_range(maze: Maze, bites_allowed: Int, place: Place) {
  require maze.has(place.square), place.bites <= bites_allowed

  claim 0 <= number_of(maze, place) < place_count(maze, bites_allowed)
}

proof fn places_run_out(maze: Maze, bites_allowed: Size, taken: [Entry]) {
  require has_no_repeats(taken)
  require every entry in taken {
    maze.has(entry.place.square) and entry.place.bites <= bites_allowed
  }

  claim taken.size <= place_count(maze, bites_allowed)

  prove every i in 0..taken.size {
    every j in 0..i {
      number_of(maze, taken[i].place) != number_of(maze, taken[j].place)
    }
  } by {
    numbers_are_unique(maze, taken[i].place, taken[j].place)
  }

  prove every entry in taken {
    0 <= number_of(maze, entry.place) < place_count(maze, bites_allowed)
  } by {
    number_is_in_range(maze, bites_allowed, entry.place)
  }

  pigeonhole_in_range(
    taken,
    entry => number_of(maze, entry.place),
    0,
    place_count(maze, bites_allowed),
  )
}
