// Why each neighbor of the next square will join the waiting list, or won't.
part of search

// A way that the search has found, whether it's still waiting or has been taken.
pub data KnownWay { place: Place, distance: Int }

pub type Attempt =
  | no_bite_left(Square)
  | joins(Entry)
  | replaces(Entry, longer: Entry)
  | is_no_better(Entry, known: KnownWay)

// What the next tick will make of each neighbor, in the order that it tries them. The square that
// the cow came from is left out. A tick tries each square once, so no attempt affects another.
pub fn Search.attempts(self) -> List<Attempt> {
  require not @is_finished()

  entry = @waiting[0]
  if entry.place.square == @maze.goal { return [] }

  behind = entry.came_from.map(previous => @taken[previous].place.square)
  var attempts = List<Attempt>()
  for square in entry.place.square.neighbors() {
    if square != behind and @attempt(square) is some(attempt) { attempts.push(attempt) }
  }

  attempts
}

// Returns none for a square outside the maze.
fn Search.attempt(self, square: Square) -> Attempt? {
  require not @is_finished()

  next = try step(@maze, @method, @waiting[0], @taken.size, square)
  if next.place.bites > @bites_allowed { return :no_bite_left(square) }
  if @shortest_way(next.place) is some(known) and known.distance <= next.distance {
    return :is_no_better(next, known)
  }

  longer = @waiting.first_where(other => other.place == next.place) else return :joins(next)
  :replaces(next, longer)
}

// The shortest known way to this square with as few bites or fewer. Of two that tie, it's the one
// with fewer bites.
fn Search.shortest_way(self, to: Place) -> KnownWay? {
  var best: KnownWay? = none
  for bites in 0..=to.bites {
    place = Place { square: to.square, bites }
    distance = @shortest.get(place) else continue
    if best is some(known) and known.distance <= distance { continue }
    best = KnownWay { place, distance }
  }

  best
}
