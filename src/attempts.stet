// Why each neighbor of the square that's taken joins the waiting list, or doesn't.
part of search

// A way that the search has found, whether it's still waiting or has been taken.
pub data KnownWay { place: Place, distance: Int }

pub type Attempt =
  | no_bite_left(Square)
  | joins(Entry)
  | replaces(Entry, longer: Entry)
  | is_no_better(Entry, known: KnownWay)

// Takes a tick, and returns what it made of each neighbor.
pub fn Search.explained_tick(edit self) -> List<Attempt> {
  require not @is_finished()

  claim every attempt in result { is_true(old self, attempt) }
  claim covers_the_neighbors(old self, result)

  // The list loses the square taken and those replaced, and gains those that joined or replaced.
  claim every entry in (old @waiting)[1..] {
    @waiting.has(entry) == not any attempt in result { removed_by(attempt) == entry }
  }

  claim every attempt in result {
    if added_by(attempt) is some(entry) { @waiting.has(entry) }
  }

  claim every entry in @waiting {
    (old @waiting)[1..].has(entry) or any attempt in result { added_by(attempt) == entry }
  }

  attempts = @attempts()
  spec before = self
  _joined = @tick()
  prove every entry in _joined { is_offered(before, entry) }
  prove every entry in _joined {
    every attempt in attempts {
      if square_of(attempt) == entry.place.square { added_by(attempt) == entry }
    }
  }

  prove every entry in _joined {
    any attempt in attempts { square_of(attempt) == entry.place.square }
  }

  prove every attempt in attempts {
    if added_by(attempt) is some(entry) { _joined.has(entry) }
  } by {
    if added_by(attempt) is some(entry) { a_better_way_joins(before, self, _joined, entry) }
  }

  prove every entry in before.waiting[1..] {
    @waiting.has(entry) == not any other in _joined { other.place == entry.place }
  }

  prove every entry in before.waiting[1..] {
    every attempt in attempts {
      (removed_by(attempt) == entry) == (added_by(attempt)?.place == entry.place)
    }
  }

  attempts
}

// What the next tick will make of each neighbor, in the order that it tries them. The square that
// the cow came from is left out. A tick tries each square once, so no attempt affects another.
fn Search.attempts(self) -> List<Attempt> {
  require not @is_finished()

  claim every attempt in result { is_true(self, attempt) }
  claim covers_the_neighbors(self, result)

  entry = @waiting[0]
  if entry.place.square == @maze.goal { return [] }

  behind = entry.came_from.map(previous => @taken[previous].place.square)
  var attempts = List<Attempt>()
  for square in entry.place.square.neighbors() {
    if square != behind and @attempt(square) is some(attempt) { attempts.push(attempt) }
  }

  attempts
}

// Returns none for a square outside the maze.
fn Search.attempt(self, square: Square) -> Attempt? {
  require not @is_finished()
  proved require touches(@waiting[0].place.square, square)

  claim (result is not none) == @maze.has(square)
  claim if result is some(attempt) { square_of(attempt) == square and is_true(self, attempt) }

  if @maze.ground(square) is none { return none }

  next = step(@maze, @method, @bites_allowed, @waiting[0], @taken.size, square)
    else return :no_bite_left(square)
  if @shortest_way(next.place) is some(known) and known.distance <= next.distance {
    return :is_no_better(next, known)
  }

  longer = @waiting.first_where(other => other.place == next.place) else return :joins(next)
  :replaces(next, longer)
}

// The shortest known way to this square with as few bites or fewer. Of two that tie, it's the one
// with fewer bites.
fn Search.shortest_way(self, to: Place) -> KnownWay? {
  claim if result is some(known) {
    known.place.square == to.square
      and known.place.bites <= to.bites
      and @shortest.get(known.place) == known.distance
  }

  claim every place, distance in @shortest {
    if place.square == to.square and place.bites <= to.bites {
      result is some(known)
        and not is_below(distance, place.bites, known.distance, known.place.bites)
    }
  }

  var best: KnownWay? = none
  for bites in 0..=to.bites {
    invariant every other, distance in @shortest {
      if other.square == to.square and other.bites < bites {
        best is some(known)
          and not is_below(distance, other.bites, known.distance, known.place.bites)
      }
    }

    invariant if best is some(known) {
      known.place.square == to.square
        and known.place.bites < bites
        and @shortest.get(known.place) == known.distance
    }

    place = Place { square: to.square, bites }
    distance = @shortest.get(place) else continue
    if best is some(known) and known.distance <= distance { continue }
    best = KnownWay { place, distance }
  }

  best
}
