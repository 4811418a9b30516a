// One search, which takes a square at a time. The three methods differ only in how they rank the
// squares that are waiting.
import ./maze { Ground, Maze, Square }

pub table Method | title: Str      | weighs_mud: Bool | looks_ahead: Bool {
  breadth_first  | "Breadth-first" | false            | false
  dijkstra       | "Dijkstra"      | true             | false
  a_star         | "A*"            | true             | true
}

// A square in one layer. The layer is the number of bites that were used to get there.
pub data Place { square: Square, bites: Size }

pub data Entry {
  place: Place,
  distance: Int,     // From the start: in steps, or in cost for a method that weighs mud.
  estimate: Int,     // Of the distance that's left, or 0 for a method that doesn't look ahead.
  came_from: Size?,  // A position in the search's `taken`. The start has none.
}

pub fn Entry.rank(self) -> Int { @distance + @estimate }

// Of two entries with the same rank, the one that seems nearer to the goal goes first.
fn Entry.goes_before(self, other: Entry) -> Bool {
  (@rank(), @estimate) < (other.rank(), other.estimate)
}

pub data Route {
  steps: List<Square>,  // Each square that the cow steps onto, so the start isn't one of them.
  cost: Int,
  bites: Int,
}

pub type Search {
  pub readonly maze: Maze,
  pub readonly method: Method,
  pub readonly bites_allowed: Size,
  pub readonly waiting: List<Entry>,  // In the order in which they'd be taken.
  pub readonly taken: List<Entry> = [],
  shortest: Map<Place, Int>,  // The least distance that each place has waited with.
}

fn estimate_from(square: Square, maze: Maze, method: Method) -> Int {
  if method.looks_ahead { square.steps_to(maze.goal) } else { 0 }
}

pub fn Search.new(maze: Maze, method: Method, bites_allowed: Size) -> Search {
  place = Place { square: maze.start, bites: 0 }
  first = Entry {
    place,
    distance: 0,
    estimate: estimate_from(maze.start, maze, method),
    came_from: none,
  }

  Search { maze, method, bites_allowed, waiting: [first], shortest: Map.of_pairs([(place, 0)]) }
}

pub fn Search.has_arrived(self) -> Bool {
  @taken.last() is some(last) and last.place.square == @maze.goal
}

pub fn Search.is_finished(self) -> Bool { @has_arrived() or @waiting.is_empty() }

// Takes the first entry from the waiting list, and returns the entries that joined the list.
pub fn Search.tick(edit self) -> List<Entry> {
  require not @is_finished()

  entry = @waiting.remove(0)
  @taken.push(entry)
  var joined = List<Entry>()
  if @has_arrived() { return joined }

  for square in entry.place.square.neighbors() {
    ground = @maze.ground(square) else continue
    bites = entry.place.bites + if ground is :corn { 1 } else { 0 }
    if bites > @bites_allowed { continue }

    next = Entry {
      place: Place { square, bites },
      distance: entry.distance + if @method.weighs_mud { ground.cost() } else { 1 },
      estimate: estimate_from(square, @maze, @method),
      came_from: @taken.size - 1,
    }

    if is_matched(@shortest, next.place, next.distance) { continue }

    @shortest[next.place] = next.distance
    line_up(edit @waiting, next)
    joined.push(next)
  }

  joined
}

// Whether a way to this square is already known that's no longer and uses no more bites.
fn is_matched(shortest: Map<Place, Int>, place: Place, distance: Int) -> Bool {
  for bites in 0..=place.bites {
    if shortest.get(Place { square: place.square, bites }) is some(known) and known <= distance {
      return true
    }
  }

  false
}

// Puts `entry` behind those that it ties with, which makes breadth-first's list a plain queue. If
// its place was already waiting, by a longer way, the old entry goes.
fn line_up(edit waiting: List<Entry>, entry: Entry) {
  waiting.retain(other => other.place != entry.place)
  position = waiting.find_where(other => entry.goes_before(other)) else waiting.size
  waiting.insert(position, entry)
}

// Returns none if the search hasn't reached the goal.
pub fn Search.route(self) -> Route? {
  if not @has_arrived() { return none }

  var route = Route { steps: [], cost: 0, bites: 0 }, entry = @taken[@taken.size - 1]
  while entry.came_from is some(previous) {
    ground = @maze.ground(entry.place.square) else panic("only squares in the maze are taken")
    route.steps.push(entry.place.square)
    route.cost += ground.cost()
    if ground is :corn { route.bites += 1 }
    entry = @taken[previous]
  }

  route.steps.reverse()
  route
}
