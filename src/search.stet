// One search, which takes a square at a time. The three methods differ only in how they order the
// squares that are waiting.
part attempts
part proofs/trail
part proofs/shortest
part proofs/ending
part proofs/loops
part proofs/layers
part proofs/reasons

import ./maze { Maze, Square, steps_between }
import ./rules {
  bites_of, cost_of, end_of, has_no_loop, is_corn, is_route, is_walk, price, touches,
}

pub table Method | title: Str      | weighs_mud: Bool | saves_bites: Bool | looks_ahead: Bool {
  breadth_first  | "Breadth-first" | false            | false             | false
  dijkstra       | "Dijkstra"      | true             | true              | false
  a_star         | "A*"            | true             | true              | true
}

// A square in one layer. The layer is the number of bites that were used to get there.
pub data Place { square: Square, bites: Size }

pub data Entry {
  place: Place,
  distance: Int,     // From the start: in steps, or in cost for a method that weighs mud.
  estimate: Int,     // Of the distance that's left, or 0 for a method that doesn't look ahead.
  came_from: Size?,  // A position in the search's `taken`. The start has none.
}

pub fn Entry.rank(self) -> Int { @distance + @estimate }

// Of two entries with the same rank, the one with fewer bites goes first, and then the one that
// seems nearer to the goal.
fn Entry.goes_before(self, other: Entry, method: Method) -> Bool {
  if not method.saves_bites { return @rank() < other.rank() }
  (@rank(), @place.bites, @estimate) < (other.rank(), other.place.bites, other.estimate)
}

pub data Route {
  steps: List<Square>,  // Each square that the cow steps onto, so the start isn't one of them.
  cost: Int,
  bites: Int,
}

// Each square of the route in its layer, beginning with the start.
pub fn Route.places(self, maze: Maze) -> List<Place> {
  var place = Place { square: maze.start, bites: 0 }, places: List<Place> = [place]
  for square in @steps {
    place.square = square
    if maze.ground(square) == :corn { place.bites += 1 }
    places.push(place)
  }

  places
}

pub type Search {
  pub readonly maze: Maze,
  pub readonly method: Method,
  pub readonly bites_allowed: Size,
  pub readonly waiting: List<Entry>,  // In the order in which they'd be taken.
  pub readonly taken: List<Entry> = [],
  shortest: Map<Place, Int>,  // The least distance that each place has waited with.
}
  claim is_trail(@maze, @method, @taken)
  claim every entry in @waiting { follows(@maze, @method, @taken, @taken.size, entry) }
  claim every entry in @waiting { entry.place.bites <= @bites_allowed }
  claim every entry in @taken { entry.place.bites <= @bites_allowed }
  claim is_in_order(@method, @waiting)
  claim every entry in @waiting {
    entry.estimate == least_left(@maze, @method, entry.place.square)
  }
  claim has_match(@shortest, @maze.start, 0, 0)
  claim is_listed(@shortest, @waiting, @taken)
  claim every index, entry in @taken {
    if entry.place.square == @maze.goal {
      index == @taken.size - 1
    } else {
      is_explored(@maze, @method, @bites_allowed, @shortest, entry)
    }
  }
  claim are_recorded(@shortest, @waiting) and are_recorded(@shortest, @taken)
  claim has_no_repeats(@waiting) and has_no_repeats(@taken)
  claim every entry in @taken {
    entry.estimate == least_left(@maze, @method, entry.place.square)
  }
  claim every entry in @taken {
    every other in @waiting {
      entry.place != other.place and may_precede(@method, entry, other)
    }
  }
  claim every entry in @waiting { needs_its_bites(@method, @shortest, entry) }
  claim every entry in @waiting { was_better(@taken, entry) }
  claim every entry in @taken { was_better(@taken, entry) }
  // No step costs more than 9, so a distance can't overflow.
  claim every entry in @waiting { 0 <= entry.distance <= 9 * @taken.size }

// How many squares there are in all the layers that are allowed.
pub spec fn place_count(maze: Maze, bites_allowed: Int) -> Int {
  (bites_allowed + 1) * maze.height() * maze.width()
}

// What a method tries to keep low.
pub spec fn length_of(maze: Maze, method: Method, steps: [Square]) -> Int {
  if method is :breadth_first { steps.size } else { cost_of(maze, steps) }
}

// The route can be walked with the bites that are allowed, and its cost and bites are its own. It
// visits no square twice, so no wall is counted as eaten twice.
pub spec fn is_honest(maze: Maze, bites_allowed: Int, route: Route) -> Bool {
  is_route(maze, bites_allowed, route.steps)
    and has_no_loop(maze, route.steps)
    and route.cost == cost_of(maze, route.steps)
    and route.bites == bites_of(maze, route.steps)
}

// If there's any route at all, then one was found, and it's no longer.
pub spec fn is_best(maze: Maze, method: Method, bites_allowed: Int, found: Route?) -> Bool {
  every steps: List<Square> {
    if is_route(maze, bites_allowed, steps) {
      found is some(route)
        and length_of(maze, method, route.steps) <= length_of(maze, method, steps)
    }
  }
}

// No allowed route that's as cheap as this one uses fewer bites.
pub spec fn wastes_no_bite(maze: Maze, bites_allowed: Int, route: Route) -> Bool {
  every steps: List<Square> {
    if is_route(maze, bites_allowed, steps) and cost_of(maze, steps) <= route.cost {
      bites_of(maze, steps) >= route.bites
    }
  }
}

// Every walk to this entry's square that uses fewer bites costs more.
pub spec fn is_worth_its_bites(maze: Maze, entry: Entry) -> Bool {
  every steps: List<Square> {
    if is_walk(maze, steps)
        and end_of(maze, steps) == entry.place.square
        and bites_of(maze, steps) < entry.place.bites {
      cost_of(maze, steps) > entry.distance
    }
  }
}

pub spec fn is_waiting(waiting: [Entry], place: Place) -> Bool {
  any entry in waiting { entry.place == place }
}

// `entry` is shorter than each of these ways to its square that uses as few bites or fewer.
pub spec fn beats(entry: Entry, known: [Entry]) -> Bool {
  every other in known {
    if other.place.square == entry.place.square and other.place.bites <= entry.place.bites {
      entry.distance < other.distance
    }
  }
}

fn estimate_from(square: Square, maze: Maze, method: Method) -> Int {
  if method.looks_ahead { maze.least_costs[square.steps_to(maze.goal)] } else { 0 }
}

// The way to `square` through `from`, which has this position among those taken. Returns none for a
// square outside the maze, and for corn when no bite is left.
inline fn step(
  maze: Maze,
  method: Method,
  bites_allowed: Size,
  from: Entry,
  position: Size,
  square: Square,
) -> Entry? {
  ground = try maze.ground(square)
  bites = from.place.bites + if ground is :corn { 1 } else { 0 }
  if bites > bites_allowed { return none }

  Entry {
    place: Place { square, bites },
    distance: from.distance + if method.weighs_mud { ground.cost() } else { 1 },
    estimate: estimate_from(square, maze, method),
    came_from: position,
  }
}

pub fn Search.new(maze: Maze, method: Method, bites_allowed: Size) -> Search {
  place = Place { square: maze.start, bites: 0 }
  first = Entry {
    place,
    distance: 0,
    estimate: estimate_from(maze.start, maze, method),
    came_from: none,
  }

  Search { maze, method, bites_allowed, waiting: [first], shortest: Map.of_pairs([(place, 0)]) }
}

pub fn Search.has_arrived(self) -> Bool {
  @taken.last() is some(last) and last.place.square == @maze.goal
}

pub fn Search.is_finished(self) -> Bool { @has_arrived() or @waiting.is_empty() }

// Takes the first entry from the waiting list, and returns the entries that joined the list.
pub fn Search.tick(edit self) -> List<Entry> {
  require not @is_finished()

  // Exactly one entry is taken, and leaves the list. Every other place goes on waiting.
  claim @taken == old @taken + [old @waiting[0]]
  claim every other in (old @waiting)[1..] { is_waiting(@waiting, other.place) }
  claim every other in @waiting { (old @waiting)[1..].has(other) or result.has(other) }
  claim @taken.size <= place_count(@maze, @bites_allowed)

  // A square joins a layer only if that beats the ways to it that were known at the time.
  claim every other in result { beats(other, old @waiting) and beats(other, old @taken) }
  claim every other in result { @waiting.has(other) and other.came_from == @taken.size - 1 }
  claim if @has_arrived() { result.is_empty() }

  entry = @waiting.remove(0)
  @taken.push(entry)
  proof places_run_out(@maze, @bites_allowed, @taken)
  prove every earlier in @taken { may_precede(@method, earlier, entry) }
  var joined = List<Entry>()
  if entry.place.square == @maze.goal { return joined }

  neighbors = entry.place.square.neighbors()
  for tried, square in neighbors {
    invariant every other in (old @waiting)[1..] { is_waiting(@waiting, other.place) }
    invariant every other in @waiting { (old @waiting)[1..].has(other) or joined.has(other) }
    invariant is_in_order(@method, @waiting)
    invariant every other in @waiting {
      other.estimate == least_left(@maze, @method, other.place.square)
    }

    invariant is_listed(@shortest, @waiting, @taken)
    invariant is_no_worse(@shortest, old @shortest)
    invariant every i in 0..tried {
      has_tried(@maze, @method, @bites_allowed, @shortest, entry, neighbors[i])
    }

    invariant every other in @waiting { follows(@maze, @method, @taken, @taken.size, other) }
    invariant every other in @waiting { other.place.bites <= @bites_allowed }
    invariant every other in @waiting { 0 <= other.distance <= 9 * @taken.size }

    invariant are_recorded(@shortest, @waiting) and are_recorded(@shortest, @taken)
    invariant has_no_repeats(@waiting)
    invariant every other in @waiting { may_precede(@method, entry, other) }
    invariant every other in @waiting { needs_its_bites(@method, @shortest, other) }
    invariant every earlier in @taken {
      every other in @waiting { earlier.place != other.place }
    }

    invariant every other in joined { beats(other, old @waiting) and beats(other, old @taken) }
    invariant every other in @waiting { was_better(@taken, other) }
    invariant every other in joined { @waiting.has(other) and other.came_from == @taken.size - 1 }
    invariant every other in joined {
      every i in tried..4 { other.place.square != neighbors[i] }
    }

    next = step(@maze, @method, @bites_allowed, entry, @taken.size - 1, square) else continue
    if is_matched(@shortest, next.place, next.distance) { continue }

    prove may_precede(@method, entry, next)
    prove every other in @waiting {
      if @method is :dijkstra
          and other.place.square == square
          and next.place.bites < other.place.bites {
        other.distance < next.distance
      }
    }

    prove every earlier in @taken { earlier.place != next.place }
    prove beats(next, old @waiting) and beats(next, old @taken)
    prove was_better(@taken, next)
    @shortest[next.place] = next.distance
    line_up(edit @waiting, next, @method)
    joined.push(next)
  }

  joined
}

// Whether a way to this square is already known that's no longer and uses no more bites.
fn is_matched(shortest: Map<Place, Int>, place: Place, distance: Int) -> Bool {
  claim result == has_match(shortest, place.square, place.bites, distance)

  for bites in 0..=place.bites {
    if shortest.get(Place { square: place.square, bites }) is some(known) and known <= distance {
      return true
    }
  }

  false
}

// Puts `entry` behind those that it ties with, which makes breadth-first's list a plain queue. If
// its place was already waiting, by a longer way, the old entry goes.
fn line_up(edit waiting: List<Entry>, entry: Entry, method: Method) {
  proved require rank_fits(entry) and every other in waiting { rank_fits(other) }

  claim every other in waiting { other == entry or (old waiting).has(other) }
  claim waiting.has(entry)
  claim every other in old waiting { other.place == entry.place or waiting.has(other) }
  claim if is_in_order(method, old waiting) { is_in_order(method, waiting) }
  claim if has_no_repeats(old waiting) { has_no_repeats(waiting) }

  waiting.retain(other => other.place != entry.place)
  position = waiting.find_where(other => entry.goes_before(other, method)) else waiting.size
  waiting.insert(position, entry)
}

// Returns none if the search hasn't reached the goal.
pub fn Search.route(self) -> Route? {
  claim (result is not none) == @has_arrived()
  claim if result is some(route) { is_honest(@maze, @bites_allowed, route) }
  claim if @is_finished() { is_best(@maze, @method, @bites_allowed, result) }
  claim if @method is not :breadth_first and result is some(route) {
    wastes_no_bite(@maze, @bites_allowed, route)
  }

  if not @has_arrived() {
    prove every steps: List<Square> {
      if @waiting.is_empty() { not is_route(@maze, @bites_allowed, steps) }
    } by {
      if is_route(@maze, @bites_allowed, steps) {
        no_shorter_route(self, length_of(@maze, @method, steps) + 1, 0, steps)
      }
    }

    return none
  }

  var route = Route { steps: [], cost: 0, bites: 0 }, entry = @taken[@taken.size - 1]
  spec var at = @taken.size - 1
  while entry.came_from is some(previous) {
    decreases at
    invariant 0 <= at < @taken.size and entry == @taken[at]
    invariant way_to(@taken, @taken.size - 1) == way_to(@taken, at) + route.steps.reversed()
    invariant route.cost == cost_of(@maze, route.steps)
    invariant route.bites == bites_of(@maze, route.steps)

    ground = @maze.ground(entry.place.square) else panic("only squares in the maze are taken")
    route.steps.push(entry.place.square)
    route.cost += ground.cost()
    if ground is :corn { route.bites += 1 }
    entry = @taken[previous]
    spec at = previous
  }

  route.steps.reverse()
  proof trail_is_walk(@maze, @method, @taken, @taken.size - 1)
  proof way_has_no_loop(@maze, @method, @taken, @taken.size - 1)
  prove route.steps == way_to(@taken, @taken.size - 1)
  spec distance = @taken[@taken.size - 1].distance
  prove every steps: List<Square> {
    if is_route(@maze, @bites_allowed, steps) { length_of(@maze, @method, steps) >= distance }
  } by {
    no_shorter_route(self, distance, 0, steps)
  }

  prove every steps: List<Square> {
    if @method is not :breadth_first and is_route(@maze, @bites_allowed, steps) {
      not is_below(cost_of(@maze, steps), bites_of(@maze, steps), distance, route.bites)
    }
  } by {
    no_shorter_route(self, distance, route.bites, steps)
  }

  route
}
