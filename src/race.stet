// The three searches side by side, recorded tick by tick.
import ./maze { Maze, Square }
import ./moments { Tick }
import ./rules { is_route }
import ./search {
  Entry, Method, Place, Route, Search, is_best, is_honest, is_worth_its_bites,
  next_is_worth_its_bites, place_count, wastes_no_bite,
}

// How many entries of a waiting list are recorded at each tick.
pub const front_size = 8

// What one search did in one tick.
pub data Turn {
  taken: Entry,
  joined: List<Entry>,
  front: List<Entry>,  // The first entries of the waiting list, at the moment of choice.
  waiting_count: Size,
}

// A search from start to finish. Its first turn is at tick 1, and it has one at each tick until it
// finishes.
pub data Lane {
  method: Method,
  turns: List<Turn>,
  route: Route?,
  bookmark: Search?,  // As it stood at the tick that was asked for, unless it had finished.
}

pub data Race { maze: Maze, bites_allowed: Size, lanes: List<Lane> }

spec fn is_right(maze: Maze, bites_allowed: Int, lane: Lane) -> Bool {
  is_best(maze, lane.method, bites_allowed, lane.route)
    and if lane.route is some(route) { is_honest(maze, bites_allowed, route) } else { true }
}

spec fn saves_her_bites(maze: Maze, bites_allowed: Int, lane: Lane) -> Bool {
  route = lane.route else return true
  lane.method is :breadth_first or wastes_no_bite(maze, bites_allowed, route)
}

spec fn takes_each_place_once(maze: Maze, bites_allowed: Int, lane: Lane) -> Bool {
  lane.turns.all_distinct(turn => turn.taken.place)
    and lane.turns.size <= place_count(maze, bites_allowed)
}

// Each turn takes the first square on its list, and none behind it has a lower rank.
spec fn takes_the_lowest(turn: Turn) -> Bool {
  turn.front.first() == turn.taken and every entry in turn.front {
    turn.taken.distance + turn.taken.estimate <= entry.distance + entry.estimate
  }
}

// A lane has a route just if it took the goal, and it takes nothing after that.
spec fn stops_at_the_goal(maze: Maze, lane: Lane) -> Bool {
  last = lane.turns.last() else return false
  (lane.route is not none) == (last.taken.place.square == maze.goal)
    and every i in 0..lane.turns.size - 1 { lane.turns[i].taken.place.square != maze.goal }
}

fn run_lane(maze: Maze, method: Method, bites_allowed: Size, bookmark_tick: Tick?) -> Lane {
  claim result.method == method and is_right(maze, bites_allowed, result)
  claim every turn in result.turns { takes_the_lowest(turn) }
  claim stops_at_the_goal(maze, result)
  claim takes_each_place_once(maze, bites_allowed, result)
  claim saves_her_bites(maze, bites_allowed, result)
  claim if method is :dijkstra {
    every turn in result.turns { is_worth_its_bites(maze, turn.taken) }
  }

  var search = Search(maze, method, bites_allowed), turns = List<Turn>()
  var bookmark: Search? = none
  while not search.is_finished() {
    decreases place_count(maze, bites_allowed) - search.taken.size
    invariant search.taken.size <= place_count(maze, bites_allowed)
    invariant identical(search.maze, maze)
      and search.method == method
      and search.bites_allowed == bites_allowed

    // The turns record just what the search took.
    invariant turns.map(turn => turn.taken) == search.taken
    invariant every turn in turns { takes_the_lowest(turn) }
    invariant if method is :dijkstra {
      every turn in turns { is_worth_its_bites(maze, turn.taken) }
    }

    proof next_is_worth_its_bites(search)
    if bookmark_tick == turns.size + 1 { bookmark = search }
    taken = search.waiting[0]
    front = copy search.waiting.first_items(front_size)
    waiting_count = search.waiting.size
    turns.push(Turn { taken, joined: search.tick(), front, waiting_count })
  }

  Lane { method, turns, route: search.route(), bookmark }
}

pub fn run(maze: Maze, bites_allowed: Size, bookmark_tick: Tick? = none) -> Race {
  claim identical(result.maze, maze) and result.bites_allowed == bites_allowed
  claim result.lanes.map(lane => lane.method) == [:breadth_first, :dijkstra, :a_star]
  claim every lane in result.lanes { is_right(maze, bites_allowed, lane) }
  claim every lane in result.lanes { takes_each_place_once(maze, bites_allowed, lane) }
  claim every lane in result.lanes {
    every turn in lane.turns { takes_the_lowest(turn) }
  }

  claim every lane in result.lanes { stops_at_the_goal(maze, lane) }
  claim every lane in result.lanes { saves_her_bites(maze, bites_allowed, lane) }
  claim every turn in result.lanes[1].turns { is_worth_its_bites(maze, turn.taken) }
  claim terminates
  claim never panics

  Race {
    maze,
    bites_allowed,
    lanes: Method.all.map(method => run_lane(maze, method, bites_allowed, bookmark_tick)),
  }
}

// The spec's promises, in its own terms.
pub proof fn dijkstra_and_a_star_cost_the_same(maze: Maze, bites_allowed: Size) {
  claim run(maze, bites_allowed).lanes[1].route?.cost
    == run(maze, bites_allowed).lanes[2].route?.cost
}

pub proof fn dijkstra_and_a_star_eat_the_same(maze: Maze, bites_allowed: Size) {
  claim run(maze, bites_allowed).lanes[1].route?.bites
    == run(maze, bites_allowed).lanes[2].route?.bites
}

pub proof fn no_cow_overeats(maze: Maze, bites_allowed: Size) {
  claim every lane in run(maze, bites_allowed).lanes {
    if lane.route is some(route) {
      route.steps.count(square => maze.ground(square) == :corn) <= bites_allowed
    }
  }
}

pub proof fn unreachable_means_no_route(maze: Maze, bites_allowed: Size) {
  claim every lane in run(maze, bites_allowed).lanes {
    (lane.route is none) == every steps: List<Square> { not is_route(maze, bites_allowed, steps) }
  }
}

// The tick after her last turn, when her result appears.
pub fn Lane.finish_tick(self) -> Tick { @turns.size + 1 }

pub fn Lane.has_finished_by(self, tick: Tick) -> Bool { tick >= @finish_tick() }

pub fn Lane.turn_at(self, tick: Tick) -> read Turn {
  require not @has_finished_by(tick)

  @turns[tick - 1]
}

// Returns none at a tick where this search takes nothing.
pub fn Lane.choice(self, tick: Tick) -> Place? {
  if @has_finished_by(tick) { none } else { @turn_at(tick).taken.place }
}

// The tick after the last, which stands for the finished race.
pub fn Race.finish_tick(self) -> Tick { @last_tick() + 1 }

pub fn Race.last_tick(self) -> Size {
  claim every lane in @lanes { lane.turns.size <= result }

  var last: Size = 0
  for lane in @lanes { last = max(last, lane.turns.size) }
  last
}

// The highest layer in which any search had a square waiting.
pub fn Race.most_bites_used(self) -> Size {
  claim every lane in @lanes {
    every turn in lane.turns {
      every entry in turn.joined { entry.place.bites <= result }
    }
  }

  claim result == 0 or any lane in @lanes {
    any turn in lane.turns {
      any entry in turn.joined { entry.place.bites == result }
    }
  }

  var most: Size = 0
  for lane in @lanes {
    for turn in lane.turns {
      for entry in turn.joined { most = max(most, entry.place.bites) }
    }
  }

  most
}

pub spec fn agree_at(lanes: [Lane], tick: Int) -> Bool {
  every a in lanes {
    every b in lanes {
      a.turns.get(tick - 1)?.taken.place == b.turns.get(tick - 1)?.taken.place
    }
  }
}

// Returns the first tick at which the searches don't all take the same square in the same layer.
// Until then they find the same squares too, so none has finished, and each has a choice to make.
pub fn Race.first_disagreement(self) -> Tick? {
  claim if result is some(first) {
    not agree_at(@lanes, first) and every tick in 1..first { agree_at(@lanes, tick) }
  } else {
    every tick: Int { agree_at(@lanes, tick) }
  }

  for tick in 1..=@last_tick() {
    if @lanes.any(lane => lane.choice(tick) != @lanes[0].choice(tick)) { return tick }
  }

  none
}
