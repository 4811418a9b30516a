// The three searches side by side, recorded tick by tick.
import ./maze { Maze }
import ./search { Entry, Method, Place, Route, Search }

// How many entries of a waiting list are recorded at each tick.
pub const front_size = 8

// What one search did in one tick.
pub data Turn {
  taken: Entry,
  joined: List<Entry>,
  front: List<Entry>,  // The first entries of the waiting list, at the moment of choice.
  waiting_count: Size,
}

// A search from start to finish. Its first turn is at tick 1, and it has one at each tick until it
// finishes.
pub data Lane { method: Method, turns: List<Turn>, route: Route? }

pub data Race { maze: Maze, bites_allowed: Size, lanes: List<Lane> }

fn run_lane(maze: Maze, method: Method, bites_allowed: Size) -> Lane {
  var search = Search(maze, method, bites_allowed), turns = List<Turn>()
  while not search.is_finished() {
    taken = search.waiting[0]
    front = copy search.waiting.first_items(front_size)
    waiting_count = search.waiting.size
    turns.push(Turn { taken, joined: search.tick(), front, waiting_count })
  }

  Lane { method, turns, route: search.route() }
}

pub fn run(maze: Maze, bites_allowed: Size) -> Race {
  Race {
    maze,
    bites_allowed,
    lanes: Method.all.map(method => run_lane(maze, method, bites_allowed)),
  }
}

// Returns none at a tick where this search takes nothing.
pub fn Lane.choice(self, tick: Int) -> Place? { @turns.get(tick - 1)?.taken.place }

pub fn Race.last_tick(self) -> Int {
  var last = 0
  for lane in @lanes { last = max(last, lane.turns.size) }
  last
}

// The highest layer in which any search had a square waiting.
pub fn Race.most_bites_used(self) -> Size {
  var most: Size = 0
  for lane in @lanes {
    for turn in lane.turns {
      for entry in turn.joined { most = max(most, entry.place.bites) }
    }
  }

  most
}

// Returns the first tick at which the searches don't all take the same square in the same layer.
pub fn Race.first_disagreement(self) -> Int? {
  for tick in 1..=@last_tick() {
    if @lanes.any(lane => lane.choice(tick) != @lanes[0].choice(tick)) { return tick }
  }

  none
}
