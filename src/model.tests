// A slow, plain search, written from README.md and NOTES.md. It works on the maze's text, and
// shares only types with the real one.
import ./maze { Square }
import ./samples { Lesson, cost_of }
import ./search { Method, Place }

pub data Way {
  place: Place,
  distance: Int,
  left: Int,
  from: Place? = none,
  found_at: Int = 0,  // The tick, or 0 for the start.
  ticket: Int = 0,    // How many ways joined the list before this one.
}

// What puts a list in order. The first number that differs between two ways decides.
pub fn Way.priority(self, method: Method) -> (Int, Int, Int, Int) {
  if method is :breadth_first { return (0, 0, 0, @ticket) }
  (@distance + @left, @place.bites, @left, @ticket)
}

// What came of stepping to a neighbor.
pub type Outcome = starved | joined | replaced(Way) | matched(Way)
pub data Try { way: Way, outcome: Outcome }

pub data Run {
  lists: List<List<Way>>,  // The waiting list at each tick. Its first way is the one that's taken.
  tries: List<Try>,
  leftover: List<Way>,
  arrival: Place?,
}

fn run(lesson: Lesson, method: Method) -> Run {
  (start, goal) = (lesson.find('S'), lesson.find('G'))
  first = Way {
    place: Place { square: start, bites: 0 },
    distance: 0,
    left: left(lesson, method, start, goal),
  }

  var waiting: List<Way> = [first], known: List<Way> = [first], lists = List<List<Way>>()
  var tries = List<Try>()
  while not waiting.is_empty() {
    waiting.sort_by(way => way.priority(method))
    lists.push(waiting)
    taken = waiting.remove(0)
    here = taken.place.square
    if here == goal {
      return Run { lists, tries, leftover: waiting, arrival: taken.place }
    }

    for (down, right) in [(0, 1), (1, 0), (0, -1), (-1, 0)] {
      square = Square { row: here.row + down, column: here.column + right }
      symbol = lesson.symbol(square) else continue
      place = Place { square, bites: taken.place.bites + if symbol == '#' { 1 } else { 0 } }
      distance = taken.distance + if method is :breadth_first { 1 } else { cost_of(symbol) }
      way = Way {
        place,
        distance,
        left: left(lesson, method, square, goal),
        from: taken.place,
        found_at: lists.size,
        ticket: known.size,
      }

      rivals = known.filter(it => it.place.square == square and it.place.bites <= place.bites)
      outcome: Outcome = if place.bites > lesson.bites {
        :starved
      } else if rivals.any(it => it.distance <= distance) {
        :matched(rivals.sorted_by(it => (it.distance, it.place.bites))[0])
      } else if waiting.first_where(it => it.place == place) is some(longer) {
        :replaced(longer)
      } else {
        :joined
      }

      tries.push(Try { way, outcome })
      if outcome is :starved | :matched(_) { continue }

      waiting.retain(other => other.place != place)
      waiting.push(way)
      known.push(way)
    }
  }

  Run { lists, tries, leftover: [], arrival: none }
}

fn left(lesson: Lesson, method: Method, from: Square, goal: Square) -> Int {
  if method is not :a_star { return 0 }

  steps = (from.row - goal.row).abs() + (from.column - goal.column).abs()
  var free = Set<Int>()
  for row, line in lesson.text.lines() {
    for column, symbol in line.bytes {
      away = (row - goal.row).abs() + (column - goal.column).abs()
      if symbol == '0' and away < steps { free.add(away) }
    }
  }

  steps - free.size
}

// The three searches side by side.
pub data PlainRace { lesson: Lesson, runs: List<Run>, last_tick: Int, paused_tick: Int? }

pub fn PlainRace.new(lesson: Lesson) -> PlainRace {
  runs = Method.all.map(method => run(lesson, method))
  last_tick = runs.map(it => it.lists.size).max() else panic("there are three")
  PlainRace { lesson, runs, last_tick, paused_tick: first_disagreement(runs) }
}

// The tick that stands for the finished race.
pub fn PlainRace.end(self) -> Int { @last_tick + 1 }

// What each search takes, at a tick where none has finished.
pub fn PlainRace.choices(self, tick: Int) -> List<Place> {
  @runs.map(it => it.lists[tick - 1][0].place)
}

fn first_disagreement(runs: [Run]) -> Int? {
  for index, list in runs[0].lists {
    if runs.any(other => other.lists[index][0].place != list[0].place) { return index + 1 }
  }

  none
}

pub fn name_of(place: Place) -> Text {
  layer = if place.bites == 0 { "" } else { " with {place.bites.with_noun("bite", "bites")}" }
  place.square.name() + layer
}

pub fn rank(way: Way) -> Int { way.distance + way.left }

// The first way is compared with one of `choices` if that's in view, or else with the next in line.
pub fn reason(list: [Way], method: Method, choices: [Place]) -> Text {
  (taken, others) = (list[0], list.first_items(8)[1..])
  rival = others.first_where(way => choices.has(way.place)) else others[0]
  (ours, theirs) = (taken.priority(method), rival.priority(method))
  expect ours < theirs
  why = match (ours.0 == theirs.0, ours.1 == theirs.1, ours.2 == theirs.2) {
    (false, _, _) => "{rank(taken)} beats {rank(rival)}"
    (true, false, _) => "tied at {rank(rival)}, but fewer bites"
    (true, true, false) => "tied at {rank(rival)}, but nearer the goal"
    _ if method is :breadth_first => "it joined the list first"
    else => "tied at {rank(rival)}, but it joined first"
  }

  "{name_of(taken.place)} before {name_of(rival.place)}: {why}"
}
