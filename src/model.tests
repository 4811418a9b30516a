// A slow, plain search, written from NOTES.md. It works on the maze's text, and shares only types
// with the real one.
import ./maze { Square }
import ./samples { Lesson, cost_of }
import ./search { Method, Place }

pub data Way {
  place: Place,
  distance: Int,
  left: Int,
  from: Place? = none,
  found_at: Int = 0,  // The tick, or 0 for the start.
  ticket: Int = 0,    // How many ways joined the list before this one.
}

// What puts a list in order. The first number that differs between two ways decides.
pub fn Way.priority(self, method: Method) -> (Int, Int, Int, Int) {
  if method is :breadth_first { return (0, 0, 0, @ticket) }
  (@distance + @left, @place.bites, @left, @ticket)
}

pub data Run {
  lists: List<List<Way>>,  // The waiting list at each tick. Its first way is the one that's taken.
  leftover: List<Way>,
  arrival: Place?,
}

pub fn run(lesson: Lesson, method: Method) -> Run {
  (start, goal) = (lesson.find('S'), lesson.find('G'))
  first = Way {
    place: Place { square: start, bites: 0 },
    distance: 0,
    left: left(method, start, goal),
  }

  var waiting: List<Way> = [first], known: List<Way> = [first], lists = List<List<Way>>()
  while not waiting.is_empty() {
    waiting.sort_by(way => way.priority(method))
    lists.push(waiting)
    taken = waiting.remove(0)
    here = taken.place.square
    if here == goal {
      return Run { lists, leftover: waiting, arrival: taken.place }
    }

    for (down, right) in [(0, 1), (1, 0), (0, -1), (-1, 0)] {
      square = Square { row: here.row + down, column: here.column + right }
      symbol = lesson.symbol(square) else continue
      place = Place { square, bites: taken.place.bites + if symbol == '#' { 1 } else { 0 } }
      distance = taken.distance + if method is :breadth_first { 1 } else { cost_of(symbol) }
      rivals = known.filter(way => way.place.square == square and way.place.bites <= place.bites)
      if place.bites > lesson.bites or rivals.any(way => way.distance <= distance) { continue }

      way = Way {
        place,
        distance,
        left: left(method, square, goal),
        from: taken.place,
        found_at: lists.size,
        ticket: known.size,
      }

      waiting.retain(other => other.place != place)
      waiting.push(way)
      known.push(way)
    }
  }

  Run { lists, leftover: [], arrival: none }
}

fn left(method: Method, from: Square, goal: Square) -> Int {
  if method is :a_star {
    (from.row - goal.row).abs() + (from.column - goal.column).abs()
  } else {
    0
  }
}

pub fn first_disagreement(runs: [Run]) -> Int? {
  for index, list in runs[0].lists {
    if runs.any(other => other.lists[index][0].place != list[0].place) { return index + 1 }
  }

  none
}
