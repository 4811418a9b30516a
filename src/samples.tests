// Mazes for the tests.
import random
import ./maze { Maze, Square }

pub type Side = Int where 1 <= it <= 7
pub type FewBites = Int where 0 <= it <= 3

// Corn is common enough that many of these mazes need a bite, and some can't be solved. Half
// have no boardwalk, and the rest have a few or many.
fn random_text(seed: u32, width: Side, height: Side) -> Text {
  var rng = random.new(seed)
  columns = width + 1  // This leaves room for both the start and the goal.
  choices = ".....#####~29" + "0".repeat([0, 0, 1, 9][rng.below(4)])
  var symbols = List<u8>()
  for _ in 0..columns * height - 2 { symbols.push(choices.bytes[rng.below(choices.size)]) }
  symbols.extend("SG")
  rng.shuffle(edit symbols)
  symbols.chunks(columns).map(row => row.utf8_lossy()).join("\n")
}

pub fn random_maze(seed: u32, width: Side, height: Side) -> Maze {
  maze.parse(random_text(seed, width, height))
}

// What an instructor supplies. Its methods read the text itself, and not the Maze that's made of
// it.
pub data Lesson { text: Text, bites: Size }

pub fn Lesson.symbol(self, square: Square) -> u8? {
  line = try @text.split('\n').get(square.row)
  line.get(square.column)
}

pub table cost_of(symbol: u8) -> Int {
  '0'..='9' => Int(symbol - '0')
  '~'       => 5
  else      => 1
}

pub fn Lesson.find(self, symbol: u8) -> Square {
  for row, line in @text.lines() {
    if line.bytes.find(symbol) is some(column) { return Square { row, column } }
  }

  panic("the maze has no such square")
}

// The seed chooses the sizes too, since generated numbers would mostly be small.
pub fn random_lesson(seed: u32) -> Lesson {
  var rng = random.new(seed)
  text = random_text(seed, 1 + rng.below(7), 1 + rng.below(7))
  Lesson { text, bites: [0, 1, 2, 3, 9][rng.below(5)] }
}

pub const farm: Str = embed "../mazes/farm.txt"

// These have what random lessons seldom do.
pub fn hard_lessons() -> List<Lesson> {
  [
    Lesson { text: "S2345\nG9876", bites: 0 },  // Every depth of mud.
    Lesson { text: "S2#G\n....", bites: 0 },  // A* finds a cheaper way to B2.
    Lesson { text: "S#####G", bites: 5 },  // The maps just need a second row.
    Lesson { text: "S###~\n##2##\n#####\n9####\n####G", bites: 9 },  // They set the lane's height.
    Lesson { text: "S{"#".repeat(20)}G", bites: 19 },  // Three rows, and one bite short.
    Lesson { text: "S{"9".repeat(13)}G\n{"9".repeat(15)}", bites: 0 },  // Ranks pass 100.
    Lesson { text: "S{".~#".repeat(10)}.\n{"2..".repeat(10)}#G", bites: 3 },  // Tiny squares.
    Lesson { text: "S.\n{".#\n~.\n".repeat(10)}#G", bites: 1 },  // Taller than the waiting list.
    Lesson { text: "S00G", bites: 0 },  // Nothing but boardwalk.
    Lesson { text: "S0#0G", bites: 1 },  // A boardwalk in each layer.
    Lesson { text: "S..G\n0##0\n0000", bites: 1 },  // Counting the steps left would miss it.
    Lesson { text: "000#0\n0S0#G\n000#0", bites: 2 },  // Loops that cost nothing.
  ] + examples().map(example => example.lesson)
}

// Races whose results the owner gave, most of them with a tie that bites break.
pub data Example { lesson: Lesson, summary: Text }

pub const tied_race = Example {
  lesson: Lesson { text: ".S\nG#\n", bites: 1 },
  summary: """
    Breadth-first: cost 2, 2 steps, 1 bite, after 4 ticks
    Dijkstra:      cost 2, 2 steps, 0 bites, after 4 ticks
    A*:            cost 2, 2 steps, 0 bites, after 3 ticks
    They first disagree at tick 2: Breadth-first takes B2 with 1 bite, Dijkstra takes A1, A* takes A1.
    """,
}

pub const farm_race = Example {
  lesson: Lesson { text: farm, bites: 2 },
  summary: """
    Breadth-first: cost 30, 14 steps, 2 bites, after 114 ticks
    Dijkstra:      cost 14, 14 steps, 2 bites, after 73 ticks
    A*:            cost 14, 14 steps, 2 bites, after 29 ticks
    They first disagree at tick 2: Breadth-first takes B3, Dijkstra takes A4, A* takes A2.
    """,
}

pub const muddy_race = Example {
  lesson: Lesson { text: "S9G\n.#.\n...\n", bites: 0 },
  summary: """
    Breadth-first: cost 10, 2 steps, 0 bites, after 4 ticks
    Dijkstra:      cost 6, 6 steps, 0 bites, after 7 ticks
    A*:            cost 6, 6 steps, 0 bites, after 7 ticks
    They first disagree at tick 2: Breadth-first takes B1, Dijkstra takes A2, A* takes A2.
    """,
}

pub fn examples() -> List<Example> {
  [
    tied_race,
    Example {
      lesson: Lesson { text: "S.#\n.#.\n..G\n", bites: 1 },
      summary: """
        Breadth-first: cost 4, 4 steps, 1 bite, after 10 ticks
        Dijkstra:      cost 4, 4 steps, 0 bites, after 9 ticks
        A*:            cost 4, 4 steps, 0 bites, after 6 ticks
        They first disagree at tick 4: Breadth-first takes C1 with 1 bite, Dijkstra takes A3, A* takes A3.
        """,
    },
    Example {
      lesson: Lesson { text: "S#G\n...\n", bites: 1 },
      summary: """
        Breadth-first: cost 2, 2 steps, 1 bite, after 4 ticks
        Dijkstra:      cost 2, 2 steps, 1 bite, after 5 ticks
        A*:            cost 2, 2 steps, 1 bite, after 3 ticks
        They first disagree at tick 2: Breadth-first takes B1 with 1 bite, Dijkstra takes A2, A* takes B1 with 1 bite.
        """,
    },
    Example {
      lesson: Lesson { text: "S##\n#.#\n..G\n", bites: 3 },
      summary: """
        Breadth-first: cost 4, 4 steps, 3 bites, after 10 ticks
        Dijkstra:      cost 4, 4 steps, 1 bite, after 9 ticks
        A*:            cost 4, 4 steps, 1 bite, after 5 ticks
        They first disagree at tick 3: Breadth-first takes A2 with 1 bite, Dijkstra takes A2 with 1 bite, A* takes B2 with 1 bite.
        """,
    },
    Example {
      lesson: Lesson { text: "S#.\n2#.\n..G\n", bites: 2 },
      summary: """
        Breadth-first: cost 4, 4 steps, 1 bite, after 12 ticks
        Dijkstra:      cost 4, 4 steps, 1 bite, after 11 ticks
        A*:            cost 4, 4 steps, 1 bite, after 5 ticks
        They first disagree at tick 3: Breadth-first takes A2, Dijkstra takes A2, A* takes C1 with 1 bite.
        """,
    },
    farm_race,
    muddy_race,
    Example {
      lesson: Lesson { text: "S.#.#.\n.9#.#G\n", bites: 1 },
      summary: """
        Breadth-first: unreachable, after 8 ticks
        Dijkstra:      unreachable, after 8 ticks
        A*:            unreachable, after 8 ticks
        They first disagree at tick 5: Breadth-first takes B2, Dijkstra takes D1 with 1 bite, A* takes D1 with 1 bite.
        """,
    },
  ]
}
