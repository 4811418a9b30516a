// Mazes for the tests.
import random
import ./maze { Maze, Square }

pub type Side = Int where 1 <= it <= 7
pub type FewBites = Int where 0 <= it <= 3

// Corn is common enough that many of these mazes need a bite, and some can't be solved.
fn random_text(seed: u32, width: Side, height: Side) -> Text {
  var rng = random.new(seed)
  columns = width + 1  // This leaves room for both the start and the goal.
  var symbols = List<u8>()
  for _ in 0..columns * height - 2 { symbols.push(".....#####~29".bytes[rng.below(13)]) }
  symbols.extend("SG")
  rng.shuffle(edit symbols)
  symbols.chunks(columns).map(row => row.utf8_lossy()).join("\n")
}

pub fn random_maze(seed: u32, width: Side, height: Side) -> Maze {
  maze.parse(random_text(seed, width, height))
}

// What an instructor supplies. Its methods read the text itself, and not the Maze that's made of
// it.
pub data Lesson { text: Text, bites: Size }

pub fn Lesson.symbol(self, square: Square) -> u8? {
  line = try @text.split('\n').get(square.row)
  line.get(square.column)
}

pub table cost_of(symbol: u8) -> Int {
  '2'..='9' => Int(symbol - '0')
  '~'       => 5
  else      => 1
}

pub fn Lesson.find(self, symbol: u8) -> Square {
  for row, line in @text.lines() {
    if line.bytes.find(symbol) is some(column) { return Square { row, column } }
  }

  panic("the maze has no such square")
}

// The seed chooses the sizes too, since generated numbers would mostly be small.
pub fn random_lesson(seed: u32) -> Lesson {
  var rng = random.new(seed)
  text = random_text(seed, 1 + rng.below(7), 1 + rng.below(7))
  Lesson { text, bites: [0, 1, 2, 3, 9][rng.below(5)] }
}

pub const farm: Str = embed "../mazes/farm.txt"

// These have what random lessons seldom do.
pub fn hard_lessons() -> List<Lesson> {
  [
    Lesson { text: farm, bites: 2 },
    Lesson { text: "S2345\nG9876", bites: 0 },  // Every depth of mud.
    Lesson { text: "S2#G\n....", bites: 0 },  // A* finds a cheaper way to B2.
    Lesson { text: "S#####G", bites: 5 },  // The maps just need a second row.
    Lesson { text: "S###~\n##2##\n#####\n9####\n####G", bites: 9 },  // They set the lane's height.
    Lesson { text: "S{"#".repeat(20)}G", bites: 19 },  // Three rows, and one bite short.
    Lesson { text: "S{"9".repeat(13)}G\n{"9".repeat(15)}", bites: 0 },  // Ranks pass 100.
    Lesson { text: "S{".~#".repeat(10)}.\n{"2..".repeat(10)}#G", bites: 3 },  // Tiny squares.
    Lesson { text: "S.\n{".#\n~.\n".repeat(10)}#G", bites: 1 },  // Taller than the waiting list.
  ]
}
