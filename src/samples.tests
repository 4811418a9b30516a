// Generated mazes for the tests.
import random
import ./maze { Maze }

pub type Side = Int where 1 <= it <= 7
pub type FewBites = Int where 0 <= it <= 3

// Corn is common enough that many of these mazes need a bite, and some can't be solved.
pub fn random_maze(seed: u32, width: Side, height: Side) -> Maze {
  var rng = random.new(seed)
  columns = width + 1  // This leaves room for both the start and the goal.
  var symbols = List<u8>()
  for _ in 0..columns * height - 2 { symbols.push(".....#####~29".bytes[rng.below(13)]) }
  symbols.extend("SG")
  rng.shuffle(edit symbols)

  var text = List<u8>()
  for row in symbols.chunks(columns) { text.extend(concat([row, "\n"])) }
  maze.parse(text)
}
