// The field that the cows race through, and the text that describes one.

// Rows and columns count from 0 at the top left. A Square may lie outside the maze.
pub data Square { row: Int, column: Int }

// Returns a name as in a spreadsheet, such as C4.
pub fn Square.name(self) -> Text { "{column_name(@column)}{@row + 1}" }

pub fn column_name(column: Int) -> Text {
  require column >= 0

  letter = Char(u8('A' + column % 26))
  if column < 26 { "{letter}" } else { "{column_name(column / 26 - 1)}{letter}" }
}

// Right, down, left and up, which is the order in which every search tries them.
pub fn Square.neighbors(self) -> [Square; 4] {
  [
    Square { row: @row, column: @column + 1 },
    Square { row: @row + 1, column: @column },
    Square { row: @row, column: @column - 1 },
    Square { row: @row - 1, column: @column },
  ]
}

// The number of steps to `other` if nothing were in the way.
pub fn Square.steps_to(self, other: Square) -> Int {
  (@row - other.row).abs() + (@column - other.column).abs()
}

pub type MudCost = Int where 2 <= it <= 9
pub type Ground = path | boardwalk | mud(MudCost) | corn

// What it costs to step onto this ground. Corn takes a bite as well.
pub fn Ground.cost(self) -> Int {
  match self {
    :boardwalk => 0
    :path | :corn => 1
    :mud(cost) => cost
  }
}

pub type Maze {
  rows: List<List<Ground>>,
  pub readonly start: Square,
  pub readonly goal: Square,
  // The least that reaching the goal could cost from 0 steps away, from 1 step away, and so on.
  pub readonly least_costs: List<Int>,
}
  claim every row in @rows { row.size == @rows[0].size }
  claim is_path(@rows, @start) and is_path(@rows, @goal)
  claim are_least_costs(@least_costs, @goal, @rows)

spec fn is_path(rows: [List<Ground>], square: Square) -> Bool {
  rows.get(square.row) is some(row) and row.get(square.column) == :path
}

pub spec fn steps_between(a: Square, b: Square) -> Int {
  (a.row - b.row).abs() + (a.column - b.column).abs()
}

spec fn row_has_boardwalk_at(steps: Int, goal: Square, row: Int, grounds: [Ground]) -> Bool {
  any column, ground in grounds {
    ground is :boardwalk and (row - goal.row).abs() + (column - goal.column).abs() == steps
  }
}

spec fn has_boardwalk_at(steps: Int, goal: Square, rows: [List<Ground>]) -> Bool {
  any row, grounds in rows { row_has_boardwalk_at(steps, goal, row, grounds) }
}

// Each step further from the goal adds 1, unless the distance that it leaves has a boardwalk.
spec fn are_least_costs(costs: [Int], goal: Square, rows: [List<Ground>]) -> Bool {
  rows.size > 0
    and costs.size > rows.size + rows[0].size
    and (every steps, cost in costs { 0 <= cost <= steps })
    and (every steps in 0..costs.size - 1 {
      costs[steps + 1] == costs[steps] + if has_boardwalk_at(steps, goal, rows) { 0 } else { 1 }
    })
}

pub fn Maze.height(self) -> Int { @rows.size }
pub fn Maze.width(self) -> Int { @rows[0].size }

pub spec fn Maze.has(self, square: Square) -> Bool {
  0 <= square.row < @height() and 0 <= square.column < @width()
}

// Returns none for a square outside the maze.
pub fn Maze.ground(self, square: Square) -> Ground? {
  claim if @has(square) { result == @rows[square.row][square.column] } else { result is none }

  row = try @rows.get(square.row)
  row.get(square.column)
}

// It's the same for two mazes just if they have the same ground.
pub fn Maze.ground_as_text(self) -> Text { "{@rows}" }

pub fn Maze.has_boardwalk(self) -> Bool { @rows.any(row => row.has(:boardwalk)) }

// A walk to the goal has to step onto a square at each smaller distance from it. That costs at
// least 1, unless there's a boardwalk at that distance.
fn least_costs_to(goal: Square, rows: [List<Ground>]) -> List<Int> {
  proved require is_path(rows, goal) and every row in rows { row.size == rows[0].size }

  claim are_least_costs(result, goal, rows)

  var is_free = List.filled(rows.size + rows[0].size, false)
  for row, grounds in rows {
    for column, ground in grounds {
      invariant every steps, free in is_free {
        free
          == (has_boardwalk_at(steps, goal, rows[..row])
            or row_has_boardwalk_at(steps, goal, row, grounds[..column]))
      }

      if ground is :boardwalk { is_free[Square { row, column }.steps_to(goal)] = true }
    }
  }

  var costs: List<Int> = [0]
  for steps in 0..is_free.size {
    costs.push(costs[steps] + if is_free[steps] { 0 } else { 1 })
  }

  costs
}

pub proof fn every_step_counts_without_a_boardwalk(maze: Maze, steps: Int) {
  require not maze.has_boardwalk(), 0 <= steps < maze.least_costs.size
  decreases steps

  claim maze.least_costs[steps] == steps

  if steps > 0 { every_step_counts_without_a_boardwalk(maze, steps - 1) }
}

// Lines and columns count from 1, as in an editor.
pub type Mistake =
  | unknown_symbol(line: Int, column: Int)
  | uneven_row(line: Int, width: Int, expected: Int)
  | second_start(line: Int)
  | second_goal(line: Int)
  | no_start
  | no_goal

pub fn Mistake.message(self) -> Text {
  match self {
    :unknown_symbol(line, column) =>
      "line {line}, column {column}: expected S, G, #, ., ~ or 0 to 9"
    :uneven_row(line, width, expected) => "line {line}: this row has {width.with_noun("square", "squares")}, but the first has {expected}"
    :second_start(line) => "line {line}: there's already a start (S)"
    :second_goal(line) => "line {line}: there's already a goal (G)"
    :no_start => "the maze has no start (S)"
    :no_goal => "the maze has no goal (G)"
  }
}

fn ground_of(symbol: u8) -> Ground? {
  match symbol {
    '.' | '1' | 'S' | 'G' => :path
    '0' => :boardwalk
    '~' => :mud(5)
    '2'..='9' => :mud(symbol - '0')
    '#' => :corn
    else => none
  }
}

const byte_order_mark: [u8] = [0xEF, 0xBB, 0xBF]

// What a maze's file holds, without what an editor may have put around it.
pub fn bare_text(file: [u8]) -> [u8] { (file.strip_prefix(byte_order_mark) else file).trim() }

// The table of symbols in README.md.
spec fn stands_for(symbol: u8, ground: Ground) -> Bool {
  match ground {
    :path => symbol is '.' | '1' | 'S' | 'G'
    :boardwalk => symbol == '0'
    :mud(cost) => Int(symbol) == Int('0') + cost or (symbol == '~' and cost == 5)
    :corn => symbol == '#'
  }
}

spec fn spells(line: [u8], row: [Ground]) -> Bool {
  line.size == row.size and every i in 0..row.size { stands_for(line[i], row[i]) }
}

spec fn spell(lines: [[u8]], rows: [List<Ground>]) -> Bool {
  lines.size == rows.size and every i in 0..rows.size { spells(lines[i], rows[i]) }
}

spec fn is_marked(lines: [[u8]], square: Square, symbol: u8) -> Bool {
  lines.get(square.row) is some(line) and line.get(square.column) == symbol
}

spec fn without_blanks(lines: [[u8]]) -> [[u8]] {
  lines.map(line => line.trim_end()).filter(line => line.size > 0)
}

// Reads one row from each line that isn't blank.
pub fn parse(text: [u8]) -> Maze {
  spec lines = (text.strip_prefix(byte_order_mark) else text).parts('\n')
  claim if succeeds {
    spell(without_blanks(lines), result.rows)
      and is_marked(without_blanks(lines), result.start, 'S')
      and is_marked(without_blanks(lines), result.goal, 'G')
  }

  var rows = List<List<Ground>>(), line_number = 0
  var start: Square? = none, goal: Square? = none
  for line in (text.strip_prefix(byte_order_mark) else text).split('\n') {
    invariant if goal is some(square) { is_path(rows, square) }
    invariant 0 <= line_number <= lines.size and _rest.remaining() == lines[line_number..]
    invariant spell(without_blanks(lines[..line_number]), rows)
    invariant if start is some(square) {
      is_marked(without_blanks(lines[..line_number]), square, 'S')
    }

    invariant if goal is some(square) {
      is_marked(without_blanks(lines[..line_number]), square, 'G')
    }

    spec so_far = without_blanks(lines[..line_number]) + [line.trim_end()]
    line_number += 1
    var row = List<Ground>()
    for column, symbol in line.trim_end() {
      invariant spells(line.trim_end()[..column], row)
      invariant if start is some(square) { is_marked(so_far, square, 'S') }
      invariant if goal is some(square) { is_marked(so_far, square, 'G') }

      row.push(ground_of(symbol) else fail Mistake.unknown_symbol(line_number, column + 1))
      if symbol == 'S' {
        if start is not none { fail Mistake.second_start(line_number) }
        start = Square { row: rows.size, column }
      } else if symbol == 'G' {
        if goal is not none { fail Mistake.second_goal(line_number) }
        goal = Square { row: rows.size, column }
      }
    }

    if row.is_empty() { continue }
    if rows.first() is some(first) and row.size != first.size {
      fail Mistake.uneven_row(line_number, row.size, first.size)
    }

    rows.push(row)
  }

  from = start else fail Mistake.no_start
  to = goal else fail Mistake.no_goal
  least_costs = least_costs_to(to, rows)
  Maze { rows, start: from, goal: to, least_costs }
}
