test "each symbol is read as its ground" {
  maze = parse("S.#~\n129G\n")
  expect (maze.width(), maze.height()) == (4, 2)
  expect (maze.start.name(), maze.goal.name()) == ("A1", "D2")
  expect maze.rows[0] == [:path, :path, :corn, :mud(5)]
  expect maze.rows[1] == [:path, :mud(2), :mud(9), :path]
  expect maze.rows[0].map(ground => ground.cost()) == [1, 1, 1, 5]
}

test "a 0 is a boardwalk, which costs nothing" {
  expect parse("S0G").rows[0].map(ground => (ground, ground.cost()))[1] == (:boardwalk, 0)
  expect parse("S.\nG0").has_boardwalk() and not parse("S1~#G").has_boardwalk()
}

test "a step nearer the goal may be free if there's a boardwalk at that distance" {
  expect parse("S9#.G").least_costs[..5] == [0, 1, 2, 3, 4]
  expect parse("S0.0G").least_costs[..5] == [0, 1, 1, 2, 2]
  expect parse("S..0G\n....0").least_costs[..6] == [0, 1, 1, 2, 3, 4]
}

test "there's no ground outside the maze" {
  (row, column) = each((-1, 0), (0, -1), (1, 0), (0, 2))
  expect parse("SG").ground(Square { row, column }) is none
}

test "blank lines, trailing spaces and a Windows editor's marks are ignored" {
  expect parse(concat([byte_order_mark, "\r\nS. \r\n\r\n#G\r\n\r\n"])) == parse("S.\n#G")
}

test "a mistake is reported with its line in the file" {
  expect parse("\nS.\n.x") fails :unknown_symbol(3, 2)
  expect parse("SOG") fails :unknown_symbol(1, 2)
  expect parse("S G") fails :unknown_symbol(1, 2)
  expect parse("S..\nG") fails :uneven_row(2, 1, 3)
  expect parse("SG\nS.") fails :second_start(2)
  expect parse("SGG") fails :second_goal(1)
  expect parse("") fails :no_start
  expect parse("S.") fails :no_goal
}

test "a damaged maze is refused, or has its start and goal on paths" (position: u8, byte: u8?) {
  var text = copy "S.#\n~9G\n".bytes
  index = Int(position) % text.size
  if byte is some(replacement) { text[index] = replacement } else { text.truncate(index) }
  maze = parse(text) catch _ { return }
  expect maze.ground(maze.start) == :path and maze.ground(maze.goal) == :path
}

expect [0, 25, 26, 701, 702].map(column_name) == ["A", "Z", "AA", "ZZ", "AAA"]
