import ./maze

fn svg_of(text: Str, bites: Size) -> Text {
  var svg = ""
  draw(race.run(maze.parse(text), bites), piece => svg.add(piece.text()))
  svg
}

test "each lane has a layer for each number of bites used, however many are allowed" {
  svg = svg_of("S#.#G", each(2, 1 << 56))
  for title in ["0 bites used", "1 bite used", "2 bites used"] { expect svg.count(title) == 3 }
  expect svg.count("class=\"layer\"") == 9
}

test "a route crosses to the next layer at a bite" {
  // Squares are 48 pixels wide here, and layers are 178 apart.
  expect svg_of("S#G", 1).count("d=\"M58 94L106 94M284 94L332 94\" class=\"route\"") == 3
}

test "an unreachable goal has no route, and says so" {
  svg = svg_of("S#.#G", 1)
  expect svg.count("class='outcome'>unreachable") == 3 and not svg.contains("class=\"route\"")
}
