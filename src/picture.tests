import ./maze

import ./samples { FewBites, Side, random_maze }
import ./search { Search }

fn drawn(it: Race) -> Text {
  var svg = ""
  draw(it, 100ms, 1s, piece => svg.add(piece.text()))
  svg
}

fn svg_of(text: Str, bites: Size) -> Text { drawn(race.run(maze.parse(text), bites)) }

// A line of the SVG, and when a player would show it. Each timed group has a line to itself.
data Piece { line: Text, begin: Int = 0, end: Int = 0, shown_inside: Bool = false }

fn pieces(svg: Str) -> List<Piece> {
  svg.lines().map(line => {
    (_, some(timing)) = line.cut_text("<set ") else return Piece { line }
    words = timing.split('\'').list()
    Piece {
      line,
      begin: words[5].trim_suffix("ms").to_int() else panic("begin"),
      end: words[7].trim_suffix("ms").to_int() else panic("end"),
      shown_inside: words[3] == "inline",
    }
  })
}

fn frame(all: [Piece], ms: Int) -> Text {
  all
    .filter(piece => (piece.begin <= ms < piece.end) == piece.shown_inside)
    .map(piece => piece.line)
    .join("\n")
}

fn lane_pieces(svg: Str, lane: Lane) -> List<Piece> {
  (_, some(rest)) = svg.cut_text("<g id=\"{lane.method.name}\"") else panic("no such lane")
  pieces(rest.cut_text("\n</g></g>\n").0)
}

// Whether this sprite is at each of these places, and nowhere else.
fn is_just_at(shown: Str, name: Str, places: [Place], layout: Layout) -> Bool {
  shown.count("'#{name}'") == places.size and places.all(place => {
    shown.contains("'#{name}' x='{layout.corner(place).x}' y='{layout.corner(place).y}'")
  })
}

// The list has the search's first entries in order, and marks exactly one as taken: the first.
fn expect_list(shown: Str, search: Search) {
  rows = shown.split_text("<tspan x=\"50\">").list()[2..]  // The column's heading comes first.
  expect rows.size == min(search.waiting.size, 8)
  for index, row in rows {
    entry = search.waiting[index]
    expect row.starts_with(
      "{entry.place.square.name()}</tspan><tspan x=\"114\">{entry.place.bites}<"
    )
    expect row.cut_text("</tspan></text>").0.ends_with("{entry.rank()}")
  }

  expect shown.count("class='taken'") == 1
  expect shown.contains(
    "class='taken'>take<tspan x=\"50\">{search.waiting[0].place.square.name()}<"
  )
  expect shown.contains("and {search.waiting.size - 8} more") == (search.waiting.size > 8)
}

test "each frame shows what a search has at that tick" (
  seed: u32,
  width: Side,
  height: Side,
  bites: FewBites,
) {
  it = race.run(random_maze(seed, width, height), bites)
  (svg, layout) = (drawn(it), Layout(it))
  for lane in it.lanes {
    all = lane_pieces(svg, lane)
    var search = Search(it.maze, lane.method, bites), ms = 0
    while not search.is_finished() {
      shown = frame(all, ms)
      is_paused = it.first_disagreement() == search.taken.size + 1
      length = if is_paused { 1100 } else { 100 }
      expect frame(all, ms + length - 1) == shown
      expect shown.contains("class='reason'") == is_paused
      waiting = search.waiting.map(entry => entry.place)
      expect_list(shown, search)
      _ = search.tick()
      expect is_just_at(shown, "cow", waiting[..1], layout)
      expect is_just_at(shown, "waiting", waiting[1..], layout)
      expect is_just_at(shown, "trodden", search.taken.map(entry => entry.place), layout)
      expect not shown.contains("outcome")
      ms += length
    }

    last = frame(all, ms)
    expect last == frame(all, Int.max_value())
    expect is_just_at(last, "waiting", search.waiting.map(entry => entry.place), layout)
    expect last.contains("Unreachable") == not search.has_arrived()
    expect not last.contains("class='taken'")
    if search.route() is some(route) { expect last.contains(">Cost {route.cost}<") }
  }
}

test "the clock counts every tick once" {
  all = pieces(svg_of("S.G", 0))
  for index, words in ["Tick 1 of 3", "Tick 2 of 3", "Tick 3 of 3", "Finished"] {
    shown = frame(all, index * 100)
    expect shown.count("class='clock'") == 1 and shown.contains(words)
  }
}

test "each lane has a layer for each number of bites used, however many are allowed" {
  svg = svg_of("S#.#G", each(2, 1 << 56))
  for title in ["0 bites used", "1 bite used", "2 bites used"] { expect svg.count(title) == 3 }
  expect svg.count("class=\"layer\"") == 9
}

test "a route crosses to the next layer at a bite" {
  // Squares are 48 pixels wide here, and layers are 178 apart.
  expect svg_of("S#G", 1).count("d=\"M58 94L106 94M284 94L332 94\" class=\"route\"") == 3
}

test "an unreachable goal has no route, and says so" {
  svg = svg_of("S#.#G", 1)
  expect svg.count(">Unreachable<") == 3 and not svg.contains("class=\"route\"")
}

test "a square is marked as new for one tick" {
  it = race.run(maze.parse("...\n.S.\n..G"), 0)
  all = lane_pieces(drawn(it), it.lanes[0])
  expect [0, 100, 200, 1300].map(ms => frame(all, ms).count(">new<")) == [0, 3, 2, 1]
}

test "the whole picture holds still at the first disagreement, and says why" {
  all = pieces(svg_of("S9G\n...", 0))
  paused = frame(all, 100)
  expect paused == frame(all, 1199)
  expect paused.contains("Tick 2 of 5") and frame(all, 1200).contains("Tick 3 of 5")
  expect paused.contains(
    ">Paused. They first disagree at tick 2: Breadth-first takes B1, Dijkstra takes A2"
  )
  expect paused.contains("B1 before A2: it joined the list first")
  expect paused.contains("A2 before B1: 1 beats 9") and paused.contains("A2 before B1: 4 beats 10")
  expect not frame(all, each(99, 1200)).contains("Paused")
}

test "the pause says how a tie was broken" {
  svg = svg_of("S..\n...\n..G", 0)
  expect svg.contains("A2 before C1: 1 beats 2")
  expect svg.contains("C1 before A2: tied at 4, but nearer the goal")
  expect svg_of("G.S..", 0).contains("D1 before B1: tied at 1, but it joined first")
}

test "searches that never disagree never pause" { expect not svg_of("S.G", 0).contains("Paused") }
