import ./samples { FewBites, Lesson, Side, hard_lessons, random_lesson, random_maze }

fn finish(field: Maze, method: Method, bites: Size) -> Search {
  var search = Search(field, method, bites)
  while not search.is_finished() { _ = search.tick() }
  search
}

fn solve(text: Str, method: Method, bites: Size) -> Text {
  route = finish(maze.parse(text), method, bites).route() else return "unreachable"
  "{route.steps.map(square => square.name()).join(" ")}, cost {route.cost}, bites {route.bites}"
}

test "breadth-first wades through mud that the others walk around" {
  expect solve("S9G\n...", :breadth_first, 0) == "B1 C1, cost 10, bites 0"
  expect solve("S9G\n...", each(:dijkstra, :a_star), 0) == "A2 B2 C2 C1, cost 4, bites 0"
}

test "Dijkstra and A* go the long way round by a boardwalk, and breadth-first doesn't" {
  text = "S..G\n0##0\n0000"
  expect solve(text, :breadth_first, 0) == "B1 C1 D1, cost 3, bites 0"
  expect solve(text, each(:dijkstra, :a_star), each(0, 2))
    == "A2 A3 B3 C3 D3 D2 D1, cost 1, bites 0"
}

test "A* still looks ahead on a maze with a boardwalk" {
  field = maze.parse("....S.0.G")
  expect (finish(field, :a_star, 0).taken.size, finish(field, :dijkstra, 0).taken.size) == (5, 8)
}

test "a route needs a bite for each wall" {
  method = each(Method.all)
  expect solve("S#.#G", method, each(0, 1)) == "unreachable"
  expect solve("S#.#G", method, each(2, 1 << 56)) == "B1 C1 D1 E1, cost 4, bites 2"
}

test "a cow saves her bite for the wall that she can't walk around" {
  expect solve("S#.#G\n...##", each(Method.all), 1) == "A2 B2 C2 C1 D1 E1, cost 6, bites 1"
}

test "a route's corn square is in the layer that counts its bite" {
  field = maze.parse("S#.#G")
  route = finish(field, :dijkstra, 2).route() else panic("two bites are enough")
  expect route.places(field).map(place => (place.square.name(), place.bites))
    == [("A1", 0), ("B1", 1), ("C1", 1), ("D1", 2), ("E1", 2)]
}

test "only breadth-first eats a wall that she could walk around at the same cost" {
  expect solve(".S\nG#", :breadth_first, 1) == "B2 A2, cost 2, bites 1"
  expect solve(".S\nG#", each(:dijkstra, :a_star), 1) == "A1 A2, cost 2, bites 0"
}

test "A* moves a waiting square up when it finds a cheaper way there" {
  var search = Search(maze.parse("S2#G\n...."), :a_star, 0), lists = List<Text>()
  for _ in 0..3 {
    _ = search.tick()
    lists.push(search.waiting.map(entry => "{entry.place.square.name()}={entry.rank()}").join(" "))
  }

  expect lists == ["B1=4 A2=5", "A2=5 B2=6", "B2=5"]
}

fn after_ticks(text: Str, method: Method, bites: Size, ticks: Int) -> Search {
  var search = Search(maze.parse(text), method, bites)
  for _ in 0..ticks { _ = search.tick() }
  search
}

test "among equal ranks, A* puts fewer bites ahead of a lower estimate" {
  waiting = after_ticks("S.#\n.#.\n..G", :a_star, 1, 2).waiting
  expect waiting.map(entry => (entry.place.square.name(), entry.rank(), entry.estimate))
    == [("A2", 4, 3), ("C1", 4, 2), ("B2", 4, 2)]
}

// The bites and the distance of each entry for one square.
fn ways_to(name: Str, entries: [Entry]) -> List<(Size, Int)> {
  entries
    .filter(entry => entry.place.square.name() == name)
    .map(entry => (entry.place.bites, entry.distance))
}

test "a square doesn't join a higher layer by a way that only ties with a known one" {
  search = finish(maze.parse("S..\n#..\n..G"), each(:breadth_first, :dijkstra), 1)
  expect ways_to("A2", search.taken) == [(1, 1)]
  expect ways_to("B2", search.taken + search.waiting) == [(0, 2)]
}

test "a square stays in a higher layer when as short a way with fewer bites is found later" {
  search = after_ticks(samples.farm, :breadth_first, 2, 22)
  expect ways_to("B6", search.waiting[..1]) == [(2, 4)]
  expect ways_to("B6", search.waiting) == [(2, 4), (1, 4), (0, 4)]
}

table toll(ground: maze.Ground) -> Int {
  :boardwalk => 0
  :mud(cost) => cost
  else       => 1
}

// A slow model: it relaxes every step in every layer until nothing changes.
fn least_distance(field: Maze, bites_allowed: Int, counts_steps: Bool) -> Int? {
  var least = Map.of_pairs([((field.start.row, field.start.column, 0), 0)])
  loop {
    before = copy least
    for (row, column, bites), distance in before {
      for (down, right) in [(0, 1), (0, -1), (1, 0), (-1, 0)] {
        ground = field.ground(Square { row: row + down, column: column + right }) else continue
        key = (row + down, column + right, bites + if ground == :corn { 1 } else { 0 })
        further = distance + if counts_steps { 1 } else { toll(ground) }
        if key.2 <= bites_allowed { least[key] = min(further, least.get(key) else further) }
      }
    }

    if least == before { break }
  }

  goal = field.goal
  least
    .filter_map((key, distance) => if (key.0, key.1) == (goal.row, goal.column) {
      distance
    } else {
      none
    })
    .min()
}

test "each route is as good as a slow model's" (
  seed: u32,
  width: Side,
  height: Side,
  bites: FewBites,
) {
  field = random_maze(seed, width, height)
  expect finish(field, :breadth_first, bites).route()?.steps.size
    == least_distance(field, bites, true)
  expect finish(field, :dijkstra, bites).route()?.cost == least_distance(field, bites, false)
  expect finish(field, :a_star, bites).route()?.cost == least_distance(field, bites, false)
}

test "a cheapest route can't be had with a bite fewer" (seed: u32) {
  lesson = random_lesson(seed)
  field = maze.parse(lesson.text)
  route = finish(field, each(:dijkstra, :a_star), lesson.bites).route() else return
  expect route.bites == 0 or least_distance(field, route.bites - 1, false) != route.cost
}

test "a route can be walked" (
  seed: u32,
  width: Side,
  height: Side,
  bites: FewBites,
  method: Method,
) {
  field = random_maze(seed, width, height)
  route = finish(field, method, bites).route() else return
  var here = field.start, cost = 0, eaten = 0
  for square in route.steps {
    expect (square.row - here.row).abs() + (square.column - here.column).abs() == 1
    ground = field.ground(square) else panic("the route left the maze")
    cost += toll(ground)
    if ground == :corn { eaten += 1 }
    here = square
  }

  expect (here, cost, eaten) == (field.goal, route.cost, route.bites)
  expect eaten <= bites
}

test "no place is taken twice" (
  seed: u32,
  width: Side,
  height: Side,
  bites: FewBites,
  method: Method,
) {
  places = finish(random_maze(seed, width, height), method, bites).taken.map(entry => entry.place)
  expect Set.of(places).size == places.size
}

test "breadth-first's list is a queue" (seed: u32, width: Side, height: Side, bites: FewBites) {
  var search = Search(random_maze(seed, width, height), :breadth_first, bites)
  while not search.is_finished() {
    rest = copy search.waiting[1..]
    joined = search.tick()
    expect search.waiting == rest + joined
  }
}

fn expect_foretold(lesson: Lesson, method: Method) {
  var search = Search(maze.parse(lesson.text), method, lesson.bites)
  while not search.is_finished() {
    var list = Set.of(search.waiting[1..]), joining = List<Entry>()
    for attempt in search.attempts() {
      if attempt is :replaces(_, longer) {
        expect list.has(longer)
        _ = list.swap_remove(longer)
      }

      if attempt is :joins(entry) | :replaces(entry, _) { joining.push(entry) }
    }

    list.extend(joining)
    expect search.tick() == joining and Set.of(search.waiting) == list
  }
}

test "the attempts foretell how a tick changes the list" (seed: u32, method: Method) {
  expect_foretold(random_lesson(seed), method)
}

test "a hard lesson's attempts do too" { expect_foretold(each(hard_lessons()), each(Method.all)) }

test "of the known ways that tie, an attempt names the one with the fewest bites" {
  // B6 is known at 4 steps with 2 bites, 1 bite and none.
  search = after_ticks(samples.farm, :breadth_first, 2, 22)
  square = search.waiting[0].place.square
  expect search.shortest_way(Place { square, bites: 2 })
    == KnownWay { place: Place { square, bites: 0 }, distance: 4 }
}
