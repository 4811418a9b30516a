import random
import ./moments { Pick }
import ./samples { Lesson, hard_lessons, random_lesson }
import ./svg { frame, in_part, texts }
import ./viewer { LaneView, drawn }

fn svg_of(text: Str, bites: Size) -> Text { viewer.source_of(Lesson { text, bites }) }

test "the clock counts every tick once" {
  all = drawn(Lesson { text: "S.G", bites: 0 })
  for index, words in ["Tick 1 of 3", "Tick 2 of 3", "Tick 3 of 3", "Finished"] {
    expect texts(frame(all, index * 100), "clock") == [words]
  }
}

test "each lane has a layer for each number of bites used, however many are allowed" {
  svg = svg_of("S#.#G", each(2, 1 << 56))
  for title in ["0 bites used", "1 bite used", "2 bites used"] { expect svg.count(title) == 3 }
  expect svg.count("class=\"layer\"") == 9
}

test "a route crosses to the next layer at a bite" {
  // Squares are 48 pixels wide here, and layers are 178 apart.
  expect svg_of("S#G", 1).count("d=\"M58 94L106 94M284 94L332 94\" class=\"route\"") == 3
}

test "an unreachable goal has no route, and says so" {
  all = drawn(Lesson { text: "S#.#G", bites: 1 })
  expect texts(all, "outcome") == ["Unreachable", "Unreachable", "Unreachable"]

  // The only one is the legend's sample, which is in no lane.
  expect svg.of_kind(all, "route").map(line => line.part) == [""]
}

test "the white row that's being taken is on its colored bar" {
  lane = in_part(drawn(Lesson { text: "S.\n.G", bites: 0 }), "dijkstra")
  heading = lane.find(svg.only(lane, "heading")) else panic("there's one")
  bar = lane[heading + 1]
  expect bar.attribute("fill") == "currentColor" and bar.change == lane[heading].change
  expect svg.of_kind(lane, "taken").count(row => viewer.area_of(bar).has(row.x, row.y)) == 4
}

test "each lane states its own rule" {
  all = drawn(Lesson { text: "SG", bites: 0 })
  expect ["breadth_first", "dijkstra", "a_star"].map(id => texts(in_part(all, id), "text")[0]) == [
    "Breadth-first|takes the square that has waited longest, and ignores mud",
    "Dijkstra|takes the square with the lowest cost so far",
    "A*|takes the lowest cost so far + steps left, if nothing were in the way",
  ]
}

test "A*'s rule allows for a boardwalk if there is one" {
  expect texts(in_part(drawn(Lesson { text: "S0G", bites: 0 }), "a_star"), "text")[0]
    == "A*|takes the lowest cost so far + steps left that no boardwalk could make free"
}

// Each entry of the legend, as its icons and then its words.
fn legend_of(text: Str) -> List<Text> {
  header = in_part(drawn(Lesson { text, bites: 0 }), "")
  var legend = List<Text>(), icons = ""
  for shape in header {
    if shape.kind.starts_with("#") or shape.kind is "route" | "hop" { icons += "{shape.kind} " }
    if not icons.is_empty() and not shape.text.is_empty() {
      legend.push(icons + shape.text)
      icons = ""
    }
  }

  legend
}

test "the legend puts the right words after each sprite and line" {
  expect legend_of("SG") == [
    "#mud5 #cost5 mud: costs its number",
    "#corn corn: costs 1 and a bite",
    "#eaten eaten corn",
    "#start start",
    "#goal goal",
    "#waiting waiting",
    "#cow being taken",
    "#trodden taken",
    "route route to the goal",
    "hop a bite: the route goes on from the same square in the next layer",
  ]
}

test "the legend explains a boardwalk if there is one, even out of reach" {
  var expected = legend_of("SG")
  expected.insert(8, "#boardwalk #cost0 boardwalk: costs nothing")
  expect legend_of(each("S0G", "SG#0")) == expected
}

test "the legend fits above the lanes in the narrowest picture, and the pause's banner covers it" {
  (text, entry_count) = each(("G.S..", 10), ("G.S.0", 11))
  all = drawn(Lesson { text, bites: 0 })
  header = in_part(all, "")
  cover = viewer.area_of(header.last_where(shape => shape.kind == "rect") else panic("it pauses"))
  expect cover.y + cover.height <= in_part(all, "breadth_first")[0].y

  // A letter is under 7 pixels wide on average, and reaches 4 below its baseline.
  words = svg.of_kind(header, "text")
  expect words.size == entry_count
  for it in words {
    expect cover.has(it.x, it.y - 14) and cover.has(it.x + 7 * it.text.size, it.y + 4)
    expect words.count(other => other.y == it.y and it.x <= other.x < it.x + 7 * it.text.size) == 1
  }
}

test "the goal that's left waiting on the farm is a barn with its rank" {
  lane = LaneView(drawn(Lesson { text: samples.farm, bites: 2 }), :breadth_first)
  last = frame(lane.shapes, Int.max_value())
  expect lane.places(last, "#waiting_goal").map(place => (place.square.name(), place.bites))
    == [("L2", 1)]
  expect texts(last, "goal_rank") == ["14"]
}

test "a square is marked as new for one tick" {
  lane = in_part(drawn(Lesson { text: "...\n.S.\n..G", bites: 0 }), "breadth_first")
  expect [0, 100, 200, 1300].map(ms => frame(lane, ms).count(row => row.text.starts_with("new|")))
    == [0, 3, 2, 1]
}

test "A* lists the cost so far, and then the steps left" {
  lane = in_part(drawn(Lesson { text: "S9.G", bites: 0 }), "a_star")
  expect texts(lane, "heading") == ["square|bites|cost + left"]
  expect texts(frame(lane, 100), "taken") == ["take|B1|0|9 + 2 = 11"]
}

test "the whole picture holds still at the first disagreement, and says why" {
  all = drawn(Lesson { text: "S9G\n...", bites: 0 })
  paused = frame(all, 100)
  expect paused == frame(all, 1199)
  expect texts(paused, "clock") == ["Tick 2 of 5"]
  expect texts(frame(all, 1200), "clock") == ["Tick 3 of 5"]
  expect texts(paused, "banner") == [
    "Paused. They first disagree at tick 2: Breadth-first takes B1, Dijkstra takes A2, A* takes A2.",
  ]
  expect texts(paused, "reason") == [
    "B1 before A2: it joined the list first",
    "A2 before B1: 1 beats 9",
    "A2 before B1: 4 beats 10",
  ]
  expect texts(frame(all, each(99, 1200)), "banner").is_empty()
}

test "the pause says how a tie was broken" {
  svg = svg_of("S..\n...\n..G", 0)
  expect svg.contains("A2 before C1: 1 beats 2")
  expect svg.contains("C1 before A2: tied at 4, but nearer the goal")
  expect svg_of("G.S..", 0).contains("D1 before B1: tied at 1, but it joined first")
}

test "the pause says when bites broke a tie" {
  expect texts(drawn(Lesson { text: ".S\nG#", bites: 1 }), "reason") == [
    "B2 with 1 bite before A1: it joined the list first",
    "A1 before B2 with 1 bite: tied at 1, but fewer bites",
    "A1 before B2 with 1 bite: tied at 2, but fewer bites",
  ]
}

test "bites are the reason even if the square is nearer the goal too" {
  expect texts(drawn(Lesson { text: "#G\nS.", bites: 1 }), "reason")[2]
    == "B1 before A1 with 1 bite: tied at 2, but fewer bites"
}

test "searches that never disagree never pause" {
  all = drawn(Lesson { text: "S.G", bites: 0 })
  expect not all.any(shape => shape.text.contains("Paused"))
}

// A page has one set of ids, and a sprite is looked up in the first picture that has its id.
fn expect_own_sprites(sources: [Text]) {
  page = svg.definitions(sources.join(""))
  for source in sources {
    own = svg.definitions(source)
    for id in svg.references(source) { expect own.has(id) and page.get(id) == own.get(id) }
  }
}

// It has the same size, and mostly the same squares.
fn with_one_square_changed(lesson: Lesson, edit rng: random.Rng) -> Lesson {
  at = rng.below(lesson.text.size)
  if lesson.text[at] is 'S' | 'G' | '\n' { return lesson }
  symbol = Char(".#~09".bytes[rng.below(5)])
  Lesson { ..lesson, text: "{lesson.text[..at]}{symbol}{lesson.text[at + 1..]}" }
}

test "pictures in one page each use their own sprites" (seed: u32) {
  var rng = random.new(seed)
  lesson = random_lesson(seed)
  var sources = [
    lesson,
    lesson,
    Lesson { ..lesson, bites: rng.below(10) },
    with_one_square_changed(lesson, edit rng),
    random_lesson(seed +% 1),
  ].map(it => {
    viewer.source_of(it, Pick.read(["1", "end", "1-end"][rng.below(3)]) else panic("it's a pick"))
  })

  rng.shuffle(edit sources)
  expect_own_sprites(sources)
}

test "the hard lessons can share a page" {
  expect_own_sprites(hard_lessons().map(lesson => viewer.source_of(lesson)))
}
