// Plays each race back a frame at a time, and compares what's in view with a plain search.
import ./model { PlainRace, Way, name_of, rank, reason }
import ./samples { Lesson, hard_lessons, random_lesson }
import ./search { Method, Place }
import ./svg { Shape, frame, in_part, of_kind, texts }
import ./viewer { LaneView, drawn, start_of }

fn list_lines(list: [Way], method: Method, tick: Int) -> List<Text> {
  var lines: List<Text> = [
    "Waiting list",
    list.size.with_noun("square", "squares"),
    "square|bites|{["steps", "cost", "cost + left"][Int(method)]}",
  ]
  for index, way in list.first_items(8) {
    mark = if index == 0 { "take|" } else if way.found_at == tick - 1 { "new|" } else { "" }
    sum = if method is :a_star { "{way.distance} + {way.left} = " } else { "" }
    lines.push("{mark}{way.place.square.name()}|{way.place.bites}|{sum}{rank(way)}")
  }

  if list.size > 8 { lines.push("and {list.size - 8} more") }
  lines
}

// The words in the panel, from top to bottom. No two may be written in the same spot.
fn panel_lines(shown: [Shape], corner: Shape) -> List<Text> {
  lines = shown.filter(it => it.x >= corner.x and it.y >= corner.y and not it.text.is_empty())
  expect Set.of(lines.map(line => (line.x, line.y))).size == lines.size
  lines.sorted_by(line => (line.y, line.x)).map(line => line.text)
}

fn expect_frontier(lane: LaneView, shown: [Shape], waiting: [Way], lesson: Lesson) {
  (plain, barns) = (lane.places(shown, "#waiting"), lane.places(shown, "#waiting_goal"))
  goal = lesson.find('G')
  expect plain.all(place => place.square != goal) and barns.all(place => place.square == goal)
  rings = plain + barns
  expect rings.size == waiting.size and Set.of(rings) == Set.of(waiting.map(way => way.place))

  // A number's baseline is a little below the middle of its square.
  var numbers = of_kind(shown, "rank").map(label => {
    (
      lane.place_around(label.x, label.y - label.number("font-size") * 3 / 8),
      svg.number(label.text),
    )
  })

  expect numbers.all(((place, _)) => place.square != goal)

  // A barn's is at the middle, above its door.
  for label in of_kind(shown, "goal_rank") {
    place = lane.place_around(label.x, label.y)
    expect place.square == goal
    numbers.push((place, svg.number(label.text)))
  }

  legible = waiting.filter(way => lane.cell >= if rank(way) < 100 { 17 } else { 23 })
  expect numbers.size == legible.size
  expect Map.of_pairs(numbers) == Map.of(legible, way => (way.place, rank(way)))
}

fn expect_tracks(lane: LaneView, shown: [Shape], taken: [Way], lesson: Lesson) {
  places = taken.map(way => way.place)
  expect lane.places(shown, "#trodden") == places
  expect Set.of(lane.places(shown, "#eaten"))
    == Set.of(places.filter(place => lesson.symbol(place.square) == '#'))

  var trails = List<List<Place>>()
  for way in taken {
    if way.from is some(from) and from.bites == way.place.bites { trails.push([from, way.place]) }
  }

  expect of_kind(shown, "trail").flat_map(path => lane.strokes(path)) == trails
}

fn expect_lane(lane: LaneView, method: Method, expected: PlainRace) {
  run = expected.runs[Int(method)]
  (taken, corner) = (run.lists.map(list => list[0]), svg.only(lane.shapes, "list"))
  expect svg.only(lane.shapes[..2], "text").text.starts_with("{method.title}|")
  for index, list in run.lists {
    tick = index + 1
    shown = frame(lane.shapes, start_of(tick, expected.paused_tick))
    expect panel_lines(shown, corner) == list_lines(list, method, tick)
    expect lane.places(shown, "#cow") == [list[0].place] and of_kind(shown, "route").is_empty()
    expect_frontier(lane, shown, list[1..], expected.lesson)
    expect_tracks(lane, shown, taken[..tick], expected.lesson)

    ringed = of_kind(shown, "circle").map(ring => lane.place_around(ring.x, ring.y))
    if expected.paused_tick == tick {
      expect ringed == [list[0].place]
      expect texts(shown, "reason") == [reason(list, method, expected.choices(tick))]
    } else {
      expect ringed.is_empty() and texts(shown, "reason").is_empty()
    }
  }

  last = frame(lane.shapes, start_of(run.lists.size + 1, expected.paused_tick))
  expect last == frame(lane.shapes, Int.max_value())
  expect panel_lines(last, corner) == lane.card()
  expect (lane.card()[0] == "Unreachable") == (run.arrival is none)
  expect of_kind(last, "route") == of_kind(lane.shapes, "route")
  expect lane.places(last, "#cow") == [run.arrival].filter_map(place => place)
  expect_frontier(lane, last, run.leftover, expected.lesson)
  expect_tracks(lane, last, taken, expected.lesson)
}

fn expect_one_clock(all: [Shape], expected: PlainRace) {
  (header, last_tick) = (in_part(all, ""), expected.last_tick)
  for tick in 1..=expected.end() {
    shown = frame(header, start_of(tick, expected.paused_tick))
    expect texts(shown, "clock")
      == [if tick <= last_tick { "Tick {tick} of {last_tick}" } else { "Finished" }]
    if expected.paused_tick == tick {
      names = expected.choices(tick).map(name_of)
      choices = "Breadth-first takes {names[0]}, Dijkstra takes {names[1]}, A* takes {names[2]}"
      expect texts(shown, "banner") == ["Paused. They first disagree at tick {tick}: {choices}."]
    } else {
      expect texts(shown, "banner").is_empty()
    }
  }

  // Nothing changes in the middle of a tick, so one frame of each stands for all of it.
  starts =
    Set.of(List.filled_by(expected.end(), index => start_of(index + 1, expected.paused_tick)))
  for change in all.filter_map(shape => shape.change) {
    expect starts.has(change.begin) and starts.has(change.end) and change.begin < change.end
  }
}

fn expect_frames(lesson: Lesson) {
  (all, expected) = (drawn(lesson), PlainRace(lesson))
  ways = expected.runs.flat_map(run => run.lists.flat_map(list => list))
  layers = Set.of(ways.map(way => way.place.bites))
  expect_one_clock(all, expected)
  for method in Method.all {
    lane = LaneView(all, method)
    expect lane.maps.size == layers.size
    expect_lane(lane, method, expected)
  }

  // A viewer that can't animate shows the end.
  expect all.filter(shape => shape.is_displayed) == frame(all, Int.max_value())
}

test "each frame shows what a search has at that tick" (seed: u32) {
  expect_frames(random_lesson(seed))
}

test "each frame of a hard lesson is right" { expect_frames(each(hard_lessons())) }

test "a rank is left out only where its square is too small for it" {
  // These heights make squares of 24 down to 15 pixels.
  expect_frames(Lesson { text: "S.\n{"9~\n".repeat(each(7..=12))}.G", bites: 0 })
}
