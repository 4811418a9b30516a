import ./model { PlainRace }
import ./samples { FewBites, Lesson, Side, hard_lessons, random_lesson, random_maze }

fn choices(lane: Lane) -> Text {
  lane.turns.map(turn => turn.taken.place.square.name()).join(" ")
}

test "each search takes its squares in its own order" {
  race = run(maze.parse("S9G\n..."), 0)
  expect race.lanes.map(choices) == ["A1 B1 A2 C1", "A1 A2 B2 C2 C1", "A1 A2 B2 C2 C1"]
  expect (race.first_disagreement(), race.last_tick()) == (2, 5)
}

test "A* can be the one that disagrees" {
  race = run(maze.parse("G.S.."), 0)
  expect race.lanes.map(choices) == ["C1 D1 B1 E1 A1", "C1 D1 B1 E1 A1", "C1 B1 A1"]
  expect race.first_disagreement() == 2
}

test "searches with no choice never disagree" {
  expect run(maze.parse(each("SG", "S.~#G", "S#G")), each(0, 1)).first_disagreement() is none
}

test "the same square in another layer is another choice" {
  var race = run(maze.parse("S..G"), 0)
  race.lanes[2].turns[2].taken.place.bites = 1
  expect race.first_disagreement() == 3
}

test "each turn takes one waiting square" (seed: u32, width: Side, height: Side, bites: FewBites) {
  field = random_maze(seed, width, height)
  for lane in run(field, bites).lanes {
    var waiting = Set.of([Place { square: field.start, bites: 0 }])
    for turn in lane.turns {
      expect turn.waiting_count == waiting.size
      expect turn.front.size == min(waiting.size, front_size)
      expect turn.taken == turn.front[0] and waiting.has(turn.taken.place)
      _ = waiting.swap_remove(turn.taken.place)
      waiting.extend(turn.joined.map(entry => entry.place))
    }

    expect lane.route is not none or waiting.is_empty()
  }
}

test "the searches have the same squares waiting until they disagree" (seed: u32) {
  lesson = random_lesson(seed)
  race = run(maze.parse(lesson.text), lesson.bites)
  tick = race.first_disagreement() else return
  found = race.lanes.map(lane => {
    lane.turns[..tick - 1].map(turn => turn.joined.map(entry => entry.place))
  })

  expect found[0] == found[1] and found[1] == found[2]
  expect race.lanes.all(lane => lane.turns[tick - 1].waiting_count > 1)
}

fn expect_same_as_model(lesson: Lesson) {
  race = run(maze.parse(lesson.text), lesson.bites)
  plain = PlainRace(lesson)
  expect race.first_disagreement() == plain.paused_tick
  for index, lane in race.lanes {
    lists = plain.runs[index].lists
    expect lane.turns.map(turn => turn.waiting_count) == lists.map(list => list.size)
    for at, turn in lane.turns {
      expect turn.front.map(entry => (entry.place, entry.distance, entry.estimate))
        == lists[at].first_items(8).map(way => (way.place, way.distance, way.left))
    }
  }
}

test "each turn is the one that a plain search takes" (seed: u32) {
  expect_same_as_model(random_lesson(seed))
}

test "a hard lesson's turns are a plain search's" { expect_same_as_model(each(hard_lessons())) }
