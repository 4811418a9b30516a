// Compares the key with one that's written from a plain search, as the pictures are.
import random
import ./model { PlainRace, Run, Try, Way, name_of, rank }
import ./moments { Pick }
import ./samples { Lesson, hard_lessons, random_lesson }
import ./search { Place }

fn key_of(lesson: Lesson, at: Str) -> Text {
  pick = Pick.read(at) else panic("that's a stretch")
  finished = race.run(maze.parse(lesson.text), lesson.bites, pick.first_tick())
  span = pick.in_race(finished.last_tick()) else panic("the race is shorter than that")
  var key = ""
  write(finished, span, piece => key.add(piece))
  key
}

fn entry_words(way: Way, method: Method) -> Text {
  sum = if method is :a_star { "{way.distance} + {way.left} = " } else { "" }
  "{name_of(way.place)} at {sum}{rank(way)}"
}

fn try_words(it: Try, method: Method) -> Text {
  entry = entry_words(it.way, method)
  match it.outcome {
    :starved => "{it.way.place.square.name()} is corn, and no bite is left"
    :joined => "{entry} joins"
    :replaced(other) => "{entry} replaces {entry_words(other, method)}"
    :matched(other) => "{entry} is no better than {entry_words(other, method)}"
  }
}

fn plain_block(run: Run, method: Method, tick: Int, choices: [Place]) -> Text {
  list = run.lists[tick - 1]
  choice = if list.size == 1 {
    "{name_of(list[0].place)}: nothing else is waiting"
  } else {
    model.reason(list, method, choices)
  }

  var lines: List<Text> = [
    "Tick {tick}, {method.title}",
    "waiting: {list.map(way => entry_words(way, method)).join(", ")}",
    "takes {choice}",
  ]
  for it in run.tries {
    if it.way.found_at == tick and it.way.place.square != list[0].from?.square {
      lines.push(try_words(it, method))
    }
  }

  lines.join("\n  ") + "\n"
}

// Follows the ways back from the goal.
fn plain_route(run: Run) -> Text {
  var names = List<Text>(), place = run.arrival
  for list in reverse run.lists {
    if list[0].place == place {
      names.insert(0, name_of(list[0].place))
      place = list[0].from
    }
  }

  if names.is_empty() { "unreachable" } else { names.join(", ") }
}

// The key's text for each moment.
fn plain_key(lesson: Lesson) -> List<Text> {
  plain = PlainRace(lesson)
  var moments = List.filled(plain.last_tick, Text("")), end = "End\n"
  for method in Method.all {
    run = plain.runs[Int(method)]
    for tick in 1..=run.lists.size {
      choices: List<Place> = if tick == plain.paused_tick { plain.choices(tick) } else { [] }
      moments[tick - 1] += plain_block(run, method, tick, choices)
    }

    end += "  {method.title}: {plain_route(run)}\n"
  }

  moments + [end]
}

fn expect_plain_key(lesson: Lesson, seed: u32) {
  plain = plain_key(lesson)
  last_tick = plain.size - 1
  expect key_of(lesson, "1-end").lines() == plain.join("").lines()
  expect key_of(lesson, "end") == plain[last_tick]
  expect key_of(lesson, "{last_tick}") == plain[last_tick - 1]

  var rng = random.new(seed)
  first = 1 + rng.below(last_tick)
  last = first + rng.below(last_tick - first + 1)
  expect key_of(lesson, "{first}-{last}") == plain[first - 1..last].join("")
  expect key_of(lesson, "{first}-end") == plain[first - 1..].join("")
}

test "the key is a plain search's, whole or in part" (seed: u32) {
  expect_plain_key(random_lesson(seed), seed)
}

test "a hard lesson's key is a plain search's" { expect_plain_key(each(hard_lessons()), 1) }
