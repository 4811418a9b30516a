// Compares stills and stretches with the whole animation, which frames.tests checks by itself.
import random
import ./model { PlainRace }
import ./moments { Pick }
import ./samples { Lesson, random_lesson }
import ./svg { Shape, frame }
import ./viewer { source_of, start_of }

// What's painted, in order. A group paints nothing itself.
fn painted(shapes: [Shape]) -> List<Shape> {
  shapes
    .filter(shape => shape.kind != "g")
    .map(shape => Shape { ..shape, is_displayed: true, change: none })
}

data Whole { race: PlainRace, shapes: List<Shape> }

fn Whole.new(lesson: Lesson) -> Whole {
  Whole { race: PlainRace(lesson), shapes: viewer.drawn(lesson) }
}

fn Whole.at(self, tick: Int) -> List<Shape> {
  painted(frame(@shapes, start_of(tick, @race.paused_tick)))
}

fn Whole.expect_part(self, first: Int, last: Int) {
  names = [first, last].map(tick => if tick == @race.end() { "end" } else { "{tick}" })
  source = source_of(@race.lesson, Pick.read(names.join("-")) else panic("that's a stretch"))
  part = svg.shapes(source)
  var starts = Set<Int>()
  for tick in first..=last {
    start = start_of(tick, @race.paused_tick, first)
    starts.add(start)
    expect painted(frame(part, start)) == @at(tick)
  }

  // It stays on its last moment, which a viewer that can't animate shows.
  expect painted(frame(part, Int.max_value())) == @at(last)
  expect painted(part.filter(shape => shape.is_displayed)) == @at(last)

  // Nothing changes in the middle of a moment, and all that it holds comes into view.
  for shape in part {
    change = shape.change else {
      expect shape.is_displayed
      continue
    }

    expect starts.has(change.begin) and starts.has(change.end) and change.begin < change.end
  }

  if first == last {
    expect not source.contains("<set") and not source.contains("display")
  }
}

test "a still or a stretch shows what the whole animation does" (seed: u32) {
  whole = Whole(random_lesson(seed))
  var rng = random.new(seed)
  first = 1 + rng.below(whole.race.end())
  whole.expect_part(first, first)
  whole.expect_part(first, min(first + rng.below(9), whole.race.end()))
}

test "every stretch of a short race is right" {
  // These pause, replace a waiting square, leave some waiting, run out of squares, and cross a
  // boardwalk.
  whole = Whole(
    each(
      Lesson { text: ".S\nG#", bites: 1 },
      Lesson { text: "G#3S\n#~..", bites: 0 },
      Lesson { text: "S2#G\n....", bites: 0 },
      Lesson { text: "S#G", bites: 0 },
      Lesson { text: "S#G\n000", bites: 1 },
    )
  )

  for first in 1..=whole.race.end() {
    for last in first..=whole.race.end() { whole.expect_part(first, last) }
  }
}

test "the farm's stills and stretches are right" {
  (first, last) = each((2, 2), (25, 40), (30, 30), (114, 115), (115, 115))
  Whole(Lesson { text: samples.farm, bites: 2 }).expect_part(first, last)
}
