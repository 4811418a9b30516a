// Walks each drawn route over the maze's text, and compares that walk with what the picture says.
import ./maze { Square }
import ./samples { Lesson, cost_of, hard_lessons, random_lesson }
import ./search { Method, Place }
import ./svg { Shape, of_kind, only }
import ./viewer { LaneView, drawn }

data Walk { cost: Int = 0, steps: Int = 0, bites: Size = 0 }

// The line has a stroke in each layer. Each but the last stops on the corn where the next begins.
fn walk_the_line(lesson: Lesson, strokes: [List<Place>]) -> Walk {
  var walk = Walk {}, here = lesson.find('S'), visited = Set<Square>()
  for layer, stroke in strokes {
    expect stroke[0] == Place { square: here, bites: layer } and walk.bites == layer
    for place in stroke[1..] {
      visited.add(here)
      expect (place.square.row - here.row).abs() + (place.square.column - here.column).abs() == 1
      expect place.bites == layer and walk.bites == layer and not visited.has(place.square)
      here = place.square
      symbol = lesson.symbol(here) else panic("the line left the maze")
      walk.cost += cost_of(symbol)
      walk.steps += 1
      if symbol == '#' { walk.bites += 1 }
    }
  }

  expect here == lesson.find('G') and walk.bites <= lesson.bites
  walk
}

// A shape is painted over those that come before it.
fn expect_over(shapes: [Shape], upper: [Str], lower: [Str]) {
  first = shapes.find_where(shape => upper.has(shape.kind)) else panic("nothing is on top")
  expect not shapes[first..].any(shape => lower.has(shape.kind))
}

fn expect_true_results(lesson: Lesson) {
  all = drawn(lesson)
  allowed = lesson.bites.with_noun("bite", "bites")
  expect svg.texts(all, "note").has("Each cow is allowed {allowed}.")
  summary = only(all, "desc").text
  for index, method in Method.all {
    lane = LaneView(all, method)
    ticks = of_kind(lane.shapes, "taken").size.with_noun("tick", "ticks")
    title = ["Breadth-first:", "Dijkstra:     ", "A*:           "][index]
    if of_kind(lane.shapes, "route").is_empty() {
      expect lane.card()
        == ["Unreachable", "with {allowed} allowed", "the list ran out after {ticks}"]
      expect summary.lines()[index] == "{title} unreachable, after {ticks}"
      continue
    }

    strokes = lane.strokes(only(lane.shapes, "route"))
    walk = walk_the_line(lesson, strokes)
    (steps, bites) = (walk.steps.with_noun("step", "steps"), walk.bites.with_noun("bite", "bites"))
    expect lane.card() == ["Cost {walk.cost}", "{steps} and {bites}", "found in {ticks}"]
    expect summary.lines()[index] == "{title} cost {walk.cost}, {steps}, {bites}, after {ticks}"

    expect_over(
      lane.shapes,
      ["#start", "rank", "goal_rank", "#costs", "#cow"],
      ["route", "hop", "halo", "circle"],
    )
    expect_over(lane.shapes, ["#cow"], ["#start", "#goal", "#costs"])
    expect_over(lane.shapes, ["#costs"], ["#waiting"])
    expect_over(lane.shapes, ["layer", "#axes"], ["#cow", "circle"])

    hops = lane.strokes(only(lane.shapes, "hop"))
    expect hops.size == walk.bites
    for layer, hop in hops {
      expect hop == strokes[layer].last_items(1) + [strokes[layer + 1][0]]
    }
  }
}

test "a drawn route can be walked, and its card tells the truth" (seed: u32) {
  expect_true_results(random_lesson(seed))
}

test "a hard lesson's routes and cards are true" { expect_true_results(each(hard_lessons())) }
