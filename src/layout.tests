import ./samples { Lesson, hard_lessons, random_lesson }
import ./search { Method }
import ./svg { of_kind, only }
import ./viewer { Area, LaneView, area_of, drawn }

fn is_inside(inner: Area, outer: Area) -> Bool {
  outer.has(inner.x, inner.y) and outer.has(inner.x + inner.width - 1, inner.y + inner.height - 1)
}

fn comes_before(a: Area, b: Area) -> Bool { a.x + a.width <= b.x or a.y + a.height <= b.y }

fn expect_apart(areas: [Area], outer: Area) {
  for index, area in areas {
    expect is_inside(area, outer)
    for earlier in areas[..index] { expect comes_before(earlier, area) }
  }
}

// A map with its title above it and its row numbers beside it.
fn with_labels(map: viewer.LayerMap) -> Area {
  top = map.title.y - 13
  Area {
    x: map.area.x - 20,
    y: top,
    width: map.area.width + 20,
    height: map.area.y + map.area.height - top,
  }
}

fn expect_room_for_everything(lesson: Lesson) {
  all = drawn(lesson)
  var backgrounds = List<Area>()
  for method in Method.all {
    lane = LaneView(all, method)
    (background, heading) = (area_of(lane.shapes[0]), only(lane.shapes, "list"))

    // A full list has ten lines under its heading.
    list = Area { x: heading.x, y: heading.y, width: 250, height: 10 * 21 }
    expect_apart(lane.maps.map(with_labels) + [list], background)
    expect of_kind(lane.shapes, "layer").size == lane.maps.size
    expect lane.shapes.all(shape => background.has(shape.x, shape.y))
    backgrounds.push(background)
  }

  box = (only(all, "svg").attribute("viewBox") else panic("no size")).words().map(svg.number)
  expect_apart(backgrounds, Area { x: box[0], y: box[1], width: box[2], height: box[3] })
}

test "no map, list or lane is drawn over another, or out of view" (seed: u32) {
  expect_room_for_everything(random_lesson(seed))
}

test "there's room for a hard lesson" { expect_room_for_everything(each(hard_lessons())) }

test "there's room for any number of layers" {
  walls = each(0..=30)
  expect_room_for_everything(Lesson { text: "S{"#".repeat(walls)}G", bites: walls })
}
