import ./samples { Lesson, hard_lessons, random_lesson }
import ./search { Method }
import ./svg { Shape, in_part, of_kind, texts }
import ./viewer { LaneView, drawn }

// Writes the drawn ground out as rows of text, with the number that's shown on mud and boardwalks.
fn drawn_ground(all: [Shape], cell: Int) -> List<Text> {
  field = in_part(all, "field")
  area = viewer.area_of(svg.only(field, "rect"))
  var rows = List.filled(area.height / cell, List.filled(area.width / cell, Text(".")))
  for shape in field {
    name = shape.kind.strip_prefix("#") else continue
    edit symbol = rows[shape.y / cell][shape.x / cell]
    expect (shape.x % cell, shape.y % cell, symbol) == (0, 0, ".")
    symbol = if name == "corn" { "#" } else { name }
  }

  for shape in in_part(all, "costs") {
    name = shape.kind.strip_prefix("#") else continue
    number = svg.only(in_part(all, name), "mud").text
    edit symbol = rows[shape.y / cell][shape.x / cell]
    under: Text = if number == "0" { "boardwalk" } else { "mud{number}" }
    expect (shape.x % cell, shape.y % cell, symbol) == (0, 0, under)
    symbol = number
  }

  rows.map(row => row.join(""))
}

// The lists name squares by these labels.
fn expect_labels(axes: [Shape], lesson: Lesson, cell: Int) {
  (labels, lines) = (of_kind(axes, "axis"), lesson.text.lines())
  stride = if cell < 16 { 2 } else { 1 }
  var above = List<(Int, Text)>(), beside = List<(Int, Text)>()
  for column in 0..lines[0].size by stride { above.push((column, column_name(column))) }
  for row in 0..lines.size by stride { beside.push((row, "{row + 1}")) }
  expect labels.filter(label => label.y < 0).map(label => (label.x / cell, label.text)) == above
  expect labels.filter(label => label.x < 0).map(label => (label.y / cell, label.text)) == beside
}

fn expect_maze(lesson: Lesson) {
  all = drawn(lesson)
  cell = LaneView(all, :dijkstra).cell
  expect drawn_ground(all, cell).join("\n")
    == lesson.text.trim().replace("S", ".").replace("G", ".").replace("~", "5")
  expect_labels(in_part(all, "axes"), lesson, cell)

  // A sprite is 24 pixels wide until it's scaled, and has to fill one square.
  var names: List<Text> = [
    "corn", "mud5", "cost5", "start", "goal", "eaten", "trodden", "waiting", "waiting_goal", "cow",
  ]
  if lesson.text.has('0') { names.append(["boardwalk", "cost0"]) }
  for name in names {
    group = all.first_where(shape => shape.part == name and shape.attribute("id") is not none)
    expect group?.attribute("transform") == "scale({(F64(cell) / 24.0).to_fixed(4)})"
  }

  for method in Method.all {
    lane = LaneView(all, method)
    for overlay in ["#costs", "#axes"] {
      expect lane.places(lane.shapes, overlay) == lane.places(lane.shapes, "#field")
    }

    expect lane.places(lane.shapes, "#start") == [Place { square: lesson.find('S'), bites: 0 }]
    expect lane.places(lane.shapes, "#goal")
      == List.filled_by(lane.maps.size, bites => Place { square: lesson.find('G'), bites })
  }
}

test "the drawn maze is the one that was given" (seed: u32) { expect_maze(random_lesson(seed)) }
test "a hard lesson's maze is drawn as it was given" { expect_maze(each(hard_lessons())) }
