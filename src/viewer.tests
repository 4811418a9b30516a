// Reads a race from its picture alone, as a student would. It never asks the layout where things
// belong: a map is in the layer that its title names, and a mark is on the square that's under it.
import ./maze { Square }
import ./moments { Pick }
import ./picture
import ./race
import ./samples { Lesson }
import ./search { Method, Place }
import ./svg { Shape, in_part, of_kind, only }

pub data Area { x: Int, y: Int, width: Int, height: Int }

pub fn area_of(rect: Shape) -> Area {
  Area { x: rect.x, y: rect.y, width: rect.number("width"), height: rect.number("height") }
}

pub fn Area.has(self, x: Int, y: Int) -> Bool { @x <= x < @x + @width and @y <= y < @y + @height }

pub data LayerMap { area: Area, title: Shape, bites: Size }

pub data LaneView {
  shapes: List<Shape>,
  maps: List<LayerMap>,
  cell: Int,  // The distance between the grid's lines.
}

// The pace of the tests' pictures.
const tick_ms = 100
const pause_ms = 1000

// When a tick is due, in milliseconds, in such a picture that begins with `first`.
pub fn start_of(tick: Int, paused_tick: Int?, first: Int = 1) -> Int {
  has_paused = paused_tick is some(paused) and first <= paused < tick
  (tick - first) * tick_ms + if has_paused { pause_ms } else { 0 }
}

pub fn source_of(lesson: Lesson, pick: Pick = moments.whole_race) -> Text {
  var source = ""
  finished = race.run(maze.parse(lesson.text), lesson.bites)
  span = pick.in_race(finished.last_tick()) else panic("the race is shorter than that")
  (tick, pause) = (Duration.from_ms(tick_ms), Duration.from_ms(pause_ms))
  picture.draw(finished, span, tick, pause, piece => source.add(piece.text()))
  source
}

pub fn drawn(lesson: Lesson) -> List<Shape> { svg.shapes(source_of(lesson)) }

pub fn LaneView.new(all: [Shape], method: Method) -> LaneView {
  (field, shapes) = (in_part(all, "field"), in_part(all, method.name))
  ground = area_of(only(field, "rect"))
  grid = only(field, "path").attribute("d") else panic("the grid has no lines")
  titles = of_kind(shapes, "layer")
  maps = of_kind(shapes, "#field").map(map => {
    title = titles.first_where(it => it.x == map.x and 0 < map.y - it.y < 30)
      else panic("a map has no title")
    bites = svg.number(title.text.cut(' ').0)
    LayerMap { area: Area { ..ground, x: map.x, y: map.y }, title, bites }
  })

  LaneView { shapes, maps, cell: ground.width / (grid.count("v") - 1) }
}

// The square that has its top left corner here. There has to be exactly one.
pub fn LaneView.place_at(self, x: Int, y: Int) -> Place {
  expect @maps.count(map => map.area.has(x, y)) == 1
  map = @maps.first_where(map => map.area.has(x, y)) else panic("there's one")
  (across, down) = (x - map.area.x, y - map.area.y)
  expect (across % @cell, down % @cell) == (0, 0)
  Place { square: Square { row: down / @cell, column: across / @cell }, bites: map.bites }
}

pub fn LaneView.place_around(self, x: Int, y: Int) -> Place {
  @place_at(x - @cell / 2, y - @cell / 2)
}

// The squares that each unbroken stroke of a path joins. Of a curve, it's just the two ends.
pub fn LaneView.strokes(self, path: Shape) -> List<List<Place>> {
  commands = path.attribute("d") else panic("that isn't a path")
  commands.replace("Q", "L").split('M').list()[1..].map(stroke => stroke.split('L').map(point => {
    numbers = point.words().map(svg.number)
    @place_around(path.x + numbers[numbers.size - 2], path.y + numbers[numbers.size - 1])
  }))
}

// The three lines of the result.
pub fn LaneView.card(self) -> List<Text> {
  top = @shapes.find(only(@shapes, "outcome")) else panic("there's one")
  @shapes[top..top + 3].map(shape => shape.text)
}

// Where a sprite is, among these shapes.
pub fn LaneView.places(self, shown: [Shape], sprite: Str) -> List<Place> {
  of_kind(shown, sprite).map(shape => @place_at(shape.x, shape.y))
}
