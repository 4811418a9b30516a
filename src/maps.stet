// Draws the maze, and what a search does in its layers.
import markup
import ./layout { Layout, Point }
import ./maze { Maze, Square, column_name }
import ./search { Entry, Place, Route }
import ./sprites { Sheet, Sprite }
import ./wording

// All that's needed to draw on a lane's maps. It's the same for each lane.
pub data Maps { maze: read Maze, layout: Layout, sheet: Sheet }

pub fn Maps.sprite(self, it: Sprite, place: Place) -> Html {
  @sheet.place(it, @layout.corner(place))
}

// Defines the maze once, as sprites that every layer of every lane uses: its ground, the costs of
// its mud and boardwalks, and the labels of its columns and rows.
pub fn Maps.define_maze(self) -> List<Html> {
  cell = @layout.cell
  (width, height) = (@maze.width() * cell, @maze.height() * cell)
  var field = List<Html>(), costs = List<Html>(), axes = List<Html>(), grid = ""
  field.push("<rect width=\"{width}\" height=\"{height}\" fill=\"#f8efd4\"/>")
  for row in 0..@maze.height() {
    for column in 0..@maze.width() {
      ground = @maze.ground(Square { row, column }) else panic("a maze is a rectangle")
      at = Point { x: column * cell, y: row * cell }
      if sprites.of_ground(ground) is some(it) { field.push(@sheet.place(it, at)) }
      if sprites.of_cost(ground) is some(it) { costs.push(@sheet.place(it, at)) }
    }
  }

  for row in 0..=@maze.height() { grid.add("M0 {row * cell}h{width}") }
  for column in 0..=@maze.width() { grid.add("M{column * cell} 0v{height}") }
  field.push("<path d=\"{grid}\" stroke=\"#33302a\" opacity=\"0.12\"/>")

  // Small squares have room for only every other label.
  stride = if cell < 16 { 2 } else { 1 }
  for column in 0..@maze.width() by stride {
    x = column * cell + cell / 2
    axes.push("<text x='{x}' y='-4' class='axis' text-anchor='middle'>{column_name(column)}</text>")
  }

  for row in 0..@maze.height() by stride {
    y = row * cell + cell / 2 + 4
    axes.push("<text x='-4' y='{y}' class='axis' text-anchor='end'>{row + 1}</text>")
  }

  [@sheet.define(:field, field), @sheet.define(:costs, costs), @sheet.define(:axes, axes)]
}

pub fn Maps.in_each_layer(self, it: Sprite) -> Html {
  var parts = List<Html>()
  for layer in 0..@layout.layer_count { parts.push(@sheet.place(it, @layout.map_corner(layer))) }
  "{parts}\n"
}

// Each map's title, column letters and row numbers.
pub fn Maps.labels(self) -> Html {
  var parts = List<Html>()
  for layer in 0..@layout.layer_count {
    at = @layout.map_corner(layer)
    parts.push("""
      <text x="{at.x}" y="{at.y - 19}" class="layer">{wording.bites(layer)} used</text>{@sheet.place(:axes, at)}

      """)
  }

  "{parts}"
}

// The start is in the first layer, and the goal counts in any of them.
pub fn Maps.landmarks(self) -> Html {
  var parts: List<Html> = [@sprite(:start, Place { square: @maze.start, bites: 0 })]
  for bites in 0..@layout.layer_count {
    parts.push(@sprite(:goal, Place { square: @maze.goal, bites }))
  }

  "{parts}"
}

// A square that has been taken, with a line back to the one that it was reached from.
pub fn Maps.trodden(self, place: Place, came_from: Place?) -> Html {
  stubble: Html = if @maze.ground(place.square) == :corn { @sprite(:eaten, place) } else { "" }
  line: Html = if came_from is some(previous) and previous.bites == place.bites {
    (from, to) = (@layout.center(previous), @layout.center(place))
    "<path d='M{from.x} {from.y}L{to.x} {to.y}' class='trail'/>"
  } else {
    ""
  }

  "{stubble}{@sprite(:trodden, place)}{line}"
}

// A square of the frontier, with its rank if there's room to read one. The goal's ring goes around
// the barn, and its rank above the door.
pub fn Maps.waiting(self, entry: Entry) -> Html {
  is_goal = entry.place.square == @maze.goal
  ring = @sprite(if is_goal { :waiting_goal } else { :waiting }, entry.place)
  size = @layout.cell * 10 / (8 + 8 * max("{entry.rank()}".size, 2))
  if size < 7 { return ring }

  at = @layout.center(entry.place)
  if is_goal {
    "{ring}<text x='{at.x}' y='{at.y}' font-size='{size}' class='goal_rank'>{entry.rank()}</text>"
  } else {
    "{ring}<text x='{at.x}' y='{at.y + size * 3 / 8}' font-size='{size}' class='rank'>{entry.rank()}</text>"
  }
}

// At each bite, the line stops at the corn, and a dotted arc leads to that square in the next
// layer.
pub fn Maps.route(self, found: Route) -> Html {
  places = found.places(@maze)
  start = @layout.center(places[0])
  var line = "M{start.x} {start.y}", hops = "", eaten = List<Html>()
  for index in 1..places.size {
    (layer, place) = (places[index - 1].bites, places[index])
    to = @layout.center(Place { ..place, bites: layer })
    line.add("L{to.x} {to.y}")
    if place.bites > layer {
      landing = @layout.center(place)
      eaten.push(@sprite(:eaten, place))
      line.add("M{landing.x} {landing.y}")
      hops.add("M{to.x} {to.y}Q{(to.x + landing.x) / 2} {to.y - 60} {landing.x} {landing.y}")
    }
  }

  width = @layout.cell / 6 + 1
  """
    {eaten}<path d="{hops}" class="halo" stroke-width="5" opacity="0.7"/><path d="{hops}" class="hop"/><path d="{line}" class="halo" stroke-width="{width + 3}"/><path d="{line}" class="route" stroke-width="{width}"/>
    """
}
