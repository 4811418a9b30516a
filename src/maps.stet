// Draws the maze, and what a search does in its layers.
import markup
import ./art { Sprite, sprite }
import ./layout { Layout, Point }
import ./maze { Maze, Square, column_name }
import ./search { Entry, Place, Route }
import ./wording

// Defines the maze once, as sprites that every layer of every lane uses: its ground, the costs of
// its mud and boardwalks, and the labels of its columns and rows.
pub fn maze_sprites(maze: Maze, layout: Layout) -> Html {
  cell = layout.cell
  (width, height) = (maze.width() * cell, maze.height() * cell)
  var parts = List<Html>(), costs = List<Html>(), axes = List<Html>(), grid = ""
  for row in 0..maze.height() {
    for column in 0..maze.width() {
      ground = maze.ground(Square { row, column }) else panic("a maze is a rectangle")
      at = Point { x: column * cell, y: row * cell }
      parts.push(art.ground(ground, at, layout))
      costs.push(art.cost(ground, at, layout))
    }
  }

  for row in 0..=maze.height() { grid.add("M0 {row * cell}h{width}") }
  for column in 0..=maze.width() { grid.add("M{column * cell} 0v{height}") }

  // Small squares have room for only every other label.
  stride = if cell < 16 { 2 } else { 1 }
  for column in 0..maze.width() by stride {
    x = column * cell + cell / 2
    axes.push("<text x='{x}' y='-4' class='axis' text-anchor='middle'>{column_name(column)}</text>")
  }

  for row in 0..maze.height() by stride {
    y = row * cell + cell / 2 + 4
    axes.push("<text x='-4' y='{y}' class='axis' text-anchor='end'>{row + 1}</text>")
  }

  """
    <g id="field-{layout.id_suffix}"><rect width="{width}" height="{height}" fill="#f8efd4"/>{parts}<path d="{grid}" stroke="#33302a" opacity="0.12"/></g>
    <g id="costs-{layout.id_suffix}">{costs}</g>
    <g id="axes-{layout.id_suffix}">{axes}</g>

    """
}

pub fn in_each_layer(it: Sprite, layout: Layout) -> Html {
  var parts = List<Html>()
  for layer in 0..layout.layer_count { parts.push(sprite(it, layout.map_corner(layer), layout)) }
  "{parts}\n"
}

// Each map's title, column letters and row numbers.
pub fn labels(layout: Layout) -> Html {
  var parts = List<Html>()
  for layer in 0..layout.layer_count {
    at = layout.map_corner(layer)
    parts.push("""
      <text x="{at.x}" y="{at.y - 19}" class="layer">{wording.bites(layer)} used</text>{sprite(:axes, at, layout)}

      """)
  }

  "{parts}"
}

// The start is in the first layer, and the goal counts in any of them.
pub fn landmarks(maze: Maze, layout: Layout) -> Html {
  var parts: List<Html> = [
    sprite(:start, layout.corner(Place { square: maze.start, bites: 0 }), layout),
  ]
  for bites in 0..layout.layer_count {
    parts.push(sprite(:goal, layout.corner(Place { square: maze.goal, bites }), layout))
  }

  "{parts}"
}

// A square that has been taken, with a line back to the one that it was reached from.
pub fn trodden(place: Place, came_from: Place?, maze: Maze, layout: Layout) -> Html {
  corner = layout.corner(place)
  stubble: Html = if maze.ground(place.square) == :corn {
    sprite(:eaten, corner, layout)
  } else {
    ""
  }

  line: Html = if came_from is some(previous) and previous.bites == place.bites {
    (from, to) = (layout.center(previous), layout.center(place))
    "<path d='M{from.x} {from.y}L{to.x} {to.y}' class='trail'/>"
  } else {
    ""
  }

  "{stubble}{sprite(:trodden, corner, layout)}{line}"
}

// A square of the frontier, with its rank if there's room to read one. The goal's ring goes around
// the barn, and its rank above the door.
pub fn waiting(entry: Entry, maze: Maze, layout: Layout) -> Html {
  is_goal = entry.place.square == maze.goal
  ring = sprite(if is_goal { :waiting_goal } else { :waiting }, layout.corner(entry.place), layout)
  size = layout.cell * 10 / (8 + 8 * max("{entry.rank()}".size, 2))
  if size < 7 { return ring }

  at = layout.center(entry.place)
  if is_goal {
    "{ring}<text x='{at.x}' y='{at.y}' font-size='{size}' class='goal_rank'>{entry.rank()}</text>"
  } else {
    "{ring}<text x='{at.x}' y='{at.y + size * 3 / 8}' font-size='{size}' class='rank'>{entry.rank()}</text>"
  }
}

// At each bite, the line stops at the corn, and a dotted arc leads to that square in the next
// layer.
pub fn route(found: Route, maze: Maze, layout: Layout) -> Html {
  var place = Place { square: maze.start, bites: 0 }, eaten = List<Html>(), hops = ""
  start = layout.center(place)
  var line = "M{start.x} {start.y}"
  for square in found.steps {
    place.square = square
    to = layout.center(place)
    line.add("L{to.x} {to.y}")
    if maze.ground(square) == :corn {
      place.bites += 1
      landing = layout.center(place)
      eaten.push(sprite(:eaten, layout.corner(place), layout))
      line.add("M{landing.x} {landing.y}")
      hops.add("M{to.x} {to.y}Q{(to.x + landing.x) / 2} {to.y - 60} {landing.x} {landing.y}")
    }
  }

  width = layout.cell / 6 + 1
  """
    {eaten}<path d="{hops}" class="halo" stroke-width="5" opacity="0.7"/><path d="{hops}" class="hop"/><path d="{line}" class="halo" stroke-width="{width + 3}"/><path d="{line}" class="route" stroke-width="{width}"/>
    """
}
