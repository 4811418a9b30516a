// Where things go in the picture, in pixels. Each search has a lane across it, with a map for each
// layer on the left and the waiting list on the right.
import ./maze { Square }
import ./race { Race }
import ./search { Place }

pub const margin = 16
pub const header_height = 110
pub const list_width = 250
pub const lane_title_height = 36

const min_lane_width = 1100  // The header and a lane's title need this much.
const list_height = 236

// Each map has its title and column letters above it, and its row numbers to its left.
pub const map_top_space = 34
pub const map_left_space = 34

pub data Point { x: Int, y: Int }

pub type Layout {
  pub readonly layer_count: Int,
  pub readonly cell: Int,  // The side of a square.
  maps_across: Int,
  map_width: Int,
  map_height: Int,
}

pub fn Layout.new(race: Race) -> Layout {
  layer_count = race.most_bites_used() + 1

  // Many layers wrap, so that the picture stays about as wide as it's tall.
  maps_across = min(layer_count, max(5, (3 * layer_count).isqrt()))
  fitting = min(1200 / (maps_across * race.maze.width()), 216 / race.maze.height())
  cell = fitting.clamp(12, 48)
  Layout {
    layer_count,
    cell,
    maps_across,
    map_width: map_left_space + max(cell * race.maze.width(), 72),
    map_height: map_top_space + cell * race.maze.height(),
  }
}

pub fn Layout.lane_width(self) -> Int {
  max(min_lane_width, @maps_across * @map_width + list_width + 2 * margin)
}

pub fn Layout.lane_height(self) -> Int {
  lane_title_height + max(list_height, @layer_count.ceil_div(@maps_across) * @map_height) + 12
}

pub fn Layout.lane_top(self, lane: Int) -> Int { header_height + lane * (@lane_height() + 10) }
pub fn Layout.width(self) -> Int { @lane_width() + 2 * margin }
pub fn Layout.height(self, lane_count: Int) -> Int { @lane_top(lane_count) + 6 }

// The rest are measured from a lane's top left corner.

pub fn Layout.list_corner(self) -> Point {
  Point { x: @lane_width() - list_width - margin, y: lane_title_height + 6 }
}

pub fn Layout.map_corner(self, layer: Size) -> Point {
  @corner(Place { square: Square { row: 0, column: 0 }, bites: layer })
}

pub fn Layout.corner(self, place: Place) -> Point {
  Point {
    x: place.bites % @maps_across * @map_width + map_left_space + place.square.column * @cell,
    y: lane_title_height
      + place.bites / @maps_across * @map_height
      + map_top_space
      + place.square.row * @cell,
  }
}

pub fn Layout.center(self, place: Place) -> Point {
  corner = @corner(place)
  Point { x: corner.x + @cell / 2, y: corner.y + @cell / 2 }
}

// No square is drawn over another, in its own layer or any other.
pub proof fn squares_never_overlap(race: Race, a: Place, b: Place) {
  require race.maze.has(a.square), race.maze.has(b.square), a != b
  require max(a.bites, b.bites) <= race.most_bites_used()

  layout = Layout(race)
  (first, second) = (layout.corner(a), layout.corner(b))
  claim layout.cell > 0
  claim (first.x - second.x).abs() >= layout.cell or (first.y - second.y).abs() >= layout.cell

  across = layout.maps_across
  cells_are_apart(
    layout.cell,
    race.maze.width(),
    layout.map_width,
    (a.bites % across, a.square.column),
    (b.bites % across, b.square.column),
  )
  cells_are_apart(
    layout.cell,
    race.maze.height(),
    layout.map_height,
    (a.bites / across, a.square.row),
    (b.bites / across, b.square.row),
  )
}

// Along one axis, a position is a map and a cell in it.
proof fn cells_are_apart(cell: Int, count: Int, map_size: Int, a: (Int, Int), b: (Int, Int)) {
  require cell > 0, map_size >= cell * count, 0 <= a.1 < count, 0 <= b.1 < count

  claim a == b or ((a.0 * map_size + a.1 * cell) - (b.0 * map_size + b.1 * cell)).abs() >= cell
}

// Every square is inside its lane, below the title and to the left of the waiting list, which is
// inside the lane too.
pub proof fn squares_stay_in_their_lane(race: Race, place: Place) {
  require race.maze.has(place.square), place.bites <= race.most_bites_used()

  layout = Layout(race)
  claim 0 <= layout.corner(place).x <= layout.list_corner().x - layout.cell
  claim lane_title_height <= layout.corner(place).y <= layout.lane_height() - layout.cell
  claim layout.list_corner().x + list_width <= layout.lane_width()
}

// There's a map for each layer that's used, and no more.
pub proof fn layers_are_the_used_ones(race: Race) {
  claim Layout(race).layer_count == race.most_bites_used() + 1
}
