// Where things go in the picture, in pixels. Each search has a lane across it, with a map for each
// layer on the left and the waiting list on the right.
import ./maze { Square }
import ./race { Race }
import ./search { Place }

pub const margin = 16
pub const header_height = 84
pub const list_width = 250
pub const lane_title_height = 36

const min_lane_width = 1100  // The header and a lane's title need this much.
const list_height = 236

// Each map has its title and column letters above it, and its row numbers to its left.
pub const map_top_space = 34
pub const map_left_space = 34

pub data Point { x: Int, y: Int }

pub type Layout {
  pub readonly layer_count: Int,
  pub readonly cell: Int,  // The side of a square.
  maps_across: Int,
  map_width: Int,
  map_height: Int,
}

pub fn Layout.new(race: Race) -> Layout {
  layer_count = race.most_bites_used() + 1

  // Many layers wrap, so that the picture stays about as wide as it's tall.
  maps_across = min(layer_count, max(5, (3 * layer_count).isqrt()))
  fitting = min(1200 / (maps_across * race.maze.width()), 216 / race.maze.height())
  cell = fitting.clamp(12, 48)
  Layout {
    layer_count,
    cell,
    maps_across,
    map_width: map_left_space + max(cell * race.maze.width(), 72),
    map_height: map_top_space + cell * race.maze.height(),
  }
}

pub fn Layout.lane_width(self) -> Int {
  max(min_lane_width, @maps_across * @map_width + list_width + 2 * margin)
}

pub fn Layout.lane_height(self) -> Int {
  lane_title_height + max(list_height, @layer_count.ceil_div(@maps_across) * @map_height) + 12
}

pub fn Layout.lane_top(self, lane: Int) -> Int { header_height + lane * (@lane_height() + 10) }
pub fn Layout.width(self) -> Int { @lane_width() + 2 * margin }
pub fn Layout.height(self, lane_count: Int) -> Int { @lane_top(lane_count) + 6 }

// The rest are measured from a lane's top left corner.

pub fn Layout.list_corner(self) -> Point {
  Point { x: @lane_width() - list_width - margin, y: lane_title_height + 6 }
}

pub fn Layout.map_corner(self, layer: Size) -> Point {
  @corner(Place { square: Square { row: 0, column: 0 }, bites: layer })
}

pub fn Layout.corner(self, place: Place) -> Point {
  Point {
    x: place.bites % @maps_across * @map_width + map_left_space + place.square.column * @cell,
    y: lane_title_height
      + place.bites / @maps_across * @map_height
      + map_top_space
      + place.square.row * @cell,
  }
}

pub fn Layout.center(self, place: Place) -> Point {
  corner = @corner(place)
  Point { x: corner.x + @cell / 2, y: corner.y + @cell / 2 }
}
