// The drawings that a picture defines once, and then places by their top left corners with <use>.
import markup
import sha256
import ./art
import ./layout { Point }
import ./maze { Ground, Maze, MudCost }

// A case's name begins its id. Mud and costs have a case for each number, because an Html template
// won't let a <use> point at a name that's put together at run time.
pub type Sprite =
  | field  // The whole maze's ground.
  | costs  // The numbers on all of its mud and boardwalks.
  | axes   // Its column letters and row numbers.
  | mud2
  | mud3
  | mud4
  | mud5
  | mud6
  | mud7
  | mud8
  | mud9
  | cost0
  | cost2
  | cost3
  | cost4
  | cost5
  | cost6
  | cost7
  | cost8
  | cost9
  | boardwalk
  | corn
  | start
  | goal
  | eaten
  | trodden
  | waiting
  | waiting_goal
  | cow

pub fn mud(amount: MudCost) -> Sprite {
  [Sprite.mud2, :mud3, :mud4, :mud5, :mud6, :mud7, :mud8, :mud9][amount - 2]
}

// A cost is apart from the ground under it, so that lines can pass between them.
pub fn mud_cost(amount: MudCost) -> Sprite {
  [Sprite.cost2, :cost3, :cost4, :cost5, :cost6, :cost7, :cost8, :cost9][amount - 2]
}

// A path has no sprite.
pub table of_ground(ground: Ground) -> Sprite? {
  :path        => none
  :boardwalk   => :boardwalk
  :mud(amount) => mud(amount)
  :corn        => :corn
}

// Only mud and boardwalks show what they cost.
pub table of_cost(ground: Ground) -> Sprite? {
  :path or :corn => none
  :boardwalk     => :cost0
  :mud(amount)   => mud_cost(amount)
}

// The sprites of one picture. Nothing else knows how their ids are spelled.
pub type Sheet {
  pub readonly cell: Int,      // The side of a square.
  squares: Map<Sprite, Html>,  // The drawings of those that fill one.
  id_suffix: Int,
}

// Pictures that are pasted into one page share its ids. So each ends in a digest of all that the
// sprites depend on, and two have the same id only if they look the same.
pub fn Sheet.new(maze: Maze, cell: Int) -> Sheet {
  digest = sha256.sha256("{cell} {maze.ground_as_text()}")
  id_suffix = Int((digest.be64(0) else panic("a digest has 32 bytes")) >> 1)
  Sheet { cell, squares: art.drawings(maze), id_suffix }
}

pub fn Sheet.has(self, sprite: Sprite) -> Bool { @squares.has(sprite) }

// Defines each sprite that fills a square, scaled from its drawing's 24 pixels.
pub fn Sheet.define_squares(self) -> Html {
  scale = (F64(@cell) / 24.0).to_fixed(4)
  var groups = List<Html>()
  for sprite, drawing in @squares {
    groups.push("<g id=\"{@id(sprite)}\" transform=\"scale({scale})\">{drawing}</g>\n")
  }

  "{groups}"
}

// Defines a sprite that's drawn at its full size.
pub fn Sheet.define(self, sprite: Sprite, parts: [Html]) -> Html {
  "<g id=\"{@id(sprite)}\">{parts}</g>\n"
}

fn Sheet.id(self, sprite: Sprite) -> Text { "{sprite}-{@id_suffix}" }

// The template has to be given the id's parts, and not its text.
pub fn Sheet.place(self, sprite: Sprite, at: Point) -> Html {
  "<use href='#{sprite}-{@id_suffix}' x='{at.x}' y='{at.y}'/>"
}
