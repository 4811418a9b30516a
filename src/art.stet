// The picture's fixed parts: its styles, and the sprites that <use> places by their top left
// corners. A sprite takes its lane's color through currentColor.
import markup
import ./layout { Layout, Point, margin }
import ./maze { Ground }

pub const styles: Html = embed "styles.html"

pub type Sprite =
  | field
  | costs
  | axes
  | corn
  | boardwalk
  | start
  | goal
  | eaten
  | trodden
  | waiting
  | waiting_goal
  | cow

// Sprites are drawn 24 pixels wide, and scaled here to fill a square.
pub fn sprites(layout: Layout, has_boardwalk: Bool) -> Html {
  (scale, suffix) = ((F64(layout.cell) / 24.0).to_fixed(4), layout.id_suffix)
  var mud = List<Html>()
  for amount in 2..=9 {
    mud.push("""
      <g id="mud{amount}-{suffix}" transform="scale({scale})"><rect width="24" height="24" fill="#7a4a21" opacity="0.{amount * 6 + 28}"/><path d="M12 8q2-2 4 0t4 0M4 18q2-2 4 0t4 0" fill="none" stroke="#4d2c10" opacity="0.5"/></g>
      {cost_sprite(amount, scale, suffix)}

      """)
  }

  planks: Html = if has_boardwalk {
    """
      <g id="boardwalk-{suffix}" transform="scale({scale})"><rect width="24" height="24" fill="#6b4413"/><path d="M3 1v22M9 1v22M15 1v22M21 1v22" stroke="#f2c063" stroke-width="5"/><path d="M3 4h21M3 20h21" stroke="#6b4413" stroke-dasharray="0 6" stroke-linecap="round"/></g>
      {cost_sprite(0, scale, suffix)}

      """
  } else {
    ""
  }

  """
    {mud}{planks}<g id="corn-{suffix}" transform="scale({scale})"><rect width="24" height="24" fill="#3f7d32"/><ellipse cx="12" cy="11" rx="2.8" ry="7" fill="#f0cb45"/><path d="M12 22Q5 19 5 9Q11 13 12 22Q13 13 19 9Q19 19 12 22" fill="#79b851"/></g>
    <g id="start-{suffix}" transform="scale({scale})"><circle cx="12" cy="12" r="9" fill="#33302a"/><text x="12" y="16" class="start">S</text></g>
    <g id="goal-{suffix}" transform="scale({scale})"><path d="M3 22V10L6 4L12 1L18 4L21 10V22Z" fill="#c62f21"/><path d="M8 21V12H16V21ZL16 12M8 12L16 21" fill="none" stroke="#fff" stroke-width="1.3"/></g>
    <g id="eaten-{suffix}" transform="scale({scale})"><rect width="24" height="24" fill="#dfe8b4"/><path d="M5 22v-5M10 22v-3M14 22v-6M19 22v-4" stroke="#3f7d32" stroke-width="2"/></g>
    <g id="trodden-{suffix}" transform="scale({scale})"><rect width="24" height="24" fill="currentColor" opacity="0.28"/><circle cx="12" cy="12" r="2" fill="currentColor"/></g>
    <g id="waiting-{suffix}" transform="scale({scale})"><circle cx="12" cy="12" r="9" fill="#fff" stroke="currentColor" stroke-width="2"/></g>
    <g id="waiting_goal-{suffix}" transform="scale({scale})"><circle cx="12" cy="12" r="13.5" fill="#fff" stroke="currentColor" stroke-width="2"/><path d="M3 22V10L6 4L12 1L18 4L21 10V22Z" fill="#c62f21"/><path d="M9 21V14.5H15V21ZL15 14.5M9 14.5L15 21" fill="none" stroke="#fff" stroke-width="1"/></g>
    <g id="cow-{suffix}" transform="scale({scale})"><circle cx="12" cy="12" r="15" fill="currentColor"/><g stroke="#33302a" stroke-width="0.7" fill="#fff"><path d="M7 6Q3 4 5 0Q6 3 9 4M17 6Q21 4 19 0Q18 3 15 4" fill="#f3dfa2"/><ellipse cx="3" cy="9" rx="3.6" ry="2"/><ellipse cx="21" cy="9" rx="3.6" ry="2"/><rect x="5" y="3" width="14" height="17" rx="6.5"/><path d="M13 3.2Q19 4 19 12Q12 13 13 3.2" fill="#8d8478" stroke="none"/><ellipse cx="12" cy="18.5" rx="7.5" ry="4.8" fill="#f8b8c0"/></g><path d="M9 10v.6M15 10v.6M9.3 18v.6M14.7 18v.6" stroke="#33302a" stroke-width="2.2" stroke-linecap="round"/></g>

    """
}

fn cost_sprite(amount: Int, scale: Str, suffix: Int) -> Html {
  """
    <g id="cost{amount}-{suffix}" transform="scale({scale})"><text x="4" y="8" class="mud">{amount}</text></g>
    """
}

pub fn sprite(it: Sprite, at: Point, layout: Layout) -> Html {
  "<use href='#{it}-{layout.id_suffix}' x='{at.x}' y='{at.y}'/>"
}

pub fn ground(it: Ground, at: Point, layout: Layout) -> Html {
  match it {
    :path => ""
    :boardwalk => sprite(:boardwalk, at, layout)
    :mud(cost) => "<use href='#mud{cost}-{layout.id_suffix}' x='{at.x}' y='{at.y}'/>"
    :corn => sprite(:corn, at, layout)
  }
}

// The number on mud or a boardwalk. It's apart from the ground, so that lines can pass between
// them.
pub fn cost(it: Ground, at: Point, layout: Layout) -> Html {
  if it is :path | :corn { return "" }
  "<use href='#cost{it.cost()}-{layout.id_suffix}' x='{at.x}' y='{at.y}'/>"
}

const explained: List<(Sprite, Text)> = [
  (:corn, "corn: costs 1 and a bite"),
  (:eaten, "eaten corn"),
  (:start, "start"),
  (:goal, "goal"),
  (:waiting, "waiting"),
  (:cow, "being taken"),
  (:trodden, "taken"),
]

// The key's second row, for the lines that appear when a cow arrives.
const explained_lines: Html = """
  <g transform="translate({margin} 78)"><path d="M3 10h14" class="route" stroke-width="5"/><text x="27" y="15">route to the goal</text><path d="M189 15q19-16 38 0" class="hop"/><text x="236" y="15">a bite: the route goes on from the same square in the next layer</text></g>
  """

// The key under the title.
pub fn legend(layout: Layout, has_boardwalk: Bool) -> Html {
  origin = Point { x: 0, y: 0 }
  mud: Html = "{ground(:mud(5), origin, layout)}{cost(:mud(5), origin, layout)}"
  var items: List<(Html, Str)> = [(mud, "mud: costs its number")]
  for (it, words) in explained { items.push((sprite(it, origin, layout), words)) }

  var parts = List<Html>(), x = margin
  for (icon, words) in items {
    parts.push(legend_entry(icon, words, Point { x, y: 51 }, layout.cell))
    x += 52 + words.size * 13 / 2
  }

  // The first row is full, so this goes at the end of the second.
  if has_boardwalk {
    planks: Html = "{ground(:boardwalk, origin, layout)}{cost(:boardwalk, origin, layout)}"
    parts.push(
      legend_entry(planks, "boardwalk: costs nothing", Point { x: 704, y: 78 }, layout.cell)
    )
  }

  "<g color='#6b6455' class='note'>{parts}{explained_lines}</g>"
}

// The icon is scaled back from a square's size to 20 pixels.
fn legend_entry(icon: Html, words: Str, at: Point, cell: Int) -> Html {
  scale = (20.0 / F64(cell)).to_fixed(4)
  "<g transform='translate({at.x} {at.y}) scale({scale})'>{icon}</g><text x='{at.x + 27}' y='{at.y + 15}'>{words}</text>"
}
