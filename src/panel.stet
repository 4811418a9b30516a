// Draws the panel beside a lane's maps: its waiting list while it searches, and then its result.
// Positions are measured from the panel's top left corner.
import markup
import ./layout { list_width }
import ./race { Lane, Turn }
import ./search { Method }
import ./wording

const row_height = 21
const first_row_top = 42

table rank_heading(method: Method) -> Str {
  :breadth_first => "steps"
  :dijkstra      => "cost"
  :a_star        => "cost + left"
}

// The parts of the list that stay the same from tick to tick.
pub fn headings(method: Method) -> Html {
  """
    <text y="14" class="list">Waiting list</text><text y="35" class="heading"><tspan x="50">square</tspan><tspan x="104">bites</tspan><tspan x="{list_width - 8}" class="right">{rank_heading(method)}</tspan></text><rect y="{first_row_top}" width="{list_width}" height="{row_height}" rx="5" fill="currentColor"/>
    """
}

// The list at the moment of choice. `earlier_turns` is how many turns came before this one.
pub fn waiting_list(turn: Turn, earlier_turns: Int, method: Method) -> Html {
  var parts: List<Html> = [
    "<text x='{list_width - 8}' y='14' class='note right'>{turn.waiting_count.with_noun("square", "squares")}</text>",
  ]
  for index, entry in turn.front {
    y = first_row_top + index * row_height + 15
    cells: Html = """
      <tspan x="50">{entry.place.square.name()}</tspan><tspan x="114">{entry.place.bites}</tspan><tspan x="{list_width - 8}" class="right">{wording.rank(entry, method)}</tspan>
      """
    parts.push(
      if index == 0 {
        "<text x='8' y='{y}' class='taken'>take{cells}</text>"
      } else if entry.came_from is some(finder) and finder == earlier_turns - 1 {
        "<text x='8' y='{y}'><tspan class='new'>new</tspan>{cells}</text>"
      } else {
        "<text y='{y}'>{cells}</text>"
      }
    )
  }

  unlisted = turn.waiting_count - turn.front.size
  if unlisted > 0 {
    y = first_row_top + turn.front.size * row_height + 15
    parts.push("<text x='50' y='{y}' class='note'>and {unlisted} more</text>")
  }

  "{parts}"
}

pub fn result(lane: Lane, bites_allowed: Int) -> Html {
  ticks = wording.ticks(lane.turns.size)
  (headline, first, second) = if lane.route is some(route) {
    (
      "Cost {route.cost}",
      "{wording.steps(route.steps.size)} and {wording.bites(route.bites)}",
      "found in {ticks}",
    )
  } else {
    ("Unreachable", "with {wording.bites(bites_allowed)} allowed", "the list ran out after {ticks}")
  }

  x = list_width / 2
  """
    <rect y="28" width="{list_width}" height="128" rx="10" fill="currentColor" opacity="0.1"/><g text-anchor="middle"><text x="{x}" y="78" class="outcome">{headline}</text><text x="{x}" y="108">{first}</text><text x="{x}" y="130">{second}</text></g>
    """
}
