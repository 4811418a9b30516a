// What's added to the picture while it's paused at the first disagreement.
import markup
import ./layout { Layout, margin }
import ./moments { Tick }
import ./race { Lane, Race }
import ./wording

// This covers the legend.
pub fn banner(race: Race, layout: Layout) -> Html {
  """
    <rect x="{margin}" y="45" width="{layout.lane_width()}" height="59" rx="8" fill="#ffd43b"/><path d="M34 66v17m9 0v-17" stroke="#33302a" stroke-width="5"/><text x="58" y="80" class="banner">Paused. {wording.disagreement(race)}</text>
    """
}

// Goes around a lane's cow, and reaches into the squares beside hers.
pub fn ring(lane: Lane, tick: Tick, layout: Layout) -> Html {
  at = layout.center(lane.turn_at(tick).taken.place)
  """
    <circle cx="{at.x}" cy="{at.y}" r="{layout.cell * 5 / 8 + 6}" fill="none" stroke="#ffd43b" stroke-width="7"/>
    """
}

// The reason for a cow's choice, beside her lane's title.
pub fn reason(race: Race, lane: Lane, tick: Tick, layout: Layout) -> Html {
  right = layout.lane_width() - margin
  """
    <rect x="{right - 540}" y="7" width="540" height="26" rx="8" fill="#ffd43b"/><text x='{right - 10}' y='25' class='reason'>{wording.reason(race, lane, tick)}</text>
    """
}
