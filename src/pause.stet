// What's added to the picture while it's paused at the first disagreement.
import markup
import ./layout { Layout, margin }
import ./race { Lane, Race }
import ./wording

// This covers the key.
pub fn banner(race: Race, layout: Layout) -> Html {
  """
    <rect x="{margin}" y="45" width="{layout.lane_width()}" height="59" rx="8" fill="#ffd43b"/><path d="M34 66v17m9 0v-17" stroke="#33302a" stroke-width="5"/><text x="58" y="80" class="banner">Paused. {wording.disagreement(race)}</text>
    """
}

// Rings a lane's cow, and gives the reason for her choice beside the lane's title.
pub fn spotlight(race: Race, lane: Lane, tick: Int, layout: Layout) -> Html {
  at = layout.center(lane.turns[tick - 1].taken.place)
  right = layout.lane_width() - margin
  """
    <circle cx="{at.x}" cy="{at.y}" r="{layout.cell * 5 / 8 + 6}" fill="none" stroke="#ffd43b" stroke-width="7"/><rect x="{right - 540}" y="7" width="540" height="26" rx="8" fill="#ffd43b"/><text x='{right - 10}' y='25' class='reason'>{wording.reason(race, lane, tick)}</text>
    """
}
