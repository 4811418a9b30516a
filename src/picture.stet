// Writes a race as an SVG, a piece at a time, since a long race makes a large one.
import markup
import ./art
import ./layout { Layout, margin }
import ./maps
import ./race { Lane, Race }
import ./wording

pub fn draw<E>(race: Race, put: fn(Html) fails E) {
  layout = Layout(race)
  (width, height) = (layout.width(), layout.height(race.lanes.size))
  put("""
    <svg xmlns="http://www.w3.org/2000/svg" viewBox="0 0 {width} {height}">
    <title>Searches race through corn</title>
    <desc>{wording.summary(race)}</desc>
    {art.styles}<defs>
    {art.sprites(layout.cell)}{maps.field_sprite(race.maze, layout.cell)}</defs>
    <rect width="{width}" height="{height}" fill="#f3eedf"/>
    <text x="{margin}" y="34" class="title">Searches race through corn</text>
    <text x="356" y="34" class="note">Each cow is allowed {wording.bites(race.bites_allowed)}.</text>

    """)

  for index, lane in race.lanes {
    put("""
      <g id="{lane.method.name}" transform="translate({margin} {layout.lane_top(index)})">

      """)
    draw_lane(lane, race, layout, put)
    put("</g>\n")
  }

  put("</svg>\n")
}

fn draw_lane<E>(lane: Lane, race: Race, layout: Layout, put: fn(Html) fails E) {
  put("""
    <rect width="{layout.lane_width()}" height="{layout.lane_height()}" rx="10" fill="#fff"/>
    <text x="{margin}" y="26"><tspan class="name">{lane.method.title}</tspan><tspan dx="10" class="note">{wording.rule(lane.method)}</tspan></text>
    {maps.layers(layout)}{maps.landmarks(race.maze, layout)}

    """)
  put("{finish(lane, race, layout)}\n")
}

fn finish(lane: Lane, race: Race, layout: Layout) -> Html {
  route: Html = if lane.route is some(found) { maps.route(found, race.maze, layout) } else { "" }
  "{route}<text x='{layout.lane_width() - margin}' y='26' class='outcome'>{wording.outcome(lane)}</text>"
}
