// Writes a race as an SVG, a piece at a time, since a long race makes a large one. It's animated
// unless it shows just one moment.
import markup
import ./art
import ./layout { Layout, margin }
import ./legend
import ./maps { Maps }
import ./moments { Span, Tick }
import ./panel
import ./pause
import ./player
import ./race { Lane, Race }
import ./search { Entry, Place }
import ./sprites { Sheet }
import ./timeline { PauseTime, TickTime, Timeline }
import ./wording

// How every picture begins. overwrite.stet knows an earlier one by this, and doesn't read it whole.
pub const beginning = "<svg "

pub fn draw<E>(
  race: Race,
  span: Span,
  tick_time: TickTime,
  pause_time: PauseTime,
  put: fn(Html) fails E,
) {
  layout = Layout(race)
  maps = Maps { maze: race.maze, layout, sheet: Sheet(race.maze, layout.cell) }
  timeline = Timeline { tick_time, pause_time, paused_tick: race.first_disagreement(), span }
  (width, height) = (layout.width(), layout.height(race.lanes.size))
  put("""
    <svg xmlns="http://www.w3.org/2000/svg" viewBox="0 0 {width} {height}">
    <title>Searches race through corn</title>
    <desc>{wording.summary(race)}</desc>
    {art.styles}<defs>
    {maps.sheet.define_squares()}{maps.define_maze()}</defs>
    {player.opening(timeline)}<rect width="{width}" height="{height}" fill="#f3eedf"/>
    <text x="{margin}" y="34" class="title">Searches race through corn</text>
    <text x="356" y="34" class="note">Each cow is allowed {wording.bites(race.bites_allowed)}.</text>
    {legend.draw(maps.sheet)}

    """)

  player.in_batches(put, add => draw_clock(race, layout, timeline, add))
  for index, lane in race.lanes {
    put("""
      <g id="{lane.method.name}" transform="translate({margin} {layout.lane_top(index)})">

      """)
    player.in_batches(put, add => draw_lane(lane, race, maps, timeline, add))
    if timeline.paused_tick is some(tick) {
      put(timeline.during(tick, () => pause.reason(race, lane, tick, layout)))
    }

    // These come after all that can stray outside a map.
    put(maps.labels())
    draw_panel(lane, race, layout, timeline, put)
    put("</g>\n")
  }

  if timeline.paused_tick is some(tick) {
    put(timeline.during(tick, () => pause.banner(race, layout)))
  }

  put("{player.closing(timeline)}</svg>\n")
}

fn draw_clock<E>(race: Race, layout: Layout, timeline: Timeline, put: fn(Html) fails E) {
  right = layout.width() - margin
  for tick in 1..=race.last_tick() {
    put(
      timeline.during(
        tick,
        () => "<text x='{right}' y='34' class='clock'>Tick {tick} of {race.last_tick()}</text>",
      )
    )
  }

  put(
    timeline.onward(
      race.finish_tick(),
      () => "<text x='{right}' y='34' class='clock'>Finished</text>",
    )
  )
}

fn draw_lane<E>(lane: Lane, race: Race, maps: Maps, timeline: Timeline, put: fn(Html) fails E) {
  layout = maps.layout
  put("""
    <rect width="{layout.lane_width()}" height="{layout.lane_height()}" rx="10" fill="#fff"/>
    <text x="{margin}" y="26"><tspan class="name">{lane.method.title}</tspan><tspan dx="10" class="note">{wording.rule(lane.method, race.maze.has_boardwalk())}</tspan></text>
    {maps.in_each_layer(:field)}
    """)

  for index, turn in lane.turns {
    came_from = turn.taken.came_from.map(earlier => lane.turns[earlier].taken.place)
    put(timeline.onward(index + 1, () => maps.trodden(turn.taken.place, came_from)))
  }

  // The route and the pause's ring go under the ground's costs, the start and the waiting squares,
  // so that they can't hide what those say.
  if lane.route is some(found) {
    put(timeline.onward(lane.finish_tick(), () => maps.route(found)))
  }

  if timeline.paused_tick is some(tick) {
    put(timeline.during(tick, () => pause.ring(lane, tick, layout)))
  }

  put("{maps.landmarks()}\n")
  draw_frontier(lane, maps, timeline, put)
  put(maps.in_each_layer(:costs))
  for index, turn in lane.turns {
    put(timeline.during(index + 1, () => maps.sprite(:cow, turn.taken.place)))
  }

  if lane.route is not none {
    arrival = lane.turns[lane.turns.size - 1].taken.place
    put(timeline.onward(lane.finish_tick(), () => maps.sprite(:cow, arrival)))
  }
}

// A tick shows the moment of choice, so a square appears at the tick after the one that found it.
// It stays until it's taken, or until a shorter way to it takes its place.
fn draw_frontier<E>(lane: Lane, maps: Maps, timeline: Timeline, put: fn(Html) fails E) {
  var showing = Map<Place, (Entry, Tick)>()
  for index, turn in lane.turns {
    tick = index + 1
    if showing.swap_remove(turn.taken.place) is some((entry, since)) and since < tick {
      put(timeline.between(since, tick, () => maps.waiting(entry)))
    }

    for joined in turn.joined {
      if showing.get(joined.place) is some((entry, since)) {
        put(timeline.between(since, tick + 1, () => maps.waiting(entry)))
      }

      showing[joined.place] = (joined, tick + 1)
    }
  }

  for _, (entry, since) in showing { put(timeline.onward(since, () => maps.waiting(entry))) }
}

fn draw_panel<E>(
  lane: Lane,
  race: Race,
  layout: Layout,
  timeline: Timeline,
  put: fn(Html) fails E,
) {
  corner = layout.list_corner()
  put("<g transform='translate({corner.x} {corner.y})'>\n")
  put(timeline.between(1, lane.finish_tick(), () => panel.headings(lane.method)))
  player.in_batches(put, add => {
    for index, turn in lane.turns {
      add(timeline.during(index + 1, () => panel.waiting_list(turn, index, lane.method)))
    }
  })

  put(timeline.onward(lane.finish_tick(), () => panel.result(lane, race.bites_allowed)))
  put("</g>")
}
