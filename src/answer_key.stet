// Writes a race as text, with each search's whole list and her reasons, a tick at a time.
import ./maze { Maze }
import ./moments { Span }
import ./race { Lane, Race }
import ./search { Attempt, Entry, Method }
import ./wording

// How a key with any ticks begins. overwrite.stet knows an earlier one by this, and doesn't read it
// whole.
pub const beginning = "Tick "

// The race has to have been run with a bookmark at the span's first tick. The searches go on again
// from there, since a race records too little of each tick to explain it.
pub fn write<E>(race: Race, span: Span, put: fn(Str) fails E) {
  require race.lanes.all(lane => {
    lane.has_finished_by(span.first) or lane.bookmark?.taken.size == span.first - 1
  })

  var searches = race.lanes.map(lane => lane.bookmark)
  paused_tick = race.first_disagreement()
  for tick in span.first..=span.last {
    for index, lane in race.lanes {
      if lane.has_finished_by(tick) { continue }
      edit search = searches[index] else panic("a search that's unfinished has a bookmark")
      choice = if tick == paused_tick {
        wording.reason(race, lane, tick)
      } else {
        choice_from(search.waiting, lane.method)
      }

      list = search.waiting.map(entry => listed(entry, lane.method)).join(", ")
      put("Tick {tick}, {lane.method.title}\n  waiting: {list}\n  takes {choice}\n")
      for attempt in search.explained_tick() { put("  {verdict(attempt, lane.method)}\n") }
    }
  }

  if span.last >= race.finish_tick() {
    put("End\n")
    for lane in race.lanes { put("  {lane.method.title}: {route(lane, race.maze)}\n") }
  }
}

fn choice_from(waiting: [Entry], method: Method) -> Text {
  next = waiting.get(1) else return "{wording.place(waiting[0].place)}: nothing else is waiting"
  wording.comparison(waiting[0], next, method)
}

fn listed(entry: Entry, method: Method) -> Text {
  "{wording.place(entry.place)} at {wording.rank(entry, method)}"
}

fn verdict(attempt: Attempt, method: Method) -> Text {
  match attempt {
    :no_bite_left(square) => "{square.name()} is corn, and no bite is left"
    :joins(entry) => "{listed(entry, method)} joins"
    :replaces(entry, longer) => "{listed(entry, method)} replaces {listed(longer, method)}"
    :is_no_better(entry, known) => {
      // Both lead to the same square, so they have the same estimate.
      other = Entry { ..entry, place: known.place, distance: known.distance }
      "{listed(entry, method)} is no better than {listed(other, method)}"
    }
  }
}

fn route(lane: Lane, maze: Maze) -> Text {
  found = lane.route else return "unreachable"
  found.places(maze).map(wording.place).join(", ")
}
