// How a race is put into words, in the picture and on the terminal.
import ./moments { Tick }
import ./race { Lane, Race }
import ./search { Entry, Method, Place }

pub fn bites(count: Int) -> Text { count.with_noun("bite", "bites") }
pub fn steps(count: Int) -> Text { count.with_noun("step", "steps") }
pub fn ticks(count: Int) -> Text { count.with_noun("tick", "ticks") }

pub fn place(it: Place) -> Text {
  if it.bites == 0 { it.square.name() } else { "{it.square.name()} with {bites(it.bites)}" }
}

pub fn rank(entry: Entry, method: Method) -> Text {
  if method.looks_ahead {
    "{entry.distance} + {entry.estimate} = {entry.rank()}"
  } else {
    "{entry.rank()}"
  }
}

pub table rule(method: Method, has_boardwalk: Bool) -> Str {
  :breadth_first | _     => "takes the square that has waited longest, and ignores mud"
  :dijkstra      | _     => "takes the square with the lowest cost so far"
  :a_star        | false => "takes the lowest cost so far + steps left, if nothing were in the way"
  :a_star        | true  => "takes the lowest cost so far + steps left that no boardwalk could make free"
}

// Says why a search takes its square at the first disagreement. It's compared with another search's
// choice if that's in view on its list, and otherwise with the next in line.
pub fn reason(race: Race, lane: Lane, tick: Tick) -> Text {
  turn = lane.turn_at(tick)
  others = turn.front[1..]
  rival = others.first_where(entry => race.lanes.any(other => other.choice(tick) == entry.place))
    else others.first()
    else panic("searches can only disagree where there's a choice")

  comparison(turn.taken, rival, lane.method)
}

// Says why `taken` is ahead of `rival` on a list.
pub fn comparison(taken: Entry, rival: Entry, method: Method) -> Text {
  why = if method is :breadth_first {
    "it joined the list first"
  } else if taken.rank() < rival.rank() {
    "{taken.rank()} beats {rival.rank()}"
  } else if taken.place.bites < rival.place.bites {
    "tied at {taken.rank()}, but fewer bites"
  } else if taken.estimate < rival.estimate {
    "tied at {taken.rank()}, but nearer the goal"
  } else {
    "tied at {taken.rank()}, but it joined first"
  }

  "{place(taken.place)} before {place(rival.place)}: {why}"
}

fn outcome(lane: Lane) -> Text {
  after = "after {ticks(lane.turns.size)}"
  route = lane.route else return "unreachable, {after}"
  "cost {route.cost}, {steps(route.steps.size)}, {bites(route.bites)}, {after}"
}

pub fn disagreement(race: Race) -> Text {
  tick = race.first_disagreement() else return "The searches never disagree."
  choices = race.lanes.map(lane => {
    "{lane.method.title} takes {place(lane.turn_at(tick).taken.place)}"
  })

  "They first disagree at tick {tick}: {choices.join(", ")}."
}

pub fn summary(race: Race) -> Text {
  lines = race.lanes.map(lane => "{"{lane.method.title}:".pad_end(15)}{outcome(lane)}")
  "{lines.join("\n")}\n{disagreement(race)}"
}
