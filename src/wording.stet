// How a race is put into words, in the picture and on the terminal.
import ./race { Lane, Race }
import ./search { Method, Place }

pub fn bites(count: Int) -> Text { count.with_noun("bite", "bites") }
pub fn steps(count: Int) -> Text { count.with_noun("step", "steps") }
pub fn ticks(count: Int) -> Text { count.with_noun("tick", "ticks") }

pub fn place(it: Place) -> Text {
  if it.bites == 0 { it.square.name() } else { "{it.square.name()} with {bites(it.bites)}" }
}

pub table rule(method: Method) -> Str {
  :breadth_first => "takes the square that has waited longest, and ignores mud"
  :dijkstra      => "takes the square with the lowest cost so far"
  :a_star        => "takes the lowest cost so far + steps left, if nothing were in the way"
}

fn outcome(lane: Lane) -> Text {
  after = "after {ticks(lane.turns.size)}"
  route = lane.route else return "unreachable, {after}"
  "cost {route.cost}, {steps(route.steps.size)}, {bites(route.bites)}, {after}"
}

pub fn disagreement(race: Race) -> Text {
  tick = race.first_disagreement() else return "The searches never disagree."
  choices = race.lanes.map(lane => {
    "{lane.method.title} takes {lane.choice(tick).map(place) else "nothing"}"
  })

  "They first disagree at tick {tick}: {choices.join(", ")}."
}

pub fn summary(race: Race) -> Text {
  lines = race.lanes.map(lane => "{"{lane.method.title}:".pad_end(15)}{outcome(lane)}")
  "{lines.join("\n")}\n{disagreement(race)}"
}
