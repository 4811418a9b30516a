// The one clock that every part of the picture follows.
import markup

pub type TickTime = Duration where 1ms <= it <= 1h, "must be from 1ms to 1h"
pub type PauseTime = Duration where 0ms <= it <= 1h, "must be from 0s to 1h"

// Ticks count from 1.
pub type Tick = Int where it >= 1

pub data Timeline {
  tick_time: TickTime,
  pause_time: PauseTime,
  paused_tick: Int?,  // This tick lasts longer than the others, by pause_time.
}

// In milliseconds from the start of the animation.
pub fn Timeline.start_of(self, tick: Tick) -> Int {
  is_after_pause = @paused_tick is some(paused) and tick > paused
  (tick - 1) * @tick_time.ms() + if is_after_pause { @pause_time.ms() } else { 0 }
}

// No tick is skipped, and only the paused one is longer than the others.
pub proof fn only_the_pause_is_longer(timeline: Timeline, tick: Tick) {
  require tick < Int.max_value()

  claim timeline.start_of(tick + 1) > timeline.start_of(tick)
  claim timeline.start_of(tick + 1) - timeline.start_of(tick)
    == timeline.tick_time.ms()
      + if timeline.paused_tick == tick { timeline.pause_time.ms() } else { 0 }
}

type Display = shown | hidden

// An Html template takes no values in <set>. Only numbers and fixed words go into this one.
fn set_display(display: Display, begin_ms: Int, end_ms: Int) -> Html {
  to = match display {
    :shown => "inline"
    :hidden => "none"
  }

  markup.any_html("<set attributeName='display' to='{to}' begin='{begin_ms}ms' end='{end_ms}ms'/>")
}

// Shows `content` from the start of one tick to the start of another.
pub fn Timeline.between(self, first: Tick, end: Tick, content: Html) -> Html {
  "<g display='none'>{set_display(:shown, @start_of(first), @start_of(end))}{content}</g>\n"
}

pub fn Timeline.during(self, tick: Tick, content: Html) -> Html {
  @between(tick, tick + 1, content)
}

// Shows `content` from this tick on. The animation hides it until then, so a viewer that can't
// animate shows the end of the race.
pub fn Timeline.onward(self, first: Tick, content: Html) -> Html {
  if first == 1 { return "<g>{content}</g>\n" }
  "<g>{set_display(:hidden, 0, @start_of(first))}{content}</g>\n"
}
