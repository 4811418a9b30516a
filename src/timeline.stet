// The one clock that every part of the picture follows.
import markup
import ./moments { Span, Tick }

pub type TickTime = Duration where 1ms <= it <= 1h, "must be from 1ms to 1h"
pub type PauseTime = Duration where 0ms <= it <= 1h, "must be from 0s to 1h"

pub data Timeline {
  tick_time: TickTime,
  pause_time: PauseTime,
  paused_tick: Tick?,  // This tick lasts longer than the others, by pause_time.
  span: Span,          // The moments that are shown.
}

pub fn Timeline.is_still(self) -> Bool { @span.first == @span.last }

// In milliseconds from the start of the animation.
pub fn Timeline.start_of(self, tick: Tick) -> Int { @time_before(tick) - @time_before(@span.first) }

// In milliseconds from the start of the whole race.
fn Timeline.time_before(self, tick: Tick) -> Int {
  is_after_pause = @paused_tick is some(paused) and tick > paused
  (tick - 1) * @tick_time.ms() + if is_after_pause { @pause_time.ms() } else { 0 }
}

// No tick is skipped, and only the paused one is longer than the others.
pub proof fn only_the_pause_is_longer(timeline: Timeline, tick: Tick) {
  require tick < Int.max_value()

  claim timeline.start_of(tick + 1) > timeline.start_of(tick)
  claim timeline.start_of(tick + 1) - timeline.start_of(tick)
    == timeline.tick_time.ms()
      + if timeline.paused_tick == tick { timeline.pause_time.ms() } else { 0 }
}

pub proof fn a_stretch_starts_at_once(timeline: Timeline) {
  claim timeline.start_of(timeline.span.first) == 0
}

type Display = shown | hidden

// An Html template takes no values in <set>. Only numbers and fixed words go into this one.
fn set_display(display: Display, begin_ms: Int, end_ms: Int) -> Html {
  to = match display {
    :shown => "inline"
    :hidden => "none"
  }

  markup.any_html("<set attributeName='display' to='{to}' begin='{begin_ms}ms' end='{end_ms}ms'/>")
}

// When a part of the picture is in view, within a span.
type Showing = at_no_time | throughout | from(Tick) | between(Tick, Tick)

spec fn is_in_view(it: Showing, tick: Int) -> Bool {
  match it {
    :at_no_time => false
    :throughout => true
    :from(first) => first <= tick
    :between(first, end) => first <= tick < end
  }
}

// Cuts a part's time in the whole race down to a span. It has no `end` if it stays for good.
fn showing(span: Span, first: Tick, end: Tick?) -> Showing {
  claim every tick in span.first..=span.last {
    is_in_view(result, tick)
      == (first <= tick and if end is some(gone) { tick < gone } else { true })
  }

  // Nothing changes after the span's last moment, and nothing at all in a still.
  claim every tick: Int {
    if tick > span.last { is_in_view(result, tick) == is_in_view(result, span.last) }
  }

  claim if span.first == span.last { result is :at_no_time | :throughout }

  if first > span.last { return :at_no_time }
  if end is some(gone) and gone <= span.last {
    return if gone <= span.first { :at_no_time } else { :between(max(first, span.first), gone) }
  }

  if first <= span.first { :throughout } else { :from(first) }
}

// What lasts to the span's last moment is hidden only by the animation, so a viewer that can't
// animate shows that moment. `content` is called only if it's ever in view.
fn Timeline.show(self, first: Tick, end: Tick?, content: fn() -> Html) -> Html {
  match showing(@span, first, end) {
    :at_no_time => ""
    :throughout => "<g>{content()}</g>\n"
    :from(tick) => "<g>{set_display(:hidden, 0, @start_of(tick))}{content()}</g>\n"
    :between(tick, gone) =>
      "<g display='none'>{set_display(:shown, @start_of(tick), @start_of(gone))}{content()}</g>\n"
  }
}

// Shows `content` from the start of one tick to the start of another.
pub fn Timeline.between(self, first: Tick, end: Tick, content: fn() -> Html) -> Html {
  @show(first, end, content)
}

pub fn Timeline.during(self, tick: Tick, content: fn() -> Html) -> Html {
  @show(tick, tick + 1, content)
}

// Shows `content` from this tick on.
pub fn Timeline.onward(self, first: Tick, content: fn() -> Html) -> Html {
  @show(first, none, content)
}
