// The moments of a race that --at picks.

// Ticks count from 1.
pub type Tick = Int where it >= 1

// Moments in a row, with both ends included. The finished race counts as the tick after the last.
pub data Span { first: Tick, last: Tick } where first <= last

// A moment as the instructor names it, before the race's length is known.
pub type Mark = tick(Tick) | end

fn read_mark(text: Str) -> Mark? {
  if text == "end" { return :end }

  // A number that's too large to hold is still a tick past the race's last.
  :tick(try Tick.of(try text.bytes.parse_size_clamped()))
}

fn Mark.text(self) -> Text {
  if self is :tick(number) { "{number}" } else { "end" }
}

table is_in_order(first: Mark, last: Mark) -> Bool {
  :tick(a) | :tick(b) => a <= b
  _        | :end     => true
  :end     | :tick(_) => false
}

pub data Pick { first: Mark, last: Mark } where is_in_order(first, last)

// Returns none if only the finished race is picked.
pub fn Pick.first_tick(self) -> Tick? {
  if @first is :tick(number) { number } else { none }
}

pub const whole_race = Pick { first: :tick(1), last: :end }

pub Pick is Shown {
  fn text(self) -> Text { "{@first.text()}-{@last.text()}" }
}

pub Pick is FromText {
  misfit = "must be a tick from 1, end, or a forward stretch such as 40-60 or 40-end"

  fn read(text: Str) -> Pick? {
    (from, to) = text.cut('-')
    (first, last) = (try read_mark(from), try read_mark(to else from))
    if is_in_order(first, last) { Pick { first, last } } else { none }
  }
}

fn Mark.in_race(self, last_tick: Size) -> Tick? {
  match self {
    :tick(number) if number <= last_tick => number
    :tick(_) => none
    :end => last_tick + 1
  }
}

// Returns none if a tick is past the race's last.
pub fn Pick.in_race(self, last_tick: Size) -> Span? {
  Span { first: try @first.in_race(last_tick), last: try @last.in_race(last_tick) }
}
