// Helps a browser to play an animation as its timeline says. A still needs none of this.
import markup
import ./timeline { Timeline }

// A style and a script. Chromium lays out the text and sprites of a hidden group unless they're
// hidden themselves, so the style has them follow their group. The race plays without the script
// too, as it has to in an <img>. It's read as both XML and HTML, so it can't hold a < or an &.
const helpers: Html = embed "player.html"

// Ticks that are quicker than this are for hurrying through a race, and aren't waited for.
const quickest_watched_tick = 100ms

// Goes before all that's drawn.
pub fn opening(timeline: Timeline) -> Html {
  if timeline.is_still() { return "" }

  // This is less than a tick, so that each tick gets a frame, and time to be seen.
  stride_ms = max(timeline.tick_time, quickest_watched_tick).ms() * 2 / 3
  end_ms = timeline.start_of(timeline.span.last)
  "<g class='cornrace' data-stride-ms='{stride_ms}' data-end-ms='{end_ms}'>{helpers}"
}

// Until its clock starts, a browser would show the last moment, as a viewer that can't animate
// does. So the style hides the race until this empty group has been read.
pub fn closing(timeline: Timeline) -> Html {
  if timeline.is_still() { "" } else { "</g><g></g>\n" }
}

const batch_size = 64

// Puts what `draw` gives into small groups. Each time that Chromium hides a part, it goes through
// all those beside it, so thousands side by side would hold it up for many seconds.
pub fn in_batches<E>(put: fn(Html) fails E, draw: fn(fn(Html) fails E) fails E) {
  var count = 0
  put("<g>")
  draw(part => {
    if part.text().is_empty() { return }
    count += 1
    if count % batch_size == 0 { put("</g><g>") }
    put(part)
  })

  put("</g>")
}
