// Helps a browser to play an animation as its timeline says. A still needs none of this.
import markup
import ./timeline { Timeline }

// Chromium lays out the text and sprites of a hidden group unless they're hidden themselves, so
// the style has them follow their group.
const helpers: Html = embed "player.html"

// Goes before all that's drawn.
pub fn opening(timeline: Timeline) -> Html {
  if timeline.is_still() { return "" }
  "<g class='cornrace'>{helpers}"
}

pub fn closing(timeline: Timeline) -> Html {
  if timeline.is_still() { "" } else { "</g>\n" }
}

const batch_size = 64

// Puts what `draw` gives into small groups. Each time that Chromium hides a part, it goes through
// all those beside it, so thousands side by side would hold it up for many seconds.
pub fn in_batches<E>(put: fn(Html) fails E, draw: fn(fn(Html) fails E) fails E) {
  var count = 0
  put("<g>")
  draw(part => {
    if part.text().is_empty() { return }
    count += 1
    if count % batch_size == 0 { put("</g><g>") }
    put(part)
  })

  put("</g>")
}
