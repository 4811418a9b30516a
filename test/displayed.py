#!/usr/bin/env python3
"""Sets a race's clock by hand in Chromium, and checks what's really displayed, every 50 ms of it."""
import xml.etree.ElementTree as ElementTree
from helpers.chromium import Browser, saved
from helpers.program import draw

svg = draw("S9#G\n..#.\n", "--bites 1 --tick 100ms --pause 1s")
ElementTree.fromstring(svg)  # A browser shows nothing of an SVG file that isn't well-formed XML.

READ_FRAMES = """() => {
  const svg = document.querySelector("svg"), frames = [];
  const isShown = e => !e || (getComputedStyle(e).display != "none" && isShown(e.parentElement));
  const shown = selector => [...svg.querySelectorAll(selector)].filter(isShown);
  svg.pauseAnimations();
  for (let ms = 25; ms < 2000; ms += 50) {
    svg.setCurrentTime(ms / 1000);
    frames.push({
      clock: shown(".clock").map(e => e.textContent),
      paused: shown(".banner").length == 1,
      lanes: ["breadth_first", "dijkstra", "a_star"].map(id =>
        shown(`#${id} .taken tspan:first-child, #${id} .outcome`).map(e => e.textContent)),
    });
  }
  return frames;
}"""
with Browser() as browser:
    browser.open(saved(svg, ".html"))
    frames = browser.evaluate(READ_FRAMES)

# These were worked out by hand.
LANES = [
    ("A1 B1 A2 C1 B2 D1".split(), "Cost 11"),
    ("A1 A2 B2 C2 D2 D1".split(), "Cost 5"),
    ("A1 A2 B2 C2 D2 D1".split(), "Cost 5"),
]
ticks = [1] * 2 + [2] * 22 + [tick for tick in range(3, 11) for _ in range(2)]
assert len(frames) == len(ticks)
for frame, tick in zip(frames, ticks):
    expected = {
        "clock": [f"Tick {tick} of 6" if tick <= 6 else "Finished"],
        "paused": tick == 2,
        "lanes": [[taken[tick - 1] if tick <= len(taken) else cost] for taken, cost in LANES],
    }
    assert frame == expected, f"expected {expected}, but the browser shows {frame}"
