#!/usr/bin/env python3
"""Has Chromium paint the end of some races, with the routes and without them, and the pause of some
others, with its rings and without them. They may change no pixel of a label, nor any that touches
one."""
import re
from urllib.parse import quote
from helpers.chromium import Browser, saved
from helpers.mazes import FARM
from helpers.program import draw

RACES = [
    (FARM, "--bites 2"),
    ("S" + ".~#" * 10 + ".\n" + "2.." * 10 + "#G\n", "--bites 3"),  # Tiny squares.
    ("S#~#~#~#~#~#G\n9999999999999\n", "--bites 6"),  # Arcs cross titles, and reach a second row of maps.
    ("S0#0#0#0G\n000###000\n", "--bites 3"),  # A boardwalk's 0 is in the class of mud's costs.
]

# At these pauses, breadth-first's cow has the S above her and a waiting square to her right. The
# taller the maze, the smaller its squares, and the further the ring reaches across them.
PAUSES = ["S..\n" + "...\n" * rows + "..G\n" for rows in (1, 6, 10)]


def last_frame(svg):
    return re.sub("<set [^>]*>", "", svg)


def paused_frame(svg):
    now = int(re.search(r"begin='(\d+)ms'[^>]*><circle", svg).group(1))

    def group(match):
        before, during, begin, end = match.groups()
        return f"<g display='{during}'>" if int(begin) <= now < int(end) else before

    return re.sub(r"(<g[^>]*>)<set [^>]* to='(\w+)' begin='(\d+)ms' end='(\d+)ms'/>", group, svg)


# Each kind of label is painted in a green of its own, by which its pixels are found.
KINDS = ["start", "layer", "axis", "mud", "rank", "goal_rank"]
INKS = "".join(f".{kind} {{ fill: rgb(0, 255, {i}) !important }}" for i, kind in enumerate(KINDS))
BARE = ".route, .hop, .halo, circle[fill=none] { display: none }"

COUNT_PIXELS = """kinds => [...document.querySelectorAll("div")].map(race => {
  function paint(image) {
    const canvas = new OffscreenCanvas(image.width, image.height).getContext("2d");
    canvas.drawImage(image, 0, 0, image.width, image.height);
    return new Uint32Array(canvas.getImageData(0, 0, image.width, image.height).data.buffer);
  }
  const [full, bare] = [...race.children].map(paint), width = race.firstChild.width;
  return Object.fromEntries(kinds.map((kind, i) => {
    const ink = 0xff00ff00 + (i << 16);
    let inked = 0, spoiled = 0;
    for (let at = 0; at < bare.length; at++) {
      if (bare[at] != ink) continue;
      inked++;
      if ([at, at - 1, at + 1, at - width, at + width].some(p => full[p] != bare[p])) spoiled++;
    }
    return [kind, {inked, spoiled}];
  }));
})"""


def image(svg, style):
    width, height = (3 * int(n) for n in re.search(r'viewBox="0 0 (\d+) (\d+)', svg).groups())
    source = quote(svg.replace("</style>", style + "</style>"))
    return f'<img hidden width="{width}" height="{height}" src="data:image/svg+xml,{source}">'


FRAMES = [last_frame(draw(*race)) for race in RACES] + [paused_frame(draw(maze)) for maze in PAUSES]
page = "".join(f"<div>{image(svg, INKS)}{image(svg, INKS + BARE)}</div>" for svg in FRAMES)
with Browser() as browser:
    browser.open(saved(page, ".html"))
    results = browser.evaluate(COUNT_PIXELS, KINDS)

assert len(results) == len(FRAMES), results
assert all(label["inked"] > 0 for label in results[0].values()), f"no label was found: {results}"
assert results[3]["mud"]["inked"] > 0, results[3]
for pause in results[len(RACES):]:
    assert pause["start"]["inked"] > 0 and pause["rank"]["inked"] > 0, pause
assert all(label["spoiled"] == 0 for race in results for label in race.values()), results
