#!/usr/bin/env python3
"""Has Chromium paint the end of some races, with the routes and without them. A route and its arcs
may change no pixel of a label, nor any that touches one."""
import html, json, os, re, shutil, subprocess, sys
from urllib.parse import quote

if not shutil.which("chromium"):
    with open(os.environ["SKIP_FILE"], "w") as reason:
        reason.write("Chromium isn't installed")
    sys.exit()

RACES = [
    ("...#....#...\n.#.#.##.#.#G\nS~~~~#..#.#.\n.#~~~#.~~.#.\n.#.#.#.~~##.\n...#...#....\n", 2),
    ("S" + ".~#" * 10 + ".\n" + "2.." * 10 + "#G\n", 3),  # Tiny squares.
    ("S#~#~#~#~#~#G\n9999999999999\n", 6),  # Arcs cross the titles, and reach a second row of maps.
]


def last_frame(maze, bites):
    svg = subprocess.run(
        [os.environ["PROGRAM"], "--bites", str(bites)],
        input=maze, capture_output=True, text=True, check=True,
    ).stdout
    return re.sub("<set [^>]*>", "", svg)


# Each kind of label is painted in a green of its own, by which its pixels are found.
KINDS = ["start", "layer", "axis", "mud", "rank", "goal_rank"]
INKS = "".join(f".{kind} {{ fill: rgb(0, 255, {i}) !important }}" for i, kind in enumerate(KINDS))
NO_ROUTES = ".route, .hop, .halo { display: none }"

PAINTER = """<pre id="result"></pre><script>
function paint(image) {
  const canvas = new OffscreenCanvas(image.width, image.height).getContext("2d");
  canvas.drawImage(image, 0, 0, image.width, image.height);
  return new Uint32Array(canvas.getImageData(0, 0, image.width, image.height).data.buffer);
}
onload = () => result.textContent = JSON.stringify([...document.querySelectorAll("div")].map(race => {
  const [full, bare] = [...race.children].map(paint), width = race.firstChild.width;
  return Object.fromEntries(KINDS.map((kind, i) => {
    const ink = 0xff00ff00 + (i << 16);
    let inked = 0, spoiled = 0;
    for (let at = 0; at < bare.length; at++) {
      if (bare[at] != ink) continue;
      inked++;
      if ([at, at - 1, at + 1, at - width, at + width].some(p => full[p] != bare[p])) spoiled++;
    }
    return [kind, {inked, spoiled}];
  }));
}));
</script>"""


def image(svg, style):
    width, height = (3 * int(n) for n in re.search(r'viewBox="0 0 (\d+) (\d+)', svg).groups())
    source = quote(svg.replace("</style>", style + "</style>"))
    return f'<img hidden width="{width}" height="{height}" src="data:image/svg+xml,{source}">'


with open("page.html", "w") as page:
    for race in RACES:
        svg = last_frame(*race)
        page.write(f"<div>{image(svg, INKS)}{image(svg, INKS + NO_ROUTES)}</div>")
    page.write(PAINTER.replace("KINDS", json.dumps(KINDS)))

dom = subprocess.run(
    ["chromium", "--headless", "--no-sandbox", "--user-data-dir=profile",
     "--dump-dom", "file://" + os.path.abspath("page.html")],
    capture_output=True, text=True, check=True, timeout=120,
).stdout
results = json.loads(html.unescape(re.search(r'<pre id="result">(.*?)</pre>', dom).group(1)))

assert all(label["inked"] > 0 for label in results[0].values()), f"no label was found: {results}"
assert all(label["spoiled"] == 0 for race in results for label in race.values()), results
