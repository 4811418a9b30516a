#!/usr/bin/env python3
"""However long a browser is held up, and whenever, it goes on to show each moment of a race in
order, and the whole pause. This plays random races and stretches to their ends, with random stalls."""
import random, re
from helpers.chromium import Browser, Race, saved
from helpers.program import draw

STALLS = """addEventListener("load", () => {
  for (const [at, ms] of %s) {
    setTimeout(() => { for (const end = performance.now() + ms; performance.now() < end;); }, at);
  }
});"""


def check(browser, tick_ms, is_stretch):
    squares = random.choices("...~0#", k=6) + ["S", "G"]
    random.shuffle(squares)
    maze = "".join(squares[:4] + ["\n"] + squares[4:])
    options = f"--bites 1 --tick {tick_ms}ms --pause 2s"
    end = draw(maze, f"{options} --at end")
    last_tick = max(map(int, re.findall(r"after (\d+) tick", end)))
    disagreement = re.search(r"disagree at tick (\d+)", end)
    paused_tick = disagreement and int(disagreement[1])
    first = (paused_tick or last_tick) if is_stretch else 1

    race = Race(browser, maze, options, [*range(first, last_tick + 1), "end"])
    length = len(race.moments) * tick_ms + 2000
    stalls = [[at, random.randint(500, 1500)] for at in (0, *random.sample(range(length), 3))]
    print(repr(maze), options, f"from tick {first} with the stalls {stalls}")
    added = browser.call("Page.addScriptToEvaluateOnNewDocument", source=STALLS % stalls)
    race.check(race.play(saved(race.draw(f"--at {first}-end"))), paused_tick, pause=2)
    browser.call("Page.removeScriptToEvaluateOnNewDocument", **added)


random.seed(1)
with Browser() as browser:
    for tick_ms, is_stretch in (400, False), (400, True), (700, False):
        check(browser, tick_ms, is_stretch)
