#!/usr/bin/env python3
"""A picture whose text is pasted into a web page looks and plays the same, pixel for pixel, whatever
other pictures come before or after it."""
from helpers.chromium import Browser, Race, saved
from helpers.program import draw


def pasted(picture, before="", after=""):
    """The other pictures are below the window."""
    return saved(f"""<!doctype html><body style="overflow: hidden">
        <div style="position: absolute; top: 2000px; width: 700px">{before}</div>
        <div style="position: absolute; top: 0; width: 700px">{picture}</div>
        <div style="position: absolute; top: 2000px; width: 700px">{after}</div>""", ".html")


with Browser() as browser:
    muddy, dry = draw("S9G\n...\n", "--at end"), draw("S.G\n###\n", "--at end")
    browser.open(pasted(dry))
    alone = browser.screenshot()
    browser.open(pasted(dry, before=muddy))
    assert browser.screenshot() == alone, "the second picture is drawn on the first one's maze"

    # The others have smaller squares, other paces and a boardwalk, and one is this same picture.
    race = Race(browser, "S9G\n...\n", "--pause 1s", [1, 2, 3, 4, 5, "end"], page=pasted)
    others = draw("S0\n" + "#~\n" * 9 + ".G\n", "--bites 2 --tick 50ms") + dry + race.draw()
    race.check(race.play(pasted(race.draw(), others, others)), paused_tick=2, pause=1)
