#!/usr/bin/env python3
"""However little or much of an animation has arrived, Chromium paints nothing before its first
moment. Without scripts, that holds until the end of its text has arrived. A viewer that can't
animate it paints the last moment."""
import random, re, threading, time
from http.server import BaseHTTPRequestHandler, ThreadingHTTPServer
from helpers.chromium import Browser, Race, saved

MAZE = "S9G\n...\n"  # It takes 5 ticks, and pauses at the second.


class Trickle(BaseHTTPRequestHandler):
    """Sends the server's pieces, and waits after each for long enough that it could be painted."""

    def do_GET(self):
        self.send_response(200)
        self.send_header("Content-Type", "image/svg+xml")
        if self.path == "/no_scripts":
            self.send_header("Content-Security-Policy", "script-src 'none'")
        self.end_headers()
        for piece in self.server.pieces if "scripts" in self.path else []:
            self.server.last_sent = time.time()
            self.wfile.write(piece)
            time.sleep(0.25)

    def log_message(self, *_):
        pass


def check_opening(browser, server, first, last):
    moments = [*range(first, 6), "end"] if last == "end" else range(first, last + 1)
    race = Race(browser, MAZE, "--pause 0s", moments)
    picture = race.draw(f"--at {first}-{last}").encode()

    def trickled(path):
        cuts = sorted([0, *random.sample(range(len(picture) - 20), 6), len(picture) - 20])
        server.pieces = [picture[start:end] for start, end in zip(cuts, [*cuts[1:], None])]
        print(f"--at {first}-{last} with {path}, cut at {cuts}")
        return race.play(f"http://127.0.0.1:{server.server_port}/{path}")

    race.check(trickled("scripts"), None, pause=0)
    shown = trickled("no_scripts")
    assert all(moment == "blank" for moment, time in shown if time < server.last_sent), shown
    assert shown[-1][0] != "blank", shown

    without_animation = re.sub("<set [^>]*>", "", picture.decode())
    for text in without_animation, re.sub("(?s)<script.*</script>", "", without_animation):
        browser.open(saved(text))
        assert race.stills.get(browser.screenshot()) == last


random.seed(1)
with ThreadingHTTPServer(("127.0.0.1", 0), Trickle) as server, Browser() as browser:
    threading.Thread(target=server.serve_forever, daemon=True).start()
    check_opening(browser, server, 1, "end")
    check_opening(browser, server, 2, 4)
