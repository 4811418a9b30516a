"""Has Chromium open pictures, run JavaScript on them, and record the frames that it really paints."""
import json, os, select, shutil, subprocess, sys, tempfile, time
from pathlib import Path
from helpers.program import draw


def saved(text, suffix=".svg"):
    """Returns the address of a new file."""
    with tempfile.NamedTemporaryFile("w", suffix=suffix, dir=".", delete=False) as file:
        file.write(text)
    return Path(file.name).absolute().as_uri()


class Browser:
    """Speaks the DevTools protocol through a pair of pipes. Chromium quits when they close.
    If it isn't installed, the rest of the script is skipped."""

    def __enter__(self):
        if not shutil.which("chromium"):
            Path(os.environ["SKIP_FILE"]).write_text("Chromium isn't installed")
            sys.exit()
        self.process = subprocess.Popen(
            ["sh", "-c", 'exec chromium "$@" 3<&0 4>&1 < /dev/null > /dev/null', "sh", "--headless",
             "--no-sandbox", "--remote-debugging-pipe", "--window-size=900,800",
             "--disable-partial-raster",  # So a frame's pixels don't depend on the frame before.
             "--user-data-dir=" + tempfile.mkdtemp(dir=".")],
            stdin=subprocess.PIPE, stdout=subprocess.PIPE, stderr=subprocess.DEVNULL, bufsize=0,
        )
        self.unread, self.last_id, self.session = b"", 0, {}
        self.frames, self.is_loaded = [], False
        tab = self.call("Target.createTarget", url="about:blank")
        self.session = self.call("Target.attachToTarget", flatten=True, **tab)
        self.call("Page.enable")
        self.blank = self.screenshot()
        return self

    def __exit__(self, *_):
        self.process.stdin.close()
        self.process.wait(60)

    def send(self, method, **params):
        self.last_id += 1
        message = {"id": self.last_id, "method": method, "params": params, **self.session}
        self.process.stdin.write(json.dumps(message).encode() + b"\0")
        return self.last_id

    def receive(self):
        while b"\0" not in self.unread:
            if not select.select([self.process.stdout], [], [], 0.05)[0]:
                return {}
            self.unread += self.process.stdout.read(1 << 20) or sys.exit("Chromium quit")
        text, self.unread = self.unread.split(b"\0", 1)
        message = json.loads(text)
        if message.get("method") == "Page.loadEventFired":
            self.is_loaded = True
        elif message.get("method") == "Page.screencastFrame":
            frame = message["params"]
            self.send("Page.screencastFrameAck", sessionId=frame["sessionId"])
            self.frames.append((frame["metadata"]["timestamp"], frame["data"]))
        return message

    def wait_for(self, is_done, seconds=300):
        """Returns the message after which it was done, or None if the time ran out."""
        deadline = time.time() + seconds
        while time.time() < deadline:
            if is_done(message := self.receive()):
                return message

    def call(self, method, **params):
        sent = self.send(method, **params)
        return self.wait_for(lambda message: message.get("id") == sent)["result"]

    def open(self, address):
        self.call("Page.navigate", url=address)
        self.is_loaded = False
        assert self.wait_for(lambda _: self.is_loaded) is not None, "it never loaded"

    def evaluate(self, function, *arguments):
        """Calls a JavaScript function in the open page, and returns its result."""
        answer = self.call(
            "Runtime.evaluate", expression=f"({function})(...{json.dumps(arguments)})", returnByValue=True
        )
        assert "exceptionDetails" not in answer, answer
        return answer["result"]["value"]

    def screenshot(self):
        """It's encoded as the recorded frames are, so that the same pixels give the same text."""
        return self.call("Page.captureScreenshot", optimizeForSpeed=True)["data"]

    def record(self):
        self.open("about:blank")
        self.frames = []
        self.call("Page.startScreencast", format="png")


class Race:
    """Has the pixels of some moments of a race, which are those that have to play, in this order."""

    def __init__(self, browser, maze, options, moments, page=saved):
        self.browser, self.maze, self.options = browser, maze, options
        self.moments, self.stills = list(moments), {}
        for moment in self.moments:
            browser.open(page(self.draw(f"--at {moment}")))
            self.stills[browser.screenshot()] = moment

    def draw(self, options=""):
        return draw(self.maze, f"{self.options} {options}")

    def play(self, address):
        """Returns what was shown until the last of the moments, each with the time it appeared."""
        browser, shown = self.browser, []
        browser.record()
        browser.open(address)
        browser.wait_for(lambda _: self.moments[-1] in self.painted(), seconds=60)
        browser.call("Page.stopScreencast")
        for (time, _), moment in zip(browser.frames, self.painted()):
            if not shown or moment != shown[-1][0]:
                shown.append((moment, time))
            if moment == self.moments[-1]:
                break
        return shown

    def painted(self):
        names = {self.browser.blank: "blank", **self.stills}
        return [names.get(pixels, "another") for _, pixels in self.browser.frames]

    def check(self, shown, paused_tick, pause):
        order, times = zip(*shown)
        assert list(order) in (self.moments, ["blank", *self.moments]), order
        if paused_tick in self.moments[:-1]:
            paused = order.index(paused_tick)
            assert times[paused + 1] - times[paused] >= pause, shown
