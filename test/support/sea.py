"""Opens the built page in Chromium, for what a page test can't see or do."""
import contextlib
import functools
import http.server
import json
import math
import os
import pathlib
import shutil
import subprocess
import tempfile
import threading
import time

RECORDER = pathlib.Path(__file__).with_name("recorder.js").read_text()

WINDOWS = [(320, 568), (390, 664), (568, 320), (844, 390), (768, 1024), (960, 639), (970, 1000),
           (1280, 800)]

BLUE_PILL = "#6ff5ea"

# These put a partial group in each seat that can have one, both lying flat and standing upright.
PARTIAL_IN_EACH_SEAT = [seat * size + size * 8 // 9 for size in (10**13, 10**14) for seat in range(1, 10)]


class Sea:
    """A tab with reduced motion, so that every frame of a view is the same."""

    def __init__(self, chromium, address):
        self.chromium, self.address = chromium, address
        self.unread, self.last_id, self.session = b"", 0, None
        tab = self.call("Target.createTarget", url="about:blank")["targetId"]
        self.session = self.call("Target.attachToTarget", targetId=tab, flatten=True)["sessionId"]
        self.call("Page.enable")
        self.call("Page.addScriptToEvaluateOnNewDocument", source=RECORDER)
        calm = {"name": "prefers-reduced-motion", "value": "reduce"}
        self.call("Emulation.setEmulatedMedia", features=[calm])
        self.visit("/")
        self.resize(1280, 800)

    def call(self, method, **params):
        """Sends one command of the DevTools protocol, and waits for its answer."""
        self.last_id += 1
        command = {"id": self.last_id, "method": method, "params": params}
        if not method.startswith(("Browser.", "Target.")):
            command["sessionId"] = self.session
        self.chromium.stdin.write(json.dumps(command).encode() + b"\0")
        self.chromium.stdin.flush()
        while True:
            while b"\0" not in self.unread:
                more = self.chromium.stdout.read1()
                assert more, "Chromium has gone"
                self.unread += more
            text, self.unread = self.unread.split(b"\0", 1)
            answer = json.loads(text)
            if answer.get("id") == self.last_id:
                assert "error" not in answer, answer
                return answer["result"]

    def run(self, code):
        answer = self.call("Runtime.evaluate", expression=code, returnByValue=True, awaitPromise=True)
        assert "exceptionDetails" not in answer, answer
        return answer["result"].get("value")

    def wait_for(self, condition):
        deadline = time.monotonic() + 60
        while not self.run(condition):
            assert time.monotonic() < deadline, f"never true: {condition}"
            time.sleep(0.02)

    def settle(self):
        self.wait_for("!!document.querySelector('.caption:not([aria-busy=true])')")
        for _ in range(3):
            self.run("new Promise(requestAnimationFrame)")

    def resize(self, width, height):
        self.call("Emulation.setDeviceMetricsOverride",
                  width=width, height=height, deviceScaleFactor=1, mobile=False)
        self.settle()

    def set_touch(self, has_touch):
        """A touch screen gets larger text."""
        self.call("Emulation.setTouchEmulationEnabled", enabled=has_touch)

    def visit(self, path):
        self.call("Page.navigate", url=self.address + path)
        self.settle()

    def show(self, *counts):
        """Makes a tour of these quantities, and goes to its last stop."""
        saved = json.dumps([{"count": count, "what": ""} for count in counts])
        self.run(f"localStorage.setItem('quantities', '{saved}')")
        self.visit("/")
        self.run("document.querySelector('.stops li:last-child .stop').click()")
        self.wait_for_swarm(max(counts))

    def wait_for_swarm(self, count):
        self.wait_for(f"document.querySelector('.figure').textContent == '{count:,}'")
        self.settle()

    def go_to(self, count):
        self.run(f"document.getElementById('stop-{count}').click()")
        self.wait_for_swarm(count)

    def press(self, name):
        self.run(f"""[...document.querySelectorAll("button")]
          .find(button => (button.ariaLabel ?? button.textContent) == {name!r}).click()""")
        self.run("new Promise(requestAnimationFrame)")
        self.settle()

    def dive(self, number):
        self.run("document.querySelector('.dive input').focus()")
        self.call("Input.insertText", text=str(number))
        self.press("Dive")

    def tap_middle_of(self, box):
        x, y = middle(box)
        for step in ["mousePressed", "mouseReleased"]:
            self.call("Input.dispatchMouseEvent", type=step, x=x, y=y, button="left", clickCount=1)
        self.settle()

    def drag(self, across, down=0):
        """Drags the sea by this many pixels, from the middle of the porthole."""
        x, y = middle(self.porthole())
        for step, share in [("mousePressed", 0), ("mouseMoved", 0.5), ("mouseMoved", 1), ("mouseReleased", 1)]:
            self.call("Input.dispatchMouseEvent", type=step, x=x + share * across, y=y + share * down,
                      button="left", clickCount=1)
        self.settle()

    def press_left_arrow(self):
        self.run("document.getElementById('sea').focus()")
        for step in ["keyDown", "keyUp"]:
            self.call("Input.dispatchKeyEvent", type=step, key="ArrowLeft", code="ArrowLeft")
        self.settle()

    def frame(self):
        """What the latest frame drew, as recorder.js describes it."""
        return self.run("recorded.frame")

    def headline(self):
        return self.run("document.querySelector('.story h2').textContent")

    def box(self, selector):
        return self.run(f"document.querySelector({selector!r}).getBoundingClientRect().toJSON()")

    def porthole(self):
        return self.box("#porthole")

    def covers(self):
        """The boxes of all that the page puts in front of the canvas."""
        return self.run("""[...document.querySelectorAll("button, h1, h2, p, .planner")]
          .map(element => element.getBoundingClientRect().toJSON())""")

    def out_of_sight(self, boxes):
        """Those of the boxes that aren't whole on the screen and under nothing."""
        (width, height), covers = self.run("[innerWidth, innerHeight]"), self.covers()
        return [box for box in boxes
                if box["left"] < 0 or box["right"] > width or box["top"] < 0 or box["bottom"] > height
                or any(overlap(box, cover) for cover in covers)]


def middle(box):
    return (box["left"] + box["right"]) / 2, (box["top"] + box["bottom"]) / 2


def distance(box, x, y):
    return math.hypot(max(box["left"] - x, 0, x - box["right"]), max(box["top"] - y, 0, y - box["bottom"]))


def overlap(a, b):
    return (a["left"] < b["right"] and b["left"] < a["right"]
            and a["top"] < b["bottom"] and b["top"] < a["bottom"])


class QuietFiles(http.server.SimpleHTTPRequestHandler):
    def log_message(self, *_):
        pass


def find_chromium():
    named = [os.environ.get(name) for name in ("CHROME", "CHROME_PATH")]
    usual = ["chromium", "chromium-browser", "google-chrome", "chrome-headless-shell"]
    found = [path for path in named + [shutil.which(name) for name in usual] if path]
    assert found, "put Chromium on PATH, or set CHROME_PATH"
    return found[0]


@contextlib.contextmanager
def open_sea(*flags):
    files = functools.partial(QuietFiles, directory=os.environ["SITE"])
    server = http.server.ThreadingHTTPServer(("127.0.0.1", 0), files)
    threading.Thread(target=server.serve_forever, daemon=True).start()
    with tempfile.TemporaryDirectory(ignore_cleanup_errors=True) as profile:
        # Chromium takes commands on descriptor 3, answers on 4, and exits when they're closed.
        command = ["sh", "-c", 'exec "$0" "$@" 3<&0 4>&1 >/dev/null 2>&1', find_chromium(),
                   "--headless", "--no-sandbox", "--hide-scrollbars", "--remote-debugging-pipe",
                   f"--user-data-dir={profile}", *flags]
        with subprocess.Popen(command, stdin=subprocess.PIPE, stdout=subprocess.PIPE) as chromium:
            yield Sea(chromium, "http://%s:%d" % server.server_address)
