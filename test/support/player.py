"""A player at the built site, whose hand keeps its own time however slow the machine is."""
import base64
import functools
import json
import os
import pathlib
import subprocess
import tempfile
import time
import unittest
import zlib

from .chromium import Browser, Tab, serve


@functools.cache
def site():
    """The site's address. `stet test --scripts` has built it, and a script that's run by hand builds it here."""
    if "SITE" in os.environ:
        return serve(os.environ["SITE"])
    project = pathlib.Path(__file__).resolve().parents[2]
    subprocess.run(["stet", "build"], cwd=project, check=True)
    return serve(project / "site/tmp/site")


def stroke(paper, corners, fold="five"):
    """The corners are in cells."""
    return dict(paper=paper, fold=fold, points=[dict(x=round(2 * x), y=round(2 * y)) for x, y in corners])


first_try = [
    stroke("red", [(50, 50)]),
    stroke("gold", [(53, 39), (54, 12)]),
    stroke("aqua", [(58, 1.5), (95, 29.5)]),
    stroke("blue", [(77, 15), (85, 15)]),
]


class Player(Tab):
    """A spot is in pixels from the window's top left corner."""

    def __init__(self, browser, query, size=(1366, 768), has_touch=False, **how):
        super().__init__(browser, f"{site()}/?{query}", **how)
        self.use_screen(size, has_touch)

    def use_screen(self, size, has_touch):
        """On a touch screen the hand is a finger, and otherwise it's a mouse."""
        self.has_touch = has_touch
        self.call("Emulation.setDeviceMetricsOverride", width=size[0], height=size[1],
                  deviceScaleFactor=1, mobile=has_touch)
        self.call("Emulation.setTouchEmulationEnabled", enabled=has_touch)
        self.settle()

    def settle(self, keeps_time=False):
        """Waits until the page has dealt with all that the hand has done, which may count as a pause."""
        deadline = time.time() + 60
        while not self.evaluate("document.querySelector('main') != null"):
            assert time.time() < deadline, "the page never came"
            time.sleep(0.05)
        for _ in range(3):
            self.call("Runtime.evaluate", expression="new Promise(requestAnimationFrame)", awaitPromise=True)
        if not keeps_time:
            self.now = time.time()

    def pause(self, seconds):
        self.now += seconds
        time.sleep(max(0, self.now - time.time()))

    def freeze(self, seconds):
        """Keeps the page busy from now on, while the hand goes on."""
        spin = f"for (const end = Date.now() + {seconds * 1000}; Date.now() < end; );"
        self.browser.send("Runtime.evaluate", dict(expression=spin), **self.session)
        time.sleep(0.1)

    def spot(self, selector, x=50, y=50):
        """The position is in hundredths of the element's size."""
        box = self.evaluate(f"document.querySelector({selector!r}).getBoundingClientRect().toJSON()")
        return box["x"] + box["width"] * x / 100, box["y"] + box["height"] * y / 100

    def spots_of(self, positions):
        """The positions are in cells of the panel."""
        (left, top), (right, _) = self.spot(".drawing", 0, 0), self.spot(".drawing", 100, 0)
        return [(left + x * (right - left) / 100, top + y * (right - left) / 100) for x, y in positions]

    def act(self, step, spot, count=1, waits=False):
        """The step is down, move or up. Like a hand, this needn't wait for the page to hear it."""
        x, y = spot
        if self.has_touch:
            method = "Input.dispatchTouchEvent"
            event = dict(type=dict(down="touchStart", move="touchMove", up="touchEnd")[step],
                         touchPoints=[] if step == "up" else [dict(x=x, y=y)])
        else:
            method = "Input.dispatchMouseEvent"
            event = dict(type=dict(down="mousePressed", move="mouseMoved", up="mouseReleased")[step],
                         x=x, y=y, button="left", clickCount=0 if step == "move" else count)
        event["timestamp"] = self.now
        (self.browser.call if waits else self.browser.send)(method, event, **self.session)

    def drag(self, spots, count=1, seconds=0, waits=True):
        """`count` is how many clicks in a row the browser makes it."""
        self.act("down", spots[0], count)
        for spot in spots[1:]:
            self.pause(seconds / (len(spots) - 1))
            self.act("move", spot)
        self.act("up", spots[-1], count, waits)

    def press(self, selector, x=50, y=50):
        """Clicks or taps. The position is in hundredths of the element's size."""
        self.drag([self.spot(selector, x, y)])

    def press_keys(self, *keys, modifiers=0):
        for key in keys:
            for step in ("keyDown", "keyUp"):
                self.call("Input.dispatchKeyEvent", type=step, key=key, modifiers=modifiers,
                          windowsVirtualKeyCode=27 if key == "Escape" else 0)

    def guides(self):
        """The corners of each guide's stroke, in cells, as its picture shows them."""
        self.settle()
        paths = self.evaluate("[...document.querySelectorAll('.slots path')].map(it => it.getAttribute('d'))")
        return [[tuple(map(float, corner.split(","))) for corner in path[1:].split("h")[0].split()]
                for path in paths]

    def papers(self):
        return self.evaluate("[...document.querySelectorAll('.slots button')].map(it => it.ariaLabel)")

    def picture(self, selector, margin=0):
        """What the screen shows of an element and around it, as rows of (red, green, blue)."""
        (left, top), (right, bottom) = self.spot(selector, 0, 0), self.spot(selector, 100, 100)
        left, top, right, bottom = (round(edge) for edge in (left, top, right, bottom))
        clip = dict(x=left - margin, y=top - margin, width=right - left + 2 * margin,
                    height=bottom - top + 2 * margin, scale=1)
        return pixels_of(base64.b64decode(self.call("Page.captureScreenshot", clip=clip)["data"]))


def pixels_of(png):
    width, size = int.from_bytes(png[16:20], "big"), {2: 3, 6: 4}[png[25]]
    packed, at = b"", 8
    while at < len(png):
        length = int.from_bytes(png[at:at + 4], "big")
        if png[at + 4:at + 8] == b"IDAT":
            packed += png[at + 8:at + 8 + length]
        at += length + 12

    # Each byte is kept as its difference from a guess, which the row's first byte chooses.
    data, stride = zlib.decompress(packed), width * size + 1
    rows, above = [], [0] * (stride - 1 + size)
    for start in range(0, len(data), stride):
        row = [0] * size
        for index, byte in enumerate(data[start + 1:start + stride]):
            left, up, corner = row[index], above[index + size], above[index]
            nearest = min((left, up, corner), key=lambda it: abs(left + up - corner - it))
            row.append((byte + (0, left, up, (left + up) // 2, nearest)[data[start]]) % 256)
        rows.append([tuple(row[index:index + 3]) for index in range(size, len(row), size)])
        above = row
    return rows


class PlayerTest(unittest.TestCase):
    def new_browser(self):
        """It has nothing saved, and lasts until the test ends."""
        profile = tempfile.TemporaryDirectory(ignore_cleanup_errors=True)
        self.addCleanup(profile.cleanup)
        browser = Browser(profile.name)
        self.addCleanup(browser.kill)
        return browser

    def open(self, panel=1, strokes=first_try, **screen):
        """Opens a panel that has these guides, in a new browser."""
        saved = json.dumps(json.dumps(dict(strokes=strokes)))
        prelude = f"localStorage['panel-{panel}'] = {saved}"
        return Player(self.new_browser(), f"panel={panel}", prelude=prelude, **screen)
