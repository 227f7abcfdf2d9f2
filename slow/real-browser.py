#!/usr/bin/env python3
"""Tries the built site in ways that a page test can't, such as by killing the browser."""
import pathlib
import subprocess
import sys
import tempfile
import time
import unittest

project = pathlib.Path(__file__).resolve().parent.parent

sys.dont_write_bytecode = True
sys.path.append(str(project / "test"))
from support.chromium import Browser, Tab, serve

# This keeps the loudest sample that the page has sent to the speakers, where 1 would be clipped.
microphone = """
  window.loudest = 0;
  const connect = AudioNode.prototype.connect, samples = new Float32Array(2048);
  let meter;
  AudioNode.prototype.connect = function (to) {
    if (to instanceof AudioDestinationNode) connect.call(this, meter ??= to.context.createAnalyser());
    return connect.call(this, to);
  };
  setInterval(() => {
    meter?.getFloatTimeDomainData(samples);
    loudest = Math.max(loudest, ...samples.map(Math.abs));
  }, 20);
"""


class RealBrowser(unittest.TestCase):
    @classmethod
    def setUpClass(cls):
        subprocess.run(["stet", "build"], cwd=project, check=True)
        cls.panel = serve(project / "site/tmp/site") + "/?panel=1"

    def setUp(self):
        profile = tempfile.TemporaryDirectory(ignore_cleanup_errors=True)
        self.addCleanup(profile.cleanup)
        self.browser = Browser(profile.name)
        self.addCleanup(self.browser.kill)

    def test_guides_and_the_best_score_outlast_a_killed_browser(self):
        tab = Tab(self.browser, self.panel)
        for index in range(6):
            tab.click(".drawing", 10 + 10 * index, 20)
            time.sleep(2)
        tab.click(".join")
        time.sleep(2)
        best = tab.text(".percent")

        self.browser.kill()
        self.browser.start()
        self.assertEqual(Tab(self.browser, self.panel).text(".guides h2"), "Guides 6 of 8")
        self.assertEqual(Tab(self.browser, self.panel.removesuffix("panel=1")).text(".best"), best)

    def test_a_parade_in_a_slow_tab_erases_no_guide(self):
        workshop = Tab(self.browser, self.panel)
        workshop.click(".drawing", 50, 50)

        # This tab takes a second over each change that it hears of, as it would with long guides.
        dawdle = "onstorage = () => { for (const end = Date.now() + 1000; Date.now() < end; ); }"
        Tab(self.browser, self.panel + "&parade", prelude=dawdle)

        # The first dot raises the score, and the second is drawn while the parade is judging that.
        workshop.click("[aria-label=Gold]")
        workshop.click(".drawing", 50, 30)
        time.sleep(0.3)
        workshop.click(".drawing", 50, 10)
        time.sleep(6)
        self.assertEqual(workshop.text(".guides h2"), "Guides 3 of 8")

    def test_a_line_that_the_keys_began_waits_while_another_tab_is_shown(self):
        tab = Tab(self.browser, self.panel, has_own_window=False)
        tab.evaluate("document.querySelector('.drawing').focus()")
        tab.press(" ", "ArrowDown", " ", "ArrowLeft", " ")
        Tab(self.browser, "about:blank", has_own_window=False).call("Page.bringToFront")
        tab.call("Page.bringToFront")
        time.sleep(1)
        tab.press("Enter")
        laid = tab.evaluate("document.querySelector('.slots path').getAttribute('d')")
        self.assertEqual(laid.split("h")[0], "M50.0,50.0 50.0,52.0 48.0,52.0")

    def test_quick_taps_all_count_on_smaller_and_count_once_on_remove(self):
        tab = Tab(self.browser, self.panel)
        for x in (10, 20):
            tab.click(".drawing", x, 50)
        tab.call("Emulation.setDeviceMetricsOverride", width=390, height=1100, deviceScaleFactor=1,
                 mobile=True)
        tab.call("Emulation.setTouchEmulationEnabled", enabled=True)
        for selector, times in ((".slots > *", 1), (".picked-buttons > :nth-child(2)", 5)):
            time.sleep(1)
            tab.tap(selector, times)
        time.sleep(1)
        self.assertEqual(tab.evaluate("document.querySelector('.handle').cx.baseVal.value"), 18.5)
        tab.tap(".picked-buttons > :nth-child(3)", 3)
        time.sleep(1)
        self.assertEqual(tab.text(".guides h2"), "Guides 1 of 8")
        self.assertEqual(tab.text(".papers span"), "Red")

    def test_the_keys_that_zoom_are_left_to_the_browser(self):
        listen = "window.heard = []; addEventListener('keydown', event => heard.push(event), true)"
        tab = Tab(self.browser, self.panel, prelude=listen)
        for selector in (".drawing", ".slots > *"):
            tab.click(selector, 20, 50)
        control, command, shift = 2, 4, 8
        for modifiers in (control, command, control + shift, command + shift, 0):
            for key in "+=-":
                tab.call("Input.dispatchKeyEvent", type="keyDown", key=key, modifiers=modifiers)
        self.assertEqual(tab.evaluate("heard.map(event => event.defaultPrevented)"),
                         [False] * 12 + [True] * 3)

    def test_the_drums_sound_after_any_press_however_the_parade_was_reached(self):
        Tab(self.browser, self.panel).click(".drawing")
        ways = {
            "by its button": ("", lambda tab: tab.click(".join")),
            "by its address, then a click": ("&parade", lambda tab: tab.click(".dancer")),
            "by its address, then keys": ("&parade", lambda tab: tab.press("Escape", "a")),
            "by its address, then hushed and played":
                ("&parade", lambda tab: [tab.click(".choices > :last-child") for _ in range(2)]),
        }
        for way, (query, press) in ways.items():
            with self.subTest(way):
                tab = Tab(self.browser, self.panel + query, prelude=microphone)
                press(tab)
                time.sleep(3)
                button, loudest = tab.text(".choices > :last-child"), tab.evaluate("loudest")
                tab.call("Page.close")
                self.assertEqual(button, "Hush the drums")
                self.assertTrue(0.1 < loudest < 1, loudest)


if __name__ == "__main__":
    unittest.main()
