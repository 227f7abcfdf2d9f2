#!/usr/bin/env python3
"""Tries the built site in ways that a page test can't, such as by killing the browser."""
import pathlib
import sys
import unittest

sys.dont_write_bytecode = True
sys.path.append(str(pathlib.Path(__file__).resolve().parent.parent / "test"))
from support.chromium import Tab
from support.player import Player, PlayerTest

# This keeps the loudest sample that the page has sent to the speakers, where 1 would be clipped.
microphone = """
  window.loudest = 0;
  const connect = AudioNode.prototype.connect, samples = new Float32Array(2048);
  let meter;
  AudioNode.prototype.connect = function (to) {
    if (to instanceof AudioDestinationNode) connect.call(this, meter ??= to.context.createAnalyser());
    return connect.call(this, to);
  };
  setInterval(() => {
    meter?.getFloatTimeDomainData(samples);
    loudest = Math.max(loudest, ...samples.map(Math.abs));
  }, 20);
"""


class RealBrowser(PlayerTest):
    def setUp(self):
        self.browser = self.new_browser()

    def test_guides_and_the_best_score_outlast_a_killed_browser(self):
        player = Player(self.browser, "panel=1")
        for index in range(6):
            player.press(".drawing", 10 + 10 * index, 20)
            player.pause(2)
        player.press(".join")
        player.pause(2)
        best = player.text(".percent")

        self.browser.kill()
        self.browser.start()
        self.assertEqual(Player(self.browser, "panel=1").text(".guides h2"), "Guides 6 of 8")
        self.assertEqual(Player(self.browser, "").text(".best"), best)

    def test_a_parade_in_a_slow_tab_erases_no_guide(self):
        workshop = Player(self.browser, "panel=1")
        workshop.press(".drawing", 50, 50)

        # This tab takes a second over each change that it hears of, as it would with long guides.
        dawdle = "onstorage = () => { for (const end = Date.now() + 1000; Date.now() < end; ); }"
        parade = Player(self.browser, "panel=1&parade", prelude=dawdle)
        parade.pause(3)
        self.assertEqual(parade.text(".award"), "A good rush")

        # The first dot raises the score, and the second is drawn while the parade is judging that.
        workshop.settle()
        workshop.press("[aria-label=Gold]")
        workshop.press(".drawing", 50, 30)
        workshop.pause(0.3)
        workshop.press(".drawing", 50, 10)
        workshop.pause(6)
        self.assertEqual(workshop.text(".guides h2"), "Guides 3 of 8")

    def test_a_line_that_the_keys_began_waits_while_another_tab_is_shown(self):
        player = Player(self.browser, "panel=1", has_own_window=False)
        player.evaluate("document.querySelector('.drawing').focus()")
        player.press_keys(" ", "ArrowDown", " ", "ArrowLeft", " ")
        Tab(self.browser, "about:blank", has_own_window=False).call("Page.bringToFront")
        player.pause(3)
        player.call("Page.bringToFront")
        player.pause(1)
        player.press_keys("Enter")
        self.assertEqual(player.guides(), [[(50, 50), (50, 52), (48, 52)]])

    def test_quick_taps_all_count_on_smaller_and_count_once_on_remove(self):
        player = Player(self.browser, "panel=1", size=(390, 1100), has_touch=True)
        for x in (10, 20):
            player.press(".drawing", x, 50)
        self.tap_quickly(player, ".slots > *", 1)
        self.tap_quickly(player, ".picked-buttons > :nth-child(2)", 5)
        self.assertEqual(player.guides(), [[(18.5, 50)], [(20, 50)]])
        self.tap_quickly(player, ".picked-buttons > :nth-child(3)", 3)
        self.assertEqual(player.text(".guides h2"), "Guides 1 of 8")
        self.assertEqual(player.text(".papers span"), "Red")

    def tap_quickly(self, player, selector, times):
        """The taps are all in one spot, with a second's pause before and after."""
        player.pause(1)
        spot = player.spot(selector)
        for _ in range(times):
            player.drag([spot])
            player.pause(0.05)
        player.pause(1)

    def test_the_keys_that_zoom_are_left_to_the_browser(self):
        listen = "window.heard = []; addEventListener('keydown', event => heard.push(event), true)"
        player = Player(self.browser, "panel=1", prelude=listen)
        for selector in (".drawing", ".slots > *"):
            player.press(selector, 20, 50)
        control, command, shift = 2, 4, 8
        for modifiers in (control, command, control + shift, command + shift, 0):
            player.press_keys(*"+=-", modifiers=modifiers)
        self.assertEqual(player.evaluate("heard.map(event => event.defaultPrevented)"),
                         [False] * 12 + [True] * 3)

    def test_the_drums_sound_after_any_press_however_the_parade_was_reached(self):
        Player(self.browser, "panel=1").press(".drawing")
        ways = {
            "by its button": ("", lambda player: player.press(".join")),
            "by its address, then a click": ("&parade", lambda player: player.press(".dancer")),
            "by its address, then keys": ("&parade", lambda player: player.press_keys("Escape", "a")),
            "by its address, then hushed and played":
                ("&parade", lambda player: [player.press(".choices > :last-child") for _ in range(2)]),
        }
        for way, (query, press) in ways.items():
            with self.subTest(way):
                player = Player(self.browser, "panel=1" + query, prelude=microphone)

                # By then the browser has held the sound back.
                player.pause(3)
                press(player)
                player.pause(3)
                button, loudest = player.text(".choices > :last-child"), player.evaluate("loudest")
                player.call("Page.close")
                self.assertEqual(button, "Hush the drums")
                self.assertTrue(0.1 < loudest < 1, loudest)


if __name__ == "__main__":
    unittest.main()
