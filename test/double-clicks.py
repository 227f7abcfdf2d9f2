#!/usr/bin/env python3
"""Runs of clicks, with click counts that a page test can't choose."""
import sys
import unittest

sys.dont_write_bytecode = True
from support.player import PlayerTest

gold = ".slots > :nth-child(2)"
how_to_play = "[aria-label='How to play']"


class DoubleClicks(PlayerTest):
    def test_a_slow_second_click_neither_draws_nor_moves_a_guide(self):
        for is_picked in (False, True):
            with self.subTest(is_picked=is_picked):
                player = self.open()
                before = player.guides()
                x, y = player.spot(".drawing", 10, 40)
                for control in [gold] * is_picked + [how_to_play]:
                    player.press(control)
                    player.pause(0.7)
                player.drag([(x, y)])
                player.pause(0.9)
                player.drag([(x, y), (x + 20, y)], count=2)
                self.assertEqual(player.guides(), before)

                # The third is a press of its own.
                player.drag([(x, y), (x + 20, y)], count=3)
                self.assertNotEqual(player.guides(), before)

    def test_a_double_click_that_opens_the_help_leaves_it_open(self):
        for pause, count in ((0.1, 2), (0.55, 1), (0.9, 2)):
            with self.subTest(pause=pause):
                player = self.open()
                spot = player.spot(how_to_play)
                player.drag([spot])
                player.pause(pause)
                player.drag([spot], count=count)
                player.settle()
                self.assertEqual(player.text("dialog[open] h1"), "How to play")

    def test_a_run_on_larger_counts_however_the_browser_numbers_it(self):
        for counts in ((1, 2, 3, 4), (2, 3, 4, 5)):
            with self.subTest(counts=counts):
                player = self.open(panel="free", size=(1366, 700))
                x, y = player.spot(gold, 50, 85)
                player.drag([(x, y)])
                for pause, count in zip((0.4, 0.4, 0.3, 0.3), counts):
                    player.pause(pause)
                    player.drag([(x, y + 25)], count=count)
                self.assertEqual(player.guides()[1], [(53, 37.5), (54, 6)])


if __name__ == "__main__":
    unittest.main()
