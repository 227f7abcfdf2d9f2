#!/usr/bin/env python3
"""Undo stays under the mouse when the scroll bar goes, which a page test can't choose to have."""
import sys
import unittest

sys.dont_write_bytecode = True
from support.player import PlayerTest

gold = ".slots > :nth-child(2)"


class SteadyUndo(PlayerTest):
    def test_undo_stays_put_when_a_step_takes_the_scroll_bar_away(self):
        player = self.open()
        has_scroll_bar = "document.documentElement.clientWidth < innerWidth"
        for target in (".drawing", gold):
            player.press(target)
            player.pause(0.7)
        player.evaluate("scrollTo(0, 0)")
        self.assertTrue(player.evaluate(has_scroll_bar))
        spot = player.spot("[aria-label=Undo]")
        player.drag([spot])
        self.assertEqual(len(player.guides()), 4)
        self.assertFalse(player.evaluate(has_scroll_bar))
        self.assertEqual(player.spot("[aria-label=Undo]"), spot)


if __name__ == "__main__":
    unittest.main()
