#!/usr/bin/env python3
"""The papers in high contrast, which a page test can't turn on."""
import sys
import unittest

sys.dont_write_bytecode = True
from support.player import PlayerTest

colors = dict(Gold="ffc61a", Orange="ff7a1a", Red="e8202e", Pink="ff4fa3", Purple="7d35d6", Blue="1f55e0",
              Aqua="12c9d6", Green="2db84a", White="fff6e6", Black="2b2733")


def color_of(paper):
    return tuple(bytes.fromhex(colors[paper]))


class ForcedColors(PlayerTest):
    def open_forced(self, scheme, **how):
        player = self.open(size=(1366, 900), **how)
        features = {"forced-colors": "active", "prefers-color-scheme": scheme, "prefers-reduced-motion": "reduce"}
        player.call("Emulation.setEmulatedMedia",
                    features=[dict(name=name, value=value) for name, value in features.items()])
        player.settle()
        return player

    def test_the_first_panel_shows_its_four_papers(self):
        player = self.open_forced("dark")
        for paper in ("Red", "Gold", "Aqua", "Blue"):
            self.assertEqual(player.picture(f"[aria-label={paper}]")[10][20], color_of(paper), paper)


if __name__ == "__main__":
    unittest.main()
