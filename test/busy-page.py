#!/usr/bin/env python3
"""A busy page hears many moves as one event, which never happens in a page test."""
import math
import random
import sys
import unittest

sys.dont_write_bytecode = True
from support.player import PlayerTest, stroke


def scribble(seed):
    """It has 120 corners, and is about 400 cells long."""
    dice = random.Random(seed)
    x, y, heading, corners = 50, 50, 0, []
    while len(corners) < 120:
        heading += dice.uniform(-1.5, 1.5)
        step = x + 3.4 * math.cos(heading), y + 3.4 * math.sin(heading)
        if all(2 < along < 98 for along in step):
            x, y = step
            corners.append(step)
    return stroke(("gold", "red", "blue")[seed % 3], corners, fold="eight")


def ring(moves):
    angles = [math.tau * move / moves for move in range(moves + 1)]
    return [(50 + 35 * math.sin(angle), 50 - 35 * math.cos(angle)) for angle in angles]


def distance(point, start, end):
    point, start, end = (complex(*it) for it in (point, start, end))
    share = ((point - start) / (end - start)).real if end != start else 0
    return abs(start + (end - start) * min(max(share, 0), 1) - point)


class BusyPage(PlayerTest):
    def test_a_ring_drawn_just_after_undo_is_the_ring_drawn_after_a_pause(self):
        player = self.open(panel="free", strokes=[scribble(seed) for seed in range(7)])
        spots, undo = player.spots_of(ring(120)), player.spot("[aria-label=Undo]")
        player.drag([player.spot(".drawing")])
        laid = []
        for pause in (0.3, 6):
            player.pause(3)
            player.settle()
            player.act("down", undo)
            player.act("up", undo)
            player.pause(pause)
            player.drag(spots, seconds=1)
            laid.append(player.guides()[7])
        self.assertEqual(*laid)
        for point in ring(720):
            self.assertLessEqual(min(distance(point, *run) for run in zip(laid[0], laid[0][1:])), 0.5)


if __name__ == "__main__":
    unittest.main()
