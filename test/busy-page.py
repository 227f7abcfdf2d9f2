#!/usr/bin/env python3
"""A busy page hears many moves as one event, which never happens in a page test."""
import math
import random
import sys
import unittest

sys.dont_write_bytecode = True
from support.player import PlayerTest, stroke


def scribble(seed):
    """It has 120 corners, and is about 400 cells long."""
    dice = random.Random(seed)
    x, y, heading, corners = 50, 50, 0, []
    while len(corners) < 120:
        heading += dice.uniform(-1.5, 1.5)
        step = x + 3.4 * math.cos(heading), y + 3.4 * math.sin(heading)
        if all(2 < along < 98 for along in step):
            x, y = step
            corners.append(step)
    return stroke(("gold", "red", "blue")[seed % 3], corners, fold="eight")


def ring(moves):
    angles = [math.tau * move / moves for move in range(moves + 1)]
    return [(50 + 35 * math.sin(angle), 50 - 35 * math.cos(angle)) for angle in angles]


def distance(point, start, end):
    point, start, end = (complex(*it) for it in (point, start, end))
    share = ((point - start) / (end - start)).real if end != start else 0
    return abs(start + (end - start) * min(max(share, 0), 1) - point)


# It's 480 cells long, so its last corner can be pulled only 20 more.
long_zigzag = stroke("red", [(5, 10), (95, 10), (5, 10), (95, 10), (5, 10), (95, 10), (95, 40)], fold="single")

# Each has the guide that's picked first, if any, and the hand's path in cells.
gestures = {
    "a ring": (None, ring(40)),
    "a zigzag": (None, [(10 + 8 * turn, 30 + 20 * (turn % 2)) for turn in range(10)]),
    "a move out and nearly back": (long_zigzag, [(30, 70), (30, 80), (30, 75), (30, 70.3)]),
    "a bend that runs out of cord": (long_zigzag, [(95, 40 + 5 * step) for step in range(9)]),
}


class BusyPage(PlayerTest):
    def test_a_ring_drawn_just_after_undo_is_the_ring_drawn_after_a_pause(self):
        player = self.open(panel="free", strokes=[scribble(seed) for seed in range(7)])
        spots, undo = player.spots_of(ring(120)), player.spot("[aria-label=Undo]")
        player.press(".drawing")
        laid = []
        for pause in (0.3, 6):
            player.pause(3)
            player.settle()
            player.act("down", undo)
            player.act("up", undo)
            player.pause(pause)
            player.drag(spots, seconds=1)
            laid.append(player.guides()[7])
        self.assertEqual(*laid)
        for point in ring(720):
            self.assertLessEqual(min(distance(point, *run) for run in zip(laid[0], laid[0][1:])), 0.5)

    def test_any_gesture_gives_the_same_guide_on_a_frozen_page_as_on_one_that_keeps_up(self):
        for has_touch in (False, True):
            for name, (picked, path) in gestures.items():
                with self.subTest(name, has_touch=has_touch):
                    strokes = [picked] if picked else []
                    player = self.open(panel="free", strokes=strokes, has_touch=has_touch)
                    self.assertEqual(*(self.outcome(player, path, is_frozen) for is_frozen in (False, True)))

    def outcome(self, player, path, is_frozen):
        before = player.guides()
        player.evaluate("document.querySelector('.slots button')?.click()")
        player.settle()
        first, *rest = player.spots_of(path)
        player.act("down", first, waits=True)
        if is_frozen:
            player.freeze(0.5)
        for spot in rest:
            player.act("move", spot, waits=not is_frozen)
        player.act("up", rest[-1], waits=True)
        after = player.guides()
        player.evaluate("document.querySelector('[aria-label=Undo]').click()")
        self.assertNotEqual(after, before)
        return after


if __name__ == "__main__":
    unittest.main()
