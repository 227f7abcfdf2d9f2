#!/usr/bin/env python3
"""A busy page hears the clicks of a finger's taps only after all of its later touches."""
import sys
import unittest

sys.dont_write_bytecode = True
from support.player import PlayerTest, first_try

gold_picture = ".slots > :nth-child(2)"
larger, done = ".picked-buttons > :first-child", ".picked-buttons > :last-child"


def tap(selector, y=50):
    return lambda player: [player.spot(selector, 50, y)]


def line(player):
    return player.spots_of([(20, 20), (30, 25), (40, 20)])


def other_line(player):
    return player.spots_of([(70, 70), (80, 60)])


def slip_above_larger(player):
    x, y = player.spot(larger, 50, 5)
    return [(x, y - 25), (x + 20, y - 25)]


# Each step is a pause in seconds, and then the finger's path.
errands = {
    "a paper before each line":
        [(0, tap("[aria-label=Gold]")), (0.2, line), (0.1, tap("[aria-label=Blue]")), (0.2, other_line)],
    "Undo between two lines": [(0, line), (0.1, tap("[aria-label=Undo]")), (0.2, other_line)],
    "a move between a pick and Done":
        [(0, tap(gold_picture)), (0.2, line), (0.1, tap(done)), (0.2, other_line)],
    "a double tap that strays to the panel":
        [(0, tap(gold_picture)), (0.2, tap(larger, y=5)), (0.2, slip_above_larger)],
}


class LateTaps(PlayerTest):
    def test_taps_and_drags_do_the_same_on_a_frozen_page_as_on_one_that_keeps_up(self):
        for name, steps in errands.items():
            with self.subTest(name):
                idle, frozen = (self.open(size=(600, 1400), has_touch=True) for _ in range(2))
                paths = []
                for pause, step in steps:
                    paths.append(step(idle))
                    idle.pause(pause)
                    idle.drag(paths[-1])
                    idle.settle(keeps_time=True)

                frozen.settle()
                frozen.freeze(1.2)
                for (pause, _), path in zip(steps, paths):
                    frozen.pause(pause)
                    frozen.drag(path, waits=False)
                frozen.pause(1.5)
                self.assertEqual((frozen.guides(), frozen.papers()), (idle.guides(), idle.papers()))

    def test_two_undos_and_a_dot_on_a_frozen_page_come_in_order_by_mouse_or_finger(self):
        for has_touch in (False, True):
            with self.subTest(has_touch=has_touch):
                player = self.open(strokes=[], size=(1366, 900))
                for guide in first_try:
                    player.press(f"[aria-label={guide['paper'].title()}]")
                    player.drag(player.spots_of([(it["x"] / 2, it["y"] / 2) for it in guide["points"]]))
                    player.pause(0.7)
                player.use_screen((1366, 900), has_touch)
                self.assertEqual(player.text(".cells"), "7,290 of 10,000 cells")

                undo, dot = player.spot("[aria-label=Undo]"), player.spot(".drawing", 30, 30)
                player.freeze(1.5)
                for spot in (undo, undo, dot):
                    player.drag([spot], waits=False)
                    player.pause(0.35)
                player.pause(1.5)
                self.assertEqual(player.guides()[2:], [[(30, 30)]])
                self.assertEqual(player.papers(), ["Pick guide 1, Red", "Pick guide 2, Gold", "Pick guide 3, Blue"])
                self.assertEqual(player.text(".cells"), "3,862 of 10,000 cells")

    def test_a_run_on_larger_counts_the_same_whenever_the_page_freezes(self):
        for taps_before in (0, 1):
            with self.subTest(taps_before=taps_before):
                player = self.open(size=(390, 664), has_touch=True)
                player.evaluate("scrollTo(0, 9999); scrollBy(0, -65)")
                player.settle()
                spot = player.spot(gold_picture)
                for taps in range(5):
                    if taps == taps_before:
                        player.freeze(2)
                    player.drag([spot], waits=False)
                    player.pause(0.4)
                player.pause(1)
                self.assertEqual(player.guides()[1], [(53, 37.5), (54, 6)])


if __name__ == "__main__":
    unittest.main()
