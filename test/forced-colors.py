#!/usr/bin/env python3
"""The papers in high contrast, which a page test can't turn on."""
import sys
import unittest

sys.dont_write_bytecode = True
from support.player import PlayerTest, stroke

colors = dict(Gold="ffc61a", Orange="ff7a1a", Red="e8202e", Pink="ff4fa3", Purple="7d35d6", Blue="1f55e0",
              Aqua="12c9d6", Green="2db84a", White="fff6e6", Black="2b2733")


def color_of(paper):
    return tuple(bytes.fromhex(colors[paper]))


def stands_out(color, ground):
    """Whether their contrast is at least 3 to 1, as WCAG asks of an edge or a picture."""
    def light(it):
        return 0.05 + sum(share * (part / 255) ** 2.2 for share, part in zip((0.2126, 0.7152, 0.0722), it))

    return max(light(color), light(ground)) >= 3 * min(light(color), light(ground))


class ForcedColors(PlayerTest):
    def open_forced(self, scheme, **how):
        player = self.open(size=(1366, 900), **how)
        features = {"forced-colors": "active", "prefers-color-scheme": scheme, "prefers-reduced-motion": "reduce"}
        player.call("Emulation.setEmulatedMedia",
                    features=[dict(name=name, value=value) for name, value in features.items()])
        player.settle()
        return player

    def test_the_first_panel_shows_its_four_papers(self):
        player = self.open_forced("dark")
        for paper in ("Red", "Gold", "Aqua", "Blue"):
            self.assertEqual(player.picture(f"[aria-label={paper}]")[10][20], color_of(paper), paper)

    def test_every_paper_has_its_color_and_an_edge_and_only_the_chosen_one_has_a_ring(self):
        for scheme in ("dark", "light"):
            player = self.open_forced(scheme, panel="free", strokes=[])
            for chosen in ("Gold", "White", "Black"):
                player.evaluate(f"document.querySelector('[aria-label={chosen}]').click()")
                player.settle()
                for paper in colors:
                    with self.subTest(scheme=scheme, chosen=chosen, paper=paper):
                        # This goes down the middle, from five pixels above the paper.
                        column = [row[len(row) // 2] for row in player.picture(f"[aria-label={paper}]", 5)]
                        ground, around, edge, inside = column[0], column[1:4], column[4:7], column[15]
                        self.assertEqual(inside, color_of(paper))
                        self.assertTrue(any(stands_out(it, ground) for it in around + edge))
                        self.assertEqual(any(stands_out(it, ground) for it in around), paper == chosen)

    def test_every_guide_looks_the_same_in_its_picture_as_it_usually_does(self):
        for papers in (list(colors)[:5], list(colors)[5:]):
            strokes = [stroke(paper.lower(), [(20, 50), (80, 50)], fold="single") for paper in papers]
            players = {scheme: self.open_forced(scheme, panel="free", strokes=strokes) for scheme in ("dark", "light")}
            usual = self.open(size=(1366, 900), panel="free", strokes=strokes)
            for number, paper in enumerate(papers, 1):
                for scheme, player in players.items():
                    with self.subTest(scheme=scheme, paper=paper):
                        self.assertEqual(*(self.guide_and_ground(it, number) for it in (player, usual)))

    def guide_and_ground(self, player, number):
        rows = player.picture(f".slots > :nth-child({number})")
        middle = len(rows) // 2
        return rows[middle][middle], rows[middle // 2][middle]


if __name__ == "__main__":
    unittest.main()
