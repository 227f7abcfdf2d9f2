import test_tabs { wait }
import ../helpers { draw, open_workshop, paper_shown }
import ../rules/paper { Paper }

with test_tabs

test "rows grow outward from a guide, over the cardboard and then over other rows" {
  tab = open_workshop()
  tab.click("No repeat")
  draw(tab, :gold, [(5, 1), (5, 99)])
  wait(800ms)
  expect paper_shown(tab, ".fringe", 12, 50) == Paper.gold
  expect paper_shown(tab, ".fringe", 90, 50) is none

  // This one is drawn before the first has finished.
  draw(tab, :blue, [(25, 1), (25, 99)])
  wait(800ms)
  expect paper_shown(tab, ".fringe", 30, 50) == Paper.blue
  expect paper_shown(tab, ".fringe", 90, 50) == Paper.gold
  wait(2s)
  expect paper_shown(tab, ".fringe", 90, 50) == Paper.blue
  expect paper_shown(tab, ".fringe", 12, 50) == Paper.gold
}

test "the rows appear at once for someone who prefers less motion" {
  tab = open_workshop()
  tab.set_reduced_motion(true)
  draw(tab, :gold, [(50, 50)])
  expect paper_shown(tab, ".fringe", 2, 2) == Paper.gold
}

test "the fringe is painted again when the window is resized while it grows" {
  tab = open_workshop()
  draw(tab, :gold, [(50, 50)])
  tab.resize(900, 600)
  wait(3s)
  expect paper_shown(tab, ".fringe", 98, 98) == Paper.gold
}
