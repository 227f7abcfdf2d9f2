import test_tabs { BrowserTab, css, wait }
import ../helpers { drag, draw, open_workshop, paper_shown, remove }
import ../rules/paper { Paper }

with test_tabs

test "rows grow outward from a guide, over the cardboard and then over other rows" {
  tab = open_workshop()
  tab.click("No repeat")
  draw(tab, :gold, [(5, 1), (5, 99)])
  wait(800ms)
  expect paper_shown(tab, ".fringe", 12, 50) == Paper.gold
  expect paper_shown(tab, ".fringe", 90, 50) is none

  // This one is drawn before the first has finished.
  draw(tab, :blue, [(25, 1), (25, 99)])
  wait(800ms)
  expect paper_shown(tab, ".fringe", 30, 50) == Paper.blue
  expect paper_shown(tab, ".fringe", 90, 50) == Paper.gold
  wait(2s)
  expect paper_shown(tab, ".fringe", 90, 50) == Paper.blue
  expect paper_shown(tab, ".fringe", 12, 50) == Paper.gold
}

test "the rows appear at once for someone who prefers less motion" {
  tab = open_workshop()
  tab.set_reduced_motion(true)
  draw(tab, :gold, [(50, 50)])
  expect paper_shown(tab, ".fringe", 2, 2) == Paper.gold
}

test "the fringe is painted again when the window is resized while it grows" {
  tab = open_workshop()
  draw(tab, :gold, [(50, 50)])
  tab.resize(900, 600)
  wait(3s)
  expect paper_shown(tab, ".fringe", 98, 98) == Paper.gold
}

test "the misses are dotted in the color that they should be, and right cells aren't" {
  tab = open_workshop()
  draw(tab, :gold, [(50, 50)])
  expect paper_shown(tab, ".marks", 50.5, 50.5) is none
  tab.click("Misses")
  expect paper_shown(tab, ".marks", 50.5, 50.5) == Paper.red
  expect paper_shown(tab, ".marks", 30.5, 25.5) == Paper.aqua
  expect paper_shown(tab, ".marks", 50.5, 30.5) is none
  draw(tab, :red, [(50, 50)])
  remove(tab, 1)
  expect paper_shown(tab, ".marks", 50.5, 50.5) is none
  expect paper_shown(tab, ".marks", 50.5, 30.5) == Paper.gold
}

test "the outline can be put away" {
  tab = open_workshop()
  draw(tab, :gold, [(50, 50)])

  // A border runs straight down from the top edge here.
  expect paper_shown(tab, ".marks", 33, 2) == Paper.white
  tab.click("Outline")
  expect paper_shown(tab, ".marks", 33, 2) is none
}

// The corners of the hinted line, without its copies.
fn hinted_line(tab: BrowserTab) -> List<(F64, F64)> {
  path = tab.attribute(css(".hint .cord"), "d") else panic("a path has a shape")
  path[1..].cut('h').0.split(' ').list().map(pair => {
    (x, y) = pair.cut(',')
    (x.to_float() else panic("x is a number"), y?.to_float() else panic("y is a number"))
  })
}

test "tracing the hint for each paper makes a perfect panel" {
  set_time_limit(120s)
  tab = open_workshop()
  tab.click("Hint")
  for paper in [Paper.red, :gold, :aqua, :blue] {
    tab.click(paper.label)
    draw(tab, paper, hinted_line(tab))
  }

  expect tab.texts(css(".scoreboard p"))
    == ["100.00%", "10,000 of 10,000 cells", "Every cell is right"]
  expect tab.texts(css(".advice")) == ["Not a cell out of place. Take it to the parade!"]
}

test "the player is told when the cord runs out" {
  tab = open_workshop()
  drag(
    tab,
    List.filled_by(8, index => (if index % 2 == 0 { 5.0 } else { 95.0 }, 10.0 + F64(index))),
  )
  expect tab.texts(css(".advice")) == ["That's the end of the cord, so let go to lay it."]
  tab.pointer_up()
  expect tab.has_text(css(".advice"), "Rows spread until they meet another color.")
}
