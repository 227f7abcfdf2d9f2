import test_tabs { BrowserTab, css, wait }
import ./helpers {
  board, cells_for, cells_shown, drag, draw, open_workshop, paper_shown, papers_laid, press_often,
  scoring,
}
import ./rules/paper { Paper }

with test_tabs

test "the README's first game plays as it says" {
  set_time_limit(120s)
  tab = open_workshop(address: "/")
  tab.set_reduced_motion(true)
  tab.click("Start fringing")
  tab.hover(css("h1"))
  while not tab.is_focused(board()) { tab.press("tab") }
  tab.press("enter")
  expect cells_shown(tab) == scoring(158)
  lay(tab, "2", [[("up", 6)], [("up", 14)]])
  expect cells_shown(tab) == scoring(2527)
  lay(tab, "3", [[("right", 4), ("up", 4)], [("right", 4), ("down", 14)], [("right", 14)]])
  expect cells_shown(tab) == scoring(7920)
  lay(tab, "4", [[("left", 7), ("up", 9)]])
  expect cells_shown(tab) == scoring(9607) and papers_laid(tab) == ["Red", "Gold", "Aqua", "Blue"]
  tab.click("Join the parade")
  expect tab.texts(css("h1, .percent")) == ["Best on Bay Street", "96.07%"]
}

// Each corner is given by the arrows that lead to it from the last.
fn lay(tab: BrowserTab, paper_key: Str, corners: List<List<(Text, Int)>>) {
  tab.press(paper_key)
  for index, arrows in corners {
    for (arrow, times) in arrows { press_often(tab, arrow, times) }
    tab.press(if index + 1 < corners.size { "space" } else { "enter" })
  }
}

test "a new panel is bare, and its design is shown beside it" {
  tab = open_workshop()
  expect tab.texts(css("h1")) == ["No. 1 Starfish"]
  expect tab.texts(css(".scoreboard p"))
    == ["0.00%", "0 of 10,000 cells", "7,000 more for Third place"]
  expect paper_shown(tab, ".fringe", 50, 50) is none
  expect paper_shown(tab, ".design", 50, 50) == Paper.red
  expect paper_shown(tab, ".design", 50, 30) == Paper.gold
  expect paper_shown(tab, ".design", 30, 25) == Paper.aqua
  expect paper_shown(tab, ".design", 50, 95) == Paper.blue
}

test "the first guide covers the whole panel, once it's let go" {
  tab = open_workshop()
  tab.click("Aqua")
  drag(tab, [(50, 40), (50, 30)])
  expect tab.attribute(css(".cord"), "stroke") == Paper.aqua.color
  expect cells_shown(tab) == "0 of 10,000 cells"
  tab.pointer_up()
  expect cells_shown(tab) == cells_for(1, (_, _) => :aqua)
  wait(3s)
  for (x, y) in [(1.0, 1.0), (99.0, 1.0), (50.0, 50.0), (1.0, 99.0), (99.0, 99.0)] {
    expect paper_shown(tab, ".fringe", x, y) == Paper.aqua
  }
}

test "a guide that's drawn over an earlier one loses every tie" {
  tab = open_workshop()
  draw(tab, :gold, [(50, 40), (50, 10)])
  draw(tab, :aqua, [(50, 10), (50, 40)])
  expect cells_shown(tab) == cells_for(1, (_, _) => :gold)
}

test "a touch that's interrupted leaves no guide, and the next one draws" {
  tab = open_workshop()
  tab.finger_down(board(), 20, 20)
  tab.finger_move(board(), 40, 40)
  tab.cancel_touch()
  expect tab.count(css(".cord")) == 0 and cells_shown(tab) == "0 of 10,000 cells"
  tab.tap(board())
  expect cells_shown(tab) == cells_for(1, (_, _) => :red)
}

test "a second finger neither bends the line nor ends it" {
  tab = open_workshop()
  tab.finger_down(board(), 20, 20)
  line = tab.attribute(css(".cord"), "d")
  tab.finger_down(board(), 80, 80, finger: 2)
  tab.finger_move(board(), 60, 80, finger: 2)
  tab.finger_up(finger: 2)
  expect tab.attribute(css(".cord"), "d") == line and cells_shown(tab) == "0 of 10,000 cells"
  tab.finger_up()
  expect cells_shown(tab) == cells_for(1, (_, _) => :red)
}

test "the right button doesn't draw" {
  tab = open_workshop()
  tab.right_click(board())
  expect cells_shown(tab) == "0 of 10,000 cells"
}

test "nothing that's pressed at random breaks the page" {
  set_time_limit(180s)
  tab = open_workshop()
  tab.set_reduced_motion(true)
  draw(tab, :gold, [(50, 40), (50, 10)])
  tab.run_random_steps(60)
}
