import test_tabs { css }
import ../helpers {
  board, cells_shown, choices, draw, first_try, open_laid, papers_laid, picked, picture, remove,
  saved_strokes, scoring, store_strokes,
}

with test_tabs

test "a picked stroke stands out from its repeats, and it alone has handles" {
  tab = open_laid(first_try())
  for _ in 0..2 {
    tab.click(picture(2))
    expect picked(tab) == "2, Gold" and tab.is_focused(board())
  }

  expect tab.attribute(css(".picked .cord"), "d") == "M53.0,39.0 54.0,12.0h0"
  expect tab.count(css(".handle")) == 3
  corner = tab.bounding_box(css(".handle[cx='54'][cy='12']"))
  expect tab.bounding_box(css(".handle[cx='53.5'][cy='25.5']")).width < corner.width
  tab.click(picture(4))
  expect tab.count(css(".handle")) == 2 and cells_shown(tab) == scoring(7290)
}

test "Paper and Repeat show the picked guide's and change it, a step each" {
  set_time_limit(120s)
  tab = open_laid(first_try())
  tab.click(picture(2))
  expect choices(tab) == ["Gold", "Five turns"]
  tab.click("Mirror")
  expect cells_shown(tab) == scoring(6694)
  tab.press("4")
  expect choices(tab) == ["Blue", "Mirror"] and picked(tab) == "2, Blue"
  expect saved_strokes(tab)[1] == Stroke { ..first_try()[1], paper: :blue, fold: :mirror }
  tab.click("Undo")
  expect choices(tab) == ["Gold", "Mirror"]
  for step in ["Gold", "Mirror", "Redo"] { tab.click(step) }
  expect picked(tab) == "2, Blue"
  tab.click("Done")
  expect choices(tab) == ["Red", "Five turns"] and tab.count(css(".handle")) == 0
}

test "the hint is for the paper that shows as chosen" {
  tab = open_laid(first_try())
  for step in ["Hint", picture(2)] { tab.click(step) }
  expect tab.attribute(css(".hint .cord"), "stroke") == "#ffc61a"
}

test "adding or removing guides puts the picked one down, even by Undo or Redo" {
  set_time_limit(120s)
  tab = open_laid(first_try())
  draw(tab, :red, [(9, 9)])
  remove(tab, 3)
  for step in ["Undo", "Undo", "Redo", "Redo", "Clear the panel"] {
    tab.click(picture(2))
    tab.click(step)
    expect (step, picked(tab)) == (step, none)
  }
}

test "the parade, leaving and reloading put the guide down, and the help doesn't" {
  set_time_limit(120s)
  tab = open_laid(first_try())
  for step in ["Join the parade", "Next panel", "All panels"] {
    tab.click(picture(2))
    tab.click(step)
    tab.back()
    expect (step, picked(tab)) == (step, none)
  }

  for step in [picture(2), "How to play"] { tab.click(step) }
  for key in ["delete", "escape"] { tab.press(key) }
  expect picked(tab) == "2, Gold"
  tab.reload()
  expect picked(tab) is none and papers_laid(tab).size == 4
}

test "another tab's change puts the guide down, and no choice lands on the one in its place" {
  set_time_limit(120s)
  tab = open_laid(first_try())
  tab.click(picture(2))
  theirs = first_try().reversed()
  store_strokes(tab, theirs, is_heard: each(true, false))
  tab.press(each("4", "2", "delete"))
  expect picked(tab) is none and saved_strokes(tab) == theirs
  expect papers_laid(tab) == ["Blue", "Aqua", "Gold", "Red"]
}

test "the advice and the help teach adjusting" {
  tab = open_laid(first_try())
  expect tab.has_text(css(".advice"), "Press one's picture to adjust it.")
  tab.click(picture(2))
  expect tab.has_text(css(".advice"), "Drag a handle to bend this guide")
  for words in ["move corner 1.", "a new corner after corner 1.", "move corner 2."] {
    tab.press("space")
    expect tab.has_text(css(".advice"), words)
  }

  tab.click("How to play")
  expect tab.has_text(css(".help"), "Adjust a guide by pressing its small picture.")
  expect tab.has_text(css(".help"), "Larger and Smaller resize it")
  expect tab.has_text(css(".help"), "+ or = makes the whole guide larger, and - makes it smaller.")
}
