// A line that the keys began waits while the player does other things.
import test_tabs { BrowserTab, css }
import ../helpers {
  board, cells_shown, draw, open_four_dots, open_workshop, papers_laid, picture, scoring,
}

with test_tabs

const begun = "M50.0,50.0 50.0,30.0"
const full_notice = "The panel is full. Remove a guide to make room for your line."

fn begin_line(tab: BrowserTab) {
  tab.click("Red")
  tab.click("Five turns")
  tab.press_in(board(), "space")
  for _ in 0..10 { tab.press("up") }
  tab.press("space")
}

fn shows_line(tab: BrowserTab) -> Bool { tab.count(css(".drawing > .cord[d^='{begun}']")) == 1 }

fn tab_back(tab: BrowserTab) {
  while not tab.is_focused(board()) { tab.press("shift+tab") }
}

fn end_to_the_right(tab: BrowserTab) {
  for _ in 0..5 { tab.press("right") }
  tab.press("enter")
}

fn path_of_guide(tab: BrowserTab, number: Int) -> Text? {
  tab.attribute(css(".slots > :nth-child({number}) > svg path"), "d")
}

const mirrored_hook = "M50.0,50.0 50.0,30.0 60.0,30.0h0M50.0,50.0 50.0,30.0 40.0,30.0h0"

test "a line waits while a paper and a repeat are chosen, and is shown and laid with them" {
  set_time_limit(120s)
  tab = open_four_dots()
  begin_line(tab)
  tab.press("tab")
  expect shows_line(tab)
  for choice in ["Gold", "Mirror"] {
    tab.press_in(choice, "enter")
    expect shows_line(tab) and cells_shown(tab) == scoring(4536)
  }

  expect tab.attribute(css(".cord"), "d") == "{begun}h0{begun}h0"
  expect tab.attribute(css(".cord"), "stroke") == "#ffc61a"
  tab_back(tab)
  end_to_the_right(tab)
  expect papers_laid(tab) == ["Red", "Gold", "Aqua", "Blue", "Gold"]
  expect path_of_guide(tab, 5) == mirrored_hook and cells_shown(tab) == scoring(4250)
}

test "a line waits through a removal and the parade, which doesn't judge it" {
  set_time_limit(120s)
  tab = open_four_dots()
  begin_line(tab)
  for step in ["Gold", "Mirror", "Remove guide 2, Gold", "Join the parade"] { tab.click(step) }
  expect cells_shown(tab) == scoring(4124)
  tab.click("Keep working")
  expect shows_line(tab)
  tab_back(tab)
  end_to_the_right(tab)
  expect papers_laid(tab) == ["Red", "Aqua", "Blue", "Gold"]
  expect path_of_guide(tab, 4) == mirrored_hook and cells_shown(tab) == scoring(3989)
}

test "Undo drops a waiting line, and takes back nothing else" {
  set_time_limit(120s)
  tab = open_four_dots()
  begin_line(tab)
  tab.press("tab")
  if each(true, false) { tab.click("Undo") } else { tab.press("ctrl+z") }
  expect not shows_line(tab) and cells_shown(tab) == scoring(4536)
  tab.click("Undo")
  expect cells_shown(tab) == scoring(6002)
}

test "the Undo button drops a line on a panel that has never been drawn on" {
  tab = open_workshop()
  begin_line(tab)
  expect shows_line(tab)
  tab.click("Undo")
  expect not shows_line(tab) and tab.is_disabled("Undo")
}

test "a line waits for room if another tab has taken the last place" {
  set_time_limit(180s)
  (tab, other) = (open_four_dots(), open_workshop())
  other.set_reduced_motion(true)
  for x in [10.0, 20.0, 30.0] { draw(tab, :blue, [(x, 90)]) }
  begin_line(tab)
  draw(other, :aqua, [(90, 90)])
  eight = papers_laid(other)
  tab.press("enter")
  expect eight.size == 8 and papers_laid(tab) == eight
  expect shows_line(tab) and tab.is_visible(full_notice)
  tab.click(picture(1))
  expect shows_line(tab) and not tab.is_visible(full_notice)
  tab_back(tab)
  tab.press("enter")
  expect papers_laid(tab) == eight[1..] + ["Red"]
  expect path_of_guide(tab, 8)?.starts_with("{begun}h0") == true
}
