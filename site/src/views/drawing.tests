import test_tabs { BrowserTab, css }
import ../helpers { board, drag, open_workshop }

with test_tabs

// Pins three corners with the keys, and leaves the line unfinished.
fn begin_hook() -> BrowserTab {
  tab = open_workshop()
  tab.set_reduced_motion(true)
  tab.click("No repeat")
  tab.focus(board())
  for key in ["space", "down", "space", "left", "space"] { tab.press(key) }
  tab
}

const hook = "M50.0,50.0 50.0,52.0 48.0,52.0"

fn first_guide(tab: BrowserTab) -> Text? { tab.attribute(css(".slots .tile > svg path"), "d") }

test "Redo doesn't drop a line that's being drawn" {
  tab = begin_hook()
  tab.press("ctrl+shift+z")
  tab.press("enter")
  expect first_guide(tab) == "{hook}h0"
}

test "a line stays where it was pinned when the mouse crosses the panel" {
  tab = begin_hook()
  tab.point_at(board(), 90, 10)
  tab.hover("Gold")
  tab.press("enter")
  expect first_guide(tab) == "{hook}h0"
}

test "a click ends a line that the keys began, just as it was shown" {
  tab = begin_hook()
  tab.point_at(board(), 10, 10)
  expect tab.attribute(css(".cord"), "d") == "{hook} 10.0,10.0h0"
  drag(tab, [(10, 10)])
  tab.pointer_up()
  expect first_guide(tab) == "{hook} 10.0,10.0h0"
}
