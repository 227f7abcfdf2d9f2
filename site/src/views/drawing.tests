import test_tabs { BrowserTab, css }
import ../designs/design { numbered }
import ../helpers { board, cells_shown, drag, open_workshop }
import ../rules/geometry { Point }

with test_tabs

// Pins three corners with the keys, and leaves the line unfinished.
fn begin_hook() -> BrowserTab {
  tab = open_workshop()
  tab.set_reduced_motion(true)
  tab.click("No repeat")
  tab.focus(board())
  for key in ["space", "down", "space", "left", "space"] { tab.press(key) }
  tab
}

const hook = "M50.0,50.0 50.0,52.0 48.0,52.0"

fn first_guide(tab: BrowserTab) -> Text? { tab.attribute(css(".slots .tile > svg path"), "d") }

test "Redo doesn't drop a line that's being drawn" {
  tab = begin_hook()
  tab.press("ctrl+shift+z")
  tab.press("enter")
  expect first_guide(tab) == "{hook}h0"
}

test "a line stays where it was pinned when the mouse crosses the panel" {
  tab = begin_hook()
  tab.point_at(board(), 90, 10)
  tab.hover("Gold")
  tab.press("enter")
  expect first_guide(tab) == "{hook}h0"
}

test "a click ends a line that the keys began, just as it was shown" {
  tab = begin_hook()
  tab.point_at(board(), 10, 10)
  expect tab.attribute(css(".cord"), "d") == "{hook} 10.0,10.0h0"
  drag(tab, [(10, 10)])
  tab.pointer_up()
  expect first_guide(tab) == "{hook} 10.0,10.0h0"
}

// These can all happen between two corners, and none of them is a way to drop the line.
type Distraction =
  | shortcuts
  | other_keys
  | mouse_crossing
  | right_click
  | other_window
  | hiding
  | resizing
  | other_tab_saving

fn distract(tab: BrowserTab, distraction: Distraction) {
  match distraction {
    :shortcuts => for key in ["o", "m", "h", "h", "2", "ctrl+shift+z"] { tab.press(key) }
    :other_keys => for key in ["x", "backspace", "ctrl+left", "ctrl+enter"] { tab.press(key) }
    :mouse_crossing => {
      tab.point_at(board(), 90, 10)
      tab.hover("Gold")
    }
    :right_click => {
      tab.right_click(board())
      tab.hover("Gold")
    }
    // The panel hears a blur, but it's still the element that has the page's focus.
    :other_window => tab.fire_event(board(), "blur")
    :hiding => {
      tab.hide()
      tab.show()
    }
    :resizing => tab.resize(900, 700)
    :other_tab_saving => {
      dot = `{"paper":"red","fold":"single","points":[{"x":9,"y":9}]}`
      tab.store(:unsent, "panel-1", "\{\"strokes\":[{dot}]\}")
    }
  }
}

test "whatever happens between two corners, the keys go on from where they were" {
  set_time_limit(120s)
  tab = begin_hook()
  distract(tab, Distraction.all[each(0..Distraction.all.size)])
  for key in ["down", "enter"] { tab.press(key) }
  expect tab.count(css(".slots path[d='M50.0,50.0 50.0,52.0 48.0,52.0 48.0,54.0h0']")) == 1
}

test "a corner can be pinned half a cell from the last" {
  tab = begin_hook()
  for key in ["shift+down", "enter"] { tab.press(key) }
  expect first_guide(tab) == "{hook} 48.0,52.5h0"
}

// A plain arrow moves four steps, and Shift makes it one.
fn move_tip(tab: BrowserTab, steps: Int, back: Str, forward: Str) {
  key = if steps < 0 { back } else { forward }
  for _ in 0..steps.abs() / 4 { tab.press(key) }
  for _ in 0..steps.abs() % 4 { tab.press("shift+{key}") }
}

test "pinning each corner of the hints makes a perfect panel, even of curves" {
  set_time_limit(300s)
  tab = open_workshop(address: "/?panel=3")
  tab.set_reduced_motion(true)
  tab.focus(board())
  var tip = Point { x: 100, y: 100 }
  for index, stroke in numbered(3).strokes {
    tab.press("{index + 1}")
    for corner in stroke.points {
      move_tip(tab, corner.x - tip.x, "left", "right")
      move_tip(tab, corner.y - tip.y, "up", "down")
      tab.press("space")
      tip = corner
    }

    tab.press("enter")
  }

  expect cells_shown(tab) == "10,000 of 10,000 cells"
}
