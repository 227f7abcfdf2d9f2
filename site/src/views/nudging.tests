// Adjusting a guide with the keys.
import test_tabs { BrowserTab, css, wait }
import ../helpers {
  board, cells_shown, corners_shown, drag_and_let_go, first_try, first_try_on_laptop,
  guides_counted, hold, hold_and_let_go, open_picked, open_workshop, papers_laid, picked, picture,
  saved_strokes, scoring, store_strokes,
}

with test_tabs

fn press_all(tab: BrowserTab, keys: Str) {
  for key in keys.split(' ') { tab.press(key) }
}

fn marked(tab: BrowserTab) -> Text {
  if tab.count(css(".mark")) == 0 { return "whole" }
  ["cx", "cy"].filter_map(name => tab.attribute(css(".mark"), name)).join(",")
}

test "the keys alone move, bend and remove a guide" {
  set_time_limit(120s)
  tab = open_picked(:gold, uses_keys: true)
  for (keys, right) in [("left", 7313), ("shift+up", 7323), ("space space space up", 7306)] {
    press_all(tab, keys)
    expect cells_shown(tab) == scoring(right)
  }

  expect corners_shown(tab) == "51,38.5 52,9.5"
  press_all(tab, "ctrl+z ctrl+z ctrl+z")
  expect cells_shown(tab) == scoring(7290)
  hold_and_let_go(tab, "down", repeats: 2)
  expect corners_shown(tab) == "53,39 54,18" and saved_strokes(tab)[1].points[1].y == 36
  tab.press("ctrl+z")
  expect cells_shown(tab) == scoring(7290) and tab.is_disabled("Undo")
  press_all(tab, "delete delete")
  expect papers_laid(tab) == ["Red", "Aqua", "Blue"] and cells_shown(tab) == scoring(6313)
}

test "Backspace removes nothing, and a click on Larger takes the arrows from the panel" {
  set_time_limit(120s)
  tab = first_try_on_laptop()
  tab.click(picture(2))
  tab.press("backspace")
  expect guides_counted(tab) == 4
  tab.click("Larger")
  tab.press("left")
  expect corners_shown(tab) == "53,38.5 54,10" and cells_shown(tab) == scoring(7302)
  wait(1s)
  tab.click(picture(2))
  tab.press("left")
  expect corners_shown(tab) == "51,38.5 52,10" and cells_shown(tab) == scoring(7319)
}

test "Space steps through the handles from the start, and then back to the whole guide" {
  tab = open_picked(:gold, uses_keys: true)
  for place in ["whole", "53,39", "53.5,25.5", "54,12", "whole", "53,39"] {
    expect marked(tab) == place
    tab.press("space")
  }

  tab.click(picture(3))
  expect marked(tab) == "whole"
}

test "an arrow makes a marked midway handle a corner, which keeps the mark until that's undone" {
  set_time_limit(120s)
  tab = open_picked(:gold, uses_keys: true)
  press_all(tab, "space space left left")
  expect corners_shown(tab) == "53,39 49.5,25.5 54,12" and marked(tab) == "49.5,25.5"
  tab.press("ctrl+z")
  expect marked(tab) == "51.5,25.5"
  tab.press("ctrl+z")
  expect marked(tab) == "whole"
}

test "the mark leaves a midway handle whose run has become too short" {
  tab = open_picked(:gold, uses_keys: true)
  press_all(tab, "space space")
  drag_and_let_go(tab, [(54, 12), (54, 35)])
  tab.press("left")
  expect corners_shown(tab) == "51,39 52,35"
}

test "another key, a press or a loss of focus ends a held arrow as one step" {
  set_time_limit(120s)
  tab = open_picked(:gold, uses_keys: true)
  hold(tab, "down", repeats: 2)
  match each("space", "tab", "tap", "other window") {
    "tap" => tab.tap(board())
    "other window" => tab.fire_event(board(), "blur")
    key => tab.press(key)
  }

  expect saved_strokes(tab)[1].points[1].y == 36
  tab.key_up("down")
  tab.click("Undo")
  expect saved_strokes(tab) == first_try() and tab.is_disabled("Undo")
}

test "Escape, Undo or another tab's change drops a held arrow" {
  set_time_limit(120s)
  (tab, event) = (open_picked(:gold, uses_keys: true), each("escape", "ctrl+z", "heard", "unheard"))
  hold(tab, "down", repeats: 2)
  is_theirs = event.ends_with("heard")
  kept = first_try()[if is_theirs { 1 } else { 0 }..].list()
  if is_theirs { store_strokes(tab, kept, is_heard: event == "heard") } else { tab.press(event) }
  tab.key_repeat("down")
  tab.key_up("down")
  expect saved_strokes(tab) == kept and (picked(tab) is none) == is_theirs
  expect cells_shown(tab) == scoring(if is_theirs { 7168 } else { 7290 })
}

test "a guide that fills the panel can't move or grow, and can be shortened" {
  set_time_limit(120s)
  tab = open_workshop(address: "/?panel=free")
  tab.set_reduced_motion(true)
  tab.click("No repeat")
  tab.focus(board())

  // The mouse brings the tip near each corner, which saves hundreds of presses.
  for (x, y, keys) in [
    (1.0, 1.0, "left up space"),
    (99.0, 1.0, "right up space"),
    (99.0, 99.0, "right down space"),
    (1.0, 99.0, "left down space"),
    (1.0, 10.0, "left space"),
    (90.0, 10.0, "space"),
    (90.0, 30.0, "enter"),
  ] {
    tab.point_at(board(), x, y)
    press_all(tab, keys)
  }

  tab.click(picture(1))
  press_all(tab, "left right up shift+down ctrl+z")
  expect papers_laid(tab) == []
  for step in ["Redo", picture(1)] { tab.click(step) }
  for _ in 0..13 { tab.press("space") }
  tab.press("down")
  expect corners_shown(tab) == "0,0 100,0 100,100 0,100 0,10 90,10 90,30"
  expect tab.has_text(css(".advice"), "only 500 cells long")
  tab.press("up")
  expect not tab.has_text(css(".advice"), "only 500 cells long")
  tab.reload()
  tab.click(picture(1))
  expect corners_shown(tab).ends_with("90,10 90,28") and tab.count(css(".toast")) == 0
}
