import test_tabs { BrowserTab, css, role }
import ../helpers {
  board, cells_for, cells_shown, drag, draw, guides_counted, hold_and_let_go, open_four_dots,
  open_picked, open_workshop, picked, press_often,
}

with test_tabs

test "shortcuts work before anything has the focus" {
  tab = open_workshop()
  tab.press("3")
  tab.press("h")
  expect tab.attribute("Aqua", "aria-pressed") == "true" and tab.count(css(".hint")) == 1
}

test "guides can be drawn with the keys alone" {
  tab = open_workshop()
  tab.press_in("No repeat", "enter")
  tab.press_in(board(), "enter")
  tab.press("2")
  press_often(tab, "left", 2)
  tab.press("space")
  tab.press("shift+down")
  tab.press("up")
  expect tab.attribute(css(".cord"), "d") == "M46.0,50.0 46.0,48.5h0"
  tab.press("escape")
  tab.press("down")
  tab.press("shift+up")
  tab.press("enter")

  // There's a red dot at 50 across, and a gold one at 46.
  expect cells_shown(tab) == cells_for(1, (column, _) => if column < 48 { :gold } else { :red })
}

test "in the middle of a drag, Escape and Undo drop only that line" {
  tab = open_workshop()
  draw(tab, :gold, [(50, 30)])
  for key in ["escape", "ctrl+z"] {
    drag(tab, [(10, 10), (20, 20)])
    tab.press(key)
    tab.point_at(board(), 30, 30)
    tab.pointer_up()
    expect guides_counted(tab) == 1
  }

  tab.press("ctrl+z")
  expect guides_counted(tab) == 0
  tab.press("ctrl+shift+z")
  expect guides_counted(tab) == 1
}

test "a held Undo goes on taking steps" {
  set_time_limit(120s)
  tab = open_four_dots()
  tab.key_down("ctrl")
  hold_and_let_go(tab, "z", repeats: 2)
  expect guides_counted(tab) == 1
}

test "Escape puts a guide down, even with Shift" {
  tab = open_picked(:gold)
  tab.press(each("escape", "shift+escape"))
  expect picked(tab) is none
}

test "the help lists each shortcut once, and the aids only if there's a design" {
  (panel, tools) =
    each(("1", "Outline, Misses, Hint, Red, Gold, Aqua, Blue"), ("free", "Gold, Orange"))
  tab = open_workshop(address: "/?panel={panel}")
  tab.click("How to play")
  listed = tab.texts(css(".help dt")).join(", ")
  expect listed.starts_with("Undo, Redo, Drop or put down, Remove, Larger, Smaller, {tools}")
}

test "the help gives the judges' marks, and Escape closes it" {
  tab = open_workshop()
  tab.click("How to play")
  expect tab.has_text(role(:dialog), "Third place takes 70%, Second place takes 80%")
  tab.press("escape")
  expect tab.count(role(:dialog)) == 0
}
