import test_tabs { BrowserTab, css, open_tab, wait }
import ../helpers {
  TestClock, board, cells_for, cells_shown, drag, draw, guides_counted, open_workshop, paper_shown,
  remove,
}
import ../rules/paper { Paper }
import ./press { PressClock }

with test_tabs, PressClock = TestClock {}

// Column 30 is exactly as far from one guide as from the other.
fn draw_two_uprights(tab: BrowserTab) {
  tab.click("No repeat")
  draw(tab, :aqua, [(50.5, 1), (50.5, 99)])
  draw(tab, :gold, [(10.5, 99), (10.5, 1)])
}

fn two_uprights() -> Text {
  cells_for(1, (column, _) => if column < 30 { :gold } else { :aqua })
}

test "two colors meet halfway, and the tied column goes to the earlier" {
  tab = open_workshop()
  draw_two_uprights(tab)
  expect cells_shown(tab) == two_uprights()
  wait(3s)
  for y in [5.0, 50.0, 95.0] {
    expect paper_shown(tab, ".fringe", 29.2, y) == Paper.gold
    expect paper_shown(tab, ".fringe", 31.5, y) == Paper.aqua
  }
}

test "a mirrored guide is on both sides" {
  tab = open_workshop()
  tab.click("Mirror")
  draw(tab, :gold, [(50, 1), (50, 99)])
  draw(tab, :blue, [(10, 1), (10, 99)])
  expect cells_shown(tab)
    == cells_for(1, (column, _) => if 30 <= column < 70 { :gold } else { :blue })
}

test "holding Shift pulls the line straight" {
  tab = open_workshop()
  tab.click("No repeat")
  tab.key_down("shift")
  drag(tab, [(10, 10), (80, 60), (30, 90)])
  expect tab.attribute(css(".cord"), "d") == "M10.0,10.0 30.0,90.0h0"
}

test "a guide can be singled out, removed and brought back" {
  tab = open_workshop()
  draw_two_uprights(tab)
  tab.hover("Pick guide 1, Aqua")
  expect tab.attribute(css(".cord"), "d") == "M50.5,1.0 50.5,99.0h0"
  remove(tab, 1)
  expect cells_shown(tab) == cells_for(1, (_, _) => :gold)
  wait(3s)
  expect paper_shown(tab, ".fringe", 80, 50) == Paper.gold
  tab.click("Undo")
  expect cells_shown(tab) == two_uprights()
  tab.click("Redo")
  expect tab.is_visible("Pick guide 1, Gold") and tab.is_disabled("Redo")
}

test "clearing leaves bare cardboard, and can be undone" {
  tab = open_workshop()
  expect tab.is_disabled("Clear the panel") and tab.is_disabled("Undo")
  draw_two_uprights(tab)
  tab.click("Clear the panel")
  wait(1s)
  expect cells_shown(tab) == "0 of 10,000 cells" and paper_shown(tab, ".fringe", 80, 50) is none
  tab.click("Undo")
  expect cells_shown(tab) == two_uprights()
}

test "a full panel takes no more guides until one is removed" {
  set_time_limit(120s)
  tab = open_workshop()
  for index in 0..8 { draw(tab, :gold, [(50, 5.0 * F64(index + 1))]) }
  draw(tab, :aqua, [(20, 20)])
  expect guides_counted(tab) == 8
  expect cells_shown(tab) == cells_for(1, (_, _) => :gold)
  remove(tab, 8)
  draw(tab, :aqua, [(20, 20)])
  expect tab.is_visible("Pick guide 8, Aqua")
}

test "removing a guide from the middle keeps the others in order" {
  tab = open_workshop()
  draw_two_uprights(tab)
  draw(tab, :blue, [(90, 90)])
  remove(tab, 2)
  expect tab.is_visible("Pick guide 1, Aqua") and tab.is_visible("Pick guide 2, Blue")
}

test "the keys can single out a guide before it's removed" {
  tab = open_workshop()
  draw_two_uprights(tab)
  tab.hover("Gold")
  tab.press_in("Clear the panel", "tab")
  expect tab.count(css(".cord")) == 1
  expect tab.attribute(css(".cord"), "d") == "M50.5,1.0 50.5,99.0h0"
  tab.press("tab")
  expect tab.attribute(css(".cord"), "d") == "M10.5,99.0 10.5,1.0h0"
  tab.press("tab")
  expect tab.count(css(".cord")) == 0
}

// The page's words, with any tooltip, and the cord that's singled out on the board.
fn revealed(tab: BrowserTab) -> (Text, Text?) {
  wait(1s)
  (tab.screen(), if tab.count(css(".cord")) > 0 { tab.attribute(css(".cord"), "d") } else { none })
}

test "whatever pointing at a control shows, tabbing to it shows too" {
  set_time_limit(300s)
  (mouse, keys) = (open_workshop(), open_tab("/?panel=1", browser: "other"))
  keys.set_frame_rate(4)
  for tab in [mouse, keys] {
    tab.set_reduced_motion(true)
    draw_two_uprights(tab)
    tab.hover(css("h1"))
  }

  // This goes once round the page, from the panel to the panel.
  var stops = 0
  loop {
    keys.press("tab")
    if keys.is_focused(board()) { break }
    if keys.count(css(":focus")) == 0 { continue }
    control = keys.name_of(css(":focus"))
    mouse.hover(control)
    expect (control, revealed(keys)) == (control, revealed(mouse))
    stops += 1
  }

  expect stops == keys.count(css("a, button:enabled"))
}
